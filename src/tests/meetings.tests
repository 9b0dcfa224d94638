// Attendance, postponing, withdrawing, adjourning, undo and what's set aside.
import time { Date }
import server/scenarios
import ../folder
import ./helpers/chair { Chair, restarted, today }
import ./helpers/files { edit_file, record_and_documents, saved_charter, saved_minutes }
import ./helpers/keys { all_aye, carried, down, escape, open_meeting, up }
import ./helpers/program { chair_and_quit, press, screen, start_showing }
import ./helpers/three_members { one_year, with_three_members }

test "a meeting opens with those who answer" with folder {
  var chair = Chair()
  expect chair.press("").contains("Not in session")
  expect chair.press("\ryynyy").contains("Attendance: 4 of 9")
  expect chair.press("\r").contains("Meeting 1: 4 of 9 present, no quorum")
  expect chair.press("tyyy\r").contains("Meeting 1: 5 of 9 present, quorum met")
  expect chair.press("te" + escape).contains("Meeting 1: 5 of 9 present")
}

test "a restart warns of a meeting left open, and of new rules" with folder {
  var chair = Chair()
  _ = chair.press(open_meeting)
  expect restarted().app.notice.text == ""
  expect restarted(Date { ..today, day: 8 }).app.notice.text.contains("never adjourned")
  edit_file("rules.txt", "Ines", "Ines, Jo")
  expect restarted().app.notice.text == "The changes to rules.txt apply from the next meeting."
}

test "a postponed proposal is carried to the next meeting, across a restart" with folder {
  var chair = Chair()
  expect chair.press(open_meeting + "p").contains("» A12")
  _ = chair.press(carried.repeat(9))
  expect chair.app.notice.text.ends_with("No more questions can be put at this meeting.")
  expect chair.press("jy").contains("Not in session")

  chair = restarted()
  screen = chair.press(open_meeting)
  expect screen.contains("Meeting 2") and screen.contains("▶ A12")
  expect saved_charter() == "No charter has been adopted.\n"
  _ = chair.press(carried.repeat(2))
  expect saved_charter().contains("Documentation") and not saved_charter().contains("veto")
}

test "an amendment is postponed with its target, and both are brought back" with scenarios {
  amendment = "## A2: T\namends: A1\nstrike: one\ninsert: a\n"
  with_three_members(proposals: one_year + amendment, () => {
    program = start_showing("Not in session")
    press(program, open_meeting + down + "p", "A1 (T) was postponed")
    press(program, up, "Postponed to the next meeting.")
    expect screen(program).contains("│ A1 (T)")
    expect saved_minutes()
      .ends_with("A1 (T) was postponed to the next meeting.\n    Postponed with it: A2\n")

    press(program, "jy" + open_meeting, "Meeting 2 was called to order")
    expect saved_minutes().ends_with("\n    Brought back from postponement: A2, A1\n")
  })
}

test "a withdrawal has to be confirmed" with folder {
  var chair = Chair()
  expect chair.press(open_meeting + down.repeat(2) + "w").contains("Withdraw A1 (Shorter terms)?")
  _ = chair.press("n")
  expect not saved_minutes().contains("withdrawn")
  expect chair.press("wy").contains("A1 (Shorter terms) was withdrawn.\nSet aside as moot: A4.")
  expect chair.press(down + "w").contains("A4 isn't open.")
}

test "undoing the last vote takes back the charter" with folder {
  var chair = Chair()
  expect chair.press("u").contains("There's nothing to undo.")
  _ = chair.press(open_meeting + carried.repeat(10))
  before = saved_minutes()
  _ = chair.press(carried)
  expect saved_charter().starts_with("# Charter of")
  expect chair.press("uy").contains("Undone: The charter as a whole was adopted")
  expect saved_minutes() == before and saved_charter() == "No charter has been adopted.\n"
}

test "undo stops at an adjournment" with scenarios {
  with_three_members(() => {
    first = start_showing("Not in session")
    press(first, open_meeting + all_aye + "j", "Adjourn?")
    prompt = screen(first)
    press(first, "y", "Meeting 1 was adjourned.")
    adjourned = record_and_documents()
    press(first, "u", "can't be undone")
    first.type_text("yq")
    expect first.wait_for_exit(5s) == 0 and prompt.contains("can't be undone")

    second = start_showing("Not in session")
    press(second, "u", "can't be undone")
    expect record_and_documents() == adjourned
    press(second, open_meeting + all_aye + "uy", "Undone: The charter as a whole was adopted")
    press(second, "uy", "Undone: Meeting 2 was called to order")
    press(second, "u", "can't be undone")
    expect screen(second).contains("✓ A1")
    expect record_and_documents() == adjourned
  })
}

test "whatever keys are pressed, an adjourned meeting's minutes stay" (choices: [u8]) with folder {
  var chair = Chair(), closed = ""
  _ = chair.press(open_meeting + carried)
  keys: [Str] = [open_meeting, carried, "cy", "p", "wy", "jy", "uy", "uy", "uy"]
  for choice in choices.first_items(25) {
    _ = chair.press(keys[choice % keys.size])
    expect saved_minutes().starts_with(closed)
    if chair.app.held.meeting() is none { closed = saved_minutes() }
  }
}

test "the minutes say that a substitute or a new article set its rival aside" with scenarios {
  rivals = """
    ## S: T
    amends: Article 1
    substitute: Members serve for life.
    ## N1: T
    adds: Article 2: Dues
    text: Ten coins.
    ## N2: T
    adds: Article 2: Fees
    text: Five coins.
    """
  with_three_members(proposals: one_year + rivals, () => {
    chair_and_quit(open_meeting + all_aye.repeat(3))
    expect saved_charter()
      == "# T\n\n## Article 1\nMembers serve for life.\n\n## Article 2: Dues\nTen coins.\n"
    minutes = saved_minutes()
    expect minutes.contains("A1 (T) was set aside, since S replaced the text that it amends.")
    expect minutes.contains("N2 (T) was set aside, since N1 has already added Article 2.")
  })
}
