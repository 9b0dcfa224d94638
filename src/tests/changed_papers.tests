// Papers that are edited, and proposals that are handed in, once the program has started.
import server/scenarios
import ../app { App }
import ../fixtures { proposals_text }
import ../folder
import ./helpers/chair { Chair, restarted, today }
import ./helpers/files {
  edit_file, hand_in, record_and_documents, saved, saved_charter, saved_minutes, write,
}
import ./helpers/keys { all_aye, carried, consent, next_reading, open_meeting, up }
import ./helpers/program { first_screen, press, quit, start_again, start_showing }
import ./helpers/three_members { lay_out_three_members, one_year, with_three_members }
import ./further_readings { later, ready_for_reading }

test "a meeting doesn't open on rules that have been changed since the program started"
    with folder {
  var chair = Chair()
  _ = chair.press(open_meeting + "jy")
  edit_file("rules.txt", "amendments: more than 1/2", "amendments: at least 2/3")
  _ = chair.press(open_meeting + "\ryyyyynnnn\r")
  expect not saved_minutes().contains("was adopted")
  expect chair.press("").contains("The papers have changed.") and chair.app.mode is :floor

  chair = restarted()
  expect chair.press(open_meeting + "\ryyyyynnnn\r").contains("was rejected: 5 aye, 4 no")
}

test "an edit while attendance is being taken stops the meeting from opening" with folder {
  (name, written, corrected, notice) = each(
    ("rules.txt", "Ines", "Ines, Jo", "The papers have changed."),
    ("draft.txt", "five members", "six members", "The papers have changed."),
    ("proposals.txt", "eighteen", "twenty", "The papers have changed."),
    ("rules.txt", "quorum:", "quorom:", "rules.txt, line 2:"),
  )
  var chair = Chair()
  _ = chair.press("\re")
  edit_file(name, written, corrected)
  screen = chair.press("\r")
  expect screen.contains("Not in session") and screen.contains(notice) and screen.contains("quit")
}

test "a meeting opens after an edit that changes no rule or wording" with folder {
  var chair = Chair()
  _ = chair.press(open_meeting + carried + "jy")
  edit_file("rules.txt", "// This can also be", "// Or")
  edit_file("draft.txt", "five members", "five\nmembers")
  expect chair.press(open_meeting).contains("Meeting 2 was called to order")
}

const late_and_moot = "## A14: Late\namends: Article 2\nstrike: years\n"

test "between meetings, a new proposal isn't previewed against words that may be gone" with folder {
  var chair = Chair()
  expect chair.wording("").contains("Put last, once every proposal is settled.")
  expect chair.wording(up).contains("would read")
  _ = chair.press(open_meeting + carried.repeat(3) + "jy")
  hand_in(late_and_moot)

  chair = restarted()
  shown = chair.wording(up)
  expect shown.starts_with("A14") and not shown.contains("would read")
  _ = chair.press(open_meeting)
  expect chair.app.notice.text.ends_with("Received 1 proposal.\nSet aside as moot: A14.")
}

test "a proposal that's received at a restart is saved and minuted before it's announced"
    with folder {
  var chair = Chair()
  _ = chair.press(open_meeting + carried.repeat(3))
  hand_in(late_and_moot)

  chair = restarted()
  expect chair.app.notice.text == "Received 1 proposal.\nSet aside as moot: A14."
  expect saved_minutes().contains("A14 (Late) was set aside")
  expect folder.load("papers").held == chair.app.held
}

test "a meeting doesn't go on without a new proposal that it can't save" with folder {
  var chair = Chair()
  _ = chair.press(open_meeting)
  hand_in(late_and_moot)
  papers = folder.load("papers")
  Fs.denied = ["papers/record.json"]
  expect App.new("papers", papers, today) fails folder.Problem { .. }
  expect not saved_minutes().contains("A14")
}

test "an edit to the proposals stops the motion, even during its roll call" with folder {
  (first_keys, last_keys) = each(("", "r"), ("ryyyyyyyyy", "\r"))
  (written, corrected) = each(("six", "ten"), (later, ""), ("reading: 2", "reading: two"))
  var chair = ready_for_reading()
  before = saved_minutes()
  _ = chair.press(first_keys)
  edit_file("proposals.txt", written, corrected)
  expect chair.press(last_keys).contains("The proposals have changed.")
  expect chair.app.mode is :floor and saved_minutes() == before
}

test "an edit that changes no proposal doesn't stop the motion" with folder {
  var chair = ready_for_reading()
  edit_file("proposals.txt", "insert: six", "// A note.\ninsert:\n  six")
  edit_file("rules.txt", "quorum:", "quorom:")
  expect chair.press("ryyyyyyyyy\r").contains("▶ B1")
}

const resigning = "## A2: T\namends: Article 1\nappend: They may resign.\n"

test "the charter isn't adopted over a proposal that was added while the program was open"
    with scenarios {
  with_three_members(() => {
    (first_keys, shown, last_keys) = each(
      ("", "▶ Final", "\r"),
      ("", "▶ Final", "c"),
      ("\ryyy", "The ayes have it.", "\r"),
      ("c", "unanimous consent?", "y"),
    )
    program = start_showing("Not in session")
    press(program, open_meeting + all_aye, "▶ Final")
    press(program, first_keys, shown)
    before = record_and_documents()
    hand_in(resigning)
    press(program, last_keys, start_again)
    quit(program)
    expect record_and_documents() == before

    expect first_screen(all_aye.repeat(2)).contains("▶ A2")
    expect saved_charter().ends_with("\nMembers serve one year. They may resign.\n")
  })
}

test "a new comment among the proposals doesn't stop the charter" with scenarios {
  with_three_members(() => {
    program = start_showing("Not in session")
    press(program, open_meeting + all_aye, "▶ Final")
    hand_in("// A note.\n")
    press(program, each(all_aye, consent), "The charter is in output/charter.txt.")
  })
}

test "once a change to the proposals or the record is taken back, no restart is needed"
    with folder {
  lay_out_three_members()
  var chair = restarted(size: (100, 24))
  _ = chair.press(open_meeting + all_aye)
  hand_in(resigning)
  changed = "The proposals have changed. Quit and start again"
  expect chair.press("c").contains("{changed}, to put the charter.")
  expect chair.press("r").contains("{changed}, to move the reading on them.")

  write("proposals.txt", one_year)
  whole = saved("record.json")
  write("record.json", whole.first_bytes(100))
  files = copy Fs.files
  expect chair.press(consent)
    .contains("Not recorded: record.json or the documents have changed. Quit and start again.")
  expect Fs.files == files

  write("record.json", whole)
  expect chair.press(consent).contains("The charter is in output/charter.txt.")
  expect saved_charter().ends_with("\nMembers serve one year.\n")
}

type Event =
  | roll_call
  | consent
  | begin_roll_call
  | ask
  | answer
  | undo
  | next_meeting
  | next_reading
  | restart
  | hand_in

test "whenever proposals are handed in, a charter is adopted only after all that are due" (
  events: [Event],
) with folder {
  _ = Chair()
  write("proposals.txt", "")
  var chair = restarted(), readings = List<Int>(), has_changed = false
  _ = chair.press(open_meeting)
  for event in events.first_items(25) {
    (before, was_on_floor) = (copy chair.app.held, chair.app.mode is :floor)
    match event {
      :roll_call => _ = chair.press(carried)
      :consent => _ = chair.press("cy")
      :begin_roll_call => _ = chair.press("\ryyyyyyyyy")
      :ask => _ = chair.press("c")
      :answer => _ = chair.press("y\r")
      :undo => _ = chair.press("uy")
      :next_meeting => _ = chair.press("jy" + open_meeting)
      :next_reading => _ = chair.press("ryyyyyyyyy\r")
      :restart => (chair, has_changed) = (restarted(), false)
      :hand_in => {
        brief = "P{readings.size}; reading: {before.reading()}; amends: Preamble; append: More."
        readings.push(before.reading())
        hand_in(proposals_text([brief]))
        has_changed = true
      }
    }

    // Nothing else is held up.
    if event is :roll_call | :consent and was_on_floor and before.meeting() is some(meeting) {
      is_last = before.business.question() == before.business.agenda.last()
      expect (chair.app.held == before) == ((is_last and has_changed) or not meeting.has_quorum())
    }

    if chair.app.held.is_concluded() {
      for number, reading in readings {
        is_due = reading <= chair.app.held.reading()
        expect saved_minutes().contains("P{number} (Title) was adopted") == is_due
      }

      expect restarted().app.held == chair.app.held
      return
    }
  }
}
