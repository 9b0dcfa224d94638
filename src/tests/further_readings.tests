// The motion for a further reading, and the business of that reading.
import server/scenarios { run_command }
import ../fixtures { failed_folder, proposals_text }
import ../folder
import ../paper
import ./helpers/chair { Chair, restarted, today }
import ./helpers/files {
  documents_in, edit_file, hand_in, lay_out, record_and_documents, saved, saved_charter,
  saved_minutes, saved_working_draft, write,
}
import ./helpers/keys {
  all_aye, carried, escape, next_reading, open_meeting, page_down, phrasebook, up,
}
import ./helpers/program {
  chair_and_quit, first_screen, only_business, press, quit, screen, start_showing,
}
import ./helpers/three_members { correction, misprint, misprint_and_correction, with_three_members }

test "a second reading mends a misprint" with scenarios {
  with_three_members(proposals: misprint_and_correction, () => {
    program = start_showing("Not in session")
    press(program, open_meeting, "Received 1 proposal.")
    press(program, "r", "A1 is still pending")
    expect not screen(program).contains("Reading")
    press(program, all_aye + "r", "Take the draft to reading 2")
    press(program, "yyn\r", "▶ B1")
    expect screen(program).contains("Reading 2") and not screen(program).contains("A1")
    expect saved_minutes().contains("\nReceived: A1.\n")
    expect saved_minutes().ends_with("""
      The motion for reading 2 was adopted: 2 aye, 1 no, 0 abstaining.
          Question: Take the draft to reading 2.
          Aye: A, B
          No: C

      Reading 2 began, with this text:
          # T

          ## Article 1
          Members serve tree years.

      Received: B1.

      """)

    press(program, all_aye.repeat(2) + "r", "there can be no further reading")
    expect saved_charter() == "# T\n\n## Article 1\nMembers serve three years.\n"
    expect saved("draft.txt") == "# T\n## Article 1\nMembers serve two years.\n"
  })
}

test "after the charter fails, a later meeting takes it to reading 2" with scenarios {
  with_three_members(proposals: misprint_and_correction, () => {
    if each(true, false) {
      chair_and_quit(open_meeting + all_aye + "\ryyn\rjy")
    } else {
      lay_out(failed_folder)
      hand_in(proposals_text([correction]))
    }

    first_meeting = saved_minutes()
    program = start_showing(only_business)
    press(program, open_meeting, "Meeting 2 was called to order")
    expect screen(program).contains(only_business) and not screen(program).contains("No more")
    press(program, "\r", "Press r")
    press(program, "ryna\r", "The motion for reading 2 was rejected")
    expect saved_minutes().contains("reading 2 was rejected: 1 aye, 1 no, 1 abstaining.")
    expect run_command("--check papers").stdout == "B1: waiting for reading 2\n"

    press(program, next_reading + all_aye, "B1 (Title) was adopted")
    expect saved_charter() == "No charter has been adopted.\n"
    expect not screen(program).contains("only business")
    press(program, all_aye, "The charter is in output/charter.txt.")
    expect saved_charter().ends_with("\nMembers serve three years.\n")
    expect saved_minutes().starts_with(first_meeting + "\n## Meeting 2")
  })
}

test "each reading quotes the one before, and one may have no proposals" with scenarios {
  brief: [Str] = [
    "A1; amends: Article 1; strike: two years; insert: one year",
    "B1; reading: 2; amends: Article 1; strike: one year; insert: four years",
    "C1; reading: 3; amends: Article 1; strike: four; insert: five",
  ]
  with_three_members("Members serve two years.", proposals_text(brief), () => {
    chair_and_quit(open_meeting + (all_aye + next_reading).repeat(3))
    first = first_screen(all_aye)
    expect first.contains("Reading 4") and first.contains("▶ Final")
    expect first.contains("Members serve five years.")
    expect saved_charter().ends_with("\nMembers serve five years.\n")
  })
}

test "in reading 2, an added article can be amended and a removed one's name is free"
    with scenarios {
  brief: [Str] = [
    "A1; removes: Article 2",
    "A2; adds: Article 3: Fees; text: Fees are:\n 1. ten coins;\n 2. paid yearly.",
    "B1; reading: 2; amends: Article 3; strike: ten; insert: five",
    "B2; reading: 2; amends: B1; strike: five; insert: six",
    "B3; reading: 2; adds: Article 2: Council; follows: Article 1; text: A council rules.",
  ]
  with_three_members(
    "Members serve.\n## Article 2\nThe founder rules.",
    proposals_text(brief),
    () => {
      chair_and_quit(open_meeting + all_aye.repeat(2) + next_reading)
      expect questions_to_come() == "B3 B2 B1 The"
      chair_and_quit(all_aye.repeat(4))
      expect saved_charter() == """
        # T

        ## Article 1
        Members serve.

        ## Article 2: Council
        A council rules.

        ## Article 3: Fees
        Fees are:

        1. six coins;

        2. paid yearly.

        """
    },
  )
}

// The first word of each line that --check prints.
fn questions_to_come() -> Text {
  run_command("--check papers").stdout.lines().map(line => Text(line.cut(' ').0)).join(" ")
}

test "the motion waits for what's postponed, and for a quorum" with scenarios {
  with_three_members(proposals: misprint_and_correction, () => {
    program = start_showing("Not in session")
    press(program, open_meeting + "pr", "A1 is postponed")
    press(program, "jy" + open_meeting + all_aye + "pr", "The vote on the charter is postponed")
    press(program, "jy" + open_meeting + "ryxx\r", "1 of 3 present")
    expect saved_minutes().contains("reading 2 was not decided, for want of a quorum")
    press(program, "r", "There's no quorum")
    expect screen(program).contains("✓ A1") and not screen(program).contains("Reading 2")
    press(program, "te\r" + next_reading, "▶ B1")
  })
}

test "a proposal that doesn't fit stops the motion and --check, until it's mended" with scenarios {
  with_three_members(proposals: misprint_and_correction, () => {
    chair_and_quit(open_meeting + "\rnnn\r")
    checked = run_command("--check papers")
    expect checked.exit_code == 1 and checked.stdout.ends_with("B1: waiting for reading 2\n")
    expect checked.stderr.starts_with("question: proposals.txt: B1: “tree” isn't in Article 1")

    before = documents_in("output")
    program = start_showing("▶ Final")
    press(program, "r", "B1: “tree” isn't in Article 1")
    edit_file("proposals.txt", "strike: tree", "strike: two")
    press(program, "r", "Quit and start again")
    quit(program)
    expect documents_in("output") == before

    expect run_command("--check papers").exit_code == 0
    chair_and_quit(next_reading + all_aye)
    expect saved_working_draft().ends_with("\nMembers serve three years.\n")
  })
}

test "undo takes back the motion after a restart, and its proposals wait again" with scenarios {
  with_three_members(proposals: misprint_and_correction, () => {
    chair_and_quit(open_meeting + all_aye)
    before = record_and_documents()
    chair_and_quit(next_reading)
    program = start_showing("▶ B1")
    press(program, "uy", "▶ Final")
    expect screen(program).contains("✓ A1") and not screen(program).contains("Reading 2")
    quit(program)
    expect record_and_documents() == before

    write("proposals.txt", proposals_text([misprint]))
    expect not first_screen().contains("out of date")
    expect documents_in("output/kept-1").is_empty()
  })
}

test "a later reading's proposal isn't received, and stops no meeting from opening" with folder {
  _ = Chair()
  edit_file("proposals.txt", "## A1:", "## B1: Later\nreading: 2\nremoves: Nine\n## A1:")
  var chair = restarted()
  expect chair.press(open_meeting).contains("Received 13 proposals.")
  expect chair.press("jy" + open_meeting).contains("Meeting 2 was called to order")
  expect not saved_minutes().contains("B1") and not saved("record.json").contains("B1")
}

test "in reading 2, a new proposal has to say so, and amend that reading's text" with scenarios {
  with_three_members(proposals: misprint_and_correction, () => {
    chair_and_quit(open_meeting + all_aye + next_reading)
    (fields, complaint) = each(
      ("amends: Article 1", ": C1 is for reading 1, which is over. The draft is now in reading 2"),
      ("reading: 0; amends: Article 1", ", line 10: "),
      ("reading: two; amends: Article 1", ", line 10: "),
      ("reading: 2; amends: A1", ": C1: A1 is for reading 1"),
    )
    hand_in(proposals_text(["C1; {fields}; append: They are unpaid."]))
    ended = run_command("--check papers")
    expect ended.exit_code == 1 and ended.stderr.starts_with("question: proposals.txt{complaint}")
  })
}

test "in reading 2, a start receives a new proposal for it" with scenarios {
  with_three_members(proposals: misprint_and_correction, () => {
    chair_and_quit(open_meeting + all_aye + next_reading)
    hand_in(proposals_text(["C1; reading: 2; amends: Article 1; append: They are unpaid."]))
    program = start_showing("Received 1 proposal.")
    expect screen(program).contains("▶ B1")
    press(program, all_aye, "▶ C1")
  })
}

pub const later = "## B1: Later\nreading: 2\namends: Article 2\nstrike: eighteen\ninsert: six\n"

// Every proposal of reading 1 is settled, and B1 waits for reading 2.
pub fn ready_for_reading(size: (Int, Int) = (80, 24)) -> Chair {
  _ = Chair()
  hand_in(later)
  var chair = restarted(today, size)
  _ = chair.press(open_meeting + carried.repeat(10))
  chair
}

test "the text on show for the motion is the next reading's, whatever was selected" with folder {
  var chair = ready_for_reading((120, 50))
  shown = chair.wording(up + "r")
  expect shown.starts_with("Take the draft to reading 2")
  expect chair.press("yyyyynnnn").contains("The ayes have it.")
  _ = chair.press("\r")
  minuted = saved_minutes().cut_text("with this text:").1?.cut_text("Received").0 else ""
  expect shown.cut_text("amendment again. ").1 == paper.single_spaced(minuted.replace("#", ""))
}

test "the motion's text can be paged, and its roll call has to be finished or canceled"
    with folder {
  var chair = ready_for_reading()
  before = saved_minutes()
  expect not chair.wording("r").contains("Article 6")
  expect chair.wording(page_down.repeat(4)).contains("Article 6")
  expect chair.press("yy\r").contains("Not everyone has answered.")
  expect chair.press(escape).contains("▶ Final") and saved_minutes() == before
}

test "whatever keys are pressed around a further reading, a restart finds the same" (choices: [u8])
    with folder {
  _ = Chair()
  write("proposals.txt", proposals_text([
    "C; reading: 3; amends: Article 2; strike: six; insert: ten",
    "B; reading: 2; amends: Article 2; strike: one; insert: six",
    "A; amends: Article 2; strike: two; insert: one",
  ]))

  var chair = restarted(), closed = ""
  _ = chair.press(open_meeting)
  keys: [Str] = ["ryyyyyyyyy\r", "ryyyyyyyyy\r", "rnnnnnnnnn\r", "rxxxxxyyyy\r", "r", "uy"]
  for choice in choices.first_items(20) {
    _ = chair.press(
      if choice % 2 == 0 {
        keys[choice / 2 % keys.size]
      } else {
        phrasebook[choice / 2 % phrasebook.size]
      }
    )
    expect saved_minutes().starts_with(closed)
      and not chair.app.notice.text.contains("have changed")
    if chair.app.held.meeting() is none { closed = saved_minutes() }
  }

  minuted = saved_minutes()
  again = restarted().app
  expect again.held == chair.app.held and not again.notice.is_warning and saved_minutes() == minuted
}
