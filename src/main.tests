// These tests run the real main on a simulated machine, where waiting takes no time.
import server/scenarios { CommandResult, becomes_true, run_command }
import ./fixtures { example, proposals_text, put }
import ./tests/helpers/files {
  documents_in, exists, hand_in, lay_out, record_and_documents, saved_charter, saved_minutes,
  saved_working_draft, write,
}
import ./tests/helpers/keys { all_aye, carried, consent, escape, open_meeting, up }
import ./tests/helpers/program {
  adopted_paragraphs, chair_and_quit, first_screen, misprint_and_correction, only_business, press,
  quit, screen, start_again, start_showing, with_three_members,
}

// Runs a scene on a machine that has these files in the folder "papers".
pub fn on_machine(files: [(Str, [u8])], scene: fn()) {
  scenarios.run(main, autostart: false, () => {
    lay_out(files)
    scene()
  })
}

test "q quits, and Ctrl-C isn't a success" with scenarios {
  on_machine(example, () => {
    (key, exit_code) = each(("q", 0), ("\x03", 130))
    program = start_showing("Charter of the Driftwood Community")
    program.type_text(key)
    expect program.wait_for_exit(5s) == exit_code
  })
}

test "it says so if there's no terminal" with scenarios {
  on_machine(example, () => {
    ended = run_command("papers")
    expect ended.exit_code == 1 and ended.stderr.contains("can't use the terminal")
  })
}

test "a mistake in a paper is reported with its file and line" with scenarios {
  on_machine(example, () => {
    write("draft.txt", "# Ours\n## Article 1\n")
    expect run_command("papers") == CommandResult {
      exit_code: 1,
      stderr: "question: draft.txt, line 2: Article 1 has no text\n",
    }
  })
}

test "--check prints the order of business, and writes nothing" with scenarios {
  on_machine(example, () => {
    printed = run_command("--check papers").stdout
    lines = printed.lines()
    expect lines.map(line => line.cut(' ').0).join(" ")
      == "A12 A4 A1 A5 A6 A2 A7 A3 A8 A13 A11 A10 A9 The"
    expect lines[1]
      == "A4 (Meet halfway on terms): In A1, strike “one year” and insert “eighteen months”."
    expect not exists("output/minutes.txt")
  })
}

test "two copies can't chair one folder" with scenarios {
  on_machine(example, () => {
    _ = start_showing("Driftwood")
    second = run_command("papers", has_terminal: true)
    expect second.exit_code == 1 and second.stderr.contains("another copy")
  })
}

test "--check doesn't list a late proposal that's already moot" with scenarios {
  on_machine(example, () => {
    chair_and_quit(open_meeting + carried.repeat(3))
    hand_in("## A14: Late\namends: Article 2\nstrike: years\n")
    printed = run_command("--check papers").stdout
    expect printed.starts_with("A6") and not printed.contains("A14")
  })
}

test "--check lists just the questions that are then put, if each is rejected" with scenarios {
  on_machine(example, () => {
    (leaving, returning) = each(("", ""), ("pjy", open_meeting))
    chair_and_quit(open_meeting + carried.repeat(each(0, 3, 7)) + leaving)
    hand_in(proposals_text([
      "B; amends: Article 2; strike: years; insert: terms",
      "C; amends: B; append: in all",
      "D; amends: Article 3; append: Always.",
      "E; amends: Article 5; strike: majority",
      "F; removes: Article 5",
    ]))

    listed = run_command("--check papers").stdout.lines().map(line => Text(line.cut(':').0))
    chair_and_quit(returning + "\rnnnnnnnnn\r".repeat(listed.size))
    minutes = saved_minutes()
    put = minutes.lines()
      .filter_map(line => line.strip_suffix(" was rejected: 0 aye, 9 no, 0 abstaining."))
    expect put.join("\n") == listed.join("\n") and put.last() == "The charter as a whole"
  })
}

test "numbered clauses are paragraphs of the charter" with scenarios {
  clauses = """
    The council shall:
    1. keep the accounts begun in
    2019. They are published
    (a) in full;
    (ii) yearly;
    2. publish releases.
    """
  with_three_members(clauses, "", () => {
    expect adopted_paragraphs(1) == [
      "The council shall:",
      "1. keep the accounts begun in 2019. They are published",
      "(a) in full;",
      "(ii) yearly;",
      "2. publish releases.",
    ]
  })
}

test "a misplaced heading is refused, with its file and line" with scenarios {
  misplaced = each("# Part II", "  ## Article 3")
  with_three_members("Members serve.\n{misplaced}\n## Article 2\nOthers pay.", "", () => {
    ended = run_command("--check papers")
    expect ended.exit_code == 1 and ended.stderr.starts_with("question: draft.txt, line 4: ")
  })
}

test "a proposal can't pass off its wording as an article" with scenarios {
  with_three_members("Members serve.\n#1 is our priority.\n## Article 2\nOthers pay.", "", () => {
    expect run_command("--check papers").exit_code == 0
    hand_in("## A1: Sly\namends: Article 1\nappend paragraph: ## Article 9: Fake\n")
    ended = run_command("--check papers")
    expect ended.exit_code == 1 and ended.stderr.starts_with("question: proposals.txt, line 3: ")
  })
}

const duties = "The council shall:\n- keep the accounts;\n- publish releases."

fn elections(after: Str) -> Text {
  "## A1: Elections\namends: Article 1\nafter: {after}\ninsert paragraph: - hold elections;\n"
}

test "a list gains an item in the middle" with scenarios {
  audit = "## A2: Audit\namends: Article 1\nafter: accounts;\ninsert: and audit them;\n"
  with_three_members(duties, elections("accounts;") + audit, () => {
    expect run_command("--check papers").stdout.lines().first_items(2) == [
      "A2 (Audit): In Article 1, after “accounts;”, insert “and audit them;”.",
      "A1 (Elections): In Article 1, after “accounts;”, add “- hold elections;” as a new paragraph.",
    ]
    expect adopted_paragraphs(3) == [
      "The council shall:",
      "- keep the accounts; and audit them;",
      "- hold elections;",
      "- publish releases.",
    ]
  })
}

test "a new item is set aside once the one that it follows is struck" with scenarios {
  fewer = "## A2: Fewer\namends: Article 1\nstrike: - keep the accounts;\n"
  with_three_members(duties, elections("accounts;") + fewer, () => {
    expect adopted_paragraphs(2) == ["The council shall:", "- publish releases."]
    expect saved_minutes().contains("A1 (Elections) was set aside")
  })
}

test "a new paragraph can't go in the middle of another" with scenarios {
  with_three_members(duties, elections(each("keep", "accounts")), () => {
    ended = run_command("--check papers")
    expect ended.exit_code == 1 and ended.stderr.starts_with("question: proposals.txt: A1: ")
  })
}

test "a word that's there twice is refused, though a semicolon follows one" with scenarios {
  treasurer = proposals_text(["A1; amends: Article 1; strike: council; insert: treasurer"])
  with_three_members("Fees go to the council; the council keeps them.", treasurer, () => {
    ended = run_command("--check papers")
    expect ended.exit_code == 1
      and ended.stderr.contains("“council” is in Article 1 more than once")
  })
}

test "undo stops at an adjournment" with scenarios {
  with_three_members(() => {
    first = start_showing("Not in session")
    press(first, open_meeting + all_aye + "j", "Adjourn?")
    prompt = screen(first)
    press(first, "y", "Meeting 1 was adjourned.")
    adjourned = record_and_documents()
    press(first, "u", "can't be undone")
    first.type_text("yq")
    expect first.wait_for_exit(5s) == 0 and prompt.contains("can't be undone")

    second = start_showing("Not in session")
    press(second, "u", "can't be undone")
    expect record_and_documents() == adjourned
    press(second, open_meeting + all_aye + "uy", "Undone: The charter as a whole was adopted")
    press(second, "uy", "Undone: Meeting 2 was called to order")
    press(second, "u", "can't be undone")
    expect screen(second).contains("✓ A1")
    expect record_and_documents() == adjourned
  })
}

test "--check lists what's waiting after the questions, in the file's order" with scenarios {
  with_three_members(proposals: misprint_and_correction, () => {
    hand_in(proposals_text(["Z; reading: 3; removes: Nine", "C1; reading: 2; removes: Nine"]))
    expect run_command("--check papers") == CommandResult {
      exit_code: 0,
      stdout: """
        A1 (Title): For the whole text of Article 1, substitute “Members serve tree years.”.
        The charter as a whole: Adopt the draft, with the amendments made to it, as the charter.
        B1: waiting for reading 2
        Z: waiting for reading 3
        C1: waiting for reading 2

        """,
    }
  })
}

test "--check tries just the next reading, once all is settled and unless the charter is adopted"
    with scenarios {
  with_three_members(proposals: misprint_and_correction, () => {
    (keys, exit_code) = each(
      ("", 0),
      ("pjy", 0),
      ("wy", 1),
      ("wypjy", 1),
      ("wy\rnnn\rjy", 1),
      ("wy" + all_aye, 0),
      (all_aye, 0),
    )
    hand_in(proposals_text(["C1; reading: 3; removes: Nine"]))
    chair_and_quit(open_meeting + keys)
    expect run_command("--check papers").exit_code == exit_code
  })
}

const shorter_and_longer = """
  ## A1: Shorter terms
  by: B
  amends: Article 1
  strike: two years
  insert: one year
  ## A2: Longer terms
  amends: Article 1
  strike: two
  insert: three

  """

test "a proposal and then the charter are adopted by consent" with scenarios {
  with_three_members(proposals: shorter_and_longer, () => {
    program = start_showing("Not in session")
    press(
      program,
      open_meeting + consent,
      "A1 (Shorter terms) was adopted by unanimous consent: 3 present.",
    )
    expect screen(program).contains("Set aside as moot: A2.")
    press(program, consent, "The charter as a whole was adopted by unanimous consent: 3 present.")
    program.type_text("c")
    expect becomes_true(5s, () => not screen(program).contains("was adopted"))
    expect screen(program).contains("No more questions can be put")
    expect saved_charter() == "# T\n\n## Article 1\nMembers serve one year.\n"
    expect saved_minutes().ends_with("""
      Received: A1, A2.

      A1 (Shorter terms) was adopted by unanimous consent: 3 present.
          Question: In Article 1, strike “two years” and insert “one year”.
          Moved by: B
          Present: A, B, C

      A2 (Longer terms) was set aside, since A1 changed the words that it quotes.
          Question: In Article 1, strike “two” and insert “three”.

      The charter as a whole was adopted by unanimous consent: 3 present.
          Question: Adopt the draft, with the amendments made to it, as the charter.
          Present: A, B, C

      """)
  })
}

test "an objection minutes nothing, and the roll can then be called" with scenarios {
  with_three_members(proposals: shorter_and_longer, () => {
    program = start_showing("Not in session")
    press(program, open_meeting, "▶ A1")
    before = record_and_documents()
    for objection in ["n", escape] {
      press(program, "c", "Adopt A1 (Shorter terms) by unanimous consent?")
      expect screen(program).contains("Members serve one year.")
      press(program, objection, "enter vote")
      expect screen(program).contains("▶ A1") and not screen(program).contains("unanimous")
      expect record_and_documents() == before
    }

    press(program, "\rynn\r", "A1 (Shorter terms) was rejected: 1 aye, 2 no, 0 abstaining.")
    expect screen(program).contains("▶ A2")
  })
}

test "consent to an amendment leaves its target to a roll call" with scenarios {
  with_three_members(proposals: shorter_and_longer, () => {
    hand_in(proposals_text(["A3; amends: A1; strike: one year; insert: eighteen months"]))
    program = start_showing("Not in session")
    press(program, open_meeting + consent, "A3 (Title) was adopted by unanimous consent")
    expect screen(program).contains("▶ A1")
    expect saved_working_draft().ends_with("\nMembers serve two years.\n")
    press(program, all_aye, "▶ Final")
    expect saved_minutes().contains("""
      A1 (Shorter terms) was adopted: 3 aye, 0 no, 0 abstaining.
          Question: In Article 1, strike “two years” and insert “eighteen months”. (As amended.)
          Moved by: B
          Aye: A, B, C

      """)
    expect saved_working_draft().ends_with("\nMembers serve eighteen months.\n")
  })
}

test "consent needs a meeting with a quorum, and is of those still present" with scenarios {
  with_three_members(proposals: shorter_and_longer, () => {
    program = start_showing("Not in session")
    press(program, "c", "No meeting is in session.")
    press(program, "\ry\r", "1 of 3 present")
    before = documents_in("output")
    press(program, "c", "There's no quorum")
    expect documents_in("output") == before

    press(program, "te\r\rnnx\r", "A1 (Shorter terms) was rejected")
    press(program, consent, "A2 (Longer terms) was adopted by unanimous consent: 2 present.")
    expect saved_minutes().ends_with("""
      A2 (Longer terms) was adopted by unanimous consent: 2 present.
          Question: In Article 1, strike “two” and insert “three”.
          Present: A, B
          Absent: C

      """)
  })
}

test "a consent is there after a restart, and can then be undone" with scenarios {
  with_three_members(proposals: shorter_and_longer, () => {
    chair_and_quit(open_meeting)
    before = record_and_documents()
    chair_and_quit(consent)
    after = documents_in("output")

    program = start_showing("▶ Final")
    expect documents_in("output") == after and documents_in("output/kept-1").is_empty()
    press(program, up.repeat(2), "Adopted by unanimous consent.")
    expect not screen(program).contains("aye")
    press(program, "uy", "Undone: A1 (Shorter terms) was adopted by unanimous consent")
    expect screen(program).contains("▶ A1") and screen(program).contains("│  A2 Longer terms")
    expect record_and_documents() == before
  })
}

test "a further reading takes a roll call, and its questions can have consent" with scenarios {
  with_three_members(proposals: shorter_and_longer, () => {
    hand_in(proposals_text([
      "B1; reading: 2; amends: Article 1; strike: one year; insert: four years",
    ]))
    program = start_showing("Not in session")
    press(program, open_meeting + consent + "\ryyn\r", only_business)
    before = documents_in("output")
    press(program, consent, "Press r to call the roll")
    expect documents_in("output") == before

    press(program, "rc", "3 still to answer")
    press(program, "yyy\r" + consent.repeat(2), "The charter is in output/charter.txt.")
    expect saved_minutes().contains("reading 2 was adopted: 3 aye, 0 no, 0 abstaining.")
    expect saved_charter().ends_with("\nMembers serve four years.\n")
  })
}

const resigning = "## A2: T\namends: Article 1\nappend: They may resign.\n"

test "the charter isn't adopted over a proposal that was added while the program was open"
    with scenarios {
  with_three_members(() => {
    (first_keys, shown, last_keys) = each(
      ("", "▶ Final", "\r"),
      ("", "▶ Final", "c"),
      ("\ryyy", "The ayes have it.", "\r"),
      ("c", "unanimous consent?", "y"),
    )
    program = start_showing("Not in session")
    press(program, open_meeting + all_aye, "▶ Final")
    press(program, first_keys, shown)
    before = record_and_documents()
    hand_in(resigning)
    press(program, last_keys, start_again)
    quit(program)
    expect record_and_documents() == before

    expect first_screen(all_aye.repeat(2)).contains("▶ A2")
    expect saved_charter().ends_with("\nMembers serve one year. They may resign.\n")
  })
}

test "a new comment among the proposals doesn't stop the charter" with scenarios {
  with_three_members(() => {
    program = start_showing("Not in session")
    press(program, open_meeting + all_aye, "▶ Final")
    hand_in("// A note.\n")
    press(program, each(all_aye, consent), "The charter is in output/charter.txt.")
  })
}

test "a heading behind an invisible character is refused, with its file and line" with scenarios {
  with_three_members(() => {
    heading = each("## Article 2", "##Article 2")
    for mark in ["", "\u{feff}", "\u{200b}", "\u{200c}", "\u{200d}", "\u{2060}", "\u{ad}"] {
      write(
        "draft.txt",
        "\u{feff}# C\n## Article 1\nMembers serve two years.\n{mark}{heading}\nDues are ten coins.\n",
      )
      ended = run_command("--check papers")
      expect ended.exit_code == if mark.is_empty() { 0 } else { 1 }
      expect mark.is_empty() or ended.stderr.starts_with("question: draft.txt, line 4: ")
    }
  })
}

test "an indented proposal doesn't become part of a mover's name" with scenarios {
  with_three_members(() => {
    if each(true, false) {
      hand_in("by: B\n  and C\n")
      expect run_command("--check papers").exit_code == 0
    } else {
      hand_in("by: B\n  ## A2: T\n  amends: Article 1\n  append: More.\n")
      ended = run_command("--check papers")
      expect ended.exit_code == 1 and ended.stderr.starts_with("question: proposals.txt, line 6: ")
    }
  })
}

test "a no-break space is a plain one in a blank line, a heading and a name" with scenarios {
  space = each("\u{a0}", "\u{202f}")
  pasted = "Members serve two years.\n{space}\nThe council meets monthly."
  with_three_members(() => {
    write("draft.txt", "# T\n## Article{space}1\n{pasted}\n")
    if each(true, false) {
      expect run_command("--check papers").exit_code == 0
      expect adopted_paragraphs(2) == ["Members serve one year.", "The council meets monthly."]
    } else {
      write("proposals.txt", proposals_text(["A1; adds: Article 1; text: x"]))
      expect run_command("--check papers") == CommandResult {
        exit_code: 1,
        stderr: "question: proposals.txt: A1: the draft already has Article 1\n",
      }
    }
  })
}

test "a line with just a no-break space ends a paragraph of a proposal" with scenarios {
  blank = "{each("", "  ")}{each("\u{a0}", "\u{202f}")}"
  pasted = "Members serve two years.\n{blank}\n  The council meets monthly."
  with_three_members(
    "Old.",
    proposals_text(["A1; amends: Article 1; substitute: {pasted}"]),
    () => {
      expect adopted_paragraphs(2) == ["Members serve two years.", "The council meets monthly."]
    },
  )
}
