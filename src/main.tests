// These tests run the real main on a simulated machine, where waiting takes no time.
import server/scenarios { becomes_true, run_command }
import ./fixtures { example, proposals_text }
import ./tests/helpers/files {
  documents_in, hand_in, lay_out, record_and_documents, saved_charter, saved_minutes,
  saved_working_draft,
}
import ./tests/helpers/keys { all_aye, consent, escape, open_meeting, up }
import ./tests/helpers/program {
  chair_and_quit, only_business, press, screen, start_showing, with_three_members,
}

// Runs a scene on a machine that has these files in the folder "papers".
pub fn on_machine(files: [(Str, [u8])], scene: fn()) {
  scenarios.run(main, autostart: false, () => {
    lay_out(files)
    scene()
  })
}

test "q quits, and Ctrl-C isn't a success" with scenarios {
  on_machine(example, () => {
    (key, exit_code) = each(("q", 0), ("\x03", 130))
    program = start_showing("Charter of the Driftwood Community")
    program.type_text(key)
    expect program.wait_for_exit(5s) == exit_code
  })
}

test "it says so if there's no terminal" with scenarios {
  on_machine(example, () => {
    ended = run_command("papers")
    expect ended.exit_code == 1 and ended.stderr.contains("can't use the terminal")
  })
}

test "two copies can't chair one folder" with scenarios {
  on_machine(example, () => {
    _ = start_showing("Driftwood")
    second = run_command("papers", has_terminal: true)
    expect second.exit_code == 1 and second.stderr.contains("another copy")
  })
}

test "undo stops at an adjournment" with scenarios {
  with_three_members(() => {
    first = start_showing("Not in session")
    press(first, open_meeting + all_aye + "j", "Adjourn?")
    prompt = screen(first)
    press(first, "y", "Meeting 1 was adjourned.")
    adjourned = record_and_documents()
    press(first, "u", "can't be undone")
    first.type_text("yq")
    expect first.wait_for_exit(5s) == 0 and prompt.contains("can't be undone")

    second = start_showing("Not in session")
    press(second, "u", "can't be undone")
    expect record_and_documents() == adjourned
    press(second, open_meeting + all_aye + "uy", "Undone: The charter as a whole was adopted")
    press(second, "uy", "Undone: Meeting 2 was called to order")
    press(second, "u", "can't be undone")
    expect screen(second).contains("✓ A1")
    expect record_and_documents() == adjourned
  })
}

const shorter_and_longer = """
  ## A1: Shorter terms
  by: B
  amends: Article 1
  strike: two years
  insert: one year
  ## A2: Longer terms
  amends: Article 1
  strike: two
  insert: three

  """

test "a proposal and then the charter are adopted by consent" with scenarios {
  with_three_members(proposals: shorter_and_longer, () => {
    program = start_showing("Not in session")
    press(
      program,
      open_meeting + consent,
      "A1 (Shorter terms) was adopted by unanimous consent: 3 present.",
    )
    expect screen(program).contains("Set aside as moot: A2.")
    press(program, consent, "The charter as a whole was adopted by unanimous consent: 3 present.")
    program.type_text("c")
    expect becomes_true(5s, () => not screen(program).contains("was adopted"))
    expect screen(program).contains("No more questions can be put")
    expect saved_charter() == "# T\n\n## Article 1\nMembers serve one year.\n"
    expect saved_minutes().ends_with("""
      Received: A1, A2.

      A1 (Shorter terms) was adopted by unanimous consent: 3 present.
          Question: In Article 1, strike “two years” and insert “one year”.
          Moved by: B
          Present: A, B, C

      A2 (Longer terms) was set aside, since A1 changed the words that it quotes.
          Question: In Article 1, strike “two” and insert “three”.

      The charter as a whole was adopted by unanimous consent: 3 present.
          Question: Adopt the draft, with the amendments made to it, as the charter.
          Present: A, B, C

      """)
  })
}

test "an objection minutes nothing, and the roll can then be called" with scenarios {
  with_three_members(proposals: shorter_and_longer, () => {
    program = start_showing("Not in session")
    press(program, open_meeting, "▶ A1")
    before = record_and_documents()
    for objection in ["n", escape] {
      press(program, "c", "Adopt A1 (Shorter terms) by unanimous consent?")
      expect screen(program).contains("Members serve one year.")
      press(program, objection, "enter vote")
      expect screen(program).contains("▶ A1") and not screen(program).contains("unanimous")
      expect record_and_documents() == before
    }

    press(program, "\rynn\r", "A1 (Shorter terms) was rejected: 1 aye, 2 no, 0 abstaining.")
    expect screen(program).contains("▶ A2")
  })
}

test "consent to an amendment leaves its target to a roll call" with scenarios {
  with_three_members(proposals: shorter_and_longer, () => {
    hand_in(proposals_text(["A3; amends: A1; strike: one year; insert: eighteen months"]))
    program = start_showing("Not in session")
    press(program, open_meeting + consent, "A3 (Title) was adopted by unanimous consent")
    expect screen(program).contains("▶ A1")
    expect saved_working_draft().ends_with("\nMembers serve two years.\n")
    press(program, all_aye, "▶ Final")
    expect saved_minutes().contains("""
      A1 (Shorter terms) was adopted: 3 aye, 0 no, 0 abstaining.
          Question: In Article 1, strike “two years” and insert “eighteen months”. (As amended.)
          Moved by: B
          Aye: A, B, C

      """)
    expect saved_working_draft().ends_with("\nMembers serve eighteen months.\n")
  })
}

test "consent needs a meeting with a quorum, and is of those still present" with scenarios {
  with_three_members(proposals: shorter_and_longer, () => {
    program = start_showing("Not in session")
    press(program, "c", "No meeting is in session.")
    press(program, "\ry\r", "1 of 3 present")
    before = documents_in("output")
    press(program, "c", "There's no quorum")
    expect documents_in("output") == before

    press(program, "te\r\rnnx\r", "A1 (Shorter terms) was rejected")
    press(program, consent, "A2 (Longer terms) was adopted by unanimous consent: 2 present.")
    expect saved_minutes().ends_with("""
      A2 (Longer terms) was adopted by unanimous consent: 2 present.
          Question: In Article 1, strike “two” and insert “three”.
          Present: A, B
          Absent: C

      """)
  })
}

test "a consent is there after a restart, and can then be undone" with scenarios {
  with_three_members(proposals: shorter_and_longer, () => {
    chair_and_quit(open_meeting)
    before = record_and_documents()
    chair_and_quit(consent)
    after = documents_in("output")

    program = start_showing("▶ Final")
    expect documents_in("output") == after and documents_in("output/kept-1").is_empty()
    press(program, up.repeat(2), "Adopted by unanimous consent.")
    expect not screen(program).contains("aye")
    press(program, "uy", "Undone: A1 (Shorter terms) was adopted by unanimous consent")
    expect screen(program).contains("▶ A1") and screen(program).contains("│  A2 Longer terms")
    expect record_and_documents() == before
  })
}

test "a further reading takes a roll call, and its questions can have consent" with scenarios {
  with_three_members(proposals: shorter_and_longer, () => {
    hand_in(proposals_text([
      "B1; reading: 2; amends: Article 1; strike: one year; insert: four years",
    ]))
    program = start_showing("Not in session")
    press(program, open_meeting + consent + "\ryyn\r", only_business)
    before = documents_in("output")
    press(program, consent, "Press r to call the roll")
    expect documents_in("output") == before

    press(program, "rc", "3 still to answer")
    press(program, "yyy\r" + consent.repeat(2), "The charter is in output/charter.txt.")
    expect saved_minutes().contains("reading 2 was adopted: 3 aye, 0 no, 0 abstaining.")
    expect saved_charter().ends_with("\nMembers serve four years.\n")
  })
}
