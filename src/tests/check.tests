// What --check prints, and how it exits.
import server/scenarios { CommandResult, run_command }
import ../fixtures { example, proposals_text }
import ../main { on_machine }
import ./helpers/files { exists, hand_in, saved_minutes }
import ./helpers/keys { all_aye, carried, open_meeting }
import ./helpers/program { chair_and_quit }
import ./helpers/three_members { misprint_and_correction, with_three_members }

test "--check prints the order of business, and writes nothing" with scenarios {
  on_machine(example, () => {
    printed = run_command("--check papers").stdout
    lines = printed.lines()
    expect lines.map(line => line.cut(' ').0).join(" ")
      == "A12 A4 A1 A5 A6 A2 A7 A3 A8 A13 A11 A10 A9 The"
    expect lines[1]
      == "A4 (Meet halfway on terms): In A1, strike “one year” and insert “eighteen months”."
    expect not exists("output/minutes.txt")
  })
}

test "--check doesn't list a late proposal that's already moot" with scenarios {
  on_machine(example, () => {
    chair_and_quit(open_meeting + carried.repeat(3))
    hand_in("## A14: Late\namends: Article 2\nstrike: years\n")
    printed = run_command("--check papers").stdout
    expect printed.starts_with("A6") and not printed.contains("A14")
  })
}

test "--check lists just the questions that are then put, if each is rejected" with scenarios {
  on_machine(example, () => {
    (leaving, returning) = each(("", ""), ("pjy", open_meeting))
    chair_and_quit(open_meeting + carried.repeat(each(0, 3, 7)) + leaving)
    hand_in(proposals_text([
      "B; amends: Article 2; strike: years; insert: terms",
      "C; amends: B; append: in all",
      "D; amends: Article 3; append: Always.",
      "E; amends: Article 5; strike: majority",
      "F; removes: Article 5",
    ]))

    listed = run_command("--check papers").stdout.lines().map(line => Text(line.cut(':').0))
    chair_and_quit(returning + "\rnnnnnnnnn\r".repeat(listed.size))
    minutes = saved_minutes()
    put = minutes.lines()
      .filter_map(line => line.strip_suffix(" was rejected: 0 aye, 9 no, 0 abstaining."))
    expect put.join("\n") == listed.join("\n") and put.last() == "The charter as a whole"
  })
}

test "--check lists what's waiting after the questions, in the file's order" with scenarios {
  with_three_members(proposals: misprint_and_correction, () => {
    hand_in(proposals_text(["Z; reading: 3; removes: Nine", "C1; reading: 2; removes: Nine"]))
    expect run_command("--check papers") == CommandResult {
      exit_code: 0,
      stdout: """
        A1 (Title): For the whole text of Article 1, substitute “Members serve tree years.”.
        The charter as a whole: Adopt the draft, with the amendments made to it, as the charter.
        B1: waiting for reading 2
        Z: waiting for reading 3
        C1: waiting for reading 2

        """,
    }
  })
}

test "--check tries just the next reading, once all is settled and unless the charter is adopted"
    with scenarios {
  with_three_members(proposals: misprint_and_correction, () => {
    (keys, exit_code) = each(
      ("", 0),
      ("pjy", 0),
      ("wy", 1),
      ("wypjy", 1),
      ("wy\rnnn\rjy", 1),
      ("wy" + all_aye, 0),
      (all_aye, 0),
    )
    hand_in(proposals_text(["C1; reading: 3; removes: Nine"]))
    chair_and_quit(open_meeting + keys)
    expect run_command("--check papers").exit_code == exit_code
  })
}
