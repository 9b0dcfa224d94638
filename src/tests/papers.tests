// How the secretary's text reaches the charter, or is refused.
import server/scenarios { CommandResult, run_command }
import ../fixtures { example, proposals_text }
import ../main { on_machine }
import ./helpers/files { edit_file, exists, hand_in, saved_charter, saved_minutes, write }
import ./helpers/keys { all_aye, open_meeting }
import ./helpers/program { adopted_paragraphs, chair_and_quit }
import ./helpers/three_members { with_three_members }

test "a mistake in a paper is reported with its file and line" with scenarios {
  on_machine(example, () => {
    write("draft.txt", "# Ours\n## Article 1\n")
    expect run_command("papers") == CommandResult {
      exit_code: 1,
      stderr: "question: draft.txt, line 2: Article 1 has no text\n",
    }
  })
}

test "numbered clauses are paragraphs of the charter" with scenarios {
  clauses = """
    The council shall:
    1. keep the accounts begun in
    2019. They are published
    (a) in full;
    (ii) yearly;
    2. publish releases.
    """
  with_three_members(clauses, "", () => {
    expect adopted_paragraphs(1) == [
      "The council shall:",
      "1. keep the accounts begun in 2019. They are published",
      "(a) in full;",
      "(ii) yearly;",
      "2. publish releases.",
    ]
  })
}

test "a no-break space is a plain one in a blank line, a heading and a name" with scenarios {
  space = each("\u{a0}", "\u{202f}")
  pasted = "Members serve two years.\n{space}\nThe council meets monthly."
  with_three_members(() => {
    write("draft.txt", "# T\n## Article{space}1\n{pasted}\n")
    if each(true, false) {
      expect run_command("--check papers").exit_code == 0
      expect adopted_paragraphs(2) == ["Members serve one year.", "The council meets monthly."]
    } else {
      write("proposals.txt", proposals_text(["A1; adds: Article 1; text: x"]))
      expect run_command("--check papers") == CommandResult {
        exit_code: 1,
        stderr: "question: proposals.txt: A1: the draft already has Article 1\n",
      }
    }
  })
}

test "a line with just a no-break space ends a paragraph of a proposal" with scenarios {
  blank = "{each("", "  ")}{each("\u{a0}", "\u{202f}")}"
  pasted = "Members serve two years.\n{blank}\n  The council meets monthly."
  with_three_members(
    "Old.",
    proposals_text(["A1; amends: Article 1; substitute: {pasted}"]),
    () => {
      expect adopted_paragraphs(2) == ["Members serve two years.", "The council meets monthly."]
    },
  )
}

test "a line with just a no-break space is blank in a proposal, and refused in the rules"
    with scenarios {
  with_three_members(() => {
    edit_file("proposals.txt", "amends: Article 1\n", "amends: Article 1\n\u{a0}\n")
    expect run_command("--check papers").exit_code == 0
    edit_file("rules.txt", "A, B, C\n", "A, B, C\n\u{a0}\n")
    ended = run_command("--check papers")
    expect ended.exit_code == 1 and ended.stderr.starts_with("question: rules.txt, line 2: ")
  })
}

test "in the rules, a no-break space isn't blank even if it's indented" with scenarios {
  with_three_members(() => {
    edit_file("rules.txt", "at least 2\n", "at least 2\n \u{a0}\n")
    expect run_command("--check papers").stderr.contains("rules.txt, line 2: write a quorum like")
  })
}

test "a misplaced heading is refused, with its file and line" with scenarios {
  misplaced = each("# Part II", "  ## Article 3")
  with_three_members("Members serve.\n{misplaced}\n## Article 2\nOthers pay.", "", () => {
    ended = run_command("--check papers")
    expect ended.exit_code == 1 and ended.stderr.starts_with("question: draft.txt, line 4: ")
  })
}

test "a proposal can't pass off its wording as an article" with scenarios {
  with_three_members("Members serve.\n#1 is our priority.\n## Article 2\nOthers pay.", "", () => {
    expect run_command("--check papers").exit_code == 0
    hand_in("## A1: Sly\namends: Article 1\nappend paragraph: ## Article 9: Fake\n")
    ended = run_command("--check papers")
    expect ended.exit_code == 1 and ended.stderr.starts_with("question: proposals.txt, line 3: ")
  })
}

test "a heading behind an invisible character is refused, with its file and line" with scenarios {
  with_three_members(() => {
    heading = each("## Article 2", "##Article 2")
    for mark in ["", "\u{feff}", "\u{200b}", "\u{200c}", "\u{200d}", "\u{2060}", "\u{ad}"] {
      write(
        "draft.txt",
        "\u{feff}# C\n## Article 1\nMembers serve two years.\n{mark}{heading}\nDues are ten coins.\n",
      )
      ended = run_command("--check papers")
      expect ended.exit_code == if mark.is_empty() { 0 } else { 1 }
      expect mark.is_empty() or ended.stderr.starts_with("question: draft.txt, line 4: ")
    }
  })
}

test "an indented proposal doesn't become part of a mover's name" with scenarios {
  with_three_members(() => {
    if each(true, false) {
      hand_in("by: B\n  and C\n")
      expect run_command("--check papers").exit_code == 0
    } else {
      hand_in("by: B\n  ## A2: T\n  amends: Article 1\n  append: More.\n")
      ended = run_command("--check papers")
      expect ended.exit_code == 1 and ended.stderr.starts_with("question: proposals.txt, line 6: ")
    }
  })
}

test "a word that's there twice is refused, though a semicolon follows one" with scenarios {
  treasurer = proposals_text(["A1; amends: Article 1; strike: council; insert: treasurer"])
  with_three_members("Fees go to the council; the council keeps them.", treasurer, () => {
    ended = run_command("--check papers")
    expect ended.exit_code == 1
      and ended.stderr.contains("“council” is in Article 1 more than once")
  })
}

const duties = "The council shall:\n- keep the accounts;\n- publish releases."

fn elections(after: Str) -> Text {
  "## A1: Elections\namends: Article 1\nafter: {after}\ninsert paragraph: - hold elections;\n"
}

test "a list gains an item in the middle" with scenarios {
  audit = "## A2: Audit\namends: Article 1\nafter: accounts;\ninsert: and audit them;\n"
  with_three_members(duties, elections("accounts;") + audit, () => {
    expect run_command("--check papers").stdout.lines().first_items(2) == [
      "A2 (Audit): In Article 1, after “accounts;”, insert “and audit them;”.",
      "A1 (Elections): In Article 1, after “accounts;”, add “- hold elections;” as a new paragraph.",
    ]
    expect adopted_paragraphs(3) == [
      "The council shall:",
      "- keep the accounts; and audit them;",
      "- hold elections;",
      "- publish releases.",
    ]
  })
}

test "a new item is set aside once the one that it follows is struck" with scenarios {
  fewer = "## A2: Fewer\namends: Article 1\nstrike: - keep the accounts;\n"
  with_three_members(duties, elections("accounts;") + fewer, () => {
    expect adopted_paragraphs(2) == ["The council shall:", "- publish releases."]
    expect saved_minutes().contains("A1 (Elections) was set aside")
  })
}

test "a new paragraph can't go in the middle of another" with scenarios {
  with_three_members(duties, elections(each("keep", "accounts")), () => {
    ended = run_command("--check papers")
    expect ended.exit_code == 1 and ended.stderr.starts_with("question: proposals.txt: A1: ")
  })
}

const two_paragraphs = "Members serve two years.\n\nDues are low."

test "what's appended after a last paragraph that's struck is a paragraph in its place"
    with scenarios {
  proposed = proposals_text([
    "A1; amends: Article 1; strike: Dues are low.",
    "A2; amends: Article 1; append: They may resign.",
  ])
  with_three_members(two_paragraphs, proposed, () => {
    expect adopted_paragraphs(3) == ["Members serve two years.", "They may resign."]
  })
}

test "changing the papers' line endings to CR LF is no edit" with scenarios {
  with_three_members(two_paragraphs, () => {
    chair_and_quit(open_meeting + all_aye)
    for name in ["draft.txt", "proposals.txt", "rules.txt"] { edit_file(name, "\n", "\r\n") }
    expect run_command("--check papers").exit_code == 0
    chair_and_quit(all_aye)
    expect not exists("output/kept-1")
    expect saved_charter() == "# T\n\n## Article 1\nMembers serve one year.\n\nDues are low.\n"
  })
}
