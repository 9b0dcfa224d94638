// Folders that earlier builds met in, and new proposals on their papers.
import json
import server/scenarios
import ../documents
import ../fixtures {
  failed_folder, old_folder, pasted_folder, proposals_text, vote, vote_for_reading,
}
import ../folder
import ../main { on_machine }
import ../proceedings { Proceedings, Step }
import ../record { Record }
import ./helpers/files {
  edit_file, exists, hand_in, lay_out, problem, saved, saved_charter, write, write_record,
}
import ./helpers/program { chair_and_quit, first_screen }

test "a folder that an earlier build met in opens, with the same documents" with scenarios {
  (files, session) = each(
    (old_folder, "Meeting 2"),
    (failed_folder, "Not in session"),
    (pasted_folder, "Not in session"),
  )
  on_machine(files, () => {
    first = first_screen()
    expect first.contains(session) and not first.contains("out of date")
    expect not exists("output/kept-1")
    for (name, contents) in files { expect saved(name).bytes == contents }
  })
}

test "the first edition's clauses and swallowed heading stay as they were read" with scenarios {
  on_machine(old_folder, () => {
    chair_and_quit("")
    expect saved_charter().contains(
      "Article 1\nThe council shall: 1. keep the accounts and publish releases. # Part II\n"
    )
  })
}

// The folder that an earlier build met in, with its vote on the charter undone.
fn old_meeting() -> Proceedings {
  lay_out(old_folder)
  held = folder.load("papers").held.undone()
  write_record(held)
  held
}

test "an earlier build's papers can still be rewrapped, and not edited" with folder {
  held = old_meeting()
  edit_file("draft.txt", "accounts;\n2.", "accounts; 2.")
  edit_file("proposals.txt", "accounts; 2.", "accounts;\n  2.")
  expect folder.load("papers").held == held
  edit_file("proposals.txt", "\n  2. to charity", "\n\n  2. to charity")
  expect problem().starts_with("proposals.txt: A10 has been changed")
  edit_file("draft.txt", "\n1.", "\n\n1.")
  expect problem().starts_with("draft.txt: Article 1 has changed")
}

test "a new proposal there has clauses of its own, and quotes the draft as it was read"
    with folder {
  _ = old_meeting()
  hand_in(
    "## B: New\namends: Article 1\nstrike: shall:\n  1.\ninsert: shall:\n  (a) meet;\n  (b)\n"
  )
  var held = folder.load("papers").held
  held.receive_new()
  held.add(vote("B", "yyy"))
  write_record(held)
  expect folder.load("papers").held == held
  expect documents.working_draft(held.business).contains("shall:\n\n(a) meet; (b) keep the")
}

test "a new proposal there can strike a heading that was swallowed, and can't add one" with folder {
  _ = old_meeting()
  hand_in("## B: Tidy\namends: Article 1\nstrike: # Part II\n")
  expect problem() == ""
  hand_in("insert: # Part 2\n")
  expect problem().contains("looks like a heading")
}

test "an earlier build's draft is read afresh if no meeting has received it" with folder {
  _ = old_meeting()
  var unmet = json.decode_saved<Record>(saved("record.json"))
  (unmet.steps, unmet.proposals) = ([], [])
  write("record.json", json.encode(unmet))
  write("draft.txt", "# T\n## One\nWe shall:\n1. meet.")
  write("proposals.txt", "")
  expect folder.load("papers").held.business.agenda.draft.articles[0].text
    == "We shall:\n\n1. meet."
}

test "an earlier build's draft goes to reading 2 as it was read, and is then quoted by today's rules"
    with folder {
  var held = old_meeting()
  before = documents.working_draft(held.business)
  held.add(vote_for_reading(2, "yyy"))
  write_record(held)
  expect documents.working_draft(folder.load("papers").held.business) == before
  hand_in("## B: New\nreading: 2\namends: Article 1\nstrike: shall: 1. keep\n")
  expect problem() == ""
  edit_file("proposals.txt", "strike: shall: 1.", "strike: shall:\n  1.")
  expect problem().contains("isn't in Article 1")
}

// The folder that met on pasted papers, as its first steps left it. Its draft has "Article_1",
// where _ is a no-break space, and the third step adds an "Article 1".
fn pasted_meeting(steps: Size) {
  lay_out(pasted_folder)
  var earlier = json.decode_saved<Record>(saved("record.json"))
  earlier.steps.truncate(steps)
  write("record.json", json.encode(earlier))
}

// Takes the steps, checks that a restart finds the same, and returns the working draft's articles.
fn articles_after(steps: [Step]) -> List<Text> {
  var held = folder.load("papers").held
  for step in steps {
    held.receive_new()
    held.add(step)
  }

  write_record(held)
  expect folder.load("papers").held == held
  text = documents.working_draft(held.business).replace("\u{a0}", "_")
  text.split_text("\n## ").list()[1..].map(article => Text(article.trim()))
}

test "a new proposal finds an older article whatever its spaces, and quotes it as it was read"
    with folder {
  pasted_meeting(2)
  name = each("Article 1", "Article\u{a0}1", "Article\u{202f}1")
  hand_in(proposals_text(["B; amends: {name}; strike: years.\n \u{a0}\n The; insert: terms. Our"]))
  hand_in(proposals_text(["C; adds: Article\u{a0}3; follows: {name}; text: Third."]))
  articles = articles_after([vote("B", "yyy"), vote("C", "yyy"), vote("A1", "yyy")])
  expect articles[0].starts_with("Article_1\nMembers serve two terms. Our council")
  expect articles[1..] == ["Article 3\nThird.", "Article 1\nOther."]
}

test "a new proposal can't take an older article's name by spacing it differently" with folder {
  pasted_meeting(2)
  name = each("Article 1", "Article\u{a0}1", "Article\u{202f}1")
  (brief, complaint) = each(
    ("B; adds: {name}; text: More.", "the draft already has Article 1"),
    ("{name}; amends: A1; append: More.", "that name is already in use"),
  )
  hand_in(proposals_text([brief]))
  expect problem().ends_with(complaint)
}

test "of older articles whose names differ only in spaces, a proposal means the one that it spells"
    with folder {
  pasted_meeting(3)
  (removed, left) = each(("Article 1", "Article_1"), ("Article\u{a0}1", "Article 1"))
  hand_in(proposals_text(["B; reading: 2; removes: {removed}"]))
  articles = articles_after([vote_for_reading(2, "yyy"), vote("B", "yyy")])
  expect articles is [only] and only.starts_with(left)
}

test "a new article displaces an older rival, however that spaced its name" with folder {
  pasted_meeting(2)
  edit_file("proposals.txt", "adds: Article 1", "adds: Article\u{a0}3")
  edit_file("record.json", `"Article 1"`, "\"Article\u{a0}3\"")
  hand_in(proposals_text(["B; adds: Article 3; text: Third."]))
  _ = articles_after([:postponed("A1"), vote("B", "yyy")])
  expect documents.minutes(folder.load("papers").held).contains("A1 (T) was set aside")
}

test "a name that's spelled as only an older new article's was is quoted by today's rules"
    with folder {
  pasted_meeting(2)
  edit_file("proposals.txt", "adds: Article 1", "adds: Article\u{202f}1")
  edit_file("record.json", `"Article 1"`, "\"Article\u{202f}1\"")
  hand_in(proposals_text(["B; amends: Article\u{202f}1; strike: years.\n \u{a0}\n The"]))
  expect problem().contains("isn't in Article\u{202f}1")
}
