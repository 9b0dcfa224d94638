import system { FakeDisk }
import ./fixtures { opening, proposals_text, short_draft, short_rules, vote }

with Fs, Disk, FileInfo, FileControl = FakeDisk.new()

const first = "A; amends: Two; append: First."
const second = "B; amends: Two; append: Second."
const undecided = "C; amends: Two; append paragraph: Third."

fn write(name: Str, text: Str) { io.save("papers/{name}", text) }

// Saves a meeting that has adopted A and B, and that's still in session.
fn saved_meeting() -> Proceedings {
  io.make_folders("papers")
  write("rules.txt", short_rules)
  write("draft.txt", short_draft)
  write("proposals.txt", proposals_text([first, second, undecided]))
  var held = load("papers").held
  held.add(opening())
  held.receive_new()
  for id in ["A", "B"] { held.add(vote(id, "yyynn")) }
  save_record("papers", held)
  held
}

fn problem() -> Text {
  _ = load("papers") catch found { return found.message }
  ""
}

test "a meeting carries on from its record" {
  held = saved_meeting()
  expect load("papers").held == held
}

test "new rules, rewrapped lines and a new order of proposals change no decision" {
  held = saved_meeting()
  write("rules.txt", short_rules.replace("more than 1/2", "at least 100%"))
  write("draft.txt", short_draft.replace("are ten", "are\nten"))
  write("proposals.txt", proposals_text([undecided, second, first]))
  expect load("papers").held == held
}

test "wording that a meeting has seen can't be edited" {
  _ = saved_meeting()
  write("proposals.txt", proposals_text([
    each("A; amends: Two; append: Other.", "Z; removes: One"),
    second,
    undecided,
  ]))
  expect problem().starts_with("proposals.txt: A has been changed or deleted")
  write("draft.txt", short_draft.replace("ten", "nine"))
  expect problem().starts_with("draft.txt: Two has changed")
  write("draft.txt", short_draft + "\n## Three\nMore.")
  expect problem().starts_with("draft.txt: the draft has changed")
}

test "a new proposal is received when it comes, unless its target is settled" {
  held = saved_meeting()
  write("proposals.txt", proposals_text(["Z; removes: One", first, second, undecided]))
  var resumed = load("papers").held
  expect documents.minutes(resumed) == documents.minutes(held)
  resumed.receive_new()
  expect documents.minutes(resumed) == documents.minutes(held) + "\nReceived: Z.\n"
  expect resumed.business.question() == resumed.business.agenda.position("Z")

  write("proposals.txt", proposals_text([first, second, undecided, "Z; amends: A; append: z"]))
  expect problem() == "proposals.txt: Z comes too late, since what it amends is already settled."
}

test "a record that's damaged or breaks the rules is refused" {
  _ = saved_meeting()
  saved = io.read_text("papers/record.json")
  write("record.json", saved.first_bytes(200))
  expect problem().starts_with("record.json is damaged")

  var tampered = json.decode_saved<Record>(saved)
  tampered.steps.push(vote("Final"))
  write("record.json", json.encode(tampered))
  expect problem()
    == "record.json: step 5 is out of order. Final isn't the question before the meeting."
}

test "a folder that has documents but has never met needs no record" {
  _ = saved_meeting()
  io.remove("papers/record.json")
  write_documents("papers", load("papers").held)
  expect load("papers").held.entries.is_empty()
}
