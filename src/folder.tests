import tasks
import ./fixtures { opening, proposals_text, short_draft, short_rules, vote, vote_for_reading }
import ./tests/helpers/files { edit_file, hand_in, problem, saved, write, write_record }

with folder

const first = "A; amends: Two; append: First."
const second = "B; amends: Two; append: Second."
const undecided = "C; amends: Two; append paragraph: Third."

// Saves a meeting that has adopted A and B, and that's still in session.
fn saved_meeting() -> Proceedings {
  io.make_folders("papers")
  write("rules.txt", short_rules)
  write("draft.txt", short_draft)
  write("proposals.txt", proposals_text([first, second, undecided]))
  var held = load("papers").held
  held.add(opening())
  held.receive_new()
  for id in ["A", "B"] { held.add(vote(id, "yyynn")) }
  write_record(held)
  held
}

test "a meeting carries on from its record" {
  held = saved_meeting()
  expect load("papers").held == held
}

test "new rules, rewrapped lines and a new order of proposals change no decision" {
  held = saved_meeting()
  write("rules.txt", short_rules.replace("more than 1/2", "at least 100%"))
  write("draft.txt", short_draft.replace("are ten", "are\nten"))
  write("proposals.txt", proposals_text([undecided, second, first]))
  expect load("papers").held == held
}

test "wording that a meeting has seen can't be edited" {
  _ = saved_meeting()
  write("proposals.txt", proposals_text([
    each("A; amends: Two; append: Other.", "Z; removes: One"),
    second,
    undecided,
  ]))
  expect problem().starts_with("proposals.txt: A has been changed or deleted")
  write("draft.txt", short_draft.replace("ten", "nine"))
  expect problem().starts_with("draft.txt: Two has changed")
  write("draft.txt", short_draft + "\n## Three\nMore.")
  expect problem().starts_with("draft.txt: the draft has changed")
}

test "a new proposal is received when it comes, unless its target is settled" {
  held = saved_meeting()
  write("proposals.txt", proposals_text(["Z; removes: One", first, second, undecided]))
  var resumed = load("papers").held
  expect documents.minutes(resumed) == documents.minutes(held)
  resumed.receive_new()
  expect documents.minutes(resumed) == documents.minutes(held) + "\nReceived: Z.\n"
  expect resumed.business.question() == resumed.business.agenda.position("Z")

  write("proposals.txt", proposals_text([first, second, undecided, "Z; amends: A; append: z"]))
  expect problem() == "proposals.txt: Z comes too late, since what it amends is already settled."
}

test "a record that's damaged or breaks the rules is refused" {
  _ = saved_meeting()
  recorded = saved("record.json")
  write("record.json", recorded.first_bytes(200))
  expect problem().starts_with("record.json is damaged")

  var tampered = json.decode_saved<Record>(recorded)
  tampered.steps.push(vote("Final"))
  write("record.json", json.encode(tampered))
  expect problem()
    == "record.json: step 5 is out of order. Final isn't the question before the meeting."
}

test "a record isn't saved over if it's damaged, or its steps were taken on other papers" {
  held = saved_meeting()
  (written, other) = each(("First.", "Other."), ("ten coins", "nine coins"), ("steps", "st"))
  edit_file("record.json", written, other)
  arrived = saved("record.json")
  expect save_record("papers", held, held) fails Overtaken {}
  expect saved("record.json") == arrived
}

test "of several copies that save at once, just one succeeds, and its step is in the record" {
  held = saved_meeting()
  steps: List<proceedings.Step> = [vote("C"), :withdrawn("C"), :adjourned]
  outcomes = simulate(only: [], () => tasks.map(steps, step => {
    var next = copy held
    next.add(step)
    save_record("papers", held, next) catch Overtaken(_) { return false }
    true
  }))

  recorded = load("papers").held.entries.last()?.step
  expect outcomes == steps.map(step => step == recorded) and outcomes.has(true)
}

test "a folder that has documents but has never met needs no record" {
  _ = saved_meeting()
  io.remove("papers/record.json")
  _ = write_documents("papers", load("papers").held)
  expect load("papers").held.entries.is_empty()
}

test "a line break that would make a clause is an edit, once a meeting has read it as none" {
  _ = saved_meeting()
  write("draft.txt", short_draft.replace("ten", "10. Not"))
  var held = Proceedings.new(Frozen.of(Agenda.new(draft.parse(saved("draft.txt")), [])))
  held.add(opening())
  write_record(held)
  expect problem() == ""
  edit_file("draft.txt", "are 10.", "are\n10.")
  expect problem().starts_with("draft.txt: Two has changed")
}

const later = "D; reading: 2; amends: Two; strike: First"

// Settles C, and saves a roll call on going to reading 2, for which D has been handed in.
fn saved_motion(letters: Str) -> Proceedings {
  _ = saved_meeting()
  write("proposals.txt", proposals_text([later, first, second, undecided]))
  var held = load("papers").held
  for step in [vote("C"), vote_for_reading(2, letters)] { held.add(step) }
  held.receive_new()
  write_record(held)
  held
}

test "a second reading carries on from its record, and what either received can't be edited" {
  held = saved_motion("yyyyy")
  expect load("papers").held == held and held.reading() == 2
  (written, corrected, id) = each(
    ("reading: 2", "reading: 3", "D"),
    ("strike: First", "strike: Second", "D"),
    ("append: First.", "append: First.\nreading: 2", "A"),
  )
  edit_file("proposals.txt", written, corrected)
  expect problem().starts_with("proposals.txt: {id} has been changed")
}

test "after a motion that failed, new and edited proposals leave the record good" {
  held = saved_motion("nnnnn")
  changed = each("D; reading: 2; removes: Nine", "Z; removes: One")
  write("proposals.txt", proposals_text([first, second, undecided, changed]))
  expect documents.minutes(load("papers").held) == documents.minutes(held)
}

test "a new proposal has to be for the current reading and fit it, or else for a later one" {
  _ = saved_motion("yyyyy")
  too_late = "proposals.txt: Z is for reading 1, which is over. The draft is now in reading 2"
  (brief, expected): (Str, Str) = each(
    ("Z; removes: One", too_late),
    ("Z; amends: Two; strike: Third", too_late),
    ("Z; reading: 2; amends: Two; strike: Third", ""),
    ("Z; reading: 3; amends: Two; strike: Fourth", ""),
    (
      "Z; reading: 2; amends: Two; strike: Fourth",
      "proposals.txt: Z: “Fourth” isn't in Two, as that stands at the start of reading 2",
    ),
    (
      "Z; reading: 2; amends: A; append: z",
      "proposals.txt: Z: A is for reading 1, and can't be amended in any other",
    ),
    ("A; reading: 3; removes: One", "proposals.txt: A: that name is already in use"),
  )
  hand_in(proposals_text([brief]))
  expect problem() == expected
}
