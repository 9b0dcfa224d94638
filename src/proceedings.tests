import ./documents
import ./fixtures { agenda_of, in_session, opening, short_rules, vote, vote_for_reading }

const papers: [Str] = [
  "A; amends: One; strike: two; insert: three",
  "B; amends: A; append: long",
  "C; removes: Two",
]

fn question(proceedings: Proceedings) -> Text? {
  proceedings.business.agenda.motions[try proceedings.business.question()].id
}

// Returns why the step is refused, and expects it to have changed nothing.
fn refusal(edit proceedings: Proceedings, step: Step) -> Text {
  before = copy proceedings
  proceedings.add(step) catch refused {
    expect proceedings == before
    return refused.message
  }

  ""
}

test "only the question before the meeting can be voted on" {
  var proceedings = in_session(papers)
  id = each("A", "C", "Final")
  expect refusal(edit proceedings, each(vote(id), :consented(id)))
    == "{id} isn't the question before the meeting."
  proceedings.add(vote("B"))
  expect refusal(edit proceedings, each(vote("B"), :consented("B"))) == "B isn't open."
}

test "no business is done without a quorum, or between meetings" {
  var proceedings = in_session(papers, "yy---")
  step: Step = each(vote("B", "yy---"), :consented("B"), :postponed("B"), :withdrawn("B"))
  expect refusal(edit proceedings, step).contains("no quorum")
  proceedings.add(:attendance([true, true, true, false, false]))
  var adjourned = copy proceedings
  adjourned.add(:adjourned)
  expect refusal(edit adjourned, step) == "No meeting is in session."
  expect refusal(edit proceedings, step) == ""
}

test "only those who are present vote, and one who doesn't answer has left" {
  var proceedings = in_session(papers, "yyy--")
  expect refusal(edit proceedings, vote("B", "yyyy-")) == "Dee is absent, and can't vote."
  expect refusal(edit proceedings, vote("B", "yyy")).contains("doesn't match")
  proceedings.add(vote("B", "yy---"))
  expect question(proceedings) == "B"
    and proceedings.meeting()?.present == [true, true, false, false, false]
}

test "a postponed proposal comes back at the next meeting, and not before" {
  var proceedings = in_session(papers)
  proceedings.add(:postponed("A"))
  expect refusal(edit proceedings, :postponed("B")) == "B is already postponed."
  proceedings.add(vote("C"))
  proceedings.add(:attendance(List.filled(5, true)))
  expect question(proceedings) is none
  expect refusal(edit proceedings, opening()) == "A meeting is already in session."

  proceedings.add(:adjourned)
  proceedings.add(opening())
  expect question(proceedings) == "B" and proceedings.meeting()?.number == 2
}

test "each meeting votes by its own rules" {
  var proceedings = in_session(papers)
  proceedings.add(vote("B", "yyynn"))
  proceedings.add(:adjourned)
  proceedings.add(opening(rules: short_rules.replace("more than 1/2", "at least 4/5")))
  proceedings.add(vote("A", "yyynn"))
  expect proceedings.business.standings[..2] is [:adopted(_), :rejected(_)]
}

test "consent needs the question's own majority, where that's of all members" {
  rules = short_rules.replace("1/2", "1/2 of all members").replace("2/3", "4/5 of all members")
  var proceedings = Proceedings.new(Frozen.of(agenda_of([papers[0]])))
  proceedings.add(opening("yyy--", rules))
  proceedings.receive_new()
  proceedings.add(:consented("A"))
  expect refusal(edit proceedings, :consented("Final"))
    == "Consent can't adopt this with 3 present, since its majority is at least 4/5 of all 5 members."

  proceedings.add(:attendance([true, true, true, true, false]))
  proceedings.add(:consented("Final"))
  expect proceedings.is_concluded()
}

test "the charter can't be withdrawn, and its adoption ends the business" {
  var proceedings = in_session([])
  expect refusal(edit proceedings, :withdrawn("Final")) == "The charter can't be withdrawn."
  proceedings.add(vote("Final"))
  proceedings.add(:adjourned)
  expect refusal(edit proceedings, opening()) == "There's no business left."
}

test "after the charter fails, a meeting can open, just to move a further reading" {
  var proceedings = in_session([])
  for step in [vote("Final", "nnnnn"), Step.adjourned, opening()] { proceedings.add(step) }
  expect question(proceedings) is none
  expect refusal(edit proceedings, each(vote("Final"), :postponed("Final"))) == "Final isn't open."
  proceedings.add(vote_for_reading(2))
  expect question(proceedings) == "Final"
}

test "undoing a step also brings back what it set aside" {
  before = in_session(["R; removes: One", papers[0], papers[1]])
  var after = copy before
  after.add(each(vote("R"), :consented("R"), :withdrawn("A"), :postponed("Final")))
  expect after.undone() == before
  expect before.undone().entries.is_empty()
  expect before.undone().undone() fails Refusal { .. }
}

test "an adjournment can't be undone, and the next opening can" {
  var adjourned = in_session(papers)
  adjourned.add(:adjourned)
  var reopened = copy adjourned
  reopened.add(opening())
  expect reopened.undone() == adjourned
  expect adjourned.undone() fails Refusal { .. }
}

const two_readings: [Str] = [
  "A; amends: One; strike: two; insert: tree",
  "B; reading: 2; amends: One; strike: tree; insert: three",
]

test "a further reading needs the quorum and an amendment's majority" {
  var proceedings = in_session(two_readings)
  proceedings.add(vote("A"))
  (letters, number) = each(("yyynn", 2), ("yaa--", 2), ("yynna", 1), ("aaaaa", 1), ("yy---", 1))
  before = copy proceedings
  proceedings.add(vote_for_reading(2, letters))
  proceedings.receive_new()
  expect proceedings.reading() == number
  expect question(proceedings) == if number == 2 { "B" } else { "Final" }
  expect proceedings.meeting()?.attendance() == 5 - letters.count("-")
  expect proceedings.undone() == before
}

test "a further reading is refused, with the reason" {
  (steps, reason): (List<Step>, Str) = each(
    ([], "A is still pending"),
    ([:postponed("A")], "A is postponed"),
    ([vote("A"), :postponed("Final")], "The vote on the charter is postponed"),
    ([vote("A"), vote("Final")], "The charter is adopted"),
    ([vote("A"), :adjourned], "No meeting is in session"),
    ([vote("A"), vote("Final", "yy---")], "There's no quorum"),
    ([vote("A", "yyyy-")], "Eve is absent"),
    ([vote("A"), vote_for_reading(2)], "Reading 2 isn't the next"),
    ([:withdrawn("A")], "B: “tree” isn't in One, as that stands at the start of reading 2"),
  )
  var proceedings = in_session(two_readings)
  for step in steps { proceedings.add(step) }
  expect refusal(edit proceedings, vote_for_reading(2)).starts_with(reason)
}

test "a proposal can't be put in another reading" {
  var proceedings = in_session(two_readings)
  proceedings.add(vote("A"))
  expect refusal(edit proceedings, each(vote("B"), :consented("B"))) == "B isn't open."
  proceedings.add(vote_for_reading(2))
  expect refusal(edit proceedings, vote("A")) == "A isn't open."
}

test "an emptied article is gone from the next reading, even if it was the last" {
  var proceedings = in_session([
    "A; removes: One",
    "B; amends: Two; strike: Dues are ten coins.",
    "One; reading: 2; adds: Two: Again; text: No dues.",
  ])
  for step in [vote("A"), vote("B"), vote_for_reading(2)] { proceedings.add(step) }
  proceedings.receive_new()
  for id in ["One", "Final"] { proceedings.add(vote(id)) }
  expect documents.charter(proceedings.business) == "# Ours\n\n## Two: Again\nNo dues.\n"
}
