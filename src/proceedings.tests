import ./fixtures { in_session, opening, short_rules, vote }

const papers: [Str] = [
  "A; amends: One; strike: two; insert: three",
  "B; amends: A; append: long",
  "C; removes: Two",
]

fn question(proceedings: Proceedings) -> Text? {
  proceedings.business.agenda.motions[try proceedings.business.question()].id
}

// Returns why the step is refused, and expects it to have changed nothing.
fn refusal(edit proceedings: Proceedings, step: Step) -> Text {
  before = copy proceedings
  proceedings.add(step) catch refused {
    expect proceedings == before
    return refused.message
  }

  ""
}

test "only the question before the meeting can be voted on" {
  var proceedings = in_session(papers)
  id = each("A", "C", "Final")
  expect refusal(edit proceedings, vote(id)) == "{id} isn't the question before the meeting."
  proceedings.add(vote("B"))
  expect refusal(edit proceedings, vote("B")) == "B isn't open."
}

test "no business is done without a quorum, or between meetings" {
  var proceedings = in_session(papers, "yy---")
  step: Step = each(vote("B", "yy---"), :postponed("B"), :withdrawn("B"))
  expect refusal(edit proceedings, step).contains("no quorum")
  proceedings.add(:attendance([true, true, true, false, false]))
  var adjourned = copy proceedings
  adjourned.add(:adjourned)
  expect refusal(edit adjourned, step) == "No meeting is in session."
  expect refusal(edit proceedings, step) == ""
}

test "only those who are present vote, and one who doesn't answer has left" {
  var proceedings = in_session(papers, "yyy--")
  expect refusal(edit proceedings, vote("B", "yyyy-")) == "Dee is absent, and can't vote."
  expect refusal(edit proceedings, vote("B", "yyy")).contains("doesn't match")
  proceedings.add(vote("B", "yy---"))
  expect question(proceedings) == "B"
    and proceedings.meeting()?.present == [true, true, false, false, false]
}

test "a postponed proposal comes back at the next meeting, and not before" {
  var proceedings = in_session(papers)
  proceedings.add(:postponed("A"))
  expect refusal(edit proceedings, :postponed("B")) == "B is already postponed."
  proceedings.add(vote("C"))
  proceedings.add(:attendance(List.filled(5, true)))
  expect question(proceedings) is none
  expect refusal(edit proceedings, opening()) == "A meeting is already in session."

  proceedings.add(:adjourned)
  proceedings.add(opening())
  expect question(proceedings) == "B" and proceedings.meeting()?.number == 2
}

test "each meeting votes by its own rules" {
  var proceedings = in_session(papers)
  proceedings.add(vote("B", "yyynn"))
  proceedings.add(:adjourned)
  proceedings.add(opening(rules: short_rules.replace("more than 1/2", "at least 4/5")))
  proceedings.add(vote("A", "yyynn"))
  expect proceedings.business.standings[..2] is [:adopted(_), :rejected(_)]
}

test "the charter can't be withdrawn, and its vote ends the business" {
  var proceedings = in_session([])
  expect refusal(edit proceedings, :withdrawn("Final")) == "The charter can't be withdrawn."
  proceedings.add(vote("Final", each("yyyyy", "nnnnn")))
  proceedings.add(:adjourned)
  expect refusal(edit proceedings, opening()) == "There's no business left."
}

test "undoing a step also brings back what it set aside" {
  before = in_session(["R; removes: One", papers[0], papers[1]])
  var after = copy before
  after.add(each(vote("R"), :withdrawn("A"), :postponed("Final")))
  expect after.undone() == before
  expect before.undone().entries.is_empty()
  expect before.undone().undone() fails Refusal { .. }
}

test "an adjournment can't be undone, and the next opening can" {
  var adjourned = in_session(papers)
  adjourned.add(:adjourned)
  var reopened = copy adjourned
  reopened.add(opening())
  expect reopened.undone() == adjourned
  expect adjourned.undone() fails Refusal { .. }
}
