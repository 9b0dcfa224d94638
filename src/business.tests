import ./fixtures { agenda_of, business_of, put, roll_of }

const terms = "A; amends: One; strike: two years; insert: one year"
const terms_amended = "B; amends: A; strike: one; insert: a"

fn standing(business: Business, id: Str) -> Standing {
  business.standings[business.agenda.position(id)]
}

test "questions are put from the inside out, and the charter last" {
  var business = business_of([terms, terms_amended])
  put(edit business, "B", "ynnnn")
  put(edit business, "A", "yyynn")
  put(edit business, "Final", "yyyyn")
  expect business.standings == [
    :rejected(roll_of("ynnnn")),
    :adopted(:by_roll_call(roll_of("yyynn"))),
    :adopted(:by_roll_call(roll_of("yyyyn"))),
  ]
  expect business.question() is none
}

test "the charter needs its own majority" {
  var business = business_of([])
  put(edit business, "Final", "yyynn")
  expect standing(business, "Final") is :rejected(_)
}

test "a roll call with no quorum leaves the question where it was" {
  var business = business_of([terms])
  put(edit business, "A", "yy---")
  put(edit business, "A", "yya--")
  expect standing(business, "A") is :adopted(_)
}

test "consent adopts the question and sets its rivals aside, unless too few are present" {
  var business = business_of([terms, "X; amends: One; strike: two"])
  (at, before, rules) = (business.agenda.position("A"), copy business, roll_of("yyyyy").rules)
  expect business.adopt_by_consent(at, Consent { rules, present: 2 }) fails TooFew {}
  expect business == before

  consent = Consent { rules, present: 3 }
  business.adopt_by_consent(at, consent)
  expect standing(business, "A") == :adopted(:by_consent(consent))
  expect set_aside(business) == "X by A"
}

test "an amendment can come late, but not after its target is settled" {
  var business = Business.new(Frozen.of(agenda_of([terms, terms_amended])))
  business.receive(Set.of(["A"]))
  var in_time = copy business
  in_time.receive(Set.of(["B"]))
  expect in_time.question() == in_time.agenda.position("B")

  put(edit business, "A")
  expect business.receive(Set.of(["B"])) fails TooLate { at: 0 }
}

// Lists what's set aside, each with its cause, once the first question has been adopted.
fn fallout(brief: [Str]) -> Text {
  var business = business_of(brief)
  put(edit business, brief[0].cut(';').0)
  set_aside(business)
}

fn set_aside(business: Business) -> Text {
  var found = List<Text>()
  for at, motion in business.agenda.motions {
    if business.standings[at] is :set_aside(cause) {
      found.push("{motion.id} by {business.agenda.motions[cause].id}")
    }
  }

  found.join(", ")
}

test "striking words moots what strikes or follows them, and nothing else" {
  expect fallout([terms, "X; amends: One; strike: years, and"]) == "X by A"
  expect fallout([terms, "X; amends: One; after: two; insert: long"]) == "X by A"
  expect fallout([terms, "X; amends: One; before: two; insert: just"]) == "X by A"
  expect fallout([terms, "X; amends: One; strike: , and"]) == ""
  expect fallout([terms, "X; amends: One; after: years, and; insert: all"]) == ""
  expect fallout([terms, "X; amends: One; append: Always."]) == ""
  expect fallout([terms, "X; amends: Two; strike: coins."]) == ""
}

test "removing an article moots its amendments, and theirs" {
  expect fallout(["R; removes: One", terms, terms_amended, "S; removes: One", "X; removes: Two"])
    == "S by R, B by A, A by R"
}

test "a substitute moots amendments to the old text, but the article can still be removed" {
  brief: [Str] = [
    "S; amends: One; substitute: New.",
    "X; amends: One; append: More.",
    "R; removes: One",
  ]
  var business = Business.new(Frozen.of(agenda_of(brief)))
  business.receive(Set.of(["S"]))
  put(edit business, "S")
  business.receive(Set.of(["X", "R"]))
  expect set_aside(business) == "X by S"
  put(edit business, "R")
}

test "two new articles can't have one name" {
  expect fallout([
    "A; adds: New: Ours; text: a",
    "B; adds: New: Theirs; text: b",
    "C; adds: Other; text: c",
  ]) == "B by A"
}

test "a rejected proposal moots nothing" {
  var business = business_of(["R; removes: One", terms])
  put(edit business, "R", "nnnnn")
  put(edit business, "A")
}

test "a withdrawn proposal takes its amendments with it" {
  var business = business_of([terms, terms_amended])
  business.withdraw(business.agenda.position("A"))
  expect set_aside(business) == "B by A"
  put(edit business, "Final")
}

test "a postponed amendment holds up its target and the charter, but nothing else" {
  var business = business_of([terms, terms_amended, "C; removes: Two"])
  business.postpone(business.agenda.position("B"))
  put(edit business, "C")
  expect business.question() is none

  business.resume()
  for id in ["B", "A", "Final"] { put(edit business, id) }
}

test "a postponed proposal takes its amendments with it, even one that comes later" {
  var business =
    Business.new(Frozen.of(agenda_of([terms, terms_amended, "C; amends: B; append: b"])))
  business.receive(Set.of(["A", "B"]))
  business.postpone(business.agenda.position("A"))
  business.receive(Set.of(["C"]))
  expect business.standings == [:postponed, :postponed, :postponed, :pending]
}

test "a postponed proposal can still be made moot" {
  var business = business_of([terms, "X; amends: One; after: two; insert: long"])
  business.postpone(business.agenda.position("A"))
  put(edit business, "X")
  expect set_aside(business) == "A by X"
}

test "an insertion that's been amended down to nothing splits no words" {
  var business =
    business_of([terms, "X; amends: One; after: two; insert: long", "Y; amends: X; strike: long"])
  business.postpone(business.agenda.position("A"))
  put(edit business, "Y")
  expect business.casualties(business.agenda.position("X")).is_empty()
  put(edit business, "X")
  business.resume()
  put(edit business, "A")
}
