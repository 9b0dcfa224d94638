import ./fixtures { agenda_of, business_of, position, put, roll_of }

const terms = "A; amends: One; strike: two years; insert: one year"
const terms_amended = "B; amends: A; strike: one; insert: a"

fn standing(business: Business, id: Str) -> Standing { business.standings[position(business, id)] }

test "questions are put from the inside out, and the charter last" {
  var business = business_of([terms, terms_amended])
  put(edit business, "B", "ynnnn")
  put(edit business, "A", "yyynn")
  put(edit business, "Final", "yyyyn")
  expect business.standings
    == [:rejected(roll_of("ynnnn")), :adopted(roll_of("yyynn")), :adopted(roll_of("yyyyn"))]
  expect business.question() is none
}

test "the charter needs its own majority" {
  var business = business_of([])
  put(edit business, "Final", "yyynn")
  expect standing(business, "Final") is :rejected(_)
}

test "a roll call with no quorum leaves the question where it was" {
  var business = business_of([terms])
  put(edit business, "A", "yy---")
  put(edit business, "A", "yya--")
  expect standing(business, "A") is :adopted(_)
}

test "an amendment can come late, but not after its target is settled" {
  var business = Business.new(Frozen.of(agenda_of([terms, terms_amended])))
  business.receive(Set.of(["A"]))
  var in_time = copy business
  in_time.receive(Set.of(["B"]))
  expect in_time.question() == position(in_time, "B")

  put(edit business, "A")
  expect business.receive(Set.of(["B"])) fails TooLate { at: 0 }
}
