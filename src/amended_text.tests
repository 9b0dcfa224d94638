import ./fixtures { business_of, put }

const drafted = "Officers serve for two years, and officers meet in private."
const terms = "A; amends: One; strike: two years; insert: one year"
const terms_amended = "B; amends: A; strike: one year; insert: six months"

fn texts(passages: [Passage]) -> List<Text> { passages.map(passage => text(passage.pieces)) }

// Returns the charter's articles once everything that's put has been adopted.
fn all_adopted(brief: [Str]) -> List<Text> {
  var business = business_of(brief)
  while business.question() is some(at) { put(edit business, business.agenda.motions[at].id) }
  texts(charter(business) else panic("it was adopted"))
}

test "each kind of amendment changes just what it names" {
  expect all_adopted([])[0] == drafted
  expect all_adopted([terms])[0] == "Officers serve for one year, and officers meet in private."
  expect all_adopted(["A; amends: One; strike: , and officers meet in private"])[0]
    == "Officers serve for two years."
  expect all_adopted(["A; amends: Two; after: coins; insert: , paid yearly"])[1]
    == "Dues are ten coins, paid yearly."
  expect all_adopted(["A; amends: Two; before: Dues; insert: Yearly"])[1]
    == "Yearly Dues are ten coins."
  expect all_adopted(["A; amends: Two; substitute: No dues."]) == [drafted, "No dues."]
  expect all_adopted(["A; removes: One"]) == ["Dues are ten coins."]
  expect all_adopted(["A; amends: Two; strike: Dues are ten coins."]) == [drafted]
  expect all_adopted(["A; adds: New; follows: One; text: Hello."])
    == [drafted, "Hello.", "Dues are ten coins."]
}

test "a sentence is appended to the drafted text, and not to a new paragraph" {
  expect all_adopted([
    "A; amends: Two; append paragraph: Fines.",
    "B; amends: Two; append: Or more.",
  ])[1] == "Dues are ten coins. Or more.\n\nFines."
}

test "words that an earlier amendment put in aren't mistaken for the target" {
  expect all_adopted([
    "A; amends: Two; strike: Dues; insert: The ten dues",
    "B; amends: Two; strike: ten; insert: six",
  ])[1] == "The ten dues are six coins."
}

test "an adopted amendment to a rejected proposal leaves no trace" {
  var business = business_of([terms, terms_amended])
  put(edit business, "B")
  expect new_words(business.agenda, business.standings, business.agenda.position("A"))
    == "six months"
  put(edit business, "A", "nnnnn")
  expect texts(working_draft(business))[0] == drafted
}

test "there's no charter unless it's adopted" {
  var business = business_of([terms])
  put(edit business, "A")
  expect charter(business) is none
  put(edit business, "Final", "yyynn")
  expect charter(business) is none
}

test "a preview of an amendment to a proposal shows the whole article" {
  business = business_of([terms, terms_amended])
  shown = preview(business, business.agenda.position("B"))
  expect text(shown.if_adopted) == "Officers serve for six months, and officers meet in private."
  expect text(shown.if_rejected) == "Officers serve for one year, and officers meet in private."
}

test "a substitute that comes back from postponement replaces what was adopted meanwhile" {
  var business = business_of(["S; amends: One; substitute: New.", terms])
  business.postpone(business.agenda.position("S"))
  put(edit business, "A")
  business.resume()
  put(edit business, "S")
  expect texts(working_draft(business))[0] == "New."
}

test "an inserted paragraph stands alone, even in a proposal whose words others follow" {
  expect all_adopted([
    "A; amends: Two; before: Dues; insert: We pay.",
    "B; amends: A; after: pay.; insert paragraph: Yearly.",
    "C; amends: B; strike: Yearly; insert: Monthly",
  ])[1] == "We pay.\n\nMonthly.\n\nDues are ten coins."
}

test "an inserted paragraph keeps two others apart, unless it's amended down to nothing" {
  (amendment, expected) = each(("Mid", "One.\n\n.\n\nTwo."), ("Mid.", "One and Two."))
  var business = business_of([
    "P; amends: Two; substitute: One.\n\n Two.",
    "Join; amends: P; strike: .\n\n Two; insert: and Two",
    "A; amends: P; after: One.; insert paragraph: Mid.",
    "B; amends: A; strike: {amendment}",
  ])
  business.postpone(business.agenda.position("Join"))
  for id in ["B", "A"] { put(edit business, id) }
  business.resume()
  while business.question() is some(at) { put(edit business, business.agenda.motions[at].id) }
  expect texts(working_draft(business))[1] == expected
}
