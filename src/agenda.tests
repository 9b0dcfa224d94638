import ./fixtures { agenda_of }

fn order(brief: [Str]) -> Text { agenda_of(brief).motions.map(motion => motion.id).join(" ") }

fn refusal(brief: [Str]) -> Text {
  _ = agenda_of(brief) catch found { return found.message }
  ""
}

expect order([]) == "Final"

test "an amendment comes before its target, wherever it's listed and however deep" {
  expect order([
    "C; amends: B; strike: half; insert: a quarter",
    "A; amends: One; strike: two years; insert: one year",
    "D; amends: Two; strike: ten",
    "B; amends: A; after: year; insert: and a half",
    "E; amends: A; strike: one; insert: a",
  ]) == "E C B A D Final"
}

test "the proposal that goes furthest comes first, and then it's the order of the text" {
  expect order([
    "Append; amends: One; append: Always.",
    "Later; amends: One; strike: private",
    "Insert; amends: One; after: two; insert: long",
    "Narrow; amends: One; strike: two",
    "Twin; amends: One; strike: two",
    "Wide; amends: One; strike: two years",
    "Substitute; amends: One; substitute: None.",
    "Remove; removes: One",
  ]) == "Remove Substitute Wide Narrow Twin Insert Later Append Final"
}

test "a new article is taken up where it would stand" {
  expect order(["A; adds: Last; text: a", "B; removes: Two", "C; adds: Mid; follows: One; text: b"])
    == "C B A Final"
}

test "a quotation has to be in its target exactly once" {
  expect refusal(["A; amends: One; strike: three"])
    == "A: “three” isn't in One, as that was first written"
  twice = "A; amends: Two; append: Pay now, or pay now."
  expect refusal([twice, "B; amends: A; strike: now"]).contains("more than once")
  expect refusal([twice, "B; amends: A; strike: now; before: ."]) == ""
}

test "a proposal with no sound target is refused" {
  expect refusal(["A; removes: Nine"])
    == "A: no proposal, and no article of the draft, is named Nine"
  expect refusal(["A; amends: B; append: a", "B; amends: A; append: b"]).contains("circle")
  expect refusal(["A; amends: A; append: a"]).contains("circle")
  expect refusal(["A; removes: One", "B; amends: A; append: b"]) == "B: A has no wording to amend"
  expect refusal(["A; amends: One; append: a", "B; removes: A"])
    == "B: only an article can be removed"
  expect refusal(["A; adds: Two: Again; text: a"]) == "A: the draft already has Two"
  expect refusal(["A; adds: New; follows: Nine; text: a"]).contains("follows")
}

test "a name means one thing" {
  name = each("A", "One", "Final")
  expect refusal(["A; removes: One", "{name}; removes: Two"])
    == "{name}: that name is already in use"
}

test "a word is found beside a dash or a no-break space" {
  aside = "A; amends: Two; append: We—not the founder—pay for two\u{a0}years. The founder asks."
  expect refusal([aside, "B; amends: A; strike: founder"]).contains("more than once")
  expect refusal([aside, "B; amends: A; strike: {each("We", "two years")}"]) == ""
}

test "new paragraphs come last, as handed in, wherever they go" {
  expect order([
    "P; amends: Two; substitute: One.\n\n Two.",
    "End; amends: P; append paragraph: a",
    "Late; amends: P; after: Two.; insert paragraph: b",
    "Early; amends: P; after: One.; insert paragraph: c",
    "Words; amends: P; append: d",
  ]) == "Words End Late Early P Final"
}

// These are written out apart from the program's own lists, so that a mark can't be lost from both.
const opening_marks: [Str] = ["(", "[", "\"", "'", "“", "‘", "«", "¿", "¡"]
const closing_marks: [Str] = [")", "]", "\"", "'", "”", "’", "»", ".", ",", ";", ":", "!", "?"]

test "no mark hides a word from a quotation" {
  marked = if each(true, false) {
    "{each(opening_marks)}council"
  } else {
    "council{each(closing_marks)}"
  }

  quoting = "B; amends: A; strike: council"
  expect refusal(["A; amends: Two; append: Pay the {marked}\n now.", quoting]) == ""
  expect refusal(["A; amends: Two; append: Pay the {marked}\n the council waits.", quoting])
    .contains("“council” is in A more than once")
}

test "only the id of a later reading's proposal is checked" {
  expect order(["B; reading: 2; removes: Nine", "A; removes: One", "Two; reading: 3; removes: B"])
    == "A Final"
  name = each("A", "B", "Final")
  expect refusal([
    "A; removes: One",
    "B; reading: 3; removes: One",
    "{name}; reading: 2; removes: Two",
  ]) == "{name}: that name is already in use"
}

test "a proposal can't amend one of another reading" {
  expect refusal(["A; amends: B; append: a", "B; reading: 2; amends: One; append: b"])
    == "A: B is for reading 2, and can't be amended in any other"
}
