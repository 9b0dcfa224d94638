import ./draft
import ./proposals

// Ways for a line to begin.
const clauses: [Str] = [
  "- ",
  "* ",
  "1. ",
  "0. ",
  "99. ",
  "(7) ",
  "(10) ",
  "(a) ",
  "(Z) ",
  "(é) ",
  "(iv) ",
  "(xxviii) ",
  "2.\t",
  "(b)\u{a0}",
]

const lookalikes: [Str] = [
  "", "-", "*", "1.", "(a)", "** ", "100. ", "2019. ", "1.5 ", "1.2. ", "1 ", ". ", "a. ", "iv. ",
  "1) ", "(1 ", "() ", "(100) ", "(ab) ", "(1a) ", "(xl) ", "(II) ", "(-) ", "(a). ", "+1. ",
  "see (a) ",
]

// Each way that a proposal can give wording, up to where that begins.
const wording_fields: [Str] = [
  "amends: A\nstrike: x\ninsert:",
  "amends: A\nafter: x\ninsert paragraph:",
  "amends: A\nappend:",
  "amends: A\nappend paragraph:",
  "amends: A\nsubstitute:",
  "adds: B\ntext:",
]

fn drafted(text: Str) -> Text { draft.parse("# T\n## A\n{text}").articles[0].text }

fn proposed(field: Str, text: Str) -> Text {
  proposals.parse("## P: Title\n{field} {text.replace("\n", "\n ")}")[0].request.new_text()
}

test "a line starts a paragraph just if it begins as a clause does, in any paper" {
  (beginning, gap) = if each(true, false) {
    (each(clauses), "\n\n")
  } else {
    (each(lookalikes), " ")
  }

  typed = "We shall:\n{each("", "  ", "\t")}{beginning}vote\nat once."
  expected = "We shall:{gap}{beginning.replace("\t", " ")}vote at once."
  expect drafted(typed) == expected
  for field in wording_fields { expect proposed(field, typed) == expected }
}

test "a number that's alone on its line starts no paragraph" {
  expect drafted("See clause\n2.\nIt applies.") == "See clause 2. It applies."
}

test "a line of wording is refused just if it looks like a heading, in any paper" {
  (marks, space) = (each("#", "##", "####", "", "a#", "#1"), each(" ", "\t", "\u{a0}", ""))
  (indent, above) = (each(" ", "\t", " \u{a0}"), each(0..3))
  typed = "{"We meet.\n".repeat(above)}{indent}{marks}{space}Part\nWe vote."
  if marks is "#" | "##" | "####" and not space.is_empty() {
    expect drafted(typed) fails Mistake { line: some(line), .. } and line == 3 + above
    for field in wording_fields {
      expect proposed(field, typed) fails Mistake { line: some(at), .. }
        and at == 1 + field.lines().size + above
    }
  } else {
    for field in wording_fields { expect proposed(field, typed) == drafted(typed) }
  }
}

test "a quotation may begin as a heading does, so that one which was swallowed can be struck" {
  expect proposed("amends: A\nstrike: # Part II\ninsert:", "Also") == "Also"
}
