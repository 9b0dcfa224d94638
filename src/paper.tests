import ./agenda { Agenda }
import ./draft
import ./editions { Edition }
import ./fixtures { short_draft }
import ./proposals
import ./recorded_editions { RecordedEditions }
import ./words

// Ways for a line to begin.
const clauses: [Str] = [
  "- ",
  "* ",
  "1. ",
  "0. ",
  "99. ",
  "(7) ",
  "(10) ",
  "(a) ",
  "(Z) ",
  "(é) ",
  "(iv) ",
  "(xxviii) ",
  "2.\t",
  "(b)\u{a0}",
]

const lookalikes: [Str] = [
  "", "-", "*", "1.", "(a)", "** ", "100. ", "2019. ", "1.5 ", "1.2. ", "1 ", ". ", "a. ", "iv. ",
  "1) ", "(1 ", "() ", "(100) ", "(ab) ", "(1a) ", "(xl) ", "(II) ", "(-) ", "(a). ", "+1. ",
  "see (a) ",
]

// Each way that a proposal can give wording, up to where that begins.
const wording_fields: [Str] = [
  "amends: A\nstrike: x\ninsert:",
  "amends: A\nafter: x\ninsert paragraph:",
  "amends: A\nappend:",
  "amends: A\nappend paragraph:",
  "amends: A\nsubstitute:",
  "adds: B\ntext:",
]

fn drafted(text: Str) -> Text { draft.parse("# T\n## A\n{text}").articles[0].text }

fn proposed(field: Str, text: Str) -> Text {
  proposals.parse("## P: Title\n{field} {text.replace("\n", "\n ")}")[0].request.new_text()
}

test "a line starts a paragraph just if it begins as a clause does, in any paper" {
  (beginning, gap) = if each(true, false) {
    (each(clauses), "\n\n")
  } else {
    (each(lookalikes), " ")
  }

  typed = "We shall:\n{each("", "  ", "\t")}{beginning}vote\nat once."
  expected = "We shall:{gap}{beginning.replace("\t", " ")}vote at once."
  expect drafted(typed) == expected
  for field in wording_fields { expect proposed(field, typed) == expected }
}

test "a number that's alone on its line starts no paragraph" {
  expect drafted("See clause\n2.\nIt applies.") == "See clause 2. It applies."
}

test "a line of wording is refused just if it looks like a heading, in any paper" {
  (marks, space) = (each("#", "##", "####", "", "a#", "#1"), each(" ", "\t", "\u{a0}", ""))
  (indent, above) = (each(" ", "\t", " \u{a0}"), each(0..3))
  typed = "{"We meet.\n".repeat(above)}{indent}{marks}{space}Part\nWe vote."
  if marks is "#" | "##" | "####" and not space.is_empty() {
    expect drafted(typed) fails Mistake { line: some(line), .. } and line == 3 + above
    for field in wording_fields {
      expect proposed(field, typed) fails Mistake { line: some(at), .. }
        and at == 1 + field.lines().size + above
    }
  } else {
    for field in wording_fields { expect proposed(field, typed) == drafted(typed) }
  }
}

const unseen: [Str] = [
  "\u{feff}",
  "\u{200b}",
  "\u{200c}",
  "\u{200d}",
  "\u{2060}",
  "\u{ad}",
  "\u{ad}\u{feff}",
]

const openings: [Str] = ["## B", "##B", "##", "# B", "### B", "###B", "#1 B", "#", "a ## B", "B"]

fn hiding(line: Str, at: Int) -> Text { "{line[..at]}{each(unseen)}{line[at..]}" }

test "wherever invisible characters are, a line is wording just if it would be without them" {
  plain = "{each("", " ")}{each(openings)}"
  hidden = hiding(plain, each(0..=plain.size))
  is_wording = (drafted("We meet.\n{plain}\nWe vote.") != "We meet.") catch _ { false }
  if is_wording {
    expect drafted("We meet.\n{hidden}") == "We meet. {single_spaced(hidden)}"
  } else if not hidden.starts_with("##") {
    expect drafted("We meet.\n{hidden}") fails Mistake { line: 4, .. }
  }

  for field in wording_fields {
    for above in ["", " We meet.\n "] {
      before = "## P: Title\n{field}{above}"
      expect line_at_fault(before + hidden) == line_at_fault(before + plain)
    }
  }
}

fn line_at_fault(paper: Str) -> Int? {
  _ = proposals.parse(paper) catch mistake { return mistake.line }
  none
}

test "a mover or a new article's name can't go on with a line that begins as a heading does" {
  (field, plain) = (each("removes: A\nby: B", "text: x\nadds: B"), each(openings))
  line = each(Text(plain), hiding(plain, each(0, 1)))
  is_heading = plain is not "#1 B" | "#" | "a ## B" | "B"
  for indent in [" ", "\t\u{a0}"] {
    expect line_at_fault("## P: Title\n{field}\n\n{indent}{line}")
      == if is_heading { 5 } else { none }
  }
}

fn loaded(paper: Str) -> Agenda { Agenda.new(draft.parse(short_draft), proposals.parse(paper)) }

test "a proposal that's indented or hidden is refused, whatever field is above it" {
  given = each(
    "by: B; reading: 1; amends: Two; after: are; strike: ten; before: coins; insert: two",
    "adds: Three; follows: One; text: More.",
    "removes: One",
  )
    .split_text("; ")
    .list()
  for last in given {
    above = "## P: Title\n{given.filter(field => field != last).join("\n")}\n{last}\n"
    expect loaded(above) succeeds
    for mark in [" ", "\u{feff}", " \u{200b}", "\u{a0}"] {
      both = "{above}{mark}## Q: Title\n removes: Two"
      expect loaded(both) fails Mistake { .. }
    }
  }
}

test "a quotation may begin as a heading does, so that one which was swallowed can be struck" {
  expect proposed("amends: A\nstrike: # Part II\ninsert:", "Also") == "Also"
}

// All those that a paper can hold, and that separate words in its text.
fn spaces() -> List<Text> {
  var found = List<Text>()
  for code in 0..=0xffff {
    if Char.of(u32(code)) is some(char) and char.is_space() and not char.is_unsafe_to_print() {
      expect words.split("a{char}b").size == 2
      found.push("{char}")
    }
  }

  found
}

// Each _ stands for a space that's in a blank line, a heading or a name.
const spaced_drafts: [Str] = [
  "_\n#_Our__Charter_\n##_Article_1_:_The_Council_\n_\nWe meet.\n _\t_\nWe vote.\n_",
  "#_\n## A\nx",
  "# T\n##_\nx",
  "# T\n##_: Name\nx",
  "# T\n## A\n_",
  "# T\n## Article 1\nx\n## Article_1\ny",
]

const spaced_proposals: [Str] = [
  "_\n##_P_1_:_A_title_\n_\namends:_Article_\n _1_\n_\nstrike: a\n _\n b\ninsert: c\n_\n d\n_",
  "## P: T\nadds:_Article__3_:_Our_Fees\nfollows:_Article_1_\ntext:_\n a\n _\n b",
  "## P: T\nremoves:_Article_1",
  "## P: T\nadds:_: Fees\ntext: a",
  "## P: T\namends: A\nappend:_",
  "## P:_\nremoves: A",
  "##_: T\nremoves: A",
]

fn read_as_draft(paper: Str) -> Text {
  parsed = draft.parse(paper) catch mistake { return "{mistake}" }
  "{parsed}"
}

fn read_as_proposals(paper: Str) -> Text {
  parsed = proposals.parse(paper) catch mistake { return "{mistake}" }
  "{parsed}"
}

test "with any space in its blank lines, headings and names, a paper reads as with plain ones" {
  for space in spaces() {
    for paper in spaced_drafts {
      expect read_as_draft(paper.replace("_", space)) == read_as_draft(paper.replace("_", " "))
    }

    for paper in spaced_proposals {
      expect read_as_proposals(paper.replace("_", space))
        == read_as_proposals(paper.replace("_", " "))
    }
  }
}

test "a proposal that an earlier edition read keeps its spaces, even in its id" {
  edition = each(Edition.first, :second)
  typed =
    "## P_1: A_title\nadds: B_2\nfollows: A_1\ntext: a\n _\n b\nby:_\n_".replace("_", "\u{a0}")
  article = proposals.NewArticle { heading: "B\u{a0}2", follows: "A\u{a0}1", text: "a \u{a0} b" }
  older = proposals.Proposal {
    id: "P\u{a0}1",
    title: "A\u{a0}title",
    mover: "\u{a0}",
    request: :add(article),
    edition,
  }

  var recorded = RecordedEditions()
  recorded.add_proposal(older)
  expect proposals.parse(typed, recorded) == [older]
}

test "each edition refuses the headings that it did, and says why" {
  (in_wording, hidden, in_name) = ("part of the wording", "hidden by", "can't be indented")
  edition = each(Edition.all)
  in_drafts: [(Str, [Str; 3])] = [
    ("# B", ["", in_wording, in_wording]),
    ("\u{200b}# B", ["", "", in_wording]),
    ("\u{200b}##B", ["", "", hidden]),
    ("# B\n\u{200b}## C", ["", in_wording, hidden]),
    (" ##B", ["", "", ""]),
  ]
  for (line, reasons) in in_drafts {
    expect is_refused_for(reasons[Int(edition)], () => {
      _ = draft.parse("# T\n## A\nx\n{line}", edition)
    })
  }

  var recorded = RecordedEditions()
  recorded.add_proposal(proposals.Proposal {
    id: "P",
    title: "T",
    mover: none,
    request: :remove("A"),
    edition,
  })

  in_proposals: [(Str, [Str; 3])] = [
    (" # B", ["", in_wording, in_wording]),
    (" \u{200b}## B", ["", "", in_wording]),
    (" ##B", ["", "", ""]),
    ("by: B\n # C", ["", "", in_name]),
    ("by: B\n ##C", ["", "", in_name]),
  ]
  for (line, reasons) in in_proposals {
    typed = "## P: T\namends: A\nappend: x\n{line}"
    expect is_refused_for(reasons[Int(edition)], () => { _ = proposals.parse(typed, recorded) })
  }
}

// An empty reason means that it isn't refused.
fn is_refused_for(reason: Str, parse: fn() fails Mistake) -> Bool {
  parse() catch mistake {
    return not reason.is_empty() and mistake.message.contains(reason)
  }

  reason.is_empty()
}
