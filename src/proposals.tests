fn request(body: Str) -> Request { parse("## A1: Title\n{body}")[0].request }

test "a proposal has an id, a title and perhaps a mover" {
  expect parse("// A note.\n\n## A1: Go: now\nby: Ada\nremoves: Article 1\n## A2: B\nremoves: X")
    == [
      Proposal {
        id: "A1",
        title: "Go: now",
        mover: "Ada",
        request: :remove("Article 1"),
        edition: latest,
      },
      Proposal { id: "A2", title: "B", mover: none, request: :remove("X"), edition: latest },
    ]
  expect parse("").is_empty()
}

test "each kind of request is read" {
  expect request("amends: X\nstrike: a\n  b\ninsert: c")
    == :reword("X", Rewording { strike: "a b", insert: "c" })
  expect request("amends: X\nafter: a\nbefore: b\ninsert: c")
    == :reword("X", Rewording { after: "a", before: "b", insert: "c" })
  expect request("amends: X\nappend: a") == :append("X", "a")
  expect request("amends: X\nappend paragraph: a") == :append_paragraph("X", "a")
  expect request("amends: X\nafter: a\ninsert paragraph: b") == :insert_paragraph("X", "a", "b")
  expect request("amends: X\nsubstitute:\n  a\n\n  b\n") == :substitute("X", "a\n\nb")
  expect request("adds: Y: New\nfollows: X\ntext: a")
    == :add(NewArticle { heading: "Y: New", follows: "X", text: "a" })
}

test "a proposal that's incomplete is refused" {
  body = each(
    "",
    "strike: a",
    "amends: X",
    "amends: X\ninsert: a",
    "amends: X\nafter: a",
    "amends: X\ninsert paragraph: a",
    "amends: X\nbefore: a\ninsert paragraph: b",
    "adds: Y",
    "adds: :\ntext: a",
  )
  expect request(body) fails Mistake { line: 1, .. }
  expect parse(each("## A1\nremoves: X", "removes: X")) fails Mistake { line: 1, .. }
}

test "no field is silently left out" {
  expect request("amends: X\nstrike: a\nsubstitute: b") fails Mistake { line: 3, .. }
  expect request(
    "amends: X\n{each("strike", "before", "insert")}: a\nafter: b\ninsert paragraph: c"
  ) fails Mistake { line: 3, .. }
  expect request("removes: X\namends: X") fails Mistake { line: 3, .. }
  expect request("amends: X\ntext: b\nstrike: a") fails Mistake { line: 3, .. }
}

test "a proposal is for reading 1, unless it names another by a whole number" {
  (line, reading) = each(("", 1), ("reading: 1", 1), ("Reading:  12 ", 12))
  expect parse("## A1: Title\n{line}\nremoves: X")[0].reading == reading
  wrong = each("0", "two", "-1", "+2", "2.0", "2 3", "", "9".repeat(20))
  expect request("removes: X\nreading: {wrong}") fails Mistake { line: 3, .. }
}
