import ./paper

test "punctuation is apart from the word that it touches" {
  expect split("(See “two-thirds”, 1.5.)\n\nIt's so").map(word => word.text)
    == ["(", "See", "“", "two-thirds", "”", ",", "1.5", ".", ")", "\n\n", "It's", "so"]
}

test "splitting and joining changes no text" (choices: [u8]) {
  pieces: [Str] = ["a", "é", " ", " ", "\n\n", "(", ")", "\"", "'", ".", ",", "-", "—", "“"]
  text = paper.prose(paper.lines(choices.map(choice => pieces[choice % pieces.size]).join("")))
  expect join(split(text)) == text
}

test "text that amendments pieced together is the same once it's split and joined again" (
  parts: [[u8]],
  struck: Set<u8>,
) {
  pieces: [Str] = [
    "a",
    "1",
    " ",
    "\u{a0}",
    "\n\n",
    "(",
    ")",
    "\"",
    "'",
    ".",
    ",",
    "-",
    "—",
    "“",
    "#",
  ]
  var kept = List<Word>(), count = 0
  for part in parts {
    typed = part.map(choice => pieces[choice % pieces.size]).join("")
    for word in split(paper.prose(paper.lines(typed))) {
      if not struck.has(u8(count % 16)) { kept.push(word) }
      count += 1
    }
  }

  expect join(split(join(kept))) == join(kept)
}

test "joined wording is spaced as a typist would space it" {
  expect join(split("two years") + split(", unless recalled") + split("."))
    == "two years, unless recalled."
  expect join(split("vote (") + split("in secret") + split(") now")) == "vote (in secret) now"
  expect join(split("the") + split("\"council\"") + split("meets")) == "the \"council\" meets"
  expect join(split("we") + split("—not he—") + split("vote")) == "we—not he—vote"
  expect join(split("we") + split("— not he —") + split("vote")) == "we — not he — vote"
  expect join(split("\"wait—\"") + split("then")) == "\"wait—\" then"
}

test "a paragraph that's empty leaves no gap" {
  gap: List<Word> = [paragraph_break, paragraph_break]
  expect join(gap + split("a") + gap + split("b") + gap) == "a\n\nb"
  expect join(gap) == "" and join([]) == ""
}

test "a quotation matches whole words only" {
  text = split("A member, or members, or a member.")
  expect occurrences(text, split("member")) == [1, 8]
  expect occurrences(text, split(", or a")) == [5]
  expect occurrences(text, split("ember")).is_empty()
  expect occurrences(split("a"), text).is_empty()
}

const separators: [Str] = [" ", "\u{a0}", "\u{202f}", "\n\n", "—", " — ", "— ", "——"]
const wrappers: [(Str, Str)] = [("", ""), ("", ","), ("(", ")"), ("“", ".”"), ("\"", "\"")]

test "a word is found as often as it's written, however it's set off" (choices: [(Bool, u8, u8)]) {
  var text = "So"
  for (is_wanted, separator, wrapper) in choices {
    (left, right) = wrappers[wrapper % wrappers.size]
    word = if is_wanted { "founder" } else { "co-founder" }
    text.add("{separators[separator % separators.size]}{left}{word}{right}")
  }

  expect occurrences(split(text), split("founder")).size == choices.count(choice => choice.0)
}
