// What the secretary's text files have in common: lines, headed sections and paragraphs. Where
// a parameter is for older editions, its default is today's rule.
import unicode
import ./editions { Clauses, Spaces }

// A mistake in a paper. `line` is none if no one line is at fault.
pub data Mistake { line: Int? = none, message: Text }

pub data Line { number: Int, text: Text }

// A line such as "## Article 3: Council", and the lines below it.
pub data Section { line: Int, typed_heading: Text, body: List<Line> = [] }

// `opening` has the lines above the first section.
pub data Outline { opening: List<Line> = [], sections: List<Section> = [] }

pub fn Line.mistake(self, message: Str) -> Mistake { Mistake { line: @number, message } }

pub fn Section.mistake(self, message: Str) -> Mistake { Mistake { line: @line, message } }

// Control characters are refused, since the screen couldn't show the wording that holds them.
pub fn lines(contents: Str) -> List<Line> {
  var numbered = List<Line>()
  for index, text in contents.trim_prefix("\u{feff}").lines() {
    line = Line { number: index + 1, text }
    if text.chars.any(char => char != '\t' and char.is_unsafe_to_print()) {
      fail line.mistake("this line has a control character")
    }

    numbered.push(line)
  }

  numbered
}

pub fn outline(contents: Str) -> Outline {
  var found = Outline {}
  for line in lines(contents) {
    if line.text.strip_prefix("##") is some(heading) {
      if heading.starts_with("#") { fail line.mistake("a heading begins with just ##") }
      found.sections.push(Section { line: line.number, typed_heading: heading })
    } else if edit found.sections.last() is some(section) {
      section.body.push(line)
    } else {
      found.opening.push(line)
    }
  }

  found
}

pub fn Section.heading(self, spaces: Spaces) -> Text {
  text = plain_spaced(@typed_heading, spaces)
  if label(text).is_empty() { fail @mistake("this heading has no name") }
  text
}

// The part of a heading before any colon, by which other papers refer to it.
pub fn label(heading: Str) -> Str { heading.cut(':').0.trim() }

expect label("Article 3: Council") == "Article 3" and label("Preamble") == "Preamble"

pub fn single_spaced(text: Str) -> Text { text.words().list().join(" ") }

// For a heading or a name.
pub fn plain_spaced(text: Str, spaces: Spaces = :unicode) -> Text {
  if spaces is :ascii { single_spaced(text) } else { unicode.words(text).join(" ") }
}

pub fn Line.is_blank(self, spaces: Spaces = :unicode) -> Bool {
  (if spaces is :ascii { @text.trim() } else { unicode.trim(@text) }).is_empty()
}

// Joins lines into paragraphs, so that it doesn't matter where they were wrapped. A blank line ends
// a paragraph, and a clause starts one.
pub fn prose(body: [Line], spaces: Spaces = :unicode, clauses: Clauses = :any_mark) -> Text {
  var text = "", follows_blank = false
  for line in body {
    words = if line.is_blank(spaces) { "" } else { single_spaced(line.text) }
    if not text.is_empty() and not words.is_empty() {
      text.add(if follows_blank or begins_clause(words, clauses) { "\n\n" } else { " " })
    }

    text.add(words)
    follows_blank = words.is_empty()
  }

  text
}

fn begins_clause(line: Str, clauses: Clauses) -> Bool {
  line.starts_with("- ")
    or (clauses is :any_mark and unicode.words(line) is [first, _, ..] and is_clause_mark(first))
}

// Such as "*", "12.", "(3)", "(b)" or "(iv)".
fn is_clause_mark(word: Str) -> Bool {
  if word is "-" | "*" { return true }
  if word.strip_suffix(".") is some(number) { return is_clause_number(number) }
  inside = word.strip_prefix("(")?.strip_suffix(")") else return false
  is_clause_number(inside)
    or (inside.char_list() is [only] and unicode.is_letter(only))
    or (not inside.is_empty() and inside.chars.all(char => char is 'i' | 'v' | 'x'))
}

// A longer number is likelier to be a year or an amount that ends a sentence.
fn is_clause_number(text: Str) -> Bool {
  1 <= text.size <= 2 and text.bytes.all(byte => byte.is_digit())
}

expect prose(lines("\n a  b\r\nc\n\n\nd\n- e\n\tf\n\n")) == "a b c\n\nd\n\n- e f"
expect lines("a\nb\x1b[2J") fails Mistake { line: 2, .. }
