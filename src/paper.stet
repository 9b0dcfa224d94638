// What the secretary's text files have in common: lines, headed sections and paragraphs.
import unicode

// The rules by which a paper's lines are read as wording. What a meeting has received keeps its
// edition, so a change to those rules needs a new one. Records that name none are of the first, in
// which only "- " began a clause, and wording could hold a heading. Until the third, an invisible
// character could hide one, and so could a mover's or a new article's name. And only ASCII's spaces
// counted in a blank line, a heading or a name.
pub type Edition = first | second | third

pub const latest = Edition.third

// The byte order mark, the zero-width space and joiners, and the soft hyphen.
const invisible: [Char] = ['\u{feff}', '\u{200b}', '\u{200c}', '\u{200d}', '\u{2060}', '\u{ad}']

// A mistake in a paper. `line` is none if no one line is at fault.
pub data Mistake { line: Int? = none, message: Text }

pub data Line { number: Int, text: Text }

// A line such as "## Article 3: Council", and the lines below it.
pub data Section { line: Int, typed_heading: Text, body: List<Line> = [] }

// `opening` has the lines above the first section.
pub data Outline { opening: List<Line> = [], sections: List<Section> = [] }

pub fn Line.mistake(self, message: Str) -> Mistake { Mistake { line: @number, message } }

pub fn Section.mistake(self, message: Str) -> Mistake { Mistake { line: @line, message } }

// Control characters are refused, since the screen couldn't show the wording that holds them.
pub fn lines(contents: Str) -> List<Line> {
  var numbered = List<Line>()
  for index, text in contents.trim_prefix("\u{feff}").lines() {
    line = Line { number: index + 1, text }
    if text.chars.any(char => char != '\t' and char.is_unsafe_to_print()) {
      fail line.mistake("this line has a control character")
    }

    numbered.push(line)
  }

  numbered
}

pub fn outline(contents: Str) -> Outline {
  var found = Outline {}
  for line in lines(contents) {
    if line.text.strip_prefix("##") is some(heading) {
      if heading.starts_with("#") { fail line.mistake("a heading begins with just ##") }
      found.sections.push(Section { line: line.number, typed_heading: heading })
    } else if edit found.sections.last() is some(section) {
      section.body.push(line)
    } else {
      found.opening.push(line)
    }
  }

  found
}

pub fn Section.heading(self, edition: Edition) -> Text {
  text = plain_spaced(@typed_heading, edition)
  if label(text).is_empty() { fail @mistake("this heading has no name") }
  text
}

// The part of a heading before any colon, by which other papers refer to it.
pub fn label(heading: Str) -> Str { heading.cut(':').0.trim() }

expect label("Article 3: Council") == "Article 3" and label("Preamble") == "Preamble"

pub fn single_spaced(text: Str) -> Text { text.words().list().join(" ") }

// For a heading or a name.
pub fn plain_spaced(text: Str, edition: Edition = latest) -> Text {
  if edition is :first | :second { single_spaced(text) } else { unicode.words(text).join(" ") }
}

// Names that papers of any edition gave, so some may have other spaces than plain ones.
pub type Names { spelled: Set<Text>, by_plain: Map<Text, Text> }

pub fn Names.new() -> Names { Names { spelled: Set(), by_plain: Map() } }

pub fn Names.add(edit self, name: Str) {
  @spelled.add(name)
  _ = @by_plain.get_or_insert(plain_spaced(name), name)
}

// The one that a paper of this edition means. Of several that are alike, that's the one which it
// spells exactly, or else the first.
pub fn Names.find(self, name: Str, edition: Edition) -> Text? {
  if @spelled.has(name) { return name }
  if edition is :first | :second { return none }
  try @by_plain.get(plain_spaced(name))
}

pub fn Line.is_blank(self, edition: Edition) -> Bool {
  (if edition is :first | :second { @text.trim() } else { unicode.trim(@text) }).is_empty()
}

// Joins lines into paragraphs, so that it doesn't matter where they were wrapped. A blank line ends
// a paragraph, and a clause starts one.
pub fn prose(body: [Line], edition: Edition = latest) -> Text {
  var text = "", follows_blank = false
  for line in body {
    words = if line.is_blank(edition) { "" } else { single_spaced(line.text) }
    if not text.is_empty() and not words.is_empty() {
      text.add(if follows_blank or begins_clause(words, edition) { "\n\n" } else { " " })
    }

    text.add(words)
    follows_blank = words.is_empty()
  }

  text
}

// Prose that may go into the charter.
pub fn wording(body: [Line], edition: Edition) -> Text {
  if edition is not :first
      and body.first_where(line => is_like_heading(line.as_seen(edition))) is some(line) {
    fail line.mistake("this looks like a heading, which can't be part of the wording")
  }

  prose(body, edition)
}

pub fn Section.wording(self, edition: Edition) -> Text {
  if @body.first_where(line => line.as_seen(edition).starts_with("##")) is some(line) {
    fail line.mistake("this heading is hidden by an invisible character. Type its line again")
  }

  wording(@body, edition)
}

// For the lines that continue a name.
pub fn refuse_headings(continued: [Line], edition: Edition) {
  if edition is :first | :second { return }
  for line in continued {
    seen = line.as_seen(edition)
    if is_like_heading(seen) or unicode.trim(seen).starts_with("##") {
      fail line.mistake("this looks like a heading, which can't be indented")
    }
  }
}

fn Line.as_seen(self, edition: Edition) -> Text {
  if edition is :first | :second { return @text }
  var seen = ""
  for char in @text.chars {
    if not invisible.has(char) { seen.push_char(char) }
  }

  seen
}

fn is_like_heading(line: Str) -> Bool {
  unindented = unicode.split_prefix_where(line, char => char.is_space()).1
  (marks, rest) = unicode.split_prefix_where(unindented, char => char == '#')
  not marks.is_empty() and rest.chars.first()?.is_space() == true
}

fn begins_clause(line: Str, edition: Edition) -> Bool {
  line.starts_with("- ")
    or (edition is not :first and unicode.words(line) is [first, _, ..] and is_clause_mark(first))
}

// Such as "*", "12.", "(3)", "(b)" or "(iv)".
fn is_clause_mark(word: Str) -> Bool {
  if word is "-" | "*" { return true }
  if word.strip_suffix(".") is some(number) { return is_clause_number(number) }
  inside = word.strip_prefix("(")?.strip_suffix(")") else return false
  is_clause_number(inside)
    or (inside.char_list() is [only] and unicode.is_letter(only))
    or (not inside.is_empty() and inside.chars.all(char => char is 'i' | 'v' | 'x'))
}

// A longer number is likelier to be a year or an amount that ends a sentence.
fn is_clause_number(text: Str) -> Bool {
  1 <= text.size <= 2 and text.bytes.all(byte => byte.is_digit())
}

expect prose(lines("\n a  b\r\nc\n\n\nd\n- e\n\tf\n\n")) == "a b c\n\nd\n\n- e f"
expect lines("a\nb\x1b[2J") fails Mistake { line: 2, .. }
