// Lines such as "quorum: at least 5", of which the rules and the proposals are made. A value goes
// on over the indented lines below it, and a line that begins with // is a comment.
import ./editions { Spaces }
import ./paper { Line, Mistake }

// `body` begins with what follows the colon.
pub data Field { name: Text, line: Int, body: List<Line>, spaces: Spaces }

pub data Fields { all: List<Field> }

pub fn Field.text(self) -> Text { paper.prose(@body, @spaces) }

pub fn Field.mistake(self, message: Str) -> Mistake { Mistake { line: @line, message } }

pub fn Fields.get(self, name: Str) -> Field? { @all.first_where(field => field.name == name) }

// Each field has one of the `known` names, is given once and isn't blank.
pub fn parse(lines: [Line], known: [Str], spaces: Spaces = :unicode) -> Fields {
  var fields = Fields { all: [] }
  for line in lines {
    if line.text.starts_with("//") { continue }
    if line.text.trim_start() == line.text and not line.text.is_empty() {
      field = begin_field(line, known, spaces)
      if fields.get(field.name) is not none {
        fail line.mistake("\"{field.name}:\" is given twice")
      }

      fields.all.push(field)
    } else if edit fields.all.last() is some(field) {
      field.body.push(line)
    } else if not line.text.is_blank() {
      fail line.mistake("this line is indented, but has no field to continue")
    }
  }

  if fields.all.first_where(field => field.text().is_empty()) is some(blank) {
    fail blank.mistake("\"{blank.name}:\" is blank")
  }

  fields
}

fn begin_field(line: Line, known: [Str], spaces: Spaces) -> Field {
  (written, rest) = line.text.cut(':')
  name = written.trim().lower_ascii()
  if rest is some(value) and known.any(choice => choice == name) {
    first = Line { number: line.number, text: value }
    return Field { name, line: line.number, body: [first], spaces }
  }

  choices = known.map(choice => "{choice}:").join(" ")
  fail line.mistake("indent this line if it continues a field, or begin it with one of {choices}")
}

test "a value goes on over indented lines, and past comments" {
  fields = parse(paper.lines("\nA: one:\n  two\n// note\n\n  three\nb:\n\tfour\n"), ["a", "b"])
  expect fields.all.map(field => field.text()) == ["one: two\n\nthree", "four"]
}

test "an unknown, repeated or blank field is a mistake" {
  text = each("a: 1\nc: 2", "a: 1\na: 2", "a: 1\nb:", "a: 1\nb", "\n a: 1")
  expect parse(paper.lines(text), ["a", "b"]) fails Mistake { line: 2, .. }
}
