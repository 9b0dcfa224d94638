// Refuses a heading that's out of place, since the text above would swallow it.
import unicode
import ./editions { HeadingCheck }
import ./paper { Line }

// Where the lines are: below an article's heading, in the wording that a proposal puts in, or going
// on from a mover's or a new article's name.
pub type Place = article | proposal | name

table Fault  | message: Str {
  hidden     | "this heading is hidden by an invisible character. Type its line again"
  in_wording | "this looks like a heading, which can't be part of the wording"
  in_name    | "this looks like a heading, which can't be indented"
}

// The byte order mark, the zero-width space and joiners, and the soft hyphen.
const invisible: [Char] = ['\u{feff}', '\u{200b}', '\u{200c}', '\u{200d}', '\u{2060}', '\u{ad}']

pub fn refuse(lines: [Line], place: Place, check: HeadingCheck) {
  match check {
    :full => refuse_as_seen(lines.map(line => as_seen(line)), place)
    :visible_in_wording => if place is not :name { refuse_first(lines, :in_wording) }
    :skipped => {}
  }
}

fn refuse_as_seen(lines: [Line], place: Place) {
  if place is :article { refuse_first(lines, :hidden) }
  refuse_first(lines, if place is :name { :in_name } else { :in_wording })
}

fn refuse_first(lines: [Line], fault: Fault) {
  for line in lines {
    if has_fault(line.text, fault) { fail line.mistake(fault.message) }
  }
}

fn has_fault(line: Str, fault: Fault) -> Bool {
  match fault {
    :hidden => line.starts_with("##")  // Had it been typed so, it would have begun an article.
    :in_wording => is_like_heading(line)
    :in_name => is_like_heading(line) or unicode.trim(line).starts_with("##")
  }
}

fn is_like_heading(line: Str) -> Bool {
  unindented = unicode.split_prefix_where(line, char => char.is_space()).1
  (marks, rest) = unicode.split_prefix_where(unindented, char => char == '#')
  not marks.is_empty() and rest.chars.first()?.is_space() == true
}

fn as_seen(line: Line) -> Line {
  var text = ""
  for char in line.text.chars {
    if not invisible.has(char) { text.push_char(char) }
  }

  Line { number: line.number, text }
}
