// How rules.txt is read. Every field is required, so that no threshold is the program's choice.
import unicode
import ./fields { Field, Fields }
import ./paper { Mistake }
import ./voting { Abstentions, Comparison, Majority, Positive, Quorum, Rules, Share }

const field_names: [Str] = ["members", "quorum", "amendments", "charter", "abstentions"]

pub fn parse(contents: Str) -> Rules {
  // Unlike the draft and the proposals, this paper doesn't take a no-break space as a plain one.
  given = fields.parse(paper.lines(contents), field_names, spaces: :ascii)
  members = parse_members(required(given, "members"))
  Rules {
    members,
    quorum: parse_quorum(required(given, "quorum"), members.size),
    amendments: parse_majority(required(given, "amendments")),
    charter: parse_majority(required(given, "charter")),
    abstentions: parse_abstentions(required(given, "abstentions")),
  }
}

fn required(given: Fields, name: Str) -> Field {
  given.get(name) else fail Mistake { message: "there's no line for \"{name}:\"" }
}

// Commas and line breaks both separate names.
fn parse_members(field: Field) -> List<Text> {
  var members = List<Text>(), keys = Set<Text>()
  for line in field.body {
    for written in line.text.split(',') {
      name = paper.single_spaced(written)
      if name.is_empty() { continue }
      if keys.has(unicode.name_key(name)) { fail line.mistake("{name} is listed twice") }
      keys.add(unicode.name_key(name))
      members.push(name)
    }
  }

  if members.is_empty() { fail field.mistake("there are no members") }
  members
}

fn parse_quorum(field: Field, member_count: Size) -> Quorum {
  text = field.text()
  if positive(text.trim_prefix("at least ")) is some(people) {
    if people > member_count { fail field.mistake("there aren't that many members") }
    return :people(people)
  }

  share = parse_share(text.trim_suffix(" of all members"))
    else fail field.mistake(`write a quorum like "at least 5" or "more than 1/2"`)
  :share(share)
}

fn parse_majority(field: Field) -> Majority {
  text = field.text()
  share = parse_share(text.trim_suffix(" of all members")) else fail field.mistake(
    `write a majority like "more than 1/2" or "at least 60% of all members"`
  )
  Majority { share, is_of_all_members: text.ends_with(" of all members") }
}

// Returns none for a share that no vote could reach, too.
fn parse_share(text: Str) -> Share? {
  comparison: Comparison = if text.starts_with("more than ") { :more_than } else { :at_least }
  fraction = try (text.strip_prefix("more than ") else text.strip_prefix("at least "))
  (top, bottom) = if fraction.strip_suffix("%") is some(percent) {
    (percent, "100")
  } else {
    (fraction.cut('/').0, try fraction.cut('/').1)
  }

  numerator = try positive(top)
  denominator = try positive(bottom)
  if numerator > denominator or (numerator == denominator and comparison is :more_than) {
    return none
  }

  Share { comparison, numerator, denominator }
}

fn positive(digits: Str) -> Positive? { Positive.of(try digits.parse_digits(10)) }

fn parse_abstentions(field: Field) -> Abstentions {
  match field.text() {
    "ignored" => :ignored
    "count as no" => :no
    "count as absent" => :absent
    else => fail field.mistake(`write "ignored", "count as no" or "count as absent"`)
  }
}
