// The proposals as their movers wrote them, and how proposals.txt is read.
import ./editions { Edition, latest }
import ./fields { Fields }
import ./headings
import ./paper { Line, Mistake, Section }
import ./recorded_editions { RecordedEditions }

// The draft goes through reading 1, and then through as many more as the meetings take it to.
pub type Reading = Int where it >= 1

pub data Proposal {
  id: Text,
  title: Text,
  mover: Text?,
  request: Request,
  edition: Edition = :first,
  reading: Reading = 1,
}

pub fn Proposal.mistake(self, message: Str) -> Mistake { Mistake { message: "{@id}: {message}" } }

// A target is an article's label or another proposal's id.
pub type Request =
  | reword(target: Text, rewording: Rewording)
  | append(target: Text, text: Text)
  | append_paragraph(target: Text, text: Text)
  | insert_paragraph(target: Text, after: Text, text: Text)
  | substitute(target: Text, text: Text)
  | remove(target: Text)
  | add(NewArticle)

// Finds the words `after`, `strike` and `before` in a row, and puts `insert` in place of `strike`.
// What the mover left out is empty.
pub data Rewording { after: Text = "", strike: Text = "", before: Text = "", insert: Text = "" }

// It goes at the end, unless it follows an article of the draft.
pub data NewArticle { heading: Text, follows: Text?, text: Text }

pub fn Request.target(self) -> Text? {
  match self {
    :reword(target, _) | :substitute(target, _) | :remove(target) => target
    :append(target, _) | :append_paragraph(target, _) | :insert_paragraph(target, _, _) => target
    :add(_) => none
  }
}

// The wording that would go in, which is what an amendment to this proposal can change.
pub fn Request.new_text(self) -> Text {
  match self {
    :reword(_, rewording) => rewording.insert
    :append(_, text) | :append_paragraph(_, text) | :substitute(_, text) => text
    :insert_paragraph(_, _, text) => text
    :remove(_) => ""
    :add(article) => article.text
  }
}

const field_names: [Str] = [
  "by", "amends", "after", "strike", "before", "insert", "insert paragraph", "append",
  "append paragraph", "substitute", "removes", "adds", "follows", "text", "reading",
]

pub fn parse(contents: Str, recorded: RecordedEditions = RecordedEditions()) -> List<Proposal> {
  outline = paper.outline(contents)
  if outline.opening.first_where(
    line => not line.text.is_blank() and not line.text.starts_with("//")
  ) is some(stray) {
    fail stray.mistake(`begin each proposal with a line like "## A1: Shorter terms"`)
  }

  outline.sections.map(section => parse_proposal(section, recorded))
}

fn parse_proposal(section: Section, recorded: RecordedEditions) -> Proposal {
  own = recorded.of_proposal(section) else latest
  heading = section.heading(own.spaces)
  id = paper.label(heading)
  given = fields.parse(section.body.map(line => emptied_if_blank(line)), field_names, own.spaces)
  title = (heading.cut(':').1 else "").trim()
  if title.is_empty() {
    fail section.mistake(`give it a title, like "## A1: Shorter terms"`)
  }

  reading = parse_reading(given)
  target = recorded.of_target(reading, reference(given, "amends", recorded) else "") else own
  editions = Editions { own, target }

  (request, used) = parse_request(section, given, editions, recorded)
  for field in given.all {
    if field.name is not "by" | "reading" and not used.any(name => name == field.name) {
      fail field.mistake("\"{field.name}:\" doesn't go with this proposal's other fields")
    }

    if field.name is "by" | "adds" { headings.refuse(field.body[1..], :name, own.heading_check) }
  }

  mover = given.get("by").map(field => paper.single_spaced(field.text()))
  Proposal { id, title, mover, request, edition: own, reading }
}

// A line of spaces that isn't indented is blank in any edition, since the earlier ones refused it.
// So one can be pasted below a proposal that's been received.
fn emptied_if_blank(line: Line) -> Line {
  is_indented = line.text.trim_start() != line.text
  if line.is_blank() and not is_indented { Line { ..line, text: "" } } else { line }
}

fn parse_reading(given: Fields) -> Reading {
  field = given.get("reading") else return 1
  if field.text().parse_digits(10) is some(number) and number >= 1 { return number }
  fail field.mistake(`give the reading as a whole number from 1, like "reading: 2"`)
}

// A quotation is read as its target was, so that lines which are copied from there still match.
data Editions { own: Edition, target: Edition }

// Also returns the names of the fields that this kind of request may have.
fn parse_request(
  section: Section,
  given: Fields,
  editions: Editions,
  recorded: RecordedEditions,
) -> (Request, List<Text>) {
  if reference(given, "removes", recorded) is some(target) { return (:remove(target), ["removes"]) }
  if given.get("adds") is some(field) {
    heading = paper.plain_spaced(field.text(), field.spaces)
    if paper.label(heading).is_empty() { fail section.mistake("the new article has no name") }
    text = wording(given, "text", editions) else fail section.mistake(`a new article needs "text:"`)
    article = NewArticle { heading, follows: reference(given, "follows", recorded), text }
    return (:add(article), ["adds", "follows", "text"])
  }

  target = reference(given, "amends", recorded)
    else fail section.mistake(`a proposal needs "amends:", "removes:" or "adds:"`)
  if wording(given, "substitute", editions) is some(text) {
    return (:substitute(target, text), ["amends", "substitute"])
  }

  if wording(given, "append", editions) is some(text) {
    return (:append(target, text), ["amends", "append"])
  }

  if wording(given, "append paragraph", editions) is some(text) {
    return (:append_paragraph(target, text), ["amends", "append paragraph"])
  }

  if wording(given, "insert paragraph", editions) is some(text) {
    after = quotation(given, "after", editions)
    if after.is_empty() {
      fail section.mistake(`say where the paragraph goes, with "after:"`)
    }

    return (:insert_paragraph(target, after, text), ["amends", "after", "insert paragraph"])
  }

  (
    :reword(target, parse_rewording(section, given, editions)),
    ["amends", "after", "strike", "before", "insert"],
  )
}

fn parse_rewording(section: Section, given: Fields, editions: Editions) -> Rewording {
  rewording = Rewording {
    after: quotation(given, "after", editions),
    strike: quotation(given, "strike", editions),
    before: quotation(given, "before", editions),
    insert: wording(given, "insert", editions) else "",
  }

  if rewording.strike.is_empty() {
    if rewording.insert.is_empty() {
      fail section.mistake(`an amendment needs "strike:", "insert:", "append:" or "substitute:"`)
    }

    if rewording.after.is_empty() and rewording.before.is_empty() {
      fail section.mistake(`say where the words go, with "strike:", "after:" or "before:"`)
    }
  }

  rewording
}

fn wording(given: Fields, name: Str, editions: Editions) -> Text? {
  field = try given.get(name)
  headings.refuse(field.body, :proposal, editions.own.heading_check)
  paper.prose(field.body, editions.own.spaces, editions.own.clauses)
}

// It's empty if it isn't given.
fn quotation(given: Fields, name: Str, editions: Editions) -> Text {
  field = given.get(name) else return ""
  paper.prose(field.body, editions.target.spaces, editions.target.clauses)
}

// The article or the proposal that a field names.
fn reference(given: Fields, name: Str, recorded: RecordedEditions) -> Text? {
  field = try given.get(name)
  recorded.all_names.spelling(paper.single_spaced(field.text()), field.spaces)
}
