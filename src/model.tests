// Plays generated meetings against a clerk with a pencil, who edits each text in place and looks
// for a proposal's words in what's left. Every word is different, so that search is never in doubt.
import ./agenda { Agenda }
import ./business { Business }
import ./draft
import ./fixtures { proposals_text, roll_of }
import ./proposals
import ./reading

type Kind = replace | strike | insert | append | substitute | remove
data Idea { target: u8, kind: Kind, first: u8, extra: u8 }
type Fate = adopt | adopt_too | reject | postpone | withdraw

// The first two sheets are the articles, and the rest are proposals.
data Sheet {
  name: Text,
  words: List<Text>,
  target: Size? = none,
  kind: Kind = :append,
  quoted: List<Text> = [],
  is_open: Bool = true,
  is_substituted: Bool = false,
}

fn fresh_words(name: Str, count: Size) -> List<Text> { List.filled_by(count, at => "{name}w{at}") }

fn sheets_for(ideas: [Idea]) -> List<Sheet> {
  var sheets = ["One", "Two"].map(name => Sheet { name, words: fresh_words(name, 6) })
  for idea in ideas.first_items(14) {
    target = Int(idea.target) % sheets.size
    original = sheets[target].words
    if original.is_empty() or (idea.kind is :remove and target >= 2) { continue }
    first = Int(idea.first) % original.size
    quoted: List<Text> = match idea.kind {
      :replace | :strike => original[first..].first_items(1 + idea.extra % 3)
      :insert => [original[first]]
      :append | :substitute | :remove => []
    }

    // The spec doesn't say which of two insertions at one place goes first.
    if idea.kind is :insert | :append and sheets.any(other => {
      other.target == target and other.kind == idea.kind and other.quoted == quoted
    }) {
      continue
    }

    name = "P{sheets.size}"
    words = fresh_words(name, if idea.kind is :strike | :remove { 0 } else { 3 })
    sheets.push(Sheet { name, words, target, kind: idea.kind, quoted })
  }

  sheets
}

fn business_for(sheets: [Sheet]) -> Business {
  briefs = sheets[2..].map(sheet => {
    target = sheets[sheet.target else panic("it's a proposal")].name
    (quoted, words) = (sheet.quoted.join(" "), sheet.words.join(" "))
    "{sheet.name}; " + match sheet.kind {
      :replace => "amends: {target}; strike: {quoted}; insert: {words}"
      :strike => "amends: {target}; strike: {quoted}"
      :insert => "amends: {target}; after: {quoted}; insert: {words}"
      :append => "amends: {target}; append: {words}"
      :substitute => "amends: {target}; substitute: {words}"
      :remove => "removes: {target}"
    }
  })

  articles = sheets[..2].map(sheet => "## {sheet.name}\n{sheet.words.join(" ")}\n").join("")
  filed = proposals.parse(proposals_text(briefs.map(brief => brief[..])))
  var business = Business.new(Frozen.of(Agenda.new(draft.parse("# T\n{articles}"), filed)))
  business.receive(Set.of(sheets.map(sheet => sheet.name)))
  business
}

fn find_quoted(words: [Text], quoted: [Text]) -> Size? {
  start = try words.find(quoted[0])
  if words[start..].first_items(quoted.size) == quoted { start } else { none }
}

fn pencil_in(edit sheets: List<Sheet>, index: Size) {
  sheet = copy sheets[index]
  edit target = sheets[sheet.target else panic("it's a proposal")]
  match sheet.kind {
    :replace | :strike | :insert => {
      start = find_quoted(target.words, sheet.quoted) else panic("it was put, but it's moot")
      end = start + sheet.quoted.size
      kept = if sheet.kind is :insert { end } else { start }
      target.words = target.words[..kept] + sheet.words + target.words[end..]
    }
    :append => target.words.extend(sheet.words)
    :substitute => (target.words, target.is_substituted) = (sheet.words, true)
    :remove => (target.words, target.is_open) = ([], false)
  }
}

fn cross_out_moot(edit sheets: List<Sheet>) {
  for index in 2..sheets.size {
    sheet = sheets[index]
    target = sheets[sheet.target else panic("it's a proposal")]
    has_target = target.is_open and match sheet.kind {
      :replace | :strike | :insert => find_quoted(target.words, sheet.quoted) is not none
      :append | :substitute => not target.is_substituted
      :remove => true
    }

    if not has_target { sheets[index].is_open = false }
  }
}

// The article's text if this sheet, and each that it amends, were adopted now.
fn if_adopted(take sheets: List<Sheet>, index: Size) -> Text {
  target = sheets[index].target else return sheets[index].words.join(" ")
  pencil_in(edit sheets, index)
  if_adopted(sheets, target)
}

test "meetings go as they would for a clerk with a pencil" (ideas: [Idea], fates: [Fate]) {
  var sheets = sheets_for(ideas), business = business_for(sheets), turn = 0
  loop {
    if business.question() is none { business.resume() }
    at = business.question() else panic("business has stalled")
    if at == business.agenda.last() { break }

    index = sheets.find_where(sheet => sheet.name == business.agenda.motions[at].id)
      else panic("it has a sheet")
    expect not sheets.any(sheet => sheet.target == index and sheet.is_open)
    expect reading.text(reading.preview(business, at).if_adopted) == if_adopted(sheets, index)

    fate = fates.get(turn) else :adopt
    turn += 1
    match fate {
      :adopt | :adopt_too => {
        (warned, before) = (business.casualties(at), business.standings)
        _ = business.decide(at, roll_of("yyynn"))
        for other, was in before {
          expect warned.has(other) == (was.is_open() and business.standings[other] is :set_aside(_))
        }

        pencil_in(edit sheets, index)
      }
      :reject => _ = business.decide(at, roll_of("yynnn"))
      :postpone => business.postpone(at)
      :withdraw => business.withdraw(at)
    }

    sheets[index].is_open = fate is :postpone
    cross_out_moot(edit sheets)
    for sheet in sheets[2..] {
      expect business.standings[business.agenda.position(sheet.name)].is_open() == sheet.is_open
    }
  }

  expect not sheets[2..].any(sheet => sheet.is_open)
  _ = business.decide(business.agenda.last(), roll_of("yyyyy"))
  expect reading.charter(business)
      .map(passages => passages.map(passage => reading.text(passage.pieces)))
    == sheets[..2].map(sheet => sheet.words.join(" ")).filter(text => not text.is_empty())
}
