// A plain model of amending: a clerk with a pencil, who has a sheet for each article and proposal,
// crosses words out and writes others in. It uses none of the program's code.

pub type Kind =
  | replace
  | strike
  | insert_after
  | insert_before
  | insert_between
  | insert_paragraph
  | append
  | append_paragraph
  | substitute
  | remove
  | add

// The makings of a proposal. Each number is taken modulo the choices that there are.
pub data Idea { target: u8, kind: Kind, first: u8, length: u8, context: u8, wording: u8 }

pub type Status = pending | postponed | adopted | rejected | withdrawn | set_aside

// What a proposal wrote in. At one place, a lower `rank` goes first.
pub data Insertion { rank: (Int, Size), words: List<Text> }

// `gaps` has what's written in before each word, and after the last. A proposal strikes its
// target's words from `from` up to `to`. For a new article, `target` is the one that it follows.
pub data Sheet {
  name: Text,
  words: List<Text>,
  brief: Text = "",
  heading: Text = "",
  kind: Kind? = none,
  target: Size? = none,
  from: Size = 0,
  to: Size = 0,
  status: Status = :pending,
  crossed_out: Set<Size> = Set(),
  gaps: Map<Size, List<Insertion>> = Map(),
  substitute: List<Text>? = none,
  is_removed: Bool = false,
}

// The first `articles` sheets are the draft's, and the rest are this reading's proposals, as handed
// in. `filed_away` has the briefs of the earlier readings' proposals.
pub data Clerk {
  sheets: List<Sheet>,
  articles: Size = 2,
  reading: Size = 1,
  filed_away: List<Text> = [],
}

const new_paragraph = "\n\n"

// A * stands for a word that's on no other sheet, and a ¶ for a paragraph break.
fn words_of(pattern: Str, name: Str) -> List<Text> {
  parts = pattern.words().list()
  List.filled_by(
    parts.size,
    at => parts[at].replace("*", "{name}w{at}").replace("¶", new_paragraph),
  )
}

const patterns: [Str] = ["* * *", "*", "the", "the * , the *", ", * ( the )", "* . ¶ the * ."]

pub fn Clerk.new() -> Clerk {
  Clerk {
    sheets: [
      Sheet {
        name: "One",
        heading: "One",
        words: words_of("the * , the ( * ) . ¶ the * .", "One"),
      },
      Sheet { name: "Two", heading: "Two", words: words_of("* * * * * *", "Two") },
    ],
  }
}

pub fn typed(words: [Text]) -> Text {
  paragraphs = words.join(" ").split_text(new_paragraph).map(part => Text(part.trim()))
  closed_up(paragraphs.filter(part => not part.is_empty()).join(new_paragraph))
}

pub fn closed_up(take text: Text) -> Text {
  for mark in [",", ".", ")"] { text = text.replace(" {mark}", mark) }
  text.replace("( ", "(")
}

fn field(name: Str, words: [Text]) -> Text {
  if words.is_empty() { "" } else { "; {name}: {typed(words).replace(new_paragraph, "\n\n  ")}" }
}

// Returns the proposal, unless no paper could say it, and whether it has to be refused, because its
// quotation is in doubt, it amends a removal, it would put a paragraph inside another or it adds an
// article that's already there.
pub fn Clerk.write_up(self, idea: Idea) -> (Sheet, Bool)? {
  name = "P{@reading}x{@sheets.size}"
  opening = "{name}; reading: {@reading}"
  kind = idea.kind
  pattern = if kind is :strike | :remove { "" } else { patterns[idea.wording % patterns.size] }
  var sheet = Sheet { name, kind, words: words_of(pattern, name) }
  if kind is :add {
    label = "New {idea.first % 2}"
    sheet.heading = "{label}: By {name}"
    sheet.brief = "{opening}; adds: {sheet.heading}{field("text", sheet.words)}"
    place = Int(idea.target) % (@articles + 1)
    if place < @articles {
      sheet.target = place
      sheet.brief += "; follows: {@sheets[place].name}"
    }

    return (sheet, @sheets.any(other => other.name == label))
  }

  index = Int(idea.target) % if kind is :remove { @articles } else { @sheets.size }
  target = @sheets[index]
  (sheet.target, sheet.from, sheet.to) = (index, target.words.size, target.words.size)
  sheet.brief = "{opening}; {if kind is :remove { "removes" } else { "amends" }}: {target.name}"
  if kind is :append | :append_paragraph | :substitute | :remove {
    sheet.brief += field(kind.name.replace("_", " "), sheet.words)
    return (sheet, target.kind == :remove)
  }

  quote(sheet, idea, target.words)
}

fn quote(take sheet: Sheet, idea: Idea, original: [Text]) -> (Sheet, Bool)? {
  if original.is_empty() { return none }
  (left, right) = (Int(idea.context % 2), Int(idea.context / 2 % 2))
  (after_size, strike_size, before_size) = match idea.kind {
    :insert_after | :insert_paragraph => (left + 1, 0, 0)
    :insert_before => (0, 0, right + 1)
    :insert_between => (left + 1, 0, right + 1)
    else => (left, Int(idea.length % 3) + 1, right)
  }

  var start = Int(idea.first) % original.size
  if idea.kind is :insert_paragraph and idea.length % 3 > 0 {
    // Most of them look for the end of a paragraph.
    while not ends_paragraph(original, start + after_size) { start += 1 }
  }

  after = original[start..].first_items(after_size)
  sheet.from = start + after.size
  strike = original[sheet.from..].first_items(strike_size)
  sheet.to = sheet.from + strike.size
  before = original[sheet.to..].first_items(before_size)
  if (strike_size > 0 and strike.is_empty())
      or (idea.kind is :insert_between and before.is_empty()) {
    return none
  }

  // A field's value can't begin or end with a blank line.
  for part in [after, strike, before] {
    if part.first() == new_paragraph or part.last() == new_paragraph { return none }
  }

  sheet.brief += field("after", after) + field("strike", strike) + field("before", before)
  is_paragraph = idea.kind is :insert_paragraph
  sheet.brief += field(if is_paragraph { "insert paragraph" } else { "insert" }, sheet.words)
  quoted = after + strike + before
  is_in_doubt = any other in 0..original.size {
    other != start and original[other..].first_items(quoted.size) == quoted
  }

  is_inside = is_paragraph and not ends_paragraph(original, sheet.to)
  (sheet, is_in_doubt or is_inside)
}

fn ends_paragraph(words: [Text], gap: Int) -> Bool {
  gap >= words.size or words[gap] == new_paragraph
}

pub fn Sheet.is_open(self) -> Bool { @status is :pending | :postponed }

// The sheet that this one is an amendment to.
pub fn Sheet.amends(self) -> Size? {
  if @kind == :add { none } else { @target }
}

fn Sheet.written_in(self, gap: Size) -> List<Text> {
  insertions = @gaps.get(gap) else return []
  insertions.sorted_by(insertion => insertion.rank).flat_map(insertion => copy insertion.words)
}

fn Sheet.amended_words(self) -> List<Text> {
  if @is_removed { return [] }
  if @substitute is some(words) { return words }
  var words = @written_in(0)
  for at, word in @words {
    if not @crossed_out.has(at) { words.push(word) }
    words.append(@written_in(at + 1))
  }

  words
}

// At one place, words stay nearest to what they replace or were quoted beside.
table closeness(kind: Kind) -> Int {
  :replace or :strike                    => 0
  :insert_after or :insert_between       => 1
  :append_paragraph or :insert_paragraph => 3
  else                                   => 2
}

pub fn Clerk.pencil_in(edit self, index: Size) {
  sheet = copy @sheets[index]
  kind = sheet.kind else panic("it's a proposal")
  edit target = @sheets[sheet.amends() else return]
  match kind {
    :substitute => target.substitute = sheet.amended_words()
    :remove => target.is_removed = true
    else => {
      for at in sheet.from..sheet.to { target.crossed_out.add(at) }
      var insertion = Insertion { rank: (closeness(kind), index), words: sheet.amended_words() }
      if kind is :append_paragraph { insertion.words.insert(0, new_paragraph) }
      if kind is :insert_paragraph and not insertion.words.is_empty() {
        insertion.words.insert(0, new_paragraph)
        insertion.words.push(new_paragraph)
      }

      target.gaps.get_or_insert(sheet.to, []).push(insertion)
    }
  }
}

// Whether these words can still be read, with nothing between them.
fn Sheet.still_has(self, from: Size, to: Size) -> Bool {
  every at in from..to {
    not @crossed_out.has(at) and (at == from or @written_in(at).is_empty())
  }
}

fn Clerk.has_target(self, sheet: Sheet) -> Bool {
  index = sheet.amends() else return not @sheets.any(other => {
    other.status is :adopted and other.heading.cut(':').0 == sheet.heading.cut(':').0
  })

  target = @sheets[index]
  if not target.is_open() or target.is_removed { return false }
  if sheet.kind == :remove { return true }
  target.substitute is none and match sheet.kind {
    some(:insert_after | :insert_paragraph) => target.still_has(sheet.from - 1, sheet.to)
    some(:insert_before) => target.still_has(sheet.from, sheet.to + 1)
    some(:insert_between) => target.still_has(sheet.from - 1, sheet.to + 1)
    else => target.still_has(sheet.from, sheet.to)
  }
}

// Sets aside what's moot, and postpones the amendments to what's postponed.
pub fn Clerk.tidy(edit self) {
  for index in @articles..@sheets.size {
    if not @sheets[index].is_open() { continue }
    if not @has_target(@sheets[index]) {
      @sheets[index].status = :set_aside
    } else if @sheets[@sheets[index].amends() else 0].status is :postponed {
      @sheets[index].status = :postponed
    }
  }
}

// The article's text if this sheet, and each that it amends, were adopted now.
pub fn Clerk.if_adopted(take self, index: Size) -> Text {
  target = @sheets[index].amends() else return typed(@sheets[index].amended_words())
  @pencil_in(index)
  @if_adopted(target)
}

pub fn Clerk.if_rejected(self, index: Size) -> Text {
  @if_adopted(@sheets[index].amends() else return "")
}

// A clean sheet for each article that has any words, in the charter's order.
fn Clerk.clean_sheets(self) -> List<Sheet> {
  var clean = List<Sheet>()
  places = List.filled_by(@articles, at => Size.of(at)) + [none]
  for place in places {
    for index, sheet in @sheets {
      is_added_here = sheet.kind == :add and sheet.status is :adopted and sheet.target == place
      if index != place and not is_added_here { continue }
      words = without_empty_paragraphs(sheet.amended_words())
      if words.is_empty() { continue }
      clean.push(Sheet { name: sheet.heading.cut(':').0, heading: sheet.heading, words })
    }
  }

  clean
}

fn without_empty_paragraphs(words: [Text]) -> List<Text> {
  var kept = List<Text>()
  for word in words {
    if word != new_paragraph or (kept.last() is some(last) and last != new_paragraph) {
      kept.push(word)
    }
  }

  if kept.last() == new_paragraph { _ = kept.pop() }
  kept
}

// The whole text with its headings, as draft.txt and charter.txt have it.
pub fn Clerk.fair_copy(self) -> Text { typed_up(@clean_sheets()) }

// The whole text as this reading began.
pub fn Clerk.draft(self) -> Text { typed_up(@sheets[..@articles]) }

fn typed_up(articles: [Sheet]) -> Text {
  "# T\n" + articles.map(sheet => "\n## {sheet.heading}\n{typed(sheet.words)}\n").join("")
}

pub fn Clerk.briefs(self) -> List<Text> {
  @filed_away + @sheets[@articles..].map(sheet => sheet.brief)
}

// The clerk files this reading's sheets away, and starts again from a clean copy.
pub fn Clerk.next_reading(self) -> Clerk {
  sheets = @clean_sheets()
  Clerk { articles: sheets.size, sheets, reading: @reading + 1, filed_away: @briefs() }
}
