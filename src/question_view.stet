// The panel that shows one motion: where it stands, what it asks, and how the text would then read.
import extra/term_ui as ui
import extra/tui { Run, Style }
import ./amended_text
import ./amending { Piece }
import ./business { Business }
import ./paper
import ./phrases
import ./words

const question_title = "The question before us"
const caption = Style { color: :cyan, bold: true }
const inserted = Style { color: :green, underline: true, bold: true }
const struck = Style { color: :red, strike: true }

pub fn show(business: Business, at: Size, is_question: Bool) {
  title = if is_question { question_title } else { "On the agenda" }
  paged_panel(title, business.agenda.motions[at].id, () => contents(business, at, is_question))
}

pub fn show_reading_motion(business: Business) {
  motion = phrases.reading_motion(business.agenda.reading + 1)
  paged_panel(question_title, motion, () => {
    ui.text(motion, style: Style { bold: true })
    ui.text("This text becomes the draft, and all of it is open to amendment again.")
    whole_charter(business)
  })
}

fn paged_panel(title: Str, motion: Str, children: fn()) {
  ui.panel("{title} (PgUp, PgDn)", width: :fill, padding: (1, 0), () => ui.with_size((_, rows) => {
    // Each motion is its own component, so that it's shown from the top.
    ui.component(motion, () => {
      ui.scroll("wording", takes_focus: false, children)
      page_keys(max(rows - 2, 1))
    })
  }))
}

// The list beside this panel has the focus, and would otherwise take these keys.
fn page_keys(page_rows: Int) {
  ui.intercept_keys(event => {
    match event {
      :key(:page_down, _) => ui.scroll_by("wording", page_rows)
      :key(:page_up, _) => ui.scroll_by("wording", -page_rows)
      else => return false
    }

    true
  })
}

fn contents(business: Business, at: Size, is_question: Bool) {
  plan = business.agenda
  mover = if plan.motions[at].proposal is some(proposal) and proposal.mover is some(name) {
    ", moved by {name}"
  } else {
    ""
  }

  ui.text("{phrases.name(plan, at)}{mover}", style: Style { bold: true })
  if not is_question {
    ui.text(status(business, at), style: Style { color: :yellow })
  }

  ui.text(phrases.motion(plan, business.standings, at))
  if at == plan.last() {
    whole_charter(business)
  } else if has_target(business, at) {
    casualties = business.casualties(at)
    if not casualties.is_empty() {
      ui.text("Adopting this sets aside {phrases.ids(plan, casualties)}.", style: Style {
        color: :yellow,
      })
    }

    comparison(business, at)
  }
}

// A proposal that no meeting has received may already be moot, once something has been adopted.
fn has_target(business: Business, at: Size) -> Bool {
  if business.standings[at] is not :unfiled { return business.standings[at].is_open() }
  not business.standings.any(standing => standing is :adopted(_))
}

fn status(business: Business, at: Size) -> Text {
  match business.standings[at] {
    :unfiled => "To be received at the next meeting."
    :pending if at == business.agenda.last() => "Put last, once every proposal is settled."
    :pending if business.is_ready(at) => "Waiting for its turn."
    :pending => "Waiting until its amendments are settled."
    :postponed => "Postponed to the next meeting."
    :adopted(:by_roll_call(roll)) => "Adopted: {phrases.tally(roll)}."
    :adopted(:by_consent(_)) => "Adopted by unanimous consent."
    :rejected(roll) => "Rejected: {phrases.tally(roll)}."
    :withdrawn => "Withdrawn."
    :set_aside(cause) =>
      "Set aside, since {phrases.mootness(business.agenda, business.standings, at, cause)}."
  }
}

fn comparison(business: Business, at: Size) {
  plan = business.agenda
  article = paper.label(plan.articles[plan.motions[at].article].heading)
  above = plan.amended_proposals(at)
  preview = amended_text.preview(business, at)
  if above.is_empty() {
    passage("If adopted, {article} would read:", preview.if_adopted, preview.if_rejected, inserted)
    passage("As it stands:", preview.if_rejected, preview.if_adopted, struck)
  } else {
    others = phrases.ids(plan, above)
    passage(
      "With this and {others}, {article} would read:",
      preview.if_adopted,
      preview.if_rejected,
      inserted,
    )
    passage("With {others} but not this:", preview.if_rejected, preview.if_adopted, struck)
  }
}

// Shows one text of a preview, and marks the words that the other lacks.
fn passage(title: Str, pieces: [Piece], other: [Piece], marked: Style) {
  common = Set.of(other.map(piece => (piece.source, piece.at)))
  heading(title)
  if amended_text.text(pieces).is_empty() {
    return ui.text("(There is no such article.)", style: Style { italic: true })
  }

  ui.styled_text(runs(pieces, marked, piece => not common.has((piece.source, piece.at))))
}

// Marks the words that amendments put in.
fn whole_charter(business: Business) {
  plan = business.agenda
  heading(plan.draft.title)
  for part in amended_text.working_draft(business) {
    heading(plan.articles[part.article].heading)
    ui.styled_text(runs(part.pieces, inserted, piece => piece.source != plan.last()))
  }
}

fn heading(title: Str) {
  ui.label("")
  ui.text(title, style: caption)
}

// The space before a marked stretch isn't marked.
fn runs(pieces: [Piece], marked: Style, is_marked: fn(Piece) -> Bool) -> List<Run> {
  var styled = List<Run>()
  for at, text in words.spell(pieces.map(piece => piece.word)) {
    style = if is_marked(pieces[at]) { marked } else { Style {} }
    if edit styled.last() is some(run) and run.style == style {
      run.text.add(text)
    } else {
      if text.starts_with(" ") { styled.push(Run { text: " " }) }
      styled.push(Run { text: text.trim_prefix(" "), style })
    }
  }

  styled
}
