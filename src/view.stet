// What the screen shows, and what each key does. This runs again after every key, so it changes the
// state only inside a handler.
import time { Date }
import extra/term_ui as ui
import extra/tui { Style }
import ./app { Action, App }
import ./ballot { Ballot }
import ./business { Business }
import ./phrases
import ./question_view
import ./voting { Stake, Vote }

const side_width: ui.Length = :percent(40)

pub fn show(edit app: App, today: Date) {
  // Nothing is confirmed by any key but y.
  claim before App.confirm(_, _) { last ui.is_pressed(key) returned true and key is :char('y') }

  header(app)
  question = if app.held.meeting() is not none { app.held.business.question() } else { none }
  ui.row(height: :fill, () => {
    match app.mode {
      :floor | :confirming(_) => queue(edit app, question)
      :attendance(_) => attendance_sheet(edit app, today)
      :roll_call(_, _) => roll_call(edit app)
    }

    if app.mode is :roll_call(:further_reading, _) {
      question_view.show_reading_motion(app.held.business)
    } else {
      question_view.show(app.held.business, app.selected, question == app.selected)
    }
  })

  if not app.notice.text.is_empty() {
    ui.text(app.notice.text, style: Style {
      bold: true,
      color: if app.notice.is_warning { :red } else { :usual },
    })
  }

  if app.held.has_failed() and app.mode is :floor { only_business(app) }
  if app.mode is :floor { floor_keys(edit app) }
  if app.mode is :confirming(action) { confirmation(edit app, action) } else { ui.key_help() }
}

fn only_business(app: App) {
  motion = phrases.reading_motion(app.held.reading() + 1)
  ui.text("The charter failed. The only business left is “{motion}”.", style: Style {
    color: :yellow,
  })
}

fn confirmation(edit app: App, action: Action) {
  // A dialog would cover the wording that the members are asked to consent to.
  if action is :consent {
    prompt(edit app, action, Style { bold: true, color: :yellow })
  } else {
    ui.dialog("confirm", "Confirm", gap: 1, () => prompt(edit app, action, Style {}))
  }
}

fn prompt(edit app: App, action: Action, style: Style) {
  ui.text(app.prompt(action), style: style)
  if ui.is_pressed(:char('y'), help: action.name) { app.confirm(action) }
  if ui.is_pressed(:char('n'), help: "cancel") or ui.is_pressed(:escape) { app.cancel() }
  ui.key_help()
}

fn header(app: App) {
  ui.row(gap: 2, padding: (1, 0), style: Style { reverse: true }, () => {
    ui.label(app.held.business.agenda.draft.title, style: Style { bold: true }, width: :fill)
    if app.held.reading() > 1 { ui.label("Reading {app.held.reading()}") }
    ui.label(
      if app.held.meeting() is some(meeting) {
        "Meeting {meeting.number}: {phrases.attendance(meeting)}"
      } else {
        "Not in session"
      }
    )
  })
}

fn floor_keys(edit app: App) {
  // The help offers consent only when there's a question, and a further reading only when there's
  // nothing left to withdraw. Those keys always work, if only to say why they're refused.
  is_in_session = app.held.meeting() is not none
  (withdraw_help, reading_help): (Text, Text) = if is_in_session
      and app.held.business.may_be_read_again() {
    ("", "reading {app.held.reading() + 1}")
  } else {
    ("withdraw", "")
  }

  consent_help = if is_in_session and app.held.business.question() is not none {
    "consent"
  } else {
    ""
  }

  if is_in_session {
    if ui.is_pressed(:enter, help: "vote") { app.begin_roll_call() }
    if ui.is_pressed(:char('p'), help: "postpone") { app.postpone() }
    if ui.is_pressed(:char('w'), help: withdraw_help) { app.ask(:withdraw) }
    if ui.is_pressed(:char('t'), help: "attendance") { app.begin_attendance() }
    if ui.is_pressed(:char('j'), help: "adjourn") { app.ask(:adjourn) }
  } else if not app.held.is_concluded() {
    help = "open meeting {app.held.meetings_held() + 1}"
    if ui.is_pressed(:enter, help: help) { app.begin_attendance() }
  }

  if ui.is_pressed(:char('c'), help: consent_help) { app.ask_for_consent() }
  if ui.is_pressed(:char('r'), help: reading_help) { app.begin_reading_call() }
  if ui.is_pressed(:char('u'), help: "undo") { app.ask(:undo) }
  if ui.is_pressed(:char('q'), help: "quit") { ui.quit() }
}

fn queue(edit app: App, question: Size?) {
  business = app.held.business
  var selected = app.selected
  ui.panel("Order of business", width: side_width, () => {
    selected = ui.list(
      "queue",
      business.standings.size,
      selected,
      at => queue_line(business, at, question == at),
    )
  })

  // The motion that a prompt asks about stays on show.
  if app.mode is :floor { app.selected = selected }
}

fn queue_line(business: Business, at: Size, is_question: Bool) {
  (mark, style): (Str, Style) = match business.standings[at] {
    _ if is_question => ("▶", Style { bold: true })
    :unfiled | :pending => (" ", Style {})
    :postponed => ("»", Style { color: :yellow })
    :adopted(_) => ("✓", Style { color: :green })
    :rejected(_) => ("✗", Style { color: :red })
    :withdrawn | :set_aside(_) => ("–", Style { dim: true, strike: true })
  }

  motion = business.agenda.motions[at]
  title = if motion.proposal is some(proposal) { proposal.title } else { "vote on the charter" }
  ui.label(
    "{mark} {"┌ ".repeat(business.agenda.amended_proposals(at).size)}{motion.id} {title}",
    style: style,
  )
}

fn attendance_sheet(edit app: App, today: Date) {
  :attendance(shown) = app.mode else return
  var register = copy shown
  count = register.present.count(is_present => is_present)
  ui.panel("Attendance: {count} of {register.members.size}", width: side_width, () => {
    register.cursor = ui.list("register", register.members.size, register.cursor, member => {
      (answer, style): (Str, Style) = if register.present[member] {
        ("present", Style { color: :green })
      } else {
        ("absent", Style { dim: true })
      }

      member_line(register.members[member], answer, style)
    })
  })

  if ui.is_pressed(:char('y'), help: "present") { register.mark(true) }
  if ui.is_pressed(:char('n'), help: "absent") { register.mark(false) }
  if ui.is_pressed(:char('e'), help: "everyone") { register.present.fill(true) }
  app.mode = :attendance(register)
  if ui.is_pressed(:enter, help: "record") { app.record_attendance(register.present, today) }
  if ui.is_pressed(:escape, help: "cancel") { app.cancel() }
}

table vote_key(vote: Vote) -> Char {
  :aye     => 'y'
  :no      => 'n'
  :abstain => 'a'
  :absent  => 'x'
}

table vote_style(vote: Vote) -> Style {
  :aye     => Style { color: :green }
  :no      => Style { color: :red }
  :abstain => Style { color: :yellow }
  :absent  => Style { dim: true }
}

fn roll_call(edit app: App) {
  // A vote is only cast for its own key.
  claim before Ballot.cast(_, vote) {
    last ui.is_pressed(key) returned true
      and (key, vote) is (:char('y'), :aye)
        | (:char('n'), :no)
        | (:char('a'), :abstain)
        | (:char('x'), :absent)
  }

  :roll_call(subject, shown) = app.mode else return
  var ballot = copy shown
  ui.panel("Roll call", width: side_width, () => {
    cursor = ui.list("roll", ballot.answers.size + 1, ballot.cursor, row => {
      answer = ballot.answers.get(row)
        else return ui.label("(end of the roll)", style: Style { dim: true })
      name = ballot.meeting.rules.members[answer.member]
      if answer.vote is some(vote) {
        member_line(name, vote.name, vote_style(vote))
      } else {
        ui.label(name)
      }
    })

    ballot.cursor = cursor
    ui.separator()
    running_count(ballot, app.stake(subject))
  })

  for vote in Vote.all {
    if ui.is_pressed(:char(vote_key(vote)), help: vote.name) { ballot.cast(vote) }
  }

  if ui.is_pressed(:backspace, help: "back") { ballot.back() }
  app.mode = :roll_call(subject, ballot)
  if ui.is_pressed(:enter, help: "record") { app.record_roll_call(subject, ballot) }
  if ui.is_pressed(:escape, help: "cancel") { app.cancel() }
}

fn running_count(ballot: Ballot, stake: Stake) {
  ui.text("Needs {phrases.majority(ballot.meeting.rules, stake)}.", style: Style { dim: true })
  ui.text("{ballot.count(:aye)} aye, {ballot.count(:no)} no, {ballot.count(:abstain)} abstaining")
  roll = ballot.roll() else return ui.label("{ballot.count(none)} still to answer")
  (outcome, style): (Str, Style) = match roll.verdict(stake) {
    :adopted => ("The ayes have it.", vote_style(:aye))
    :rejected => ("The question fails.", vote_style(:no))
    :no_quorum => ("There's no quorum.", vote_style(:abstain))
  }

  ui.text("{outcome} Press Enter to record that.", style: Style { ..style, bold: true })
}

fn member_line(name: Str, answer: Str, style: Style) {
  ui.row(gap: 1, () => {
    ui.label(name, width: :fill)
    ui.label(answer, style: style)
  })
}
