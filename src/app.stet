// The state of the interface, and what the chair can do to it.
import time { Date }
import ./agenda { final_id }
import ./ballot { Ballot }
import ./business { stake_of }
import ./folder
import ./phrases
import ./proceedings {
  Meeting, Opening, Proceedings, ReadingCall, Refusal, RollCall, Step, keeps_adjourned_meetings,
}
import ./proposals { Proposal }
import ./record
import ./safekeeping { Found, Known }
import ./voting { Rules, Stake }

const nothing_to_put = "No more questions can be put at this meeting."
const only_a_reading = "Press r to call the roll on a further reading."
const not_all_answered = "Not everyone has answered."
const overtaken = "Not recorded: record.json or the documents have changed. Quit and start again."
const undo_warning = "This can't be undone, and nor can any step before it."

// Attendance that's being taken.
pub data Register { members: List<Text>, present: List<Bool>, cursor: Size = 0 }

// What the chair is asked to confirm.
pub type Action = consent | withdraw | adjourn | undo

// What a roll is called on.
pub type Subject =
  | question  // which is the motion that's selected
  | further_reading

pub type Mode =
  | floor
  | attendance(Register)
  | roll_call(subject: Subject, ballot: Ballot)
  | confirming(Action)

// What the chair can do to the proceedings.
type Move = step(Step) | undo

pub data Notice { text: Text = "", is_warning: Bool = false }

// `rules` are for the next meeting that opens, and `selected` is the motion on show.
pub type App {
  path: Path,
  written: Frozen<List<Proposal>>,  // What proposals.txt had when the program started.
  output: Frozen<Known>,
  pub readonly rules: Frozen<Rules>,
  pub readonly held: Proceedings,
  pub readonly notice: Notice = Notice {},
  pub selected: Size = 0,
  pub mode: Mode = :floor,
}
  // The proceedings on the screen change only to ones that have been saved.
  claim every method { identical(@held, old @held) or was_saved(@held) }
  // Nothing that the chair does changes the steps of an adjourned meeting.
  claim every method except [commit] { keeps_adjourned_meetings(old @held, @held) }
  // No document is overwritten until what the record lacks has been kept.
  claim every method {
    before folder.write_documents(_, _) {
      old @output is :safe(_) or folder.keep_unrecorded returned _
    }
  }
  claim every method {
    if @output is :safe(_) { old @output is :safe(_) or folder.keep_unrecorded returned _ }
  }
  // Nothing is saved until the folder has been compared with the proceedings on the screen.
  claim every method {
    before folder.save_record(_, shown, _) {
      identical(shown, old @held)
        and last folder.read_documents(_) returned found
        and last Found.has_news_since(found, _, shown) returned false
    }
  }
  // A meeting opens only on the rules, the draft and the proposals that the folder has just then.
  claim every method {
    before App.with_step(_, step) {
      if step is :opened(opening) {
        last folder.load(_) returned papers
          and papers.rules == opening.rules
          and papers.held == old @held
      }
    }
  }
  // A further reading is recorded only if the folder still has the proposals that it started with.
  claim every method {
    before App.with_step(_, step) {
      if step is :voted_on_reading(_) {
        last folder.read_proposals(_, _) returned found and found == old @written
      }
    }
  }
  // So is a vote on the charter.
  claim every method {
    before App.with_step(_, step) {
      if is_on_charter(step) {
        last folder.read_proposals(_, _) returned found and found == old @written
      }
    }
  }

spec fn is_on_charter(step: Step) -> Bool {
  (step is :voted(call) and call.id == final_id) or (step is :consented(id) and id == final_id)
}

spec fn was_just_read(judged: Found) -> Bool {
  last folder.read_documents(_) returned found and found == judged
}

spec fn was_saved(held: Proceedings) -> Bool {
  any folder.save_record(_, _, saved) returned _ { identical(saved, held) }
}

pub fn Register.mark(edit self, is_present: Bool) {
  @present[@cursor] = is_present
  if @cursor + 1 < @present.size { @cursor += 1 }
}

// A meeting that's in session receives any new proposals, and the documents are brought up to date.
pub fn App.new(path: Path, papers: folder.Papers, today: Date) -> App {
  // The first screen, too, shows only what's in the record.
  claim if succeeds {
    identical(result.held, papers.held) or was_saved(result.held)
  }

  claim before folder.write_documents(_, _) { folder.keep_unrecorded returned _ }
  claim if succeeds and result.output is :safe(_) { folder.keep_unrecorded returned _ }
  claim before folder.keep_unrecorded(_, judged, _) { was_just_read(judged) }

  var app = App {
    path,
    written: Frozen.of(papers.written),
    output: Frozen.of(Known.in_doubt(folder.read_documents(path))),
    rules: Frozen.of(papers.rules),
    held: after_receiving(papers.held),
  }

  app.show_question()
  app.notice = Notice { text: news(app.held, papers.held.entries.size) }
  if app.held.meeting() is some(meeting) {
    if meeting.date != today {
      app.warn(
        "Meeting {meeting.number}, of {meeting.date}, was never adjourned, and is still in session."
      )
    }

    if meeting.rules != app.rules {
      app.warn("The changes to rules.txt apply from the next meeting.")
    }
  }

  // Documents that can't be read are left alone, and tried again at each step.
  app.keep_unrecorded(papers.held) catch folder.Unreadable(_) {}
  if app.held != papers.held {
    folder.save_record(path, papers.held, app.held) catch folder.Overtaken(_) {
      fail folder.Problem { message: "record.json changed as the program started. Start it again" }
    }
  }

  app.write_documents()
  app
}

fn after_receiving(take held: Proceedings) -> Proceedings {
  held.receive_new() catch refusal { panic("loading the papers checked this: {refusal.message}") }
  held
}

// Tells what has happened from this entry on.
fn news(held: Proceedings, first: Size) -> Text {
  var sentences = List<Text>()
  for entry in held.entries[first..] {
    plan = held.agenda_of(entry.reading)
    sentences.push(
      if entry.step is :received(ids) {
        "Received {ids.size.with_noun("proposal", "proposals")}."
      } else {
        phrases.summary(plan, entry)
      }
    )

    fallen =
      entry.affected.filter(((_, standing)) => standing is :set_aside(_)).map(((at, _)) => at)
    if not fallen.is_empty() {
      sentences.push("Set aside as moot: {phrases.ids(plan, fallen)}.")
    }
  }

  if held.meeting() is not none and held.business.question() is none and not held.has_failed() {
    sentences.push(nothing_to_put)
  }

  if held.is_concluded() { sentences.push("The charter is in output/charter.txt.") }

  sentences.join("\n")
}

// Adds to what the notice already says.
fn App.warn(edit self, text: Str) {
  @notice = Notice { text: "{@notice.text}\n{text}".trim(), is_warning: true }
}

fn App.refuse(edit self, text: Str) { @notice = Notice { text, is_warning: true } }

// Drops the roll call, the attendance or the prompt, since trying it again wouldn't help.
fn App.abandon(edit self, reason: Str) {
  @mode = :floor
  @refuse(reason)
}

fn App.show_question(edit self) {
  business = @held.business
  @selected = business.question() else business.agenda.last()
}

// Every step and undo that the chair makes comes through here.
fn App.perform(edit self, move: Move) {
  next = @after(move) catch refusal { return @abandon(refusal.message) }
  announcement = match move {
    :step(_) => news(next, @held.entries.size)
    :undo => "Undone: {@last_summary()}"
  }

  @commit(next, announcement)
}

// The proceedings as the move would leave them. This and the checks below fail with a Refusal.
fn App.after(self, move: Move) -> Proceedings {
  after_receiving(match move {
    :step(step) => {
      @check_papers_for(step)
      @with_step(step)
    }
    :undo => @held.undone()
  })
}

fn App.with_step(self, step: Step) -> Proceedings {
  var next = copy @held
  next.add(step)
  next
}

// The secretary may have edited the papers since they were loaded, which stops these steps.
fn App.check_papers_for(self, step: Step) {
  match step {
    :opened(opening) => @check_papers(opening.rules)
    :voted(call) => @check_proposals_if_on_charter(call.id)
    :consented(id) => @check_proposals_if_on_charter(id)
    :voted_on_reading(_) => _ = @meeting_for_further_reading()
    :received(_) | :attendance(_) | :postponed(_) | :withdrawn(_) | :adjourned => {}
  }
}

fn App.check_papers(self, rules: Rules) {
  message = "The papers have changed. Quit and start again, to open the meeting on them."
  papers = folder.load(@path) catch problem {
    fail Refusal { message: "{message}\n{problem.message}" }
  }

  if papers.rules != rules or papers.held != @held { fail Refusal { message } }
}

// The charter isn't put over a proposal that the meeting hasn't seen.
fn App.check_proposals_if_on_charter(self, id: Str) {
  if id == final_id { @check_proposals("put the charter") }
}

fn App.check_proposals(self, purpose: Str) {
  message = "The proposals have changed. Quit and start again, to {purpose}."
  written = folder.read_proposals(@path, record.of(@held)) catch problem {
    fail Refusal { message: "{message}\n{problem.message}" }
  }

  if Frozen.of(written) != @written { fail Refusal { message } }
}

// The next reading receives the proposals as they were loaded. If the secretary had edited one
// since, the next start would refuse that edit.
fn App.meeting_for_further_reading(self) -> Meeting {
  claim if succeeds { @held.meeting() == result }

  meeting = @held.meeting_for_further_reading()
  @check_proposals("move the reading on them")
  _ = proceedings.next_agenda(@held.business) catch misfit {
    number = @held.reading() + 1
    fail Refusal {
      message: "A proposal for reading {number} doesn't fit the working draft.\n{misfit.message}",
    }
  }

  meeting
}

// The meeting, and the question that a roll call or a consent would be on.
fn App.question_to_put(self) -> (Meeting, Size) {
  meeting = @held.quorate_meeting()
  if @held.has_failed() { fail Refusal { message: only_a_reading } }
  question = @held.business.question() else fail Refusal { message: nothing_to_put }
  (meeting, question)
}

// Nothing is announced until it's saved. If the save fails, the screen stays as it is, so that the
// chair can try again without calling the roll again.
fn App.commit(edit self, next: Proceedings, announcement: Text) {
  found = folder.read_documents(@path)
  if found.has_news_since(@output, @held) { return @abandon(overtaken) }
  if found.trouble() is not none { @output = Frozen.of(Known.in_doubt(@output.documents())) }
  folder.save_record(@path, @held, next) catch e {
    return match e {
      folder.Overtaken(_) => @abandon(overtaken)
      folder.Problem(problem) => @refuse("Not recorded, so try again: {problem.message}")
    }
  }

  @held = next
  @mode = :floor
  @notice = Notice { text: announcement }
  @show_question()
  @write_documents()
}

// For documents that have just been read. If it fails, they stay in doubt.
fn App.keep_unrecorded(edit self, recorded: Proceedings) {
  if folder.keep_unrecorded(@path, @output.documents(), recorded) is some(kept) {
    @warn("The record may be out of date. The documents are kept in {kept}.")
  }

  @output = Frozen.of(Known.safe(@output.documents()))
}

fn App.write_documents(edit self) {
  // What's judged for keeping is what the folder has just then.
  claim before folder.keep_unrecorded(_, judged, _) { was_just_read(judged) }

  {
    if @output is :in_doubt(_) {
      @output = Frozen.of(Known.in_doubt(folder.read_documents(@path)))
      @keep_unrecorded(@held)
    }

    @output = Frozen.of(Known.safe(folder.write_documents(@path, @held)))
  } catch e {
    reason = match e {
      folder.Problem(problem) => problem.message
      folder.Unreadable(unread) => unread.message
    }

    @warn("Everything is recorded, but the output folder is out of date: {reason}")
  }
}

// Between meetings, this is the first step toward opening one, and everyone starts as absent.
pub fn App.begin_attendance(edit self) {
  if @held.meeting() is none {
    @check_papers(@rules) catch refusal { return @refuse(refusal.message) }
  }

  @notice = Notice {}
  @mode = :attendance(
    if @held.meeting() is some(meeting) {
      Register { members: meeting.rules.members, present: meeting.present }
    } else {
      Register { members: @rules.members, present: List.filled(@rules.members.size, false) }
    }
  )
}

pub fn App.record_attendance(edit self, present: [Bool], today: Date) {
  step: Step = if @held.meeting() is none {
    :opened(Opening { date: today, rules: @rules, present })
  } else {
    :attendance(present)
  }

  @perform(:step(step))
}

// If the chair has been looking at another motion, this only goes back to the question, so that a
// roll is never called on wording that wasn't on the screen.
pub fn App.begin_roll_call(edit self) {
  claim if old @mode is :floor and @mode is :roll_call(subject, begun) {
    subject is :question
      and @held.business.question() == @selected
      and @held.meeting() == begun.meeting
  }

  (meeting, question) = @question_to_put() catch refusal { return @refuse(refusal.message) }
  if @selected != question {
    @selected = question
    @notice = Notice { text: "This question comes first. Press Enter to call the roll on it." }
    return
  }

  @check_proposals_if_on_charter(@selected_id()) catch refusal { return @refuse(refusal.message) }
  @notice = Notice {}
  @mode = :roll_call(:question, Ballot.new(meeting))
}

pub fn App.begin_reading_call(edit self) {
  claim if old @mode is :floor and @mode is :roll_call(subject, begun) {
    subject is :further_reading and @held.meeting() == begun.meeting
  }

  meeting = @meeting_for_further_reading() catch refusal { return @refuse(refusal.message) }
  (@mode, @notice) = (:roll_call(:further_reading, Ballot.new(meeting)), Notice {})
}

pub fn App.stake(self, subject: Subject) -> Stake {
  match subject {
    :question => stake_of(@held.business.agenda.motions[@selected])
    :further_reading => :amendment
  }
}

pub fn App.record_roll_call(edit self, subject: Subject, ballot: Ballot) {
  // What's recorded is the ballot's answers, on the motion that's on show.
  claim before App.perform(_, move) {
    if subject is :question {
      shown = (old @held).business.agenda.motions.get(old @selected)
      move is :step(:voted(call)) and ballot.is_told_by(call.votes) and shown?.id == call.id
    } else {
      move is :step(:voted_on_reading(call)) and ballot.is_told_by(call.votes)
    }
  }

  roll = ballot.roll() else return @refuse(not_all_answered)
  step: Step = match subject {
    :question => :voted(RollCall { id: @selected_id(), votes: roll.votes })
    :further_reading =>
      :voted_on_reading(ReadingCall { reading: @held.reading() + 1, votes: roll.votes })
  }

  @perform(:step(step))
}

// If the chair has been looking at another motion, the question comes back on show with the prompt.
pub fn App.ask_for_consent(edit self) {
  claim if old @mode is :floor and @mode is :confirming(_) {
    @held.business.question() == @selected
  }

  (_, question) = @question_to_put() catch refusal { return @refuse(refusal.message) }
  @selected = question
  @ask(:consent)
}

pub fn App.postpone(edit self) { @perform(:step(:postponed(@selected_id()))) }

// Refuses at once what would be out of order after it was confirmed.
pub fn App.ask(edit self, action: Action) {
  _ = @after(@move_for(action)) catch refusal { return @refuse(refusal.message) }
  (@mode, @notice) = (:confirming(action), Notice {})
}

pub fn App.prompt(self, action: Action) -> Text {
  plan = @held.business.agenda
  match action {
    :consent if @selected == plan.last() => "Adopt the charter as a whole by unanimous consent?"
    :consent => "Adopt {phrases.name(plan, @selected)} by unanimous consent?"
    :withdraw => "Withdraw {phrases.name(plan, @selected)}? Any open amendments to it fall too."
    :adjourn => "Adjourn? Whatever is still open is carried to the next meeting.\n\n{undo_warning}"
    :undo => "Strike this from the record?\n\n{@last_summary()}"
  }
}

pub fn App.confirm(edit self, action: Action) {
  // Consent is recorded only if that's what was asked, and on the motion that's on show.
  claim before App.with_step(_, step) {
    if step is :consented(id) {
      action is :consent and (old @held).business.agenda.motions.get(old @selected)?.id == id
    }
  }

  @perform(@move_for(action))
}

fn App.move_for(self, action: Action) -> Move {
  match action {
    :consent => :step(:consented(@selected_id()))
    :withdraw => :step(:withdrawn(@selected_id()))
    :adjourn => :step(:adjourned)
    :undo => :undo
  }
}

fn App.last_summary(self) -> Text {
  last = @held.last_action() else panic("there's a step to undo")
  entry = @held.entries[last]
  phrases.summary(@held.agenda_of(entry.reading), entry)
}

fn App.selected_id(self) -> Text { @held.business.agenda.motions[@selected].id }

pub fn App.cancel(edit self) { (@mode, @notice) = (:floor, Notice {}) }
