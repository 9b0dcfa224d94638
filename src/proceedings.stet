// The meetings, as a list of steps. Everything else follows from the papers and that list, so a
// step is checked in the same way whether the chair has just taken it or it's read from the record.
part proceedings_spec

import time { Date }
import ./agenda { Agenda }
import ./amended_text { next_draft }
import ./business { Business, Standing, adopted_in, is_adoption_of, is_vote_on, stake_of }
import ./paper { Mistake }
import ./phrases
import ./proposals { Proposal, Reading }
import ./voting { Consent, Roll, Rules, Vote, passes, suffices }

// A meeting keeps the rules that it opened with. `present` has an item for each member.
pub data Opening { date: Date, rules: Rules, present: List<Bool> }

pub data RollCall { id: Text, votes: List<Vote> }

// A roll call on taking the draft to this reading.
pub data ReadingCall { reading: Reading, votes: List<Vote> }

pub type Step =
  | opened(Opening)
  | received(ids: List<Text>)
  | attendance(present: List<Bool>)
  | voted(RollCall)
  | postponed(id: Text)
  | withdrawn(id: Text)
  | adjourned
  | voted_on_reading(ReadingCall)
  | consented(id: Text)

pub data Meeting { number: Size, date: Date, rules: Frozen<Rules>, present: List<Bool> }

pub fn Meeting.attendance(self) -> Size { @present.count(is_present => is_present) }

pub fn Meeting.has_quorum(self) -> Bool { @rules.has_quorum(@attendance()) }

// A step, and the meeting and the reading as it left them. `affected` has the motions whose
// standing it changed, or for an adjournment, those that are left open.
pub data Entry { step: Step, meeting: Meeting, reading: Reading, affected: List<(Size, Standing)> }

// Why a step can't be taken, in words for the chair.
pub data Refusal { message: Text }

// `business` is the current reading's, and `earlier` has the agenda of each reading before it.
pub type Proceedings {
  pub readonly business: Business,
  earlier: List<Frozen<Agenda>> = [],
  pub readonly entries: List<Frozen<Entry>> = [],
}
  // The meeting has the rules that it opened with, and the attendance that its steps have left it.
  claim if @entries.last() is some(latest) and latest.step is not :adjourned {
    session(@entries) is some(opening)
      and latest.meeting.rules == opening.rules
      and latest.meeting.present == opening.present
      and opening.present.size == opening.rules.members.size
  }
  // Whatever is adopted by roll call had one in the record, by its own meeting's rules, in which
  // only those present voted.
  claim every at, motion in @business.agenda.motions {
    if @business.standings[at] is :adopted(:by_roll_call(roll)) {
      has_roll_call(@entries, motion.id, roll)
    }
  }
  // Whatever is adopted by consent has that in the record, of just those who were then present.
  claim every at, motion in @business.agenda.motions {
    if @business.standings[at] is :adopted(:by_consent(consent)) {
      has_consent(@entries, motion.id, consent)
    }
  }
  // Only `add` can open a meeting, and so bring back what's postponed.
  claim every method except [add] { stays_postponed(old @business, @business) }

pub fn Proceedings.new(agenda: Frozen<Agenda>) -> Proceedings {
  require agenda.reading == 1

  Proceedings { business: Business.new(agenda) }
}

pub fn Proceedings.reading(self) -> Reading { @business.agenda.reading }

pub fn Proceedings.steps(self) -> List<Step> { @entries.map(entry => entry.step) }

// For a reading that has begun.
pub fn Proceedings.agenda_of(self, number: Reading) -> Frozen<Agenda> {
  if number == @reading() { @business.agenda } else { @earlier[number - 1] }
}

// The meeting that's in session.
pub fn Proceedings.meeting(self) -> Meeting? {
  claim (result is none) == (session(@entries) is none)
  claim if result is some(current) and session(@entries) is some(told) {
    current.rules == told.rules and current.present == told.present
  }

  latest = try @entries.last()
  if latest.step is :adjourned { none } else { latest.meeting }
}

pub fn Proceedings.meetings_held(self) -> Size { @entries.last()?.meeting.number else 0 }

// Whether the charter is adopted. If it fails its vote, a further reading can still be moved.
pub fn Proceedings.is_concluded(self) -> Bool {
  @business.standings[@business.agenda.last()] is :adopted(_)
}

// Whether the charter has failed its vote in this reading.
pub fn Proceedings.has_failed(self) -> Bool {
  @business.standings[@business.agenda.last()] is :rejected(_)
}

// The meeting, if it's able to do business.
pub fn Proceedings.quorate_meeting(self) -> Meeting {
  meeting = @meeting() else fail not_in_session()
  if not meeting.has_quorum() {
    fail Refusal { message: "There's no quorum, so no business can be done." }
  }

  meeting
}

fn not_in_session() -> Refusal { Refusal { message: "No meeting is in session." } }

// The meeting, if it has nothing left to settle before a further reading.
pub fn Proceedings.meeting_for_further_reading(self) -> Meeting {
  claim if succeeds { @meeting() == result and leaves_nothing_behind(@business) }

  if @is_concluded() {
    fail Refusal { message: "The charter is adopted, so there can be no further reading." }
  }

  (meeting, plan) = (@quorate_meeting(), @business.agenda)
  for at, standing in @business.standings {
    if standing is :postponed or (standing is :pending and at != plan.last()) {
      what = if at == plan.last() { "The vote on the charter" } else { plan.motions[at].id }
      state = if standing is :postponed { "postponed" } else { "still pending" }
      fail Refusal { message: "{what} is {state}, so there can't be a further reading yet." }
    }
  }

  meeting
}

// The agenda that a further reading would have. It fails if one of its proposals doesn't fit.
pub fn next_agenda(current: Business) -> Agenda {
  Agenda.new(next_draft(current), current.agenda.proposals, current.agenda.reading + 1)
}

// A step that's refused changes nothing. The other rules are spelled out in proceedings_spec.stet.
pub fn Proceedings.add(edit self, step: Step) {
  spec before = old self
  claim if fails { identical(self, before) }
  claim if succeeds { extends_the_past(before, step, self) }
  claim if succeeds { has_its_quorum(before, step) }
  claim if succeeds { adopts_as_voted(before, step, self) }
  claim if succeeds { begins_reading_as_voted(before, step, self) }
  claim if succeeds { carries_the_text_over(before, self) }
  claim if succeeds { postpones_until_next_meeting(before, step, self) }
  claim if must_be_taken(before, step) { succeeds }
  claim if must_be_refused(before, step) { fails }

  var after = copy @business
  meeting = @carry_out(step, edit after)
  prove every at, motion in after.agenda.motions {
    if after.standings[at] is :adopted(:by_roll_call(roll))
        and @business.standings[at] is not :adopted(_) {
      is_roll_call(@entries, step, motion.id, roll)
    }
  }

  prove every at, motion in after.agenda.motions {
    if after.standings[at] is :adopted(:by_consent(consent))
        and @business.standings[at] is not :adopted(_) {
      is_consent(@entries, step, motion.id, consent)
    }
  }

  begins_reading = after.agenda.reading != @reading()
  affected = if begins_reading { [] } else { affected_by(step, @business, after) }
  if begins_reading { @earlier.push(@business.agenda) }
  @entries.push(Frozen.of(Entry { step, meeting, reading: after.agenda.reading, affected }))
  @business = after
  prove identical(@entries[..@entries.size - 1], old @entries)
}

fn affected_by(step: Step, before: Business, after: Business) -> List<(Size, Standing)> {
  var affected = List<(Size, Standing)>()
  for at, now in after.standings {
    was = before.standings[at]
    if was.is_settled() { continue }
    if now != was or (step is :adjourned and now.is_open()) { affected.push((at, now)) }
  }

  affected
}

// Returns the meeting as the step leaves it.
fn Proceedings.carry_out(self, step: Step, edit after: Business) -> Meeting {
  match step {
    :opened(opening) => @open_meeting(opening, edit after)
    :received(ids) => {
      receive(edit after, ids)
      @meeting() else fail not_in_session()
    }
    :attendance(present) => with_attendance(@meeting() else fail not_in_session(), present)
    :voted(call) => call_roll(edit after, @quorate_meeting(), call)
    :postponed(id) => {
      at = open_motion(after, id)
      if after.standings[at] is not :pending {
        fail Refusal { message: "{id} is already postponed." }
      }

      after.postpone(at)
      @quorate_meeting()
    }
    :withdrawn(id) => {
      at = open_motion(after, id)
      if at == after.agenda.last() { fail Refusal { message: "The charter can't be withdrawn." } }
      after.withdraw(at)
      @quorate_meeting()
    }
    :adjourned => @meeting() else fail not_in_session()
    :voted_on_reading(call) =>
      call_roll_on_reading(edit after, @meeting_for_further_reading(), call)
    :consented(id) => take_consent(edit after, @quorate_meeting(), id)
  }
}

fn Proceedings.open_meeting(self, opening: Opening, edit after: Business) -> Meeting {
  if @meeting() is not none { fail Refusal { message: "A meeting is already in session." } }
  if @is_concluded() { fail Refusal { message: "There's no business left." } }
  after.resume()
  meeting = Meeting {
    number: @meetings_held() + 1,
    date: opening.date,
    rules: Frozen.of(opening.rules),
    present: [],
  }

  with_attendance(meeting, opening.present)
}

fn with_attendance(meeting: Meeting, present: [Bool]) -> Meeting {
  if present.size != meeting.rules.members.size {
    fail Refusal { message: "The attendance doesn't match the list of members." }
  }

  Meeting { ..meeting, present }
}

fn receive(edit after: Business, ids: [Text]) {
  after.receive(Set.of(ids)) catch late {
    id = after.agenda.motions[late.at].id
    fail Refusal { message: "{id} comes too late, since what it amends is already settled." }
  }
}

fn call_roll(edit after: Business, meeting: Meeting, call: RollCall) -> Meeting {
  at = question_named(after, call.id)
  remaining = after_roll_call(meeting, call.votes)
  _ = after.decide(at, Roll { rules: meeting.rules, votes: call.votes })
  remaining
}

fn take_consent(edit after: Business, meeting: Meeting, id: Str) -> Meeting {
  (at, present) = (question_named(after, id), meeting.attendance())
  after.adopt_by_consent(at, Consent { rules: meeting.rules, present }) catch _ {
    needed = phrases.majority(meeting.rules, stake_of(after.agenda.motions[at]))
    fail Refusal {
      message: "Consent can't adopt this with {present} present, since its majority is {needed}.",
    }
  }

  meeting
}

// The next reading's proposals are only looked at if the motion carries, since they can still be
// edited after one that fails, and that has to stay in the record.
fn call_roll_on_reading(edit after: Business, meeting: Meeting, call: ReadingCall) -> Meeting {
  if call.reading - 1 != after.agenda.reading {
    fail Refusal { message: "Reading {call.reading} isn't the next." }
  }

  remaining = after_roll_call(meeting, call.votes)
  roll = Roll { rules: meeting.rules, votes: call.votes }
  if roll.verdict(:amendment) is :adopted {
    plan = next_agenda(after) catch misfit { fail Refusal { message: misfit.message } }
    after = Business.new(Frozen.of(plan))
  }

  remaining
}

// A member who doesn't answer has left the meeting.
fn after_roll_call(meeting: Meeting, votes: [Vote]) -> Meeting {
  remaining = with_attendance(meeting, votes.map(vote => vote is not :absent))
  for member, has_voted in remaining.present {
    if has_voted and not meeting.present[member] {
      fail Refusal { message: "{meeting.rules.members[member]} is absent, and can't vote." }
    }
  }

  remaining
}

fn question_named(current: Business, id: Str) -> Size {
  at = open_motion(current, id)
  if current.question() != at {
    fail Refusal { message: "{id} isn't the question before the meeting." }
  }

  at
}

fn open_motion(current: Business, id: Str) -> Size {
  if current.agenda.find(id) is some(at) and current.standings[at].is_open() { return at }

  fail Refusal { message: "{id} isn't open." }
}

// A step that was refused as it was taken again, by its position.
pub data OutOfOrder { at: Size, message: Text }

// Takes the steps from the start, on the agenda of reading 1.
pub fn replay(first: Frozen<Agenda>, steps: [Step]) -> Proceedings {
  claim if succeeds { result.entries.map(entry => entry.step) == steps }

  replay_until(first, steps, _ => false)
}

// The same, but it stops as soon as the business is as wanted.
fn replay_until(
  first: Frozen<Agenda>,
  steps: [Step],
  is_wanted: pure fn(Business) -> Bool,
) -> Proceedings {
  var held = Proceedings.new(first)
  for at, step in steps {
    if is_wanted(held.business) { break }
    held.add(step) catch refusal { fail OutOfOrder { at, message: refusal.message } }
  }

  held
}

// Whether the business is as wanted now, or was before any of the steps.
pub fn Proceedings.has_ever_had(self, is_wanted: pure fn(Business) -> Bool) -> Bool {
  if is_wanted(@business) { return true }  // This is the usual case, and takes no replay.
  stage = replay_until(@agenda_of(1), @steps(), is_wanted) catch refused {
    panic("this step was taken before: {refused.message}")
  }

  stage.entries.size < @entries.size
}

// The same steps, on papers that also have these new proposals. None of them is received yet.
pub fn Proceedings.replayed_with(self, new: [Proposal]) -> Proceedings {
  claim if succeeds {
    result.entries.map(entry => entry.step) == @entries.map(entry => entry.step)
  }

  if new.is_empty() { return self }
  if new.first_where(proposal => proposal.reading < @reading()) is some(late) {
    fail Mistake {
      message: "{late.id} is for reading {late.reading}, which is over. The draft is now in reading {@reading()}",
    }
  }

  first = @agenda_of(1)
  plan = Agenda.new(first.draft, first.proposals + new)

  // Only a new proposal that doesn't fit its reading can stop a step that was taken before.
  replay(Frozen.of(plan), @steps()) catch misfit { fail Mistake { message: misfit.message } }
}

// Takes a step that receives whatever is new in the papers, if a meeting is in session.
pub fn Proceedings.receive_new(edit self) {
  ids = @unfiled()
  if @meeting() is not none and not ids.is_empty() { @add(:received(ids)) }
}

// Where the motions will stand once a meeting has received whatever is new in the papers.
pub fn Proceedings.outlook(self) -> Business {
  var after = copy @business
  receive(edit after, @unfiled())
  after
}

fn Proceedings.unfiled(self) -> List<Text> {
  var ids = List<Text>()
  for at, motion in @business.agenda.motions {
    if @business.standings[at] is :unfiled { ids.push(motion.id) }
  }

  ids
}

// The position of the last step that the chair took. The program receives proposals by itself.
pub fn Proceedings.last_action(self) -> Size? {
  @entries.find_last_where(entry => entry.step is not :received(_))
}

// The proceedings as they were before the chair's last step.
pub fn Proceedings.undone(self) -> Proceedings {
  // It takes back nothing up to an adjournment.
  claim if succeeds { keeps_adjourned_meetings(self, result) }

  end = @last_action() else fail Refusal { message: "There's nothing to undo." }
  if @entries[end].step is :adjourned {
    number = @entries[end].meeting.number
    fail Refusal { message: "Meeting {number} was adjourned, and that can't be undone." }
  }

  replay(@agenda_of(1), @steps()[..end]) catch refused { fail Refusal { message: refused.message } }
}
