// What the claims about the proceedings mean. The rules for adding a step come first.
part of proceedings

// The step goes at the end, and all that the minutes tell of earlier ones is left as it was.
spec fn extends_the_past(before: Proceedings, step: Step, after: Proceedings) -> Bool {
  after.entries.map(entry => entry.step) == before.entries.map(entry => entry.step) + [step]
    and identical(after.entries[..before.entries.size], before.entries)
}

// No business is done without a quorum.
spec fn has_its_quorum(before: Proceedings, step: Step) -> Bool {
  if step is :voted(_) | :consented(_) | :voted_on_reading(_) | :postponed(_) | :withdrawn(_) {
    before.meeting() is some(current) and current.has_quorum()
  }
}

// A roll call is counted by its meeting's rules, a consent adopts the question, and no other step
// adopts anything. A new reading starts with nothing decided.
spec fn adopts_as_voted(before: Proceedings, step: Step, after: Proceedings) -> Bool {
  if step is :voted(call) {
    before.meeting() is some(current)
      and is_counted(before.business, after.business, call, current.rules)
  } else if step is :consented(id) {
    before.business.question() is some(at)
      and is_adoption_of(before.business, after.business, at)
      and after.business.agenda.motions[at].id == id
      and after.business.standings[at] is :adopted(:by_consent(_))
  } else if after.reading() != before.reading() {
    every standing in after.business.standings { not standing.is_settled() }
  } else {
    adopted_in(after.business.standings) == adopted_in(before.business.standings)
  }
}

// The next reading begins just if a roll call carries it, with the majority for an amendment.
spec fn begins_reading_as_voted(before: Proceedings, step: Step, after: Proceedings) -> Bool {
  :voted_on_reading(call) = step else return after.reading() == before.reading()
  before.meeting() is some(current)
    and leaves_nothing_behind(before.business)
    and session(before.entries) is some(told)
    and told.admits(call.votes)
    and call.votes.size == current.rules.members.size
    and after.reading()
      == if passes(Roll { rules: current.rules, votes: call.votes }, :amendment) {
        before.reading() + 1
      } else {
        before.reading()
      }
}

// A new reading starts from the working draft, and no reading's agenda ever changes.
spec fn carries_the_text_over(before: Proceedings, after: Proceedings) -> Bool {
  if after.reading() != before.reading() {
    identical(after.earlier, before.earlier + [before.business.agenda])
      and if next_draft(before.business) returns left { after.business.agenda.draft == left }
  } else {
    identical(after.earlier, before.earlier)
      and identical(after.business.agenda, before.business.agenda)
  }
}

// What's postponed returns just when a meeting opens.
spec fn postpones_until_next_meeting(before: Proceedings, step: Step, after: Proceedings) -> Bool {
  if step is :opened(_) {
    return after.business.standings == before.business.standings.map(was => if was is :postponed {
      Standing.pending
    } else {
      was
    })
  }

  stays_postponed(before.business, after.business)
    and if step is :postponed(id) {
      after.business.agenda.find(id) is some(at) and after.business.standings[at] is :postponed
    }
}

// A proper vote is never refused, and the next meeting can always be reached.
spec fn must_be_taken(before: Proceedings, step: Step) -> Bool {
  match step {
    :voted(call) => before.is_proper(call)
    :voted_on_reading(call) =>
      before.is_proper_motion(call) and next_agenda(before.business) returns _
    :consented(id) => before.has_enough_to_consent(id) == true
    :adjourned => before.meeting() is not none
    :opened(opening) => opening.present.size == opening.rules.members.size and before.may_open()
    else => false
  }
}

spec fn must_be_refused(before: Proceedings, step: Step) -> Bool {
  match step {
    :consented(id) => before.has_enough_to_consent(id) == false
    :adjourned => before.meeting() is none
    :opened(_) => not before.may_open()
    else => false
  }
}

// Whether those present are the quorum and the majority, if this is the question before a meeting.
spec fn Proceedings.has_enough_to_consent(self, id: Str) -> Bool? {
  (some(current), some(at)) = (@meeting(), @business.question()) else return none
  if @business.agenda.find(id) != at { return none }
  consent = Consent { rules: current.rules, present: current.attendance() }
  suffices(consent, stake_of(@business.agenda.motions[at]))
}

spec fn Proceedings.may_open(self) -> Bool {
  @meeting() is none and @business.standings[@business.agenda.last()] is not :adopted(_)
}

spec data Session { rules: Rules, present: List<Bool> }

// The meeting that's in session, by the steps alone.
spec fn session(entries: [Frozen<Entry>]) -> Session? {
  latest = entries.last() else return none
  if latest.step is :opened(opening) {
    return Session { rules: opening.rules, present: opening.present }
  }

  earlier = session(entries[..entries.size - 1]) else return none
  match latest.step {
    :attendance(present) => Session { ..earlier, present }
    :voted(call) => Session { ..earlier, present: call.votes.map(vote => vote is not :absent) }
    :voted_on_reading(call) => Session {
      ..earlier,
      present: call.votes.map(vote => vote is not :absent),
    }
    :adjourned => none
    else => earlier
  }
}

spec fn Session.admits(self, votes: [Vote]) -> Bool {
  votes.size == @rules.members.size
    and every member, vote in votes { vote is :absent or @present.get(member) == true }
}

spec fn has_roll_call(entries: [Frozen<Entry>], id: Str, roll: Roll) -> Bool {
  latest = entries.last() else return false
  earlier = entries[..entries.size - 1]
  has_roll_call(earlier, id, roll) or is_roll_call(earlier, latest.step, id, roll)
}

spec fn is_roll_call(earlier: [Frozen<Entry>], step: Step, id: Str, roll: Roll) -> Bool {
  (:voted(call), some(meeting)) = (step, session(earlier)) else return false
  call.id == id
    and call.votes == roll.votes
    and roll.rules == meeting.rules
    and meeting.admits(roll.votes)
}

spec fn has_consent(entries: [Frozen<Entry>], id: Str, consent: Consent) -> Bool {
  latest = entries.last() else return false
  earlier = entries[..entries.size - 1]
  has_consent(earlier, id, consent) or is_consent(earlier, latest.step, id, consent)
}

spec fn is_consent(earlier: [Frozen<Entry>], step: Step, id: Str, consent: Consent) -> Bool {
  (:consented(asked), some(meeting)) = (step, session(earlier)) else return false
  asked == id
    and consent.rules == meeting.rules
    and consent.present == meeting.present.count(is_present => is_present)
}

// Each meeting that was adjourned still has just the steps that it had.
pub spec fn keeps_adjourned_meetings(before: Proceedings, after: Proceedings) -> Bool {
  every end, entry in before.entries {
    if entry.step is :adjourned {
      end < after.entries.size
        and every at in 0..=end { after.entries[at].step == before.entries[at].step }
    }
  }
}

spec fn stays_postponed(before: Business, after: Business) -> Bool {
  every at, was in before.standings {
    if was is :postponed {
      after.standings.get(at) is some(:postponed | :withdrawn | :set_aside(_))
    }
  }
}

// The call was on the question before the meeting, which is adopted just if these rules say so.
spec fn is_counted(
  before: Business,
  after: Business,
  call: RollCall,
  rules: Frozen<Rules>,
) -> Bool {
  at = before.question() else return false
  motion = before.agenda.motions[at]
  motion.id == call.id
    and is_vote_on(before, after, at)
    and call.votes.size == rules.members.size
    and (after.standings[at] is :adopted(_))
      == passes(Roll { rules, votes: call.votes }, stake_of(motion))
    and if after.standings[at] is :adopted(how) {
      how is :by_roll_call(_) and is_adoption_of(before, after, at)
    }
}

spec fn Proceedings.is_proper(self, call: RollCall) -> Bool {
  (some(meeting), some(current)) = (@meeting(), session(@entries)) else return false
  at = @business.question() else return false
  meeting.has_quorum() and @business.agenda.find(call.id) == at and current.admits(call.votes)
}

// No proposal is open, and the charter is neither postponed nor adopted.
spec fn leaves_nothing_behind(current: Business) -> Bool {
  last = current.agenda.last()
  current.standings[last] is not :postponed | :adopted(_)
    and every at in 0..last { not current.standings[at].is_open() }
}

spec fn Proceedings.is_proper_motion(self, call: ReadingCall) -> Bool {
  (some(meeting), some(current)) = (@meeting(), session(@entries)) else return false
  meeting.has_quorum()
    and leaves_nothing_behind(@business)
    and call.reading == @reading() + 1
    and current.admits(call.votes)
}
