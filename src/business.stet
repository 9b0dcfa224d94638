// Where each motion stands. Only this module changes that, so its claims hold for the whole
// program.
import ./agenda { Agenda }
import ./motions { Motion, is_in_order, strike_same_word }
import ./voting { Roll, Stake, Verdict, passes }

pub type Standing =
  | unfiled  // It's in the papers, but no meeting has received it yet.
  | pending
  | postponed  // It waits for the next meeting.
  | adopted(Roll)
  | rejected(Roll)
  | withdrawn
  | set_aside(cause: Size)  // It was displaced by `cause`, or amends `cause` and fell with it.

pub fn Standing.is_open(self) -> Bool { self is :pending | :postponed }

pub fn Standing.is_settled(self) -> Bool { not @is_open() and self is not :unfiled }

pub type Business { pub readonly agenda: Frozen<Agenda>, pub readonly standings: List<Standing> }
  where standings.size == agenda.motions.size
  // While an amendment is open, so is the proposal that it amends.
  claim every at, motion in @agenda.motions {
    if @standings[at].is_open() and motion.amends is some(parent) { @standings[parent].is_open() }
  }
  // Whatever was adopted had its quorum and its majority.
  claim every at, motion in @agenda.motions {
    if @standings[at] is :adopted(roll) { passes(roll, stake_of(motion)) }
  }
  // No question stays open once its target has vanished.
  claim every at, motion in @agenda.motions {
    if @standings[at].is_open() { not is_displaced(@agenda.motions, @standings, motion) }
  }
  // Nothing is set aside for any other reason.
  claim every at in 0..@standings.size { has_good_cause(@agenda.motions, @standings, at) }
  // No word is struck by two adopted amendments, of which only one could have its way.
  claim every at, motion in @agenda.motions {
    every other in 0..at {
      if @standings[at] is :adopted(_) and @standings[other] is :adopted(_) {
        not strike_same_word(motion, @agenda.motions[other])
      }
    }
  }
  // What's settled stays as it was settled.
  claim every method {
    every at, was in old @standings {
      if was.is_settled() { @standings[at] == was }
    }
  }
  // What's postponed isn't voted on, or made pending, until business is resumed.
  claim every method except [resume] {
    every at, was in old @standings {
      if was is :postponed { @standings[at] is :postponed | :withdrawn | :set_aside(_) }
    }
  }

spec fn is_displaced(motions: [Motion], standings: [Standing], motion: Motion) -> Bool {
  any at, rival in motions {
    standings.get(at) is some(:adopted(_)) and rival.displaces(motion)
  }
}

spec fn has_good_cause(motions: [Motion], standings: [Standing], at: Int) -> Bool {
  some(:set_aside(cause)) = standings.get(at) else return true
  (some(motion), some(rival)) = (motions.get(at), motions.get(cause)) else return false
  match standings.get(cause) {
    some(:adopted(_)) => rival.displaces(motion)
    some(:set_aside(_) | :withdrawn) => motion.amends == cause
    else => false
  }
}

// A proposal came in after the one that it amends was settled.
pub data TooLate { at: Size }

pub fn stake_of(motion: Motion) -> Stake {
  claim (result is :charter) == (motion.amends is none)

  if motion.amends is none { :charter } else { :amendment }
}

// At first, only the question on the whole charter is pending.
pub fn Business.new(agenda: Frozen<Agenda>) -> Business {
  claim every standing in result.standings { not standing.is_settled() }

  standings: List<Standing> =
    agenda.motions.map(motion => if motion.amends is none { :pending } else { :unfiled })
  Business { agenda, standings }
}

// Receives the proposals that are unfiled and that `ids` names.
pub fn Business.receive(edit self, ids: Set<Text>) {
  received: List<Standing> = List.filled_by(@standings.size, at => {
    if @standings[at] is :unfiled and ids.has(@agenda.motions[at].id) {
      :pending
    } else {
      @standings[at]
    }
  })

  for at, motion in @agenda.motions {
    if received[at].is_open() and motion.amends is some(parent) and not received[parent].is_open() {
      fail TooLate { at }
    }
  }

  @standings = received
  sweep(@agenda.motions, edit @standings)
}

// Whether the motion is pending and all of its amendments are settled.
pub fn Business.is_ready(self, at: Size) -> Bool {
  require at < @standings.size

  @standings[at] is :pending and every other, motion in @agenda.motions {
    motion.amends != at or not @standings[other].is_open()
  }
}

// The question before the meeting, which is the first on the agenda that's ready.
pub fn Business.question(self) -> Size? {
  claim if result is some(at) { at < @standings.size and @is_ready(at) }
  claim every at in 0..(result else @standings.size) { not @is_ready(at) }

  // Business never stalls: unless something is postponed, there's a question until all are settled.
  claim if result is none and not @standings.has(:postponed) { not @standings.has(:pending) }

  for at in 0..@standings.size {
    if @is_ready(at) { return at }
  }

  none
}

// The open motions that adopting this one would set aside.
pub fn Business.casualties(self, at: Size) -> List<Size> {
  motions = @agenda.motions
  var falls = List.filled(motions.size, false), fallen = List<Size>()
  for other, motion in reverse motions {
    if other == at or not @standings[other].is_open() { continue }
    falls[other] =
      motions[at].displaces(motion) or (motion.amends is some(parent) and falls[parent])
    if falls[other] { fallen.push(other) }
  }

  fallen.reversed()
}

// Settles the question before the meeting, unless the roll call had no quorum.
pub fn Business.decide(edit self, at: Size, roll: Roll) -> Verdict {
  require @question() == at
  claim (@standings[at] is :adopted(_)) == passes(roll, stake_of(@agenda.motions[at]))
  claim if result is :no_quorum { @standings == old @standings }

  verdict = roll.verdict(stake_of(@agenda.motions[at]))
  match verdict {
    :adopted => @standings[at] = :adopted(roll)
    :rejected => @standings[at] = :rejected(roll)
    :no_quorum => return verdict
  }

  sweep(@agenda.motions, edit @standings)
  verdict
}

// Its open amendments are set aside with it.
pub fn Business.withdraw(edit self, at: Size) {
  require at < @standings.size
    and @standings[at].is_open()
    and @agenda.motions[at].amends is not none
  claim @standings[at] is :withdrawn

  @standings[at] = :withdrawn
  sweep(@agenda.motions, edit @standings)
}

// Its open amendments are postponed with it.
pub fn Business.postpone(edit self, at: Size) {
  require at < @standings.size and @standings[at] is :pending
  claim @standings[at] is :postponed

  @standings[at] = :postponed
  sweep(@agenda.motions, edit @standings)
}

// Brings back whatever was postponed, for a new meeting.
pub fn Business.resume(edit self) {
  claim every at, was in old @standings {
    if was is :postponed { @standings[at] is :pending } else { @standings[at] == was }
  }

  @standings = @standings.map(standing => if standing is :postponed { :pending } else { standing })
}

// Sets aside each open motion whose target has vanished, and postpones each whose target is
// postponed. It goes backward, so that it knows a proposal's fate before it comes to its
// amendments.
fn sweep(motions: [Motion], edit standings: List<Standing>) {
  proved require standings.size == motions.size and is_in_order(motions)
  proved require every at, motion in motions {
    if standings[at].is_open() and motion.amends is some(parent) {
      standings[parent].is_open() or standings[parent] is :withdrawn
    }
  }

  claim standings.size == motions.size
  claim every at in 0..motions.size { is_swept(motions, old standings, standings, at) }
  claim if has_every_target(motions, old standings) {
    every at in 0..motions.size { standings[at].is_open() == (old standings)[at].is_open() }
  }

  for at in reverse 0..motions.size {
    invariant every earlier in 0..at { standings[earlier] == (old standings)[earlier] }

    // Those that are done stay swept, since a motion's target is always later on the agenda.
    invariant every done in at..motions.size { is_swept(motions, old standings, standings, done) }

    if not standings[at].is_open() { continue }
    if motions[at].amends is some(parent) and not standings[parent].is_open() {
      standings[at] = :set_aside(parent)
    } else if displacer(motions, standings, motions[at]) is some(rival) {
      standings[at] = :set_aside(rival)
    } else if motions[at].amends is some(parent) and standings[parent] is :postponed {
      standings[at] = :postponed
    }
  }
}

spec fn has_every_target(motions: [Motion], standings: [Standing]) -> Bool {
  every at, motion in motions {
    if is_open_at(standings, at) {
      not is_displaced(motions, standings, motion) and is_open_at(standings, motion.amends else at)
    }
  }
}

spec fn is_open_at(standings: [Standing], at: Int) -> Bool {
  standings.get(at) is some(standing) and standing.is_open()
}

spec fn is_swept(motions: [Motion], before: [Standing], after: [Standing], at: Int) -> Bool {
  (some(motion), some(was), some(now)) =
    (motions.get(at), before.get(at), after.get(at)) else return false
  if not was.is_open() { return now == was }
  if now is :set_aside(_) { return has_good_cause(motions, after, at) }
  (now == was or now is :postponed)
    and not is_displaced(motions, before, motion)
    and is_open_at(after, motion.amends else at)
}

// Finds an adopted motion that has taken away this one's target.
fn displacer(motions: [Motion], standings: [Standing], motion: Motion) -> Size? {
  for at, rival in motions {
    if standings[at] is :adopted(_) and rival.displaces(motion) { return at }
  }

  none
}
