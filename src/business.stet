// Where each motion stands. Only this module changes that, so its claims hold for the whole
// program.
import ./agenda { Agenda }
import ./motions { Motion, is_in_order, strike_same_word }
import ./voting { Roll, Stake, Verdict, passes }

pub type Standing =
  | unfiled  // It's in the papers, but no meeting has received it yet.
  | pending
  | adopted(Roll)
  | rejected(Roll)
  | set_aside(cause: Size)  // It was displaced by `cause`, or amends `cause` and fell with it.

pub fn Standing.is_open(self) -> Bool { self is :pending }

pub fn Standing.is_settled(self) -> Bool { not @is_open() and self is not :unfiled }

pub type Business { pub readonly agenda: Frozen<Agenda>, pub readonly standings: List<Standing> }
  where standings.size == agenda.motions.size
  // While an amendment is open, so is the proposal that it amends.
  claim every at, motion in @agenda.motions {
    if @standings[at].is_open() and motion.amends is some(parent) { @standings[parent].is_open() }
  }
  // Whatever was adopted had its quorum and its majority.
  claim every at, motion in @agenda.motions {
    if @standings[at] is :adopted(roll) { passes(roll, stake_of(motion)) }
  }
  // No question stays open once its target has vanished.
  claim every at, motion in @agenda.motions {
    if @standings[at].is_open() { not is_displaced(@agenda.motions, @standings, motion) }
  }
  // Nothing is set aside for any other reason.
  claim every at in 0..@standings.size { has_good_cause(@agenda.motions, @standings, at) }
  // No word is struck by two adopted amendments, of which only one could have its way.
  claim every at, motion in @agenda.motions {
    every other in 0..at {
      if @standings[at] is :adopted(_) and @standings[other] is :adopted(_) {
        not strike_same_word(motion, @agenda.motions[other])
      }
    }
  }
  // What's settled stays as it was settled.
  claim every method {
    every at, was in old @standings {
      if was.is_settled() { @standings[at] == was }
    }
  }

spec fn is_displaced(motions: [Motion], standings: [Standing], motion: Motion) -> Bool {
  any at, rival in motions {
    standings.get(at) is some(:adopted(_)) and rival.displaces(motion)
  }
}

spec fn has_good_cause(motions: [Motion], standings: [Standing], at: Int) -> Bool {
  some(:set_aside(cause)) = standings.get(at) else return true
  (some(motion), some(rival)) = (motions.get(at), motions.get(cause)) else return false
  match standings.get(cause) {
    some(:adopted(_)) => rival.displaces(motion)
    some(:set_aside(_)) => motion.amends == cause
    else => false
  }
}

// A proposal came in after the one that it amends was settled.
pub data TooLate { at: Size }

pub fn stake_of(motion: Motion) -> Stake {
  claim (result is :charter) == (motion.amends is none)

  if motion.amends is none { :charter } else { :amendment }
}

// At first, only the question on the whole charter is pending.
pub fn Business.new(agenda: Frozen<Agenda>) -> Business {
  claim every standing in result.standings { not standing.is_settled() }

  standings: List<Standing> =
    agenda.motions.map(motion => if motion.amends is none { :pending } else { :unfiled })
  Business { agenda, standings }
}

// Receives the proposals that are unfiled and that `ids` names.
pub fn Business.receive(edit self, ids: Set<Text>) {
  received: List<Standing> = List.filled_by(@standings.size, at => {
    if @standings[at] is :unfiled and ids.has(@agenda.motions[at].id) {
      :pending
    } else {
      @standings[at]
    }
  })

  for at, motion in @agenda.motions {
    if received[at].is_open() and motion.amends is some(parent) and not received[parent].is_open() {
      fail TooLate { at }
    }
  }

  @standings = received
  sweep(@agenda.motions, edit @standings)
}

// Whether the motion is pending and all of its amendments are settled.
pub fn Business.is_ready(self, at: Size) -> Bool {
  require at < @standings.size

  @standings[at] is :pending and every other, motion in @agenda.motions {
    motion.amends != at or not @standings[other].is_open()
  }
}

// The question before the meeting, which is the first on the agenda that's ready.
pub fn Business.question(self) -> Size? {
  claim if result is some(at) { at < @standings.size and @is_ready(at) }
  claim every at in 0..(result else @standings.size) { not @is_ready(at) }

  for at in 0..@standings.size {
    if @is_ready(at) { return at }
  }

  none
}

// Settles the question before the meeting, unless the roll call had no quorum.
pub fn Business.decide(edit self, at: Size, roll: Roll) -> Verdict {
  require @question() == at
  claim (@standings[at] is :adopted(_)) == passes(roll, stake_of(@agenda.motions[at]))
  claim if result is :no_quorum { @standings == old @standings }

  verdict = roll.verdict(stake_of(@agenda.motions[at]))
  match verdict {
    :adopted => @standings[at] = :adopted(roll)
    :rejected => @standings[at] = :rejected(roll)
    :no_quorum => return verdict
  }

  sweep(@agenda.motions, edit @standings)
  verdict
}

// Sets aside each open motion whose target has vanished. It goes backward, so that it knows the
// fate of a proposal before it comes to that proposal's amendments.
fn sweep(motions: [Motion], edit standings: List<Standing>) {
  proved require standings.size == motions.size and is_in_order(motions)
  proved require every at, motion in motions {
    if standings[at].is_open() and motion.amends is some(parent) { standings[parent].is_open() }
  }

  claim standings.size == motions.size
  claim every at in 0..motions.size { is_swept(motions, old standings, standings, at) }

  for at in reverse 0..motions.size {
    invariant standings.size == motions.size
    invariant every earlier in 0..at { standings[earlier] == (old standings)[earlier] }
    invariant every done in at..motions.size { is_swept(motions, old standings, standings, done) }

    if not standings[at].is_open() { continue }
    if motions[at].amends is some(parent) and not standings[parent].is_open() {
      standings[at] = :set_aside(parent)
    } else if displacer(motions, standings, motions[at]) is some(rival) {
      standings[at] = :set_aside(rival)
    }
  }
}

spec fn is_swept(motions: [Motion], before: [Standing], after: [Standing], at: Int) -> Bool {
  (some(motion), some(was), some(now)) =
    (motions.get(at), before.get(at), after.get(at)) else return false
  if not was.is_open() { return now == was }
  if now is :set_aside(_) { return has_good_cause(motions, after, at) }
  now == was
    and not is_displaced(motions, before, motion)
    and if motion.amends is some(parent) {
      after.get(parent) is some(above) and above.is_open()
    } else {
      true
    }
}

// Finds an adopted motion that has taken away this one's target.
fn displacer(motions: [Motion], standings: [Standing], motion: Motion) -> Size? {
  for at, rival in motions {
    if standings[at] is :adopted(_) and rival.displaces(motion) { return at }
  }

  none
}
