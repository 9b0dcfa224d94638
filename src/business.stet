// Where each motion stands. Only this module changes that, so its claims hold for the whole
// program.
import ./agenda { Agenda }
import ./motions { Motion }
import ./voting { Roll, Stake, Verdict, passes }

pub type Standing =
  | unfiled  // It's in the papers, but no meeting has received it yet.
  | pending
  | adopted(Roll)
  | rejected(Roll)

pub fn Standing.is_open(self) -> Bool { self is :pending }

pub fn Standing.is_settled(self) -> Bool { not @is_open() and self is not :unfiled }

pub type Business { pub readonly agenda: Frozen<Agenda>, pub readonly standings: List<Standing> }
  where standings.size == agenda.motions.size
  // While an amendment is open, so is the proposal that it amends.
  claim every at, motion in @agenda.motions {
    if @standings[at].is_open() and motion.amends is some(parent) { @standings[parent].is_open() }
  }
  // Whatever was adopted had its quorum and its majority.
  claim every at, motion in @agenda.motions {
    if @standings[at] is :adopted(roll) { passes(roll, stake_of(motion)) }
  }
  // What's settled stays as it was settled.
  claim every method {
    every at, was in old @standings {
      if was.is_settled() { @standings[at] == was }
    }
  }

// A proposal came in after the one that it amends was settled.
pub data TooLate { at: Size }

pub fn stake_of(motion: Motion) -> Stake {
  claim (result is :charter) == (motion.amends is none)

  if motion.amends is none { :charter } else { :amendment }
}

// At first, only the question on the whole charter is pending.
pub fn Business.new(agenda: Frozen<Agenda>) -> Business {
  claim every standing in result.standings { not standing.is_settled() }

  standings: List<Standing> =
    agenda.motions.map(motion => if motion.amends is none { :pending } else { :unfiled })
  Business { agenda, standings }
}

// Receives the proposals that are unfiled and that `ids` names.
pub fn Business.receive(edit self, ids: Set<Text>) {
  received: List<Standing> = List.filled_by(@standings.size, at => {
    if @standings[at] is :unfiled and ids.has(@agenda.motions[at].id) {
      :pending
    } else {
      @standings[at]
    }
  })

  for at, motion in @agenda.motions {
    if received[at].is_open() and motion.amends is some(parent) and not received[parent].is_open() {
      fail TooLate { at }
    }
  }

  @standings = received
}

// Whether the motion is pending and all of its amendments are settled.
pub fn Business.is_ready(self, at: Size) -> Bool {
  require at < @standings.size

  @standings[at] is :pending and every other, motion in @agenda.motions {
    motion.amends != at or not @standings[other].is_open()
  }
}

// The question before the meeting, which is the first on the agenda that's ready.
pub fn Business.question(self) -> Size? {
  claim if result is some(at) { at < @standings.size and @is_ready(at) }
  claim every at in 0..(result else @standings.size) { not @is_ready(at) }

  for at in 0..@standings.size {
    if @is_ready(at) { return at }
  }

  none
}

// Settles the question before the meeting, unless the roll call had no quorum.
pub fn Business.decide(edit self, at: Size, roll: Roll) -> Verdict {
  require @question() == at
  claim (@standings[at] is :adopted(_)) == passes(roll, stake_of(@agenda.motions[at]))
  claim if result is :no_quorum { @standings == old @standings }

  verdict = roll.verdict(stake_of(@agenda.motions[at]))
  match verdict {
    :adopted => @standings[at] = :adopted(roll)
    :rejected => @standings[at] = :rejected(roll)
    :no_quorum => {}
  }

  verdict
}
