// Where each motion stands. Only this module changes that, so its claims hold for the whole
// program.
import ./agenda { Agenda }
import ./amending { displaces, is_displaced, is_displaced_by }
import ./motions { Motion, replace_same_text, strike_same_word }
import ./targets { target_stands }
import ./voting { Consent, Roll, Stake, Verdict, passes, suffices }

pub type Adoption = by_roll_call(Roll) | by_consent(Consent)

pub type Standing =
  | unfiled  // It's in the papers, but no meeting has received it yet.
  | pending
  | postponed  // It waits for the next meeting.
  | adopted(Adoption)
  | rejected(Roll)
  | withdrawn
  | set_aside(cause: Size)  // It was displaced by `cause`, or amends `cause` and fell with it.

pub fn Standing.is_open(self) -> Bool { self is :pending | :postponed }

pub fn Standing.is_settled(self) -> Bool { not @is_open() and self is not :unfiled }

pub type Business { pub readonly agenda: Frozen<Agenda>, pub readonly standings: List<Standing> }
  where standings.size == agenda.motions.size
  // While an amendment is open, so is the proposal that it amends.
  claim every at, motion in @agenda.motions {
    if @standings[at].is_open() and motion.amends is some(parent) { @standings[parent].is_open() }
  }
  // Whatever was adopted had its quorum and its majority.
  claim every at, motion in @agenda.motions { has_its_majority(@standings[at], motion) }
  // No question stays open once its target has vanished.
  claim every at, motion in @agenda.motions {
    if @standings[at].is_open() { not is_displaced(@agenda, adopted_in(@standings), motion) }
  }
  // Nothing is set aside for any other reason.
  claim every at in 0..@standings.size {
    has_good_cause(@agenda, adopted_in(@standings), @standings, at)
  }
  // No word is struck, and no text replaced, by two adopted amendments, of which only one could
  // have its way.
  claim every at, motion in @agenda.motions {
    every other in 0..at {
      if @standings[at] is :adopted(_) and @standings[other] is :adopted(_) {
        not strike_same_word(motion, @agenda.motions[other])
          and not replace_same_text(motion, @agenda.motions[other])
      }
    }
  }
  claim every method { identical(@agenda, old @agenda) }
  // What's settled stays as it was settled.
  claim every method {
    every at, was in old @standings {
      if was.is_settled() { @standings[at] == was }
    }
  }
  // Only a vote or a consent adopts anything.
  claim every method except [decide, adopt_by_consent, settle] {
    adopted_in(@standings) == adopted_in(old @standings)
  }
  // What's postponed isn't voted on, or made pending, until business is resumed.
  claim every method except [resume] {
    every at, was in old @standings {
      if was is :postponed { @standings[at] is :postponed | :withdrawn | :set_aside(_) }
    }
  }

spec fn has_its_majority(standing: Standing, motion: Motion) -> Bool {
  match standing {
    :adopted(:by_roll_call(roll)) => passes(roll, stake_of(motion))
    :adopted(:by_consent(consent)) => suffices(consent, stake_of(motion))
    else => true
  }
}

spec fn has_good_cause(plan: Agenda, adopted: [Bool], standings: [Standing], at: Int) -> Bool {
  some(:set_aside(cause)) = standings.get(at) else return true
  motion = plan.motions.get(at) else return false
  match standings.get(cause) {
    some(:adopted(_)) => is_displaced_by(plan, adopted, cause, motion)
    some(:set_aside(_) | :withdrawn) => motion.amends == cause
    else => false
  }
}

// The same two rules about what's moot, by looking for the target in the text as it now reads.
pub proof fn is_moot_just_if_target_is_gone(business: Business, at: Size) {
  spec (plan, standings) = (business.agenda, business.standings)

  require at < standings.size

  claim if standings[at].is_open() { target_stands(plan, adopted_in(standings), plan.motions[at]) }
  claim if standings[at] is :set_aside(_)
      and target_stands(plan, adopted_in(standings), plan.motions[at]) {
    plan.motions[at].amends is some(parent) and standings[parent] is :withdrawn | :set_aside(_)
  }

  targets.displaced_just_if_gone(business.agenda, adopted_in(business.standings), at)
}

// Whether each motion is adopted.
pub fn adoptions(standings: [Standing]) -> List<Bool> {
  claim result == adopted_in(standings)

  standings.map(standing => standing is :adopted(_))
}

pub spec fn adopted_in(standings: [Standing]) -> [Bool] {
  claim result.size == standings.size
  claim every at, standing in standings { result[at] == (standing is :adopted(_)) }

  standings.map(standing => standing is :adopted(_))
}

// A proposal came in after the one that it amends was settled.
pub data TooLate { at: Size }

// Those who are present aren't the majority that the question needs.
pub data TooFew {}

pub fn stake_of(motion: Motion) -> Stake {
  claim (result is :charter) == (motion.amends is none)

  if motion.amends is none { :charter } else { :amendment }
}

// At first, only the question on the whole charter is pending.
pub fn Business.new(agenda: Frozen<Agenda>) -> Business {
  claim every standing in result.standings { not standing.is_settled() }

  standings: List<Standing> =
    agenda.motions.map(motion => if motion.amends is none { :pending } else { :unfiled })
  Business { agenda, standings }
}

// Receives the proposals that are unfiled and that `ids` names.
pub fn Business.receive(edit self, ids: Set<Text>) {
  received: List<Standing> = List.filled_by(@standings.size, at => {
    if @standings[at] is :unfiled and ids.has(@agenda.motions[at].id) {
      :pending
    } else {
      @standings[at]
    }
  })

  for at, motion in @agenda.motions {
    if received[at].is_open() and motion.amends is some(parent) and not received[parent].is_open() {
      fail TooLate { at }
    }
  }

  @standings = received
  sweep(@agenda, edit @standings)
}

// Whether the motion is pending and all of its amendments are settled.
pub fn Business.is_ready(self, at: Size) -> Bool {
  require at < @standings.size

  @standings[at] is :pending and every other, motion in @agenda.motions {
    motion.amends != at or not @standings[other].is_open()
  }
}

// The question before the meeting, which is the first on the agenda that's ready.
pub fn Business.question(self) -> Size? {
  claim if result is some(at) { at < @standings.size and @is_ready(at) }
  claim every at in 0..(result else @standings.size) { not @is_ready(at) }

  // Business never stalls: unless something is postponed, there's a question until all are settled.
  claim if result is none and not @standings.has(:postponed) { not @standings.has(:pending) }

  for at in 0..@standings.size {
    if @is_ready(at) { return at }
  }

  none
}

// Whether the draft could go to a further reading, once any postponed vote on the charter is back:
// every proposal is settled, and the charter isn't adopted.
pub fn Business.may_be_read_again(self) -> Bool {
  last = @agenda.last()
  @standings[..last].all(standing => standing.is_settled()) and @standings[last] is not :adopted(_)
}

// The open motions that adopting this one would set aside.
pub fn Business.casualties(self, at: Size) -> List<Size> {
  motions = @agenda.motions
  adopted = adoptions(@standings)
  var falls = List.filled(motions.size, false), fallen = List<Size>()
  for other, motion in reverse motions {
    if other == at or not @standings[other].is_open() { continue }
    falls[other] =
      displaces(@agenda, adopted, at, motion) or (motion.amends is some(parent) and falls[parent])
    if falls[other] { fallen.push(other) }
  }

  fallen.reversed()
}

// Settles the question before the meeting, unless the roll call had no quorum.
pub fn Business.decide(edit self, at: Size, roll: Roll) -> Verdict {
  proved require @question() == at
  claim (@standings[at] is :adopted(_)) == passes(roll, stake_of(@agenda.motions[at]))
  claim if @standings[at].is_settled() {
    @standings[at] is :adopted(:by_roll_call(counted)) | :rejected(counted) and counted == roll
  }

  claim @standings[at].is_settled() == (result is not :no_quorum)
  claim is_vote_on(old self, self, at)
  claim if result is :adopted { is_adoption_of(old self, self, at) }
  claim if result is :no_quorum { @standings == old @standings }

  verdict = roll.verdict(stake_of(@agenda.motions[at]))
  match verdict {
    :adopted => @settle(at, :adopted(:by_roll_call(roll)))
    :rejected => @settle(at, :rejected(roll))
    :no_quorum => {}
  }

  verdict
}

// Adopts the question before the meeting, unless too few are present to carry it.
pub fn Business.adopt_by_consent(edit self, at: Size, consent: Consent) {
  proved require @question() == at
  claim succeeds == suffices(consent, stake_of(@agenda.motions[at]))
  claim if succeeds {
    @standings[at] == :adopted(:by_consent(consent)) and is_adoption_of(old self, self, at)
  } else {
    identical(self, old self)
  }

  if not consent.is_enough(stake_of(@agenda.motions[at])) { fail TooFew {} }
  @settle(at, :adopted(:by_consent(consent)))
}

// What follows from an adoption is the same, however it came about.
fn Business.settle(edit self, at: Size, outcome: Standing) {
  proved require @question() == at and outcome is :adopted(_) | :rejected(_)
  proved require has_its_majority(outcome, @agenda.motions[at])
  claim @standings[at] == outcome and is_vote_on(old self, self, at)
  claim if outcome is :adopted(_) { is_adoption_of(old self, self, at) }

  @standings[at] = outcome

  // What was displaced stays so, since an adopted motion's wording can't change.
  spec (before, after) = (adopted_in(old @standings), adopted_in(@standings))
  prove every rival in 0..@standings.size {
    if before[rival] { amending.displaces_the_same(@agenda, before, after, rival) }
  } by {
    amending.displacing_is_settled(@agenda, before, after, rival)
  }

  sweep(@agenda, edit @standings)
}

// The motion was pending, and no other has been adopted or has ceased to be.
pub spec fn is_vote_on(before: Business, after: Business, at: Size) -> Bool {
  identical(after.agenda, before.agenda)
    and before.standings.get(at) is some(:pending)
    and every other, was in before.standings {
      other == at or (after.standings[other] is :adopted(_)) == (was is :adopted(_))
    }
}

// The motion is adopted, by either means, and any other that was open is still so or is set aside.
pub spec fn is_adoption_of(before: Business, after: Business, at: Size) -> Bool {
  is_vote_on(before, after, at)
    and after.standings[at] is :adopted(_)
    and every other, was in before.standings {
      now = after.standings[other]
      other == at or if was.is_open() { now.is_open() or now is :set_aside(_) } else { now == was }
    }
}

// However a question is adopted, the same motions are then in the text, and the same are set aside.
pub proof fn adoptions_agree(before: Business, one: Business, another: Business, at: Size) {
  require is_adoption_of(before, one, at), is_adoption_of(before, another, at)

  claim adopted_in(one.standings) == adopted_in(another.standings)
  claim every other in 0..before.standings.size {
    (one.standings[other] is :set_aside(_)) == (another.standings[other] is :set_aside(_))
  } by {
    is_set_aside_in_both(before, one, another, at, other)
    is_set_aside_in_both(before, another, one, at, other)
  }
}

// A motion falls by what's adopted, or with what it amends, which is later on the agenda.
proof fn is_set_aside_in_both(
  before: Business,
  one: Business,
  another: Business,
  at: Size,
  other: Size,
) {
  require is_adoption_of(before, one, at), is_adoption_of(before, another, at)
  require other < before.standings.size
  decreases before.standings.size - other

  claim if one.standings[other] is :set_aside(_) { another.standings[other] is :set_aside(_) }

  prove adopted_in(one.standings) == adopted_in(another.standings)

  if before.agenda.motions[other].amends is some(parent) {
    is_set_aside_in_both(before, one, another, at, parent)
  }
}

// Its open amendments are set aside with it.
pub fn Business.withdraw(edit self, at: Size) {
  require at < @standings.size
    and @standings[at].is_open()
    and @agenda.motions[at].amends is not none
  claim @standings[at] is :withdrawn

  @standings[at] = :withdrawn
  sweep(@agenda, edit @standings)
}

// Its open amendments are postponed with it.
pub fn Business.postpone(edit self, at: Size) {
  require at < @standings.size and @standings[at] is :pending
  claim @standings[at] is :postponed

  @standings[at] = :postponed
  sweep(@agenda, edit @standings)
}

// Brings back whatever was postponed, for a new meeting.
pub fn Business.resume(edit self) {
  claim every at, was in old @standings {
    if was is :postponed { @standings[at] is :pending } else { @standings[at] == was }
  }

  @standings = @standings.map(standing => if standing is :postponed { :pending } else { standing })
}

// Sets aside each open motion whose target has vanished, and postpones each whose target is
// postponed. It goes backward, so that it knows a proposal's fate before it comes to its
// amendments.
fn sweep(plan: Agenda, edit standings: List<Standing>) {
  proved require standings.size == plan.motions.size
  proved require every at, motion in plan.motions {
    if standings[at].is_open() and motion.amends is some(parent) {
      standings[parent].is_open() or standings[parent] is :withdrawn
    }
  }

  claim standings.size == plan.motions.size
  claim adopted_in(standings) == adopted_in(old standings)
  claim every at in 0..plan.motions.size { is_swept(plan, old standings, standings, at) }
  claim if has_every_target(plan, old standings) {
    every at in 0..plan.motions.size { standings[at].is_open() == (old standings)[at].is_open() }
  }

  adopted = adoptions(standings)
  for at in reverse 0..plan.motions.size {
    // Those that are done stay swept, since a motion's target is always later on the agenda.
    invariant every done in at..plan.motions.size { is_swept(plan, old standings, standings, done) }

    if not standings[at].is_open() { continue }
    if plan.motions[at].amends is some(parent) and not standings[parent].is_open() {
      standings[at] = :set_aside(parent)
    } else if displacer(plan, adopted, plan.motions[at]) is some(rival) {
      standings[at] = :set_aside(rival)
    } else if plan.motions[at].amends is some(parent) and standings[parent] is :postponed {
      standings[at] = :postponed
    }
  }
}

spec fn has_every_target(plan: Agenda, standings: [Standing]) -> Bool {
  every at, motion in plan.motions {
    if is_open_at(standings, at) {
      not is_displaced(plan, adopted_in(standings), motion)
        and is_open_at(standings, motion.amends else at)
    }
  }
}

spec fn is_open_at(standings: [Standing], at: Int) -> Bool {
  standings.get(at) is some(standing) and standing.is_open()
}

spec fn is_swept(plan: Agenda, before: [Standing], after: [Standing], at: Int) -> Bool {
  (some(motion), some(was), some(now)) =
    (plan.motions.get(at), before.get(at), after.get(at)) else return false
  if not was.is_open() { return now == was }
  if now is :set_aside(_) { return has_good_cause(plan, adopted_in(before), after, at) }
  (now == was or now is :postponed)
    and not is_displaced(plan, adopted_in(before), motion)
    and is_open_at(after, motion.amends else at)
}

// Finds an adopted motion that has taken away this one's target.
fn displacer(plan: Agenda, adopted: [Bool], motion: Motion) -> Size? {
  for rival, is_adopted in adopted {
    if is_adopted and displaces(plan, adopted, rival, motion) { return rival }
  }

  none
}
