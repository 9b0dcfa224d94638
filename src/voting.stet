// The group's thresholds, and whether a roll call or a consent meets them. Nothing here divides or
// rounds.

pub type Positive = Int where it >= 1
pub type Comparison = at_least | more_than

// Such as "at least 2/3".
pub data Share { comparison: Comparison, numerator: Positive, denominator: Positive }
  where numerator <= denominator

// A number of people, or a share of the members.
pub type Quorum = people(Positive) | share(Share)

// The share is of the votes that count, unless it's of all members, present or not.
pub data Majority { share: Share, is_of_all_members: Bool = false }

pub type Abstentions =
  | ignored  // They count toward the quorum, and are left out of the majority.
  | no       // They count toward the quorum, and against the question.
  | absent   // They count toward neither.

pub data Rules {
  members: List<Text>,
  quorum: Quorum,
  amendments: Majority,
  charter: Majority,
  abstentions: Abstentions,
}

pub type Vote = aye | no | abstain | absent

// A vote for each member, in the order of `rules.members`.
pub data Roll { rules: Frozen<Rules>, votes: List<Vote> } where votes.size == rules.members.size

// Nobody objected, of this many who were present.
pub data Consent { rules: Frozen<Rules>, present: Size }

// Each kind of question has its own majority.
pub type Stake = amendment | charter

pub type Verdict = adopted | rejected | no_quorum

pub fn Rules.majority(self, stake: Stake) -> Majority {
  match stake {
    :amendment => @amendments
    :charter => @charter
  }
}

fn Share.is_reached(self, part: Size, whole: Size) -> Bool {
  have = i128(part) * i128(@denominator)
  need = i128(whole) * i128(@numerator)
  match @comparison {
    :at_least => have >= need
    :more_than => have > need
  }
}

pub fn Rules.has_quorum(self, attending: Size) -> Bool {
  claim result == is_quorum(self, attending)

  match @quorum {
    :people(least) => attending >= least
    :share(share) => share.is_reached(attending, @members.size)
  }
}

pub fn Roll.count(self, vote: Vote) -> Size { @votes.count(cast => cast == vote) }

pub fn Roll.verdict(self, stake: Stake) -> Verdict {
  claim (result is :adopted) == passes(self, stake)
  claim (result is :no_quorum) == not is_quorum(@rules, attending(self))

  // Whatever the thresholds are, nothing passes that nobody voted for.
  claim if result is :adopted { @votes.has(:aye) }

  ayes = @count(:aye)
  ayes_and_noes = ayes + @count(:no)
  in_room = ayes_and_noes + @count(:abstain)
  (attendance, counted) = match @rules.abstentions {
    :ignored => (in_room, ayes_and_noes)
    :no => (in_room, in_room)
    :absent => (ayes_and_noes, ayes_and_noes)
  }

  if not @rules.has_quorum(attendance) { return :no_quorum }
  majority = @rules.majority(stake)
  whole = if majority.is_of_all_members { @votes.size } else { counted }

  // With no votes at all, 0 would be "at least 2/3" of them.
  if ayes > 0 and majority.share.is_reached(ayes, whole) { :adopted } else { :rejected }
}

// Those who consent have to be the quorum and the majority, which may be a share of all members.
pub fn Consent.is_enough(self, stake: Stake) -> Bool {
  claim result == suffices(self, stake)

  majority = @rules.majority(stake)
  whole = if majority.is_of_all_members { @rules.members.size } else { @present }
  @rules.has_quorum(@present) and @present > 0 and majority.share.is_reached(@present, whole)
}

// The rest of this file says what the thresholds mean, in exact arithmetic, for claims.

pub spec fn passes(roll: Roll, stake: Stake) -> Bool {
  majority = if stake is :charter { roll.rules.charter } else { roll.rules.amendments }
  ayes = cast(roll, :aye)
  against = cast(roll, :no) + if roll.rules.abstentions is :no { cast(roll, :abstain) } else { 0 }
  whole = if majority.is_of_all_members { roll.rules.members.size } else { ayes + against }
  is_quorum(roll.rules, attending(roll)) and ayes > 0 and reaches(majority.share, ayes, whole)
}

pub spec fn suffices(consent: Consent, stake: Stake) -> Bool {
  (rules, present) = (consent.rules, consent.present)
  majority = if stake is :charter { rules.charter } else { rules.amendments }
  whole = if majority.is_of_all_members { rules.members.size } else { present }
  is_quorum(rules, present) and present > 0 and reaches(majority.share, present, whole)
}

spec fn cast(roll: Roll, vote: Vote) -> Int { roll.votes.count(each_vote => each_vote == vote) }

spec fn attending(roll: Roll) -> Int {
  abstaining = if roll.rules.abstentions is :absent { 0 } else { cast(roll, :abstain) }
  cast(roll, :aye) + cast(roll, :no) + abstaining
}

spec fn is_quorum(rules: Rules, people: Int) -> Bool {
  match rules.quorum {
    :people(least) => people >= least
    :share(share) => reaches(share, people, rules.members.size)
  }
}

spec fn reaches(share: Share, part: Int, whole: Int) -> Bool {
  excess = part * share.denominator - whole * share.numerator
  excess > 0 or (excess == 0 and share.comparison is :at_least)
}
