import ./fixtures { votes_of }

const half = Share { comparison: :more_than, numerator: 1, denominator: 2 }
const two_thirds = Share { comparison: :at_least, numerator: 2, denominator: 3 }

// `votes` has a letter for each member: y, n, a to abstain, or - for one who is absent.
fn verdict(
  votes: Str,
  share: Share = half,
  abstentions: Abstentions = :ignored,
  quorum: Quorum = :people(1),
  is_of_all_members: Bool = false,
) -> Verdict {
  rules = Rules {
    members: List.filled_by(votes.size, index => "Member {index}"),
    quorum,
    amendments: Majority { share, is_of_all_members },
    charter: Majority { share: two_thirds },
    abstentions,
  }

  Roll { rules: Frozen.of(rules), votes: votes_of(votes) }.verdict(:amendment)
}

test "a tie isn't more than half" {
  expect verdict("yynn") == :rejected and verdict("yyynn") == :adopted
  expect verdict("yynn", Share { ..half, comparison: :at_least }) == :adopted
}

test "two thirds is compared exactly" {
  expect verdict("yyn", two_thirds) == :adopted
  expect verdict("yyn", Share { ..two_thirds, comparison: :more_than }) == :rejected
  expect verdict("yyn", Share { ..two_thirds, numerator: 67, denominator: 100 }) == :rejected
  expect verdict("y".repeat(1333) + "n".repeat(667), two_thirds) == :rejected
}

test "a fraction that floating point would round to two thirds is still above it" {
  share = Share {
    comparison: :at_least,
    numerator: 6_000_000_000_000_000_001,
    denominator: 9_000_000_000_000_000_000,
  }

  expect verdict("yyn", share) == :rejected
}

test "abstentions count as the group said" {
  expect verdict("yyna", abstentions: :ignored, quorum: :people(4)) == :adopted
  expect verdict("yyna", abstentions: :no, quorum: :people(4)) == :rejected
  expect verdict("yyna", abstentions: :absent, quorum: :people(4)) == :no_quorum
  expect verdict("yyna", abstentions: :absent, quorum: :people(3)) == :adopted
}

test "absent members count only in a share of all members" {
  expect verdict("yy--") == :adopted
  expect verdict("yy--", is_of_all_members: true) == :rejected
  expect verdict("yy--", quorum: :share(half)) == :no_quorum
  expect verdict("yyy-", quorum: :share(half), is_of_all_members: true) == :adopted
}

expect verdict("aaa", two_thirds) == :rejected

test "changing a vote to aye never sinks a question" (
  letters: [u8],
  share: Share,
  abstentions: Abstentions,
  quorum: Quorum,
  is_of_all_members: Bool,
) {
  others = letters.map(letter => "{Char("yna-"[letter % 4])}").join("")
  if verdict(others + each("n", "a", "-"), share, abstentions, quorum, is_of_all_members)
      is :adopted {
    expect verdict(others + "y", share, abstentions, quorum, is_of_all_members) == :adopted
  }
}

test "consent is enough just when an aye from everyone present would be" (
  attendance: [Bool],
  amendments: Majority,
  charter: Majority,
  abstentions: Abstentions,
  quorum: Quorum,
  stake: Stake,
) {
  members = List.filled_by(attendance.size, index => "Member {index}")
  rules = Frozen.of(Rules { members, quorum, amendments, charter, abstentions })
  votes: List<Vote> = attendance.map(is_present => if is_present { :aye } else { :absent })
  consent = Consent { rules, present: attendance.count(is_present => is_present) }
  expect consent.is_enough(stake) == (Roll { rules, votes }.verdict(stake) is :adopted)
}
