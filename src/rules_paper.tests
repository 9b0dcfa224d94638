const sample = """
  members: Ada, Bo Li,
    Cy
    Dee
  quorum: at least 3
  amendments: more than 1/2
  charter: at least 60% of all members
  abstentions: count as no
  """

test "every field is read" {
  expect parse(sample) == Rules {
    members: ["Ada", "Bo Li", "Cy", "Dee"],
    quorum: :people(3),
    amendments: Majority { share: Share { comparison: :more_than, numerator: 1, denominator: 2 } },
    charter: Majority {
      share: Share { comparison: :at_least, numerator: 60, denominator: 100 },
      is_of_all_members: true,
    },
    abstentions: :no,
  }

  expect parse(sample.replace("at least 3", "at least 2/3")).quorum
    == :share(Share { comparison: :at_least, numerator: 2, denominator: 3 })
  expect parse(sample.replace("count as no", "ignored")).abstentions == :ignored
  expect parse(sample.replace("count as no", "count as absent")).abstentions == :absent
}

test "a majority that's vague or out of reach is refused" {
  majority = each(
    "1/2",
    "at least 3",
    "at least 0/2",
    "at least 1/0",
    "at least 3/2",
    "more than 100%",
    "at least 66.7%",
    "at least -1/2",
    "at least 1/99999999999999999999",
    "at least 1/2 of us",
  )
  expect parse(sample.replace("more than 1/2", majority)) fails Mistake { line: 5, .. }
  expect parse(sample.replace("more than 1/2", "at least 100%")).amendments.share.numerator == 100
}

test "a quorum has to be between one person and everyone" {
  expect parse(sample.replace("least 3", each("least 0", "least 5"))) fails Mistake { line: 4, .. }
  expect parse(sample.replace("least 3", "least 4")).quorum == :people(4)
}

test "nobody gets two votes" {
  expect parse(sample.replace("Dee", "bo  li")) fails Mistake {
    line: 3,
    message: "bo li is listed twice",
  }
}

test "the group has to say how abstentions count" {
  expect parse(sample.replace("abstentions:", "//")) fails Mistake { line: none, .. }
  expect parse(sample.replace("count as no", "maybe")) fails Mistake { line: 7, .. }
}
