import ./fixtures { agenda_of, in_session, opening, short_rules, vote, vote_for_reading }
import ./proceedings { Step }

test "the minutes tell two meetings, and the charter has what they adopted" {
  var held = in_session(
    [
      "A; by: Ada; amends: One; strike: two years; insert: one year",
      "B; amends: A; strike: one; insert: a",
      "C; amends: One; after: two; insert: long",
      "D; removes: Two",
    ],
    "yyyy-",
  )
  for step in [
    vote("B", "yyna-"),
    :postponed("A"),
    :withdrawn("C"),
    vote("D", "yn---"),
    Step.adjourned,
  ] {
    held.add(step)
  }

  expect charter(held.business) == "No charter has been adopted.\n"

  held.add(opening(rules: short_rules.replace("ignored", "count as no")))
  for step in [vote("A"), vote("D", "yynaa"), vote("Final")] { held.add(step) }
  expect charter(held.business) == """
    # Ours

    ## One: Terms
    Officers serve for a year, and officers meet in private.

    ## Two: Dues
    Dues are ten coins.

    """
  expect minutes(held) == """
    # Minutes: Ours

    ## Meeting 1, 2027-01-07

    Meeting 1 was called to order: 4 of 5 present, quorum met.
        Present: Ada, Bo, Cy, Dee
        Absent: Eve
        Quorum: at least 3 of the 5 members
        An amendment needs: more than 1/2 of the ayes and noes
        The charter needs: at least 2/3 of the ayes and noes

    Received: B, A, C, D.

    B (Title) was adopted: 2 aye, 1 no, 1 abstaining.
        Question: In A, strike “one” and insert “a”.
        Aye: Ada, Bo
        No: Cy
        Abstaining: Dee
        Absent: Eve

    A (Title) was postponed to the next meeting.

    C (Title) was withdrawn.
        Question: In One, after “two”, insert “long”.

    D (Title) was not decided, for want of a quorum: 1 aye, 1 no, 0 abstaining.
        Question: Remove Two.
        Aye: Ada
        No: Bo
        Absent: Cy, Dee, Eve

    Meeting 1 was adjourned.
        Carried to the next meeting: A, D, Final

    ## Meeting 2, 2027-01-07

    Meeting 2 was called to order: 5 of 5 present, quorum met.
        Present: Ada, Bo, Cy, Dee, Eve
        Quorum: at least 3 of the 5 members
        An amendment needs: more than 1/2 of those present
        The charter needs: at least 2/3 of those present
        Brought back from postponement: A

    A (Title) was adopted: 5 aye, 0 no, 0 abstaining.
        Question: In One, strike “two years” and insert “a year”. (As amended.)
        Moved by: Ada
        Aye: Ada, Bo, Cy, Dee, Eve

    D (Title) was rejected: 2 aye, 1 no, 2 abstaining.
        Question: Remove Two.
        Aye: Ada, Bo
        No: Cy
        Abstaining: Dee, Eve

    The charter as a whole was adopted: 5 aye, 0 no, 0 abstaining.
        Question: Adopt the draft, with the amendments made to it, as the charter.
        Aye: Ada, Bo, Cy, Dee, Eve

    """
}

test "the minutes say why a proposal was set aside, and give its amendments first" {
  var held = in_session(["R; removes: One", "A; amends: One; append: a", "B; amends: A; append: b"])
  var withdrawn = copy held
  held.add(vote("R"))
  withdrawn.add(:withdrawn("A"))
  expect minutes(held).lines().filter(line => line.contains("(Title)")) == [
    "R (Title) was adopted: 5 aye, 0 no, 0 abstaining.",
    "B (Title) was set aside, since it amends A, which is moot.",
    "A (Title) was set aside, since R removed its article.",
  ]
  expect minutes(withdrawn).lines().filter(line => line.contains("(Title)")) == [
    "B (Title) was set aside, since it amends A, which is withdrawn.",
    "A (Title) was withdrawn.",
  ]
  expect working_draft(held.business).ends_with("# Ours\n\n## Two: Dues\nDues are ten coins.\n")
}

test "a roll call that lacked a quorum is minuted with the wording that was put at the time" {
  plan = agenda_of([
    "A; amends: One; strike: two years; insert: one year",
    "B; amends: A; strike: one year; insert: life",
  ])
  var held = Proceedings.new(Frozen.of(plan))
  for step in [opening(), :received(["A"]), vote("A", "yy---"), :adjourned] { held.add(step) }
  for step in [opening(), :received(["B"]), vote("B"), vote("A")] { held.add(step) }
  expect minutes(held).lines().filter(line => line.contains("In One")) == [
    "    Question: In One, strike “two years” and insert “one year”.",
    "    Question: In One, strike “two years” and insert “life”. (As amended.)",
  ]
}

test "a no-break space doesn't make a proposal count as amended" {
  var held = in_session(["A; amends: Two; append: See\u{a0}One"])
  held.add(vote("A"))
  expect minutes(held).contains("add “See One”.\n")
}

test "the minutes give each motion for a reading, and the text that the reading began with" {
  var held = in_session([
    "A; amends: Two; append paragraph: Pay now.",
    "B; reading: 2; amends: Two; strike: now; insert: later",
  ])
  held.add(vote("A"))
  before = minutes(held)
  for letters in ["yynna", "yyyn-"] { held.add(vote_for_reading(2, letters)) }
  held.receive_new()
  held.add(vote("B", "yyyy-"))
  expect minutes(held) == before + """

    The motion for reading 2 was rejected: 2 aye, 2 no, 1 abstaining.
        Question: Take the draft to reading 2.
        Aye: Ada, Bo
        No: Cy, Dee
        Abstaining: Eve

    The motion for reading 2 was adopted: 3 aye, 1 no, 0 abstaining.
        Question: Take the draft to reading 2.
        Aye: Ada, Bo, Cy
        No: Dee
        Absent: Eve

    Reading 2 began, with this text:
        # Ours

        ## One: Terms
        Officers serve for two years, and officers meet in private.

        ## Two: Dues
        Dues are ten coins.

        Pay now.

    Received: B.

    B (Title) was adopted: 4 aye, 0 no, 0 abstaining.
        Question: In Two, strike “now” and insert “later”.
        Aye: Ada, Bo, Cy, Dee
        Absent: Eve

    """
}

test "the minutes give a consent with those then present, and a unanimous roll call as a roll call" {
  var held = in_session([
    "A; by: Ada; amends: One; strike: two years; insert: one year",
    "B; amends: A; strike: one; insert: a",
    "C; amends: One; strike: two",
  ])
  before = minutes(held)
  for step in [
    vote("B", "yyyy-"),
    :consented("A"),
    :attendance(List.filled(5, true)),
    :consented("Final"),
  ] {
    held.add(step)
  }

  expect minutes(held) == before + """

    B (Title) was adopted: 4 aye, 0 no, 0 abstaining.
        Question: In A, strike “one” and insert “a”.
        Aye: Ada, Bo, Cy, Dee
        Absent: Eve

    A (Title) was adopted by unanimous consent: 4 present.
        Question: In One, strike “two years” and insert “a year”. (As amended.)
        Moved by: Ada
        Present: Ada, Bo, Cy, Dee
        Absent: Eve

    C (Title) was set aside, since A changed the words that it quotes.
        Question: In One, strike “two”.

    Attendance was taken: 5 of 5 present, quorum met.
        Present: Ada, Bo, Cy, Dee, Eve

    The charter as a whole was adopted by unanimous consent: 5 present.
        Question: Adopt the draft, with the amendments made to it, as the charter.
        Present: Ada, Bo, Cy, Dee, Eve

    """
}
