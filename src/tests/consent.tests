// Adopting a question by unanimous consent.
import server/scenarios { becomes_true }
import ../documents
import ../fixtures { proposals_text, vote }
import ../folder
import ../phrases
import ./helpers/chair { Chair, restarted }
import ./helpers/files {
  documents_in, edit_file, hand_in, record_and_documents, saved_charter, saved_minutes,
  saved_working_draft,
}
import ./helpers/keys {
  all_aye, carried, consent, down, escape, open_meeting, page_down, page_up, up,
}
import ./helpers/program { chair_and_quit, only_business, press, screen, start_showing }
import ./helpers/three_members { with_three_members }

const shorter_and_longer = """
  ## A1: Shorter terms
  by: B
  amends: Article 1
  strike: two years
  insert: one year
  ## A2: Longer terms
  amends: Article 1
  strike: two
  insert: three

  """

test "a proposal and then the charter are adopted by consent" with scenarios {
  with_three_members(proposals: shorter_and_longer, () => {
    program = start_showing("Not in session")
    press(
      program,
      open_meeting + consent,
      "A1 (Shorter terms) was adopted by unanimous consent: 3 present.",
    )
    expect screen(program).contains("Set aside as moot: A2.")
    press(program, consent, "The charter as a whole was adopted by unanimous consent: 3 present.")
    program.type_text("c")
    expect becomes_true(5s, () => not screen(program).contains("was adopted"))
    expect screen(program).contains("No more questions can be put")
    expect saved_charter() == "# T\n\n## Article 1\nMembers serve one year.\n"
    expect saved_minutes().ends_with("""
      Received: A1, A2.

      A1 (Shorter terms) was adopted by unanimous consent: 3 present.
          Question: In Article 1, strike “two years” and insert “one year”.
          Moved by: B
          Present: A, B, C

      A2 (Longer terms) was set aside, since A1 changed the words that it quotes.
          Question: In Article 1, strike “two” and insert “three”.

      The charter as a whole was adopted by unanimous consent: 3 present.
          Question: Adopt the draft, with the amendments made to it, as the charter.
          Present: A, B, C

      """)
  })
}

test "an objection minutes nothing, and the roll can then be called" with scenarios {
  with_three_members(proposals: shorter_and_longer, () => {
    program = start_showing("Not in session")
    press(program, open_meeting, "▶ A1")
    before = record_and_documents()
    for objection in ["n", escape] {
      press(program, "c", "Adopt A1 (Shorter terms) by unanimous consent?")
      expect screen(program).contains("Members serve one year.")
      press(program, objection, "enter vote")
      expect screen(program).contains("▶ A1") and not screen(program).contains("unanimous")
      expect record_and_documents() == before
    }

    press(program, "\rynn\r", "A1 (Shorter terms) was rejected: 1 aye, 2 no, 0 abstaining.")
    expect screen(program).contains("▶ A2")
  })
}

test "consent to an amendment leaves its target to a roll call" with scenarios {
  with_three_members(proposals: shorter_and_longer, () => {
    hand_in(proposals_text(["A3; amends: A1; strike: one year; insert: eighteen months"]))
    program = start_showing("Not in session")
    press(program, open_meeting + consent, "A3 (Title) was adopted by unanimous consent")
    expect screen(program).contains("▶ A1")
    expect saved_working_draft().ends_with("\nMembers serve two years.\n")
    press(program, all_aye, "▶ Final")
    expect saved_minutes().contains("""
      A1 (Shorter terms) was adopted: 3 aye, 0 no, 0 abstaining.
          Question: In Article 1, strike “two years” and insert “eighteen months”. (As amended.)
          Moved by: B
          Aye: A, B, C

      """)
    expect saved_working_draft().ends_with("\nMembers serve eighteen months.\n")
  })
}

test "consent is asked on the question, whatever was on show, and no key moves off it" with folder {
  var chair = Chair()
  asked = chair.press(open_meeting + down.repeat(2) + "c")
  expect asked.ends_with(
    "Adopt A12 (Count more than code) by unanimous consent?\ny consent  n cancel"
  )
  expect chair.wording("").starts_with("A12")
  expect chair.press(each(down, "\x1b[F", "\t", "\r", "c", "p", "w", "r", "t", "j", "u")) == asked
  expect chair.press("y").contains("A12 (Count more than code) was adopted by unanimous consent")
}

test "the charter can be paged while consent is asked" with folder {
  var chair = Chair()
  expect chair.press(open_meeting + "cy".repeat(10) + "c")
    .contains("Adopt the charter as a whole by unanimous consent?")
  top = chair.wording("")
  expect not top.contains("Article 6") and chair.wording(page_down.repeat(4)).contains("Article 6")
  expect chair.wording(page_up.repeat(4)) == top
  expect chair.press("y").contains("The charter is in output/charter.txt.")
}

test "consent needs a meeting with a quorum, and is of those still present" with scenarios {
  with_three_members(proposals: shorter_and_longer, () => {
    program = start_showing("Not in session")
    press(program, "c", "No meeting is in session.")
    press(program, "\ry\r", "1 of 3 present")
    before = documents_in("output")
    press(program, "c", "There's no quorum")
    expect documents_in("output") == before

    press(program, "te\r\rnnx\r", "A1 (Shorter terms) was rejected")
    press(program, consent, "A2 (Longer terms) was adopted by unanimous consent: 2 present.")
    expect saved_minutes().ends_with("""
      A2 (Longer terms) was adopted by unanimous consent: 2 present.
          Question: In Article 1, strike “two” and insert “three”.
          Present: A, B
          Absent: C

      """)
  })
}

test "consent is refused with the reason, and a y after it does nothing" with folder {
  (keys, reason) = each(
    ("", "No meeting is in session."),
    (open_meeting + "jy", "No meeting is in session."),
    ("\ryyyy\r", "There's no quorum"),
    (open_meeting + "\rxxxxxyyyy\r", "There's no quorum"),
    ("\ryyyyy\r", "Consent can't adopt this with 5 present"),
    (open_meeting + carried.repeat(10) + "p", "No more questions can be put"),
    (open_meeting + carried.repeat(11), "No more questions can be put"),
    (open_meeting + carried.repeat(10) + "\rnnnnnnnnn\r", "Press r to call the roll"),
  )
  _ = Chair()
  edit_file("rules.txt", "amendments: more than 1/2", "amendments: at least 2/3 of all members")
  var chair = restarted()
  _ = chair.press(keys)
  before = (copy chair.app.held, documents_in("output"))
  expect chair.press("cy").contains(reason) and chair.app.notice.is_warning
  expect (restarted().app.held, documents_in("output")) == before
}

test "a consent is there after a restart, and can then be undone" with scenarios {
  with_three_members(proposals: shorter_and_longer, () => {
    chair_and_quit(open_meeting)
    before = record_and_documents()
    chair_and_quit(consent)
    after = documents_in("output")

    program = start_showing("▶ Final")
    expect documents_in("output") == after and documents_in("output/kept-1").is_empty()
    press(program, up.repeat(2), "Adopted by unanimous consent.")
    expect not screen(program).contains("aye")
    press(program, "uy", "Undone: A1 (Shorter terms) was adopted by unanimous consent")
    expect screen(program).contains("▶ A1") and screen(program).contains("│  A2 Longer terms")
    expect record_and_documents() == before
  })
}

test "a further reading takes a roll call, and its questions can have consent" with scenarios {
  with_three_members(proposals: shorter_and_longer, () => {
    hand_in(proposals_text([
      "B1; reading: 2; amends: Article 1; strike: one year; insert: four years",
    ]))
    program = start_showing("Not in session")
    press(program, open_meeting + consent + "\ryyn\r", only_business)
    before = documents_in("output")
    press(program, consent, "Press r to call the roll")
    expect documents_in("output") == before

    press(program, "rc", "3 still to answer")
    press(program, "yyy\r" + consent.repeat(2), "The charter is in output/charter.txt.")
    expect saved_minutes().contains("reading 2 was adopted: 3 aye, 0 no, 0 abstaining.")
    expect saved_charter().ends_with("\nMembers serve four years.\n")
  })
}

type Putting = consent | canceled_roll_then_consent | all_aye | objection_then_all_aye | all_no

test "consent does what a roll call would, and the minutes tell which each was" (
  puttings: [Putting; 14],
) with folder {
  var chair = Chair(), told = List<Text>()
  _ = chair.press(open_meeting)
  var by_roll_calls = copy chair.app.held
  for putting in puttings {
    plan = by_roll_calls.business.agenda
    at = by_roll_calls.business.question() else break
    if putting is :canceled_roll_then_consent { _ = chair.press("\ryyyyyyyyy" + escape) }
    (keys, outcome, label) = match putting {
      :consent | :canceled_roll_then_consent =>
        ("cy", "adopted by unanimous consent: 9 present", "Present")
      :all_aye => (carried, "adopted: 9 aye, 0 no, 0 abstaining", "Aye")
      :objection_then_all_aye => ("cn\ryyyyyyyyy\r", "adopted: 9 aye, 0 no, 0 abstaining", "Aye")
      :all_no => ("\rnnnnnnnnn\r", "rejected: 0 aye, 9 no, 0 abstaining", "No")
    }

    _ = chair.press(keys)
    told.push("{phrases.name(plan, at)} was {outcome}.")
    told.push("    {label}: {chair.app.rules.members.join(", ")}")
    by_roll_calls.add(
      vote(plan.motions[at].id, if putting is :all_no { "nnnnnnnnn" } else { "yyyyyyyyy" })
    )
    for other, standing in chair.app.held.business.standings {
      due = by_roll_calls.business.standings[other]
      expect standing == due or (standing, due) is (:adopted(:by_consent(_)), :adopted(_))
    }

    expect saved_working_draft() == documents.working_draft(by_roll_calls.business)
  }

  expect saved_charter() == documents.charter(by_roll_calls.business)
  expect restarted().app.held == chair.app.held
  business = saved_minutes().cut_text("Received: ").1 else panic("there are proposals")
  expect business.lines()
      .filter(
        line => ["was adopted", "was rejected", "Present:", "Aye:", "No:"].any(
          mark => line.contains(mark)
        )
      )
      .join("\n")
    == told.join("\n")
}
