// Papers that the tests share.
import time { Date }
import ./agenda { Agenda }
import ./business { Business }
import ./draft
import ./proceedings { Opening, Proceedings, ReadingCall, RollCall, Step }
import ./proposals { Reading }
import ./rules_paper
import ./voting { Roll, Vote }

const example_draft: [u8] = embed "../example/draft.txt"
const example_rules: [u8] = embed "../example/rules.txt"
const example_proposals: [u8] = embed "../example/proposals.txt"

pub const example: [(Str, [u8])] = [
  ("draft.txt", example_draft),
  ("rules.txt", example_rules),
  ("proposals.txt", example_proposals),
]

// The program of 2027-01-07 held two meetings in this folder, and adopted its charter. Every later
// build has to open it, so its files are never to be edited or made again.
pub const old_folder: [(Str, [u8])] = embed "../test/old_folder/"

// The last program without further readings met here. It adopted "Members serve tree years.",
// failed the charter and adjourned. These files are never to be edited or made again either.
pub const failed_folder: [(Str, [u8])] = embed "../test/failed_folder/"

// The last program to read papers by the second edition adopted a charter here. The papers have
// no-break spaces and swallowed headings. These files are never to be edited or made again either.
pub const pasted_folder: [(Str, [u8])] = embed "../test/pasted_folder/"

pub const short_draft = """
  # Ours
  ## One: Terms
  Officers serve for two years, and officers meet in private.
  ## Two: Dues
  Dues are ten coins.
  """

// Each line of `brief` is a proposal, such as "A; amends: One; strike: two".
pub fn proposals_text(brief: [Str]) -> Text {
  brief
    .map(
      line => "## {line.cut(';').0}: Title\n{(line.cut_text("; ").1 else "").replace("; ", "\n")}\n"
    )
    .join("")
}

pub fn agenda_of(brief: [Str]) -> Agenda {
  Agenda.new(draft.parse(short_draft), proposals.parse(proposals_text(brief)))
}

pub const short_rules = """
  members: Ada, Bo, Cy, Dee, Eve
  quorum: at least 3
  amendments: more than 1/2
  charter: at least 2/3
  abstentions: ignored
  """

// There's a letter for each member: y, n, a to abstain, or - for one who is absent.
pub fn votes_of(letters: Str) -> List<Vote> { letters.char_list().map(letter => vote_of(letter)) }

table vote_of(letter: Char) -> Vote {
  'y'  => :aye
  'n'  => :no
  'a'  => :abstain
  else => :absent
}

pub fn roll_of(letters: Str) -> Roll {
  Roll { rules: Frozen.of(rules_paper.parse(short_rules)), votes: votes_of(letters) }
}

// All of the proposals have been received.
pub fn business_of(brief: [Str]) -> Business {
  var business = Business.new(Frozen.of(agenda_of(brief)))
  business.receive(Set.of(business.agenda.proposals.map(proposal => proposal.id)))
  business
}

// Expects this to be the question before the meeting, and calls the roll on it.
pub fn put(edit business: Business, id: Str, letters: Str = "yyyyy") {
  at = business.agenda.position(id)
  expect business.question() == at
  _ = business.decide(at, roll_of(letters))
}

// `attendance` has a letter for each member, which is - for one who is absent.
pub fn opening(attendance: Str = "yyyyy", rules: Str = short_rules) -> Step {
  :opened(Opening {
    date: Date { year: 2027, month: 1, day: 7 },
    rules: rules_paper.parse(rules),
    present: attendance.char_list().map(letter => letter != '-'),
  })
}

pub fn vote(id: Str, letters: Str = "yyyyy") -> Step {
  :voted(RollCall { id, votes: votes_of(letters) })
}

pub fn vote_for_reading(reading: Reading, letters: Str = "yyyyy") -> Step {
  :voted_on_reading(ReadingCall { reading, votes: votes_of(letters) })
}

// The first meeting has opened and received the proposals.
pub fn in_session(brief: [Str], attendance: Str = "yyyyy") -> Proceedings {
  var proceedings = Proceedings.new(Frozen.of(agenda_of(brief)))
  proceedings.add(opening(attendance))
  proceedings.receive_new()
  proceedings
}
