// The text of the charter, the working draft and the minutes.
import ./agenda { Agenda }
import ./amended_text { Passage }
import ./business { Business, Standing }
import ./phrases
import ./proceedings { Entry, Meeting, Proceedings }
import ./voting { Vote }

pub const no_charter = "No charter has been adopted.\n"
pub const minutes_title = "# Minutes: "
pub const meeting_heading = "\n## Meeting "

// Until the charter is adopted, this has none of the draft's wording.
pub fn charter(business: Business) -> Text {
  passages = amended_text.charter(business) else return no_charter
  articles(business.agenda, passages)
}

pub fn working_draft(business: Business) -> Text {
  "WORKING DRAFT, with the amendments adopted so far\n\n"
    + articles(business.agenda, amended_text.working_draft(business))
}

fn articles(plan: Agenda, passages: [Passage]) -> Text {
  var text = "# {plan.draft.title}\n"
  for passage in passages {
    text.add("\n## {plan.articles[passage.article].heading}\n{amended_text.text(passage.pieces)}\n")
  }

  text
}

// Each step is told as things stood just after it, since a question may be amended later.
pub fn minutes(proceedings: Proceedings) -> Text {
  var plan = proceedings.agenda_of(1)
  var text = "{minutes_title}{plan.draft.title}\n", standings = Business.new(plan).standings
  for entry in proceedings.entries {
    for (at, standing) in entry.affected { standings[at] = standing }
    if entry.step is :opened(_) {
      text.add("{meeting_heading}{entry.meeting.number}, {entry.meeting.date}\n")
    }

    // A withdrawn proposal's amendments fall first, and a vote comes before what it makes moot.
    own = item(phrases.summary(plan, entry), details(plan, standings, entry))
    fallen = set_aside(plan, standings, entry)
    text.add(if entry.step is :withdrawn(_) { fallen + own } else { own + fallen })
    if entry.reading != plan.reading {
      plan = proceedings.agenda_of(entry.reading)
      standings = Business.new(plan).standings
      text.add(start_of_reading(plan))
    }
  }

  text
}

// It's indented, so that an article's heading isn't taken for one of the minutes' own.
fn start_of_reading(plan: Agenda) -> Text {
  var text = item("Reading {plan.reading} began, with this text:", ["# {plan.draft.title}"])
  for article in plan.draft.articles { text.add(item("    ## {article.heading}", [article.text])) }
  text
}

fn item(summary: Str, lines: [Text]) -> Text {
  "\n{summary}\n" + lines.map(line => "    {line.replace("\n\n", "\n\n    ")}\n").join("")
}

fn details(plan: Agenda, standings: [Standing], entry: Entry) -> List<Text> {
  rules = entry.meeting.rules
  still_open = entry.affected.filter(((_, standing)) => standing.is_open()).map(((at, _)) => at)
  match entry.step {
    :opened(_) => roster(entry.meeting)
      + [
        "Quorum: {phrases.quorum(rules)}",
        "An amendment needs: {phrases.majority(rules, :amendment)}",
        "The charter needs: {phrases.majority(rules, :charter)}",
      ]
      + listed("Brought back from postponement", phrases.ids(plan, still_open))
    :received(_) => []
    :attendance(_) => roster(entry.meeting)
    :voted(call) =>
      motion_lines(plan, standings, plan.position(call.id)) + vote_lines(entry.meeting, call.votes)
    :voted_on_reading(call) =>
      ["Question: {phrases.reading_motion(call.reading)}."] + vote_lines(entry.meeting, call.votes)
    :consented(id) => motion_lines(plan, standings, plan.position(id)) + roster(entry.meeting)
    :postponed(id) => listed(
      "Postponed with it",
      phrases.ids(plan, still_open.filter(at => at != plan.position(id))),
    )
    :withdrawn(id) => motion_lines(plan, standings, plan.position(id))
    :adjourned => listed("Carried to the next meeting", phrases.ids(plan, still_open))
  }
}

const vote_labels: [(Str, Vote)] = [
  ("Aye", :aye),
  ("No", :no),
  ("Abstaining", :abstain),
  ("Absent", :absent),
]

fn vote_lines(meeting: Meeting, votes: [Vote]) -> List<Text> {
  var lines = List<Text>()
  for (label, vote) in vote_labels {
    lines.append(listed(label, names(meeting, member => votes[member] == vote)))
  }

  lines
}

fn motion_lines(plan: Agenda, standings: [Standing], at: Size) -> List<Text> {
  var lines: List<Text> = ["Question: {phrases.motion(plan, standings, at)}"]
  if plan.motions[at].proposal is some(proposal) and proposal.mover is some(mover) {
    lines.push("Moved by: {mover}")
  }

  lines
}

fn set_aside(plan: Agenda, standings: [Standing], entry: Entry) -> Text {
  var text = ""
  for (at, standing) in entry.affected {
    :set_aside(cause) = standing else continue
    reason = phrases.mootness(plan, standings, at, cause)
    summary = "{phrases.name(plan, at)} was set aside, since {reason}."
    text.add(item(summary, motion_lines(plan, standings, at)))
  }

  text
}

fn roster(meeting: Meeting) -> List<Text> {
  listed("Present", names(meeting, member => meeting.present[member]))
    + listed("Absent", names(meeting, member => not meeting.present[member]))
}

fn names(meeting: Meeting, is_wanted: fn(Size) -> Bool) -> Text {
  var wanted = List<Text>()
  for member, name in meeting.rules.members {
    if is_wanted(member) { wanted.push(name) }
  }

  wanted.join(", ")
}

// A line, unless it would list nothing.
fn listed(label: Str, items: Str) -> List<Text> {
  if items.is_empty() { [] } else { ["{label}: {items}"] }
}
