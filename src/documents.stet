// The text of the charter, the working draft and the minutes.
import ./agenda { Agenda }
import ./amended_text { Passage }
import ./business { Business, Standing }
import ./phrases
import ./proceedings { Entry, Meeting, Proceedings }
import ./voting { Vote }

pub const no_charter = "No charter has been adopted.\n"
const minutes_title = "# Minutes: "
pub const meeting_heading = "\n## Meeting "

// Until the charter is adopted, this has none of the draft's wording.
pub fn charter(business: Business) -> Text {
  passages = amended_text.charter(business) else return no_charter
  articles(business.agenda, passages)
}

pub fn working_draft(business: Business) -> Text {
  "WORKING DRAFT, with the amendments adopted so far\n\n"
    + articles(business.agenda, amended_text.working_draft(business))
}

fn articles(plan: Agenda, passages: [Passage]) -> Text {
  var text = "# {plan.draft.title}\n"
  for passage in passages {
    text.add("\n## {plan.articles[passage.article].heading}\n{amended_text.text(passage.pieces)}\n")
  }

  text
}

// Each step is told as things stood just after it, since a question may be amended later.
pub fn minutes(proceedings: Proceedings) -> Text {
  var plan = proceedings.agenda_of(1)
  var text = "{minutes_title}{plan.draft.title}\n", standings = Business.new(plan).standings
  for entry in proceedings.entries {
    for (at, standing) in entry.affected { standings[at] = standing }
    if entry.step is :opened(_) {
      text.add("{meeting_heading}{entry.meeting.number}, {entry.meeting.date}\n")
    }

    // A withdrawn proposal's amendments fall first, and a vote comes before what it makes moot.
    own = item(phrases.summary(plan, entry), details(plan, standings, entry))
    fallen = set_aside(plan, standings, entry)
    text.add(if entry.step is :withdrawn(_) { fallen + own } else { own + fallen })
    if entry.reading != plan.reading {
      plan = proceedings.agenda_of(entry.reading)
      standings = Business.new(plan).standings
      text.add(start_of_reading(plan))
    }
  }

  text
}

// It's indented, so that an article's heading isn't taken for one of the minutes' own.
fn start_of_reading(plan: Agenda) -> Text {
  var text = item("Reading {plan.reading} began, with this text:", ["# {plan.draft.title}"])
  for article in plan.draft.articles { text.add(item("    ## {article.heading}", [article.text])) }
  text
}

fn item(summary: Str, lines: [Text]) -> Text {
  "\n{summary}\n" + lines.map(line => "    {line.replace("\n\n", "\n\n    ")}\n").join("")
}

fn details(plan: Agenda, standings: [Standing], entry: Entry) -> List<Text> {
  rules = entry.meeting.rules
  still_open = entry.affected.filter(((_, standing)) => standing.is_open()).map(((at, _)) => at)
  match entry.step {
    :opened(_) => roster(entry.meeting)
      + [
        "Quorum: {phrases.quorum(rules)}",
        "An amendment needs: {phrases.majority(rules, :amendment)}",
        "The charter needs: {phrases.majority(rules, :charter)}",
      ]
      + listed("Brought back from postponement", phrases.ids(plan, still_open))
    :received(_) => []
    :attendance(_) => roster(entry.meeting)
    :voted(call) =>
      motion_lines(plan, standings, plan.position(call.id)) + vote_lines(entry.meeting, call.votes)
    :voted_on_reading(call) =>
      ["Question: {phrases.reading_motion(call.reading)}."] + vote_lines(entry.meeting, call.votes)
    :consented(id) => motion_lines(plan, standings, plan.position(id)) + roster(entry.meeting)
    :postponed(id) => listed(
      "Postponed with it",
      phrases.ids(plan, still_open.filter(at => at != plan.position(id))),
    )
    :withdrawn(id) => motion_lines(plan, standings, plan.position(id))
    :adjourned => listed("Carried to the next meeting", phrases.ids(plan, still_open))
  }
}

const vote_labels: [(Str, Vote)] = [
  ("Aye", :aye),
  ("No", :no),
  ("Abstaining", :abstain),
  ("Absent", :absent),
]

fn vote_lines(meeting: Meeting, votes: [Vote]) -> List<Text> {
  var lines = List<Text>()
  for (label, vote) in vote_labels {
    lines.append(listed(label, names(meeting, member => votes[member] == vote)))
  }

  lines
}

fn motion_lines(plan: Agenda, standings: [Standing], at: Size) -> List<Text> {
  var lines: List<Text> = ["Question: {phrases.motion(plan, standings, at)}"]
  if plan.motions[at].proposal is some(proposal) and proposal.mover is some(mover) {
    lines.push("Moved by: {mover}")
  }

  lines
}

fn set_aside(plan: Agenda, standings: [Standing], entry: Entry) -> Text {
  var text = ""
  for (at, standing) in entry.affected {
    :set_aside(cause) = standing else continue
    reason = phrases.mootness(plan, standings, at, cause)
    summary = "{phrases.name(plan, at)} was set aside, since {reason}."
    text.add(item(summary, motion_lines(plan, standings, at)))
  }

  text
}

fn roster(meeting: Meeting) -> List<Text> {
  listed("Present", names(meeting, member => meeting.present[member]))
    + listed("Absent", names(meeting, member => not meeting.present[member]))
}

fn names(meeting: Meeting, is_wanted: fn(Size) -> Bool) -> Text {
  var wanted = List<Text>()
  for member, name in meeting.rules.members {
    if is_wanted(member) { wanted.push(name) }
  }

  wanted.join(", ")
}

// A line, unless it would list nothing.
fn listed(label: Str, items: Str) -> List<Text> {
  if items.is_empty() { [] } else { ["{label}: {items}"] }
}

// The documents in the folder. One that's missing is empty. One that can't be read is none, and
// `trouble` says why.
pub data Found {
  charter: List<u8>? = none,
  working_draft: List<u8>? = none,
  minutes: List<u8>? = none,
  trouble: Text? = none,
}

// Whether writing the documents again would lose anything.
pub fn Found.says_more_than(self, held: Proceedings) -> Bool {
  @has_news_since(Found { charter: [], working_draft: [], minutes: [] }, held)
}

// The same, for just the documents that are seen to have changed.
pub fn Found.has_news_since(self, known: Found, held: Proceedings) -> Bool {
  (arrived(@charter, known.charter) is some(text) and is_other_charter(text, held))
    or (arrived(@minutes, known.minutes) is some(text) and is_other_minutes(text, held))
    or (arrived(@working_draft, known.working_draft) is some(text)
      and is_other_working_draft(text, @minutes, held))
}

fn arrived(found: [u8]?, known: [u8]?) -> [u8]? {
  if known is none or found == known or found?.is_empty() == true { none } else { found }
}

fn is_other_charter(text: [u8], held: Proceedings) -> Bool {
  text != no_charter.bytes and text != charter(held.business).bytes
}

fn is_other_minutes(text: [u8], held: Proceedings) -> Bool {
  // Until a meeting opens, the draft's title can change, and the minutes have nothing else.
  is_just_title = text.starts_with(minutes_title) and not text.trim().has('\n')
  if held.entries.is_empty() and is_just_title { return false }
  not minutes(held).bytes.starts_with(text)
}

// The working draft may be all that's left of a vote. But until a meeting opens, the draft can be
// edited, so one that's beside its own empty minutes is taken to be from before an edit.
fn is_other_working_draft(text: [u8], minutes_beside: [u8]?, held: Proceedings) -> Bool {
  has_empty_minutes = text.cut_bytes("\n# ").1?.cut('\n').0 is some(title)
    and minutes_beside == concat([minutes_title, title, "\n"])
  if held.entries.is_empty() and has_empty_minutes { return false }
  not was_working_draft(held, text)
}

fn was_working_draft(held: Proceedings, text: [u8]) -> Bool {
  // It's nearly always the latest, which takes no replay.
  if text == working_draft(held.business).bytes { return true }
  var earlier = Proceedings.new(held.agenda_of(1))
  for entry in held.entries {
    if text == working_draft(earlier.business).bytes { return true }
    earlier.add(entry.step) catch refusal { panic("this step was taken before: {refusal.message}") }
  }

  false
}
