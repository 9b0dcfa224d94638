// The sentences that the screen and the minutes share.
import ./agenda { Agenda }
import ./amended_text
import ./business { Standing }
import ./proceedings { Entry, Meeting }
import ./proposals { Reading, Rewording }
import ./voting { Roll, Rules, Share, Stake, Verdict }
import ./words

// Such as "A1 (Shorter terms)".
pub fn name(plan: Agenda, at: Size) -> Text {
  proposal = plan.motions[at].proposal else return "The charter as a whole"
  "{proposal.id} ({proposal.title})"
}

// What the motion asks for, with its own amendments so far.
pub fn motion(plan: Agenda, standings: [Standing], at: Size) -> Text {
  proposal = plan.motions[at].proposal
    else return "Adopt the draft, with the amendments made to it, as the charter."
  text = amended_text.new_words(plan, standings, at)
  quoted = if text.is_empty() { "nothing" } else { "“{text}”" }
  sentence = match proposal.request {
    :reword(target, rewording) => "In {target}, {reword(rewording, text)}."
    :append(target, _) => "At the end of {target}, add {quoted}."
    :append_paragraph(target, _) => "At the end of {target}, add {quoted} as a new paragraph."
    :insert_paragraph(target, after, _) =>
      "In {target}, after “{after}”, add {quoted} as a new paragraph."
    :substitute(target, _) => "For the whole text of {target}, substitute {quoted}."
    :remove(target) => "Remove {target}."
    :add(article) => "Add “{article.heading}”, reading {quoted}."
  }

  if text == words.join(plan.motions[at].words) { sentence } else { "{sentence} (As amended.)" }
}

pub fn reading_motion(number: Reading) -> Text { "Take the draft to reading {number}" }

fn reword(rewording: Rewording, inserted: Str) -> Text {
  var place = List<Text>(), deeds = List<Text>()
  if not rewording.after.is_empty() { place.push("after “{rewording.after}”") }
  if not rewording.before.is_empty() { place.push("before “{rewording.before}”") }
  if not rewording.strike.is_empty() { deeds.push("strike “{rewording.strike}”") }
  if not inserted.is_empty() { deeds.push("insert “{inserted}”") }
  if deeds.is_empty() { deeds.push("insert nothing") }
  if place.is_empty() {
    deeds.join(" and ")
  } else {
    "{place.join(" and ")}, {deeds.join(" and ")}"
  }
}

// Why the motion was set aside, to follow "since".
pub fn mootness(plan: Agenda, standings: [Standing], at: Size, cause: Size) -> Text {
  rival = plan.motions[cause]
  if plan.motions[at].amends == cause {
    fate = if standings[cause] is :withdrawn { "withdrawn" } else { "moot" }
    return "it amends {rival.id}, which is {fate}"
  }

  match rival.change {
    :remove => "{rival.id} removed its article"
    :substitute => "{rival.id} replaced the text that it amends"
    :splice(_) => "{rival.id} changed the words that it quotes"
    :add(label) => "{rival.id} has already added {label}"
    :ratify => panic("the last question displaces nothing")
  }
}

fn share(portion: Share) -> Text {
  comparison = if portion.comparison is :at_least { "at least" } else { "more than" }
  if portion.denominator == 100 { return "{comparison} {portion.numerator}%" }
  "{comparison} {portion.numerator}/{portion.denominator}"
}

pub fn majority(rules: Rules, stake: Stake) -> Text {
  needed = rules.majority(stake)
  whole = if needed.is_of_all_members {
    "all {rules.members.size} members"
  } else if rules.abstentions is :no {
    "those present"
  } else {
    "the ayes and noes"
  }

  "{share(needed.share)} of {whole}"
}

pub fn quorum(rules: Rules) -> Text {
  people = match rules.quorum {
    :people(least) => "at least {least}"
    :share(portion) => share(portion)
  }

  proviso = if rules.abstentions is :absent { ", not counting any who abstain" } else { "" }
  "{people} of the {rules.members.size} members{proviso}"
}

pub fn attendance(meeting: Meeting) -> Text {
  standing = if meeting.has_quorum() { "quorum met" } else { "no quorum" }
  "{meeting.attendance()} of {meeting.rules.members.size} present, {standing}"
}

pub fn tally(roll: Roll) -> Text {
  "{roll.count(:aye)} aye, {roll.count(:no)} no, {roll.count(:abstain)} abstaining"
}

table outcome(verdict: Verdict) -> Str {
  :adopted   => "was adopted"
  :rejected  => "was rejected"
  :no_quorum => "was not decided, for want of a quorum"
}

// What happened, in a line. `plan` is the agenda of the entry's reading.
pub fn summary(plan: Agenda, entry: Entry) -> Text {
  match entry.step {
    :opened(_) => "Meeting {entry.meeting.number} was called to order: {attendance(entry.meeting)}."
    :received(ids) => "Received: {ids.join(", ")}."
    :attendance(_) => "Attendance was taken: {attendance(entry.meeting)}."
    :voted(call) => {
      at = plan.position(call.id)
      roll = Roll { rules: entry.meeting.rules, votes: call.votes }
      verdict = roll.verdict(business.stake_of(plan.motions[at]))
      "{name(plan, at)} {outcome(verdict)}: {tally(roll)}."
    }
    :voted_on_reading(call) => {
      roll = Roll { rules: entry.meeting.rules, votes: call.votes }
      "The motion for reading {call.reading} {outcome(roll.verdict(:amendment))}: {tally(roll)}."
    }
    :consented(id) => {
      present = entry.meeting.attendance()
      "{name(plan, plan.position(id))} was adopted by unanimous consent: {present} present."
    }
    :postponed(id) => "{name(plan, plan.position(id))} was postponed to the next meeting."
    :withdrawn(id) => "{name(plan, plan.position(id))} was withdrawn."
    :adjourned => "Meeting {entry.meeting.number} was adjourned."
  }
}

pub fn ids(plan: Agenda, positions: [Size]) -> Text {
  positions.map(at => plan.motions[at].id).join(", ")
}
