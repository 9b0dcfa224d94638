// A roll call that's under way. Only the members who are present are called.
import ./proceedings { Meeting }
import ./voting { Roll, Vote }

// `member` is a position in the meeting's list of members.
pub data Answer { member: Size, vote: Vote? = none }

// The cursor is past the last answer when everyone has been called, so that a key too many changes
// nobody's vote.
pub type Ballot {
  pub readonly meeting: Meeting,
  pub readonly answers: List<Answer>,
  pub cursor: Size = 0,
}

pub fn Ballot.new(meeting: Meeting) -> Ballot {
  var answers = List<Answer>()
  for member, is_present in meeting.present {
    if is_present { answers.push(Answer { member }) }
  }

  Ballot { meeting, answers }
}

// Moves on to the next member who hasn't answered, and then back to any who were skipped.
pub fn Ballot.cast(edit self, vote: Vote) {
  edit answer = @answers.get(@cursor) else return
  answer.vote = vote
  later = @answers[@cursor..].find_where(next => next.vote is none).map(offset => @cursor + offset)
  @cursor = later else @answers.find_where(skipped => skipped.vote is none) else @answers.size
}

// Takes back the answer above the cursor.
pub fn Ballot.back(edit self) {
  if @cursor == 0 { return }
  @cursor -= 1
  @answers[@cursor].vote = none
}

pub fn Ballot.count(self, vote: Vote?) -> Size { @answers.count(answer => answer.vote == vote) }

// There's no roll until everyone has answered.
pub fn Ballot.roll(self) -> Roll? {
  var votes = List.filled(@meeting.present.size, Vote.absent)
  for answer in @answers { votes[answer.member] = try answer.vote }
  Roll { rules: @meeting.rules, votes }
}
