// A roll call that's under way. Only the members who are present are called.
import ./proceedings { Meeting }
import ./voting { Roll, Vote }

// `member` is a position in the meeting's list of members.
pub data Answer { member: Size, vote: Vote? = none }

// The cursor is past the last answer when everyone has been called, so that a key too many changes
// nobody's vote. `given` has the positions of the answers so far, with the latest last.
pub type Ballot {
  pub readonly meeting: Meeting,
  pub readonly answers: List<Answer>,
  pub cursor: Size = 0,
  given: List<Size> = [],
}
  // Just the members who are present are called, each once and in order.
  claim every answer in @answers { @meeting.present.get(answer.member) == true }
  claim every member, is_present in @meeting.present {
    if is_present {
      any answer in @answers { answer.member == member }
    }
  }
  claim every later, answer in @answers {
    every earlier in 0..later { @answers[earlier].member < answer.member }
  }
  claim every method { identical(@meeting, old @meeting) }

pub fn Ballot.new(meeting: Meeting) -> Ballot {
  claim result.meeting == meeting and result.cursor == 0
  claim every answer in result.answers { answer.vote is none }

  var answers = List<Answer>()
  for member, is_present in meeting.present {
    if is_present { answers.push(Answer { member }) }
  }

  Ballot { meeting, answers }
}

// Moves on to the next member who hasn't answered, and then back to any who were skipped.
pub fn Ballot.cast(edit self, vote: Vote) {
  // It's the vote of the member who was called, and of nobody else.
  claim has_one_new_answer(old @answers, @answers, old @cursor, vote)
  claim if old @cursor < @answers.size {
    @given.last() == old @cursor
  } else {
    @given == old @given
  }

  claim if old @cursor < @answers.size {
    if @answers.get(@cursor) is some(called) {
      called.vote is none
    } else {
      every answer in @answers { answer.vote is not none }
    }
  }

  edit answer = @answers.get(@cursor) else return
  answer.vote = vote
  @given = @given.filter(row => row != @cursor) + [@cursor]
  later = @answers[@cursor..].find_where(next => next.vote is none).map(offset => @cursor + offset)
  @cursor = later else @answers.find_where(skipped => skipped.vote is none) else @answers.size
}

// Takes back the latest answer, and calls that member again.
pub fn Ballot.back(edit self) {
  claim if (old @given).last() is some(row) {
    has_one_new_answer(old @answers, @answers, row, none) and @cursor == row
  } else {
    @answers == old @answers
  }

  @cursor = @given.pop() else return
  @answers[@cursor].vote = none
}

pub fn Ballot.count(self, vote: Vote?) -> Size { @answers.count(answer => answer.vote == vote) }

// There's no roll until everyone has answered.
pub fn Ballot.roll(self) -> Roll? {
  claim (result is none) == any answer in @answers { answer.vote is none }
  claim if result is some(roll) { roll.rules == @meeting.rules and @is_told_by(roll.votes) }

  var votes = List.filled(@meeting.present.size, Vote.absent)
  for answer in @answers { votes[answer.member] = try answer.vote }
  Roll { rules: @meeting.rules, votes }
}

// Each member who was called has the vote that they gave, and the rest are absent.
pub spec fn Ballot.is_told_by(self, votes: [Vote]) -> Bool {
  votes.size == @meeting.present.size
    and every answer in @answers { votes.get(answer.member) == answer.vote }
    and every member, is_present in @meeting.present { is_present or votes[member] is :absent }
}

spec fn has_one_new_answer(before: [Answer], after: [Answer], row: Int, vote: Vote?) -> Bool {
  after.size == before.size and every at, was in before {
    after[at] == if at == row { Answer { ..was, vote } } else { was }
  }
}
