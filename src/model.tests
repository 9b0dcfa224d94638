// Plays generated meetings against the clerk in clerk.tests, and compares them after every move.
import random
import ./agenda { Agenda, final_id }
import ./amended_text
import ./business { Standing }
import ./clerk { Clerk, Idea, Kind, Sheet, Status, closed_up }
import ./documents
import ./draft
import ./fixtures { opening, proposals_text, vote, vote_for_reading }
import ./paper { Mistake }
import ./proceedings { Proceedings, Refusal }
import ./proposals { Proposal }
import ./record

// `adopt_too` is the same move as `adopt`. Having two cases makes it twice as likely to be
// generated, since most of what can go wrong takes several adoptions.
type Move =
  | adopt
  | adopt_too
  | consent
  | reject
  | walk_out
  | postpone(u8)
  | withdraw(u8)
  | hand_in(Idea)
  | adjourn
  | undo
  | read_again(List<Idea>)
  | fail_to_read_again

// `past` has the clerk as it was before each move of this meeting, and `closed` has the minutes of
// the meetings before it.
data Game { clerk: Clerk, held: Proceedings, past: List<Clerk> = [], closed: Text = "" }

fn parsed(briefs: [Text]) -> List<Proposal> {
  proposals.parse(proposals_text(briefs.map(brief => brief[..])))
}

fn agenda_for(proposed: [Proposal]) -> Agenda {
  Agenda.new(draft.parse(Clerk().fair_copy()), proposed)
}

// Returns whether the idea became a proposal.
fn file(edit clerk: Clerk, idea: Idea) -> Bool {
  (sheet, is_unsound) = clerk.write_up(idea) else return false
  if is_unsound {
    proposed = parsed(clerk.briefs() + [sheet.brief])
    expect Agenda.new(draft.parse(clerk.draft()), proposed, clerk.reading) fails Mistake { .. }
    return false
  }

  clerk.sheets.push(sheet)
  true
}

fn Game.new(ideas: [Idea]) -> Game {
  var clerk = Clerk()
  for idea in ideas { _ = file(edit clerk, idea) }
  var held = Proceedings.new(Frozen.of(agenda_for(parsed(clerk.briefs()))))
  held.add(opening())
  held.receive_new()
  Game { clerk, held }
}

table status_of(standing: Standing) -> Status? {
  :unfiled      => none
  :pending      => :pending
  :postponed    => :postponed
  :adopted(_)   => :adopted
  :rejected(_)  => :rejected
  :withdrawn    => :withdrawn
  :set_aside(_) => :set_aside
}

// Compares where each proposal stands, both previews of each open one, and the working draft.
fn Game.compare(self) {
  business = @held.business
  expect @held.reading() == @clerk.reading
  expect business.agenda.last() == @clerk.sheets.size - @clerk.articles
  for index in @clerk.articles..@clerk.sheets.size {
    sheet = @clerk.sheets[index]
    at = business.agenda.position(sheet.name)
    expect status_of(business.standings[at]) == sheet.status
    if not sheet.is_open() { continue }
    shown = amended_text.preview(business, at)
    expect @as_typed(amended_text.text(shown.if_adopted)) == @clerk.if_adopted(index)
    expect @as_typed(amended_text.text(shown.if_rejected)) == @clerk.if_rejected(index)
  }

  expect @as_typed(@working_draft()) == @clerk.fair_copy()
}

fn Game.working_draft(self) -> Text {
  documents.working_draft(@held.business).cut_text("\n\n").1 else ""
}

// A reading can leave a stray mark, such as a comma that begins a paragraph. The next takes that as
// a word, as it would in draft.txt, and sets new words off from it where the clerk closes them up.
fn Game.as_typed(self, text: Text) -> Text {
  has_stray_mark = @clerk.draft().words().any(chunk => chunk.trim_chars(marks).is_empty())
  if has_stray_mark { closed_up(text) } else { text }
}

const marks = ascii_set(",.()")

// The sheet of the question before the meeting, unless there's none or it's the charter.
fn Game.question(self) -> Size? {
  id = @held.business.agenda.motions[try @held.business.question()].id
  index = try @clerk.sheets.find_where(sheet => sheet.name == id)
  expect not @clerk.sheets.any(sheet => sheet.amends() == index and sheet.is_open())
  index
}

// The clerk does the same for a consent as for a roll call.
fn Game.adopt(edit self, index: Size, is_by_consent: Bool) {
  (id, before) = (copy @clerk.sheets[index].name, copy @held.business)
  warned = before.casualties(before.agenda.position(id))
  @held.add(if is_by_consent { :consented(id) } else { vote(id, "yyynn") })
  for other, was in before.standings {
    expect warned.has(other) == (was.is_open() and @held.business.standings[other] is :set_aside(_))
  }

  @clerk.pencil_in(index)
  @clerk.sheets[index].status = :adopted
}

fn Game.meet_again(edit self) {
  @held.add(:adjourned)
  (@past, @closed) = ([], documents.minutes(@held))
  @compare()
  @held.add(opening())
  for edit sheet in @clerk.sheets {
    if sheet.status is :postponed { sheet.status = :pending }
  }
}

// The roll call loses its quorum, and then everyone comes back.
fn Game.walk_out(edit self, index: Size) {
  @held.add(vote(@clerk.sheets[index].name, "yy---"))
  @held.add(:attendance(List.filled(5, true)))
}

// The choice counts on from the question that's up. An article's sheet stands for the whole
// charter.
fn Game.choose(self, choice: u8) -> (Size, Text) {
  index = ((@question() else 0) + choice) % @clerk.sheets.size
  (index, if index < @clerk.articles { final_id } else { @clerk.sheets[index].name })
}

fn Game.postpone(edit self, choice: u8) {
  (index, id) = @choose(choice)
  if @clerk.sheets[index].status is not :pending {
    expect @held.add(:postponed(id)) fails Refusal { .. }
    return
  }

  @held.add(:postponed(id))
  for other, edit sheet in @clerk.sheets {
    if other == index or max(other, index) < @clerk.articles { sheet.status = :postponed }
  }
}

fn Game.withdraw(edit self, choice: u8) {
  (index, id) = @choose(choice)
  if index < @clerk.articles or not @clerk.sheets[index].is_open() {
    expect @held.add(:withdrawn(id)) fails Refusal { .. }
    return
  }

  @held.add(:withdrawn(id))
  @clerk.sheets[index].status = :withdrawn
}

// Starts again from the record, with the proposals in a file that has these briefs.
fn Game.restarted(self, briefs: [Text]) -> Proceedings {
  saved = record.of(@held)
  new = saved.received_then_new(parsed(briefs))[saved.proposals.size..]
  saved.replay(agenda_for(saved.proposals)).replayed_with(new)
}

// The file is also turned upside down.
fn Game.hand_in(edit self, idea: Idea) {
  if not file(edit @clerk, idea) { return }
  var restarted = @restarted(@clerk.briefs().reversed())
  if @clerk.sheets.last()?.amends() is some(target) and not @clerk.sheets[target].is_open() {
    expect restarted.receive_new() fails Refusal { .. }
    _ = @clerk.sheets.pop()
    return
  }

  restarted.receive_new()
  @held = restarted
}

// Hands in the next reading's proposals, and calls the roll on going there.
fn Game.read_again(edit self, ideas: [Idea], is_carried: Bool) {
  var next = @clerk.next_reading()
  motion = vote_for_reading(next.reading, if is_carried { "yyynn" } else { "yynnn" })
  if @clerk.sheets.any(
    sheet => sheet.status is :postponed or (sheet.kind is not none and sheet.is_open())
  ) {
    expect @held.add(motion) fails Refusal { .. }
    return
  }

  if not is_carried { return @held.add(motion) }

  // The clerk needs an article's sheet to stand for the charter.
  if next.articles == 0 { return }
  for idea in ideas { _ = file(edit next, idea) }
  left = @working_draft()
  @held = @restarted(next.briefs())
  @held.receive_new()
  @compare()
  @held.add(motion)
  @held.receive_new()
  expect @working_draft() == left
  @clerk = next
}

// Proposals that were handed in since that step stay in the papers, unless their reading is undone.
fn Game.undo(edit self) {
  var earlier = @past.pop() else return @undo_opening()
  if earlier.reading != @clerk.reading {
    (@clerk, @held) = (earlier, @held.undone())
    @held = @restarted(@clerk.briefs())
    return
  }

  for sheet in @clerk.sheets[earlier.sheets.size..] {
    earlier.sheets.push(Sheet { ..sheet, status: :pending })
  }

  @clerk = earlier
  @held = @held.undone()
  if @held.meeting()?.has_quorum() != true { @held = @held.undone() }
  @held.receive_new()
}

// Undo goes no further back than the opening, so the meeting is opened again.
fn Game.undo_opening(edit self) {
  @held = @held.undone()
  expect @held.undone() fails Refusal { .. }
  @held.add(opening())
  @held.receive_new()
}

fn Game.play(edit self, move: Move) {
  (clerk_before, action_before) = (copy @clerk, @held.last_action())
  meeting = @held.meetings_held()
  minuted = documents.minutes(@held)
  match move {
    :adopt | :adopt_too | :consent | :reject if @held.business.question() is none => @meet_again()
    :adopt | :adopt_too | :consent => if @question() is some(index) {
      @adopt(index, move is :consent)
    }
    :reject => if @question() is some(index) {
      @held.add(vote(@clerk.sheets[index].name, "yynnn"))
      @clerk.sheets[index].status = :rejected
    }
    :walk_out => if @question() is some(index) { @walk_out(index) }
    :postpone(choice) => @postpone(choice)
    :withdraw(choice) => @withdraw(choice)
    :hand_in(idea) => @hand_in(idea)
    :adjourn => @meet_again()
    :undo => @undo()
    :read_again(ideas) => @read_again(ideas.first_items(8), true)
    :fail_to_read_again => @read_again([], false)
  }

  // What's been minuted never changes, unless it's undone in its own meeting.
  expect documents.minutes(@held).starts_with(if move is :undo { @closed } else { minuted })

  if move is not :undo
      and @held.last_action() != action_before
      and @held.meetings_held() == meeting {
    @past.push(clerk_before)
  }

  @clerk.tidy()
  @compare()
}

// Makes the moves, and then adopts whatever is left.
fn Game.settle(edit self, moves: [Move]) {
  @compare()
  for move in moves { @play(move) }
  @meet_again()
  while @question() is not none { @play(:adopt) }
  expect not @clerk.sheets[@clerk.articles..].any(sheet => sheet.is_open())
}

fn Game.adopt_charter(edit self) {
  @held.add(vote(final_id))
  expect @as_typed(documents.charter(@held.business)) == @clerk.fair_copy()
}

fn play_out(ideas: [Idea], moves: [Move]) {
  var game = Game(ideas)
  game.settle(moves)
  game.adopt_charter()
}

test "meetings go as they would for a clerk with a pencil" (ideas: [Idea], moves: [Move]) {
  play_out(ideas.first_items(14), moves)
}

fn random_idea(edit rng: random.Rng) -> Idea {
  Idea {
    target: u8(rng.below(6)),
    kind: Kind.all[rng.below(Kind.all.size)],
    first: u8(rng.below(12)),
    length: u8(rng.below(3)),
    context: u8(rng.below(4)),
    wording: u8(rng.below(6)),
  }
}

fn random_move(edit rng: random.Rng) -> Move {
  match rng.below(18) {
    0..=2 => :postpone(0)
    3 => :postpone(u8(rng.below(16)))
    4 => :withdraw(u8(rng.below(16)))
    5 => :reject
    6..=8 => :hand_in(random_idea(edit rng))
    9 => :adjourn
    10 => :undo
    11 | 12 => :walk_out
    13 | 14 => :consent
    else => :adopt
  }
}

// Generated lists are often short, so these meetings are all long, with many proposals on few
// texts.
test "crowded meetings go as they would for the clerk" (seed: u64) {
  var rng = random.new(seed)
  ideas = List.filled_by(14, _ => random_idea(edit rng))
  play_out(ideas, List.filled_by(30, _ => random_move(edit rng)))
}

test "one reading after another goes as it would for the clerk" (seed: u64) {
  var rng = random.new(seed), game = Game([])
  for _ in 0..4 {
    if rng.below(3) == 0 { game.play(:fail_to_read_again) }
    game.play(:read_again(List.filled_by(8, _ => random_idea(edit rng))))
    game.settle(List.filled_by(6, _ => random_move(edit rng)))
  }

  game.adopt_charter()
}
