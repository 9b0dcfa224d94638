// Plays generated meetings against the clerk in clerk.tests, and compares them after every move.
import random
import ./agenda { Agenda, final_id }
import ./business { Standing }
import ./clerk { Clerk, Idea, Kind, Sheet, Status }
import ./documents
import ./draft
import ./fixtures { opening, proposals_text, vote }
import ./paper { Mistake }
import ./proceedings { Proceedings, Refusal }
import ./proposals { Proposal }
import ./reading
import ./record

type Move =
  | adopt
  | adopt_too
  | reject
  | walk_out
  | postpone(u8)
  | withdraw(u8)
  | hand_in(Idea)
  | adjourn
  | undo

// `past` has the clerk as it was before each move of this meeting, and `closed` has the minutes of
// the meetings before it.
data Game { clerk: Clerk, held: Proceedings, past: List<Clerk> = [], closed: Text = "" }

fn parsed(briefs: [Text]) -> List<Proposal> {
  proposals.parse(proposals_text(briefs.map(brief => brief[..])))
}

fn filed(clerk: Clerk) -> List<Text> { clerk.sheets[2..].map(sheet => sheet.brief) }

fn agenda_for(proposed: [Proposal]) -> Agenda {
  Agenda.new(draft.parse(Clerk().fair_copy()), proposed)
}

// Returns whether the idea became a proposal.
fn file(edit clerk: Clerk, idea: Idea) -> Bool {
  (sheet, is_unsound) = clerk.write_up(idea) else return false
  if is_unsound {
    proposed = parsed(filed(clerk) + [sheet.brief])
    expect agenda_for(proposed) fails Mistake { .. }
    return false
  }

  clerk.sheets.push(sheet)
  true
}

fn Game.new(ideas: [Idea]) -> Game {
  var clerk = Clerk()
  for idea in ideas { _ = file(edit clerk, idea) }
  var held = Proceedings.new(Frozen.of(agenda_for(parsed(filed(clerk)))))
  held.add(opening())
  held.receive_new()
  Game { clerk, held }
}

table status_of(standing: Standing) -> Status? {
  :unfiled      => none
  :pending      => :pending
  :postponed    => :postponed
  :adopted(_)   => :adopted
  :rejected(_)  => :rejected
  :withdrawn    => :withdrawn
  :set_aside(_) => :set_aside
}

// Compares where each proposal stands, both readings of each open one, and the working draft.
fn Game.compare(self) {
  business = @held.business
  for index in 2..@clerk.sheets.size {
    sheet = @clerk.sheets[index]
    at = business.agenda.position(sheet.name)
    expect status_of(business.standings[at]) == sheet.status
    if not sheet.is_open() { continue }
    shown = reading.preview(business, at)
    expect reading.text(shown.if_adopted) == @clerk.if_adopted(index)
    expect reading.text(shown.if_rejected) == @clerk.if_rejected(index)
  }

  expect documents.working_draft(business).cut_text("\n\n").1 == @clerk.fair_copy()
}

// The sheet of the question before the meeting, unless there's none or it's the charter.
fn Game.question(self) -> Size? {
  id = @held.business.agenda.motions[try @held.business.question()].id
  index = try @clerk.sheets.find_where(sheet => sheet.name == id)
  expect not @clerk.sheets.any(sheet => sheet.amends() == index and sheet.is_open())
  index
}

fn Game.adopt(edit self, index: Size) {
  (id, before) = (copy @clerk.sheets[index].name, copy @held.business)
  warned = before.casualties(before.agenda.position(id))
  @held.add(vote(id, "yyynn"))
  for other, was in before.standings {
    expect warned.has(other) == (was.is_open() and @held.business.standings[other] is :set_aside(_))
  }

  @clerk.pencil_in(index)
  @clerk.sheets[index].status = :adopted
}

fn Game.meet_again(edit self) {
  @held.add(:adjourned)
  (@past, @closed) = ([], documents.minutes(@held))
  @compare()
  @held.add(opening())
  for edit sheet in @clerk.sheets {
    if sheet.status is :postponed { sheet.status = :pending }
  }
}

// The roll call loses its quorum, and then everyone comes back.
fn Game.walk_out(edit self, index: Size) {
  @held.add(vote(@clerk.sheets[index].name, "yy---"))
  @held.add(:attendance(List.filled(5, true)))
}

// The choice counts on from the question that's up. An article's sheet stands for the whole
// charter.
fn Game.choose(self, choice: u8) -> (Size, Text) {
  index = ((@question() else 0) + choice) % @clerk.sheets.size
  (index, if index < 2 { final_id } else { @clerk.sheets[index].name })
}

fn Game.postpone(edit self, choice: u8) {
  (index, id) = @choose(choice)
  if @clerk.sheets[index].status is not :pending {
    expect @held.add(:postponed(id)) fails Refusal { .. }
    return
  }

  @held.add(:postponed(id))
  for other, edit sheet in @clerk.sheets {
    if other == index or max(other, index) < 2 { sheet.status = :postponed }
  }
}

fn Game.withdraw(edit self, choice: u8) {
  (index, id) = @choose(choice)
  if index < 2 or not @clerk.sheets[index].is_open() {
    expect @held.add(:withdrawn(id)) fails Refusal { .. }
    return
  }

  @held.add(:withdrawn(id))
  @clerk.sheets[index].status = :withdrawn
}

// Starts again from the record, with the new proposal in a file that's been turned upside down.
fn Game.hand_in(edit self, idea: Idea) {
  if not file(edit @clerk, idea) { return }
  saved = record.of(@held)
  var restarted =
    saved.replay(agenda_for(saved.with_new_proposals(parsed(filed(@clerk).reversed()))))
  if @clerk.sheets.last()?.amends() is some(target) and not @clerk.sheets[target].is_open() {
    expect restarted.receive_new() fails Refusal { .. }
    _ = @clerk.sheets.pop()
    return
  }

  restarted.receive_new()
  @held = restarted
}

// Proposals that were handed in since that step stay in the papers.
fn Game.undo(edit self) {
  var earlier = @past.pop() else return @undo_opening()
  for sheet in @clerk.sheets[earlier.sheets.size..] {
    earlier.sheets.push(Sheet { ..sheet, status: :pending })
  }

  @clerk = earlier
  @held = @held.undone()
  if @held.meeting()?.has_quorum() != true { @held = @held.undone() }
  @held.receive_new()
}

// Undo goes no further back than the opening, so the meeting is opened again.
fn Game.undo_opening(edit self) {
  @held = @held.undone()
  expect @held.undone() fails Refusal { .. }
  @held.add(opening())
  @held.receive_new()
}

fn Game.play(edit self, move: Move) {
  (clerk_before, action_before) = (copy @clerk, @held.last_action())
  meeting = @held.meetings_held()
  minuted = documents.minutes(@held)
  match move {
    :adopt | :adopt_too | :reject if @held.business.question() is none => @meet_again()
    :adopt | :adopt_too => if @question() is some(index) { @adopt(index) }
    :reject => if @question() is some(index) {
      @held.add(vote(@clerk.sheets[index].name, "yynnn"))
      @clerk.sheets[index].status = :rejected
    }
    :walk_out => if @question() is some(index) { @walk_out(index) }
    :postpone(choice) => @postpone(choice)
    :withdraw(choice) => @withdraw(choice)
    :hand_in(idea) => @hand_in(idea)
    :adjourn => @meet_again()
    :undo => @undo()
  }

  // What's been minuted never changes, unless it's undone in its own meeting.
  expect documents.minutes(@held).starts_with(if move is :undo { @closed } else { minuted })

  if move is not :undo
      and @held.last_action() != action_before
      and @held.meetings_held() == meeting {
    @past.push(clerk_before)
  }

  @clerk.tidy()
  @compare()
}

// Makes the moves, and then adopts whatever is left, and the charter.
fn play_out(ideas: [Idea], moves: [Move]) {
  var game = Game(ideas)
  game.compare()
  for move in moves { game.play(move) }
  game.meet_again()
  while game.question() is not none { game.play(:adopt) }

  expect not game.clerk.sheets[2..].any(sheet => sheet.is_open())
  game.held.add(vote(final_id))
  expect documents.charter(game.held.business) == game.clerk.fair_copy()
}

test "meetings go as they would for a clerk with a pencil" (ideas: [Idea], moves: [Move]) {
  play_out(ideas.first_items(14), moves)
}

fn random_idea(edit rng: random.Rng) -> Idea {
  Idea {
    target: u8(rng.below(6)),
    kind: Kind.all[rng.below(Kind.all.size)],
    first: u8(rng.below(12)),
    length: u8(rng.below(3)),
    context: u8(rng.below(4)),
    wording: u8(rng.below(6)),
  }
}

fn random_move(edit rng: random.Rng) -> Move {
  match rng.below(18) {
    0..=2 => :postpone(0)
    3 => :postpone(u8(rng.below(16)))
    4 => :withdraw(u8(rng.below(16)))
    5 => :reject
    6..=8 => :hand_in(random_idea(edit rng))
    9 => :adjourn
    10 => :undo
    11 | 12 => :walk_out
    else => :adopt
  }
}

// Generated lists are often short, so these meetings are all long, with many proposals on few
// texts.
test "crowded meetings go as they would for the clerk" (seed: u64) {
  var rng = random.new(seed)
  ideas = List.filled_by(14, _ => random_idea(edit rng))
  play_out(ideas, List.filled_by(30, _ => random_move(edit rng)))
}
