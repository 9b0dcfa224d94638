// Plays generated meetings against the clerk in clerk.tests, and compares them after every move.
import random
import ./agenda { Agenda, final_id }
import ./business { Standing }
import ./clerk { Clerk, Idea, Kind, Status }
import ./documents
import ./draft
import ./fixtures { opening, proposals_text, vote }
import ./paper { Mistake }
import ./proceedings { Proceedings }
import ./proposals { Proposal }
import ./reading

type Move = adopt | adopt_too | reject | postpone | withdraw

data Game { clerk: Clerk, held: Proceedings }

fn parsed(briefs: [Text]) -> List<Proposal> {
  proposals.parse(proposals_text(briefs.map(brief => brief[..])))
}

fn filed(clerk: Clerk) -> List<Text> { clerk.sheets[2..].map(sheet => sheet.brief) }

fn agenda_for(proposed: [Proposal]) -> Agenda {
  Agenda.new(draft.parse(Clerk().fair_copy()), proposed)
}

// Returns whether the idea became a proposal.
fn file(edit clerk: Clerk, idea: Idea) -> Bool {
  (sheet, is_unsound) = clerk.write_up(idea) else return false
  if is_unsound {
    proposed = parsed(filed(clerk) + [sheet.brief])
    expect agenda_for(proposed) fails Mistake { .. }
    return false
  }

  clerk.sheets.push(sheet)
  true
}

fn Game.new(ideas: [Idea]) -> Game {
  var clerk = Clerk()
  for idea in ideas { _ = file(edit clerk, idea) }
  var held = Proceedings.new(Frozen.of(agenda_for(parsed(filed(clerk)))))
  held.add(opening())
  held.receive_new()
  Game { clerk, held }
}

table status_of(standing: Standing) -> Status? {
  :unfiled      => none
  :pending      => :pending
  :postponed    => :postponed
  :adopted(_)   => :adopted
  :rejected(_)  => :rejected
  :withdrawn    => :withdrawn
  :set_aside(_) => :set_aside
}

// Compares where each proposal stands, both readings of each open one, and the working draft.
fn Game.compare(self) {
  business = @held.business
  for index in 2..@clerk.sheets.size {
    sheet = @clerk.sheets[index]
    at = business.agenda.position(sheet.name)
    expect status_of(business.standings[at]) == sheet.status
    if not sheet.is_open() { continue }
    shown = reading.preview(business, at)
    expect reading.text(shown.if_adopted) == @clerk.if_adopted(index)
    expect reading.text(shown.if_rejected) == @clerk.if_rejected(index)
  }

  expect documents.working_draft(business).cut_text("\n\n").1 == @clerk.fair_copy()
}

// The sheet of the question before the meeting, unless there's none or it's the charter.
fn Game.question(self) -> Size? {
  id = @held.business.agenda.motions[try @held.business.question()].id
  index = try @clerk.sheets.find_where(sheet => sheet.name == id)
  expect not @clerk.sheets.any(sheet => sheet.amends() == index and sheet.is_open())
  index
}

fn Game.adopt(edit self, index: Size) {
  (id, before) = (copy @clerk.sheets[index].name, copy @held.business)
  warned = before.casualties(before.agenda.position(id))
  @held.add(vote(id, "yyynn"))
  for other, was in before.standings {
    expect warned.has(other) == (was.is_open() and @held.business.standings[other] is :set_aside(_))
  }

  @clerk.pencil_in(index)
  @clerk.sheets[index].status = :adopted
}

fn Game.meet_again(edit self) {
  @held.add(:adjourned)
  @compare()
  @held.add(opening())
  for edit sheet in @clerk.sheets {
    if sheet.status is :postponed { sheet.status = :pending }
  }
}

fn Game.play(edit self, move: Move) {
  if @held.business.question() is none { @meet_again() }
  index = @question() else return
  id = copy @clerk.sheets[index].name
  match move {
    :adopt | :adopt_too => @adopt(index)
    :reject => {
      @held.add(vote(id, "yynnn"))
      @clerk.sheets[index].status = :rejected
    }
    :postpone => {
      @held.add(:postponed(id))
      @clerk.sheets[index].status = :postponed
    }
    :withdraw => {
      @held.add(:withdrawn(id))
      @clerk.sheets[index].status = :withdrawn
    }
  }

  @clerk.tidy()
  @compare()
}

// Makes the moves, and then adopts whatever is left, and the charter.
fn play_out(ideas: [Idea], moves: [Move]) {
  var game = Game(ideas)
  game.compare()
  for move in moves { game.play(move) }
  game.meet_again()
  while game.question() is not none { game.play(:adopt) }

  expect not game.clerk.sheets[2..].any(sheet => sheet.is_open())
  game.held.add(vote(final_id))
  expect documents.charter(game.held.business) == game.clerk.fair_copy()
}

test "meetings go as they would for a clerk with a pencil" (ideas: [Idea], moves: [Move]) {
  play_out(ideas.first_items(14), moves)
}

fn random_idea(edit rng: random.Rng) -> Idea {
  Idea {
    target: u8(rng.below(6)),
    kind: Kind.all[rng.below(Kind.all.size)],
    first: u8(rng.below(12)),
    length: u8(rng.below(3)),
    context: u8(rng.below(4)),
    wording: u8(rng.below(6)),
  }
}

fn random_move(edit rng: random.Rng) -> Move {
  match rng.below(8) {
    0..=2 => :postpone
    3 => :withdraw
    4 => :reject
    else => :adopt
  }
}

// Generated lists are often short, so these meetings are all long, with many proposals on few
// texts.
test "crowded meetings go as they would for the clerk" {
  var rng = random.new(each(0..200))
  ideas = List.filled_by(14, _ => random_idea(edit rng))
  play_out(ideas, List.filled_by(20, _ => random_move(edit rng)))
}
