// What's saved between runs: the steps taken, and a copy of the papers that they were taken on.
import json { Json }
import ./agenda { Agenda }
import ./draft { Draft }
import ./editions { Edition }
import ./paper { Mistake }
import ./proceedings { Proceedings, Step }
import ./proposals { Proposal }
import ./recorded_editions { RecordedEditions }

// `draft` is that of reading 1, and `proposals` has just those that a meeting has received.
pub data Record { draft: Draft, proposals: List<Proposal>, steps: List<Step> }

pub Record is Json { is_saved = true }

pub fn of(held: Proceedings) -> Record {
  claim result.steps == held.entries.map(entry => entry.step)

  plan = held.agenda_of(1)
  var received = Set<Text>()
  for entry in held.entries {
    if entry.step is :received(ids) { received.extend(ids) }
  }

  Record {
    draft: plan.draft,
    proposals: plan.proposals.filter(proposal => received.has(proposal.id)),
    steps: held.steps(),
  }
}

// Once a meeting has opened on the draft, it's always read in the same way.
pub fn Record.draft_edition(self) -> Edition {
  if @steps.is_empty() { editions.latest } else { @draft.edition }
}

pub fn Record.editions(self) -> RecordedEditions {
  var recorded = RecordedEditions()
  for proposal in @proposals { recorded.add_proposal(proposal) }
  if @steps.is_empty() { return recorded }
  for article in @draft.articles { recorded.add_article(article.heading, @draft.edition) }
  recorded
}

// The draft is fixed once a meeting has opened on it.
pub fn Record.check_draft(self, current: Draft) {
  claim succeeds == (@steps.is_empty() or current == @draft)

  if @steps.is_empty() or current == @draft { return }
  changed = @draft.articles.first_where(article => not current.articles.has(article))
  what = if changed is some(article) { paper.label(article.heading) } else { "the draft" }
  fail Mistake {
    message: "{what} has changed since the first meeting opened. Put it back, and propose an amendment",
  }
}

// Returns the proposals that were received, in their first order, and then the new ones. That order
// breaks ties on the agenda, so moving a proposal within the file mustn't change it.
pub fn Record.received_then_new(self, current: [Proposal]) -> List<Proposal> {
  claim if succeeds { @proposals.is_prefix_of(result) }

  var unmatched = copy current
  for received in @proposals {
    at = unmatched.find(received) else fail Mistake {
      message: "{received.id} has been changed or deleted since a meeting received it. Put it back, and withdraw or amend it",
    }

    _ = unmatched.remove(at)
  }

  @proposals + unmatched
}

pub fn Record.replay(self, take plan: Agenda) -> Proceedings {
  // No step is skipped, even one that's refused.
  claim if succeeds { result.entries.map(entry => entry.step) == @steps }

  proceedings.replay(Frozen.of(plan), @steps) catch refused {
    fail Mistake { message: "step {refused.at + 1} is out of order. {refused.message}" }
  }
}
