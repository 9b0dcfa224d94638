// One reading's articles, and its motions in the order of business.
import ./draft { Draft }
import ./linking
import ./motions { Motion, is_in_order }
import ./ordering
import ./proposals { Proposal, Reading }
import ./words { Word }

// The id of the question on the whole charter.
pub const final_id = "Final"

// An article that's only proposed has no words of its own, since its motion supplies them.
pub data Article { heading: Text, words: List<Word> }

// `draft` is the text as this reading began. `proposals` has those of every reading, with the
// earliest reading's first.
pub type Agenda {
  pub readonly reading: Reading,
  pub readonly draft: Draft,
  pub readonly proposals: List<Proposal>,
  pub readonly articles: List<Article>,
  pub readonly motions: List<Motion>,
} where motions.size > 0 and is_in_order(motions) and is_linked(articles, motions)
  claim @motions.last()?.id == final_id
  // No proposal can be put in any reading but its own.
  claim every motion in @motions {
    if motion.proposal is some(proposal) {
      proposal.reading == @reading and proposal.id == motion.id
    }
  }

// Each motion but the last has a target, of a kind and a size that its change can apply to.
fn is_linked(articles: [Article], motions: [Motion]) -> Bool {
  every at in 0..motions.size { fits_target(articles, motions, at) }
}

pub fn fits_target(articles: [Article], motions: [Motion], at: Size) -> Bool {
  motion = motions.get(at) else return false
  parent = motion.amends else return at == motions.size - 1 and motion.change is :ratify
  target = motions.get(parent) else return false
  article = articles.get(motion.article) else return false
  amends_draft = target.amends is none
  if not amends_draft and target.article != motion.article { return false }
  match motion.change {
    :splice(splice) =>
      splice.fits(if amends_draft { article.words.size } else { target.words.size })
    :substitute => true
    :remove => amends_draft
    :add(_) => amends_draft and every other, rival in motions {
      other == at or rival.amends != parent or rival.article != motion.article
    }
    :ratify => false
  }
}

// The position of the question on the whole charter.
pub fn Agenda.last(self) -> Size { @motions.size - 1 }

pub fn Agenda.find(self, id: Str) -> Size? { @motions.find_where(motion => motion.id == id) }

// For an id that's known to be on the agenda.
pub fn Agenda.position(self, id: Str) -> Size { @find(id) else panic("{id} is on the agenda") }

// The proposal that this motion amends, the one that that amends, and so on.
pub fn Agenda.amended_proposals(self, at: Size) -> List<Size> {
  claim every other in 0..@motions.size { result.has(other) == @is_above(other, at) }

  var chain = List<Size>(), above = at
  while @motions[above].amends is some(parent) and parent != @last() {
    invariant every other in 0..@motions.size {
      @is_above(other, at) == (chain.has(other) or @is_above(other, above))
    }

    chain.push(parent)
    above = parent
  }

  chain
}

pub spec fn Agenda.is_above(self, proposal: Int, at: Int) -> Bool {
  decreases @motions.size - at
  claim if result { at < proposal }

  motion = @motions.get(at) else return false
  motion.amends is some(parent)
    and parent != @last()
    and (parent == proposal or @is_above(proposal, parent))
}

// Of the other readings' proposals, only the ids are checked.
pub fn Agenda.new(draft: Draft, all: [Proposal], reading: Reading = 1) -> Agenda {
  claim if succeeds { result.reading == reading and result.draft == draft }

  proposals = all.filter(proposal => proposal.reading == reading)
  (articles, links) = linking.link_all(draft, proposals, all)
  order = ordering.order_of_business(links)

  var positions = List<Size?>.filled(proposals.size, none)
  for position, index in order { positions[index] = position }
  if positions.find(none) is some(stranded) {
    fail proposals[stranded].mistake("its targets go round in a circle")
  }

  var motions = List<Motion>()
  for index in order {
    proposal = proposals[index]
    motions.push(Motion {
      id: proposal.id,
      proposal,
      amends: if links[index].target is :proposal(parent) { positions[parent] } else { order.size },
      article: linking.article_of(links, index),
      change: links[index].change,
      words: words.split(proposal.request.new_text()),
    })
  }

  motions.push(Motion {
    id: final_id,
    proposal: none,
    amends: none,
    article: 0,
    change: :ratify,
    words: [],
  })

  Agenda {
    reading,
    draft,
    proposals: all.sorted_by(proposal => proposal.reading),
    articles,
    motions,
  }
}
