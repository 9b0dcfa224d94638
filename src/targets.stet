// What it means for a motion's target to stand, for claims. It looks at the amended text, and never
// asks which motions conflict.
part proofs/in_a_row

import ./agenda { Agenda }
import ./amending { Piece, is_displaced, is_displaced_by }
import ./markup { Markup }
import ./motions { Motion, Span }

pub spec fn target_stands(plan: Agenda, adopted: [Bool], motion: Motion) -> Bool {
  owner = motion.amends else return true
  marked = Markup { plan, adopted, article: motion.article }
  match motion.change {
    :splice(splice) =>
      not marked.is_overridden(owner) and has_in_a_row(marked.wording(owner), owner, splice.needed)
    :substitute => not marked.is_overridden(owner)
    :remove => not marked.is_removed(owner)
    :add(_) => not any at, rival in plan.motions {
      adopted.get(at) == true and rival.change == motion.change
    }
    :ratify => true
  }
}

// Each of these words of the owner's is in the text, just after the one before it.
spec fn has_in_a_row(text: [Piece], owner: Size, span: Span) -> Bool {
  every word in span.from..span.to { is_in_place(text, owner, span, word) }
}

spec fn is_in_place(text: [Piece], owner: Size, span: Span, word: Int) -> Bool {
  found = find_word(text, owner, word) else return false
  word == span.from or find_word(text, owner, word - 1) == found - 1
}

spec fn find_word(text: [Piece], owner: Size, word: Int) -> Int? {
  text.find_where(piece => piece.source == owner and piece.at == word)
}

pub proof fn displaced_just_if_gone(plan: Agenda, adopted: [Bool], at: Size) {
  require at < plan.motions.size
  claim is_displaced(plan, adopted, plan.motions[at])
    == not target_stands(plan, adopted, plan.motions[at])

  marked = Markup { plan, adopted, article: plan.motions[at].article }
  if not is_displaced(plan, adopted, plan.motions[at]) { stands_unless_displaced(marked, at) }
  prove every rival in 0..plan.motions.size {
    if is_rival(marked, rival, at) { not target_stands(plan, adopted, plan.motions[at]) }
  } by {
    rival_takes_target(marked, rival, at)
  }
}
