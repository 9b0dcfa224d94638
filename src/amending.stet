// How a text reads once some set of motions is adopted. Nothing here depends on a meeting.
import ./agenda { Agenda }
import ./markup { Markup }
import ./motions { Motion, Splice }
import ./words { Word, paragraph_break }

// A word, the motion that supplied it and its position there. The draft's own words come from the
// question on the whole charter. A break that sets off a new paragraph has no position.
pub data Piece { source: Size, at: Size?, word: Word }

// Applies the adopted amendments to a proposal's words, or to an article's if `owner` is the last
// question.
pub fn amended(plan: Agenda, adopted: [Bool], owner: Size, article: Size) -> List<Piece> {
  spec marked = Markup { plan, adopted, article }
  require plan.motions[owner].amends is none or plan.motions[owner].article == article
  claim result == marked.wording(owner)
  claim if is_in_force(plan, adopted, owner) { is_adopted_wording(plan, adopted, article, result) }

  var substitute: Size? = none, splices = List<(Size, Splice)>()
  for at, motion in plan.motions {
    invariant if substitute is some(found) {
      is_adopted_amendment(plan, adopted, found, owner, article)
    }

    invariant every entry in splices {
      is_adopted_amendment(plan, adopted, entry.0, owner, article)
    }

    invariant substitute == marked.replacement_among(owner, at)
    invariant every done in 0..at { marked.change(done, owner) is not some(:remove) }
    invariant splices == splices_among(marked, owner, at)

    if not (adopted[at] and motion.amends == owner and motion.article == article) { continue }
    match motion.change {
      :remove => return []
      :substitute | :add(_) => substitute = at
      :splice(splice) => splices.push((at, splice))
      :ratify => panic("the last question amends nothing")
    }
  }

  if substitute is some(at) { return amended(plan, adopted, at, article) }
  original = if plan.motions[owner].amends is none {
    plan.articles[article].words
  } else {
    plan.motions[owner].words
  }

  var pieces = List<Piece>()
  for position in 0..original.size + 1 {
    invariant pieces == marked.up_to(owner, position)

    for done, (at, splice) in splices {
      invariant pieces
        == marked.up_to(owner, position) + put_in(marked, owner, position, splices[..done])

      prove marked.change(at, owner) == :splice(splice)
      if splice.struck.to != position { continue }
      wording = amended(plan, adopted, at, article)
      gap = Piece { source: at, at: none, word: paragraph_break }
      is_set_off = splice.layout is :inserted_paragraph and not wording.is_empty()
      if is_set_off or splice.layout is :appended_paragraph { pieces.push(gap) }
      pieces.append(wording)
      if is_set_off { pieces.push(gap) }
    }

    is_struck = splices.any(((_, splice)) => splice.struck.from <= position < splice.struck.to)
    proof splices_put_in_all(marked, owner, position, plan.motions.size)
    prove is_struck == marked.is_struck(owner, position)
    if position < original.size and not is_struck {
      pieces.push(Piece { source: owner, at: position, word: original[position] })
    }
  }

  pieces
}

// Whether adopting the rival, as it's been amended, takes away the target of this motion. An
// insertion whose words have all been struck out splits nothing.
pub fn displaces(plan: Agenda, adopted: [Bool], rival: Size, motion: Motion) -> Bool {
  claim result == is_displaced_by(plan, adopted, rival, motion)

  ours = plan.motions[rival]
  if not ours.conflicts_with(motion) { return false }
  not (ours.is_insertion() and amended(plan, adopted, rival, ours.article).is_empty())
}

pub spec fn is_displaced_by(plan: Agenda, adopted: [Bool], rival: Size, motion: Motion) -> Bool {
  opaque

  ours = plan.motions.get(rival) else return false
  has_words = Markup { plan, adopted, article: ours.article }.wording(rival).size > 0
  ours.conflicts_with(motion) and (has_words or not ours.is_insertion())
}

pub spec fn is_displaced(plan: Agenda, adopted: [Bool], motion: Motion) -> Bool {
  any rival in 0..plan.motions.size {
    adopted.get(rival) == true and is_displaced_by(plan, adopted, rival, motion)
  }
}

pub spec fn displaces_the_same(plan: Agenda, before: [Bool], after: [Bool], rival: Size) -> Bool {
  every motion in plan.motions {
    is_displaced_by(plan, before, rival, motion) == is_displaced_by(plan, after, rival, motion)
  }
}

pub proof fn displacing_is_settled(plan: Agenda, before: [Bool], after: [Bool], rival: Size) {
  require rival < plan.motions.size
  require Markup { plan, adopted: before, article: plan.motions[rival].article }.is_untouched(
    after, rival,
  )
  claim displaces_the_same(plan, before, after, rival)

  article = plan.motions[rival].article
  markup.untouched_reads_the_same(Markup { plan, adopted: before, article }, after, rival)
}

spec fn splices_among(marked: Markup, owner: Size, count: Int) -> [(Size, Splice)] {
  claim every entry in result { marked.change(entry.0, owner) == :splice(entry.1) }
  claim every at in 0..count {
    if marked.change(at, owner) is some(:splice(splice)) { result.has((at, splice)) }
  }

  if count <= 0 { return [] }
  earlier = splices_among(marked, owner, count - 1)
  some(:splice(splice)) = marked.change(count - 1, owner) else return earlier
  earlier + [(count - 1, splice)]
}

spec fn put_in(marked: Markup, owner: Size, place: Int, splices: [(Size, Splice)]) -> [Piece] {
  last = splices.last() else return []
  put_in(marked, owner, place, splices[..splices.size - 1])
    + marked.inserted_by(last.0, owner, place)
}

proof fn splices_put_in_all(marked: Markup, owner: Size, place: Int, count: Int) {
  require count <= marked.plan.motions.size
  claim put_in(marked, owner, place, splices_among(marked, owner, count))
    == marked.inserted(owner, place, count)

  if count > 0 { splices_put_in_all(marked, owner, place, count - 1) }
}

spec fn is_adopted_amendment(
  plan: Agenda,
  adopted: [Bool],
  at: Int,
  owner: Int,
  article: Int,
) -> Bool {
  motion = plan.motions.get(at) else return false
  adopted.get(at) == true and motion.amends == owner and motion.article == article
}

// Each word is from the draft of this article or from a proposal, and its motion is in force.
pub spec fn is_adopted_wording(
  plan: Agenda,
  adopted: [Bool],
  article: Int,
  pieces: [Piece],
) -> Bool {
  every piece in pieces {
    is_in_force(plan, adopted, piece.source) and is_quoted(plan, article, piece)
  }
}

spec fn is_quoted(plan: Agenda, article: Int, piece: Piece) -> Bool {
  at = piece.at else return piece.word == paragraph_break
  motion = plan.motions.get(piece.source) else return false
  if motion.amends is not none {
    return motion.article == article and motion.words.get(at) == piece.word
  }

  plan.articles.get(article) is some(drafted) and drafted.words.get(at) == piece.word
}

// The motion was adopted, and so was whatever it amends, all the way up to the charter.
spec fn is_in_force(plan: Agenda, adopted: [Bool], at: Int) -> Bool {
  decreases plan.motions.size - at

  motion = plan.motions.get(at) else return false
  adopted.get(at) == true
    and if motion.amends is some(parent) { is_in_force(plan, adopted, parent) } else { true }
}
