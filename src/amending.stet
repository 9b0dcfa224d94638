// How a text reads once some set of motions is adopted. Nothing here depends on a meeting.
import ./agenda { Agenda }
import ./motions { Splice }
import ./words { Word, paragraph_break }

// A word, the motion that supplied it and its position there. The draft's own words come from the
// question on the whole charter. A break that opens an appended paragraph has no position.
pub data Piece { source: Size, at: Size?, word: Word }

// Applies the adopted amendments to a proposal's words, or to an article's if `owner` is the last
// question.
pub fn amended(plan: Agenda, adopted: [Bool], owner: Size, article: Size) -> List<Piece> {
  require plan.motions[owner].amends is none or plan.motions[owner].article == article
  claim if is_in_force(plan, adopted, owner) { is_adopted_wording(plan, adopted, article, result) }

  var substitute: Size? = none, splices = List<(Size, Splice)>()
  for at, motion in plan.motions {
    invariant if substitute is some(found) {
      is_adopted_amendment(plan, adopted, found, owner, article)
    }

    invariant every entry in splices {
      is_adopted_amendment(plan, adopted, entry.0, owner, article)
    }

    if not (adopted[at] and motion.amends == owner and motion.article == article) { continue }
    match motion.change {
      :remove => return []
      :substitute | :add(_) => substitute = at
      :splice(splice) => splices.push((at, splice))
      :ratify => panic("the last question amends nothing")
    }
  }

  if substitute is some(at) { return amended(plan, adopted, at, article) }
  original = if plan.motions[owner].amends is none {
    plan.articles[article].words
  } else {
    plan.motions[owner].words
  }

  var pieces = List<Piece>()
  for position in 0..original.size + 1 {
    for (at, splice) in splices {
      if splice.struck.to != position { continue }
      if splice.opens_paragraph {
        pieces.push(Piece { source: at, at: none, word: paragraph_break })
      }

      pieces.append(amended(plan, adopted, at, article))
    }

    is_struck = splices.any(((_, splice)) => splice.struck.from <= position < splice.struck.to)
    if position < original.size and not is_struck {
      pieces.push(Piece { source: owner, at: position, word: original[position] })
    }
  }

  pieces
}

spec fn is_adopted_amendment(
  plan: Agenda,
  adopted: [Bool],
  at: Int,
  owner: Int,
  article: Int,
) -> Bool {
  motion = plan.motions.get(at) else return false
  adopted.get(at) == true and motion.amends == owner and motion.article == article
}

// Each word is from the draft of this article or from a proposal, and its motion is in force.
pub spec fn is_adopted_wording(
  plan: Agenda,
  adopted: [Bool],
  article: Int,
  pieces: [Piece],
) -> Bool {
  every piece in pieces {
    is_in_force(plan, adopted, piece.source) and is_quoted(plan, article, piece)
  }
}

spec fn is_quoted(plan: Agenda, article: Int, piece: Piece) -> Bool {
  at = piece.at else return piece.word == paragraph_break
  motion = plan.motions.get(piece.source) else return false
  if motion.amends is not none {
    return motion.article == article and motion.words.get(at) == piece.word
  }

  plan.articles.get(article) is some(drafted) and drafted.words.get(at) == piece.word
}

// The motion was adopted, and so was whatever it amends, all the way up to the charter.
spec fn is_in_force(plan: Agenda, adopted: [Bool], at: Int) -> Bool {
  decreases plan.motions.size - at

  motion = plan.motions.get(at) else return false
  adopted.get(at) == true
    and if motion.amends is some(parent) { is_in_force(plan, adopted, parent) } else { true }
}
