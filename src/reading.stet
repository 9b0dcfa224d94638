// How the charter reads. It's worked out afresh from the draft and the motions that were adopted,
// and a preview is the same reading with one more motion supposed adopted.
import ./amending { Piece, amended, is_adopted_wording }
import ./business { Business }
import ./words { paragraph_break }

// `article` is a position in the agenda's articles.
pub data Passage { article: Size, pieces: List<Piece> }

// An article with and without a motion.
pub data Preview { if_adopted: List<Piece>, if_rejected: List<Piece> }

pub fn text(pieces: [Piece]) -> Text { words.join(pieces.map(piece => piece.word)) }

// There's no charter until the question on the whole of it is adopted.
pub fn charter(business: Business) -> List<Passage>? {
  claim (result is not none) == (business.standings[business.agenda.last()] is :adopted(_))
  claim if result is some(passages) {
    every passage in passages {
      is_adopted_wording(business.agenda, adoptions(business), passage.article, passage.pieces)
    }
  }

  if business.standings[business.agenda.last()] is not :adopted(_) { return none }
  working_draft(business)
}

// The draft with the amendments adopted so far. An article that has no words is left out.
pub fn working_draft(business: Business) -> List<Passage> {
  claim if business.standings[business.agenda.last()] is :adopted(_) {
    every passage in result {
      is_adopted_wording(business.agenda, adoptions(business), passage.article, passage.pieces)
    }
  }

  adopted = adoptions(business)
  var passages = List<Passage>()
  for article in 0..business.agenda.articles.size {
    pieces = amended(business.agenda, adopted, business.agenda.last(), article)
    if pieces.any(piece => piece.word != paragraph_break) {
      passages.push(Passage { article, pieces })
    }
  }

  passages
}

// The words that a proposal would put in, with its own amendments so far.
pub fn new_words(business: Business, at: Size) -> Text {
  text(amended(business.agenda, adoptions(business), at, business.agenda.motions[at].article))
}

// For an amendment to a proposal, both readings suppose that the proposal is adopted in its turn.
pub fn preview(business: Business, at: Size) -> Preview {
  plan = business.agenda
  article = plan.motions[at].article
  var adopted = adoptions(business)
  for above in plan.amended_proposals(at) { adopted[above] = true }
  adopted[at] = true
  if_adopted = amended(plan, adopted, plan.last(), article)
  adopted[at] = false
  Preview { if_adopted, if_rejected: amended(plan, adopted, plan.last(), article) }
}

fn adoptions(business: Business) -> List<Bool> {
  claim result.size == business.standings.size
  claim every at, standing in business.standings { result[at] == (standing is :adopted(_)) }

  business.standings.map(standing => standing is :adopted(_))
}
