// How the charter reads. It's worked out afresh from the draft and the motions that were adopted,
// and a preview is the same reading with one more motion supposed adopted.
import ./amending { Piece, amended, is_adopted_wording }
import ./business { Business, adopted_in, adoptions }
import ./markup { Markup }
import ./words { paragraph_break }

// `article` is a position in the agenda's articles.
pub data Passage { article: Size, pieces: List<Piece> }

// An article with and without a motion.
pub data Preview { if_adopted: List<Piece>, if_rejected: List<Piece> }

pub fn text(pieces: [Piece]) -> Text { words.join(pieces.map(piece => piece.word)) }

// There's no charter until the question on the whole of it is adopted.
pub fn charter(business: Business) -> List<Passage>? {
  claim (result is not none) == (business.standings[business.agenda.last()] is :adopted(_))
  claim if result is some(passages) { is_whole_text(business, passages) }
  claim if result is some(passages) {
    every passage in passages { was_adopted(business, passage) }
  }

  // No struck word is kept, and no adopted word is left out, repeated or out of order.
  claim if result is some(passages) {
    every passage in passages {
      marked_up(business, passage.article).is_faithful(passage.pieces, business.agenda.last())
    }
  }

  if business.standings[business.agenda.last()] is not :adopted(_) { return none }
  working_draft(business)
}

// The draft with the amendments adopted so far. An article that has no words is left out.
pub fn working_draft(business: Business) -> List<Passage> {
  claim is_whole_text(business, result)
  claim if business.standings[business.agenda.last()] is :adopted(_) {
    every passage in result { was_adopted(business, passage) }
  }

  adopted = adoptions(business.standings)
  var passages = List<Passage>()
  for article in 0..business.agenda.articles.size {
    invariant has_first_articles(business, passages, article)

    pieces = amended(business.agenda, adopted, business.agenda.last(), article)
    if pieces.any(piece => piece.word != paragraph_break) {
      passages.push(Passage { article, pieces })
    }
  }

  passages
}

// The words that a proposal would put in, with its own amendments so far.
pub fn new_words(business: Business, at: Size) -> Text {
  text(
    amended(business.agenda, adoptions(business.standings), at, business.agenda.motions[at].article)
  )
}

// For an amendment to a proposal, both readings suppose that the proposal is adopted in its turn.
pub fn preview(business: Business, at: Size) -> Preview {
  plan = business.agenda
  article = plan.motions[at].article
  var adopted = adoptions(business.standings)
  for above in plan.amended_proposals(at) { adopted[above] = true }
  adopted[at] = true
  if_adopted = amended(plan, adopted, plan.last(), article)
  adopted[at] = false
  Preview { if_adopted, if_rejected: amended(plan, adopted, plan.last(), article) }
}

spec fn was_adopted(business: Business, passage: Passage) -> Bool {
  adopted = adopted_in(business.standings)
  is_adopted_wording(business.agenda, adopted, passage.article, passage.pieces)
}

// How an article reads with the amendments adopted so far.
pub spec fn as_it_stands(business: Business, article: Size) -> [Piece] {
  claim marked_up(business, article).is_faithful(result, business.agenda.last()) by {
    markup.wording_is_faithful(marked_up(business, article), business.agenda.last())
  }

  marked_up(business, article).wording(business.agenda.last())
}

spec fn marked_up(business: Business, article: Size) -> Markup {
  Markup { plan: business.agenda, adopted: adopted_in(business.standings), article }
}

// The passages are just the articles that have any words, each once, in order and as it stands.
pub spec fn is_whole_text(business: Business, passages: [Passage]) -> Bool {
  has_first_articles(business, passages, business.agenda.articles.size)
}

spec fn has_first_articles(business: Business, passages: [Passage], count: Int) -> Bool {
  passages.map(passage => Int(passage.article))
      == range_list(0, count).filter(article => has_words(business, article))
    and every passage in passages { passage.pieces == as_it_stands(business, passage.article) }
}

spec fn has_words(business: Business, article: Int) -> Bool {
  0 <= article < business.agenda.articles.size
    and any piece in as_it_stands(business, article) { piece.word != paragraph_break }
}
