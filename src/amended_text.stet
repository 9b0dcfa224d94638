// How the charter reads. It's worked out afresh from the draft and the motions that were adopted,
// and a preview is the same text with one more motion supposed adopted.
import ./agenda { Agenda }
import ./amending { Piece, amended, is_adopted_wording }
import ./business { Business, Standing, adopted_in, adoptions, is_vote_on }
import ./draft { Draft }
import ./editions
import ./markup { Markup }
import ./words { paragraph_break }

// `article` is a position in the agenda's articles.
pub data Passage { article: Size, pieces: List<Piece> }

// An article with and without a motion.
pub data Preview { if_adopted: List<Piece>, if_rejected: List<Piece> }

pub fn text(pieces: [Piece]) -> Text { words.join(pieces.map(piece => piece.word)) }

// There's no charter until the question on the whole of it is adopted.
pub fn charter(business: Business) -> List<Passage>? {
  claim (result is not none) == (business.standings[business.agenda.last()] is :adopted(_))
  claim if result is some(passages) { is_whole_text(business, passages) }
  claim if result is some(passages) {
    every passage in passages { was_adopted(business, passage) }
  }

  // No struck word is kept, and no adopted word is left out, repeated or out of order.
  claim if result is some(passages) {
    every passage in passages {
      marked_up(business, passage.article).is_faithful(passage.pieces, business.agenda.last())
    }
  }

  if business.standings[business.agenda.last()] is not :adopted(_) { return none }
  working_draft(business)
}

// The draft with the amendments adopted so far. An article that has no words is left out.
pub fn working_draft(business: Business) -> List<Passage> {
  claim is_whole_text(business, result)
  claim if business.standings[business.agenda.last()] is :adopted(_) {
    every passage in result { was_adopted(business, passage) }
  }

  adopted = adoptions(business.standings)
  var passages = List<Passage>()
  for article in 0..business.agenda.articles.size {
    invariant has_first_articles(business, passages, article)

    pieces = amended(business.agenda, adopted, business.agenda.last(), article)
    if pieces.any(piece => piece.word != paragraph_break) {
      passages.push(Passage { article, pieces })
    }
  }

  passages
}

// The working draft, as the draft of a further reading. It's taken as text, so that a quotation is
// looked up in just what the minutes show, however the amendments had pieced it together.
pub fn next_draft(business: Business) -> Draft {
  claim result.title == business.agenda.draft.title
  claim if working_draft(business) returns passages {
    result.articles.size == passages.size and every at, passage in passages {
      result.articles[at].heading == business.agenda.articles[passage.article].heading
        and result.articles[at].text == text(passage.pieces)
    }
  }

  plan = business.agenda
  articles = working_draft(business).map(passage => draft.Article {
    heading: plan.articles[passage.article].heading,
    text: text(passage.pieces),
  })

  Draft { title: plan.draft.title, articles, edition: editions.latest }
}

// The words that a proposal would put in, with its own amendments so far.
pub fn new_words(plan: Agenda, standings: [Standing], at: Size) -> Text {
  text(amended(plan, adoptions(standings), at, plan.motions[at].article))
}

// For an amendment to a proposal, both texts suppose that the proposal is adopted in its turn.
pub fn preview(business: Business, at: Size) -> Preview {
  claim result.if_adopted == supposing(business, at, true)
  claim result.if_rejected == supposing(business, at, false)

  plan = business.agenda
  article = plan.motions[at].article
  var adopted = adoptions(business.standings)
  chain = plan.amended_proposals(at)
  for done, above in chain {
    invariant every other, standing in business.standings {
      adopted[other] == (standing is :adopted(_) or chain[..done].has(other))
    }

    adopted[above] = true
  }

  adopted[at] = true
  prove adopted == suppositions(business, at, true)
  if_adopted = amended(plan, adopted, plan.last(), article)
  adopted[at] = false
  prove adopted == suppositions(business, at, false)
  Preview { if_adopted, if_rejected: amended(plan, adopted, plan.last(), article) }
}

// A vote on an amendment to the draft leaves its article as the preview showed for that outcome,
// and "as it stands" was true. A vote on an amendment to a proposal leaves that proposal's preview
// so.
pub proof fn we_get_what_was_shown(before: Business, after: Business, at: Size, parent: Size) {
  spec article = before.agenda.motions[at].article

  require is_vote_on(before, after, at), before.agenda.motions[at].amends == parent

  claim if preview(before, at) returns shown {
    chosen = if after.standings[at] is :adopted(_) { shown.if_adopted } else { shown.if_rejected }
    if parent == before.agenda.last() {
      as_it_stands(before, article) == shown.if_rejected and as_it_stands(after, article) == chosen
    } else {
      if preview(after, parent) returns next { next.if_adopted == chosen }
    }
  }

  supposed = suppositions(before, at, after.standings[at] is :adopted(_))
  if parent == before.agenda.last() {
    prove suppositions(before, at, false) == adopted_in(before.standings)
    prove supposed == adopted_in(after.standings)
  } else {
    prove agenda.fits_target(before.agenda.articles, before.agenda.motions, at)
    prove supposed == suppositions(after, parent, true)
  }
}

// A vote changes no article but the one that was shown, and that only if it amends the draft.
pub proof fn nothing_unseen_changes(before: Business, after: Business, at: Size, article: Size) {
  spec motion = before.agenda.motions[at]

  require is_vote_on(before, after, at)
  require motion.article != article or motion.amends != before.agenda.last()

  claim as_it_stands(after, article) == as_it_stands(before, article)

  markup.untouched_reads_the_same(
    marked_up(before, article),
    adopted_in(after.standings),
    before.agenda.last(),
  )
}

// The charter is the working draft that was shown for the last question.
pub proof fn charter_is_what_was_shown(before: Business, after: Business) {
  require is_vote_on(before, after, before.agenda.last())
  claim if charter(after) returns some(passages) {
    if working_draft(before) returns shown { passages == shown }
  }

  prove every article in 0..before.agenda.articles.size {
    as_it_stands(after, article) == as_it_stands(before, article)
  } by {
    nothing_unseen_changes(before, after, before.agenda.last(), article)
  }

  filter_same(
    range_list(0, before.agenda.articles.size),
    article => has_words(before, article),
    article => has_words(after, article),
  )
}

spec fn supposing(business: Business, at: Size, is_adopted: Bool) -> [Piece] {
  plan = business.agenda
  motion = plan.motions.get(at) else return []
  adopted = suppositions(business, at, is_adopted)
  Markup { plan, adopted, article: motion.article }.wording(plan.last())
}

spec fn suppositions(business: Business, at: Size, is_adopted: Bool) -> [Bool] {
  range_list(0, business.standings.size).map(other => {
    if other == at { return is_adopted }
    business.standings.get(other) is some(:adopted(_)) or business.agenda.is_above(other, at)
  })
}

spec fn was_adopted(business: Business, passage: Passage) -> Bool {
  adopted = adopted_in(business.standings)
  is_adopted_wording(business.agenda, adopted, passage.article, passage.pieces)
}

// How an article reads with the amendments adopted so far.
pub spec fn as_it_stands(business: Business, article: Size) -> [Piece] {
  claim marked_up(business, article).is_faithful(result, business.agenda.last()) by {
    markup.wording_is_faithful(marked_up(business, article), business.agenda.last())
  }

  marked_up(business, article).wording(business.agenda.last())
}

spec fn marked_up(business: Business, article: Size) -> Markup {
  Markup { plan: business.agenda, adopted: adopted_in(business.standings), article }
}

// The passages are just the articles that have any words, each once, in order and as it stands.
pub spec fn is_whole_text(business: Business, passages: [Passage]) -> Bool {
  has_first_articles(business, passages, business.agenda.articles.size)
}

spec fn has_first_articles(business: Business, passages: [Passage], count: Int) -> Bool {
  passages.map(passage => Int(passage.article))
      == range_list(0, count).filter(article => has_words(business, article))
    and every passage in passages { passage.pieces == as_it_stands(business, passage.article) }
}

spec fn has_words(business: Business, article: Int) -> Bool {
  0 <= article < business.agenda.articles.size
    and any piece in as_it_stands(business, article) { piece.word != paragraph_break }
}
