// Links each proposal of one reading to its target, and puts them all in the order of business.
import ./draft { Draft }
import ./motions { Change, Motion, Span, Splice, is_in_order }
import ./names { Names }
import ./paper { Mistake }
import ./proposals { Proposal, Reading, Rewording }
import ./words { Word, paragraph_break }

// The id of the question on the whole charter.
pub const final_id = "Final"

// An article that's only proposed has no words of its own, since its motion supplies them.
pub data Article { heading: Text, words: List<Word> }

// `draft` is the text as this reading began. `proposals` has those of every reading, with the
// earliest reading's first.
pub type Agenda {
  pub readonly reading: Reading,
  pub readonly draft: Draft,
  pub readonly proposals: List<Proposal>,
  pub readonly articles: List<Article>,
  pub readonly motions: List<Motion>,
} where motions.size > 0 and is_in_order(motions) and is_linked(articles, motions)
  claim @motions.last()?.id == final_id
  // No proposal can be put in any reading but its own.
  claim every motion in @motions {
    if motion.proposal is some(proposal) {
      proposal.reading == @reading and proposal.id == motion.id
    }
  }

// Each motion but the last has a target, of a kind and a size that its change can apply to.
fn is_linked(articles: [Article], motions: [Motion]) -> Bool {
  every at in 0..motions.size { fits_target(articles, motions, at) }
}

pub fn fits_target(articles: [Article], motions: [Motion], at: Size) -> Bool {
  motion = motions.get(at) else return false
  parent = motion.amends else return at == motions.size - 1 and motion.change is :ratify
  target = motions.get(parent) else return false
  article = articles.get(motion.article) else return false
  amends_draft = target.amends is none
  if not amends_draft and target.article != motion.article { return false }
  match motion.change {
    :splice(splice) =>
      splice.fits(if amends_draft { article.words.size } else { target.words.size })
    :substitute => true
    :remove => amends_draft
    :add(_) => amends_draft and every other, rival in motions {
      other == at or rival.amends != parent or rival.article != motion.article
    }
    :ratify => false
  }
}

// The position of the question on the whole charter.
pub fn Agenda.last(self) -> Size { @motions.size - 1 }

pub fn Agenda.find(self, id: Str) -> Size? { @motions.find_where(motion => motion.id == id) }

// For an id that's known to be on the agenda.
pub fn Agenda.position(self, id: Str) -> Size { @find(id) else panic("{id} is on the agenda") }

// The proposal that this motion amends, the one that that amends, and so on.
pub fn Agenda.amended_proposals(self, at: Size) -> List<Size> {
  claim every other in 0..@motions.size { result.has(other) == @is_above(other, at) }

  var chain = List<Size>(), above = at
  while @motions[above].amends is some(parent) and parent != @last() {
    invariant every other in 0..@motions.size {
      @is_above(other, at) == (chain.has(other) or @is_above(other, above))
    }

    chain.push(parent)
    above = parent
  }

  chain
}

pub spec fn Agenda.is_above(self, proposal: Int, at: Int) -> Bool {
  decreases @motions.size - at
  claim if result { at < proposal }

  motion = @motions.get(at) else return false
  motion.amends is some(parent)
    and parent != @last()
    and (parent == proposal or @is_above(proposal, parent))
}

// An article, by its place in the charter, or a proposal, by its place among those handed in.
type Target = article(Size) | proposal(Size)

// A proposal that has no place on the agenda yet.
data Link { target: Target, change: Change }

// Of the other readings' proposals, only the ids are checked.
pub fn Agenda.new(draft: Draft, all: [Proposal], reading: Reading = 1) -> Agenda {
  claim if succeeds { result.reading == reading and result.draft == draft }

  readings = readings_by_id(all)
  proposals = all.filter(proposal => proposal.reading == reading)
  var (articles, targets) = lay_out(draft, proposals, readings)
  links = proposals.map(proposal => link(proposal, edit targets, articles, proposals))
  order = order_of_business(links)

  var positions = List<Size?>.filled(proposals.size, none)
  for position, index in order { positions[index] = position }
  if positions.find(none) is some(stranded) {
    fail mistake(proposals[stranded], "its targets go round in a circle")
  }

  var motions = List<Motion>()
  for index in order {
    proposal = proposals[index]
    motions.push(Motion {
      id: proposal.id,
      proposal,
      amends: if links[index].target is :proposal(parent) { positions[parent] } else { order.size },
      article: article_of(links, index),
      change: links[index].change,
      words: words.split(proposal.request.new_text()),
    })
  }

  motions.push(Motion {
    id: final_id,
    proposal: none,
    amends: none,
    article: 0,
    change: :ratify,
    words: [],
  })

  Agenda {
    reading,
    draft,
    proposals: all.sorted_by(proposal => proposal.reading),
    articles,
    motions,
  }
}

// It fails if an id is used twice.
fn readings_by_id(proposals: [Proposal]) -> Names<Reading> {
  var readings = Names<Reading>()
  for proposal in proposals {
    is_used = readings.find(proposal.id, proposal.edition.spaces) is not none
    if is_used or proposal.id == final_id { fail name_in_use(proposal) }
    readings.add(proposal.id, proposal.reading)
  }

  readings
}

fn name_in_use(proposal: Proposal) -> Mistake { mistake(proposal, "that name is already in use") }

fn mistake(proposal: Proposal, message: Str) -> Mistake {
  Mistake { message: "{proposal.id}: {message}" }
}

// What labels and ids refer to.
data Targets {
  readings: Names<Reading>,           // of every reading's proposals
  named: Names<Target> = Names(),     // the draft's articles, and this reading's proposals
  added: Map<Text, Size> = Map(),     // the place of each new article, by its proposal's id
  new_labels: Names<Text> = Names(),  // of the new articles that are linked so far
}

fn Targets.why_not_found(self, name: Str) -> Text {
  other = @readings.find(name, :ascii)
    else return "no proposal, and no article of the draft, is named {name}"
  "{name} is for reading {other}, and can't be amended in any other"
}

// Returns the drafted and the proposed articles, in the order that the charter would have them.
fn lay_out(
  draft: Draft,
  proposals: [Proposal],
  take readings: Names<Reading>,
) -> (List<Article>, Targets) {
  var articles = List<Article>(), targets = Targets { readings }
  followers = followers_of(draft, proposals)
  for at, following in followers {
    if draft.articles.get(at) is some(article) {
      targets.named.add(paper.label(article.heading), :article(articles.size))
      articles.push(Article { heading: article.heading, words: words.split(article.text) })
    }

    for (id, heading) in following {
      targets.added[id] = articles.size
      articles.push(Article { heading, words: [] })
    }
  }

  for index, proposal in proposals {
    if targets.named.find(proposal.id, proposal.edition.spaces) is not none {
      fail name_in_use(proposal)
    }

    targets.named.add(proposal.id, :proposal(index))
  }

  (articles, targets)
}

// The ids and headings of the new articles that follow each of the draft's, and then of those that
// go at the end. One that names no article of the draft is left out.
fn followers_of(draft: Draft, proposals: [Proposal]) -> List<List<(Text, Text)>> {
  var drafted = Names<Size>()
  for at, article in draft.articles { drafted.add(paper.label(article.heading), at) }

  var followers = List.filled(draft.articles.size + 1, List<(Text, Text)>())
  for proposal in proposals {
    :add(article) = proposal.request else continue
    at = if article.follows is some(name) {
      drafted.find(name, proposal.edition.spaces) else continue
    } else {
      draft.articles.size
    }

    followers[at].push((proposal.id, article.heading))
  }

  followers
}

fn link(
  proposal: Proposal,
  edit targets: Targets,
  articles: [Article],
  proposals: [Proposal],
) -> Link {
  if proposal.request is :add(article) {
    label = paper.label(article.heading)
    if targets.named.find(label, proposal.edition.spaces) is some(:article(_)) {
      fail mistake(proposal, "the draft already has {label}")
    }

    place = targets.added.get(proposal.id)
      else fail mistake(proposal, "\"follows:\" has to name an article of the draft")

    // Rivals get the same label, whatever their spaces.
    common = targets.new_labels.find(label, proposal.edition.spaces) else label
    targets.new_labels.add(common, common)
    return Link { target: :article(place), change: :add(common) }
  }

  name = proposal.request.target() else panic("only a new article has no target")
  target = targets.named.find(name, proposal.edition.spaces)
    else fail mistake(proposal, targets.why_not_found(name))
  target_words = match target {
    :article(place) => articles[place].words
    :proposal(index) => {
      if proposal.request is :remove(_) { fail mistake(proposal, "only an article can be removed") }
      if proposals[index].request is :remove(_) {
        fail mistake(proposal, "{name} has no wording to amend")
      }

      words.split(proposals[index].request.new_text())
    }
  }

  end = Span { from: target_words.size, to: target_words.size }
  change: Change = match proposal.request {
    :remove(_) => :remove
    :substitute(_, _) => :substitute
    :append(_, _) => :splice(Splice { struck: end, needed: end })
    :append_paragraph(_, _) =>
      :splice(Splice { struck: end, needed: end, layout: :appended_paragraph })
    :insert_paragraph(_, after, _) => :splice(locate_paragraph(proposal, after, name, target_words))
    :reword(_, rewording) => :splice(locate(proposal, rewording, name, target_words))
    :add(_) => panic("a new article was linked above")
  }

  Link { target, change }
}

fn locate(proposal: Proposal, rewording: Rewording, name: Str, target_words: [Word]) -> Splice {
  // It strikes just the words that the mover named, between those that were quoted around them.
  claim if succeeds { is_placed_as_asked(rewording, target_words, result.struck) }

  after = words.split(rewording.after)
  strike = words.split(rewording.strike)
  before = words.split(rewording.before)
  quoted = after + strike + before
  start = match words.occurrences(target_words, quoted)[..] {
    [only] => only
    [] => fail mistake(
      proposal,
      "“{words.join(quoted)}” isn't in {name}, as {quoted_version(proposal)}",
    )
    else => fail mistake(
      proposal,
      "“{words.join(quoted)}” is in {name} more than once, so quote more with \"after:\" or \"before:\"",
    )
  }

  struck = Span { from: start + after.size, to: start + after.size + strike.size }
  if not strike.is_empty() { return Splice { struck, needed: struck } }
  needed = Span {
    from: if after.is_empty() { struck.from } else { struck.from - 1 },
    to: if before.is_empty() { struck.to } else { struck.to + 1 },
  }

  Splice { struck, needed }
}

fn quoted_version(proposal: Proposal) -> Text {
  if proposal.reading == 1 { return "that was first written" }
  "that stands at the start of reading {proposal.reading}"
}

fn locate_paragraph(proposal: Proposal, after: Text, name: Str, target_words: [Word]) -> Splice {
  // It goes just after the words that the mover quoted, strikes none and splits no paragraph.
  claim if succeeds {
    is_placed_as_asked(Rewording { after }, target_words, result.struck)
      and (result.struck.to == target_words.size
        or target_words[result.struck.to] == paragraph_break)
  }

  splice = locate(proposal, Rewording { after }, name, target_words)
  if target_words.get(splice.struck.to) is some(next) and next != paragraph_break {
    fail mistake(proposal, "“{after}” doesn't end a paragraph of {name}")
  }

  Splice { ..splice, layout: :inserted_paragraph }
}

spec fn is_placed_as_asked(rewording: Rewording, target_words: [Word], struck: Span) -> Bool {
  (after, strike) = (words.split(rewording.after), words.split(rewording.strike))
  struck.to - struck.from == strike.size
    and words.is_at(target_words, after, struck.from - after.size)
    and words.is_at(target_words, strike, struck.from)
    and words.is_at(target_words, words.split(rewording.before), struck.to)
}

fn article_of(links: [Link], index: Size) -> Size {
  match links[index].target {
    :article(place) => place
    :proposal(parent) => article_of(links, parent)
  }
}

// Goes through the charter from the top, and takes each proposal just after its own amendments. A
// proposal that doesn't lead back to an article is left out.
fn order_of_business(links: [Link]) -> List<Size> {
  var to_draft = List<Size>(), amendments = List.filled(links.size, List<Size>())
  for index in List.filled_by(links.size, at => Size(at)).sorted_by(at => precedence(links[at])) {
    match links[index].target {
      :article(_) => to_draft.push(index)
      :proposal(parent) => amendments[parent].push(index)
    }
  }

  var order = List<Size>()
  for index in to_draft { take_up(index, amendments, edit order) }
  order
}

fn take_up(index: Size, amendments: [List<Size>], edit order: List<Size>) {
  for amendment in amendments[index] { take_up(amendment, amendments, edit order) }
  order.push(index)
}

// Of the proposals with one target, those that would make others moot come first: removals, then
// substitutes, and then changes of words, in the order of the text and the widest first. New
// paragraphs are last. Ties stay in the order in which they were handed in.
fn precedence(link: Link) -> (Int, Int, Int, Int) {
  article = if link.target is :article(place) { place } else { 0 }
  match link.change {
    :remove => (article, 0, 0, 0)
    :substitute | :add(_) | :ratify => (article, 1, 0, 0)
    :splice(splice) if splice.layout is not :run_on => (article, 3, 0, 0)
    :splice(splice) => (article, 2, splice.needed.from, splice.struck.from - splice.struck.to)
  }
}
