// Works out which article or proposal each name means, and links each proposal to its target.
import ./agenda { Article, final_id }
import ./draft { Draft }
import ./motions { Change, Span, Splice }
import ./names { Names }
import ./paper { Mistake }
import ./proposals { Proposal, Reading }
import ./quotations { locate, locate_paragraph }
import ./words

// An article, by its place in the charter, or a proposal, by its place among those handed in.
pub type Target = article(Size) | proposal(Size)

// A proposal that has no place on the agenda yet.
pub data Link { target: Target, change: Change }

// Returns one reading's articles, and a link for each of its `proposals`. `all` has every
// reading's.
pub fn link_all(
  draft: Draft,
  proposals: [Proposal],
  all: [Proposal],
) -> (List<Article>, List<Link>) {
  var (articles, targets) = lay_out(draft, proposals, readings_by_id(all))
  links = proposals.map(proposal => link(proposal, edit targets, articles, proposals))
  (articles, links)
}

// It fails if an id is used twice.
fn readings_by_id(proposals: [Proposal]) -> Names<Reading> {
  var readings = Names<Reading>()
  for proposal in proposals {
    is_used = readings.find(proposal.id, proposal.edition.spaces) is not none
    if is_used or proposal.id == final_id { fail name_in_use(proposal) }
    readings.add(proposal.id, proposal.reading)
  }

  readings
}

fn name_in_use(proposal: Proposal) -> Mistake { proposal.mistake("that name is already in use") }

// What labels and ids refer to.
data Targets {
  readings: Names<Reading>,           // of every reading's proposals
  named: Names<Target> = Names(),     // the draft's articles, and this reading's proposals
  added: Map<Text, Size> = Map(),     // the place of each new article, by its proposal's id
  new_labels: Names<Text> = Names(),  // of the new articles that are linked so far
}

fn Targets.why_not_found(self, name: Str) -> Text {
  other = @readings.find(name, :ascii)
    else return "no proposal, and no article of the draft, is named {name}"
  "{name} is for reading {other}, and can't be amended in any other"
}

// Returns the drafted and the proposed articles, in the order that the charter would have them.
fn lay_out(
  draft: Draft,
  proposals: [Proposal],
  take readings: Names<Reading>,
) -> (List<Article>, Targets) {
  var articles = List<Article>(), targets = Targets { readings }
  followers = followers_of(draft, proposals)
  for at, following in followers {
    if draft.articles.get(at) is some(article) {
      targets.named.add(paper.label(article.heading), :article(articles.size))
      articles.push(Article { heading: article.heading, words: words.split(article.text) })
    }

    for (id, heading) in following {
      targets.added[id] = articles.size
      articles.push(Article { heading, words: [] })
    }
  }

  for index, proposal in proposals {
    if targets.named.find(proposal.id, proposal.edition.spaces) is not none {
      fail name_in_use(proposal)
    }

    targets.named.add(proposal.id, :proposal(index))
  }

  (articles, targets)
}

// The ids and headings of the new articles that follow each of the draft's, and then of those that
// go at the end. One that names no article of the draft is left out.
fn followers_of(draft: Draft, proposals: [Proposal]) -> List<List<(Text, Text)>> {
  var drafted = Names<Size>()
  for at, article in draft.articles { drafted.add(paper.label(article.heading), at) }

  var followers = List.filled(draft.articles.size + 1, List<(Text, Text)>())
  for proposal in proposals {
    :add(article) = proposal.request else continue
    at = if article.follows is some(name) {
      drafted.find(name, proposal.edition.spaces) else continue
    } else {
      draft.articles.size
    }

    followers[at].push((proposal.id, article.heading))
  }

  followers
}

fn link(
  proposal: Proposal,
  edit targets: Targets,
  articles: [Article],
  proposals: [Proposal],
) -> Link {
  if proposal.request is :add(article) {
    label = paper.label(article.heading)
    if targets.named.find(label, proposal.edition.spaces) is some(:article(_)) {
      fail proposal.mistake("the draft already has {label}")
    }

    place = targets.added.get(proposal.id)
      else fail proposal.mistake("\"follows:\" has to name an article of the draft")

    // Rivals get the same label, whatever their spaces.
    common = targets.new_labels.find(label, proposal.edition.spaces) else label
    targets.new_labels.add(common, common)
    return Link { target: :article(place), change: :add(common) }
  }

  name = proposal.request.target() else panic("only a new article has no target")
  target = targets.named.find(name, proposal.edition.spaces)
    else fail proposal.mistake(targets.why_not_found(name))
  target_words = match target {
    :article(place) => articles[place].words
    :proposal(index) => {
      if proposal.request is :remove(_) { fail proposal.mistake("only an article can be removed") }
      if proposals[index].request is :remove(_) {
        fail proposal.mistake("{name} has no wording to amend")
      }

      words.split(proposals[index].request.new_text())
    }
  }

  end = Span { from: target_words.size, to: target_words.size }
  change: Change = match proposal.request {
    :remove(_) => :remove
    :substitute(_, _) => :substitute
    :append(_, _) => :splice(Splice { struck: end, needed: end })
    :append_paragraph(_, _) =>
      :splice(Splice { struck: end, needed: end, layout: :appended_paragraph })
    :insert_paragraph(_, after, _) => :splice(locate_paragraph(proposal, after, name, target_words))
    :reword(_, rewording) => :splice(locate(proposal, rewording, name, target_words))
    :add(_) => panic("a new article was linked above")
  }

  Link { target, change }
}

// For a proposal whose targets don't go round in a circle.
pub fn article_of(links: [Link], index: Size) -> Size {
  match links[index].target {
    :article(place) => place
    :proposal(parent) => article_of(links, parent)
  }
}
