// The edition of each article and proposal that a meeting has received, so that proposals.txt goes
// on being read as it was. Whatever isn't here is read by today's rules.
import ./editions { Edition, Spaces }
import ./names { Names }
import ./paper { Section }
import ./proposals { Proposal, Reading }

pub type RecordedEditions {
  by_id: Map<Text, Edition> = Map(),
  targets: Map<Reading, Names<Edition>> = Map(),     // what each reading's proposals can amend
  pub readonly all_names: Names<Edition> = Names(),  // those, and the names of new articles
}

pub fn RecordedEditions.new() -> RecordedEditions { RecordedEditions {} }

// For an article of draft.txt.
pub fn RecordedEditions.add_article(edit self, heading: Str, edition: Edition) {
  @add_target(1, paper.label(heading), edition)
}

pub fn RecordedEditions.add_proposal(edit self, proposal: Proposal) {
  @by_id[proposal.id] = proposal.edition
  @add_target(proposal.reading, proposal.id, proposal.edition)
  if proposal.request is :add(article) {
    @all_names.add(paper.label(article.heading), proposal.edition)
  }
}

fn RecordedEditions.add_target(edit self, reading: Reading, name: Str, edition: Edition) {
  @targets.get_or_insert(reading, Names()).add(name, edition)
  @all_names.add(name, edition)
}

// The id itself may read differently in each edition.
pub fn RecordedEditions.of_proposal(self, section: Section) -> Edition? {
  for edition in Edition.all {
    heading = paper.plain_spaced(section.typed_heading, edition.spaces)
    if @by_id.get(paper.label(heading)) == edition { return edition }
  }

  none
}

// A name that has kept an older spelling has to match exactly. Quotations have been recorded by
// this rule, so it can't be loosened.
pub fn RecordedEditions.of_target(self, reading: Reading, name: Str) -> Edition? {
  spaces: Spaces = if name == paper.plain_spaced(name) { :unicode } else { :ascii }
  (try @targets.get(reading)).find(name, spaces)
}
