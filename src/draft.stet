// The draft charter, and how draft.txt is read.
import ./editions { Edition, Spaces }
import ./headings
import ./paper { Mistake }

pub data Draft { title: Text, articles: List<Article>, edition: Edition = :first }
pub data Article { heading: Text, text: Text }

pub fn parse(contents: Str, edition: Edition = editions.latest) -> Draft {
  outline = paper.outline(contents)
  title = parse_title(outline.opening, edition.spaces)
  var articles = List<Article>(), labels = Set<Text>()
  for section in outline.sections {
    heading = section.heading(edition.spaces)
    label = paper.label(heading)
    headings.refuse(section.body, :article, edition.heading_check)
    text = paper.prose(section.body, edition.spaces, edition.clauses)
    if labels.has(label) {
      fail section.mistake("there's already an article named {label}")
    }

    if text.is_empty() { fail section.mistake("{label} has no text") }
    labels.add(label)
    articles.push(Article { heading, text })
  }

  if articles.is_empty() {
    fail Mistake { message: `there are no articles. Begin each like "## Article 1: Name"` }
  }

  Draft { title, articles, edition }
}

fn parse_title(opening: [paper.Line], spaces: Spaces) -> Text {
  written = opening.filter(line => not line.text.is_blank())
  first = written.first() else fail no_title()
  title = paper.plain_spaced(first.text.strip_prefix("#") else fail no_title(), spaces)
  if title.is_empty() { fail no_title() }
  if written.get(1) is some(stray) {
    fail stray.mistake(`this is outside any article. Give it a heading, like "## Preamble"`)
  }

  title
}

fn no_title() -> Mistake {
  Mistake { message: `begin with a title, like "# Our Charter"` }
}
