test "a draft has a title and articles" {
  expect parse("\u{feff}# Ours\n\n## Preamble\nWe, the\nfounders.\n## Article 1:  Name\nIt's X.\n")
    == Draft {
      title: "Ours",
      articles: [
        Article { heading: "Preamble", text: "We, the founders." },
        Article { heading: "Article 1: Name", text: "It's X." },
      ],
      edition: editions.latest,
    }
}

test "a mistake is reported with its line" {
  expect parse("# T\nStray words.\n## A\nx") fails Mistake { line: 2, .. }
  expect parse("# T\n## A: One\nx\n## A: Two\ny") fails Mistake { line: 4, .. }
  expect parse("# T\n## A\n\n## B\ny") fails Mistake { line: 2, message: "A has no text" }
  expect parse("# T\n## : One\nx") fails Mistake { line: 2, .. }
  expect parse("# T\n## A\nx\n### B\ny") fails Mistake { line: 4, .. }
}

test "a draft needs a title and an article" {
  expect parse(each("", "#\n## A\nx", "## A\nx", "T\n## A\nx", "# T")) fails Mistake {
    line: none,
    ..,
  }
}
