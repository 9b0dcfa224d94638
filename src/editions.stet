// How the papers of older folders were read, where that differs from today. What a meeting has
// received keeps its edition, so a change to any of these rules needs a new one.

// Records that name no edition are of the first.
pub table Edition | spaces: Spaces | clauses: Clauses | heading_check: HeadingCheck {
  first           | :ascii         | :hyphen_only     | :skipped
  second          | :ascii         | :any_mark        | :visible_in_wording
  third           | :unicode       | :any_mark        | :full
}

// Today's rules, for whatever no meeting has received.
pub const latest = Edition.third

// Which spaces count as plain ones in a blank line, a heading or a name.
pub type Spaces = unicode | ascii

// Which lines start a paragraph, besides those below a blank one.
pub type Clauses =
  | any_mark  // such as "- ", "2. " or "(b) "
  | hyphen_only

// Which headings are refused for being out of place.
pub type HeadingCheck =
  | full
  | visible_in_wording  // An invisible character can hide one, and so can a name that goes on.
  | skipped
