// The folder of three members, A, B and C, who need a quorum of 2.
import ../../fixtures { proposals_text }
import ../../main { on_machine }
import ./files { lay_out }

const rules = """
  members: A, B, C
  quorum: at least 2
  amendments: more than 1/2
  charter: at least 3/4
  abstentions: ignored
  """

pub const two_years = "Members serve two years."
pub const one_year = "## A1: T\namends: Article 1\nstrike: two years\ninsert: one year\n"

// A misprint that reading 1 adopts, and its correction in reading 2.
pub const misprint = "A1; amends: Article 1; substitute: Members serve tree years."
pub const correction = "B1; reading: 2; amends: Article 1; strike: tree; insert: three"
pub const misprint_and_correction = proposals_text([misprint, correction])

// `article` is the text of Article 1.
pub fn lay_out_three_members(article: Str = two_years, proposals: Str = one_year) {
  drafted = "# T\n## Article 1\n{article}\n"
  lay_out([("draft.txt", drafted), ("proposals.txt", proposals), ("rules.txt", rules)])
}

// Runs a scene on a machine that has that folder.
pub fn with_three_members(article: Str = two_years, proposals: Str = one_year, scene: fn()) {
  on_machine([], () => {
    lay_out_three_members(article, proposals)
    scene()
  })
}
