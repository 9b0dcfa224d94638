// Papers that the tests share.
import ./agenda { Agenda }
import ./draft
import ./proposals

pub const short_draft = """
  # Ours
  ## One: Terms
  Officers serve for two years, and officers meet in private.
  ## Two: Dues
  Dues are ten coins.
  """

// Each line of `brief` is a proposal, such as "A; amends: One; strike: two".
pub fn proposals_text(brief: [Str]) -> Text {
  brief
    .map(
      line => "## {line.cut(';').0}: Title\n{(line.cut_text("; ").1 else "").replace("; ", "\n")}\n"
    )
    .join("")
}

pub fn agenda_of(brief: [Str]) -> Agenda {
  Agenda.new(draft.parse(short_draft), proposals.parse(proposals_text(brief)))
}
