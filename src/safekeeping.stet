// Whether writing over the folder's files would lose a decision. These are just the judgments, and
// `folder` does the reading, the copying and the writing.
import ./documents { minutes_title, no_charter }
import ./proceedings { Proceedings }
import ./record { Record }

// Whether `held` has all of the record's steps, taken on the same papers, and so can replace it.
pub fn is_earlier_stage(found: Record, held: Proceedings) -> Bool {
  plan = held.agenda_of(1)
  ids = Set.of(found.proposals.map(proposal => proposal.id))
  found.steps.is_empty()
    or (found.steps == held.entries.first_items(found.steps.size).map(entry => entry.step)
      and found.draft == plan.draft
      and found.proposals == plan.proposals.filter(proposal => ids.has(proposal.id)))
}

// Whether a folder that has no record must once have had one. A document that's missing is none.
pub fn has_met(minutes: [u8]?, charter: [u8]?) -> Bool {
  minutes?.contains(documents.meeting_heading) == true
    or (charter is some(text) and text != no_charter.bytes)
}

pub type Document = missing | unreadable(reason: Text) | text(List<u8>)

// The documents in output/.
pub data Found { charter: Document, working_draft: Document, minutes: Document }

// The documents as this copy of the program last wrote or checked them.
pub type Known =
  | safe(Found)      // They hold nothing that isn't recorded or kept, so they can be overwritten.
  | in_doubt(Found)  // They have to be checked first, and perhaps kept.

pub fn Known.documents(self) -> read Found {
  match self {
    :safe(found) | :in_doubt(found) => found
  }
}

// Why one of them can't be read, if any can't.
pub fn Found.trouble(self) -> Text? {
  if @minutes is :unreadable(reason) { return reason }
  if @working_draft is :unreadable(reason) { return reason }
  if @charter is :unreadable(reason) { return reason }
  none
}

// Whether writing the documents again would lose anything from those that can be read.
pub fn Found.says_more_than(self, held: Proceedings) -> Bool {
  @has_other_charter(held) or @has_other_minutes(held) or @has_other_working_draft(held)
}

// The same, for just the documents that are seen to have changed.
pub fn Found.has_news_since(self, known: Known, held: Proceedings) -> Bool {
  before = known.documents()
  (has_changed(before.charter, @charter) and @has_other_charter(held))
    or (has_changed(before.minutes, @minutes) and @has_other_minutes(held))
    or (has_changed(before.working_draft, @working_draft) and @has_other_working_draft(held))
}

// One that couldn't be read before may have been there all along, so it stops no step. It's still
// in doubt, and is checked before it's overwritten.
fn has_changed(before: Document, now: Document) -> Bool {
  before is not :unreadable(_) and now != before
}

// What there is to lose, if anything.
fn Document.contents(self) -> [u8]? {
  if self is :text(text) and not text.is_empty() { text } else { none }
}

fn Found.has_other_charter(self, held: Proceedings) -> Bool {
  text = @charter.contents() else return false
  text != no_charter.bytes and text != documents.charter(held.business).bytes
}

fn Found.has_other_minutes(self, held: Proceedings) -> Bool {
  text = @minutes.contents() else return false

  // Until a meeting opens, the draft's title can change, and the minutes have nothing else.
  is_just_title = text.starts_with(minutes_title) and not text.trim().has('\n')
  if held.entries.is_empty() and is_just_title { return false }
  not documents.minutes(held).bytes.starts_with(text)
}

// The working draft may be all that's left of a vote. But until a meeting opens, the draft can be
// edited, so one that's beside its own empty minutes is taken to be from before an edit.
fn Found.has_other_working_draft(self, held: Proceedings) -> Bool {
  text = @working_draft.contents() else return false
  has_empty_minutes = text.cut_bytes("\n# ").1?.cut('\n').0 is some(title)
    and @minutes.contents() == concat([minutes_title, title, "\n"])
  if held.entries.is_empty() and has_empty_minutes { return false }
  not held.has_ever_had(business => text == documents.working_draft(business).bytes)
}
