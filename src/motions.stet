// A motion is a question that can be put: a proposal whose quotations have been found in its
// target, or the last question, on the whole charter. Motions refer to each other by their agenda
// positions.
import ./proposals { Proposal }
import ./words { Word }

// The words from `from` up to `to` in a target, as that was first written. Positions never shift,
// so a motion can't come to mean some other words that happen to read the same.
pub data Span { from: Size, to: Size }

// The breaks around the words that are put in. An appended paragraph has one before it, even if
// it's amended down to nothing. An inserted one has one on each side, unless it has no words.
pub type Layout = run_on | appended_paragraph | inserted_paragraph

// The motion's words go in place of `struck`, which is empty for an insertion. `needed` has the
// words that must still stand: those that it strikes, or else those that it goes next to.
pub data Splice { struck: Span, needed: Span, layout: Layout = :run_on }
  where struck.from == struck.to or needed == struck

// Whether it's within a text of this many words. Only what's appended can need none of them.
pub fn Splice.fits(self, size: Size) -> Bool {
  @needed.from <= @struck.from <= @struck.to <= @needed.to <= size
    and (@needed.from == size or (@needed.from < @needed.to and @layout is not :appended_paragraph))
}

pub type Change = remove | substitute | splice(Splice) | add(label: Text) | ratify

// An amendment to the draft `amends` the last question, which alone has no proposal and amends
// nothing. `article` is a position in the agenda's articles.
pub data Motion {
  id: Text,
  proposal: Proposal?,
  amends: Size?,
  article: Size,
  change: Change,
  words: List<Word>,
}

// Every motion comes before the one that it amends.
pub fn is_in_order(motions: [Motion]) -> Bool {
  every at, motion in motions {
    if motion.amends is some(parent) { at < parent < motions.size } else { true }
  }
}

pub fn Motion.is_insertion(self) -> Bool {
  @change is :splice(splice) and splice.struck.from == splice.struck.to
}

// An empty span overlaps another only if it's strictly inside it.
fn Span.overlaps(self, other: Span) -> Bool { @from < other.to and other.from < @to }

// Whether this motion would take away the target of the other, supposing that it changes anything.
pub fn Motion.conflicts_with(self, other: Motion) -> Bool {
  if @change is :add(label) { return other.change is :add(rival) and rival == label }
  if @amends != other.amends or @article != other.article { return false }
  match @change {
    :remove => true
    :substitute => other.change is not :remove  // The article is still there to be removed.
    :splice(ours) => other.change is :splice(theirs) and ours.struck.overlaps(theirs.needed)
    :add(_) | :ratify => false
  }
}

// Whether some word is struck by both. This is for claims, and doesn't depend on `conflicts_with`.
pub spec fn strike_same_word(first: Motion, second: Motion) -> Bool {
  first.amends == second.amends
    and first.article == second.article
    and first.change is :splice(one)
    and second.change is :splice(other)
    and max(one.struck.from, other.struck.from) < min(one.struck.to, other.struck.to)
}

pub spec fn replace_same_text(first: Motion, second: Motion) -> Bool {
  first.amends == second.amends
    and first.article == second.article
    and first.change is :substitute
    and second.change is :substitute
}
