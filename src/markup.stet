// What it means to amend a text, for claims. The code in `amending` is proved to agree with this.
part proofs/sources, proofs/untouched

import ./agenda { Agenda }
import ./amending { Piece }
import ./motions { Change }
import ./words { Word, paragraph_break }

// An article, and which motions are adopted. In its methods, `owner` names a text: the proposal at
// that position, or the article itself if that's the last question.
pub spec data Markup { plan: Agenda, adopted: List<Bool>, article: Size }

// How the text reads with its adopted amendments, and theirs.
pub spec fn Markup.wording(self, owner: Size) -> [Piece] {
  decreases (owner, 3, 0)
  claim every piece in result { piece.source <= owner }

  if @is_removed(owner) { return [] }
  if @replacement(owner) is some(at) { return @wording(at) }
  @up_to(owner, @first_written(owner).size + 1)
}

// A place is a word, or the end of the text. Each has what's put in there, and then its own word.
pub spec fn Markup.up_to(self, owner: Size, places: Int) -> [Piece] {
  decreases (owner, 2, places)
  claim every piece in result { piece.source <= owner }

  if places <= 0 { return [] }
  place = places - 1
  @up_to(owner, place) + @inserted(owner, place, @plan.motions.size) + @kept(owner, place)
}

// What the first `count` motions put in at one place, in the order of business.
pub spec fn Markup.inserted(self, owner: Size, place: Int, count: Int) -> [Piece] {
  decreases (owner, 1, count)
  claim every piece in result { piece.source < owner }

  if count <= 0 or count > @plan.motions.size { return [] }
  @inserted(owner, place, count - 1) + @inserted_by(count - 1, owner, place)
}

pub spec fn Markup.inserted_by(self, at: Size, owner: Size, place: Int) -> [Piece] {
  decreases (owner, 0, 0)
  claim every piece in result { piece.source < owner }

  some(:splice(splice)) = @change(at, owner) else return []
  if splice.struck.to != place { return [] }
  gap = Piece { source: at, at: none, word: paragraph_break }
  match splice.layout {
    :run_on => @wording(at)
    :appended_paragraph => [gap] + @wording(at)
    :inserted_paragraph => if @wording(at).size == 0 { [] } else { [gap] + @wording(at) + [gap] }
  }
}

// The word that was first written at this place, unless it's struck.
pub spec fn Markup.kept(self, owner: Size, place: Int) -> [Piece] {
  word = @first_written(owner).get(place) else return []
  if @is_struck(owner, place) { [] } else { [Piece { source: owner, at: place, word }] }
}

pub spec fn Markup.first_written(self, owner: Size) -> [Word] {
  motion = @plan.motions.get(owner) else return []
  if motion.amends is not none { return motion.words }
  drafted = @plan.articles.get(@article) else return []
  drafted.words
}

// What this motion does to the text, if it's an adopted amendment to it.
pub spec fn Markup.change(self, at: Int, owner: Size) -> Change? {
  claim if result is not none { 0 <= at < owner < @plan.motions.size }

  motion = @plan.motions.get(at) else return none
  is_amendment = motion.amends == owner and motion.article == @article
  if is_amendment and @adopted.get(at) == true { motion.change } else { none }
}

pub spec fn Markup.is_struck(self, owner: Size, place: Int) -> Bool {
  any at in 0..@plan.motions.size {
    @change(at, owner) is some(:splice(splice)) and splice.struck.from <= place < splice.struck.to
  }
}

pub spec fn Markup.is_removed(self, owner: Size) -> Bool {
  any at in 0..@plan.motions.size { @change(at, owner) is some(:remove) }
}

// The substitute, or the motion for a new article, that supplies the whole text.
pub spec fn Markup.replacement(self, owner: Size) -> Size? {
  @replacement_among(owner, @plan.motions.size)
}

pub spec fn Markup.replacement_among(self, owner: Size, count: Int) -> Size? {
  claim if result is some(at) {
    at < owner and @change(at, owner) is some(:substitute | :add(_))
  }

  claim if result is none {
    every at in 0..count { @change(at, owner) is not some(:substitute | :add(_)) }
  }

  if count <= 0 { return none }
  if @change(count - 1, owner) is some(:substitute | :add(_)) { return count - 1 }
  @replacement_among(owner, count - 1)
}

// Nothing adopted is lost, and nothing else gets in. Pick out of a text the words that came from
// one source. They're that source's words, less the struck ones, each once and in order, if the
// source takes effect, and otherwise there are none.
pub spec fn Markup.is_faithful(self, pieces: [Piece], owner: Size) -> Bool {
  every source in 0..@plan.motions.size { words_from(pieces, source) == @due_from(source, owner) }
}

spec fn words_from(pieces: [Piece], source: Size) -> [Piece] {
  pieces.filter(piece => piece.source == source and piece.at is not none)
}

spec fn Markup.due_from(self, source: Size, owner: Size) -> [Piece] {
  if not @takes_effect(source, owner) or @is_overridden(source) { return [] }
  @unstruck(source, @first_written(source).size)
}

spec fn Markup.unstruck(self, source: Size, places: Int) -> [Piece] {
  if places <= 0 { [] } else { @unstruck(source, places - 1) + @kept(source, places - 1) }
}

// The source is the text itself, or it prevailed in a text that takes effect there.
spec fn Markup.takes_effect(self, source: Size, owner: Size) -> Bool {
  decreases @plan.motions.size - source
  claim if result { source <= owner }

  if source == owner { return true }
  motion = @plan.motions.get(source) else return false
  motion.amends is some(parent) and @prevails(source, parent) and @takes_effect(parent, owner)
}

// It's an adopted amendment to this text, and no other has removed or replaced the whole text.
spec fn Markup.prevails(self, at: Size, owner: Size) -> Bool {
  @change(at, owner) is not none and not @is_removed(owner) and (@replacement(owner) else at) == at
}

pub spec fn Markup.is_overridden(self, owner: Size) -> Bool {
  @is_removed(owner) or @replacement(owner) is not none
}

pub proof fn wording_is_faithful(marked: Markup, owner: Size) {
  claim marked.is_faithful(marked.wording(owner), owner)

  prove every source in 0..marked.plan.motions.size {
    words_from(marked.wording(owner), source) == marked.due_from(source, owner)
  } by {
    source_in_wording(marked, source, owner)
  }
}

// Whether `other` adopts the same amendments to this text, and to each adopted one in its article.
pub spec fn Markup.is_untouched(self, other: [Bool], owner: Size) -> Bool {
  every at, motion in @plan.motions {
    if motion.article == @article and motion.amends is some(parent) {
      if parent == owner or @adopted.get(parent) == true { other.get(at) == @adopted.get(at) }
    }
  }
}

pub proof fn untouched_reads_the_same(marked: Markup, other: [Bool], owner: Size) {
  require marked.is_untouched(other, owner)
  claim Markup { ..marked, adopted: other }.wording(owner) == marked.wording(owner)

  same_wording(marked, Markup { ..marked, adopted: other }, owner)
}
