// Why comparing two motions' spans tells whether quoted words are still side by side.
part of targets

spec fn is_rival(marked: Markup, rival: Size, at: Size) -> Bool {
  motion = marked.plan.motions.get(at) else return false
  marked.adopted.get(rival) == true and is_displaced_by(marked.plan, marked.adopted, rival, motion)
}

spec fn is_in_article(marked: Markup, at: Size) -> Bool {
  at < marked.plan.motions.size and marked.plan.motions[at].article == marked.article
}

spec fn fits(marked: Markup, at: Size) -> Bool {
  agenda.fits_target(marked.plan.articles, marked.plan.motions, at)
}

spec fn count_inserted(marked: Markup, owner: Size, place: Int) -> Int {
  marked.inserted(owner, place, marked.plan.motions.size).size
}

spec fn is_undisturbed(marked: Markup, owner: Size, span: Span, word: Int) -> Bool {
  if marked.is_struck(owner, word) { return false }
  word == span.from
    or (not marked.is_struck(owner, word - 1) and count_inserted(marked, owner, word) == 0)
}

proof fn word_is_at(marked: Markup, owner: Size, word: Int, places: Int) {
  require 0 <= word < marked.first_written(owner).size

  spec found = find_word(marked.up_to(owner, places), owner, word)
  claim if word < places and not marked.is_struck(owner, word) {
    found == marked.up_to(owner, word).size + count_inserted(marked, owner, word)
  } else {
    found is none
  }

  if places > 0 { word_is_at(marked, owner, word, places - 1) }
}

proof fn in_a_row_if_undisturbed(marked: Markup, owner: Size, span: Span, word: Int) {
  require not marked.is_overridden(owner)
  require span.from <= word < span.to <= marked.first_written(owner).size
  claim is_undisturbed(marked, owner, span, word)
    == is_in_place(marked.wording(owner), owner, span, word)

  places = marked.first_written(owner).size + 1
  word_is_at(marked, owner, word, places)
  if word > span.from { word_is_at(marked, owner, word - 1, places) }
}

proof fn inserted_by_some(marked: Markup, owner: Size, place: Int, count: Int) {
  require count <= marked.plan.motions.size
  claim (marked.inserted(owner, place, count).size == 0)
    == every at in 0..count { marked.inserted_by(at, owner, place).size == 0 }

  if count > 0 { inserted_by_some(marked, owner, place, count - 1) }
}

proof fn rival_takes_target(marked: Markup, rival: Size, at: Size) {
  require is_in_article(marked, at), rival < marked.plan.motions.size, is_rival(marked, rival, at)
  claim not target_stands(marked.plan, marked.adopted, marked.plan.motions[at])

  motion = marked.plan.motions[at]
  prove fits(marked, at), fits(marked, rival)
  if motion.amends is some(owner)
      and motion.change is :splice(ours)
      and marked.plan.motions[rival].change is :splice(theirs)
      and not marked.is_overridden(owner) {
    word = max(ours.needed.from, theirs.struck.from)
    inserted_by_some(marked, owner, word, marked.plan.motions.size)

    // The rival struck this word, or put something in just before it.
    prove not is_undisturbed(marked, owner, ours.needed, word)
    in_a_row_if_undisturbed(marked, owner, ours.needed, word)
  }
}

proof fn stands_unless_displaced(marked: Markup, at: Size) {
  require is_in_article(marked, at)
  require not is_displaced(marked.plan, marked.adopted, marked.plan.motions[at])
  claim target_stands(marked.plan, marked.adopted, marked.plan.motions[at])

  motion = marked.plan.motions[at]
  prove fits(marked, at)

  if motion.amends is some(owner) and motion.change is not :add(_) {
    prove every rival in 0..marked.plan.motions.size {
      marked.change(rival, owner) is not some(:add(_) | :remove)
    }

    if motion.change is :splice(ours) {
      prove every word in ours.needed.from..ours.needed.to {
        is_in_place(marked.wording(owner), owner, ours.needed, word)
      } by {
        prove every rival in 0..marked.plan.motions.size {
          word == ours.needed.from or marked.inserted_by(rival, owner, word).size == 0
        }

        inserted_by_some(marked, owner, word, marked.plan.motions.size)
        in_a_row_if_undisturbed(marked, owner, ours.needed, word)
      }
    }
  }
}
