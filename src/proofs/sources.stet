// Why a text has each source's words just once: a source can reach it by only one amendment, and
// that's put in at only one place.
part of markup

// The amendment to this text by which the source takes effect in it.
spec fn Markup.route(self, source: Size, owner: Size) -> Size? {
  decreases @plan.motions.size - source
  claim if result is some(at) { @prevails(at, owner) }
  claim (result is not none) == (source != owner and @takes_effect(source, owner))

  motion = @plan.motions.get(source) else return none
  parent = motion.amends else return none
  if source == owner or not @prevails(source, parent) { return none }
  if parent == owner { source } else { @route(parent, owner) }
}

proof fn only_one_route(marked: Markup, source: Size, at: Size, owner: Size) {
  require marked.prevails(at, owner)
  decreases marked.plan.motions.size - source
  claim marked.takes_effect(source, at) == (marked.route(source, owner) == at)

  if marked.plan.motions.get(source) is some(motion) and motion.amends is some(parent) {
    only_one_route(marked, parent, at, owner)
  }
}

// Where this amendment's words go.
spec fn Markup.place_of(self, at: Size, owner: Size) -> Int {
  if @change(at, owner) is some(:splice(splice)) { splice.struck.to } else { -1 }
}

proof fn source_in_wording(marked: Markup, source: Size, owner: Size) {
  decreases (owner, 2, 0)
  claim words_from(marked.wording(owner), source) == marked.due_from(source, owner)

  if marked.is_removed(owner) {
    prove marked.route(source, owner) is none
    return
  }

  if marked.replacement(owner) is some(at) {
    source_in_wording(marked, source, at)
    only_one_route(marked, source, at, owner)
    return
  }

  source_up_to(marked, source, owner, marked.first_written(owner).size + 1)
  if marked.route(source, owner) is some(at) {
    prove agenda.fits_target(marked.plan.articles, marked.plan.motions, at)

    // The amendment fits its target, so its place is one of those that were visited.
    prove 0 <= marked.place_of(at, owner) <= marked.first_written(owner).size
  }
}

proof fn source_up_to(marked: Markup, source: Size, owner: Size, places: Int) {
  require not marked.is_overridden(owner)
  decreases (owner, 1, places)
  claim words_from(marked.up_to(owner, places), source)
    == if source == owner {
      marked.unstruck(owner, places)
    } else if marked.route(source, owner) is some(at) and 0 <= marked.place_of(at, owner) < places {
      marked.due_from(source, owner)
    } else {
      []
    }

  if places <= 0 { return }
  place = places - 1
  source_up_to(marked, source, owner, place)
  source_inserted(marked, source, owner, place, marked.plan.motions.size)
}

proof fn source_inserted(marked: Markup, source: Size, owner: Size, place: Int, count: Int) {
  require not marked.is_overridden(owner), place >= 0, count <= marked.plan.motions.size
  decreases (owner, 0, count)

  spec is_here =
    marked.route(source, owner) is some(at) and at < count and marked.place_of(at, owner) == place
  claim words_from(marked.inserted(owner, place, count), source)
    == if is_here { marked.due_from(source, owner) } else { [] }

  if count <= 0 { return }
  last = count - 1
  source_inserted(marked, source, owner, place, last)
  if marked.place_of(last, owner) == place {
    source_in_wording(marked, source, last)
    only_one_route(marked, source, last, owner)
  }
}
