// Why a text's wording depends only on the adopted amendments that lead to it.
part of markup

spec fn agree_on(first: Markup, second: Markup, owner: Size) -> Bool {
  identical(second, Markup { ..first, adopted: second.adopted })
    and first.is_untouched(second.adopted, owner)
}

proof fn same_changes(first: Markup, second: Markup, owner: Size) {
  require agree_on(first, second, owner)
  claim every at in 0..first.plan.motions.size {
    first.change(at, owner) == second.change(at, owner)
  }
}

proof fn same_wording(first: Markup, second: Markup, owner: Size) {
  require agree_on(first, second, owner)
  decreases (owner, 2, 0)
  claim first.wording(owner) == second.wording(owner)

  same_changes(first, second, owner)
  if first.replacement(owner) is some(at) { same_wording(first, second, at) }
  same_up_to(first, second, owner, first.first_written(owner).size + 1)
}

proof fn same_up_to(first: Markup, second: Markup, owner: Size, places: Int) {
  require agree_on(first, second, owner)
  decreases (owner, 1, places)
  claim first.up_to(owner, places) == second.up_to(owner, places)

  if places <= 0 { return }
  same_changes(first, second, owner)
  same_up_to(first, second, owner, places - 1)
  same_inserted(first, second, owner, places - 1, first.plan.motions.size)
}

proof fn same_inserted(first: Markup, second: Markup, owner: Size, place: Int, count: Int) {
  require agree_on(first, second, owner), count <= first.plan.motions.size
  decreases (owner, 0, count)
  claim first.inserted(owner, place, count) == second.inserted(owner, place, count)

  if count <= 0 { return }
  same_inserted(first, second, owner, place, count - 1)
  if first.change(count - 1, owner) is not none { same_wording(first, second, count - 1) }
}
