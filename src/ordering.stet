// The order in which one reading's proposals are put.
import ./linking { Link }

// Goes through the charter from the top, and takes each proposal just after its own amendments. A
// proposal that doesn't lead back to an article is left out.
pub fn order_of_business(links: [Link]) -> List<Size> {
  var to_draft = List<Size>(), amendments = List.filled(links.size, List<Size>())
  for index in List.filled_by(links.size, at => Size(at)).sorted_by(at => precedence(links[at])) {
    match links[index].target {
      :article(_) => to_draft.push(index)
      :proposal(parent) => amendments[parent].push(index)
    }
  }

  var order = List<Size>()
  for index in to_draft { take_up(index, amendments, edit order) }
  order
}

fn take_up(index: Size, amendments: [List<Size>], edit order: List<Size>) {
  for amendment in amendments[index] { take_up(amendment, amendments, edit order) }
  order.push(index)
}

// Of the proposals with one target, those that would make others moot come first: removals, then
// substitutes, and then changes of words, in the order of the text and the widest first. New
// paragraphs are last. Ties stay in the order in which they were handed in.
fn precedence(link: Link) -> (Int, Int, Int, Int) {
  article = if link.target is :article(place) { place } else { 0 }
  match link.change {
    :remove => (article, 0, 0, 0)
    :substitute | :add(_) | :ratify => (article, 1, 0, 0)
    :splice(splice) if splice.layout is not :run_on => (article, 3, 0, 0)
    :splice(splice) => (article, 2, splice.needed.from, splice.struck.from - splice.struck.to)
  }
}
