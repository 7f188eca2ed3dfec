// Why a search that's left alone comes to an end. Nothing here runs.
import ./page { PageId }
import ./sound { is_held, is_sound }
import ./whole { Whole }

// No part of a distance is negative, so it can't go on getting shorter.
pub spec fn is_nearer(tree: Whole, to: PageId, from: PageId) -> Bool {
  opaque

  if not tree.has(from) { return tree.has(to) or age(tree, to) < age(tree, from) }

  levels_down = tree.page(from).level - tree.page(to).level
  tree.has(to)
    and (levels_down > 0 or (levels_down == 0 and pages_after(tree, to) < pages_after(tree, from)))
}

// How many steps ago a free page was removed.
pub spec fn age(tree: Whole, id: PageId) -> Int {
  claim result >= 0

  removal = tree.free().first_where(free => free.page == id) else return 0
  max(tree.meta.step_count - removal.step, 0)
}

// How many pages begin at a later key.
pub spec fn pages_after(tree: Whole, id: PageId) -> Int {
  claim result >= 0

  count_after(tree, tree.page(id).low, tree.meta.page_count)
}

spec fn count_after(tree: Whole, key: Str, pages: Size) -> Int {
  claim result >= 0

  if pages == 0 { return 0 }
  count_after(tree, key, pages - 1) + if key < tree.page(pages - 1).low { 1 } else { 0 }
}

proof fn count_falls(tree: Whole, key: Str, next: PageId, pages: Size) {
  require key < tree.page(next).low
  claim count_after(tree, tree.page(next).low, pages) + (if next < pages { 1 } else { 0 })
    <= count_after(tree, key, pages)

  if pages > 0 { count_falls(tree, key, next, pages - 1) }
}

// A search goes from a page to its heir, its right neighbor or its child.
pub spec fn is_move(tree: Whole, from: PageId, to: PageId) -> Bool {
  here = tree.page(from)
  here.state == :removed(to)
    or (tree.has(from) and here.right?.page == to)
    or sound.is_child(tree, from, to)
}

pub proof fn every_move_is_nearer(tree: Whole, from: PageId, to: PageId) {
  require is_sound(tree), is_held(tree, from, 0), is_move(tree, from, to)

  about is_nearer(tree, to, from)
  claim is_nearer(tree, to, from)

  if tree.page(from).low < tree.page(to).low {
    count_falls(tree, tree.page(from).low, to, tree.meta.page_count)
  }
}
