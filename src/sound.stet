// What's true of the tree between any two steps, and which steps keep it so. Nothing here runs.
part proofs/sound

import ./page { Page, PageId }
import ./tree { Step }
import ./whole { Whole }

pub spec fn is_sound(tree: Whole) -> Bool {
  has_root(tree)
    and has_no_overlaps(tree)
    and has_sound_links(tree)
    and has_sound_entries(tree)
    and has_true_marks(tree)
    and has_sound_free_list(tree)
}

// The root is the first page of the top level.
pub spec fn has_root(tree: Whole) -> Bool {
  root = tree.page(tree.meta.root)
  tree.has(tree.meta.root)
    and root.low == ""
    and every id: PageId { not tree.has(id) or tree.page(id).level <= root.level }
}

// On each level, a key belongs in one page at most.
pub spec fn has_no_overlaps(tree: Whole) -> Bool {
  every id: PageId {
    every other: PageId {
      if tree.has(id) and tree.has(other) and tree.page(id).level == tree.page(other).level {
        id == other or not tree.page(id).spans(tree.page(other).low)
      }
    }
  }
}

// A link leads to the page that begins where this one ends.
pub spec fn has_sound_links(tree: Whole) -> Bool {
  every id: PageId {
    here = tree.page(id)
    if tree.has(id) and here.right is some(link) {
      next = tree.page(link.page)
      tree.has(link.page)
        and next.level == here.level
        and next.low == link.limit
        and (next.state == :leaving) == (here.state == :absorbing)
    }
  }
}

// Leaves hold values. A branch has a child for its lower limit, and each child begins at its key.
pub spec fn has_sound_entries(tree: Whole) -> Bool {
  every id: PageId {
    here = tree.page(id)
    if tree.has(id) {
      (here.level == 0 or here.content(here.low) is not none) and every key: Text {
        match here.content(key) {
          none => true
          some(:value(_)) => here.level == 0
          some(:child(child)) => tree.has(child)
            and tree.page(child).level == here.level - 1
            and tree.page(child).low == key
        }
      }
    }
  }
}

// A page is marked exactly when the level above has no entry for its right neighbor.
pub spec fn has_true_marks(tree: Whole) -> Bool {
  every id: PageId {
    here = tree.page(id)
    is_marked = here.state is :splitting | :absorbing
    if tree.has(id) and here.right is some(link) {
      (is_marked or here.level < tree.page(tree.meta.root).level) and every parent: PageId {
        above = tree.page(parent)
        if tree.has(parent) and above.level == here.level + 1 and above.spans(link.limit) {
          is_marked == (above.content(link.limit) is none)
        }
      }
    }
  }
}

// A free page is listed once. Its heir isn't to its right, and if that's free too, it came later.
pub spec fn has_sound_free_list(tree: Whole) -> Bool {
  free = tree.free()
  every at in 0..free.size {
    here = tree.page(free[at].page)
    free[at].page < tree.meta.page_count
      and free[at].step < tree.meta.step_count
      and here.state is :removed(heir)
      and tree.page(heir).low <= here.low
      and is_held(tree, heir, free[at].step + 1)
      and every earlier in 0..at {
        free[earlier].page != free[at].page and free[earlier].step < free[at].step
      }
  }
}

// The page is in the tree, or else it was removed at this step or later, and is still free.
pub spec fn is_held(tree: Whole, id: PageId, since: Int) -> Bool {
  tree.has(id) or any removal in tree.free() { removal.page == id and removal.step >= since }
}

// What a worker has to make sure of before it takes a step.
pub spec fn allows(tree: Whole, step: Step) -> Bool {
  match step {
    :put(leaf, key, _) | :delete(leaf, key) =>
      is_leaf_for(tree, leaf, key) and tree.meta.backlog.get(key) is none
    :commit(_) => true
    :deliver(leaf, range) => tree.has(leaf)
      and tree.page(leaf).level == 0
      and every key: Text { not range.has(key) or tree.page(leaf).spans(key) }
    :split(left, right) =>
      tree.has(left) and tree.page(left).state == :settled and not tree.has(right)
    :post(parent, left, right) => is_child(tree, parent, left)
      and tree.page(parent).state == :settled
      and tree.page(left).state == :splitting
      and tree.page(left).right?.page == right
    :grow(root, left, right) => left == tree.meta.root
      and tree.page(left).state == :splitting
      and tree.page(left).right?.page == right
      and not tree.has(root)
    :detach(parent, left, right) => are_siblings(tree, parent, left, right)
      and tree.page(parent).state == :settled
      and tree.page(left).state == :settled
      and tree.page(right).state == :settled
    :unlink(left, right) => tree.has(left)
      and tree.page(left).state == :absorbing
      and tree.page(left).right?.page == right
    :shrink(root, child) => root == tree.meta.root
      and tree.page(root).state == :settled
      and is_child(tree, root, child)
      and tree.page(child).state == :settled
      and every key: Text { key == "" or tree.page(root).content(key) is none }
  }
}

pub spec fn is_leaf_for(tree: Whole, id: PageId, key: Str) -> Bool {
  tree.has(id) and tree.page(id).level == 0 and tree.page(id).spans(key)
}

pub spec fn is_child(tree: Whole, parent: PageId, child: PageId) -> Bool {
  tree.has(parent) and tree.page(parent).content(tree.page(child).low) == :child(child)
}

// They're children of this parent, and it has none between them.
pub spec fn are_siblings(tree: Whole, parent: PageId, left: PageId, right: PageId) -> Bool {
  is_child(tree, parent, left)
    and is_child(tree, parent, right)
    and tree.page(left).low < tree.page(right).low
    and every key: Text {
      if tree.page(left).low < key < tree.page(right).low { tree.page(parent).content(key) is none }
    }
}

// A sound tree has taken a step that it allows.
pub spec fn is_fair_step(was: Whole, step: Step, now: Whole) -> Bool {
  is_sound(was) and allows(was, step) and now.follows(was, step)
}

pub proof fn stays_sound(was: Whole, step: Step, now: Whole) {
  require is_fair_step(was, step, now)
  claim is_sound(now)

  free_list_stays_sound(was, step, now)
  if step is :put(_, _, _) | :delete(_, _) | :commit(_) | :deliver(_, _) {
    write_is_sound(was, step, now)
  }

  if step is :split(left, right) { split_is_sound(was, left, right, now) }
  if step is :post(parent, left, right) { post_is_sound(was, parent, left, right, now) }
  if step is :grow(root, left, right) { grow_is_sound(was, root, left, right, now) }
  if step is :detach(parent, left, right) { detach_is_sound(was, parent, left, right, now) }
  if step is :unlink(left, right) { unlink_is_sound(was, left, right, now) }
  if step is :shrink(root, child) { shrink_is_sound(was, root, child, now) }
}

pub proof fn next_entries_are_siblings(
  tree: Whole,
  parent: PageId,
  at: Int,
  left: PageId,
  right: PageId,
) {
  spec entries = tree.page(parent).entries

  require entries.get(at)?.content == :child(left), entries.get(at + 1)?.content == :child(right)

  claim if is_sound(tree) and tree.has(parent) { are_siblings(tree, parent, left, right) }

  prove tree.page(parent).content(entries[at].key) == :child(left)
  prove tree.page(parent).content(entries[at + 1].key) == :child(right)
}
