// Why each kind of step leaves the tree sound.
part of sound

proof fn write_is_sound(was: Whole, step: Step, now: Whole) {
  require is_fair_step(was, step, now),
    step is :put(_, _, _) | :delete(_, _) | :commit(_) | :deliver(_, _)
  claim has_root(now)
  claim has_no_overlaps(now)
  claim has_sound_links(now)
  claim has_sound_entries(now)
  claim has_true_marks(now)
}

proof fn split_is_sound(was: Whole, left: PageId, right: PageId, now: Whole) {
  require is_fair_step(was, :split(left, right), now)
  claim has_root(now)
  claim has_no_overlaps(now)
  claim has_sound_links(now)
  claim has_sound_entries(now)
  claim has_true_marks(now)
}

proof fn post_is_sound(was: Whole, parent: PageId, left: PageId, right: PageId, now: Whole) {
  require is_fair_step(was, :post(parent, left, right), now)
  claim has_root(now)
  claim has_no_overlaps(now)
  claim has_sound_links(now)
  claim has_sound_entries(now)
  claim has_true_marks(now)

  limit_is_unique(was, left)
}

proof fn grow_is_sound(was: Whole, root: PageId, left: PageId, right: PageId, now: Whole) {
  require is_fair_step(was, :grow(root, left, right), now)
  claim has_root(now)
  claim has_no_overlaps(now)
  claim has_sound_links(now)
  claim has_sound_entries(now)
  claim has_true_marks(now)
}

proof fn detach_is_sound(was: Whole, parent: PageId, left: PageId, right: PageId, now: Whole) {
  require is_fair_step(was, :detach(parent, left, right), now)
  claim has_root(now)
  claim has_no_overlaps(now)
  claim has_sound_links(now)
  claim has_sound_entries(now)
  claim has_true_marks(now)
}

proof fn unlink_is_sound(was: Whole, left: PageId, right: PageId, now: Whole) {
  require is_fair_step(was, :unlink(left, right), now)
  claim has_root(now)
  claim has_no_overlaps(now)
  claim has_sound_links(now)
  claim has_sound_entries(now)
  claim has_true_marks(now)

  prove was.has(right) and left != right and was.page(right).level == was.page(left).level
  prove was.page(left).right?.limit == was.page(right).low
  prove every id: PageId {
    every key: Text {
      owner = if id == left and key >= was.page(right).low { right } else { id }
      if now.has(id) and now.page(id).spans(key) {
        was.has(owner)
          and was.page(owner).spans(key)
          and was.page(owner).level == now.page(id).level
          and was.page(owner).content(key) == now.page(id).content(key)
      }
    }
  }
}

proof fn shrink_is_sound(was: Whole, root: PageId, child: PageId, now: Whole) {
  require is_fair_step(was, :shrink(root, child), now)
  claim has_root(now)
  claim has_no_overlaps(now)
  claim has_sound_links(now)
  claim has_sound_entries(now)
  claim has_true_marks(now)

  prove was.page(root).right is none
  prove every id: PageId {
    not was.has(id) or id == root or was.page(id).level <= was.page(child).level
  }

  prove every id: PageId {
    if was.has(id) and was.page(id).right is some(link) {
      was.page(root).spans(link.limit) and was.page(root).content(link.limit) is none
    }
  }
}

proof fn free_list_stays_sound(was: Whole, step: Step, now: Whole) {
  require is_fair_step(was, step, now)
  claim has_sound_free_list(now)
}

// No other page of its level ends where this one does.
proof fn limit_is_unique(tree: Whole, id: PageId) {
  require has_no_overlaps(tree), tree.has(id)
  claim every other: PageId {
    if tree.has(other) and tree.page(other).level == tree.page(id).level and other != id {
      tree.page(other).right?.limit != tree.page(id).right?.limit
    }
  }
}
