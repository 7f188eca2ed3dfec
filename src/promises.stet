// The spec's three promises, as they apply to one step of a sound tree. Nothing here runs.
import ./page { PageId }
import ./sound { is_fair_step, is_held, is_leaf_for, is_sound }
import ./tree { Step }
import ./whole { Whole }

// Some page of the tree has this key with this value, whether or not a search would get there.
pub spec fn holds(tree: Whole, key: Str, value: Str) -> Bool {
  any id: PageId { tree.has(id) and tree.page(id).content(key) == :value(value) }
}

// A put or a delete changes its own key, and no step changes any other.
pub spec fn keeps_keys(was: Whole, step: Step, now: Whole) -> Bool {
  every key: Text {
    every value: Text {
      holds(now, key, value) == match step {
        :put(_, written, latest) if key == written => value == latest
        :delete(_, deleted) if key == deleted => false
        else => holds(was, key, value)
      }
    }
  }
}

pub proof fn no_key_is_lost(was: Whole, step: Step, now: Whole) {
  require is_fair_step(was, step, now)
  claim keeps_keys(was, step, now)

  cases step
}

// The leaf whose range has a key speaks for the whole tree.
pub proof fn one_leaf_decides(tree: Whole, leaf: PageId) {
  require is_sound(tree)
  claim every key: Text {
    every value: Text {
      if is_leaf_for(tree, leaf, key) {
        holds(tree, key, value) == (tree.page(leaf).content(key) == :value(value))
      }
    }
  }
}

// This page was made by a split that's still unfinished.
pub spec fn awaits_posting(tree: Whole, id: PageId) -> Bool {
  any left: PageId {
    tree.has(left) and tree.page(left).state == :splitting and tree.page(left).right?.page == id
  }
}

// A page awaits posting from its split until it's posted, and can only be posted while it does.
pub spec fn posts_once(was: Whole, step: Step, now: Whole) -> Bool {
  every id: PageId {
    match step {
      :split(_, right) if id == right => not awaits_posting(was, id) and awaits_posting(now, id)
      :post(_, _, right) | :grow(_, _, right) if id == right =>
        awaits_posting(was, id) and not awaits_posting(now, id)
      else => awaits_posting(now, id) == awaits_posting(was, id)
    }
  }
}

pub proof fn no_split_is_forgotten_or_repeated(was: Whole, step: Step, now: Whole) {
  require is_fair_step(was, step, now)
  claim posts_once(was, step, now)
  claim if step is :post(parent, _, right) | :grow(parent, _, right) {
    sound.is_child(now, parent, right)
  }

  cases step
}

// No page has two entries in the branches, and one that awaits posting has none.
pub proof fn no_page_is_posted_twice(tree: Whole, parent: PageId, key: Text, id: PageId) {
  require is_sound(tree), tree.has(parent), tree.page(parent).content(key) == :child(id)
  claim not awaits_posting(tree, id)
  claim every other: PageId {
    every entry in tree.page(other).entries {
      if tree.has(other) and entry.content == :child(id) { other == parent and entry.key == key }
    }
  }

  prove every other: PageId {
    every entry in tree.page(other).entries { tree.page(other).content(entry.key) == entry.content }
  }
}

// The step doesn't reuse a page that was removed at `since` or later.
pub spec fn spares(was: Whole, step: Step, since: Int) -> Bool {
  every removal in was.free() { removal.step < since or step.new_page() != removal.page }
}

// A page that's held for a worker isn't reused, stays held, and still begins where it did.
pub proof fn held_page_stays(was: Whole, step: Step, now: Whole, id: PageId, since: Size) {
  require is_fair_step(was, step, now), spares(was, step, since)
  require is_held(was, id, since), since <= was.meta.step_count
  claim step.new_page() != id
  claim is_held(now, id, since)
  claim now.page(id).low == was.page(id).low
}

// So is its heir, where the worker would be sent next.
pub proof fn heir_is_held(tree: Whole, id: PageId, since: Size) {
  require is_sound(tree), is_held(tree, id, since)
  claim if tree.page(id).state is :removed(heir) {
    is_held(tree, heir, since) and tree.page(heir).low <= tree.page(id).low
  } else {
    tree.has(id)
  }
}
