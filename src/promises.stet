// The spec's three promises and those about batches, as they apply to one step of a sound tree.
// Nothing here runs.
import ./batch { Batch, Condition, last_write }
import ./conduct { is_within }
import ./page { PageId }
import ./sound { is_fair_step, is_held, is_leaf_for, is_sound }
import ./tree { Step }
import ./whole { Whole }
import ./worker { Event, Place, Request, Worker }

// Some page of the tree has this key with this value, whether or not a search would get there.
spec fn is_in_leaf(tree: Whole, key: Str, value: Str) -> Bool {
  any id: PageId { tree.has(id) and tree.page(id).content(key) == :value(value) }
}

// The key's latest value is this one. A write in the backlog is newer than any page.
pub spec fn holds(tree: Whole, key: Str, value: Str) -> Bool {
  write = tree.meta.backlog.get(key) else return is_in_leaf(tree, key, value)
  write.value == value
}

// A put or a delete changes its own key, a batch's commit changes all of its keys, and no step
// changes any other.
pub spec fn keeps_keys(was: Whole, step: Step, now: Whole) -> Bool {
  every key: Text {
    every value: Text {
      holds(now, key, value) == match step {
        :put(_, written, latest) if key == written => value == latest
        :delete(_, deleted) if key == deleted => false
        :commit(writes) if last_write(writes, key) is some(write) => write.value == value
        else => holds(was, key, value)
      }
    }
  }
}

pub proof fn no_key_is_lost(was: Whole, step: Step, now: Whole) {
  require is_fair_step(was, step, now)
  claim keeps_keys(was, step, now)
}

// The backlog and the leaf whose range has a key speak for the whole tree.
pub proof fn one_leaf_decides(tree: Whole, leaf: PageId) {
  require is_sound(tree)
  claim every key: Text {
    every value: Text {
      if is_leaf_for(tree, leaf, key) {
        holds(tree, key, value)
          == (tree.meta.backlog.content(tree.page(leaf), key) == :value(value))
      }
    }
  }
}

pub spec fn is_true(tree: Whole, condition: Condition) -> Bool {
  every value: Text {
    holds(tree, condition.key, value) == (condition.value == value)
  }
}

// The first is true, and shows that the second is false.
pub spec fn corrects(tree: Whole, correction: Condition, condition: Condition) -> Bool {
  is_true(tree, correction)
    and correction.key == condition.key
    and correction.value != condition.value
}

// A batch commits its own writes if all its conditions are true. If not it's refused, with a
// correction for each false condition and for no other.
pub spec fn is_verdict(tree: Whole, wanted: Batch, event: Event) -> Bool {
  match event {
    :changed(:commit(writes)) => writes == wanted.writes
      and every condition in wanted.conditions { is_true(tree, condition) }
    :refused(corrections) =>
      corrections.size > 0 and are_corrections(tree, corrections, wanted.conditions)
    else => false
  }
}

pub spec fn are_corrections(
  tree: Whole,
  corrections: [Condition],
  conditions: [Condition],
) -> Bool {
  (every correction in corrections {
    any condition in conditions { corrects(tree, correction, condition) }
  })
    and every condition in conditions {
      is_true(tree, condition)
        or any correction in corrections { corrects(tree, correction, condition) }
    }
}

// No update is lost: once a batch has changed a key, one that expects what it had can't commit.
pub proof fn only_one_commits(
  was: Whole,
  first: Batch,
  now: Whole,
  second: Batch,
  shared: Condition,
) {
  require is_verdict(was, first, :changed(:commit(first.writes)))
  require keeps_keys(was, :commit(first.writes), now)
  require first.conditions.has(shared), second.conditions.has(shared)
  require last_write(first.writes, shared.key) is some(write) and write.value != shared.value
  claim not is_verdict(now, second, :changed(:commit(second.writes)))

  if shared.value is some(value) {
    prove not holds(now, shared.key, value)
  } else if last_write(first.writes, shared.key) is some(write) and write.value is some(value) {
    prove holds(now, shared.key, value)
  }
}

// A get or a scan answers with just what the tree holds, and a worker writes only what it was asked
// to.
pub spec fn is_faithful(tree: Whole, request: Request, event: Event) -> Bool {
  match event {
    :found(key, answer) => key == request.key()
      and every value: Text { holds(tree, key, value) == (answer == value) }
    :scanned(chunk) => chunk.from == request.key()
      and conduct.is_in_order(chunk)
      and every key: Text {
        every value: Text {
          chunk.rows.has((key, value))
            == (is_within(key, chunk.from, chunk.before) and holds(tree, key, value))
        }
      }
    :changed(:put(_, key, value)) => request == :put(key, value)
    :changed(:delete(_, key)) => request == :delete(key)
    :changed(:commit(_)) | :refused(_) =>
      request is :batch(wanted) and is_verdict(tree, wanted, event)
    :changed(_) => request.is_writer()
    else => true
  }
}

pub proof fn proper_is_faithful(tree: Whole, request: Request, id: PageId, event: Event) {
  require is_sound(tree), conduct.is_proper(tree, request, id, event)
  claim is_faithful(tree, request, event)

  one_leaf_decides(tree, id)
}

// This page was made by a split that's still unfinished.
pub spec fn awaits_posting(tree: Whole, id: PageId) -> Bool {
  any left: PageId {
    tree.has(left) and tree.page(left).state == :splitting and tree.page(left).right?.page == id
  }
}

// A page awaits posting from its split until it's posted, and can only be posted while it does.
pub spec fn posts_once(was: Whole, step: Step, now: Whole) -> Bool {
  every id: PageId {
    match step {
      :split(_, right) if id == right => not awaits_posting(was, id) and awaits_posting(now, id)
      :post(_, _, right) | :grow(_, _, right) if id == right =>
        awaits_posting(was, id) and not awaits_posting(now, id)
      else => awaits_posting(now, id) == awaits_posting(was, id)
    }
  }
}

pub proof fn no_split_is_forgotten_or_repeated(was: Whole, step: Step, now: Whole) {
  require is_fair_step(was, step, now)
  claim posts_once(was, step, now)
  claim if step is :post(parent, _, right) | :grow(parent, _, right) {
    sound.is_child(now, parent, right)
  }

  cases step
}

// No page has two entries in the branches, and one that awaits posting has none.
pub proof fn no_page_is_posted_twice(tree: Whole, parent: PageId, key: Text, id: PageId) {
  require is_sound(tree), tree.has(parent), tree.page(parent).content(key) == :child(id)
  claim not awaits_posting(tree, id)
  claim every other: PageId {
    every entry in tree.page(other).entries {
      if tree.has(other) and entry.content == :child(id) { other == parent and entry.key == key }
    }
  }

  prove every other: PageId {
    every entry in tree.page(other).entries { tree.page(other).content(entry.key) == entry.content }
  }
}

// The step doesn't reuse a page that was removed at `since` or later.
pub spec fn spares(was: Whole, step: Step, since: Int) -> Bool {
  every removal in was.free() { removal.step < since or step.new_page() != removal.page }
}

// A page that's held for a worker isn't reused, stays held, and still begins where it did.
pub proof fn held_page_stays(was: Whole, step: Step, now: Whole, id: PageId, since: Size) {
  require is_fair_step(was, step, now), spares(was, step, since)
  require is_held(was, id, since), since <= was.meta.step_count
  claim step.new_page() != id
  claim is_held(now, id, since)
  claim now.page(id).low == was.page(id).low
}

// So is its heir, where the worker would be sent next.
pub proof fn heir_is_held(tree: Whole, id: PageId, since: Size) {
  require is_sound(tree), is_held(tree, id, since)
  claim if tree.page(id).state is :removed(heir) {
    is_held(tree, heir, since) and tree.page(heir).low <= tree.page(id).low
  } else {
    tree.has(id)
  }
}

// Where a worker that's about to visit this page would be after following some heirs.
pub spec fn heir_after(tree: Whole, id: PageId, hops: Size) -> PageId {
  decreases hops

  if hops > 0 and tree.page(id).state is :removed(heir) {
    heir_after(tree, heir, hops - 1)
  } else {
    id
  }
}

// The worker remembers this page, or would be sent there from the one that it's about to visit.
pub spec fn could_land_on(tree: Whole, runner: Worker, id: PageId) -> Bool {
  place = runner.place else return false
  place.parent == id or any hops: Size { heir_after(tree, place.page, hops) == id }
}

proof fn every_heir_is_held(tree: Whole, id: PageId, since: Size, hops: Size) {
  require is_sound(tree), is_held(tree, id, since)
  decreases hops
  claim is_held(tree, heir_after(tree, id, hops), since)

  if hops > 0 and tree.page(id).state is :removed(heir) {
    every_heir_is_held(tree, heir, since, hops - 1)
  }
}

pub proof fn paused_worker_is_safe(was: Whole, step: Step, now: Whole, runner: Worker) {
  require is_fair_step(was, step, now), runner.is_on_course(was)
  require if runner.place is some(place) { spares(was, step, place.since) }
  claim runner.is_on_course(now)
  claim if step.new_page() is some(added) { not could_land_on(was, runner, added) }

  if runner.place is some(place) {
    held_page_stays(was, step, now, place.page, place.since)
    if place.parent is some(parent) { held_page_stays(was, step, now, parent, place.since) }
    prove every hops: Size { step.new_page() != heir_after(was, place.page, hops) } by {
      every_heir_is_held(was, place.page, place.since, hops)
    }
  }
}
