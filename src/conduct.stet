// What a worker may do and answer in one step, given the tree as it is then. Nothing here runs.
import ./backlog { Backlog }
import ./page { Page, PageId }
import ./promises
import ./sound { allows, is_held, is_leaf_for }
import ./whole { Whole }
import ./worker { Chunk, Event, Place, Request, Worker }

// The pages that it remembers are held for it, and it isn't to the right of its key.
pub spec fn is_on_course(tree: Whole, place: Place, key: Str) -> Bool {
  place.since <= tree.meta.step_count
    and is_held(tree, place.page, place.since)
    and (if place.parent is some(parent) { is_held(tree, parent, place.since) } else { true })
    and tree.page(place.page).low <= key
}

// A worker with this request may do this at this page.
pub spec fn is_proper(tree: Whole, request: Request, id: PageId, event: Event) -> Bool {
  here = tree.page(id)
  key = request.key()
  match event {
    :forwarded(_, to) => here.state == :removed(to)
    :went_right(_, to) =>
      tree.has(id) and here.right is some(link) and link.page == to and link.limit <= key
    :went_down(from, to) => from == id and sound.is_child(tree, id, to) and tree.page(to).low <= key
    :found(sought, value) => is_leaf_for(tree, id, key)
      and (request == :get(sought) or (request == :delete(sought) and value is none))
      and (if value is some(text) {
        tree.meta.backlog.content(here, key) == :value(text)
      } else {
        tree.meta.backlog.content(here, key) is none
      })
    :scanned(chunk) => is_leaf_for(tree, id, key)
      and request is :scan(from, before)
      and is_chunk_of(here, tree.meta.backlog, from, before, chunk)
    :changed(:put(leaf, written, value)) =>
      request == :put(written, value) and allows(tree, :put(leaf, written, value))
    :changed(:delete(leaf, deleted)) =>
      request == :delete(deleted) and allows(tree, :delete(leaf, deleted))
    :changed(:commit(_)) | :refused(_) =>
      request is :batch(wanted) and promises.is_verdict(tree, wanted, event)
    :changed(_) | :restarted(_) => request.is_writer() and is_upkeep(tree, id, event)
    :tidied => request is :tidy(_) | :sweep(_, _)
    :turned_to(_) => request is :sweep(_, _)
  }
}

// A worker keeps its request until that's answered or committed, and then never repeats it. A scan
// goes on from just where its chunk ended.
pub spec fn goes_on(request: Request, event: Event, next: Worker) -> Bool {
  match event {
    :scanned(Chunk { before: some(limit), next: some(_), .. }) => not next.is_done
      and if request is :scan(_, before) { next.request == :scan(limit, before) } else { true }
    :changed(:delete(_, key)) => next.is_done or next.request == :tidy(key)
    :changed(:commit(writes)) => if next.is_done {
      writes.is_empty()
    } else {
      next.request is :sweep(first, last) and every write in writes { first <= write.key <= last }
    }
    :turned_to(key) => not next.is_done
      and if request is :sweep(_, last) { next.request == :sweep(key, last) } else { true }
    :changed(:put(_, _, _)) | :found(_, _) | :scanned(_) | :tidied | :refused(_) => next.is_done
    else => not next.is_done and next.request == request
  }
}

// After this, the request has been committed or answered in full.
pub spec fn may_end(event: Event) -> Bool {
  match event {
    :changed(:put(_, _, _) | :delete(_, _) | :commit(_)) | :found(_, _) | :tidied | :refused(_) =>
      true
    :scanned(chunk) => chunk.next is none
    else => false
  }
}

// A writer doesn't use or pass a marked page. It completes that work, or makes room in the parent
// to do so, or starts again from the root.
pub spec fn helps_first(tree: Whole, place: Place, event: Event) -> Bool {
  match tree.page(place.page).state {
    :splitting => match event {
      :changed(:post(_, left, _) | :grow(_, left, _)) => left == place.page
      :changed(:split(parent, _)) =>
        place.parent == parent and tree.page(parent).entries.size >= tree.meta.capacity
      :restarted(_) => place.page != tree.meta.root and not knows_settled_parent(tree, place)
      else => false
    }
    :absorbing => event is :changed(:unlink(left, _)) and left == place.page
    :leaving => event is :restarted(_)
    :removed(_) => event is :forwarded(_, _)
    :settled => if event is :changed(:put(leaf, _, _) | :delete(leaf, _) | :deliver(leaf, _)) {
      leaf == place.page
    } else {
      true
    }
  }
}

pub spec fn knows_settled_parent(tree: Whole, place: Place) -> Bool {
  id = place.parent else return false
  parent = tree.page(id)
  parent.state == :settled and parent.content(tree.page(place.page).low) == :child(place.page)
}

// It starts again from the root, or takes a step that changes no key.
pub spec fn is_upkeep(tree: Whole, id: PageId, event: Event) -> Bool {
  if event is :changed(:detach(parent, left, right)) {
    allows(tree, :detach(parent, left, right)) and (id == left or id == right)
  } else {
    is_repair(tree, event)
  }
}

// The same, except that it doesn't begin a removal.
pub spec fn is_repair(tree: Whole, event: Event) -> Bool {
  match event {
    :changed(:put(_, _, _) | :delete(_, _) | :commit(_) | :detach(_, _, _)) => false
    :changed(step) => allows(tree, step)
    else => event is :restarted(_)
  }
}

// The chunk has all that the leaf and the backlog have in its range.
pub spec fn is_chunk_of(
  leaf: Page,
  waiting: Backlog,
  from: Str,
  before: Text?,
  chunk: Chunk,
) -> Bool {
  is_cut_from(leaf, from, before, chunk) and every key: Text {
    every value: Text {
      chunk.rows.has((key, value))
        == (is_within(key, from, chunk.before) and waiting.content(leaf, key) == :value(value))
    }
  }
}

// The chunk is in order, and covers all of the scan's range that the leaf does. It only ends the
// scan if the leaf reaches to the end of that range.
pub spec fn is_cut_from(leaf: Page, from: Str, before: Text?, chunk: Chunk) -> Bool {
  ends_well = if leaf.right is some(link) and is_within(link.limit, "", before) {
    chunk.before == link.limit and chunk.next == link.page
  } else {
    chunk.before == before and chunk.next is none
  }

  chunk.from == from and ends_well and is_in_order(chunk)
}

pub spec fn is_within(key: Str, from: Str, before: Text?) -> Bool {
  from <= key and not (before is some(limit) and limit <= key)
}

pub spec fn is_in_order(chunk: Chunk) -> Bool {
  every at in 1..chunk.rows.size { chunk.rows[at - 1].0 < chunk.rows[at].0 }
}
