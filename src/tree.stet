// The tree's pages in memory, and the steps that change them. This module does no input or output.
import bytes { Bytes }
import ./backlog { Backlog, Range }
import ./batch { Write }
import ./page { Entry, Page, PageId }
import ./promises
import ./sound
import ./whole { Whole }

// Each half of a split needs two keys, since a branch with only one child counts as empty.
pub type Capacity = Int where it >= 4, "must be at least 4"

// The unit of change, which happens completely or not at all. The tree is whole after each one.
pub type Step =
  | put(leaf: PageId, key: Text, value: Text)
  | delete(leaf: PageId, key: Text)
  | split(left: PageId, right: PageId)
  | post(parent: PageId, left: PageId, right: PageId)
  | grow(root: PageId, left: PageId, right: PageId)  // This posts the root's split, to a new root.
  | detach(parent: PageId, left: PageId, right: PageId)
  | unlink(left: PageId, right: PageId)
  | shrink(root: PageId, child: PageId)  // This removes a root that has only one child.
  | commit(writes: List<Write>)  // This adds a batch's writes to the backlog, and changes no page.
  // This moves the backlog's writes in the range to the leaf.
  | deliver(leaf: PageId, range: Range)

pub Step is Bytes { is_saved = true }

// Returns the pages that are already in the tree, and that this step changes.
fn Step.changed_pages(self) -> List<PageId> {
  match self {
    :put(id, _, _) | :delete(id, _) | :split(id, _) | :grow(_, id, _) | :shrink(id, _) => [id]
    :post(first, second, _) | :unlink(first, second) => [first, second]
    :detach(parent, left, right) => [parent, left, right]
    :commit(_) => []
    :deliver(leaf, _) => [leaf]
  }
}

// Returns the page that this step brings into the tree, if it does.
pub fn Step.new_page(self) -> PageId? {
  if self is :split(_, id) | :grow(id, _, _) { id } else { none }
}

// No worker takes such a step.
pub spec fn Step.overwrites_itself(self) -> Bool {
  self is :split(left, added) | :grow(added, left, _) and left == added
}

pub spec fn Step.touches(self, id: PageId) -> Bool {
  match self {
    :put(only, _, _) | :delete(only, _) | :shrink(only, _) | :deliver(only, _) => id == only
    :split(first, second)
      | :post(first, second, _)
      | :grow(first, second, _)
      | :unlink(first, second) => id == first or id == second
    :detach(parent, left, right) => id == parent or id == left or id == right
    :commit(_) => false
  }
}

// A removed page, and the tree's step count just before it was removed.
pub data Removal { page: PageId, step: Size }

// All that the tree knows apart from its pages' contents.
pub data Meta {
  capacity: Capacity,  // the most keys that a page may have
  root: PageId = 0,
  page_count: Size = 1,
  step_count: Size = 0,
  free: Deque<Removal> = Deque(),  // oldest first
  backlog: Backlog = Backlog.new(),
}

// Says whether to make one page of two neighbors that have the same parent. It's always the right
// one that goes, so an empty first child is got rid of by filling it from its neighbor.
pub fn Meta.should_join(self, left: Page, right: Page) -> Bool {
  (left.is_empty() or right.is_empty()) and left.entries.size + right.entries.size <= @capacity
}

// A call that fails with this has changed nothing. Load the page, and make the call again.
pub data NotInMemory { page: PageId }

pub type Tree {
  pub readonly meta: Meta,
  pages: Map<PageId, Page> = Map(),
  pub readonly unsaved: Set<PageId> = Set(),
}

pub spec fn Tree.whole(self, saved: List<Page>) -> Whole {
  Whole { meta: @meta, loaded: @pages, saved }
}

// Each page in memory is either listed as unsaved, or is the same as its saved copy.
pub spec fn Tree.is_backed_by(self, saved: List<Page>) -> Bool {
  every id: PageId {
    not @pages.has(id) or @unsaved.has(id) or @pages.get(id) == saved.get(id)
  }
}

pub fn Tree.new(capacity: Capacity) -> Tree {
  claim every saved: List<Page> {
    sound.is_sound(result.whole(saved)) and result.is_backed_by(saved)
  }

  claim every saved: List<Page> {
    every key: Text {
      every value: Text { not promises.holds(result.whole(saved), key, value) }
    }
  }

  var tree = Tree { meta: Meta { capacity } }
  tree.pages[0] = page.first_leaf()
  tree.unsaved.add(0)
  tree
}

// A tree that was saved earlier, with none of its pages in memory yet.
pub fn Tree.resume(take meta: Meta) -> Tree { Tree { meta } }

pub fn Tree.page(self, id: PageId) -> read Page {
  claim every saved: List<Page> {
    if succeeds { result == @whole(saved).page(id) }
  }

  @pages.get(id) else fail NotInMemory { page: id }
}

pub fn Tree.load(edit self, id: PageId, take contents: Page) {
  require not @pages.has(id)
  claim every saved: List<Page> {
    if (old self).is_backed_by(saved) and saved.get(id) == contents {
      @is_backed_by(saved) and @whole(saved).is_same_as((old self).whole(saved))
    }
  }

  @pages[id] = contents
}

pub fn Tree.mark_saved(edit self) { @unsaved.clear() }

pub fn Tree.unload_saved(edit self) {
  // Dropping pages from memory loses no change.
  claim every saved: List<Page> {
    if (old self).is_backed_by(saved) {
      @is_backed_by(saved) and @whole(saved).is_same_as((old self).whole(saved))
    }
  }

  @pages.retain((id, _) => @unsaved.has(id))
}

pub fn Tree.is_full(self, current: Page) -> Bool { current.entries.size >= @meta.capacity }

// Returns the number that the next new page should get. `horizon` is the step count at which the
// oldest worker left the root, so that worker may still land on any page that was removed since.
pub fn Tree.id_for_new_page(self, horizon: Size) -> PageId {
  if @meta.free.first() is some(oldest) and oldest.step < horizon { return oldest.page }

  @meta.page_count
}

pub fn Tree.apply(edit self, step: Step) {
  claim if fails { identical(self, old self) }
  claim every saved: List<Page> {
    if succeeds and not step.overwrites_itself() {
      @whole(saved).follows((old self).whole(saved), step)
    }
  }

  // The next checkpoint will save every page that it changes.
  claim every saved: List<Page> {
    if (old self).is_backed_by(saved) { @is_backed_by(saved) }
  }

  changed = step.changed_pages()
  for id in changed { _ = @page(id) }
  @unsaved.extend(changed)

  match step {
    :put(leaf, key, value) => @pages[leaf].put(Entry { key, content: :value(value) })
    :delete(leaf, key) => @pages[leaf].delete(key)
    :split(left, right) => @add_page(right, @pages[left].split(right))
    :post(parent, left, _) => {
      var child = @take_page(left)
      @pages[parent].post(edit child)
      @pages[left] = child
    }
    :grow(root, left, _) => {
      var above = page.root_above(left, @pages[left].level)
      above.post(edit @pages[left])
      @add_page(root, above)
      @meta.root = root
    }
    :detach(parent, left, right) => {
      var staying = @take_page(left), leaving = @take_page(right)
      @pages[parent].detach(edit staying, edit leaving)
      @pages[left] = staying
      @pages[right] = leaving
    }
    :unlink(left, right) => {
      var leaving = @take_page(right)
      @pages[left].absorb(left, edit leaving)
      @pages[right] = leaving
      @retire(right)
    }
    :shrink(root, child) => {
      @pages[root].state = :removed(child)
      @meta.root = child
      @retire(root)
    }
    :commit(writes) => @meta.backlog.add(writes)
    :deliver(leaf, range) => {
      @meta.backlog.write_to(edit @pages[leaf], range)
      @meta.backlog.remove(range)
    }
  }

  @meta.step_count += 1

  // Taking these apart makes for a much shorter search.
  prove every saved: List<Page> {
    @whole(saved).has_backlog_after((old self).whole(saved), step)
  }

  prove every saved: List<Page> {
    step.overwrites_itself() or @whole(saved).has_pages_after((old self).whole(saved), step)
  }
}

fn Tree.take_page(edit self, id: PageId) -> Page {
  @pages.swap_remove(id) else panic("a step's pages are in memory")
}

fn Tree.add_page(edit self, id: PageId, take added: Page) {
  if id == @meta.page_count {
    @meta.page_count += 1
  } else if @meta.free.pop_front()?.page != id {
    panic("a new page is added at the end, or takes the place of the oldest free one")
  }

  @pages[id] = added
  @unsaved.add(id)
}

fn Tree.retire(edit self, id: PageId) {
  // No worker that's under way left the root after this step count.
  claim @meta.free.items()
    == (old @meta).free.items() + [Removal { page: id, step: old @meta.step_count }]

  @meta.free.push_back(Removal { page: id, step: @meta.step_count })
}
