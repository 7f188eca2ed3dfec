// The whole tree as claims see it, and what each step does to it. Nothing here runs.
import ./batch { last_write }
import ./page { Content, Link, Page, PageId, State }
import ./tree { Meta, Removal, Step }

// A Tree has only some of its pages in memory. So a claim about the whole tree is made for every
// `saved`, which stands for the pages in the page file.
pub spec data Whole { meta: Meta, loaded: Map<PageId, Page>, saved: List<Page> }

pub spec fn Whole.page(self, id: PageId) -> Page {
  opaque

  @loaded.get(id) else @saved.get(id) else page.first_leaf()
}

// The page is part of the tree.
pub spec fn Whole.has(self, id: PageId) -> Bool {
  id < @meta.page_count and @page(id).state is not :removed(_)
}

pub spec fn Whole.free(self) -> [Removal] { @meta.free.items() }

pub spec fn Whole.is_same_as(self, other: Whole) -> Bool {
  identical(@meta, other.meta) and every id: PageId { @page(id) == other.page(id) }
}

// This is the tree that the step makes of `was`.
pub spec fn Whole.follows(self, was: Whole, step: Step) -> Bool {
  @meta.step_count == was.meta.step_count + 1
    and @meta.root
      == (if step is :grow(root, _, _) | :shrink(_, root) { root } else { was.meta.root })
    and @has_free_list_after(was, step)
    and @has_backlog_after(was, step)
    and @has_pages_after(was, step)
    and every id: PageId { step.touches(id) or @page(id) == was.page(id) }
}

pub spec fn Whole.has_free_list_after(self, was: Whole, step: Step) -> Bool {
  if step.new_page() == was.meta.page_count {
    return @meta.page_count == was.meta.page_count + 1 and @free() == was.free()
  }

  @meta.page_count == was.meta.page_count and match step {
    :split(_, reused) | :grow(reused, _, _) =>
      was.free().size > 0 and was.free()[0].page == reused and @free() == was.free()[1..]
    :unlink(_, removed) | :shrink(removed, _) =>
      @free() == was.free() + [Removal { page: removed, step: was.meta.step_count }]
    else => @free() == was.free()
  }
}

pub spec fn Whole.has_backlog_after(self, was: Whole, step: Step) -> Bool {
  every key: Text {
    @meta.backlog.get(key) == match step {
      :commit(writes) => last_write(writes, key) else was.meta.backlog.get(key)
      :deliver(_, range) if range.has(key) => none
      else => was.meta.backlog.get(key)
    }
  }
}

pub spec fn Whole.has_pages_after(self, was: Whole, step: Step) -> Bool {
  match step {
    :put(leaf, key, value) => is_edited(was.page(leaf), @page(leaf), key, :value(value))
    :delete(leaf, key) => is_edited(was.page(leaf), @page(leaf), key, none)
    :split(left, right) => is_split(was.page(left), @page(left), right, @page(right))
    :post(parent, left, _) => was.page(left).right is some(link)
      and is_edited(was.page(parent), @page(parent), link.limit, :child(link.page))
      and is_marked(was.page(left), @page(left), :settled)
    :grow(root, left, _) => is_new_root(@page(root), left, was.page(left))
      and is_marked(was.page(left), @page(left), :settled)
    :detach(parent, left, right) => is_edited(
      was.page(parent),
      @page(parent),
      was.page(right).low,
      none,
    )
      and is_marked(was.page(left), @page(left), :absorbing)
      and is_marked(was.page(right), @page(right), :leaving)
    :unlink(left, right) => is_joined(was.page(left), was.page(right), @page(left))
      and @page(right).state == :removed(left)
      and @page(right).low == was.page(right).low
    :shrink(root, child) => is_marked(was.page(root), @page(root), :removed(child))
    :commit(_) => true
    :deliver(leaf, range) => was.meta.backlog.is_written(was.page(leaf), range, @page(leaf))
  }
}

// Only this key's entry has changed.
spec fn is_edited(was: Page, now: Page, key: Str, content: Content?) -> Bool {
  now.is_placed_as(was)
    and now.state == was.state
    and now.content(key) == content
    and every other: Text { other == key or now.content(other) == was.content(other) }
}

// Only the state has changed.
spec fn is_marked(was: Page, now: Page, state: State) -> Bool {
  now.is_placed_as(was)
    and now.state == state
    and every key: Text { now.content(key) == was.content(key) }
}

spec fn is_split(was: Page, left: Page, right_id: PageId, right: Page) -> Bool {
  are_halves(left, right, was)
    and right.level == was.level
    and left.right == Link { limit: right.low, page: right_id }
    and left.state == :splitting
    and right.state == :settled
    and right.content(right.low) is not none
}

spec fn is_joined(left: Page, right: Page, now: Page) -> Bool {
  are_halves(left, right, now) and now.state == :settled
}

spec fn are_halves(left: Page, right: Page, both: Page) -> Bool {
  both.level == left.level
    and both.low == left.low
    and both.right == right.right
    and every key: Text {
      both.content(key) == if key < right.low { left.content(key) } else { right.content(key) }
    }
}

// It has an entry for the old root, and one for the page that that split off.
spec fn is_new_root(root: Page, left_id: PageId, left: Page) -> Bool {
  link = left.right else return false
  root.level == left.level + 1
    and root.low == ""
    and root.right is none
    and root.state == :settled
    and root.content("") == :child(left_id)
    and root.content(link.limit) == :child(link.page)
    and every key: Text { key == "" or key == link.limit or root.content(key) is none }
}
