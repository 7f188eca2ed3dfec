// Walks the whole tree, to check its structure and to list the work that's unfinished in it.
import ./page { Page, PageId }
import ./tree { Meta }

pub type Task =
  | post(left: PageId, right: PageId)
  | unlink(left: PageId, right: PageId)
  | remove(empty: PageId)             // Its removal hasn't begun.
  | deliver(count: Size, last: Text)  // the backlog, from its first key to this one

// A writer for this key would come across the task.
pub data Unfinished { task: Task, key: Text }

pub data Survey {
  levels: Size,
  keys: Size = 0,
  pages: Size = 0,  // not counting the free ones
  unfinished: List<Unfinished> = [],
}

pub table Problem | message: Str {
  unknown         | "is beyond the last page"
  repeated        | "is reached twice"
  lost            | "is neither in the tree nor free"
  removed_in_tree | "is removed, but still in the tree"
  live_and_free   | "is free, but wasn't removed"
  wrong_level     | "is on the wrong level"
  wrong_range     | "doesn't begin where its left neighbor ends"
  wrong_entries   | "has entries that don't suit it"
  wrong_state     | "has a state that doesn't match its neighbor's"
  not_posted_once | "doesn't match what its parent says of it"
}

pub data Flaw { page: PageId, problem: Problem }

pub Flaw is Shown {
  fn text(self) -> Text { "page {@page} {@problem.message}" }
}

// A branch's entry, as the level below it sees it.
data Downlink { key: Text, page: PageId, is_first: Bool }

// Calls `visit` with each page in the tree, a level at a time from the root, and from left to
// right.
pub fn survey<E>(
  meta: Meta,
  fetch: fn(PageId) -> Page fails E | Flaw,
  visit: fn(PageId, Page) fails E | Flaw,
) -> Survey {
  levels = fetch(meta.root).level + 1
  var walk = Walk { meta, seen: List.filled(meta.page_count, false), survey: Survey { levels } }
  walk.below = [Downlink { key: "", page: meta.root, is_first: true }]
  for level in reverse 0..levels {
    var id = walk.begin_level(), left: (PageId, Page)? = none
    loop {
      walk.mark(id)
      here = fetch(id)
      check_page(id, here, level, meta)
      check_neighbors(left, id, here)
      walk.note(left, id, here)
      visit(id, here)
      next = here.right?.page else break
      left = (id, here)
      id = next
    }

    if walk.above.first() is some(extra) {
      fail Flaw { page: extra.page, problem: :not_posted_once }
    }
  }

  for removal in meta.free {
    walk.mark(removal.page)
    ensure(fetch(removal.page).state is :removed(_), removal.page, :live_and_free)
  }

  if walk.seen.find(false) is some(id) { fail Flaw { page: id, problem: :lost } }

  if meta.backlog.next_key("") is some(key) and meta.backlog.last_key() is some(last) {
    walk.survey.unfinished.push(Unfinished { task: :deliver(meta.backlog.size(), last), key })
  }

  take walk.survey
}

fn ensure(holds: Bool, id: PageId, problem: Problem) {
  if not holds { fail Flaw { page: id, problem } }
}

fn check_page(id: PageId, here: Page, level: Int, meta: Meta) {
  ensure(here.state is not :removed(_), id, :removed_in_tree)
  ensure(here.level == level, id, :wrong_level)
  ensure(here.right is not none or here.state is :settled | :leaving, id, :wrong_state)
  ensure(here.entries.size <= meta.capacity, id, :wrong_entries)
  ensure(
    here.entries.all(entry => (entry.content is :value(_)) == (level == 0)),
    id,
    :wrong_entries,
  )
  ensure(level == 0 or here.find(here.low) == 0, id, :wrong_entries)
}

fn check_neighbors(left: (PageId, Page)?, id: PageId, here: Page) {
  (low, is_leaving) = match left {
    some((_, neighbor)) => (neighbor.link().limit[..], neighbor.state == :absorbing)
    none => ("", false)
  }

  ensure(here.low == low, id, :wrong_range)
  ensure((here.state == :leaving) == is_leaving, id, :wrong_state)
}

type Walk {
  meta: read Meta,
  seen: List<Bool>,
  above: Deque<Downlink> = Deque(),  // those that lead to the rest of this level
  below: List<Downlink> = [],        // those that lead to the next level
  survey: Survey,
}

// Returns the level's first page.
fn Walk.begin_level(edit self) -> PageId {
  @above = Deque.of(replace(edit @below, []))
  @above[0].page
}

fn Walk.mark(edit self, id: PageId) {
  ensure(id < @seen.size, id, :unknown)
  ensure(not replace(edit @seen[id], true), id, :repeated)
}

fn Walk.note(edit self, left: (PageId, Page)?, id: PageId, here: Page) {
  // The parent has one entry for each page, unless the page's left neighbor says that it has none.
  match left {
    some((left_id, neighbor)) if neighbor.state == :splitting => @add(:post(left_id, id), here)
    some((left_id, neighbor)) if neighbor.state == :absorbing => @add(:unlink(left_id, id), here)
    else => {
      downlink = @above.pop_front() else fail Flaw { page: id, problem: :not_posted_once }
      ensure(downlink.page == id and downlink.key == here.low, id, :not_posted_once)
      if left is some((left_id, neighbor)) and not downlink.is_first {
        @note_siblings(left_id, neighbor, id, here)
      }
    }
  }

  if id == @meta.root and not here.is_leaf() and here.is_empty() { @add(:remove(id), here) }
  @survey.pages += 1
  if here.is_leaf() and @meta.backlog.waits_for(here) {
    @survey.keys += @meta.backlog.up_to_date(here, here.low, none).entries.size
  } else if here.is_leaf() {
    @survey.keys += here.entries.size
  } else {
    for at, entry in here.entries {
      @below.push(Downlink { key: entry.key, page: here.child(at), is_first: at == 0 })
    }
  }
}

fn Walk.note_siblings(edit self, left_id: PageId, left: Page, right_id: PageId, right: Page) {
  if left.state != :settled or not @meta.should_join(left, right) { return }
  if left.is_empty() { @add(:remove(left_id), left) }
  if right.is_empty() { @add(:remove(right_id), right) }
}

fn Walk.add(edit self, task: Task, target: Page) {
  // An empty page may be able to join either of its neighbors, and is listed once.
  if @survey.unfinished.last()?.task == task { return }
  @survey.unfinished.push(Unfinished { task, key: target.low })
}
