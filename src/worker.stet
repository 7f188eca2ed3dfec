// One request on its way through the tree. It holds no lock, so between any two of its steps it can
// be paused or killed, and others can change the pages that it's about to visit.
import ./backlog { Backlog }
import ./batch { Batch, Condition }
import ./conduct { is_repair, is_upkeep }
import ./page { Page, PageId }
import ./progress
import ./promises
import ./sound { is_sound }
import ./tree { Step, Tree }
import ./whole { Whole }

pub type Request =
  | get(key: Text)
  | scan(from: Text, before: Text?)
  | put(key: Text, value: Text)
  | delete(key: Text)
  | tidy(key: Text)  // Completes what's unfinished on the way to the key, as every writer does.
  | batch(Batch)
  | sweep(from: Text, last: Text)  // Tidies each key from one to the other that's in the backlog.

pub fn Request.key(self) -> Str {
  match self {
    :get(key) | :scan(key, _) | :put(key, _) | :delete(key) | :tidy(key) | :sweep(key, _) => key
    :batch(_) => ""  // It's judged from the root, before it goes to any key.
  }
}

pub fn Request.is_writer(self) -> Bool { self is not :get(_) | :scan(_, _) }

// What a scan read from one leaf: all that the tree then had in this range of keys. `next` is none
// for the scan's last leaf.
pub data Chunk { from: Text, before: Text?, rows: List<(Text, Text)>, next: PageId? }

// What a worker did in one step.
pub type Event =
  | went_down(from: PageId, to: PageId)
  | went_right(from: PageId, to: PageId)
  | forwarded(from: PageId, to: PageId)  // It landed on a removed page, and went to its heir.
  | restarted(from: PageId)
  | changed(Step)
  | found(key: Text, value: Text?)  // A delete also ends with this if there's nothing to delete.
  | scanned(Chunk)
  | tidied
  | refused(List<Condition>)  // For each of a batch's false conditions, the one that's true.
  | turned_to(key: Text)      // A sweep goes back to the root, for its next key.

pub fn Event.new_page(self) -> PageId? {
  if self is :changed(step) { step.new_page() } else { none }
}

// The page that a worker will visit next, and the branch that it came down from. Either may have
// changed since, or been removed. `since` is the tree's step count when it last left the root.
pub data Place { page: PageId, parent: PageId?, since: Size }

pub type Worker {
  pub readonly request: Request,
  pub readonly place: Place? = none,  // With no place, it goes to whichever page is the root.
  pub readonly is_done: Bool = false,
}

pub fn Worker.new(take request: Request) -> Worker { Worker { request } }

pub spec fn Worker.next_page(self, tree: Whole) -> PageId { @place?.page else tree.meta.root }

pub spec fn Worker.is_on_course(self, tree: Whole) -> Bool {
  place = @place else return true
  conduct.is_on_course(tree, place, @request.key())
}

// Lets go of the pages that it remembers, if their numbers have since been given to others. With no
// page it starts again from the root, and with no parent it does so once it needs one.
pub fn Worker.forget_pages(edit self, is_reused: fn(PageId) -> Bool) {
  place = @place else return
  if is_reused(place.page) {
    @place = none
  } else if place.parent is some(parent) and is_reused(parent) {
    @place = Place { ..place, parent: none }
  }
}

// `horizon` is the earliest `since` of any worker, this one included.
pub fn Worker.step(edit self, edit tree: Tree, horizon: Size) -> Event {
  require not @is_done
  claim if succeeds and result.new_page() is some(added) {
    added == (old tree).id_for_new_page(horizon)
  }

  // A step that needs a page to be loaded can be tried again.
  claim if fails { identical(self, old self) and identical(tree, old tree) }
  claim if succeeds and result is not :changed(_) { identical(tree, old tree) }
  claim if succeeds and @place is some(now) {
    now.since == ((old @place)?.since else (old tree).meta.step_count)
  }

  claim every saved: List<Page> {
    was = (old tree).whole(saved)
    if succeeds and is_sound(was) and (old self).is_on_course(was) {
      conduct.is_proper(was, old @request, (old self).next_page(was), result)
        and conduct.goes_on(old @request, result, self)
        and @is_on_course(was)
        and if result is :changed(step) { sound.is_fair_step(was, step, tree.whole(saved)) }
    }
  }

  claim every saved: List<Page> {
    start = old @place else Place { page: (old tree).meta.root, parent: none, since: 0 }
    if succeeds and (old @request).is_writer() {
      conduct.helps_first((old tree).whole(saved), start, result)
    }
  }

  // Each step of a get or a scan either ends it, or brings it nearer to its end.
  claim every saved: List<Page> {
    was = (old tree).whole(saved)
    is_searching = not (old @request).is_writer() and not @is_done
    if succeeds and is_sound(was) and (old self).is_on_course(was) and is_searching {
      progress.is_nearer(was, @next_page(was), (old self).next_page(was))
    }
  }

  place = @place else Place { page: tree.meta.root, parent: none, since: tree.meta.step_count }
  event = View { tree, new_id: tree.id_for_new_page(horizon) }.next_event(@request, place)
  if event is :changed(step) { tree.apply(step) }
  @move_on(place, event, tree)
  event
}

fn Worker.move_on(edit self, place: Place, event: Event, tree: Tree) {
  // Its place keeps the time at which it left the root, and so its hold on removed pages.
  claim @place is none or @place == old @place or @place?.since == place.since
  claim if succeeds and not old @is_done { conduct.goes_on(old @request, event, self) }
  claim every was: Whole {
    is_ready =
      (old self).is_on_course(was) and conduct.is_on_course(was, place, (old @request).key())
    if succeeds
        and is_sound(was)
        and is_ready
        and conduct.is_proper(was, old @request, place.page, event) {
      @is_on_course(was)
    }
  }

  match event {
    :went_down(from, to) => @place = Place { ..place, page: to, parent: from }
    :went_right(_, to) | :forwarded(_, to) => @place = Place { ..place, page: to }
    :changed(:split(_, _) | :post(_, _, _) | :grow(_, _, _) | :deliver(_, _)) => @place = place
    :changed(:detach(_, left, _)) => @place = Place { ..place, page: left }
    // A removal may have left the parent empty, which the worker will see on its way down again.
    :restarted(_) | :changed(:unlink(_, _) | :shrink(_, _)) => @place = none
    :changed(:delete(leaf, key)) if tree.page(leaf).is_empty() => {
      @request = :tidy(key)
      @place = place
    }
    :scanned(Chunk { before: some(limit), next: some(next), .. }) => {
      if edit @request is :scan(from, _) { from = limit }
      @place = Place { ..place, page: next }
    }
    :changed(:commit(writes)) => if batch.extent(writes) is some((first, last)) {
      @request = :sweep(first, last)
      @place = none
    } else {
      @is_done = true
    }
    :turned_to(key) => {
      if edit @request is :sweep(from, _) { from = key }
      @place = none
    }
    :changed(:put(_, _, _) | :delete(_, _)) | :found(_, _) | :scanned(_) | :tidied | :refused(_) =>
      @is_done = true
  }
}

// What a worker decides its next step from. `new_id` is the number that a new page would get.
type View { tree: read Tree, new_id: PageId }

fn View.page(self, id: PageId) -> read Page { @tree.page(id) }

// The tree is sound, and has the worker's page but none with the new number.
spec fn View.is_sound_at(self, saved: List<Page>, place: Place) -> Bool {
  whole = @tree.whole(saved)
  is_sound(whole)
    and whole.has(place.page)
    and not whole.has(@new_id)
    and (place.parent else 0) < whole.meta.page_count
}

spec fn View.is_empty_at(self, saved: List<Page>, place: Place) -> Bool {
  here = @tree.whole(saved).page(place.page)
  @is_sound_at(saved, place) and here.state == :settled and here.is_empty()
}

spec fn View.is_child_at(self, saved: List<Page>, parent: PageId, at: Int, id: PageId) -> Bool {
  @tree.whole(saved).page(parent).entries.get(at)?.content == :child(id)
}

fn View.next_event(self, request: Request, place: Place) -> Event {
  claim if succeeds and result.new_page() is some(added) { added == @new_id }
  claim every saved: List<Page> {
    whole = @tree.whole(saved)
    is_reachable = @is_sound_at(saved, place) or whole.page(place.page).state is :removed(_)
    if succeeds and is_reachable and whole.page(place.page).low <= request.key() {
      conduct.is_proper(whole, request, place.page, result)
    }
  }

  claim every saved: List<Page> {
    if succeeds and request.is_writer() { conduct.helps_first(@tree.whole(saved), place, result) }
  }

  id = place.page
  here = @page(id)
  if here.state is :removed(heir) { return :forwarded(id, heir) }
  if request.is_writer() and @unfinished_work(place) is some(event) { return event }
  if request is :batch(wanted) { return judge(@tree, wanted) }

  key = request.key()
  if here.sideways(key) is some(right) { return :went_right(id, right) }

  // A batch's writes go in before any later one, which they would otherwise hide or undo.
  waiting = @tree.meta.backlog
  if request.is_writer() and here.is_leaf() and waiting.waits_for(here) {
    range = waiting.next_delivery(here, key, @tree.meta.capacity) else return @split(id)
    return :changed(:deliver(id, range))
  }

  // A put is about to fill an empty leaf, so it has no reason to remove it.
  removes_empty = request.is_writer() and not (here.is_leaf() and request is :put(_, _))
  if removes_empty and here.is_empty() and @begin_removal(place) is some(event) { return event }

  if not here.is_leaf() { return :went_down(id, here.child_for(key)) }

  match request {
    :get(_) => :found(key, waiting.value(here, key))
    :scan(_, before) => :scanned(read_chunk(here, waiting, key, before))
    :put(_, _) if @tree.is_full(here) and here.find(key) is none => @split(id)
    :put(_, value) => :changed(:put(id, key, value))
    :delete(_) if here.find(key) is none => :found(key, none)
    :delete(_) => :changed(:delete(id, key))
    :sweep(_, last) if waiting.next_key(key) is some(next) and next <= last => :turned_to(next)
    :tidy(_) | :sweep(_, _) => :tidied
    :batch(_) => panic("a batch has been judged by now")
  }
}

// All of the conditions are read in the step that commits, so nothing can change in between.
fn judge(tree: Tree, wanted: Batch) -> Event {
  claim if succeeds { result is :changed(:commit(_)) | :refused(_) }
  claim every saved: List<Page> {
    whole = tree.whole(saved)
    if succeeds and is_sound(whole) { promises.is_verdict(whole, wanted, result) }
  }

  var corrections = List<Condition>()
  for at, condition in wanted.conditions {
    invariant every saved: List<Page> {
      whole = tree.whole(saved)
      if is_sound(whole) {
        promises.are_corrections(whole, corrections, wanted.conditions[..at])
      }
    }

    value = look_up(tree, condition.key)
    if value != condition.value { corrections.push(Condition { key: condition.key, value }) }
  }

  if corrections.is_empty() { :changed(:commit(wanted.writes)) } else { :refused(corrections) }
}

// A whole search, with no pause.
pub fn look_up(tree: Tree, key: Str) -> Text? {
  claim every saved: List<Page> {
    whole = tree.whole(saved)
    if succeeds and is_sound(whole) { promises.is_true(whole, Condition { key, value: result }) }
  }

  tree.meta.backlog.value(tree.page(leaf_for(tree, key)), key)
}

fn leaf_for(tree: Tree, key: Str) -> PageId {
  claim every saved: List<Page> {
    whole = tree.whole(saved)
    if succeeds and is_sound(whole) { sound.is_leaf_for(whole, result, key) }
  }

  var id = tree.meta.root
  loop {
    invariant every saved: List<Page> {
      whole = tree.whole(saved)
      if is_sound(whole) { whole.has(id) and whole.page(id).low <= key }
    }

    here = tree.page(id)
    if here.sideways(key) is some(right) {
      id = right
    } else if here.is_leaf() {
      return id
    } else {
      id = here.child_for(key)
    }
  }
}

// Once its page is in memory, a get always has a next step, which it chooses without a panic.
pub proof fn get_can_go_on(tree: Tree, saved: List<Page>, new_id: PageId, place: Place, key: Text) {
  require is_sound(tree.whole(saved)), conduct.is_on_course(tree.whole(saved), place, key)
  require tree.page(place.page) succeeds
  claim View { tree, new_id }.next_event(:get(key), place) returns _

  here = tree.whole(saved).page(place.page)
  prove here.find(key) returns _  // The search within a page can't panic.
  if tree.whole(saved).has(place.page) {
    prove every entry in here.entries { (entry.content is :value(_)) == here.is_leaf() } by {
      prove here.content(entry.key) == entry.content
    }

    // A leaf's entry is a value.
    prove if here.is_leaf() and here.find(key) is some(at) { here.value(at) returns _ }

    // A branch has a child for every key in its range.
    prove if not here.is_leaf() { here.child_for(key) returns _ }
  }
}

// A scan remembers a key and not a position, so it doesn't matter if keys move while it's paused.
fn read_chunk(leaf: Page, waiting: Backlog, from: Str, before: Text?) -> Chunk {
  claim if leaf.spans(from) { conduct.is_chunk_of(leaf, waiting, from, before, result) }

  if not waiting.waits_for(leaf) { return read_leaf(leaf, from, before) }

  read_leaf(waiting.up_to_date(leaf, from, before), from, before)
}

fn read_leaf(leaf: Page, from: Str, before: Text?) -> Chunk {
  claim conduct.is_cut_from(leaf, from, before, result)
  claim every key: Text {
    every value: Text {
      result.rows.has((key, value))
        == (conduct.is_within(key, from, result.before) and leaf.content(key) == :value(value))
    }
  }

  end = if before is some(limit) { leaf.position(limit) } else { leaf.entries.size }
  var rows = List<(Text, Text)>()
  for at in leaf.position(from)..end { rows.push((leaf.entries[at].key, leaf.value(at))) }

  if leaf.right is some(link) and not (before is some(limit) and limit <= link.limit) {
    return Chunk { from, before: link.limit, rows, next: link.page }
  }

  Chunk { from, before, rows, next: none }
}

fn View.split(self, id: PageId) -> Event { :changed(:split(id, @new_id)) }

// Returns what a writer has to do before it may use this page, if anything.
fn View.unfinished_work(self, place: Place) -> Event? {
  claim every saved: List<Page> {
    if succeeds and @is_sound_at(saved, place) and result is some(event) {
      is_repair(@tree.whole(saved), event)
    }
  }

  claim every saved: List<Page> {
    if succeeds {
      (result is none) == (@tree.whole(saved).page(place.page).state == :settled)
    }
  }

  here = @page(place.page)
  match here.state {
    :settled => none
    :splitting => @complete_split(place)
    :absorbing => :changed(:unlink(place.page, here.link().page))
    // From the root, the way to a leaving page is through the neighbor that will absorb it.
    :leaving | :removed(_) => :restarted(place.page)
  }
}

fn View.complete_split(self, place: Place) -> Event {
  claim every saved: List<Page> {
    if succeeds
        and @is_sound_at(saved, place)
        and @tree.whole(saved).page(place.page).state == :splitting {
      is_repair(@tree.whole(saved), result)
    }
  }

  left = place.page
  right = @page(left).link().page
  if left == @tree.meta.root { return :changed(:grow(@new_id, left, right)) }

  (parent, _) = @settled_parent(place) else return :restarted(left)
  if @tree.is_full(@page(parent)) { return @split(parent) }

  :changed(:post(parent, left, right))
}

// Returns the next step toward removing an empty page, or none if it has to stay for now.
fn View.begin_removal(self, place: Place) -> Event? {
  claim every saved: List<Page> {
    if succeeds and @is_empty_at(saved, place) and result is some(event) {
      is_upkeep(@tree.whole(saved), place.page, event)
    }
  }

  if place.page == @tree.meta.root { return @shrink(place) }

  (parent, at) = @settled_parent(place) else return :restarted(place.page)
  if at > 0 and @join_children(place, parent, at - 1) is some(event) { return event }
  if at + 1 < @page(parent).entries.size { @join_children(place, parent, at) } else { none }
}

// Returns the next step toward joining the child at this position with the one after it.
fn View.join_children(self, place: Place, parent: PageId, at: Int) -> Event? {
  claim every saved: List<Page> {
    is_either =
      @is_child_at(saved, parent, at, place.page) or @is_child_at(saved, parent, at + 1, place.page)
    if succeeds
        and @is_sound_at(saved, place)
        and @tree.whole(saved).has(parent)
        and @tree.whole(saved).page(parent).state == :settled
        and is_either
        and result is some(event) {
      is_upkeep(@tree.whole(saved), place.page, event)
    }
  }

  left = @page(parent).child(at)
  right = @page(parent).child(at + 1)
  prove every saved: List<Page> {
    whole = @tree.whole(saved)
    if is_sound(whole) and whole.has(parent) { sound.are_siblings(whole, parent, left, right) }
  } by {
    sound.next_entries_are_siblings(@tree.whole(saved), parent, at, left, right)
  }

  if @unfinished_work(Place { ..place, page: left }) is some(event) { return event }
  if @unfinished_work(Place { ..place, page: right }) is some(event) { return event }
  if not @tree.meta.should_join(@page(left), @page(right)) { return none }

  :changed(:detach(parent, left, right))
}

fn View.shrink(self, place: Place) -> Event? {
  claim every saved: List<Page> {
    if succeeds
        and @is_empty_at(saved, place)
        and place.page == @tree.meta.root
        and result is some(event) {
      is_repair(@tree.whole(saved), event)
    }
  }

  root = @tree.meta.root
  if @page(root).is_leaf() { return none }

  child = @page(root).child(0)
  @unfinished_work(Place { ..place, page: child, parent: root }) else :changed(:shrink(root, child))
}

// Returns the branch that the worker came down from and the page's position in it, if that's still
// its parent and has no unfinished work. Otherwise the worker has to start again from the root.
fn View.settled_parent(self, place: Place) -> (PageId, Size)? {
  claim every saved: List<Page> {
    if succeeds and @is_sound_at(saved, place) and result is some((parent, at)) {
      sound.is_child(@tree.whole(saved), parent, place.page)
        and @is_child_at(saved, parent, at, place.page)
        and @tree.whole(saved).page(parent).state == :settled
    }
  }

  id = try place.parent
  parent = @page(id)
  at = try parent.find(@page(place.page).low)
  if parent.state == :settled and parent.child(at) == place.page { (id, at) } else { none }
}
