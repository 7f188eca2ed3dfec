// The storage engine: a tree in a folder, with the workers that are under way on it.
//
// A step is made durable by adding it to the log. A checkpoint saves the pages that have changed,
// and then starts a new log. Recovery replays the log's steps and does nothing else, so a split or
// a removal that was unfinished stays so until a writer comes across it.
import bytes { Bytes }
import io
import ./audit { Survey }
import ./batch { Batch, Condition }
import ./cache { default_budget }
import ./crew { Crew, WorkerId }
import ./held
import ./log { Damaged }
import ./page { Page, PageId }
import ./page_file { Location, Space }
import ./tree { Capacity, Meta, NotInMemory, Step, Tree }
import ./turn { Access, Turn }
import ./worker { Event, Request }

// How many of a sweep's steps share a sync. Their events are held until then.
const stride_steps = 4096

// `locations` is indexed by page, and is empty until the first page is saved.
data Checkpoint { meta: Meta, locations: List<Location> }

Checkpoint is Bytes { is_saved = true }

pub type Store {
  turn: Turn,
  pages: io.File,
  locations: List<Location>,
  held: List<u32> = [],  // the blocks that readers in other processes may still want
  pub readonly tree: Tree,
  pub readonly crew: Crew = Crew.new(),
  writer: log.Writer? = none,  // none if the store is read-only, or once a write has failed
  unsynced: List<Step> = [],
  meter: cache.Meter,
}

pub fn create(path: Path, capacity: Capacity) {
  io.make_folders(path)
  own_turn = Turn.wait_for(path, :read_write)
  folder = own_turn.folder

  // An empty page file is all that an interrupted call can leave behind.
  has_pages = folder.stat("pages") is some(stat) and stat.size > 0
  if has_pages or folder.exists(log.name) { fail io.error(path, :exists) }

  _ = folder.open_to_write("pages")
  log.restart(folder, bytes.encode(Checkpoint { meta: Meta { capacity }, locations: [] }))
}

// Waits for its turn. A store that's read-only stays as it is now, whatever others write later.
pub fn Store.open(path: Path, access: Access, budget: Size = default_budget) -> Store {
  own_turn = Turn.wait_for(path, access)
  folder = own_turn.folder
  sync_last_run(folder)
  file = folder.read(log.name)
  contents = log.parse(file)
  Checkpoint { meta, locations } = bytes.try_decode<Checkpoint>(contents.checkpoint)
    else fail Damaged { what: "the checkpoint makes no sense" }
  tree = if locations.is_empty() { Tree.new(meta.capacity) } else { Tree.resume(meta) }
  pages = match access {
    :read_only => folder.open("pages")
    :read_write => folder.open_to_write("pages", create: false)
  }

  var store = Store { turn: own_turn, pages, locations, tree, meter: cache.Meter.new(budget) }
  if access == :read_only { store.begin_reading(contents.missing_receipt) }
  for record in contents.records { store.replay(record) }
  if access == :read_write { store.begin_writing(contents.is_bare) }
  store
}

// The last run may have died before it synced a record, or the log's new name. A power cut could
// then undo what this run has read, or bring back a log whose blocks this run has reused.
fn sync_last_run(folder: io.Folder) {
  for name in [log.name, ""] {
    // A disk that can't sync, such as a read-only one, can still be read.
    folder.sync(name) catch io.Error { reason: :read_only | :invalid | :unsupported, .. } {}
  }
}

fn Store.replay(edit self, record: [u8]) {
  steps = bytes.try_decode<List<Step>>(record) else fail Damaged { what: "a step makes no sense" }
  for step in steps { @with_pages((edit tree, edit _) => tree.apply(step)) }
}

// With no receipt, a step that's about to be read would pass for a torn write if it were damaged.
fn Store.begin_reading(edit self, missing: log.Receipt?) {
  if missing is some(receipt) {
    // Those who may not write to the store can still read it.
    receipt.add_to_log(@turn.folder) catch e {
      if e.reason is not :denied | :read_only | :invalid | :unsupported { fail e }
    }
  }

  @turn.make_way()
}

fn Store.begin_writing(edit self, is_log_bare: Bool) {
  @held = held.renew(@turn, @locations)
  if is_log_bare { @writer = log.Writer.open(@turn.folder) } else { @save_checkpoint() }
}

// Calls `action` again and again, until every page that it asks for is in memory.
fn Store.with_pages<T: Owned>(
  edit self,
  action: fn(edit Tree, edit Crew) -> T fails NotInMemory,
) -> T {
  loop {
    return action(edit @tree, edit @crew) catch missing {
      @tree.load(missing.page, @read_saved(missing.page))
      @meter.note_read(@locations[missing.page].size)
      continue
    }
  }
}

fn Store.read_saved(self, id: PageId) -> Page { page_file.read_page(@pages, id, @locations[id]) }

pub fn Store.start(edit self, take request: Request) -> WorkerId {
  require @writer is not none or not request.is_writer()

  @crew.start(request)
}

pub fn Store.kill(edit self, id: WorkerId) { @crew.kill(id) }

pub fn Store.revive(edit self, id: WorkerId) { @crew.revive(id) }

pub fn Store.forget(edit self, id: WorkerId) { @crew.forget(id) }

// Lets a worker take one step, and returns once what it did is durable. After a failure, the step
// may or may not have been saved, and the store has to be opened again.
pub fn Store.step(edit self, id: WorkerId) -> Event {
  claim if succeeds and result is :changed(_) { log.Writer.add returned _ }
  claim if succeeds { @unsynced.is_empty() }

  @make_room()
  @load_conditions(id)
  event = @step_unsynced(id)
  @sync()
  event
}

// The same, except that a sweep goes on for many steps, or until its events so far are enough.
// Those change no key, and with a sync for each, a batch on small pages would be slower than single
// writes.
pub fn Store.stride(edit self, id: WorkerId, are_enough: fn([Event]) -> Bool) -> List<Event> {
  // What it reports is in the log, or in a checkpoint that came in between.
  claim if succeeds and any event in result { event is :changed(_) } {
    log.Writer.add returned _ or log.restart returned _
  }

  claim if succeeds { @unsynced.is_empty() }

  if @crew.workers[id].request is not :sweep(_, _) { return [@step(id)] }

  var events = List<Event>()
  while @crew.workers.has(id) and events.size < stride_steps {
    invariant not @unsynced.is_empty()
      or log.restart returned _
      or every event in events { event is not :changed(_) }

    @make_room()
    events.push(@step_unsynced(id))
    if are_enough(events) { break }
  }

  @sync()
  events
}

// Runs a request to its end, and passes on each of its events.
pub fn Store.perform<E>(
  edit self,
  take request: Request,
  observe: fn(Event) fails E | io.Error | Damaged,
) {
  id = @start(request)
  while @crew.workers.has(id) {
    for event in @stride(id, _ => false) { observe(event) }
  }
}

pub fn Store.get(edit self, key: Str) -> Text? {
  var answer: Text? = none
  @perform(:get(key), event => if event is :found(_, value) { answer = value })
  answer
}

// Returns the conditions that would have held in place of the false ones, if it's refused.
pub fn Store.run_batch(edit self, take wanted: Batch) -> List<Condition>? {
  var refusal: List<Condition>? = none
  @perform(:batch(wanted), event => if event is :refused(corrections) { refusal = corrections })
  refusal
}

// For loading many keys. The key is only durable after the next `step` or `close`.
pub fn Store.put_unsynced(edit self, take key: Text, take value: Text) {
  id = @start(:put(key, value))
  while @crew.workers.has(id) {
    @make_room()
    _ = @step_unsynced(id)
  }
}

// Call this before each step, and never during one, whose pages have to be in memory together.
fn Store.make_room(edit self) {
  if not @meter.is_full() { return }

  @save_checkpoint_if_changed()
  @tree.unload_saved()
  @meter.note_emptied()
}

// Otherwise a batch would be judged again from its start, for each page that it found missing.
fn Store.load_conditions(edit self, id: WorkerId) {
  :batch(wanted) = @crew.workers[id].request else return
  for key in wanted.conditions.map(condition => copy condition.key) {
    _ = @with_pages((edit tree, edit _) => worker.look_up(tree, key))
  }
}

fn Store.step_unsynced(edit self, id: WorkerId) -> Event {
  claim if succeeds and result is :changed(step) { @unsynced.last() == step }

  event = @with_pages((edit tree, edit workers) => workers.step(id, edit tree))
  if event is :changed(step) {
    @meter.note_step(bytes.encode(step).size)
    @unsynced.push(step)
  }

  event
}

fn Store.sync(edit self) {
  claim before log.Writer.add(_, record, _) { record == bytes.encode(old @unsynced) }
  claim if succeeds and not (old @unsynced).is_empty() { log.Writer.add returned _ }
  claim if fails { @writer is none } else { @unsynced.is_empty() }

  if @unsynced.is_empty() { return }

  var writer = @take_writer()
  writer.add(bytes.encode(@unsynced), @turn.folder)
  @unsynced.clear()
  @writer = writer
}

// The writer is only put back after a success, so nothing is ever built on a write that failed.
fn Store.take_writer(edit self) -> log.Writer {
  @writer.take() else panic("a store isn't used after a failure")
}

fn Store.save_checkpoint_if_changed(edit self) {
  if @writer is none { return }

  // A batch's commit changes no page.
  if @tree.unsaved.is_empty() and @writer?.record_count == 0 { return }

  _ = @take_writer()
  @save_checkpoint()
}

// Saves the pages that have changed, starts a new log, and opens a writer on that.
fn Store.save_checkpoint(edit self) {
  claim before log.restart(_, _) { io.File.sync returned _ }
  claim before page_file.write_page(_, _, _) { io.File.sync never called }
  claim before Tree.mark_saved(_) { log.restart returned _ }

  // Until the log is replaced, recovery needs every block of the last checkpoint.
  claim before page_file.trim(_, free) { free.spares(old @locations) }
  claim before page_file.write_page(_, free, _) { free.spares(old @locations) }

  // A reader that went ahead of this writer may need those of any earlier one.
  claim before page_file.trim(_, free) { free.spares_blocks(old @held) }
  claim before page_file.write_page(_, free, _) { free.spares_blocks(old @held) }

  var space = Space.around(@locations)
  space.spare(@held)
  page_file.trim(@pages, space)
  for id in @tree.unsaved.keys().sorted() {
    contents = @tree.page(id) catch _ { panic("a page stays in memory until it's saved") }
    location = page_file.write_page(@pages, edit space, contents)
    if id == @locations.size { @locations.push(location) } else { @locations[id] = location }
  }

  @pages.sync()
  log.restart(@turn.folder, bytes.encode(Checkpoint { meta: @tree.meta, locations: @locations }))
  @tree.mark_saved()
  @meter.note_checkpoint(@tree.meta.backlog.byte_count())
  @unsynced.clear()
  @writer = log.Writer.open(@turn.folder)
}

// Leaves the next run nothing to replay. Workers that are under way are as good as killed.
pub fn Store.close(take self) { @save_checkpoint_if_changed() }

pub fn Store.survey(self) -> Survey {
  @visit_pages((_, _) => {})
}

pub fn Store.visit_pages(self, visit: fn(PageId, Page)) -> Survey {
  audit.survey(@tree.meta, id => @copy_of(id), (id, visited) => visit(id, visited))
}

fn Store.copy_of(self, id: PageId) -> Page {
  if id >= @tree.meta.page_count { fail audit.Flaw { page: id, problem: :unknown } }

  (copy @tree.page(id)) catch _ { @read_saved(id) }
}
