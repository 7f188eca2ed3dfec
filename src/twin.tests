// Runs several workers on a store beside its twin, a tree in memory that takes the same steps under
// the referee.
import random
import sorted { SortedMap }
import system { FakeDisk }
import ./crew { Crew, WorkerId }
import ./helpers { Bench, batch_of, bench_with, changes, requests }
import ./referee { Referee }
import ./script { StepKind }
import ./stop { Stop }
import ./store { Store, create, page_of }
import ./tree { NotInMemory }
import ./worker { Event, Request }

with Fs, Disk, FileInfo, FileControl = FakeDisk.new()

data Twin {
  bench: Bench,
  referee: Referee,
  events: List<Event> = [],
  stepping: WorkerId? = none,  // the worker whose step the store has begun and not reported
}

fn Twin.new() -> Twin {
  bench = bench_with("")
  Twin { referee: Referee.new(SortedMap(), bench.survey()), bench }
}

fn Twin.matches(self, store: Store) -> Bool {
  store.tree.meta == @bench.tree.meta
    and every id in 0..store.tree.meta.page_count { page_of(store, id) == @bench.tree.page(id) }
}

fn Twin.start(edit self, edit store: Store, request: Request) -> WorkerId {
  id = store.start(request)
  expect id == @bench.crew.start(request)
  id
}

fn Twin.step(edit self, edit store: Store, id: WorkerId) {
  @stepping = id
  event = store.step(id)
  @stepping = none
  expect event == @bench.watched_step(id, edit @referee)
  @events.push(event)
}

fn Twin.finish(edit self, edit store: Store, id: WorkerId) {
  while store.crew.workers.has(id) { @step(edit store, id) }
}

fn Twin.perform(edit self, edit store: Store, all: [Request]) {
  for request in all {
    id = @start(edit store, request)
    @finish(edit store, id)
  }
}

// Keeps four workers under way, gives them uneven turns, and kills a few.
fn Twin.interleave(edit self, all: [Request], seed: Int, budget: Size) {
  var store = Store.open("db", :read_write, budget), rng = random.new(seed), started = 0
  while started < all.size or not store.crew.workers.is_empty() {
    if started < all.size and store.crew.workers.size < 4 {
      _ = @start(edit store, all[started])
      started += 1
      continue
    }

    ids = store.crew.workers.keys().sorted()
    id = ids[max(rng.below(ids.size), rng.below(ids.size))]
    if rng.below(25) == 0 {
      store.kill(id)
      @bench.crew.kill(id)
    } else {
      @step(edit store, id)
    }
  }

  store.close()
}

// Every page has to be as it was just before the step that was under way, or just after it.
fn Twin.expect_recovered(edit self) {
  var store = Store.open("db", :read_only)
  if @stepping.take() is some(id) and not @matches(store) {
    _ = @bench.watched_step(id, edit @referee)
  }

  expect @matches(store)
  @referee.check_survey(store.survey())
  for (key, value) in @referee.committed.pairs() { expect store.get(key) == value }
  @bench.crew = Crew.new()
}

// New writers complete what the others left, and the referee sees each split posted once.
fn Twin.expect_to_be_finished(edit self) {
  var store = Store.open("db", :read_write)
  while store.survey().unfinished.first() is some(work) { @perform(edit store, [:tidy(work.key)]) }
  @referee.check_survey(store.survey())
}

test "a paused worker goes on after its page was removed, saved and dropped from memory" {
  create("db", 4)
  var store = Store.open("db", :read_write, budget: 0), twin = Twin.new()
  twin.perform(edit store, requests("a b c d e f g h"))
  paused = twin.start(edit store, each(requests("?c c.. c -c")))
  twin.step(edit store, paused)

  twin.perform(edit store, requests("-c -d c i ?i"))
  expect store.tree.page(1) fails NotInMemory { page: 1 }
  expect store.tree.page(0) fails NotInMemory { page: 0 }
  expect changes(twin.events).has(:split(3, 4))

  twin.events.clear()
  twin.finish(edit store, paused)
  expect twin.events[0] == :forwarded(1, 0)
  twin.perform(edit store, requests("j k"))
  expect changes(twin.events).has(:split(4, 1)) and twin.matches(store)
}

test "interleaved workers take the same steps, however often pages are dropped" (seed: u32) {
  var rng = random.new(seed), words = ""
  for turn in 0..160 {
    key = rng.below(30)
    words.add(match rng.below(8) {
      0 => "?{key} "
      1 => "{key}.. "
      else => if turn % 100 < 50 { "{key} " } else { "-{turn % 30} " }
    })
  }

  create("db", 4)
  var twin = Twin.new()
  twin.interleave(requests(words), seed, budget: [0, 100, 600][seed % 3])
  twin.expect_recovered()
}

test "interleaved batches take the same steps, however often pages are dropped" (seed: u32) {
  var rng = random.new(seed), all = List<Request>()
  for turn in 0..50 {
    first = 10 + rng.below(20)
    sign = if turn % 30 < 15 { "" } else { "-" }
    written = List.filled_by(rng.below(8), at => "{sign}{first + at}").join(" ")
    all.push(batch_of(["", "{first}", "{first}=new"][rng.below(3)], written))
    all.append(requests(["{first}", "-{first}", "?{first}", "{first}.."][rng.below(4)]))
  }

  create("db", 4)
  var twin = Twin.new()
  twin.interleave(all, seed, budget: [0, 100, 600][seed % 3])
  twin.expect_recovered()
  twin.expect_to_be_finished()
}

const busy_plan: List<Request> = requests(
  "a b c d e a f ?e g h c.. i e j -a -b ?b -c -d b.. -e -f -g -h ?h -i -a -b -c -d -e j k l m ?j n e o"
) + [batch_of("a", "a b c d p -j -k"), batch_of("a", "a -m"), :put("b", "later"), :get("p")]

const most_busy_changes = 340

fn Twin.work(edit self) { @interleave(busy_plan, seed: 1, budget: 120) }

test "the busy plan takes every kind of step, in no more than most_busy_changes writes" {
  create("db", 4)
  before = Fs.changes_tried
  var twin = Twin.new()
  twin.work()
  expect Fs.changes_tried - before <= most_busy_changes

  steps = changes(twin.events)
  expect Set.of(steps.map(step => script.kind_of(step))) == Set.of(StepKind.all)

  // A script has one kind for these two.
  expect steps.any(step => step is :post(_, _, _)) and steps.any(step => step is :grow(_, _, _))

  added = steps.filter_map(step => step.new_page())
  expect Set.of(added).size < added.size                  // A page is reused.
  expect Fs.changes_tried - before > 2 * steps.size + 40  // There are several checkpoints.
}

test "a power cut or a failure at any write among several workers leaves whole steps" {
  create("db", 4)
  var twin = Twin.new()
  Disk.garbles_torn_writes = true
  at = each(0..most_busy_changes)
  _ = each(Stop.power_cut, Stop.failure).after(at, () => twin.work())
  Disk.restart(each(0, at + 1))
  twin.expect_recovered()

  twin.expect_to_be_finished()
  Disk.restart(0)
  twin.expect_recovered()
}
