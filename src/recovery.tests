// What a store has after its one writer is killed, fails or loses power. twin.tests does the same
// with several workers at a time.
import file_details
import io
import system { FakeDisk }
import ./audit { Unfinished }
import ./cache { default_budget }
import ./helpers { batch_of, requests }
import ./log { Damaged }
import ./stop { Stop }
import ./store { Store, create, put, recovered_rows, store_with }
import ./turn { Access }
import ./worker { Request }

with Fs, Disk, FileInfo, FileControl = FakeDisk.new()

test "keys outlast a power cut, whether or not the store was closed" {
  store = store_with("a b c d e f g h i j k l", budget: each(0, 300, default_budget))
  if each(true, false) { store.close() } else { _ = take store }
  Disk.restart(each(0..5))

  var reopened = Store.open("db", each(Access.all))
  for key in "a b c d e f g h i j k l".words() { expect reopened.get(key) == key }
  expect reopened.get("m") is none
}

test "a split stays unfinished through a restart, until a writer passes" {
  var store = store_with("a b c d e f")
  writer = store.start(:put("g", "g"))
  for _ in 0..2 { _ = store.step(writer) }
  if each(true, false) { store.close() } else { _ = take store }
  Disk.restart(0)

  var reopened = Store.open("db", :read_write)
  expect reopened.get("f") == "f" and reopened.get("g") is none
  expect reopened.survey().unfinished == [Unfinished { task: :post(1, 3), key: "e" }]
  put(edit reopened, "cc", "cc")
  expect reopened.survey().unfinished == []
}

// Puts twelve keys and then deletes most of them, which takes every kind of step. Some keys get a
// second or a third value, and some come back after they were deleted. No value is used twice.
const plan: List<Request> =
  requests("a b a c d e f g h e i j k l k -a -b -c -d k -e -f -g a -h -i -j m n e o -a p")

// What the store should have once this many of the writes are done.
fn rows_after(writes: [Request], done: Int) -> Map<Text, Text> {
  var rows = Map<Text, Text>()
  for request in writes.first_items(done) {
    if request is :put(key, value) {
      rows[key] = value
    } else {
      _ = rows.swap_remove(request.key())
    }
  }

  rows
}

// Carries on with the plan from where it stopped. A small budget makes many checkpoints.
fn carry_on(edit done: Int) {
  var store = Store.open("db", :read_write, budget: 600)
  for request in plan[done..] {
    store.perform(request, _ => {})
    done += 1
  }

  store.close()
}

// The write that was under way may or may not be there, and all the earlier ones have to be.
fn expect_recovered(done: Int) {
  rows = recovered_rows(plan)
  expect rows == rows_after(plan, done) or rows == rows_after(plan, done + 1)
}

const most_changes = 220

test "the plan makes no more than most_changes writes, so stopping at each of those covers it" {
  create("db", 4)
  before = Fs.changes_tried
  var done = 0
  carry_on(edit done)
  expect Fs.changes_tried - before <= most_changes
}

test "a power cut at any write loses nothing that was reported" {
  create("db", 4)
  var done = 0
  Disk.garbles_torn_writes = true
  _ = Stop.power_cut.after(each(0..most_changes), () => carry_on(edit done))
  Disk.restart(each(0..4))
  expect_recovered(done)

  carry_on(edit done)
  expect_recovered(plan.size)
}

test "a failed write or sync, another run and then a power cut lose nothing that was reported" {
  create("db", 4)
  var done = 0
  _ = Stop.failure.after(each(0..most_changes), () => {
    carry_on(edit done) catch io.Error(_) {}
    _ = Stop.power_cut.after(each(3, 8, 15, 1000), () => carry_on(edit done))
  })

  Disk.restart(each(0..2))
  expect_recovered(done)
}

// Whatever a reader finds now, it has to find again after a power cut.
fn expect_reads_to_last(writes: [Request], seed: Int = 0) {
  seen = recovered_rows(writes)
  Disk.restart(seed)
  expect recovered_rows(writes) == seen
}

test "a value that was read doesn't go back, if its writer was killed before the sync" {
  var store = store_with("a")
  _ = Stop.kill.after(1, () => put(edit store, "a", "new"))
  with Fs, Disk, FileInfo, FileControl = Disk.at_snapshot() { expect_reads_to_last(requests("a")) }
}

test "a value that was read doesn't go back, if its writer's sync failed" {
  var store = store_with("a")
  Disk.failing_syncs = 1
  expect put(edit store, "a", "new") fails io.Error { .. }
  _ = take store
  expect_reads_to_last(requests("a"))
}

test "a cut in a step that was read is reported, if its writer was killed before the receipt" {
  var store = store_with("a")
  _ = Stop.kill.after(2, () => put(edit store, "a", "new"))
  with Fs, Disk, FileInfo, FileControl = Disk.at_snapshot() {
    expect Store.open("db", :read_only).get("a") == "new"
    file = io.open_to_write("db/log")
    file.resize(file.size() - 1)
    expect Store.open("db", :read_only) fails Damaged { .. }
  }
}

const loaded: List<Request> = requests("h c k h a f l c b j d h g e k i")
const most_load_changes = 80

fn load_all() {
  var store = Store.open("db", :read_write, budget: 200)
  for request in loaded {
    if request is :put(key, value) { store.put_unsynced(key, value) }
  }

  store.close()
}

test "a load that's cut off leaves its first rows, and one that isn't leaves them all" {
  create("db", 4)
  cut = each(0..=most_load_changes)
  was_cut = Stop.power_cut.after(cut, () => load_all())
  Disk.restart(each(0..2))

  rows = recovered_rows(loaded)
  if was_cut {
    expect cut < most_load_changes
    expect any done in 0..=loaded.size { rows == rows_after(loaded, done) }
  } else {
    expect rows == rows_after(loaded, loaded.size)
  }
}

// A load's rows only reach the disk by checkpoints, and the plan's reach it by the log as well.
fn write_all(writes: [Request]) {
  var done = 0
  if writes == loaded { load_all() } else { carry_on(edit done) }
}

test "what's read after a kill at any write outlasts a power cut" {
  create("db", 4)
  writes = each(plan, loaded)
  at = each(0..most_changes)
  _ = Stop.kill.after(at, () => write_all(writes))
  with Fs, Disk, FileInfo, FileControl = Disk.at_snapshot() {
    expect_reads_to_last(writes, each(0, at + 1))
  }
}

test "what's read after any write or sync has failed outlasts a power cut" {
  create("db", 4)
  writes = each(plan, loaded)
  at = each(0..most_changes)
  _ = Stop.failure.after(at, () => write_all(writes))
  expect_reads_to_last(writes, each(0, at + 1))
}

// Whatever a reader finds now, no cut or flipped bit in the log can take away unnoticed.
fn expect_reads_to_be_vouched_for() {
  _ = recovered_rows(plan)
  file = io.read("db/log")
  seen = log.parse(file)
  for at in 0..file.size {
    var flipped = copy file
    flipped[at] ^= 1 << (at % 8)
    for damaged in [flipped, copy file[..at]] {
      found = log.parse(damaged) catch Damaged(_) { continue }
      expect found.checkpoint == seen.checkpoint and found.records == seen.records
    }
  }
}

test "however and wherever a writer stops, damage to what's then read is reported" {
  create("db", 4)
  (stop, at) = (each(Stop.all), each(0..most_changes))
  _ = stop.after(at, () => write_all(plan))
  if stop == :power_cut { Disk.restart(at) }
  if stop == :kill {
    with Fs, Disk, FileInfo, FileControl = Disk.at_snapshot() { expect_reads_to_be_vouched_for() }
  } else {
    expect_reads_to_be_vouched_for()
  }
}

// Leaves a log whose last step is synced and has no receipt.
fn stop_before_receipt() {
  var store = store_with("a b")
  before = io.read("db/log")
  put(edit store, "a", "new")
  _ = take store
  io.save("db/log", concat([before, io.read("db/log")[before.size..]]))
  expect log.parse(io.read("db/log")).missing_receipt is not none
}

test "two power cuts or failures in a row, as a reader adds a receipt, aren't taken for damage" {
  stop_before_receipt()
  Disk.garbles_torn_writes = true
  for _ in 0..2 {
    (stop, at) = each((Stop.power_cut, each(2..5)), (Stop.failure, 2))
    _ = stop.after(at, () => { _ = Store.open("db", :read_only) })
    Disk.restart(each(0..4))
  }

  expect Store.open("db", :read_only).get("a") == "new"
}

test "a store can be read with no permission to write, and isn't changed" {
  stop_before_receipt()
  before = io.read("db/log")
  for name in io.list_names("db") { file_details.chmod("db/{name}", 0o444) }
  file_details.chmod("db", 0o555)
  expect Store.open("db", :read_only).get("a") == "new"
  expect io.read("db/log") == before
}

test "a create that's cut off has either worked, or can be run again" {
  _ = Stop.power_cut.after(each(0..15), () => create("db", 4))
  Disk.restart(each(0..4))
  create("db", 4) catch io.Error { reason: :exists, .. } {}
  expect Store.open("db", :read_write).survey().keys == 0
}

// Each expects what the one before it wrote. They split pages, remove some and reuse them.
const batch_plan: List<Request> = [
  batch_of("a", "l k j i h g f e d c b a"),
  batch_of("a=new m", "-a -b -c -d -e -f -g m n"),
  batch_of("a m=new", "a b c -l -m"),
]

const keys_after_batches: List<Text> = [
  "",
  "a b c d e f g h i j k l",
  "h i j k l m n",
  "a b c h i j k n",
]

const most_batch_changes = 200

// Carries on from the first batch that wasn't reported, which may have been committed.
fn run_batches(edit done: Int, budget: Size, is_stepped: Bool) {
  var store = Store.open("db", :read_write, budget)
  for request in batch_plan[done..] {
    if is_stepped {
      id = store.start(request)
      while store.crew.workers.has(id) {
        if store.step(id) is :changed(:commit(_)) | :refused(_) { done += 1 }
      }
    } else if request is :batch(wanted) {
      _ = store.run_batch(wanted)
      done += 1
    }
  }

  store.close()
}

fn expect_whole_batches(done: Int) -> Text {
  keys = recovered_rows(requests("a b c d e f g h i j k l m n")).keys().join(" ")
  expect keys == keys_after_batches[done] or keys == keys_after_batches.get(done + 1)
  keys
}

test "a power cut or a failure at any write leaves all of a batch or none of it" {
  create("db", 4)
  var done = 0
  (budget, is_stepped) = each((120, false), (default_budget, false), (300, true))
  at = each(0..=most_batch_changes)
  Disk.garbles_torn_writes = true
  stop = each(Stop.power_cut, Stop.failure)
  was_cut = stop.after(at, () => run_batches(edit done, budget, is_stepped))
  expect at < most_batch_changes or not was_cut
  Disk.restart(each(0, at + 1))
  _ = expect_whole_batches(done)

  run_batches(edit done, budget, is_stepped)
  expect expect_whole_batches(done) == keys_after_batches[3]
}

test "a kill at any write leaves all of a batch or none, and that outlasts a power cut" {
  create("db", 4)
  var done = 0
  at = each(0..most_batch_changes)
  _ = Stop.kill.after(at, () => run_batches(edit done, budget: 120, is_stepped: false))
  with Fs, Disk, FileInfo, FileControl = Disk.at_snapshot() {
    writes = requests("a b c d e f g h i j k l m n")
    expect keys_after_batches.has(recovered_rows(writes).keys().join(" "))
    expect_reads_to_last(writes, each(0, at + 1))
  }
}

test "a batch that has just committed outlasts a power cut, and never undoes a later write" {
  var store = store_with("a b c d e f", budget: each(0, default_budget))
  id = store.start(batch_of("a=a f=f", "-a b x y z"))
  expect store.step(id) is :changed(:commit(_))
  if each(true, false) { store.close() } else { _ = take store }
  Disk.restart(each(0..3))

  var reopened = Store.open("db", :read_write)
  expect reopened.get("a") is none and reopened.get("z") == "new"
  expect reopened.survey().unfinished == [Unfinished { task: :deliver(5, "z"), key: "a" }]
  put(edit reopened, "y", "later")
  reopened.perform(:sweep("a", "z"), _ => {})
  expect reopened.survey().unfinished == [] and reopened.survey().keys == 8
  expect reopened.get("b") == "new" and reopened.get("y") == "later"
}
