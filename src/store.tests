import sim
import system { FakeDisk }
import ./audit { Unfinished }
import ./helpers { requests }

with Fs, Disk, FileInfo, FileControl = FakeDisk.new()

fn Store.put(edit self, key: Str, value: Str) {
  @perform(:put(key, value), _ => {})
}

fn Store.unfinished(self) -> List<Unfinished> { @survey().unfinished }

fn store_with(keys: Str, budget: Size = default_budget) -> Store {
  create("db", 4)
  var store = Store.open("db", :read_write, budget)
  for key in keys.words() { store.put(key, key) }
  store
}

test "keys outlast a power cut, whether or not the store was closed" {
  store = store_with("a b c d e f g h i j k l", budget: each(0, 300, default_budget))
  if each(true, false) { store.close() } else { _ = take store }
  Disk.restart(each(0..5))

  var reopened = Store.open("db", each(Access.all))
  for key in "a b c d e f g h i j k l".words() { expect reopened.get(key) == key }
  expect reopened.get("m") is none
}

test "a split stays unfinished through a restart, until a writer passes" {
  var store = store_with("a b c d e f")
  writer = store.start(:put("g", "g"))
  for _ in 0..2 { _ = store.step(writer) }
  if each(true, false) { store.close() } else { _ = take store }
  Disk.restart(0)

  var reopened = Store.open("db", :read_write)
  expect reopened.get("f") == "f" and reopened.get("g") is none
  expect reopened.unfinished() == [Unfinished { task: :post(1, 3), key: "e" }]
  reopened.put("cc", "cc")
  expect reopened.unfinished() == []
}

// Puts twelve keys and then deletes most of them, which takes every kind of step. Some keys get a
// second or a third value, and some come back after they were deleted. No value is used twice.
const plan: List<Request> =
  requests("a b a c d e f g h e i j k l k -a -b -c -d k -e -f -g a -h -i -j m n e o -a p")

// What the store should have once this many of the writes are done.
fn rows_after(writes: [Request], done: Int) -> Map<Text, Text> {
  var rows = Map<Text, Text>()
  for request in writes.first_items(done) {
    if request is :put(key, value) {
      rows[key] = value
    } else {
      _ = rows.swap_remove(request.key())
    }
  }

  rows
}

// Opens the store, and searches it for each key of these writes. It may have no others.
fn recovered_rows(writes: [Request]) -> Map<Text, Text> {
  var store = Store.open("db", :read_only), rows = Map<Text, Text>()
  for request in writes {
    if store.get(request.key()) is some(value) { rows[request.key()] = value }
  }

  expect store.survey().keys == rows.size
  rows
}

// Carries on with the plan from where it stopped. A small budget makes many checkpoints.
fn carry_on(edit done: Int) {
  var store = Store.open("db", :read_write, budget: 600)
  for request in plan[done..] {
    store.perform(request, _ => {})
    done += 1
  }

  store.close()
}

// The write that was under way may or may not be there, and all the earlier ones have to be.
fn expect_recovered(done: Int) {
  rows = recovered_rows(plan)
  expect rows == rows_after(plan, done) or rows == rows_after(plan, done + 1)
}

const most_changes = 220

test "the next two tests reach every write that the plan makes" {
  create("db", 4)
  before = Fs.changes_tried
  var done = 0
  carry_on(edit done)
  expect Fs.changes_tried - before <= most_changes
}

test "a power cut at any write loses nothing that was reported" {
  create("db", 4)
  var done = 0
  Disk.garbles_torn_writes = true
  Disk.power_loss_after = each(0..most_changes)
  carry_on(edit done) catch io.Error(_) {}
  Disk.restart(each(0..4))
  expect_recovered(done)

  carry_on(edit done)
  expect_recovered(plan.size)
}

test "nor does a failed write or sync, with another run and a power cut after it" {
  create("db", 4)
  var done = 0
  Fs.failing_changes = [each(0..most_changes)]
  carry_on(edit done) catch io.Error(_) {}
  Disk.power_loss_after = each(3, 8, 15, 1000)
  carry_on(edit done) catch io.Error(_) {}
  Disk.restart(each(0..2))
  expect_recovered(done)
}

const loaded: List<Request> = requests("h c k h a f l c b j d h g e k i")
const most_load_changes = 80

fn load_all() {
  var store = Store.open("db", :read_write, budget: 200)
  for request in loaded {
    if request is :put(key, value) { store.put_unsynced(key, value) }
  }

  store.close()
}

test "a load that's cut off leaves its first rows, and one that isn't leaves them all" {
  create("db", 4)
  cut = each(0..=most_load_changes)
  Disk.power_loss_after = cut
  var was_cut = false
  load_all() catch io.Error(_) { was_cut = true }
  Disk.restart(each(0..2))

  rows = recovered_rows(loaded)
  if was_cut {
    expect cut < most_load_changes
    expect any done in 0..=loaded.size { rows == rows_after(loaded, done) }
  } else {
    expect rows == rows_after(loaded, loaded.size)
  }
}

test "a create that's cut off has either worked, or can be run again" {
  Disk.power_loss_after = each(0..15)
  create("db", 4) catch _ {}
  Disk.restart(each(0..4))
  create("db", 4) catch io.Error { reason: :exists, .. } {}
  expect Store.open("db", :read_write).survey().keys == 0
}

test "create leaves an existing store alone" {
  store_with("a").close()
  expect create("db", 8) fails io.Error { reason: :exists, .. }
  io.remove("db/log")
  expect create("db", 8) fails io.Error { reason: :exists, .. }
}
