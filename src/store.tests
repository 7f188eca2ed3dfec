import sim
import system { FakeDisk }
import ./audit { Unfinished }

with Fs, Disk, FileInfo, FileControl = FakeDisk.new()

fn Store.put(edit self, key: Str, value: Str) {
  @perform(:put(key, value), _ => {})
}

fn Store.unfinished(self) -> List<Unfinished> { @survey().unfinished }

fn store_with(keys: Str, budget: Size = default_budget) -> Store {
  create("db", 4)
  var store = Store.open("db", :read_write, budget)
  for key in keys.words() { store.put(key, key) }
  store
}

test "keys outlast a power cut, whether or not the store was closed" {
  store = store_with("a b c d e f g h i j k l", budget: each(0, 300, default_budget))
  if each(true, false) { store.close() } else { _ = take store }
  Disk.restart(each(0..5))

  var reopened = Store.open("db", each(Access.all))
  for key in "a b c d e f g h i j k l".words() { expect reopened.get(key) == key }
  expect reopened.get("m") is none
}

test "a split stays unfinished through a restart, until a writer passes" {
  var store = store_with("a b c d e f")
  writer = store.start(:put("g", "g"))
  for _ in 0..2 { _ = store.step(writer) }
  if each(true, false) { store.close() } else { _ = take store }
  Disk.restart(0)

  var reopened = Store.open("db", :read_write)
  expect reopened.get("f") == "f" and reopened.get("g") is none
  expect reopened.unfinished() == [Unfinished { task: :post(1, 3), key: "e" }]
  reopened.put("cc", "cc")
  expect reopened.unfinished() == []
}

// Puts twelve keys and then deletes most of them, which takes every kind of step.
const plan: List<(Text, Bool)> =
  "a b c d e f g h i j k l -a -b -c -d -e -f -g -h -i -j m n o p".words()
    .map(word => (Text(word.trim_prefix("-")), not word.starts_with("-")))

fn keys_after(done: Int) -> Set<Text> {
  var keys = Set<Text>()
  for (key, is_put) in plan[..done] {
    if is_put { keys.add(key) } else { _ = keys.swap_remove(key) }
  }

  keys
}

// Carries on with the plan from where it stopped. A small budget makes many checkpoints.
fn carry_on(edit done: Int) {
  var store = Store.open("db", :read_write, budget: 600)
  for (key, is_put) in plan[done..] {
    store.perform(if is_put { :put(key, key) } else { :delete(key) }, _ => {})
    done += 1
  }

  store.close()
}

// The write that was under way may or may not be there, and all the earlier ones have to be.
fn expect_recovered(done: Int) {
  var store = Store.open("db", :read_only), found = Set<Text>()
  for (key, _) in plan {
    if store.get(key) == key { found.add(key) }
  }

  expect found == keys_after(done) or found == keys_after(min(done + 1, plan.size))
  expect store.survey().keys == found.size
}

const most_changes = 220

test "the next two tests reach every write that the plan makes" {
  create("db", 4)
  before = Fs.changes_tried
  var done = 0
  carry_on(edit done)
  expect Fs.changes_tried - before <= most_changes
}

test "a power cut at any write loses nothing that was reported" {
  create("db", 4)
  var done = 0
  Disk.garbles_torn_writes = true
  Disk.power_loss_after = each(0..most_changes)
  carry_on(edit done) catch io.Error(_) {}
  Disk.restart(each(0..4))
  expect_recovered(done)

  carry_on(edit done)
  expect_recovered(plan.size)
}

test "nor does a failed write or sync, with another run and a power cut after it" {
  create("db", 4)
  var done = 0
  Fs.failing_changes = [each(0..most_changes)]
  carry_on(edit done) catch io.Error(_) {}
  Disk.power_loss_after = each(3, 8, 15, 1000)
  carry_on(edit done) catch io.Error(_) {}
  Disk.restart(each(0..2))
  expect_recovered(done)
}

test "a load that's cut off leaves its first rows" {
  create("db", 4)
  keys = "h c k a f l b j d g e i".words().list()
  Disk.power_loss_after = each(0..80)
  load_all(keys) catch io.Error(_) {}
  Disk.restart(each(0..2))

  var store = Store.open("db", :read_only)
  count = store.survey().keys
  for key in keys[..count] { expect store.get(key) == key }
}

fn load_all(keys: [Str]) {
  var store = Store.open("db", :read_write, budget: 200)
  for key in keys { store.put_unsynced(key, key) }
  store.close()
}

test "a create that's cut off has either worked, or can be run again" {
  Disk.power_loss_after = each(0..15)
  create("db", 4) catch _ {}
  Disk.restart(each(0..4))
  create("db", 4) catch io.Error { reason: :exists, .. } {}
  expect Store.open("db", :read_write).survey().keys == 0
}

test "create leaves an existing store alone" {
  store_with("a").close()
  expect create("db", 8) fails io.Error { reason: :exists, .. }
  io.remove("db/log")
  expect create("db", 8) fails io.Error { reason: :exists, .. }
}
