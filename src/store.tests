// The tests of recovery are in recovery.tests and twin.tests, those of turns in turn.tests, and
// those of what a load or a batch costs in cache.tests.
import system { FakeDisk, FsError }
import ./helpers { batch_of, changes, requests }

with Fs, Disk, FileInfo, FileControl = FakeDisk.new()

pub fn put(edit store: Store, key: Str, value: Str) {
  store.perform(:put(key, value), _ => {})
}

// Creates a store called db, with four keys to a page. Each key is its own value.
pub fn store_with(keys: Str, budget: Size = default_budget) -> Store {
  create("db", 4)
  var store = Store.open("db", :read_write, budget)
  for key in keys.words() { put(edit store, key, key) }
  store
}

// Opens the store, and searches it for each key of these writes. It may have no others.
pub fn recovered_rows(writes: [Request]) -> Map<Text, Text> {
  var store = Store.open("db", :read_only), rows = Map<Text, Text>()
  for request in writes {
    if store.get(request.key()) is some(value) { rows[request.key()] = value }
  }

  expect store.survey().keys == rows.size
  rows
}

// The page as it is now, whether or not it's in memory.
pub fn page_of(store: Store, id: PageId) -> Page { store.copy_of(id) }

test "create leaves an existing store alone" {
  store_with("a").close()
  expect create("db", 8) fails io.Error { reason: :exists, .. }
  io.remove("db/log")
  expect create("db", 8) fails io.Error { reason: :exists, .. }
}

test "a load goes on in the store that it opened, when a backup is put in its place" {
  store_with("a").close()
  io.rename("db", "backup")
  var store = store_with("b")
  store.put_unsynced("c", "c")

  io.rename("db", "old")
  io.rename("backup", "db")
  store.close()
  expect recovered_rows(requests("a b c")).keys() == ["a"]
  expect Store.open("old", :read_only).survey().keys == 2
}

test "a block that still has what an older checkpoint put there is never read as data" {
  writes = requests("a b c d e f g a d g a d g")
  create("db", 4)
  var versions = List<List<u8>>()
  for request in writes {
    var store = Store.open("db", :read_write)
    store.perform(request, _ => {})
    store.close()
    versions.push(io.read("db/pages"))
  }

  latest = versions.pop() else panic("there were some writes")
  for older in versions {
    io.save("db/pages", latest)
    io.open_to_write("db/pages").write_at(0, older)
    expect recovered_rows(writes) fails Damaged { .. }
  }
}

test "a batch's later steps share a sync, which comes before they're reported" {
  var store = store_with("")
  id = store.start(batch_of("", "a b c d e f g h i j k l"))
  expect store.stride(id, _ => false) is [:changed(:commit(_))]
  expect changes(store.stride(id, _ => false)).size > 10
  expect log.parse(io.read("db/log")).records.size == 2
  _ = take store
  Disk.restart(each(0..3))
  expect Store.open("db", :read_only).survey().unfinished == []
}

test "closing a store leaves no commit to replay" {
  var store = store_with("a")
  store.save_checkpoint_if_changed()
  _ = store.step(store.start(batch_of("", "b")))
  store.close()
  expect log.parse(io.read("db/log")).is_bare
}

test "a store on a disk that can't sync can be read" {
  store_with("a").close()
  reason = each(FsError.read_only, FsError.invalid, FsError.unsupported)
  for _ in 0..2 { Disk.sync_yielding.answer_next(:failed(reason)) }
  expect recovered_rows(requests("a")).get("a") == "a"
}

test "a reader fails if the disk does, since what it would read might not last" {
  store_with("a").close()
  Disk.sync_yielding.answer_next(:failed(:other))
  expect Store.open("db", :read_only) fails io.Error { reason: :other, .. }
}
