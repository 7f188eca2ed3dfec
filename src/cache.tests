import io
import system { FakeDisk }
import ./batch { Batch, Write }
import ./store { Store, create }

with Fs, Disk, FileInfo, FileControl = FakeDisk.new()

test "the cache has room for its budget, its largest page and the saved backlog" {
  var meter = Meter.new(100)
  meter.note_checkpoint(20)
  for size in [500, 70] { meter.note_read(size) }
  meter.note_step(50)
  expect not meter.is_full()
  meter.note_step(1)
  expect meter.is_full()

  // The large page has gone, and the backlog hasn't.
  meter.note_emptied()
  meter.note_step(120)
  expect not meter.is_full()
  meter.note_step(1)
  expect meter.is_full()
}

type RowSize = Int where 0 <= it <= 20_000

test "rows in order cause checkpoints in proportion to their bytes, however large a page gets" (
  sizes: [RowSize; 4],
  page_keys: u8,
) {
  budget = 4000
  create("db", 4 + Int(page_keys))
  var store = Store.open("db", :read_write, budget), bytes_loaded = 0, logs = Set<List<u8>>()
  for number in 0..100 {
    value = "x".repeat(if number % 25 == 0 { sizes[number / 25] } else { 0 })
    store.put_unsynced(number.zero_pad(2), value)
    bytes_loaded += value.size + 20
    logs.add(io.read("db/log"))  // Each checkpoint makes a new one.
  }

  expect logs.size <= 2 + 2 * bytes_loaded / budget
}

fn bytes_written() -> Int { Disk.write_at.calls.sum(call => call.args.data.size) }

// Each row's key is its number, and the cache holds about ten rows of 1 KB.
const small_budget = 10_000

fn store_with_rows(count: Int, value: Str) -> Store {
  create("db", 16)
  var store = Store.open("db", :read_write, small_budget)
  for number in 0..count { store.put_unsynced(number.zero_pad(4), value) }
  store.close()
  Store.open("db", :read_write, small_budget)
}

test "a batch that replaces many times what the cache holds writes each row only a few times" {
  var store = store_with_rows(400, "o".repeat(1000))
  before = bytes_written()
  writes = List.filled_by(400, at => Write { key: at.zero_pad(4), value: "n".repeat(1000) })
  _ = store.run_batch(Batch { writes })
  store.close()
  expect bytes_written() - before < 5 * 400 * 1000
}

type Change = replace | add_between | delete
type Deliverer = own_worker | later_sweep | later_load

test "whatever a batch does and whoever delivers it, the writes are in proportion to the rows" (
  changes: [Change; 3],
  deliverer: Deliverer,
  is_large: Bool,
) {
  (count, value) = (if is_large { 600 } else { 150 }, "v".repeat(1000))
  var store = store_with_rows(count, value)
  before = bytes_written()
  writes = List.filled_by(count, at => match changes[at % changes.size] {
    :replace => Write { key: at.zero_pad(4), value }
    :add_between => Write { key: at.zero_pad(4) + "+", value }
    :delete => Write { key: at.zero_pad(4), value: none }
  })

  if deliverer == :own_worker {
    _ = store.run_batch(Batch { writes })
  } else {
    _ = store.step(store.start(:batch(Batch { writes })))
    _ = take store
    store = Store.open("db", :read_write, small_budget)
    if deliverer == :later_sweep {
      store.perform(:sweep("", "z"), _ => {})
    }

    if deliverer == :later_load {
      for write in writes { store.put_unsynced(write.key, "") }
    }
  }

  expect store.tree.meta.backlog.size() == 0
  store.close()

  // The batch is logged, then saved in a checkpoint or two, and then saved with its neighbors.
  expect bytes_written() - before < 6 * count * value.size
}
