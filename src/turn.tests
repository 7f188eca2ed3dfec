import sim
import system { FakeDisk }
import tasks
import ./batch { Batch, Write }
import ./store { Store, put, store_with }

with Fs, Disk, FileInfo, FileControl = FakeDisk.new()

test "readers share a turn, and keep the lock while no writer is in line" {
  io.make_folders("db")
  var turns = List.filled_by(3, _ => Turn.wait_for("db", :read_only))
  for edit reader in turns { reader.make_way() }
  expect io.lock("db/", 0s) fails io.Error { reason: :busy, .. }
  expect turns.size == 3
}

test "a new place is after all those that are taken, whichever have left" (leaves: [Bool; 8]) {
  io.make_folders("db")
  var staying = List<io.Folder>(), last = -1
  for has_left in leaves {
    folder = io.Folder.open_to_edit("db")
    place = join(folder)
    expect place > last
    if not has_left {
      staying.push(folder)
      last = place
    }
  }
}

test "a new place is after that of a command that joined during the search for it" {
  io.make_folders("db")
  (first, second) = (io.Folder.open_to_edit("db"), io.Folder.open_to_edit("db"))
  taken = each(0, 1, 1000)
  set_mark(first, taken, :shared)
  Disk.is_locked.answer_next(:unlocked)
  expect join(second) > taken
  expect not is_marked(first, 0, taken + 1)  // It has given up the place that it tried first.
}

// The rest of these tests run commands side by side, on a store. process.tests kills one in line.

// A pipeline is a reader that can't end until some later ones have.
type Visitor = reader | pipeline | writer
type Stay = Int where 5 <= it <= 25  // in milliseconds

const visited_keys = "a b c d e f g h i"

fn create_visited() {
  var store = store_with("")
  for key in visited_keys.words() { put(edit store, key, "") }

  store.close()
}

// A writer gives every key a new value, twice, and saves its pages as it goes. A reader has to find
// one value under all of them, and reads its pages from the disk both before and after its stay.
fn visit(visitor: Visitor, stay: Duration) {
  var store = Store.open("db", if visitor == :writer { :read_write } else { :read_only }, budget: 0)
  value = store.get("a") else panic("no key is deleted")
  _ = tasks.sleep(stay)
  if visitor == :pipeline { visit(:reader, 0s) }
  for key in visited_keys.words() { expect store.get(key) == value }
  if visitor != :writer { return }

  for added in ["?", "!"] {
    writes = visited_keys.words().map(key => Write { key, value: value + added })
    _ = store.run_batch(Batch { writes })
  }

  store.close()
}

test "however others keep coming, each command gets its turn and sees whole batches" (
  loops: [(Visitor, Stay); 4],
) {
  sim.set_max_delay(0ms)  // So only the stays and the waits take time.
  create_visited()

  // That's long enough for each loop to have a turn, with some readers between any two.
  patience = 30ms * 2 * loops.size
  start = Clock.monotonic()
  visits = tasks.map(loops, ((visitor, stay)) => {
    var count = 0
    while Clock.monotonic() - start < patience * 2 {
      arrival = Clock.monotonic()
      visit(visitor, Duration.from_ms(stay))
      expect Clock.monotonic() - arrival < patience
      if visitor == :writer { count += 1 }
    }

    count
  })

  expect Store.open("db", :read_only).get("i") == "!".repeat(visits.sum())
}

// Each visitor arrives and stays at its own times. Returns the second in which each one left.
fn departures(visits: [(Visitor, Duration, Duration)]) -> List<Int> {
  start = Clock.monotonic()
  tasks.map(visits, ((visitor, arrival, stay)) => {
    _ = tasks.sleep(arrival)
    visit(visitor, stay)
    (Clock.monotonic() - start).seconds()
  })
}

test "a writer waits for the readers before it, and not for one that comes while it waits" {
  create_visited()
  expect departures([
    (:pipeline, 0s, 2s),
    (:writer, 100ms, 0s),
    (:reader, 1s, 4s),  // It's still reading the first values when the writer has saved new ones.
    (:writer, 1500ms, 0s),
    (:reader, 3s, 0s),
  ]) == [2, 2, 5, 5, 3]
}

test "writers in line behind another don't wait for a reader that came after them" {
  create_visited()
  expect departures([
    (:reader, 0s, 2s),
    (:writer, 100ms, 0s),
    (:writer, 200ms, 0s),
    (:writer, 300ms, 0s),
    (:reader, 1s, 4s),
  ]) == [2, 2, 2, 2, 5]
}

// Each stays longer than all of those before it together.
test "no command waits for one that came later, whatever they are" (visitors: [Visitor; 5]) {
  sim.set_max_delay(0ms)
  create_visited()
  start = Clock.monotonic()
  _ = tasks.map_index(visitors.size, at => {
    stay = 40ms * (1 << at)
    _ = tasks.sleep(2ms * at)
    visit(visitors[at], stay)
    expect Clock.monotonic() - start < stay * 2
  })
}

test "the page file doesn't go on growing while readers and writers keep overlapping" {
  sim.set_max_delay(0ms)
  create_visited()
  var sizes = List<Int>()
  _ = tasks.all(
    () => for _ in 0..30 {
      visit(:writer, 1ms)
      sizes.push(io.read("db/pages").size)
    },
    () => tasks.map(
      [(Visitor.writer, 30, 1ms), (Visitor.reader, 40, 13ms), (Visitor.reader, 30, 17ms)],
      ((visitor, count, stay)) => for _ in 0..count { visit(visitor, stay) },
    ),
  )

  expect (sizes[10..].max() else 0) <= (sizes[..10].max() else 0) * 3 / 2
  visit(:writer, 0s)
  expect io.list_names("db") == ["log", "pages"]
}

test "a list of held blocks that a power cut has garbled does no harm" {
  create_visited()
  io.save("db/held", each("", "garbage"))
  expect departures([(:reader, 0s, 1s), (:writer, 100ms, 0s), (:reader, 500ms, 2s)]) == [1, 1, 2]
}
