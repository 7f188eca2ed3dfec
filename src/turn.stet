// How the commands on one store take turns.
//
// The folder's lock keeps a writer apart from others, but goes to whoever asks at the right moment.
// So commands first stand in line, and a writer waits for all that came before it. Later readers go
// ahead meanwhile, since an earlier one may be waiting for them through a pipe. The writer then
// shuts the door on new ones. It doesn't wait for those that went ahead, but spares their blocks,
// so they go on reading the store as it was. held.stet keeps track of those blocks.
//
// A command shows where it stands by *marks*, which are shared locks on single bytes of the folder.
// Those only take permission to read it, and end with their process.
import io
import system

pub type Access = read_only | read_write

// Each byte from the first place up to this one is a place in line. The other marks come after.
const places_end = 1 << 56
pub const first_place = 0
const writer_in_line = places_end
const door_shut = places_end + 1
const reader_ahead = places_end + 2

pub type Turn { pub readonly folder: io.Folder, pub readonly place: Int, lock: io.Lock? }

pub fn Turn.wait_for(path: Path, access: Access) -> Turn {
  folder = io.Folder.open_to_edit("{path}/")
  if access == :read_write { set_mark(folder, writer_in_line, :shared) }
  place = join(folder)
  if access == :read_write {
    wait_until_clear(folder, first_place, place)
    set_mark(folder, door_shut, :shared)
  } else {
    wait_until_clear(folder, door_shut, door_shut + 1)
  }

  Turn { lock: folder.lock(shared: access == :read_only), folder, place }
}

// A reader calls this once it has read the log. A writer that isn't in line yet will wait for it.
pub fn Turn.make_way(edit self) {
  if not is_marked(@folder, writer_in_line, writer_in_line + 1) { return }

  set_mark(@folder, reader_ahead, :shared)
  @lock = none
}

// Says whether a reader that has made way for a writer is still at work.
pub fn Turn.has_reader_ahead(self) -> Bool { is_marked(@folder, reader_ahead, reader_ahead + 1) }

// Returns the place after those of all the other commands.
pub fn Turn.end_of_line(self) -> Int { after_last_place(@folder) }

// Marks a place that's after every other, and returns it.
fn join(folder: io.Folder) -> Int {
  loop {
    place = after_last_place(folder)

    // Another program has locked every byte.
    if place == places_end { fail folder.error("", :busy) }

    // Of two that join at once, the later to set its mark sees the other's.
    set_mark(folder, place, :shared)
    if not is_marked(folder, place, places_end) { return place }

    set_mark(folder, place, :unlock)
  }
}

fn after_last_place(folder: io.Folder) -> Int {
  if not is_marked(folder, first_place, places_end) { return first_place }

  var low = first_place, high = places_end
  while high - low > 1 {
    middle = low + (high - low) / 2
    if is_marked(folder, middle, places_end) { low = middle } else { high = middle }
  }

  high
}

fn wait_until_clear(folder: io.Folder, start: Int, end: Int) {
  began = Clock.monotonic()
  var has_said_why = false
  while is_marked(folder, start, end) {
    waited = Clock.monotonic() - began
    if waited >= 10s and not has_said_why {
      Log.line("blink: waiting for other commands on {folder.name}")
      has_said_why = true
    }

    if Timer.sleep(min(1ms + waited / 1000, 16ms)) is not :woke { fail folder.error("", :canceled) }
  }
}

// Only other commands' marks count.
fn is_marked(folder: io.Folder, start: Int, end: Int) -> Bool {
  if start == end { return false }

  match Disk.is_locked(folder.handle, start, end - start) {
    :locked => true
    :unlocked => false
    :failed(reason) => fail folder.error("", reason)
  }
}

fn set_mark(folder: io.Folder, at: Int, mode: system.Lock) {
  if Disk.lock(folder.handle, at, 1, mode) is :failed(reason) { fail folder.error("", reason) }
}
