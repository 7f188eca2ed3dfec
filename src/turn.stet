// How the commands on one store take turns.
//
// The folder's lock keeps a writer apart from others, but goes to whoever asks at the right moment.
// So commands first stand in line. A writer waits for the writers before it, and then for the
// commands that are reading by then. Later readers go ahead meanwhile, since those may be waiting
// on them through a pipe. The writer then shuts the door on new ones, and doesn't wait for any that
// went ahead, which go on reading the store as it was. The next writer does wait for them.
//
// A place in line is a *mark*: a shared lock on one byte of the folder. That only takes permission
// to read it, and ends with its process.
import io
import system

pub type Access = read_only | read_write

// Each line is a range of bytes that begins here.
const line_size = 1 << 56
const writers = 0
const readers = line_size
const door = 2 * line_size

// `is_beside_readers` says that others may be reading the checkpoint that this turn began with.
pub type Turn {
  pub readonly folder: io.Folder,
  pub readonly is_beside_readers: Bool,
  lock: io.Lock?,
}

pub fn Turn.wait_for(path: Path, access: Access) -> Turn {
  folder = io.Folder.open_to_edit("{path}/")
  if access == :read_write {
    for line in [writers, readers] { wait_until_clear(folder, line, join(folder, line)) }
    set_mark(folder, door, :shared)
  } else {
    _ = join(folder, readers)
    wait_until_clear(folder, door, door + 1)
  }

  lock = folder.lock(shared: access == :read_only)
  Turn { is_beside_readers: is_marked(folder, readers, readers + line_size), folder, lock }
}

// A reader calls this once it has read the log. A writer that isn't in line yet will wait for it
// anyway, so with none there it keeps the lock, which is all that older builds go by.
pub fn Turn.make_way(edit self) {
  if is_marked(@folder, writers, writers + line_size) { @lock = none }
}

// Marks a place that's after every other in the line, and returns it.
fn join(folder: io.Folder, line: Int) -> Int {
  end = line + line_size
  loop {
    place = after_last_mark(folder, line, end)
    if place == end { fail folder.error("", :busy) }  // Some other program has locked every byte.

    // Of two that join at once, the later to set its mark sees the other's.
    set_mark(folder, place, :shared)
    if not is_marked(folder, place, end) { return place }

    set_mark(folder, place, :unlock)
  }
}

fn after_last_mark(folder: io.Folder, start: Int, end: Int) -> Int {
  if not is_marked(folder, start, end) { return start }

  var low = start, high = end
  while high - low > 1 {
    middle = low + (high - low) / 2
    if is_marked(folder, middle, end) { low = middle } else { high = middle }
  }

  high
}

fn wait_until_clear(folder: io.Folder, start: Int, end: Int) {
  began = Clock.monotonic()
  var has_said_why = false
  while is_marked(folder, start, end) {
    waited = Clock.monotonic() - began
    if waited >= 10s and not has_said_why {
      Log.line("blink: waiting for other commands on {folder.name}")
      has_said_why = true
    }

    if Timer.sleep(min(1ms + waited / 1000, 16ms)) is not :woke { fail folder.error("", :canceled) }
  }
}

// Only other commands' marks count.
fn is_marked(folder: io.Folder, start: Int, end: Int) -> Bool {
  if start == end { return false }

  match Disk.is_locked(folder.handle, start, end - start) {
    :locked => true
    :unlocked => false
    :failed(reason) => fail folder.error("", reason)
  }
}

fn set_mark(folder: io.Folder, at: Int, mode: system.Lock) {
  if Disk.lock(folder.handle, at, 1, mode) is :failed(reason) { fail folder.error("", reason) }
}
