// How the commands on one store take turns.
//
// The folder's lock keeps a writer apart from others, but goes to whoever asks at the right moment.
// So commands first stand in line, and a writer waits for all that came before it. Later readers go
// ahead meanwhile, since an earlier one may be waiting for them through a pipe. The writer then
// shuts the door on new ones. It doesn't wait for those that went ahead, but spares their blocks,
// so they go on reading the store as it was.
//
// A command shows where it stands by *marks*, which are shared locks on single bytes of the folder.
// Those only take permission to read it, and end with their process.
import bytes
import io
import system
import ./page_file { Location }

pub type Access = read_only | read_write

// Each byte before this one is a place in line.
const line_end = 1 << 56
const writer_in_line = line_end
const door_shut = line_end + 1
const reader_ahead = line_end + 2

// For each block of the page file, this has a place in line, before which a reader may want it.
// Only commands that are under way depend on it, so it isn't synced.
const held_file = "held"

pub type Turn { pub readonly folder: io.Folder, place: Int, lock: io.Lock? }

pub fn Turn.wait_for(path: Path, access: Access) -> Turn {
  folder = io.Folder.open_to_edit("{path}/")
  if access == :read_write { set_mark(folder, writer_in_line, :shared) }
  place = join(folder)
  if access == :read_write {
    wait_until_clear(folder, 0, place)
    set_mark(folder, door_shut, :shared)
  } else {
    wait_until_clear(folder, door_shut, door_shut + 1)
  }

  Turn { lock: folder.lock(shared: access == :read_only), folder, place }
}

// A reader calls this once it has read the log. A writer that isn't in line yet will wait for it.
pub fn Turn.make_way(edit self) {
  if not is_marked(@folder, writer_in_line, writer_in_line + 1) { return }

  set_mark(@folder, reader_ahead, :shared)
  @lock = none
}

// A writer calls this before it changes anything, with the pages of the checkpoint that it found.
// Returns the blocks that it has to spare. Some readers may be on older checkpoints, whose blocks
// the writers before it have listed.
pub fn Turn.hold_for_readers(self, locations: [Location]) -> List<u32> {
  if not is_marked(@folder, reader_ahead, reader_ahead + 1) {
    if @folder.exists(held_file) { @folder.remove(held_file, durable: false) }
    return []
  }

  // A power cut may garble the list, but leaves none of the readers that it was for.
  saved = @folder.read(held_file) catch io.Error { reason: :missing, .. } { [] }
  var limits = bytes.try_decode<List<Int>>(saved) else []

  // All who came before this writer have gone. Places start again once the line is empty.
  end = after_last_place(@folder)
  for edit limit in limits {
    limit = if limit <= @place { 0 } else { min(limit, end) }
  }

  for block in locations.flat_map(location => copy location.blocks) {
    if block >= limits.size { limits.grow_to(Int(block) + 1, 0) }
    limits[block] = end
  }

  @folder.save(held_file, bytes.encode(limits), durable: false)
  var held = List<u32>()
  for block, limit in limits {
    if limit > 0 { held.push(u32(block)) }
  }

  held
}

// Marks a place that's after every other, and returns it.
fn join(folder: io.Folder) -> Int {
  loop {
    place = after_last_place(folder)
    if place == line_end { fail folder.error("", :busy) }  // Another program has locked every byte.

    // Of two that join at once, the later to set its mark sees the other's.
    set_mark(folder, place, :shared)
    if not is_marked(folder, place, line_end) { return place }

    set_mark(folder, place, :unlock)
  }
}

fn after_last_place(folder: io.Folder) -> Int {
  if not is_marked(folder, 0, line_end) { return 0 }

  var low = 0, high = line_end
  while high - low > 1 {
    middle = low + (high - low) / 2
    if is_marked(folder, middle, line_end) { low = middle } else { high = middle }
  }

  high
}

fn wait_until_clear(folder: io.Folder, start: Int, end: Int) {
  began = Clock.monotonic()
  var has_said_why = false
  while is_marked(folder, start, end) {
    waited = Clock.monotonic() - began
    if waited >= 10s and not has_said_why {
      Log.line("blink: waiting for other commands on {folder.name}")
      has_said_why = true
    }

    if Timer.sleep(min(1ms + waited / 1000, 16ms)) is not :woke { fail folder.error("", :canceled) }
  }
}

// Only other commands' marks count.
fn is_marked(folder: io.Folder, start: Int, end: Int) -> Bool {
  if start == end { return false }

  match Disk.is_locked(folder.handle, start, end - start) {
    :locked => true
    :unlocked => false
    :failed(reason) => fail folder.error("", reason)
  }
}

fn set_mark(folder: io.Folder, at: Int, mode: system.Lock) {
  if Disk.lock(folder.handle, at, 1, mode) is :failed(reason) { fail folder.error("", reason) }
}
