import system { FakeDisk }

with Fs, Disk, FileInfo, FileControl = FakeDisk.new()

test "readers share a turn, and keep the lock while no writer is in line" {
  io.make_folders("db")
  var turns = List.filled_by(3, _ => Turn.wait_for("db", :read_only))
  for edit reader in turns { reader.make_way() }
  expect io.lock("db/", 0s) fails io.Error { reason: :busy, .. }
  expect turns.size == 3
}

test "a new place is after all those that are taken, whichever have left" (leaves: [Bool; 8]) {
  io.make_folders("db")
  var staying = List<io.Folder>(), last = -1
  for has_left in leaves {
    folder = io.Folder.open_to_edit("db")
    place = join(folder)
    expect place > last
    if not has_left {
      staying.push(folder)
      last = place
    }
  }
}

test "so it is if another command joins while this one is looking for a place" {
  io.make_folders("db")
  (first, second) = (io.Folder.open_to_edit("db"), io.Folder.open_to_edit("db"))
  taken = each(0, 1, 1000)
  set_mark(first, taken, :shared)
  Disk.is_locked.answer_next(:unlocked)
  expect join(second) > taken
  expect not is_marked(first, 0, taken + 1)  // It has given up the place that it tried first.
}
