import system { FakeDisk }
import ./helpers { leaf_with }

with Fs, Disk, FileInfo, FileControl = FakeDisk.new()

test "a page of any size reads back" {
  file = io.open_to_write("pages")
  leaf = leaf_with("key", "x".repeat(each(0, 4096, 100_000)))
  var space = Space.around([])
  expect read_page(file, 0, write_page(file, edit space, leaf)) == leaf
}

test "a new page goes in the gaps, and leaves the saved ones alone" {
  file = io.open_to_write("pages")
  var space = Space.around([])
  _ = write_page(file, edit space, leaf_with("key", "dropped"))
  kept = write_page(file, edit space, leaf_with("key", "kept"))

  space = Space.around([kept])
  expect write_page(file, edit space, leaf_with("key", "x".repeat(5000))).blocks == [0, 2]
  expect read_page(file, 1, kept) == leaf_with("key", "kept")
}

test "a changed byte, or a file that's cut short, is reported" {
  file = io.open_to_write("pages")
  var space = Space.around([])
  location = write_page(file, edit space, leaf_with("key", "value"))
  at = each(0..location.size)
  if each(true, false) { file.resize(at) } else { file.write_at(at, [io.read("pages")[at] ^ 1]) }
  expect read_page(file, 0, location) fails Damaged { .. }
}
