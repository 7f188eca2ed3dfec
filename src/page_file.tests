import system { FakeDisk }
import ./page { Entry }

with Fs, Disk, FileInfo, FileControl = FakeDisk.new()

fn leaf_with(value: Str) -> Page {
  var leaf = page.first_leaf()
  leaf.put(Entry { key: "key", content: :value(value) })
  leaf
}

test "a page of any size reads back" {
  file = io.open_to_write("pages")
  leaf = leaf_with("x".repeat(each(0, 4096, 100_000)))
  var space = Space.around([])
  expect read_page(file, 0, write_page(file, edit space, leaf)) == leaf
}

test "a new page goes in the gaps, and leaves the saved ones alone" {
  file = io.open_to_write("pages")
  var space = Space.around([])
  _ = write_page(file, edit space, leaf_with("dropped"))
  kept = write_page(file, edit space, leaf_with("kept"))

  space = Space.around([kept])
  expect write_page(file, edit space, leaf_with("x".repeat(5000))).blocks == [0, 2]
  expect read_page(file, 1, kept) == leaf_with("kept")
}

test "a changed byte, or a file that's cut short, is reported" {
  file = io.open_to_write("pages")
  var space = Space.around([])
  location = write_page(file, edit space, leaf_with("value"))
  at = each(0..location.size)
  if each(true, false) { file.resize(at) } else { file.write_at(at, [io.read("pages")[at] ^ 1]) }
  expect read_page(file, 0, location) fails Damaged { .. }
}
