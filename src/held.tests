// turn.tests tries these holds with real readers and writers.
fn page_at(blocks: List<u32>) -> Location { Location { blocks, size: 0, checksum: 0 } }

test "a block is held until a writer comes after all the readers that it was held for" {
  var holds = Holds { cutoffs: [] }
  holds.add([page_at([1, 4])], end: 3)
  holds.age(writer: 1, end: 6)
  holds.add([page_at([4]), page_at([2])], end: 6)
  expect holds.blocks() == [1, 2, 4]

  holds.age(writer: 3, end: 6)
  expect holds.blocks() == [2, 4]
  holds.age(writer: 6, end: 8)
  expect holds.blocks() == []
}

test "a hold from a longer line ends with the readers that are in line now" {
  var holds = Holds { cutoffs: [1000] }
  holds.age(writer: 0, end: 2)
  expect holds.blocks() == [0]
  holds.age(writer: 2, end: 4)
  expect holds.blocks() == []
}
