// The file that holds the pages as of the last checkpoint. A page takes one block or more.
//
// A changed page is never written over its saved copy. It goes to blocks that the last checkpoint
// doesn't use, so a crash can't tear a page that recovery needs.
import bytes
import crc
import io
import ./log { Damaged }
import ./page { Page, PageId }

const block_size = 4096

// Where a page is saved.
pub data Location { blocks: List<u32>, size: Size, checksum: u32 }

pub fn read_page(file: io.File, id: PageId, location: Location) -> Page {
  var saved = List<u8>()
  for block in location.blocks {
    saved.extend(file.read_exact(offset(block), block_size)
      else fail Damaged { what: "page {id} is missing" })
  }

  saved.truncate(location.size)
  unreadable = Damaged { what: "page {id} can't be read" }
  if crc.crc32(0, saved) != location.checksum { fail unreadable }

  bytes.try_decode<Page>(saved) else fail unreadable
}

fn offset(block: Int) -> Int { block * block_size }

// Hands out the blocks that a checkpoint doesn't use, lowest first.
pub type Space { is_used: List<Bool>, next: Size = 0 }

pub fn Space.around(locations: [Location]) -> Space {
  claim result.spares(locations)

  var space = Space { is_used: [] }
  for location in locations { space.spare(location.blocks) }
  space
}

pub fn Space.spare(edit self, blocks: [u32]) {
  claim @spares_blocks(blocks)
  claim every other: u32 {
    if (old self).is_taken(other) { @is_taken(other) }
  }

  for block in blocks { @reserve(block) }
}

spec fn Space.is_taken(self, block: Int) -> Bool {
  block < @next or (block < @is_used.size and @is_used[block])
}

// It won't hand out any of their blocks.
pub spec fn Space.spares(self, locations: [Location]) -> Bool {
  every location in locations {
    every block in location.blocks { @is_taken(block) }
  }
}

pub spec fn Space.spares_blocks(self, blocks: [u32]) -> Bool {
  every block in blocks { @is_taken(block) }
}

fn Space.reserve(edit self, block: u32) {
  claim every other: u32 {
    @is_taken(other) == (other == block or (old self).is_taken(other))
  }

  if block >= @is_used.size { @is_used.grow_to(Int(block) + 1, false) }
  @is_used[block] = true
}

fn Space.allocate(edit self) -> u32 {
  claim not (old self).is_taken(result) and @is_taken(result)
  claim every other: u32 {
    if (old self).is_taken(other) { @is_taken(other) }
  }

  while @next < @is_used.size and @is_used[@next] { @next += 1 }
  @next += 1
  u32(@next - 1)
}

// Cuts off what's after the last block in use. Besides saving room, this gets rid of any blocks
// whose first sync failed, which a disk may go on losing however often they're written.
pub fn trim(file: io.File, space: Space) {
  claim before io.File.resize(_, size) {
    every block: u32 { block < size / block_size or not space.is_taken(block) }
  }

  file.resize(offset(max(space.is_used.size, space.next)))
}

// The page isn't durable until the file is synced.
pub fn write_page(file: io.File, edit space: Space, contents: Page) -> Location {
  // It doesn't write over a block that the last checkpoint or an earlier page uses.
  claim before io.File.write_at(_, at, piece) {
    at % block_size == 0 and piece.size <= block_size and not (old space).is_taken(at / block_size)
  }

  claim every other: u32 {
    if (old space).is_taken(other) { space.is_taken(other) }
  }

  claim if succeeds {
    every block in result.blocks { space.is_taken(block) }
  }

  var saved = bytes.encode(contents)
  var location = Location { blocks: [], size: saved.size, checksum: crc.crc32(0, saved) }
  saved.grow_to(saved.size.round_up(block_size), 0)
  for piece in saved.chunks(block_size) {
    block = space.allocate()
    file.write_at(offset(block), piece)
    location.blocks.push(block)
  }

  location
}
