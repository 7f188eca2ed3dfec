// The blocks of the page file that are held for readers who went ahead of a writer (see turn.stet).
//
// Such a reader stays on the checkpoint that it found, and may outlast several writers. So each
// writer passes its holds on to the next, in a file. Only commands that are under way depend on
// that, so it isn't synced.
import bytes
import io
import ./page_file { Location }
import ./turn { Turn }

const name = "held"

// Each block has a *cutoff*. It's held for the readers whose places in line are before that.
type Holds { cutoffs: List<Int> }

// The cutoff of a block that isn't held, since no place is before the first.
const for_nobody = turn.first_place

// A writer calls this before it changes anything, with the pages of the checkpoint that it found.
// Returns the blocks that it has to spare.
pub fn renew(own_turn: Turn, locations: [Location]) -> List<u32> {
  folder = own_turn.folder
  if not own_turn.has_reader_ahead() {
    remove(folder)
    return []
  }

  var holds = Holds.read(folder)
  end = own_turn.end_of_line()
  holds.age(own_turn.place, end)
  holds.add(locations, end)
  holds.save(folder)
  holds.blocks()
}

fn remove(folder: io.Folder) {
  if folder.exists(name) { folder.remove(name, durable: false) }
}

// A power cut may garble the file, but leaves none of the readers that it was for.
fn Holds.read(folder: io.Folder) -> Holds {
  saved = folder.read(name) catch io.Error { reason: :missing, .. } { [] }
  Holds { cutoffs: bytes.try_decode<List<Int>>(saved) else [] }
}

fn Holds.save(self, folder: io.Folder) { folder.save(name, bytes.encode(@cutoffs), durable: false) }

fn Holds.age(edit self, writer: Int, end: Int) {
  for edit cutoff in @cutoffs { cutoff = aged(cutoff, writer, end) }
}

// Lowers a cutoff, so that its hold ends with the readers that it's for. That's safe because every
// reader is now between the writer's place and the end of the line: the writer has waited for all
// who came before it, and whoever joins later will find a later checkpoint. A cutoff can be beyond
// the end, because places are given out again once the last in line have left.
fn aged(cutoff: Int, writer: Int, end: Int) -> Int {
  // No reader that's still in line loses its hold.
  claim every reader: Int {
    if turn.first_place <= writer < reader < end { (reader < result) == (reader < cutoff) }
  }

  if cutoff <= writer { for_nobody } else { min(cutoff, end) }
}

// Holds these pages for every reader that's in line now.
fn Holds.add(edit self, locations: [Location], end: Int) {
  for location in locations {
    for block in location.blocks {
      if block >= @cutoffs.size { @cutoffs.grow_to(Int(block) + 1, for_nobody) }
      @cutoffs[block] = end
    }
  }
}

fn Holds.blocks(self) -> List<u32> {
  var held = List<u32>()
  for block, cutoff in @cutoffs {
    if cutoff > for_nobody { held.push(u32(block)) }
  }

  held
}
