import system { FakeDisk }
import ./stop { Stop }

with Fs, Disk, FileInfo, FileControl = FakeDisk.new()

fn here() -> io.Folder { io.Folder.open_to_edit(".") }

fn log_with(records: [Str]) -> List<u8> {
  restart(here(), "checkpoint")
  var writer = Writer.open(here())
  for record in records { writer.add(record, here()) }
  io.read("log")
}

// The log as a power cut can leave it during the last record's sync. That record has no receipt
// yet, and the receipt for the one before it is lost.
fn log_while_syncing(records: [Str]) -> List<u8> {
  var file = log_with(records)
  salt = salt_of(file) else panic("it has a signature")
  var synced = file.size
  for record in records.last_items(2) { synced -= header_size + record.size }
  for at in receipt_offsets {
    for index, byte in receipt(u64(synced), at, salt) { file[at + index] = byte }
  }

  file
}

fn records_in(file: [u8]) -> Text {
  parse(file).records.map(record => record.utf8_lossy()).join(" ")
}

// The last record of these logs, "three", takes this many bytes.
const last_frame_size = header_size + 5

test "records read back in order, and survive a power cut" {
  _ = log_with(["one", "two", "three"])
  Disk.restart(each(0..10))
  file = io.read("log")
  expect parse(file).checkpoint == "checkpoint".bytes and records_in(file) == "one two three"
}

test "a record whose sync fails is taken back" {
  restart(here(), "checkpoint")
  var writer = Writer.open(here())
  writer.add("one", here())
  Disk.failing_syncs = 1
  expect writer.add("two", here()) fails io.Error { .. }
  expect records_in(io.read("log")) == "one"
}

test "a log is bare only if nothing follows its checkpoint" {
  expect parse(log_with([])).is_bare
  expect not parse(log_with([]) + [0]).is_bare and not parse(log_with(["one"])).is_bare
}

test "a last record that's cut short, or ends in zeros, is left out if it wasn't synced" {
  file = log_while_syncing(["one", "two", "three"])
  for lost in 1..=last_frame_size {
    kept = copy file[..file.size - lost]
    expect records_in(kept) == "one two"
    expect records_in(kept + List.filled(lost, u8(0))) == "one two"
  }
}

test "a changed byte anywhere before the last record is reported, unless it's in a receipt" {
  file = log_while_syncing(["one", "two", "three"])
  for at in 0..file.size - last_frame_size {
    var changed = copy file
    changed[at] ^= 0x10
    if receipt_offsets.any(start => start <= at < start + receipt_size) {
      expect records_in(changed) == "one two three"
    } else {
      expect parse(changed) fails Damaged { .. }
    }
  }
}

test "a damaged record is reported even if the last one, which follows it, was cut short" {
  var file = log_while_syncing(["one", "two", "three"])
  file[file.size - last_frame_size - 1] ^= 0x10
  for lost in 1..last_frame_size { expect parse(file[..file.size - lost]) fails Damaged { .. } }
}

// Passes on each copy of the file that has some stretch cut off, wiped or garbled.
fn each_damaged(file: [u8], check: fn([u8])) {
  for from in 0..file.size {
    check(file[..from])
    for size in [1, header_size, 50, file.size] {
      for is_wiped in [true, false] {
        var damaged = copy file
        for at in from..min(from + size, file.size) {
          damaged[at] = if is_wiped { 0 } else { ~file[at] }
        }

        check(damaged)
      }
    }
  }
}

const words: [Str] = ["one", "two", "three", "four", "five"]

test "whatever is damaged, that's reported or else every record that was added is read" {
  added = words[..each(0..=words.size)]
  each_damaged(log_with(added), file => {
    found = records_in(file) catch Damaged(_) { return }
    expect found == added.join(" ")
  })
}

test "after a power cut at any write, damage can only hide the last record that was added" {
  restart(here(), "checkpoint")
  var writer = Writer.open(here()), added = 0
  Disk.garbles_torn_writes = true
  _ = Stop.power_cut.after(
    each(0..16),
    () => for record in words {
      writer.add(record, here())
      added += 1
    },
  )

  Disk.restart(each(0..6))
  expect records_in(io.read("log")).starts_with(words[..added].join(" "))
  each_damaged(io.read("log"), file => {
    found = records_in(file) catch Damaged(_) { return }
    expect found.starts_with(words[..max(added - 1, 0)].join(" "))
  })
}

test "a reader's receipt can be torn, even if a power cut has already torn one" {
  var file = log_while_syncing(["one", "two", "three"])
  file[each(receipt_offsets)] ^= 0x10
  missing = parse(file).missing_receipt else panic("the last record has none")
  file[missing.at] ^= 0x01
  expect records_in(file) == "one two three"
}

test "a log that its writer completed needs no receipt from a reader" {
  expect parse(log_with(words[..each(0..4)])).missing_receipt is none
}

test "a record that's left over from an older log isn't read" {
  older = log_with(["one"])
  newer = log_with([])
  expect records_in(concat([newer, older[newer.size..]])) == ""
}
