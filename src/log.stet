// The log file, which has a checkpoint and then the records that were added since.
//
// It begins with a signature and a random salt. The checkpoint and each record are in a frame: the
// size in 8 bytes, a checksum of the contents, a checksum of that header, and then the contents.
// The header's checksum also covers the salt and the offset, so a frame is only valid where it was
// put.
import crc
import io

const signature = "blink 1\n"
const salt_size = 8
const header_size = 16

pub type Damaged { pub what: Text }

pub Damaged is Shown {
  fn text(self) -> Text { "the store is damaged: {@what}" }
}

// `is_bare` says that there's nothing after the checkpoint, not even part of a record.
pub data Contents { checkpoint: [u8], records: List<[u8]>, is_bare: Bool }

// Leaves out a last record that's incomplete, since a crash can do that to one that wasn't synced.
pub fn parse(file: [u8]) -> Contents {
  salt = salt_of(file) else fail Damaged { what: "the log has no signature" }
  var at = signature.size + salt_size
  checkpoint = frame_at(file, at, salt) else fail Damaged { what: "the checkpoint can't be read" }
  at += header_size + checkpoint.size

  var records = List<[u8]>()
  while frame_at(file, at, salt) is some(record) {
    records.push(record)
    at += header_size + record.size
  }

  // Each record is synced before the next is written, so a crash can only have torn the last.
  if has_successor(file, at, salt) {
    fail Damaged { what: "the log's record at byte {at} can't be read" }
  }

  Contents { checkpoint, records, is_bare: at == file.size and records.is_empty() }
}

fn salt_of(file: [u8]) -> u64? { (try file.strip_prefix(signature)).le64(0) }

// Says whether something was written after the unreadable record that begins here.
fn has_successor(file: [u8], at: Size, salt: u64) -> Bool {
  if unchecked_frame_at(file, at, salt) is some(contents) {
    return at + header_size + contents.size < file.size
  }

  any later in at..file.size { frame_at(file, later, salt) is not none }
}

fn frame_at(file: [u8], at: Size, salt: u64) -> [u8]? {
  contents = try unchecked_frame_at(file, at, salt)
  if file.load_le32(at + 8) == crc.crc32(0, contents) { contents } else { none }
}

// Checks only the frame's header, so the contents that it returns may be damaged.
fn unchecked_frame_at(file: [u8], at: Size, salt: u64) -> [u8]? {
  header = try file.slice(at, at + header_size)
  size = header.load_le64(0)
  start = at + header_size
  if size > u64(file.size - start) { return none }
  if header.load_le32(12) != header_checksum(header[..12], at, salt) { return none }

  file[start..start + Int(size)]
}

fn header_checksum(header: [u8], at: Size, salt: u64) -> u32 {
  crc.crc32(crc.crc32(crc.crc32(0, salt.le_bytes()), u64(at).le_bytes()), header)
}

fn frame(contents: [u8], at: Size, salt: u64) -> List<u8> {
  var out = List<u8>()
  out.put_le64(u64(contents.size))
  out.put_le32(crc.crc32(0, contents))
  out.put_le32(header_checksum(out, at, salt))
  out.extend(contents)
  out
}

// Puts a log that has only this checkpoint in place of the old one, all at once.
pub fn restart(path: Path, checkpoint: [u8]) {
  salt = u64(Random.below(1 << 62))
  head = concat([signature, salt.le_bytes()])
  io.save(path, head + frame(checkpoint, head.size, salt))
}

pub type Writer { file: io.File, salt: u64, size: Size }

// Opens a log that's bare. Don't add to one that an earlier run added to: if that run's last sync
// failed, its record can be read back now and yet be missing after a power cut.
pub fn Writer.open(path: Path) -> Writer {
  file = io.open_to_write(path, create: false)
  head = file.read_exact(0, signature.size + salt_size)
  salt = salt_of(head else []) else fail Damaged { what: "the log has no signature" }
  Writer { size: file.size(), file, salt }
}

// Returns once the record is durable. After a failure, don't use this writer again.
pub fn Writer.add(edit self, record: [u8]) {
  claim if succeeds { io.File.sync returned _ }
  claim before io.File.sync(_) { io.File.write_at returned _ }

  framed = frame(record, @size, @salt)
  @file.write_at(@size, framed)
  @file.sync()
  @size += framed.size
}
