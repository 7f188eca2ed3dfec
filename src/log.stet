// The log file, which has a checkpoint and then the records that were added since.
//
// It begins with a signature, a random salt and two receipts. The checkpoint and each record are in
// a frame: the size in 8 bytes, a checksum of the contents, a checksum of that header, and then the
// contents. The header's checksum also covers the salt and the offset, so a frame is only valid
// where it was put.
//
// A receipt says how far the log has been synced, which tells a lost end from a torn write. It's
// written after one record's sync, and made durable by the next one's. The two take turns, so a
// power cut can only tear one of them. If a writer leaves its last record without one, the first
// reader adds it.
import crc
import io

pub const name = "log"

const signature = "blink 2\n"
const first_signature = "blink 1\n"  // Such a log has no receipts. It's read, but not added to.
const salt_size = 8
const receipt_size = 12
const receipt_offsets = [signature.size + salt_size, signature.size + salt_size + receipt_size]
const header_size = 16

pub type Damaged { pub what: Text }

pub Damaged is Shown {
  fn text(self) -> Text { "the store is damaged: {@what}" }
}

// `is_bare` says that it's in today's format and has nothing after the checkpoint, not even part of
// a record.
pub data Contents {
  checkpoint: [u8],
  records: List<[u8]>,
  is_bare: Bool,
  missing_receipt: Receipt?,
}

// A receipt for the last record, and where it belongs.
pub type Receipt { at: Size, bytes: List<u8> }

// Leaves out a last record that's incomplete, since a crash can do that to one that wasn't synced.
pub fn parse(file: [u8]) -> Contents {
  salt = salt_of(file) else fail Damaged { what: "the log has no signature" }
  has_receipts = file.starts_with(signature)
  synced = if has_receipts { synced_size(file, salt) } else { 0 }
  var at = signature.size + salt_size + if has_receipts { 2 * receipt_size } else { 0 }
  checkpoint = frame_at(file, at, salt) else fail Damaged { what: "the checkpoint can't be read" }
  at += header_size + checkpoint.size

  var records = List<[u8]>()
  while frame_at(file, at, salt) is some(record) {
    records.push(record)
    at += header_size + record.size
  }

  // Each record is synced before the next is written, so a crash can only have torn the last.
  if u64(at) < synced or has_successor(file, at, salt) {
    fail Damaged { what: "the log's record at byte {at} can't be read" }
  }

  lacks_receipt = has_receipts and not records.is_empty() and synced < u64(at)
  Contents {
    is_bare: has_receipts and at == file.size and records.is_empty(),
    missing_receipt: if lacks_receipt { next_receipt(file, at, salt) } else { none },
    checkpoint,
    records,
  }
}

// It takes the place of the older receipt, or of a torn one, so a power cut leaves the other.
// Readers that run side by side all choose the same.
fn next_receipt(file: [u8], size: Size, salt: u64) -> Receipt {
  [first, second] = receipt_offsets
  is_first_newer = receipt_at(file, first, salt) is some(synced)
    and (receipt_at(file, second, salt) else 0) <= synced
  at = if is_first_newer { second } else { first }
  Receipt { at, bytes: receipt(u64(size), at, salt) }
}

// Call this once the log is synced, and before any writer can replace it.
pub fn Receipt.add_to_log(self, folder: io.Folder) {
  file = folder.open_to_write(name, create: false)
  file.write_at(@at, @bytes)
  file.sync()
}

fn salt_of(file: [u8]) -> u64? {
  (try (file.strip_prefix(signature) else file.strip_prefix(first_signature))).le64(0)
}

fn synced_size(file: [u8], salt: u64) -> u64 {
  receipt_offsets.filter_map(at => receipt_at(file, at, salt)).max()
    else fail Damaged { what: "the log's receipts can't be read" }
}

fn receipt_at(file: [u8], at: Size, salt: u64) -> u64? {
  size = try file.le64(at)
  if file.slice(at, at + receipt_size) == receipt(size, at, salt) { size } else { none }
}

fn receipt(size: u64, at: Size, salt: u64) -> List<u8> {
  concat([size.le_bytes(), header_checksum(size.le_bytes(), at, salt).le_bytes()])
}

// Says whether something was written after the unreadable record that begins here.
fn has_successor(file: [u8], at: Size, salt: u64) -> Bool {
  if unchecked_frame_at(file, at, salt) is some(contents) {
    return at + header_size + contents.size < file.size
  }

  any later in at..file.size { frame_at(file, later, salt) is not none }
}

fn frame_at(file: [u8], at: Size, salt: u64) -> [u8]? {
  contents = try unchecked_frame_at(file, at, salt)
  if file.load_le32(at + 8) == crc.crc32(0, contents) { contents } else { none }
}

// Checks only the frame's header, so the contents that it returns may be damaged.
fn unchecked_frame_at(file: [u8], at: Size, salt: u64) -> [u8]? {
  header = try file.slice(at, at + header_size)
  size = header.load_le64(0)
  start = at + header_size
  if size > u64(file.size - start) { return none }
  if header.load_le32(12) != header_checksum(header[..12], at, salt) { return none }

  file[start..start + Int(size)]
}

fn header_checksum(header: [u8], at: Size, salt: u64) -> u32 {
  crc.crc32(crc.crc32(crc.crc32(0, salt.le_bytes()), u64(at).le_bytes()), header)
}

fn frame(contents: [u8], at: Size, salt: u64) -> List<u8> {
  var out = List<u8>()
  out.put_le64(u64(contents.size))
  out.put_le32(crc.crc32(0, contents))
  out.put_le32(header_checksum(out, at, salt))
  out.extend(contents)
  out
}

// Puts a log that has only this checkpoint in place of the old one, all at once.
pub fn restart(folder: io.Folder, checkpoint: [u8]) {
  salt = u64(Random.below(1 << 62))
  var head = concat([signature, salt.le_bytes()])
  for at in receipt_offsets { head.extend(receipt(0, at, salt)) }
  folder.save(name, head + frame(checkpoint, head.size, salt))
}

pub type Writer { file: io.File, salt: u64, size: Size, pub readonly record_count: Size = 0 }

// Opens a log that's bare and synced. Don't add to one that has an earlier run's records: if that
// run's last sync failed, its record may read back now and yet be missing after a power cut.
pub fn Writer.open(folder: io.Folder) -> Writer {
  file = folder.open_to_write(name, create: false)
  head = file.read_exact(0, signature.size + salt_size)
  salt = salt_of(head else []) else fail Damaged { what: "the log has no signature" }
  Writer { size: file.size(), file, salt }
}

// Returns once the record is durable. After a failure, don't use this writer again.
pub fn Writer.add(edit self, record: [u8], folder: io.Folder) {
  claim if succeeds { io.File.sync returned _ }
  claim before io.File.sync(_) {
    io.File.write_at(_, old @size, frame(record, old @size, old @salt)) returned _
  }

  claim if succeeds {
    @size == old @size + frame(record, old @size, old @salt).size
  }

  claim before Writer.write_receipt(_) { io.File.sync returned _ }

  framed = frame(record, @size, @salt)
  @file.write_at(@size, framed)
  @file.sync() catch e {
    // The record would still read back, though no later sync can save it. A handle whose sync has
    // failed refuses any change, so this takes a new one. If that fails too, e is what to report.
    folder.open_to_write(name, create: false).resize(@size) catch _ {}
    fail e
  }

  @size += framed.size
  @record_count += 1
  @write_receipt()
}

fn Writer.write_receipt(self) {
  at = receipt_offsets[@record_count % 2]
  @file.write_at(at, receipt(u64(@size), at, @salt))
}
