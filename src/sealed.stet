// Checksums for everything that the engine writes.
import io
import xxh

pub const seal_bytes = 8

// A file doesn't hold what the engine wrote there.
pub data Damaged { file: Text }

pub Damaged is Shown {
  fn text(self) -> LogLine { "{@file} is damaged" }
}

// The checksum depends on `position`, so a record that turns up in another's place is caught too.
pub fn seal(contents: [u8], position: Size) -> List<u8> {
  concat([contents, xxh.xxh64(contents, u64(position)).le_bytes()])
}

// Returns the contents, or none if they don't match their checksum.
pub fn unseal(take record: List<u8>, position: Size) -> List<u8>? {
  size = record.size - seal_bytes
  checksum = try record.le64(size)
  record.truncate(size)
  if checksum == xxh.xxh64(record, u64(position)) { record } else { none }
}

// Reads from a file of sealed records whose contents are all `size` bytes. Returns none if the
// record is missing or damaged.
pub fn read(file: io.File, position: Size, size: Size) -> List<u8>? {
  record_bytes = size + seal_bytes
  unseal(try file.read_exact(position * record_bytes, record_bytes), position)
}

pub fn write(file: io.File, position: Size, contents: [u8]) {
  file.write_at(position * (contents.size + seal_bytes), seal(contents, position))
}

test "any change to a record is caught" {
  var record = seal("abc", 7)
  expect unseal(record, 7) == "abc".bytes
  expect unseal(record, 8) is none
  expect unseal(copy record[..each(0..11)], 7) is none

  record[each(0..11)] ^= 1
  expect unseal(record, 7) is none
}
