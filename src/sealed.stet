// Checksums for everything that the engine writes.
import io
import xxh

pub const seal_bytes = 8

// A file doesn't hold what the engine wrote there.
pub data Damaged { file: Text }

pub Damaged is Shown {
  fn text(self) -> LogLine { "{@file} is damaged" }
}

// The checksum depends on `label`, so a record that turns up in another's place is caught too.
pub fn seal(contents: [u8], label: Size) -> List<u8> {
  concat([contents, xxh.xxh64(contents, u64(label)).le_bytes()])
}

// Returns the contents, or none if they don't match their checksum.
pub fn unseal(take record: List<u8>, label: Size) -> List<u8>? {
  size = record.size - seal_bytes
  checksum = try record.le64(size)
  record.truncate(size)
  if checksum == xxh.xxh64(record, u64(label)) { record } else { none }
}

// How many bytes contents of this size take once they're sealed.
pub fn record_bytes(size: Size) -> Int { size + seal_bytes }

// How many records there are in a file of sealed records whose contents are all `size` bytes.
pub fn count(file: io.File, size: Size) -> Int { file.size() / record_bytes(size) }

// Reads from such a file. Returns none if the record is missing or damaged, or was written with
// another label. By default, that's its position.
pub fn read(file: io.File, position: Size, size: Size, label: Size? = none) -> List<u8>? {
  record = try file.read_exact(position * record_bytes(size), record_bytes(size))
  unseal(record, label else position)
}

pub fn write(file: io.File, position: Size, contents: [u8], label: Size? = none) {
  file.write_at(position * record_bytes(contents.size), seal(contents, label else position))
}

test "any change to a record is caught" {
  var record = seal("abc", 7)
  expect unseal(record, 7) == "abc".bytes
  expect unseal(record, 8) is none
  expect unseal(copy record[..each(0..11)], 7) is none

  record[each(0..11)] ^= 1
  expect unseal(record, 7) is none
}
