import system { FakeDisk }
import ./database
import ./fixtures { numbers }

with Fs, Disk, FileInfo, FileControl = FakeDisk.new()

fn TouchRecord.list(edit self, owner: TransactionId, first: RowNumber, last: RowNumber) -> Text {
  var found = List<Text>(), start = first
  while start <= last {
    end = min(numbers.block_end(start), last)
    for touch in @read_back(owner, numbers, start, end) {
      found.push("{touch.mode.letter}{touch.row.number}")
    }

    start = end + 1
  }

  found.join(" ")
}

// Transaction 1 has touched three blocks, and transaction 2 one of the same.
fn busy_record() -> TouchRecord {
  var record = open(folders.open_or_create("db"))
  record.note_write(1, numbers.place(512), 7)
  _ = record.note_read(2, numbers.place(511))
  _ = record.note_read(1, numbers.place(511))
  _ = record.note_read(1, numbers.place(2000))
  record
}

test "each transaction's touches come back in order, within the range" {
  var record = busy_record()
  expect record.list(1, 1, 2000) == "S511 X512 S2000"
  expect record.list(1, 512, 1999) == "X512"
  expect record.list(2, 1, 2000) == "S511"
}

test "only the writer reads its write, and reading doesn't weaken the mark" {
  var record = busy_record()
  expect record.note_read(1, numbers.place(512)) == 7
  expect record.note_read(2, numbers.place(512)) is none
  expect record.list(1, 512, 512) == "X512"
}

test "an ended transaction's sheets are used again, with nothing left on them" {
  var record = busy_record()
  record.forget(1)
  size = Fs.files["db/touched"].size
  _ = record.note_read(3, numbers.place(513))
  expect record.list(3, 1, 2000) == "S513" and record.list(1, 1, 2000) == ""
  expect Fs.files["db/touched"].size == size
}

test "a commit changes the written rows and no others" {
  var tables = database.open_or_create("db", _ => {})
  tables.create(numbers.definition, 1)
  var record = busy_record()
  record.commit(1, edit tables)
  expect [511, 512, 513].map(number => tables.value(numbers, u32(number))) == [1, 7, 1]
}

test "a damaged sheet is reported" {
  var record = busy_record()
  Fs.files["db/touched"][9] ^= 1
  expect record.list(1, 1, 2000) fails Damaged { file: "db/touched" }
}

test "a sheet whose latest write was lost is reported" {
  var record = busy_record()
  expect record.list(1, 511, 512) == "S511 X512"
  before = copy Fs.files["db/touched"]
  record.note_write(1, numbers.place(513), 7)
  expect record.list(1, 511, 513) == "S511 X512 X513"

  Fs.files["db/touched"] = before
  expect record.list(1, 511, 513) fails Damaged { file: "db/touched" }
}
