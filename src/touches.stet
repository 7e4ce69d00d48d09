// The disk record of the rows that open transactions have touched, and of the values that they have
// written but not yet committed.
//
// A transaction gets a sheet in this file for each block that it touches. A sheet has a value and a
// mark for every row of its block. Memory holds one sheet, and the positions of the others. The
// file is never synced, since a crash ends the transactions that it describes.
import io
import ./block_store { BlockNumber, block_bytes }
import ./database { Database }
import ./lock_table { Access, TransactionId }
import ./sealed { Damaged }
import ./spans { Mode, RowNumber }
import ./tables { Place, Table, block_rows, load_value, store_value }

const sheet_bytes = block_bytes + block_rows
const untouched: u8 = 0
const was_read: u8 = 1
const was_written: u8 = 2

data Sheet { owner: TransactionId, block: BlockNumber, contents: List<u8>, is_dirty: Bool = false }

// Without a sync, nothing reports a write that the disk has lost. So each write has a serial
// number, which goes into its checksum, and what was at that position before can't pass for it.
data StoredSheet { position: Size, serial: Size, has_writes: Bool }

pub type TouchRecord {
  file: io.File,
  stored: Map<TransactionId, Map<BlockNumber, StoredSheet>> = Map(),
  current: Sheet? = none,
  free_positions: List<Size> = [],
  file_sheets: Size = 0,
  sheets_written: Size = 0,
}

fn Sheet.mark(self, slot: Size) -> edit u8 { @contents[block_bytes + slot] }

fn Sheet.mode(self, slot: Size) -> Mode? {
  mark = @mark(slot)
  if mark == untouched { none } else if mark == was_read { :reading } else { :writing }
}

fn Sheet.written_value(self, slot: Size) -> Int? {
  if @mark(slot) == was_written { load_value(@contents, slot) } else { none }
}

// Starts an empty record. Only open it while you have the folder's database open.
pub fn open(folder: Path) -> TouchRecord {
  file = io.open_to_write("{folder}/touched", durable: false)
  file.resize(0)
  TouchRecord { file }
}

// Gives the disk space back.
pub fn TouchRecord.close(take self) { @file.resize(0) }

fn TouchRecord.new_position(edit self) -> Size {
  if @free_positions.pop() is some(position) { return position }
  @file_sheets += 1
  @file_sheets - 1
}

fn TouchRecord.flush(edit self) {
  if not (@current is some(sheet) and sheet.is_dirty) { return }
  var sheet = @current.take() else panic("it was just seen")
  position = @stored.get(sheet.owner)?.get(sheet.block)?.position else @new_position()
  serial = @sheets_written
  @sheets_written += 1
  sealed.write(@file, position, sheet.contents, label: serial)

  has_writes = sheet.contents[block_bytes..].has(was_written)
  @stored.get_or_insert(sheet.owner, Map())[sheet.block] = StoredSheet {
    position,
    serial,
    has_writes,
  }

  sheet.is_dirty = false
  @current = sheet
}

// Reads what's on disk, so flush first.
fn TouchRecord.load(self, owner: TransactionId, block: BlockNumber) -> Sheet? {
  stored = try @stored.get(owner)?.get(block)
  contents = sealed.read(@file, stored.position, sheet_bytes, label: stored.serial)
    else fail Damaged { file: @file.name }
  Sheet { owner, block, contents }
}

fn TouchRecord.sheet(edit self, owner: TransactionId, block: BlockNumber) -> edit Sheet
    fails Damaged | io.Error {
  if not (@current is some(sheet) and sheet.owner == owner and sheet.block == block) {
    @flush()
    @current = @load(owner, block)
      else Sheet { owner, block, contents: List.filled(sheet_bytes, untouched) }
  }

  @current else panic("it was just loaded")
}

// Notes the read, and returns the transaction's own value for the row if it has written one.
pub fn TouchRecord.note_read(edit self, owner: TransactionId, place: Place) -> Int? {
  edit sheet = @sheet(owner, place.block)
  if sheet.mark(place.slot) == untouched {
    sheet.mark(place.slot) = was_read
    sheet.is_dirty = true
  }

  sheet.written_value(place.slot)
}

pub fn TouchRecord.note_write(edit self, owner: TransactionId, place: Place, value: Int) {
  edit sheet = @sheet(owner, place.block)
  sheet.mark(place.slot) = was_written
  store_value(edit sheet.contents, place.slot, value)
  sheet.is_dirty = true
}

// Reads the transaction's touches among these rows of one block back from the disk, in order.
pub fn TouchRecord.read_back(
  edit self,
  owner: TransactionId,
  of: Table,
  first: RowNumber,
  last: RowNumber,
) -> List<Access> {
  require 1 <= first <= last <= of.definition.rows
  require last <= of.block_end(first)

  @flush()
  sheet = @load(owner, of.place(first).block) else return []
  var found = List<Access>()
  for number in first..=last {
    mode = sheet.mode(of.place(number).slot) else continue
    found.push(Access { owner, row: of.row(number), mode })
  }

  found
}

// Saves the transaction's writes to the tables, all or none.
pub fn TouchRecord.commit(edit self, owner: TransactionId, edit database: Database) {
  @flush()
  sheets = @stored.get(owner) else return
  blocks = sheets.filter_map((block, stored) => if stored.has_writes { block } else { none })
  database.commit(blocks.sorted(), (block, edit values) => {
    sheet = @load(owner, block) else panic("each of these blocks has a sheet")
    for slot in 0..block_rows {
      if sheet.written_value(slot) is some(value) { store_value(edit values, slot, value) }
    }
  })
}

pub fn TouchRecord.forget(edit self, owner: TransactionId) {
  if @current?.owner == owner { @current = none }
  sheets = @stored.swap_remove(owner) else return
  for _, stored in sheets { @free_positions.push(stored.position) }
}
