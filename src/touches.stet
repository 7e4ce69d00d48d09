// The disk record of the rows that open transactions have touched, and of the values that they have
// written but not yet committed.
//
// A transaction gets a sheet in this file for each block that it touches. A sheet has a value and a
// mark for every row of its block. Memory holds one sheet, and the positions of the others. The
// file is never synced, since a crash ends the transactions that it describes.
import io
import ./block_store { BlockNumber, block_bytes }
import ./database { Database }
import ./folders { Folder }
import ./locks { Access, TransactionId }
import ./sealed { Damaged }
import ./spans { Mode, RowNumber }
import ./tables { Place, Slot, Table, block_rows, load_value, store_value }

const sheet_bytes = block_bytes + block_rows
const untouched: u8 = 0
const was_read: u8 = 1
const was_written: u8 = 2

data Sheet { owner: TransactionId, block: BlockNumber, contents: List<u8>, is_dirty: Bool = false }

// Without a sync, nothing reports a write that the disk has lost. So each write has a serial
// number, which goes into its checksum, and what was at that position before can't pass for it.
data StoredSheet {
  position: Size,
  serial: Size,
  has_writes: Bool,
  contents: ProofOnly<List<u8>>,
  // What was read back for the rows that others have waited for.
  looked_up: Map<Slot, Mode?> = Map(),
}

pub type TouchRecord {
  file: io.File,
  stored: Map<TransactionId, Map<BlockNumber, StoredSheet>> = Map(),
  current: Sheet? = none,
  free_positions: List<Size> = [],
  file_sheets: Size = 0,
  sheets_written: Size = 0,
  // Whether each sheet that passed its checksum has held what was last written for it. A proof
  // can't know that of a disk, so the claims about what's read back take it as a condition.
  pub readonly is_intact: ProofOnly<Bool> = proof_only(true),
}
  // A sheet is only dropped from memory unsaved if the disk has the same.
  claim if @is_intact and @current is some(sheet) and not sheet.is_dirty {
    every slot: Slot {
      mode_at(sheet.contents, slot) == @stored_mode(sheet.owner, sheet.block, slot)
    }
  }

  // What has been looked up is never out of date.
  claim if @is_intact {
    every owner: TransactionId, block: BlockNumber, slot: Slot {
      if @stored.get(owner)?.get(block) is some(stored)
          and stored.looked_up.get(slot) is some(mode) {
        mode == mode_at(stored.contents, slot)
      }
    }
  }

// What the marks on a sheet mean. The claims use this, and the code uses `Sheet.mode`.
spec fn mode_at(contents: [u8], slot: Int) -> Mode? {
  mark = contents.get(block_bytes + slot) else untouched
  if mark == untouched { none } else if mark == was_read { :reading } else { :writing }
}

spec fn TouchRecord.stored_mode(
  self,
  owner: TransactionId,
  block: BlockNumber,
  slot: Int,
) -> Mode? {
  stored = try @stored.get(owner)?.get(block)
  mode_at(stored.contents, slot)
}

// The strongest way that the transaction has touched this place, wherever its sheet is now.
pub spec fn TouchRecord.mode(self, owner: TransactionId, place: Place) -> Mode? {
  if @current is some(sheet) and sheet.owner == owner and sheet.block == place.block {
    mode_at(sheet.contents, place.slot)
  } else {
    @stored_mode(owner, place.block, place.slot)
  }
}

// Whether this is the strongest touch on record for its row, which is one of the table's.
pub spec fn TouchRecord.has(self, of: Table, touch: Access) -> Bool {
  of.has(touch.row) and @mode(touch.owner, of.place(touch.row.number)) == touch.mode
}

// Whether no touch has been lost, changed or made up since `before`, unless the disk is to blame.
pub spec fn TouchRecord.has_touches_of(self, before: TouchRecord) -> Bool {
  if @is_intact {
    before.is_intact and every owner: TransactionId, place: Place {
      @mode(owner, place) == before.mode(owner, place)
    }
  } else {
    true
  }
}

fn Sheet.mark(self, slot: Size) -> edit u8 { @contents[block_bytes + slot] }

fn Sheet.mode(self, slot: Size) -> Mode? {
  mark = @mark(slot)
  if mark == untouched { none } else if mark == was_read { :reading } else { :writing }
}

fn Sheet.written_value(self, slot: Size) -> Int? {
  if @mark(slot) == was_written { load_value(@contents, slot) } else { none }
}

// Starts an empty record. Only open it while you have the folder's database open.
pub fn open(folder: Folder) -> TouchRecord { TouchRecord { file: folder.open_scratch(:touched) } }

// Gives the disk space back.
pub fn TouchRecord.close(take self) { @file.resize(0) }

fn TouchRecord.new_position(edit self) -> Size {
  if @free_positions.pop() is some(position) { return position }
  @file_sheets += 1
  @file_sheets - 1
}

fn TouchRecord.flush(edit self) {
  claim @has_touches_of(old self)
  claim if succeeds and @current is some(sheet) { not sheet.is_dirty }

  unsaved = @current else return
  if not unsaved.is_dirty { return }
  (owner, block) = (unsaved.owner, unsaved.block)
  position = @stored.get(owner)?.get(block)?.position else @new_position()
  serial = @sheets_written
  @sheets_written += 1

  edit sheet = @current else panic("it was just seen")
  sealed.write(@file, position, sheet.contents, label: serial)
  @stored.get_or_insert(owner, Map())[block] = StoredSheet {
    position,
    serial,
    has_writes: sheet.contents[block_bytes..].has(was_written),
    contents: proof_only(sheet.contents),
  }

  sheet.is_dirty = false
}

// Reads what's on disk, so flush first.
fn TouchRecord.load(edit self, owner: TransactionId, block: BlockNumber) -> Sheet? {
  stored = try @stored.get(owner)?.get(block)
  contents = sealed.read(@file, stored.position, sheet_bytes, label: stored.serial)
    else fail Damaged { file: @file.name }
  @is_intact = proof_only(@is_intact and contents == stored.contents)
  Sheet { owner, block, contents }
}

fn TouchRecord.make_current(edit self, owner: TransactionId, block: BlockNumber) {
  claim @has_touches_of(old self)
  claim if succeeds {
    @current is some(sheet) and sheet.owner == owner and sheet.block == block
  }

  if @current is some(sheet) and sheet.owner == owner and sheet.block == block { return }
  @flush()
  @current = @load(owner, block)
    else Sheet { owner, block, contents: List.filled(sheet_bytes, untouched) }
}

// Notes the read, and returns the transaction's own value for the row if it has written one.
pub fn TouchRecord.note_read(edit self, owner: TransactionId, place: Place) -> Int? {
  claim if succeeds and @is_intact {
    if result is not none { (old self).mode(owner, place) == Mode.writing }
  }

  claim if @is_intact {
    old @is_intact and every id: TransactionId, at: Place {
      @mode(id, at)
        == if succeeds and id == owner and at == place {
          (old self).mode(id, at) else :reading
        } else {
          (old self).mode(id, at)
        }
    }
  }

  @make_current(owner, place.block)
  edit sheet = @current else panic("it was just loaded")
  if sheet.mark(place.slot) == untouched {
    sheet.mark(place.slot) = was_read
    sheet.is_dirty = true
  }

  sheet.written_value(place.slot)
}

pub fn TouchRecord.note_write(edit self, owner: TransactionId, place: Place, value: Int) {
  claim if @is_intact {
    old @is_intact and every id: TransactionId, at: Place {
      @mode(id, at)
        == if succeeds and id == owner and at == place { :writing } else { (old self).mode(id, at) }
    }
  }

  @make_current(owner, place.block)
  edit sheet = @current else panic("it was just loaded")
  sheet.mark(place.slot) = was_written
  store_value(edit sheet.contents, place.slot, value)
  sheet.is_dirty = true
}

// How the transaction has touched this place. It's only read back once while its sheet is the same.
pub fn TouchRecord.look_up(edit self, owner: TransactionId, place: Place) -> Mode? {
  claim @has_touches_of(old self)
  claim if succeeds and @is_intact { result == @mode(owner, place) }

  @flush()
  stored = try @stored.get(owner)?.get(place.block)
  if stored.looked_up.get(place.slot) is some(mode) { return mode }

  sheet = @load(owner, place.block) else panic("it was just seen")
  mode = sheet.mode(place.slot)
  @stored[owner][place.block].looked_up[place.slot] = mode
  mode
}

// Reads the transaction's touches among these rows of one block back from the disk, in order.
pub fn TouchRecord.read_back(
  edit self,
  owner: TransactionId,
  of: Table,
  first: RowNumber,
  last: RowNumber,
) -> List<Access> {
  require 1 <= first <= last <= of.definition.rows
  require last <= of.block_end(first)

  claim @has_touches_of(old self)
  claim if succeeds and @is_intact {
    every touch: Access {
      result.has(touch)
        == (touch.owner == owner and first <= touch.row.number <= last and @has(of, touch))
    }
  }

  @flush()
  sheet = @load(owner, of.place(first).block) else return []
  var found = List<Access>()
  for number in Int(first)..Int(last) + 1 {
    invariant if @is_intact {
      every touch: Access {
        found.has(touch)
          == (touch.owner == owner and first <= touch.row.number < number and @has(of, touch))
      }
    }

    mode = sheet.mode(of.place(u32(number)).slot) else continue
    found.push(Access { owner, row: of.row(u32(number)), mode })
  }

  found
}

// Saves the transaction's writes to the tables, all or none.
pub fn TouchRecord.commit(edit self, owner: TransactionId, edit database: Database) {
  claim @has_touches_of(old self)

  @flush()
  sheets = @stored.get(owner) else return
  blocks = sheets.filter_map((block, stored) => if stored.has_writes { block } else { none })
  database.commit(blocks.sorted(), (block, edit values) => {
    sheet = @load(owner, block) else panic("each of these blocks has a sheet")
    for slot in 0..block_rows {
      if sheet.written_value(slot) is some(value) { store_value(edit values, slot, value) }
    }
  })
}

pub fn TouchRecord.forget(edit self, owner: TransactionId) {
  claim @is_intact == old @is_intact
  claim every id: TransactionId, at: Place {
    @mode(id, at) == if id == owner { none } else { (old self).mode(id, at) }
  }

  if @current?.owner == owner { @current = none }
  sheets = @stored.swap_remove(owner) else return
  for _, stored in sheets { @free_positions.push(stored.position) }
}
