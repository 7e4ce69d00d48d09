// Where a table's rows are: in which page for locking, and in which block on disk.
import bytes { Bytes }
import ./block_store { BlockNumber, block_bytes }
import ./spans { Page, Row, RowNumber, TableId }

const value_bytes = 8
pub const block_rows = block_bytes / value_bytes

pub type RowCount = u32 where it >= 1

// A table has a fixed number of rows, which are numbered from 1 and hold one integer each.
pub data Definition { name: Text, rows: RowCount, page_rows: RowCount }

pub Definition is Bytes

// No file could hold as many blocks as the limit, which leaves room to number a table's own.
pub data Table { id: TableId, definition: Definition, first_block: BlockNumber }
  where first_block < 1 << 48

// A row's position among the rows of its block.
pub type Slot = Int where 0 <= it < block_rows

pub data Place { block: BlockNumber, slot: Slot }

pub fn Definition.blocks(self) -> Size { Int(@rows).ceil_div(block_rows) }

pub fn Table.blocks(self) -> Size { @definition.blocks() }

// The first block after this table's.
pub fn Table.end_block(self) -> BlockNumber { @first_block + @blocks() }

pub fn Table.row(self, number: RowNumber) -> Row {
  require 1 <= number <= @definition.rows

  claim result.number == number and result.page.table_id == @id

  Definition { rows, page_rows, .. } = @definition
  first = (number - 1) / page_rows * page_rows + 1
  last = min(Int(first) + page_rows - 1, rows)
  Row { page: Page { table_id: @id, first, last: u32(last) }, number }
}

pub spec fn Table.has(self, row: Row) -> Bool {
  1 <= row.number <= @definition.rows and @row(row.number) == row
}

// Locks compare pages as a whole, which is only sound if a row is never in two of them.
pub proof fn pages_never_overlap(of: Table, a: RowNumber, b: RowNumber) {
  require 1 <= a <= of.definition.rows and 1 <= b <= of.definition.rows

  claim (of.row(a).page == of.row(b).page) == (of.row(a).page.first <= b <= of.row(a).page.last)
}

// Pages are numbered from 1.
pub fn Table.page_number(self, page: Page) -> Int { (page.first - 1) / @definition.page_rows + 1 }

pub fn Table.place(self, number: RowNumber) -> Place {
  require number >= 1

  index = Int(number) - 1
  Place { block: @first_block + index / block_rows, slot: index % block_rows }
}

// The last row that shares a block with this one.
pub fn Table.block_end(self, number: RowNumber) -> RowNumber {
  require 1 <= number <= @definition.rows

  u32(min(Int(number).round_up(block_rows), @definition.rows))
}

pub fn load_value(values: [u8], slot: Size) -> Int {
  Int.wrap(values.load_le64(slot * value_bytes))
}

pub fn store_value(edit values: [u8], slot: Size, value: Int) {
  values.store_le64(slot * value_bytes, u64.wrap(value))
}

test "the last page and the last block may be short" {
  of = Table {
    id: 2,
    definition: Definition { name: "t", rows: 512, page_rows: 10 },
    first_block: 7,
  }

  expect of.row(10).page == Page { table_id: 2, first: 1, last: 10 }
  expect of.row(511).page == Page { table_id: 2, first: 511, last: 512 }
  expect of.page_number(of.row(511).page) == 52
  expect of.blocks() == 2
  expect of.place(511) == Place { block: 7, slot: 510 }
  expect of.place(512) == Place { block: 8, slot: 0 }
  expect of.block_end(1) == 511 and of.block_end(511) == 511 and of.block_end(512) == 512
}

test "a value reads back as it was stored" (value: Int) {
  var values = [u8(0); 16]
  store_value(edit values, 1, value)
  expect load_value(values, 1) == value and load_value(values, 0) == 0
}
