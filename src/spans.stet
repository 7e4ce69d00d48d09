// What can be locked, and in which modes.

// A table's position in the catalog.
pub type TableId = u32
pub type RowNumber = u32

// A run of consecutive rows. Tables are cut into pages by `Table.row`, so pages never overlap.
pub data Page { table_id: TableId, first: RowNumber, last: RowNumber }

pub data Row { page: Page, number: RowNumber } where page.first <= number <= page.last

// The rows that one lock covers. Any two spans are either apart, or one is inside the other.
pub type Span = row(Row) | page(Page) | whole(TableId)

// The spans that have this row in them, from the narrowest to the broadest.
pub fn Row.spans(self) -> [Span; 3] { [:row(self), :page(@page), :whole(@page.table_id)] }

pub fn Span.table_id(self) -> TableId { @position().0 }

pub fn Span.has(self, row: Row) -> Bool {
  match self {
    :row(only) => only == row
    :page(page) => page == row.page
    :whole(table_id) => table_id == row.page.table_id
  }
}

pub fn Span.contains(self, inner: Span) -> Bool {
  match inner {
    :row(row) => @has(row)
    :page(page) => self == inner or self == :whole(page.table_id)
    :whole(_) => self == inner
  }
}

pub fn Span.overlaps(self, other: Span) -> Bool { @contains(other) or other.contains(self) }

pub table Mode | letter: Str {
  reading      | "S"
  writing      | "X"
}

// Whether a lock in this mode lets its owner do all that one in the `needed` mode would.
pub fn Mode.allows(self, needed: Mode) -> Bool { self is :writing or needed is :reading }

pub fn Mode.conflicts_with(self, other: Mode) -> Bool { self is :writing or other is :writing }

pub fn Page.size(self) -> Int { Int(@last) - @first + 1 }

// A key that sorts spans by their table and first row, with broad ones before what's inside them.
pub fn Span.position(self) -> (TableId, RowNumber, Int) {
  match self {
    :whole(table_id) => (table_id, 0, 0)
    :page(page) => (page.table_id, page.first, 0)
    :row(row) => (row.page.table_id, row.number, 1)
  }
}
