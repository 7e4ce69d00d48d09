// Cuts what can be locked into stretches, so that locks on nearby rows can be stored together.
//
// A page's rows are cut at each multiple of `stretch_rows`, and each row has a slot in its stretch.
// The page itself is a stretch with one slot, and so is a table.
import ./spans { Page, Row, RowNumber, Span, TableId }

// The most rows that one stretch has. More would mean fewer stretches to index, but finding a row's
// locks asks each transaction that has a lock anywhere in its stretch.
pub const stretch_rows = 256

pub type Stretch = rows(first: Row) | page(Page) | whole(TableId)

pub fn Stretch.of(span: Span) -> Stretch {
  match span {
    :row(row) => Stretch.of_rows(row.page, row.number / stretch_rows)
    :page(page) => :page(page)
    :whole(table_id) => :whole(table_id)
  }
}

// The page's rows that are in the table's `nth` run of `stretch_rows`, counting from 0.
pub fn Stretch.of_rows(page: Page, nth: RowNumber) -> Stretch {
  require Int(nth) * stretch_rows <= page.last and page.first <= page.last

  :rows(Row { page, number: max(nth * stretch_rows, page.first) })
}

pub fn slot_of(span: Span) -> Size {
  :row(row) = span else return 0
  row.number - max(row.number / stretch_rows * stretch_rows, row.page.first)
}

pub fn Stretch.first_span(self) -> Span {
  match self {
    :rows(first) => :row(first)
    :page(page) => :page(page)
    :whole(table_id) => :whole(table_id)
  }
}

pub fn Stretch.span_at(self, slot: Size) -> Span {
  :rows(first) = self else return @first_span()
  :row(Row { page: first.page, number: u32(first.number + slot) })
}

// Whether some span has this slot in this stretch.
pub spec fn Stretch.has_slot(self, slot: Int) -> Bool {
  :rows(first) = self else return slot == 0
  number = first.number + slot
  Stretch.of(:row(first)) == self
    and number <= first.page.last
    and number / stretch_rows == first.number / stretch_rows
}
