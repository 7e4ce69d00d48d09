// Remembers how large a split would be, so that one that can't fit isn't planned again and again.
//
// What it knows are lower bounds. More touches only need more pieces, so those hold until the owner
// gets another lock in that table.
import ./lock_table { LockTable }
import ./locks { Access, Change, Lock, TransactionId }
import ./spans { Page, RowNumber, Span }
import ./splitting { memory_left_over, needs_piece }
import ./tables { Table }
import ./touches { TouchRecord }

// At least this many pages need a piece, and this many rows of each contested page.
data Known { pages: Int = 0, rows: Map<Page, Int> = Map() }

pub type SplitSizes { known: Map<TransactionId, Map<Span, Known>> = Map() }

type Unit = rows | pages

// The smallest split has a lock for each row of the contested page, and one for each other page.
fn Known.least(self, contested: Page) -> Int {
  rows = @rows.get(contested) else 0
  max(@pages + max(rows - 1, 0), rows)
}

pub fn SplitSizes.new() -> SplitSizes { SplitSizes {} }

// Call this after each change to the locks.
pub inline fn SplitSizes.note(edit self, change: Change) {
  match change {
    :granted(lock) | :folded(lock, _) => @allow_for(lock)
    :split(_, pieces) => for piece in pieces { @allow_for(piece) }
    :released(owner, _) => _ = @known.swap_remove(owner)
  }
}

// Lowers the bounds that this new lock may have made too high.
fn SplitSizes.allow_for(edit self, lock: Lock) {
  edit own = @known.get(lock.owner) else return
  page = match lock.span {
    :row(row) => row.page
    :page(whole_page) => whole_page
    :whole(table_id) => {
      own.retain((span, _) => span.table_id() != table_id)
      return
    }
  }

  // The rows of this one page may no longer need a piece.
  own.swap_remove(:page(page))
  if edit own.get(:whole(page.table_id)) is some(known) {
    known.pages = max(known.pages - 1, 0)
    known.rows.swap_remove(page)
  }
}

// Returns an amount of free memory that no split of the lock for `blocked` can do without. It's
// more than is free just when none fits.
pub fn SplitSizes.least_memory(
  edit self,
  broad: Lock,
  blocked: Access,
  locks: LockTable,
  of: Table,
  edit record: TouchRecord,
) -> Int {
  claim record.has_touches_of(old record)

  left_over = memory_left_over(locks, blocked)
  room = locks.free() + left_over
  @least_pieces(broad, blocked.row.page, room, locks, of, edit record) - left_over
}

// Returns a number of pieces that no split of the lock for this page's sake can do without. It's
// more than `room` just when none fits.
fn SplitSizes.least_pieces(
  edit self,
  broad: Lock,
  contested: Page,
  room: Int,
  locks: LockTable,
  of: Table,
  edit record: TouchRecord,
) -> Int {
  claim record.has_touches_of(old record)

  edit known = @known.get_or_insert(broad.owner, Map()).get_or_insert(broad.span, Known {})
  if known.least(contested) > room { return known.least(contested) }

  // It counts well past the room, or it would have to count again whenever that grew by one.
  limit = 2 * min(room, of.definition.rows) + 16
  rows = (contested.first, contested.last)
  known.rows[contested] = count(:rows, rows, limit, broad, locks, of, edit record)
  if broad.span is :whole(_) and known.least(contested) <= room {
    known.pages = count(:pages, (1, of.definition.rows), limit, broad, locks, of, edit record)
  }

  known.least(contested)
}

// Counts the rows or pages in this range of rows that need a piece, and stops at the limit.
fn count(
  unit: Unit,
  range: (RowNumber, RowNumber),
  limit: Int,
  broad: Lock,
  locks: LockTable,
  of: Table,
  edit record: TouchRecord,
) -> Int {
  claim record.has_touches_of(old record)

  (first, last) = range
  var counted = 0, next = Int(first)
  while next <= last {
    end = min(of.block_end(u32(next)), last)
    for touch in record.read_back(broad.owner, of, u32(next), end) {
      if touch.row.number < next or not needs_piece(broad, locks, touch) { continue }
      counted += 1
      if counted >= limit { return counted }
      if unit is :pages { next = Int(touch.row.page.last) + 1 }
    }

    next = max(next, Int(end) + 1)
  }

  counted
}
