// What a lock is, and how two of them compare.
import ./spans { Mode, Row, Span }

// Transactions are numbered in the order that they begin.
pub type TransactionId = Int

pub data Lock { owner: TransactionId, span: Span, mode: Mode }

// What tells one lock from another, since a transaction has at most one on each span.
pub data Key { owner: TransactionId, span: Span }

// One transaction's need to read or write one row.
pub data Access { owner: TransactionId, row: Row, mode: Mode }

// Something that has just happened to the locks in memory.
pub type Change =
  | granted(Lock)  // a row's lock, new or made stronger
  | folded(broad: Lock, replaced: [Lock])
  | split(broad: Lock, pieces: [Lock])
  | released(owner: TransactionId, held: [Lock])

pub fn Lock.key(self) -> Key { Key { owner: @owner, span: @span } }

pub fn Access.row_lock(self) -> Lock { Lock { owner: @owner, span: :row(@row), mode: @mode } }

pub fn Lock.conflicts_with(self, other: Lock) -> Bool {
  @owner != other.owner and @span.overlaps(other.span) and @mode.conflicts_with(other.mode)
}

// Whether this lock protects all that `other` does.
pub fn Lock.covers(self, other: Lock) -> Bool {
  @owner == other.owner and @span.contains(other.span) and @mode.allows(other.mode)
}
