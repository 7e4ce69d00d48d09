// One transaction's wait for a row: why it waits, and whether another try could turn out otherwise.
import ./folding { Census }
import ./lock_table { LockTable }
import ./locks { Access, Lock, TransactionId }
import ./spans { Mode, Span }
import ./split_sizes { SplitSizes }
import ./tables { Table }
import ./touches { TouchRecord }

// Folds are numbered from 1.
pub type FoldNumber = Int

// If the lock only blocks because it covers more than its owner has touched, `blamed` is the fold
// that made it so.
pub data Blocker { lock: Lock, blamed: FoldNumber? }

// A wait for broad locks alone is the kind that's called needless.
pub type Cause = conflict | broad_locks(blamed: List<FoldNumber>) | memory

// Those who are in real conflict with a waiter. They all have to end before it can go on.
pub type Rivals = Set<TransactionId>

pub type Wait {
  pub readonly access: Access,
  // The row's table.
  pub readonly of: Table,
  // What its last try found.
  pub readonly cause: Cause,
  // Unlike the cause, these are kept up to date between tries.
  pub readonly rivals: Rivals,
  // For each broad lock in its way, free memory that a split can't do without, and the least of
  // those.
  split_needs: Map<Lock, Int> = Map(),
  least_need: Int? = none,
  // Whether its own locks on the row have changed since that try, or those that it's blaming.
  is_stale: Bool = false,
}
  claim @of.has(@access.row)

pub spec fn has_conflicting_touch(
  holder: TransactionId,
  access: Access,
  of: Table,
  record: TouchRecord,
) -> Bool {
  record.has(of, Access { owner: holder, row: access.row, mode: :writing })
    or (access.mode is :writing
      and record.has(of, Access { owner: holder, row: access.row, mode: :reading }))
}

// Whether the holder has a lock in the way of the access, and has either locked that very row or
// touched it in a conflicting way.
pub spec fn is_rival(
  holder: TransactionId,
  access: Access,
  of: Table,
  locks: LockTable,
  record: TouchRecord,
) -> Bool {
  row = access.row
  holds_against(holder, :row(row), access, locks)
    or (has_conflicting_touch(holder, access, of, record)
      and (holds_against(holder, :page(row.page), access, locks)
        or holds_against(holder, :whole(row.page.table_id), access, locks)))
}

// Whether the holder has a lock on just this span that conflicts with the access.
spec fn holds_against(holder: TransactionId, span: Span, access: Access, locks: LockTable) -> Bool {
  holder != access.owner
    and (locks.holds(Lock { owner: holder, span, mode: :writing })
      or (access.mode is :writing and locks.holds(Lock { owner: holder, span, mode: :reading })))
}

// Whether this lock in the way of `blocked` would still be there if it were split into row locks.
pub fn is_real_conflict(lock: Lock, blocked: Access, of: Table, edit record: TouchRecord) -> Bool {
  claim record.has_touches_of(old record)
  claim if succeeds and record.is_intact and of.has(blocked.row) {
    result == (lock.span is :row(_) or has_conflicting_touch(lock.owner, blocked, of, record))
  }

  if lock.span is :row(_) { return true }
  touch = record.look_up(lock.owner, of.place(blocked.row.number))
  touch is some(mode) and mode.conflicts_with(blocked.mode)
}

// Begins a wait, after a try that found these locks in its way.
pub fn Wait.new(access: Access, take of: Table, blockers: [Blocker]) -> Wait {
  proved require of.has(access.row)

  claim result.access == access and result.is_for(blockers)

  conflicts = blockers.filter(blocker => blocker.blamed is none)
  cause = if blockers.is_empty() {
    Cause.memory
  } else if conflicts.is_empty() {
    :broad_locks(Set.of(blockers.filter_map(blocker => blocker.blamed)).keys().sorted())
  } else {
    :conflict
  }

  Wait { access, of, cause, rivals: Set.of(conflicts.map(blocker => blocker.lock.owner)) }
}

pub fn Wait.is_needless(self) -> Bool { @cause is :broad_locks(_) }

// Whether its cause and its rivals are those that these blockers give.
pub spec fn Wait.is_for(self, blockers: [Blocker]) -> Bool {
  @is_needless() == (blockers.size > 0 and every blocker in blockers { blocker.blamed is not none })
    and every id: TransactionId {
      @rivals.has(id)
        == any blocker in blockers { blocker.blamed is none and blocker.lock.owner == id }
    }
}

// Whether this is the wait `before`, and any rival that it has gained is in real conflict with it.
pub spec fn Wait.has_gained_real_rivals_only(
  self,
  before: Wait,
  locks: LockTable,
  record: TouchRecord,
) -> Bool {
  @access == before.access and identical(@of, before.of) and every id: TransactionId {
    if @rivals.has(id) {
      before.rivals.has(id) or is_rival(id, @access, @of, locks, record)
    }
  }
}

pub fn Wait.add_rival(edit self, rival: TransactionId) { @rivals.add(rival) }

// A real conflict outlasts any trade of the holder's locks, but other reasons to wait may not.
pub fn Wait.note_trade(edit self, broad: Lock) {
  is_affected = broad.owner == @access.owner or @cause is not :conflict
  if is_affected and broad.span.has(@access.row) { @is_stale = true }
}

// `broad` is the page and table locks that the transaction had. A needless wait names those in its
// way, so it changes when one of them goes.
pub fn Wait.note_end(edit self, ended: TransactionId, broad: Map<Span, Mode>) {
  @rivals.swap_remove(ended)
  if @is_needless()
      and @access.row.spans().any(span => broad.get(span)?.conflicts_with(@access.mode) == true) {
    @is_stale = true
  }
}

// Has the waiter try again once there may be the memory to split this lock in its way.
pub fn Wait.watch_for_split(
  edit self,
  lock: Lock,
  locks: LockTable,
  edit sizes: SplitSizes,
  edit record: TouchRecord,
) {
  claim record.has_touches_of(old record)

  if lock.span is :row(_) { return }
  needed = sizes.least_memory(lock, @access, locks, @of, edit record)
  @split_needs[lock] = needed
  @least_need = min(@least_need else needed, needed)
}

// If this is false, the waiter would trade nothing and wait for the same cause.
pub fn Wait.should_try_again(
  edit self,
  locks: LockTable,
  edit census: Census,
  edit sizes: SplitSizes,
  edit record: TouchRecord,
) -> Bool {
  claim record.has_touches_of(old record)

  has_rivals = not @rivals.is_empty()
  if @is_stale or has_rivals != (@cause is :conflict) { return true }
  if @cause is :memory {
    return locks.can_fit(@access) or census.may_help(locks, @access)
  }

  if not @may_split(locks.free()) { return false }

  // Those needs were only lower bounds, so the ones that have been reached are worked out again.
  for lock in @take_reached(locks.free()) {
    if locks.holds(lock) { @watch_for_split(lock, locks, edit sizes, edit record) }
  }

  @may_split(locks.free())
}

fn Wait.may_split(self, free: Int) -> Bool { @least_need is some(needed) and needed <= free }

// Stops watching the locks that this much free memory may be enough to split, and returns them.
fn Wait.take_reached(edit self, free: Int) -> List<Lock> {
  reached = @split_needs.filter_map((lock, needed) => if needed <= free { lock } else { none })
  for lock in reached { @split_needs.swap_remove(lock) }
  @least_need = @split_needs.values().min()
  reached
}
