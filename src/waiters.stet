// The transactions that are waiting. This keeps their waits up to date as the locks change, and
// only has them searched for a deadlock when one may have formed.
import ./deadlock { Holders, Waits, is_stuck }
import ./folding { Census }
import ./lock_table { LockTable }
import ./locks { Access, Change, Lock, TransactionId }
import ./spans { TableId }
import ./split_sizes { SplitSizes }
import ./touches { TouchRecord }
import ./waits { Wait, is_real_conflict, is_rival }

pub type Waiters {
  // In the order that they began.
  pub readonly waits: Waits = Map(),
  // Who has touched rows or got locks in which table since the waiters last caught up.
  active: Set<(TransactionId, TableId)> = Set(),
  // Whether a cycle of rivals may have formed since the last search that found nothing.
  may_have_cycle: Bool = false,
}
  claim @may_have_cycle or every group: Set<TransactionId> {
    if is_knot(group, @waits) { group.is_empty() }
  }

// Whether each member has a rival in the group.
spec fn is_knot(group: Set<TransactionId>, waits: Waits) -> Bool {
  every id in group {
    waits.get(id) is some(wait) and any rival in wait.rivals { group.has(rival) }
  }
}

pub fn Waiters.new() -> Waiters { Waiters {} }

pub fn Waiters.has(self, id: TransactionId) -> Bool { @waits.has(id) }

// What each of them is waiting to do.
pub fn Waiters.accesses(self) -> List<Access> { @waits.map((_, wait) => wait.access) }

// A transaction that was waiting already keeps its place.
pub fn Waiters.put(edit self, take wait: Wait) {
  claim @waits.get((old wait).access.owner) is some(kept) and identical(kept, old wait)

  // To be in a cycle, it has to wait for a waiter, and be waited for.
  id = wait.access.owner
  if wait.rivals.has(id)
      or (wait.rivals.any(rival => @has(rival))
        and @waits.any((_, other) => other.rivals.has(id))) {
    @may_have_cycle = true
  }

  spec before = @waits
  @waits[id] = Box.of(wait)
  prove every group: Set<TransactionId> {
    if not @may_have_cycle and is_knot(group, @waits) { group.is_empty() }
  } by {
    rest_of_knot(group, id, before, @waits)
  }
}

spec fn without(group: Set<TransactionId>, id: TransactionId) -> Set<TransactionId> {
  var rest = copy group
  rest.swap_remove(id)
  rest
}

// If nobody waits for a member of a knot, the others were a knot before it began to wait.
proof fn rest_of_knot(group: Set<TransactionId>, id: TransactionId, before: Waits, after: Waits) {
  require every other: TransactionId {
    other == id or identical(after.get(other), before.get(other))
  }

  claim if is_knot(group, after) and every _, wait in before { not wait.rivals.has(id) } {
    any rest: Set<TransactionId> {
      is_knot(rest, before) and every member in group { member == id or rest.has(member) }
    }
  }

  rest = without(group, id)
  prove if is_knot(group, after) and every _, wait in before { not wait.rivals.has(id) } {
    is_knot(rest, before)
  }
}

pub inline fn Waiters.remove(edit self, id: TransactionId) {
  // This runs for each row, and there's usually nobody waiting.
  if not @waits.is_empty() and @has(id) { @waits.retain((waiter, _) => waiter != id) }
}

// Call this after each change to the locks.
pub inline fn Waiters.note(edit self, change: Change) {
  if @waits.is_empty() { return }
  match change {
    :granted(lock) => @active.add((lock.owner, lock.span.table_id()))
    :folded(broad, _) | :split(broad, _) => {
      @active.add((broad.owner, broad.span.table_id()))
      for _, edit wait in @waits { wait.note_trade(broad) }
    }
    :released(owner, held) => {
      @remove(owner)
      @note_end(owner, held)
    }
  }
}

fn Waiters.note_end(edit self, ended: TransactionId, held: [Lock]) {
  broad = Map.of(held.filter(lock => lock.span is not :row(_)), lock => (lock.span, lock.mode))
  for _, edit wait in @waits { wait.note_end(ended, broad) }
}

// Call this for an access that needs no new lock. It may turn a needless wait into a real one.
pub fn Waiters.note_touch(edit self, access: Access) {
  if not @waits.is_empty() { @active.add((access.owner, access.row.page.table_id)) }
}

// Whether each wait is one from `before`, and any rival that it has gained is in real conflict.
pub spec fn Waiters.has_gained_real_rivals_only(
  self,
  before: Waiters,
  locks: LockTable,
  record: TouchRecord,
) -> Bool {
  every id: TransactionId {
    if @waits.get(id) is some(wait) {
      before.waits.get(id) is some(was) and wait.has_gained_real_rivals_only(was, locks, record)
    }
  }
}

// Tells each waiter of what has come into its way. Only those who have been active are looked at.
pub fn Waiters.catch_up(
  edit self,
  locks: LockTable,
  edit sizes: SplitSizes,
  edit record: TouchRecord,
) {
  claim record.has_touches_of(old record)
  claim if record.is_intact { @has_gained_real_rivals_only(old self, locks, old record) }

  for (holder, table_id) in replace(edit @active, Set()) {
    invariant if record.is_intact { @has_gained_real_rivals_only(old self, locks, old record) }

    for at in 0..@waits.size {
      access = @waits.value_at(at).access
      if access.row.page.table_id != table_id { continue }
      for lock in locks.blockers_held_by(holder, access) {
        @note_blocker(at, lock, locks, edit sizes, edit record)
      }
    }
  }
}

// Tells the waiter at this position of a lock that's in its way.
fn Waiters.note_blocker(
  edit self,
  at: Size,
  lock: Lock,
  locks: LockTable,
  edit sizes: SplitSizes,
  edit record: TouchRecord,
) {
  proved require at < @waits.size and locks.holds(lock)
  proved require lock.conflicts_with(@waits.value_at(at).access.row_lock())

  claim record.has_touches_of(old record)
  claim if record.is_intact { @has_gained_real_rivals_only(old self, locks, old record) }

  wait = @waits.value_at(at)
  if not wait.rivals.has(lock.owner) and is_real_conflict(lock, wait.access, wait.of, edit record) {
    prove if record.is_intact {
      is_rival(lock.owner, wait.access, wait.of, locks, old record)
    }

    @add_rival(@waits.key_at(at), lock.owner)
  }

  @waits.value_at(at).watch_for_split(lock, locks, edit sizes, edit record)
}

fn Waiters.add_rival(edit self, id: TransactionId, rival: TransactionId) {
  require @has(id)

  if @has(rival) { @may_have_cycle = true }
  @waits[id].add_rival(rival)
}

// If this is false, the waiter would trade nothing and wait for the same cause. Catch up first.
pub fn Waiters.should_try_again(
  edit self,
  id: TransactionId,
  locks: LockTable,
  edit census: Census,
  edit sizes: SplitSizes,
  edit record: TouchRecord,
) -> Bool {
  claim record.has_touches_of(old record)

  @waits[id].should_try_again(locks, edit census, edit sizes, edit record)
}

// Returns the youngest member of a deadlock, or none if everybody can still finish.
pub fn Waiters.victim(edit self, holders: Holders) -> TransactionId? {
  claim identical(@waits, old @waits)
  claim if result is some(id) {
    any group: Set<TransactionId> { is_stuck(group, @waits, holders) and group.has(id) }
  }

  claim if result is none {
    every group: Set<TransactionId> {
      if is_stuck(group, @waits, holders) { group.is_empty() }
    }
  }

  // While any holder is running, it may free memory, so only a cycle of rivals can be stuck.
  if not @may_have_cycle and holders.any(id => not @waits.has(id)) { return none }

  found = deadlock.victim(@waits, holders)
  if found is none { @may_have_cycle = false }
  found
}
