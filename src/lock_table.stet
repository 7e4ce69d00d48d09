// The locks that are in memory. Other modules decide which locks to ask for, and this one refuses
// whatever would break the rules.
import ./lock_store { LockStore }
import ./locks { Access, Key, Lock, TransactionId }
import ./spans { Mode, Span }

pub type Budget = Int where it >= 1

pub type LockTable {
  pub readonly budget: Budget,
  locks: LockStore = LockStore(),
  // The transactions that hold locks.
  pub readonly owners: Set<TransactionId> = Set(),
}
  claim @locks.size <= @budget
  claim every lock: Lock {
    if @locks.holds(lock) { @owners.has(lock.owner) }
  }
  claim every lock: Lock, other: Lock {
    if @locks.holds(lock) and @locks.holds(other) { not lock.conflicts_with(other) }
  }

pub fn LockTable.new(budget: Budget) -> LockTable { LockTable { budget } }

pub fn LockTable.used(self) -> Int {
  claim result == @locks.size and result <= @budget

  @locks.size
}

pub fn LockTable.free(self) -> Int { @budget - @locks.size }

// Returns false if the locks that are in memory wouldn't fit.
pub fn LockTable.set_budget(edit self, budget: Budget) -> Bool {
  claim result == (@locks.size <= budget)
  claim identical(self, LockTable { ..old self, budget: if result { budget } else { old @budget } })

  if @locks.size > budget { return false }
  @budget = budget
  true
}

pub fn LockTable.list(self) -> List<Lock> {
  claim every lock: Lock { result.has(lock) == @holds(lock) }

  @locks.list()
}

pub fn LockTable.holds(self, lock: Lock) -> Bool { @locks.get(lock.key()) == lock.mode }

fn LockTable.allows(self, owner: TransactionId, span: Span, needed: Mode) -> Bool {
  claim result
    == (@locks.holds(Lock { owner, span, mode: :writing })
      or @locks.holds(Lock { owner, span, mode: needed }))

  @locks.get(Key { owner, span }) is some(mode) and mode.allows(needed)
}

// Whether the transaction has a lock on the row, its page or its table that permits this access.
pub fn LockTable.protects(self, access: Access) -> Bool {
  Access { owner, row, mode } = access
  @allows(owner, :row(row), mode)
    or @allows(owner, :page(row.page), mode)
    or @allows(owner, :whole(row.page.table_id), mode)
}

// Whether the access would still be protected if the lock `gone` were taken away.
pub fn LockTable.protects_without(self, gone: Lock, access: Access) -> Bool {
  Access { owner, row, mode } = access
  (gone.span != :row(row) and @allows(owner, :row(row), mode))
    or (gone.span != :page(row.page) and @allows(owner, :page(row.page), mode))
    or (gone.span != :whole(row.page.table_id) and @allows(owner, :whole(row.page.table_id), mode))
}

// Whatever locks are held, a row that one transaction may write is closed to all the others.
pub proof fn a_writer_is_alone(locks: LockTable, write: Access, other: Access) {
  require write.mode is :writing and write.row == other.row and write.owner != other.owner

  claim not (locks.protects(write) and locks.protects(other))
}

pub fn LockTable.held_by(self, owner: TransactionId) -> List<Lock> {
  claim every lock: Lock { result.has(lock) == (@holds(lock) and lock.owner == owner) }

  @locks.held_by(owner)
}

// Every transaction's lock on just this page or table.
pub fn LockTable.held_on(self, broad: Span) -> List<Lock> { @locks.held_on(broad) }

// Every transaction's locks on this page or table, or on a part of it.
pub fn LockTable.inside(self, broad: Span) -> List<Lock> { @locks.inside(broad) }

// Every transaction's locks on any part of the span.
fn LockTable.overlapping(self, span: Span) -> List<Lock> {
  proved require span is not :row(_)

  claim every lock: Lock {
    result.has(lock) == (@holds(lock) and lock.span.overlaps(span))
  }

  var found = @locks.inside(span)
  if span is :page(page) { found.append(@locks.held_on(:whole(page.table_id))) }
  found
}

// The locks on just this span that stand in the way of the access, in the order of `owners`.
fn LockTable.blockers_on_span(self, span: Span, access: Access) -> List<Lock> {
  proved require span.has(access.row)

  claim every lock: Lock {
    result.has(lock)
      == (@holds(lock) and lock.span == span and lock.conflicts_with(access.row_lock()))
  }

  var found = List<Lock>()
  near = @locks.owners_near(span)
  for at, owner in near {
    invariant every lock: Lock {
      found.has(lock)
        == (@holds(lock)
          and lock.span == span
          and lock.conflicts_with(access.row_lock())
          and near[..at].has(lock.owner))
    }

    if owner == access.owner { continue }
    mode = @locks.get(Key { owner, span }) else continue

    // Where one transaction has a shared lock, so have all the others.
    lock = Lock { owner, span, mode }
    prove @locks.holds(lock)
    if not mode.conflicts_with(access.mode) { return [] }
    found.push(lock)
  }

  found.sort_by_int(lock => @owners.position(lock.owner) else panic("it holds a lock"))
  found
}

// The other transactions' locks that stand in the way of this access.
pub fn LockTable.blockers(self, access: Access) -> List<Lock> {
  claim every lock: Lock {
    result.has(lock) == (@holds(lock) and lock.conflicts_with(access.row_lock()))
  }

  if @owners.size == 1 and @owners.key_at(0) == access.owner { return [] }
  [row, page, whole] = access.row.spans()
  @blockers_on_span(row, access)
    + @blockers_on_span(page, access)
    + @blockers_on_span(whole, access)
}

// The locks of this one transaction that stand in the way of the access.
pub fn LockTable.blockers_held_by(self, owner: TransactionId, access: Access) -> List<Lock> {
  claim every lock in result {
    @holds(lock) and lock.owner == owner and lock.conflicts_with(access.row_lock())
  }

  access.row.spans().filter_map(span => {
    lock = Lock { owner, span, mode: try @locks.get(Key { owner, span }) }
    if lock.conflicts_with(access.row_lock()) { lock } else { none }
  })
}

// Whether a lock on this row would fit. Making a row's lock stronger takes no more memory.
pub fn LockTable.has_room_for(self, access: Access) -> Bool {
  @locks.size < @budget or @locks.get(access.row_lock().key()) is not none
}

// The same, or that the row needs no lock of its own.
pub fn LockTable.can_fit(self, access: Access) -> Bool {
  @has_room_for(access) or @protects(access)
}

spec fn LockTable.is_clear_for(self, access: Access) -> Bool {
  every lock: Lock {
    if @holds(lock) { not lock.conflicts_with(access.row_lock()) }
  }
}

// Locks the row, unless it's protected already. Returns false if it's blocked or there's no room.
pub fn LockTable.ensure_protected(edit self, access: Access) -> Bool {
  claim result == @protects(access)
  claim if (old self).has_room_for(access) and (old self).is_clear_for(access) { result }
  claim every other: Access {
    if (old self).protects(other) { @protects(other) }
  }

  claim @budget == old @budget

  @protects(access) or @add_row_lock(access)
}

// Locks a row that isn't protected yet. Returns false if it's blocked or there's no room.
pub fn LockTable.add_row_lock(edit self, access: Access) -> Bool {
  proved require not @protects(access)

  claim result == @protects(access)
  claim if (old self).has_room_for(access) and (old self).is_clear_for(access) { result }
  claim every other: Access {
    if (old self).protects(other) { @protects(other) }
  }

  claim @budget == old @budget

  if not @has_room_for(access) or not @blockers(access).is_empty() { return false }

  @owners.add(access.owner)
  @locks.add(access.row_lock())
  true
}

// Trades all the locks that `broad` covers for that one, and returns them. It refuses if there are
// none, if it's only a row lock, if the owner has it already, or if another's lock conflicts.
pub fn LockTable.fold(edit self, broad: Lock) -> List<Lock>? {
  claim every access: Access {
    if (old self).protects(access) { @protects(access) }
  }

  claim if result is some(folded) {
    @holds(broad) and every lock: Lock {
      folded.has(lock) == ((old self).holds(lock) and broad.covers(lock))
        and (lock == broad or @holds(lock) == ((old self).holds(lock) and not broad.covers(lock)))
    }
  }

  claim if result is none { identical(self, old self) }
  claim @budget == old @budget

  if broad.span is :row(_) or @allows(broad.owner, broad.span, broad.mode) { return none }
  nearby = @overlapping(broad.span)
  if nearby.any(lock => lock.conflicts_with(broad)) { return none }
  prove every lock: Lock {
    if @locks.holds(lock) { not lock.conflicts_with(broad) }
  }

  var folded = take nearby
  folded.retain(lock => broad.covers(lock))
  if folded.is_empty() { return none }

  prove folded.has(folded[0]) and @holds(folded[0])
  remove_all(edit @locks, folded)
  @locks.add(broad)
  folded
}

fn remove_all(edit locks: LockStore, removed: [Lock]) {
  claim every key: Key {
    locks.modes.get(key)
      == if removed.any(lock => lock.key() == key) { none } else { (old locks).modes.get(key) }
  }

  claim locks.size <= old locks.size
  claim if removed.size > 0 and (old locks).holds(removed[0]) { locks.size < old locks.size }

  for lock in removed { locks.remove(lock.key()) }
}

// Trades a lock for narrower ones. They lie inside it, so they can't conflict with anybody.
pub fn LockTable.split(edit self, broad: Lock, pieces: [Lock]) {
  require @holds(broad) and pieces.size <= @free() + 1
  proved require every piece in pieces { broad.covers(piece) and piece.span != broad.span }

  claim not @holds(broad)
  claim every piece in pieces { @allows(piece.owner, piece.span, piece.mode) }
  claim every lock: Lock {
    if (old self).holds(lock) and lock != broad { @allows(lock.owner, lock.span, lock.mode) }
  }

  claim every access: Access {
    if (old self).protects_without(broad, access) { @protects(access) }
  }

  claim every lock: Lock {
    if @holds(lock) { (old self).holds(lock) or pieces.has(lock) }
  }

  claim @budget == old @budget

  @locks.remove(broad.key())
  add_all(edit @locks, pieces)
}

fn add_all(edit locks: LockStore, added: [Lock]) {
  claim locks.size <= old locks.size + added.size
  claim every lock in added {
    locks.modes.get(lock.key()) is some(mode) and mode.allows(lock.mode)
  }

  claim every key: Key {
    if (old locks).modes.get(key) is some(before) {
      locks.modes.get(key) is some(mode) and mode.allows(before)
    }
  }

  claim every lock: Lock {
    if locks.holds(lock) { (old locks).holds(lock) or added.has(lock) }
  }

  for lock in added { locks.add(lock) }
}

// Returns the locks that the owner had.
pub fn LockTable.release_all(edit self, owner: TransactionId) -> ignorable List<Lock> {
  claim every lock: Lock {
    @holds(lock) == ((old self).holds(lock) and lock.owner != owner)
  }

  claim @budget == old @budget

  held = @held_by(owner)
  remove_all(edit @locks, held)
  @owners.swap_remove(owner)
  held
}
