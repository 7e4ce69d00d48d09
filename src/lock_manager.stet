// Gets a transaction the lock for a row, trading other locks if it has to, or else makes it wait.
import ./deadlock { Needs, Waiters }
import ./folding { Candidate, Census }
import ./lock_table { Access, Budget, Lock, LockTable, TransactionId }
import ./split_sizes { SplitSizes }
import ./splitting { Detail, Plan }
import ./tables { Table }
import ./touches { TouchRecord }

// Ranking the folds reads every page that could be folded. Freeing this fraction of the budget at
// once, where page locks can, keeps that from happening every few rows.
const spare_fraction = 16

// Folds are numbered from 1.
pub type FoldNumber = Int

// `used` is how many locks were in memory just after the trade.
pub type Trade =
  | fold(number: FoldNumber, Lock, replaced: Int, used: Int)
  | split(undone: FoldNumber, Lock, rows: Int, pages: Int, used: Int)

// If the lock only blocks because it covers more than its owner has touched, `blamed` is the fold
// that made it so.
pub data Blocker { lock: Lock, blamed: FoldNumber? }

// A wait with no blockers is for memory.
pub data Wait { access: Access, blockers: List<Blocker> }

pub type LockManager {
  pub readonly locks: LockTable,
  // In the order that they began.
  pub readonly waits: Map<TransactionId, Wait> = Map(),
  pub readonly peak: Int = 0,
  pub readonly folds: Int = 0,
  pub readonly splits: Int = 0,
  // For each page or table lock, the fold that it came from.
  origins: Map<Lock, FoldNumber> = Map(),
  split_sizes: SplitSizes = SplitSizes(),
  census: Census = Census(),
}

pub fn Wait.is_needless(self) -> Bool {
  not @blockers.is_empty() and @blockers.all(blocker => blocker.blamed is not none)
}

pub fn LockManager.new(budget: Budget) -> LockManager { LockManager { locks: LockTable(budget) } }

// Whether all that has lost its protection is rows of this table that aren't on record as touched.
spec fn keeps_touched(before: LockTable, after: LockTable, of: Table, record: TouchRecord) -> Bool {
  every touch: Access {
    if before.protects(touch) and (touch.row.page.table_id != of.id or record.has(of, touch)) {
      after.protects(touch)
    }
  }
}

spec fn has_conflicting_touch(
  holder: TransactionId,
  access: Access,
  of: Table,
  record: TouchRecord,
) -> Bool {
  record.has(of, Access { owner: holder, row: access.row, mode: :writing })
    or (access.mode is :writing
      and record.has(of, Access { owner: holder, row: access.row, mode: :reading }))
}

// Returns none once the row is protected, and the caller then has to note its touch in `record`.
// After a wait, ask again for the same access. `of` is the row's table.
pub fn LockManager.acquire(
  edit self,
  access: Access,
  of: Table,
  edit record: TouchRecord,
  report: fn(Trade),
) -> Wait? {
  proved require of.has(access.row)

  claim if succeeds and result is none { @locks.protects(access) }

  // No trade leaves a touched row open, even if the disk fails partway.
  claim record.has_touches_of(old record)
  claim if record.is_intact { keeps_touched(old @locks, @locks, of, record) }

  // A wait is only called needless if nobody in its way has touched the row in a conflicting way.
  claim if succeeds and result is some(wait) and wait.is_needless() and record.is_intact {
    every lock: Lock {
      if @locks.holds(lock) and lock.conflicts_with(access.row_lock()) {
        not has_conflicting_touch(lock.owner, access, of, record)
      }
    }
  }

  // A wait can end here too, if a fold for somebody else has widened one of the waiter's locks.
  if @locks.protects(access) {
    @stop_waiting(access.owner)
    return none
  }

  if @locks.lock_row(access) {
    @note_new_lock(access.row_lock())
    @stop_waiting(access.owner)
    return none
  }

  for lock in @locks.blockers(access) {
    invariant if record.is_intact { keeps_touched(old @locks, @locks, of, record) }

    if @plan_split(lock, access, of, edit record) is some(plan) { report(@split(plan)) }
  }

  blocking = @locks.blockers(access)
  if blocking.is_empty() and not @can_fit(access) { @make_room(access, report) }

  if not @locks.grant(access) {
    var blockers = List<Blocker>()
    for at, lock in blocking {
      invariant blockers.size == at
      invariant every done in 0..at {
        if record.is_intact and blockers[done].blamed is not none {
          not has_conflicting_touch(blocking[done].owner, access, of, record)
        }
      }

      blockers.push(Blocker { lock, blamed: @blame(lock, access, of, edit record) })
    }

    wait = Wait { access, blockers }
    @waits[access.owner] = wait
    return wait
  }

  @note_new_lock(access.row_lock())
  @stop_waiting(access.owner)
  none
}

pub fn LockManager.release_all(edit self, owner: TransactionId) {
  claim every access: Access {
    @locks.protects(access) == ((old @locks).protects(access) and access.owner != owner)
  }

  for lock in @locks.held_by(owner) { @note_lock_gone(lock) }
  @locks.release_all(owner)
  @split_sizes.forget(owner)
  @census.tidy(@locks)
  @stop_waiting(owner)
}

// Folds the locks in memory until they fit. Returns false, and changes nothing, if they can't.
pub fn LockManager.set_budget(edit self, budget: Budget, report: fn(Trade)) -> Bool {
  claim if result { @locks.budget == budget } else { identical(self, old self) }

  // However low the budget, no row loses its protection.
  claim every access: Access {
    if (old @locks).protects(access) { @locks.protects(access) }
  }

  // A budget that the locks fit in already is never refused, and changes none of them.
  claim if (old @locks).used() <= budget {
    result and every lock: Lock { @locks.holds(lock) == (old @locks).holds(lock) }
  }

  if @locks.set_budget(budget) { return true }

  // Folds that fell short would cause needless waits for nothing, so they're made on a copy.
  var trial = copy self
  trades = trial.fold_down_to(budget)
  if not trial.locks.set_budget(budget) { return false }
  self = trial
  for trade in trades { report(trade) }
  true
}

// Every page comes before any table, which leaves the fewest locks: once a shared table lock has
// taken a page's reads, they can't be folded together with its writes.
fn LockManager.fold_down_to(edit self, budget: Budget) -> List<Trade> {
  claim every access: Access {
    if (old @locks).protects(access) { @locks.protects(access) }
  }

  waiting = @waits.map((_, wait) => wait.access)
  var trades = List<Trade>()
  for of_tables in [false, true] {
    for saver in @census.savers(@locks, of_tables, waiting) {
      if @locks.used() <= budget { return trades }
      if @fold(saver.broad) is some(trade) { trades.push(trade) }
    }
  }

  trades
}

fn LockManager.note_new_lock(edit self, lock: Lock) {
  @peak = max(@peak, @locks.used())
  @split_sizes.note_new_lock(lock)
  @census.note_change(lock.span)
}

fn LockManager.note_lock_gone(edit self, lock: Lock) {
  if lock.span is not :row(_) { @origins.swap_remove(lock) }
  @census.note_change(lock.span)
}

fn LockManager.stop_waiting(edit self, owner: TransactionId) {
  if @waits.has(owner) { @waits.retain((waiter, _) => waiter != owner) }
}

fn LockManager.can_fit(self, access: Access) -> Bool {
  @locks.has_room_for(access) or @locks.protects(access)
}

fn LockManager.make_room(edit self, access: Access, report: fn(Trade)) {
  claim every other: Access {
    if (old @locks).protects(other) { @locks.protects(other) }
  }

  if @waits.has(access.owner) and not @census.may_help(@locks, access) { return }

  waiting = @waits.map((_, wait) => wait.access)
  for candidate in @census.candidates(@locks, access, waiting) {
    Candidate { broad, is_opposed, .. } = candidate
    has_spare = @locks.free() >= @locks.budget / spare_fraction
    if @can_fit(access) and (has_spare or broad.span is :whole(_)) { return }

    if not is_opposed and @fold(broad) is some(trade) { report(trade) }
  }
}

// Returns none if the lock table refuses.
fn LockManager.fold(edit self, broad: Lock) -> Trade? {
  replaced = try @locks.fold(broad)
  @folds += 1
  for lock in replaced {
    // A page's rows are counted with the page.
    if lock.span is not :row(_) or broad.span is :whole(_) { @note_lock_gone(lock) }
  }

  @note_new_lock(broad)
  @origins[broad] = @folds
  :fold(@folds, broad, replaced.size, @locks.used())
}

// Reads the owner's touches back from the disk, and returns the narrowest locks for them that fit
// in memory beside one for `blocked`.
fn LockManager.plan_split(
  edit self,
  broad: Lock,
  blocked: Access,
  of: Table,
  edit record: TouchRecord,
) -> Plan? {
  claim identical(@locks, old @locks) and record.has_touches_of(old record)
  claim if succeeds and result is some(plan) {
    plan.broad == broad and plan.keeps_recorded(@locks, of, record)
  }

  details = match broad.span {
    :row(_) => return none
    :page(_) => List.filled(1, Detail.every_row)
    :whole(_) => [Detail.every_row, :rows_of(blocked.row.page)].list()
  }

  // The broad lock's own memory is left for the blocked access, unless that has a row lock already.
  is_upgrade = @locks.holds(Lock { ..blocked.row_lock(), mode: :reading })
  room = @locks.free() + if is_upgrade { 1 } else { 0 }
  if @split_sizes.least(broad, blocked.row.page, room, @locks, of, edit record) > room {
    return none
  }

  for detail in details {
    var plan = Plan(broad, detail)
    if plan.add_recorded(@locks, of, edit record, room) { return plan }
  }

  none
}

fn LockManager.split(edit self, plan: Plan) -> Trade {
  claim every access: Access {
    if (old @locks).protects(access) and plan.keeps(old @locks, access) { @locks.protects(access) }
  }

  plan.carry_out(edit @locks)
  @splits += 1

  origin = @origins.get(plan.broad) else panic("every broad lock came from a fold")
  pieces = plan.locks()
  @note_lock_gone(plan.broad)
  for piece in pieces { @note_new_lock(piece) }
  pages = pieces.filter(piece => piece.span is :page(_))
  for piece in pages { @origins[piece] = origin }
  :split(origin, plan.broad, plan.size() - pages.size, pages.size, @locks.used())
}

fn LockManager.blame(
  self,
  lock: Lock,
  blocked: Access,
  of: Table,
  edit record: TouchRecord,
) -> FoldNumber? {
  proved require of.has(blocked.row)

  claim record.has_touches_of(old record)
  claim if succeeds and record.is_intact {
    (result is none)
      == (lock.span is :row(_) or has_conflicting_touch(lock.owner, blocked, of, record))
  }

  if lock.span is :row(_) { return none }
  number = blocked.row.number
  touches = record.read_back(lock.owner, of, number, number)
  if touches.any(touch => touch.mode.conflicts_with(blocked.mode)) { none } else { @origins[lock] }
}

// Whether the wait can't end until a member of the group has. Without a real conflict, that takes
// every holder of locks.
spec fn LockManager.depends_on(self, wait: Wait, group: Set<TransactionId>) -> Bool {
  if any blocker in wait.blockers { blocker.blamed is none } {
    any blocker in wait.blockers { blocker.blamed is none and group.has(blocker.lock.owner) }
  } else {
    every holder in @locks.owners { group.has(holder) }
  }
}

// Whether all of these transactions wait, and none of them can be the first to go on.
pub spec fn LockManager.is_stuck(self, group: Set<TransactionId>) -> Bool {
  every id in group { @waits.get(id) is some(wait) and @depends_on(wait, group) }
}

// Only ask this once every waiting transaction has just tried again in vain.
pub fn LockManager.deadlock_victim(self) -> TransactionId? {
  // Nobody is given up who could go on without a rollback, and no deadlock is missed.
  claim if result is some(id) {
    any group: Set<TransactionId> { @is_stuck(group) and group.has(id) }
  }

  claim if result is none {
    every group: Set<TransactionId> {
      if @is_stuck(group) { group.is_empty() }
    }
  }

  deadlock.victim(@waiters(), @locks.owners)
}

fn LockManager.waiters(self) -> Waiters {
  claim every group: Set<TransactionId> {
    deadlock.is_stuck(group, result, @locks.owners) == @is_stuck(group)
  }

  var waiters = Waiters()
  for owner, wait in @waits {
    invariant every id: TransactionId { waiters.has(id) == (@waits.has(id) and not _rest.has(id)) }
    invariant every id, needs in waiters {
      every group: Set<TransactionId> {
        needs.depend_on(group, @locks.owners) == @depends_on(@waits[id], group)
      }
    }

    waiters[owner] = @needs(wait)
  }

  waiters
}

// A needless wait is a wait for memory too, since any holder that ends may free enough for a split.
fn LockManager.needs(self, wait: Wait) -> Needs {
  claim every group: Set<TransactionId> {
    result.depend_on(group, @locks.owners) == @depends_on(wait, group)
  }

  conflicts = wait.blockers.filter(blocker => blocker.blamed is none)
  if conflicts.is_empty() { :memory } else { :all_of(conflicts.map(blocker => blocker.lock.owner)) }
}

// A waiter waits for the holders in real conflict with it, or else for all the other holders.
pub spec fn LockManager.waits_for(self, waiter: TransactionId, id: TransactionId) -> Bool {
  wait = @waits.get(waiter) else return false
  if any blocker in wait.blockers { blocker.blamed is none } {
    any blocker in wait.blockers { blocker.blamed is none and blocker.lock.owner == id }
  } else {
    @locks.owners.has(id) and id != waiter
  }
}

// The transactions that this waiter is waiting for, oldest first.
pub fn LockManager.awaited_by(self, waiter: TransactionId) -> List<TransactionId> {
  require @waits.has(waiter)

  claim every id: TransactionId { result.has(id) == @waits_for(waiter, id) }
  claim if result.is_empty() {
    every holder in @locks.owners { holder == waiter }
  }

  awaited = match @needs(@waits[waiter]) {
    // One owner can have several locks in the way.
    :all_of(ids) => Set.of(ids).keys()
    :memory => @locks.owners.keys().filter(owner => owner != waiter)
  }

  awaited.sorted()
}
