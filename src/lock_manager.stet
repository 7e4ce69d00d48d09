// Gets a transaction the lock for a row, trading other locks if it has to, or else makes it wait.
import ./deadlock
import ./folding { Census, Fold }
import ./lock_table { Budget, LockTable }
import ./locks { Access, Change, Lock, TransactionId }
import ./split_sizes { SplitSizes }
import ./splitting { Detail, Plan, memory_left_over }
import ./tables { Table }
import ./touches { TouchRecord }
import ./waiters { Waiters }
import ./waits { Blocker, FoldNumber, Wait, has_conflicting_touch, is_real_conflict, is_rival }

// Ranking the folds reads every page that could be folded. Freeing this fraction of the budget at
// once, where page locks can, keeps that from happening every few rows.
const spare_fraction = 16

// `used` is how many locks were in memory just after the trade.
pub type Trade =
  | fold(number: FoldNumber, Lock, replaced: Int, used: Int)
  | split(undone: FoldNumber, Lock, rows: Int, pages: Int, used: Int)

pub type LockManager {
  pub readonly locks: LockTable,
  // These three are worked out from the locks, and `note` keeps them up to date.
  census: Census = Census(),
  split_sizes: SplitSizes = SplitSizes(),
  pub readonly waiters: Waiters = Waiters(),
  // For each page or table lock, the fold that it came from.
  origins: Map<Lock, FoldNumber> = Map(),
  pub readonly peak: Int = 0,
  pub readonly folds: Int = 0,
  pub readonly splits: Int = 0,
}

pub fn LockManager.new(budget: Budget) -> LockManager { LockManager { locks: LockTable(budget) } }

// Whether all that has lost its protection is rows of this table that aren't on record as touched.
spec fn keeps_touched(before: LockTable, after: LockTable, of: Table, record: TouchRecord) -> Bool {
  every touch: Access {
    if before.protects(touch) and (touch.row.page.table_id != of.id or record.has(of, touch)) {
      after.protects(touch)
    }
  }
}

spec fn LockManager.has_wait(self, access: Access, blockers: [Blocker]) -> Bool {
  @waiters.waits.get(access.owner) is some(wait) and wait.access == access and wait.is_for(blockers)
}

spec fn LockManager.is_needless(self, id: TransactionId) -> Bool {
  @waiters.waits.get(id) is some(wait) and wait.is_needless()
}

// Returns none once the row is protected, and the caller then has to note its touch in `record`.
// Otherwise the transaction waits, and this returns the locks in its way, if any. After a wait, ask
// again for the same access. `of` is the row's table.
pub fn LockManager.acquire(
  edit self,
  access: Access,
  of: Table,
  edit record: TouchRecord,
  report: fn(Trade),
) -> List<Blocker>? {
  proved require of.has(access.row)

  claim if succeeds and result is none { @locks.protects(access) }

  // No trade leaves a touched row open, even if the disk fails partway.
  claim record.has_touches_of(old record)
  claim if record.is_intact { keeps_touched(old @locks, @locks, of, record) }

  // A wait is only called needless if nobody in its way has touched the row in a conflicting way.
  claim if succeeds and result is not none and record.is_intact and @is_needless(access.owner) {
    every lock: Lock {
      if @locks.holds(lock) and lock.conflicts_with(access.row_lock()) {
        not has_conflicting_touch(lock.owner, access, of, record)
      }
    }
  }

  // Its wait is on record, and goes with the blockers that are returned.
  claim if succeeds and result is some(blockers) { @has_wait(access, blockers) }

  // The deadlock search is told of just those whose locks are in real conflict with it.
  claim if succeeds and result is not none and record.is_intact {
    @waiters.waits.get(access.owner) is some(wait) and every id: TransactionId {
      wait.rivals.has(id) == is_rival(id, access, of, @locks, record)
    }
  }

  // A wait can end here too, if a fold for somebody else has widened one of the waiter's locks.
  if @locks.protects(access) {
    @waiters.note_touch(access)
    @waiters.remove(access.owner)
    return none
  }

  if @locks.add_row_lock(access) {
    @note(:granted(access.row_lock()))
    @waiters.remove(access.owner)
    return none
  }

  for lock in @locks.blockers(access) {
    invariant if record.is_intact { keeps_touched(old @locks, @locks, of, record) }

    if @plan_split(lock, access, of, edit record) is some(plan) { report(@split(plan)) }
  }

  if @locks.blockers(access).is_empty() and not @locks.can_fit(access) {
    @make_room(access, report)
  }

  if not @locks.ensure_protected(access) {
    blockers = @find_blockers(access, of, edit record)
    @start_waiting(access, of, blockers, edit record)
    return blockers
  }

  @note(:granted(access.row_lock()))
  @waiters.remove(access.owner)
  none
}

// A fold is blamed just if the lock's owner hasn't touched the row in a conflicting way.
spec fn is_blamed_rightly(
  blocker: Blocker,
  access: Access,
  of: Table,
  record: TouchRecord,
) -> Bool {
  Lock { owner, span, .. } = blocker.lock
  (blocker.blamed is none) == (span is :row(_) or has_conflicting_touch(owner, access, of, record))
}

fn LockManager.find_blockers(
  self,
  access: Access,
  of: Table,
  edit record: TouchRecord,
) -> List<Blocker> {
  proved require of.has(access.row)

  claim record.has_touches_of(old record)
  claim if succeeds {
    every lock: Lock {
      (@locks.holds(lock) and lock.conflicts_with(access.row_lock()))
        == any blocker in result { blocker.lock == lock }
    }
  }

  claim if succeeds and record.is_intact {
    every blocker in result { is_blamed_rightly(blocker, access, of, record) }
  }

  blocking = @locks.blockers(access)
  var blockers = List<Blocker>()
  for at, lock in blocking {
    invariant blockers.size == at

    blamed = if is_real_conflict(lock, access, of, edit record) { none } else { @origins[lock] }
    blockers.push(Blocker { lock, blamed })
  }

  blockers
}

fn LockManager.start_waiting(
  edit self,
  access: Access,
  of: Table,
  blockers: [Blocker],
  edit record: TouchRecord,
) {
  proved require of.has(access.row)

  claim identical(@locks, old @locks) and record.has_touches_of(old record)
  claim if succeeds { @has_wait(access, blockers) }

  var wait = Wait(access, of, blockers)
  for blocker in blockers {
    wait.watch_for_split(blocker.lock, @locks, edit @split_sizes, edit record)
  }

  @waiters.put(wait)
}

pub fn LockManager.release_all(edit self, owner: TransactionId) {
  claim every access: Access {
    @locks.protects(access) == ((old @locks).protects(access) and access.owner != owner)
  }

  held = @locks.release_all(owner)
  @note(:released(owner, held))
  @forget_origins(held)
}

// Folds the locks in memory until they fit. Returns false, and changes nothing, if they can't.
pub fn LockManager.set_budget(edit self, budget: Budget, report: fn(Trade)) -> Bool {
  claim if result { @locks.budget == budget } else { identical(self, old self) }

  // However low the budget, no row loses its protection.
  claim every access: Access {
    if (old @locks).protects(access) { @locks.protects(access) }
  }

  // A budget that the locks fit in already is never refused, and changes none of them.
  claim if (old @locks).used() <= budget {
    result and every lock: Lock { @locks.holds(lock) == (old @locks).holds(lock) }
  }

  if @locks.set_budget(budget) { return true }

  // Folds that fell short would cause needless waits for nothing, so they're made on a copy.
  var trial = copy self
  trades = trial.fold_down_to(budget)
  if not trial.locks.set_budget(budget) { return false }
  self = trial
  for trade in trades { report(trade) }
  true
}

// Every page comes before any table, which leaves the fewest locks: once a shared table lock has
// taken a page's reads, they can't be folded together with its writes.
fn LockManager.fold_down_to(edit self, budget: Budget) -> List<Trade> {
  claim every access: Access {
    if (old @locks).protects(access) { @locks.protects(access) }
  }

  waiting = @waiters.accesses()
  var trades = List<Trade>()
  @fold_until_within(budget, @census.rank_pages(@locks, waiting), edit trades)
  if @locks.used() > budget {
    @fold_until_within(budget, @census.rank_tables(@locks, waiting), edit trades)
  }

  trades
}

fn LockManager.fold_until_within(
  edit self,
  budget: Budget,
  folds: [Fold],
  edit trades: List<Trade>,
) {
  claim every access: Access {
    if (old @locks).protects(access) { @locks.protects(access) }
  }

  for next in folds {
    if @locks.used() <= budget { return }
    if @fold(next.broad) is some(trade) { trades.push(trade) }
  }
}

// Every change to the locks is followed by a call of this, which tells all that depends on them.
// It runs for each row, so it and the methods that it calls are inlined.
inline fn LockManager.note(edit self, change: Change) {
  @peak = max(@peak, @locks.used())
  @census.note(change, @locks)
  @split_sizes.note(change)
  @waiters.note(change)
}

fn LockManager.forget_origins(edit self, gone: [Lock]) {
  for lock in gone {
    if lock.span is not :row(_) { @origins.swap_remove(lock) }
  }
}

fn LockManager.make_room(edit self, access: Access, report: fn(Trade)) {
  claim every other: Access {
    if (old @locks).protects(other) { @locks.protects(other) }
  }

  waiting = @waiters.accesses()
  for next in @census.rank_for_request(@locks, access, waiting) {
    Fold { broad, is_opposed, .. } = next
    has_spare = @locks.free() >= @locks.budget / spare_fraction
    if @locks.can_fit(access) and (has_spare or broad.span is :whole(_)) { return }

    if not is_opposed and @fold(broad) is some(trade) { report(trade) }
  }
}

// Returns none if the lock table refuses.
fn LockManager.fold(edit self, broad: Lock) -> Trade? {
  replaced = try @locks.fold(broad)
  @note(:folded(broad, replaced))
  @folds += 1
  @forget_origins(replaced)
  @origins[broad] = @folds
  :fold(@folds, broad, replaced.size, @locks.used())
}

// Reads the owner's touches back from the disk, and returns the narrowest locks for them that fit
// in memory beside one for `blocked`.
fn LockManager.plan_split(
  edit self,
  broad: Lock,
  blocked: Access,
  of: Table,
  edit record: TouchRecord,
) -> Plan? {
  claim identical(@locks, old @locks) and record.has_touches_of(old record)
  claim if succeeds and result is some(plan) {
    plan.broad == broad and plan.keeps_recorded(@locks, of, record)
  }

  details = match broad.span {
    :row(_) => return none
    :page(_) => List.filled(1, Detail.every_row)
    :whole(_) => [Detail.every_row, :rows_of(blocked.row.page)].list()
  }

  if @split_sizes.least_memory(broad, blocked, @locks, of, edit record) > @locks.free() {
    return none
  }

  room = @locks.free() + memory_left_over(@locks, blocked)
  for detail in details {
    var plan = Plan(broad, detail)
    if plan.add_recorded(@locks, of, edit record, room) { return plan }
  }

  none
}

fn LockManager.split(edit self, plan: Plan) -> Trade {
  claim every access: Access {
    if (old @locks).protects(access) and plan.keeps(old @locks, access) { @locks.protects(access) }
  }

  plan.carry_out(edit @locks)
  pieces = plan.locks()
  @note(:split(plan.broad, pieces))
  @splits += 1

  origin = @origins.swap_remove(plan.broad) else panic("every broad lock came from a fold")
  pages = pieces.filter(piece => piece.span is :page(_))
  for piece in pages { @origins[piece] = origin }
  :split(origin, plan.broad, plan.size() - pages.size, pages.size, @locks.used())
}

pub fn LockManager.wait_of(self, id: TransactionId) -> read Wait { @waiters.waits[id] }

// Tells each waiter of what has come into its way since the last call.
pub fn LockManager.catch_up(edit self, edit record: TouchRecord) {
  claim identical(@locks, old @locks) and record.has_touches_of(old record)

  // The deadlock search is only told of those whose locks are in real conflict with a waiter.
  claim if record.is_intact {
    @waiters.has_gained_real_rivals_only(old @waiters, @locks, old record)
  }

  @waiters.catch_up(@locks, edit @split_sizes, edit record)
}

// If this is false, the waiter would trade nothing and wait for the same cause. Catch up first.
pub fn LockManager.should_try_again(
  edit self,
  id: TransactionId,
  edit record: TouchRecord,
) -> Bool {
  claim identical(@locks, old @locks) and record.has_touches_of(old record)

  @waiters.should_try_again(id, @locks, edit @census, edit @split_sizes, edit record)
}

// Whether all of these transactions wait, and none of them can be the first to go on. A needless
// wait is a wait for memory too, since any holder that ends may free enough for a split.
pub spec fn LockManager.is_stuck(self, group: Set<TransactionId>) -> Bool {
  deadlock.is_stuck(group, @waiters.waits, @locks.owners)
}

// Only ask this once the waiters have caught up, and none of them can get any further.
pub fn LockManager.deadlock_victim(edit self) -> TransactionId? {
  // Nobody is given up who could go on without a rollback, and no deadlock is missed.
  claim if result is some(id) {
    any group: Set<TransactionId> { @is_stuck(group) and group.has(id) }
  }

  claim if result is none {
    every group: Set<TransactionId> {
      if @is_stuck(group) { group.is_empty() }
    }
  }

  @waiters.victim(@locks.owners)
}

// A waiter waits for the holders in real conflict with it, or else for all the other holders.
pub spec fn LockManager.waits_for(self, waiter: TransactionId, id: TransactionId) -> Bool {
  wait = @waiters.waits.get(waiter) else return false
  rivals = wait.rivals
  if rivals.is_empty() { @locks.owners.has(id) and id != waiter } else { rivals.has(id) }
}

// The transactions that this waiter is waiting for, oldest first.
pub fn LockManager.awaited_by(self, waiter: TransactionId) -> List<TransactionId> {
  require @waiters.has(waiter)

  claim every id: TransactionId { result.has(id) == @waits_for(waiter, id) }
  claim if result.is_empty() {
    every holder in @locks.owners { holder == waiter }
  }

  rivals = @wait_of(waiter).rivals
  awaited = if rivals.is_empty() {
    @locks.owners.keys().filter(owner => owner != waiter)
  } else {
    rivals.keys()
  }

  awaited.sorted()
}
