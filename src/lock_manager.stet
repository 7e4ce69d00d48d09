// Gets a transaction the lock for a row, trading other locks if it has to, or else makes it wait.
import ./deadlock { Needs }
import ./folding
import ./lock_table { Access, Budget, Lock, LockTable, TransactionId }

// Ranking the folds reads every lock. Freeing this fraction of the budget at once, where page locks
// can, keeps that from happening every few rows.
const spare_fraction = 16

// Folds are numbered from 1.
pub type FoldNumber = Int

// `used` is how many locks were in memory just after the trade.
pub type Trade = fold(number: FoldNumber, Lock, replaced: Int, used: Int)

// A wait with no blockers is for memory.
pub data Wait { access: Access, blockers: List<Lock> }

pub type LockManager {
  pub readonly locks: LockTable,
  // In the order that they began.
  pub readonly waits: Map<TransactionId, Wait> = Map(),
  pub readonly peak: Int = 0,
  pub readonly folds: Int = 0,
}

pub fn LockManager.new(budget: Budget) -> LockManager { LockManager { locks: LockTable(budget) } }

// Returns none once the row is protected. After a wait, ask again for the same access.
pub fn LockManager.acquire(edit self, access: Access, report: fn(Trade)) -> Wait? {
  claim if result is none { @locks.protects(access) }

  if @locks.protects(access) { return none }
  blockers = @locks.blockers(access)
  if blockers.is_empty() and not @can_fit(access) { @make_room(access, report) }

  if not @locks.grant(access) {
    wait = Wait { access, blockers }
    @waits[access.owner] = wait
    return wait
  }

  @peak = max(@peak, @locks.used())
  @stop_waiting(access.owner)
  none
}

pub fn LockManager.release_all(edit self, owner: TransactionId) {
  @locks.release_all(owner)
  @stop_waiting(owner)
}

fn LockManager.stop_waiting(edit self, owner: TransactionId) {
  if @waits.has(owner) { @waits.retain((waiter, _) => waiter != owner) }
}

fn LockManager.can_fit(self, access: Access) -> Bool {
  @locks.has_room_for(access) or @locks.protects(access)
}

fn LockManager.make_room(edit self, access: Access, report: fn(Trade)) {
  claim every other: Access {
    if (old @locks).protects(other) { @locks.protects(other) }
  }

  waiting = @waits.map((_, wait) => wait.access)
  for broad in folding.candidates(@locks.list(), access, waiting) {
    has_spare = @locks.free() >= @locks.budget / spare_fraction
    if @can_fit(access) and (has_spare or broad.span is :whole(_)) { return }

    replaced = @locks.fold(broad) else continue
    @folds += 1
    report(:fold(@folds, broad, replaced.size, @locks.used()))
  }
}

// Only ask this once every waiting transaction has just tried again in vain.
pub fn LockManager.deadlock_victim(self) -> TransactionId? {
  deadlock.victim(Map.of_pairs(@waits.map((owner, wait) => (owner, @needs(wait)))))
}

fn LockManager.needs(self, wait: Wait) -> Needs {
  if wait.blockers.is_empty() {
    :any_of(@locks.owners.filter_map(id => if id != wait.access.owner { id } else { none }))
  } else {
    :all_of(wait.blockers.map(lock => lock.owner))
  }
}
