// Gets a transaction the lock for a row, trading other locks if it has to, or else makes it wait.
import ./deadlock
import ./folding { Census, Fold }
import ./lock_table { Budget, LockTable }
import ./locks { Access, Change, Lock, TransactionId }
import ./spans { TableId }
import ./split_sizes { SplitSizes }
import ./splitting { Detail, Plan, room_for_pieces }
import ./tables { Table }
import ./touches { TouchRecord }
import ./wait_graph { WaitGraph }

// Ranking the folds reads every page that could be folded. Freeing this fraction of the budget at
// once, where page locks can, keeps that from happening every few rows.
const spare_fraction = 16

// Folds are numbered from 1.
pub type FoldNumber = Int

// `used` is how many locks were in memory just after the trade.
pub type Trade =
  | fold(number: FoldNumber, Lock, replaced: Int, used: Int)
  | split(undone: FoldNumber, Lock, rows: Int, pages: Int, used: Int)

// If the lock only blocks because it covers more than its owner has touched, `blamed` is the fold
// that made it so.
pub data Blocker { lock: Lock, blamed: FoldNumber? }

// A wait with no blockers is for memory.
pub data Wait { access: Access, blockers: List<Blocker> }

type Obstacle = conflict | broad_locks | memory

// What a waiter's last try found, which tells whether another could turn out differently.
pub type Waiter {
  access: Access,
  obstacle: Obstacle,
  // For each broad lock in its way, free memory that a split can't do without, and the least of
  // those.
  split_needs: Map<Lock, Int> = Map(),
  least_free: Int? = none,
  // Whether its own locks on the row have been traded since, or those that it's blaming.
  is_stale: Bool = false,
}

pub type LockManager {
  pub readonly locks: LockTable,
  // In the order that they began.
  pub readonly waits: Map<TransactionId, Waiter> = Map(),
  pub readonly graph: WaitGraph = WaitGraph(),
  // Who has touched rows or got locks in which table since the waiters last caught up.
  active: Set<(TransactionId, TableId)> = Set(),
  pub readonly peak: Int = 0,
  pub readonly folds: Int = 0,
  pub readonly splits: Int = 0,
  // For each page or table lock, the fold that it came from.
  origins: Map<Lock, FoldNumber> = Map(),
  split_sizes: SplitSizes = SplitSizes(),
  census: Census = Census(),
}

pub fn Wait.is_needless(self) -> Bool {
  not @blockers.is_empty() and @blockers.all(blocker => blocker.blamed is not none)
}

pub fn LockManager.new(budget: Budget) -> LockManager { LockManager { locks: LockTable(budget) } }

// Whether all that has lost its protection is rows of this table that aren't on record as touched.
spec fn keeps_touched(before: LockTable, after: LockTable, of: Table, record: TouchRecord) -> Bool {
  every touch: Access {
    if before.protects(touch) and (touch.row.page.table_id != of.id or record.has(of, touch)) {
      after.protects(touch)
    }
  }
}

spec fn has_conflicting_touch(
  holder: TransactionId,
  access: Access,
  of: Table,
  record: TouchRecord,
) -> Bool {
  record.has(of, Access { owner: holder, row: access.row, mode: :writing })
    or (access.mode is :writing
      and record.has(of, Access { owner: holder, row: access.row, mode: :reading }))
}

// Returns none once the row is protected, and the caller then has to note its touch in `record`.
// After a wait, ask again for the same access. `of` is the row's table.
pub fn LockManager.acquire(
  edit self,
  access: Access,
  of: Table,
  edit record: TouchRecord,
  report: fn(Trade),
) -> Wait? {
  proved require of.has(access.row)

  claim if succeeds and result is none { @locks.protects(access) }

  // No trade leaves a touched row open, even if the disk fails partway.
  claim record.has_touches_of(old record)
  claim if record.is_intact { keeps_touched(old @locks, @locks, of, record) }

  // A wait is only called needless if nobody in its way has touched the row in a conflicting way.
  claim if succeeds and result is some(wait) and wait.is_needless() and record.is_intact {
    every lock: Lock {
      if @locks.holds(lock) and lock.conflicts_with(access.row_lock()) {
        not has_conflicting_touch(lock.owner, access, of, record)
      }
    }
  }

  // The deadlock search is told of just those whose locks are in real conflict with it.
  claim if succeeds and result is some(wait) { @has_rivals_of(wait) }

  // A wait can end here too, if a fold for somebody else has widened one of the waiter's locks.
  if @locks.protects(access) {
    @note_active(access.owner, access.row.page.table_id)
    @stop_waiting(access.owner)
    return none
  }

  if @locks.add_row_lock(access) {
    @note(:granted(access.row_lock()))
    @stop_waiting(access.owner)
    return none
  }

  for lock in @locks.blockers(access) {
    invariant if record.is_intact { keeps_touched(old @locks, @locks, of, record) }

    if @plan_split(lock, access, of, edit record) is some(plan) { report(@split(plan)) }
  }

  if @locks.blockers(access).is_empty() and not @can_fit(access) { @make_room(access, report) }

  if not @locks.ensure_protected(access) {
    wait = Wait { access, blockers: @find_blockers(access, of, edit record) }
    @start_waiting(wait, of, edit record)
    return wait
  }

  @note(:granted(access.row_lock()))
  @stop_waiting(access.owner)
  none
}

fn LockManager.find_blockers(
  self,
  access: Access,
  of: Table,
  edit record: TouchRecord,
) -> List<Blocker> {
  proved require of.has(access.row)

  claim record.has_touches_of(old record)
  claim if succeeds and record.is_intact and result.all(blocker => blocker.blamed is not none) {
    every lock: Lock {
      if @locks.holds(lock) and lock.conflicts_with(access.row_lock()) {
        not has_conflicting_touch(lock.owner, access, of, record)
      }
    }
  }

  blocking = @locks.blockers(access)
  var blockers = List<Blocker>()
  for at, lock in blocking {
    invariant blockers.size == at
    invariant every done in 0..at {
      if record.is_intact and blockers[done].blamed is not none {
        not has_conflicting_touch(blocking[done].owner, access, of, record)
      }
    }

    blockers.push(Blocker { lock, blamed: @blame(lock, access, of, edit record) })
  }

  blockers
}

pub fn LockManager.release_all(edit self, owner: TransactionId) {
  claim every access: Access {
    @locks.protects(access) == ((old @locks).protects(access) and access.owner != owner)
  }

  held = @locks.release_all(owner)
  @note(:released(owner, held))
  @forget_origins(held)
}

// Folds the locks in memory until they fit. Returns false, and changes nothing, if they can't.
pub fn LockManager.set_budget(edit self, budget: Budget, report: fn(Trade)) -> Bool {
  claim if result { @locks.budget == budget } else { identical(self, old self) }

  // However low the budget, no row loses its protection.
  claim every access: Access {
    if (old @locks).protects(access) { @locks.protects(access) }
  }

  // A budget that the locks fit in already is never refused, and changes none of them.
  claim if (old @locks).used() <= budget {
    result and every lock: Lock { @locks.holds(lock) == (old @locks).holds(lock) }
  }

  if @locks.set_budget(budget) { return true }

  // Folds that fell short would cause needless waits for nothing, so they're made on a copy.
  var trial = copy self
  trades = trial.fold_down_to(budget)
  if not trial.locks.set_budget(budget) { return false }
  self = trial
  for trade in trades { report(trade) }
  true
}

// Every page comes before any table, which leaves the fewest locks: once a shared table lock has
// taken a page's reads, they can't be folded together with its writes.
fn LockManager.fold_down_to(edit self, budget: Budget) -> List<Trade> {
  claim every access: Access {
    if (old @locks).protects(access) { @locks.protects(access) }
  }

  waiting = @waits.map((_, wait) => wait.access)
  var trades = List<Trade>()
  @fold_until_within(budget, @census.rank_pages(@locks, waiting), edit trades)
  if @locks.used() > budget {
    @fold_until_within(budget, @census.rank_tables(@locks, waiting), edit trades)
  }

  trades
}

fn LockManager.fold_until_within(
  edit self,
  budget: Budget,
  folds: [Fold],
  edit trades: List<Trade>,
) {
  claim every access: Access {
    if (old @locks).protects(access) { @locks.protects(access) }
  }

  for next in folds {
    if @locks.used() <= budget { return }
    if @fold(next.broad) is some(trade) { trades.push(trade) }
  }
}

// Every change to the locks is followed by a call of this, which tells all that depends on them.
fn LockManager.note(edit self, change: Change) {
  @peak = max(@peak, @locks.used())
  @census.note(change, @locks)
  @split_sizes.note(change)
  @tell_waiters(change)
}

fn LockManager.forget_origins(edit self, gone: [Lock]) {
  for lock in gone {
    if lock.span is not :row(_) { @origins.swap_remove(lock) }
  }
}

fn LockManager.tell_waiters(edit self, change: Change) {
  if @waits.is_empty() { return }
  match change {
    :granted(lock) => @note_active(lock.owner, lock.span.table_id())
    :folded(broad, _) | :split(broad, _) => {
      @note_active(broad.owner, broad.span.table_id())
      @note_trade(broad)
    }
    :released(owner, held) => @note_end(owner, held)
  }
}

// A needless wait names the locks in its way, so it changes when one of them goes.
fn LockManager.note_end(edit self, ended: TransactionId, held: [Lock]) {
  broad = Map.of(held.filter(lock => lock.span is not :row(_)), lock => (lock.span, lock.mode))
  for _, edit waiter in @waits {
    Access { row, mode, .. } = waiter.access
    if waiter.obstacle is :broad_locks
        and row.spans().any(span => broad.get(span)?.conflicts_with(mode) == true) {
      waiter.is_stale = true
    }
  }

  @graph.note_end(ended)
  @stop_waiting(ended)
}

fn LockManager.note_active(edit self, owner: TransactionId, table_id: TableId) {
  if not @waits.is_empty() { @active.add((owner, table_id)) }
}

// A real conflict outlasts any trade of the holder's locks, but other reasons to wait may not.
fn LockManager.note_trade(edit self, broad: Lock) {
  for owner, edit waiter in @waits {
    is_affected = owner == broad.owner or waiter.obstacle is not :conflict
    if is_affected and broad.span.has(waiter.access.row) { waiter.is_stale = true }
  }
}

spec fn LockManager.has_rivals_of(self, wait: Wait) -> Bool {
  @graph.waiters.get(wait.access.owner) is some(rivals) and every id: TransactionId {
    rivals.has(id)
      == any blocker in wait.blockers { blocker.blamed is none and blocker.lock.owner == id }
  }
}

fn LockManager.start_waiting(edit self, wait: Wait, of: Table, edit record: TouchRecord) {
  claim identical(@locks, old @locks) and record.has_touches_of(old record)
  claim if succeeds { @has_rivals_of(wait) }

  Wait { access, blockers } = wait
  conflicts = blockers.filter(blocker => blocker.blamed is none)
  obstacle = if blockers.is_empty() {
    Obstacle.memory
  } else if conflicts.is_empty() {
    :broad_locks
  } else {
    :conflict
  }

  @waits[access.owner] = Waiter { access, obstacle }
  for blocker in blockers { @watch_for_split(blocker.lock, access, of, edit record) }
  @graph.set(access.owner, Set.of(conflicts.map(blocker => blocker.lock.owner)))
}

// Has the waiter try again once there may be the memory to split this lock in its way.
fn LockManager.watch_for_split(
  edit self,
  lock: Lock,
  blocked: Access,
  of: Table,
  edit record: TouchRecord,
) {
  claim identical(@locks, old @locks) and record.has_touches_of(old record)

  if lock.span is :row(_) { return }
  needed = @split_sizes.least_memory(lock, blocked, @locks, of, edit record)
  edit waiter = @waits[blocked.owner]
  waiter.split_needs[lock] = needed
  waiter.least_free = min(waiter.least_free else needed, needed)
}

fn LockManager.stop_waiting(edit self, owner: TransactionId) {
  if not @waits.has(owner) { return }
  @waits.retain((waiter, _) => waiter != owner)
  @graph.stop_waiting(owner)
}

// Tells each waiter of what has come into its way. Only those who have been active are looked at.
pub fn LockManager.catch_up(edit self, tables: [Table], edit record: TouchRecord) {
  claim identical(@locks, old @locks) and record.has_touches_of(old record)

  for (owner, table_id) in replace(edit @active, Set()) {
    of = tables[table_id]
    for at in 0..@waits.size {
      access = @waits.value_at(at).access
      if access.row.page.table_id != table_id { continue }
      for lock in @locks.blockers_held_by(owner, access) {
        if not @graph.waiters[access.owner].has(owner)
            and @blame(lock, access, of, edit record) is none {
          @graph.add_rival(access.owner, owner)
        }

        @watch_for_split(lock, access, of, edit record)
      }
    }
  }
}

// If this is false, the waiter would trade nothing and wait for the same cause. Catch up first.
pub fn LockManager.should_try_again(
  edit self,
  id: TransactionId,
  tables: [Table],
  edit record: TouchRecord,
) -> Bool {
  claim identical(@locks, old @locks) and record.has_touches_of(old record)

  waiter = @waits[id]
  access = waiter.access
  has_rivals = not @graph.waiters[id].is_empty()
  if waiter.is_stale or has_rivals != (waiter.obstacle is :conflict) { return true }
  if waiter.obstacle is :memory { return @can_fit(access) or @census.may_help(@locks, access) }
  if not waiter.may_split(@locks.free()) { return false }

  // Those needs were only lower bounds, so the ones that have been reached are worked out again.
  for lock in @waits[id].take_reached(@locks.free()) {
    if @locks.holds(lock) {
      @watch_for_split(lock, access, tables[lock.span.table_id()], edit record)
    }
  }

  @waits[id].may_split(@locks.free())
}

fn Waiter.may_split(self, free: Int) -> Bool { @least_free is some(needed) and needed <= free }

// Stops watching the locks that this much free memory may be enough to split, and returns them.
fn Waiter.take_reached(edit self, free: Int) -> List<Lock> {
  reached = @split_needs.filter_map((lock, needed) => if needed <= free { lock } else { none })
  for lock in reached { @split_needs.swap_remove(lock) }
  @least_free = @split_needs.values().min()
  reached
}

fn LockManager.can_fit(self, access: Access) -> Bool {
  @locks.has_room_for(access) or @locks.protects(access)
}

fn LockManager.make_room(edit self, access: Access, report: fn(Trade)) {
  claim every other: Access {
    if (old @locks).protects(other) { @locks.protects(other) }
  }

  waiting = @waits.map((_, wait) => wait.access)
  for next in @census.rank_for_request(@locks, access, waiting) {
    Fold { broad, is_opposed, .. } = next
    has_spare = @locks.free() >= @locks.budget / spare_fraction
    if @can_fit(access) and (has_spare or broad.span is :whole(_)) { return }

    if not is_opposed and @fold(broad) is some(trade) { report(trade) }
  }
}

// Returns none if the lock table refuses.
fn LockManager.fold(edit self, broad: Lock) -> Trade? {
  replaced = try @locks.fold(broad)
  @note(:folded(broad, replaced))
  @folds += 1
  @forget_origins(replaced)
  @origins[broad] = @folds
  :fold(@folds, broad, replaced.size, @locks.used())
}

// Reads the owner's touches back from the disk, and returns the narrowest locks for them that fit
// in memory beside one for `blocked`.
fn LockManager.plan_split(
  edit self,
  broad: Lock,
  blocked: Access,
  of: Table,
  edit record: TouchRecord,
) -> Plan? {
  claim identical(@locks, old @locks) and record.has_touches_of(old record)
  claim if succeeds and result is some(plan) {
    plan.broad == broad and plan.keeps_recorded(@locks, of, record)
  }

  details = match broad.span {
    :row(_) => return none
    :page(_) => List.filled(1, Detail.every_row)
    :whole(_) => [Detail.every_row, :rows_of(blocked.row.page)].list()
  }

  if @split_sizes.least_memory(broad, blocked, @locks, of, edit record) > @locks.free() {
    return none
  }

  room = room_for_pieces(@locks, blocked)
  for detail in details {
    var plan = Plan(broad, detail)
    if plan.add_recorded(@locks, of, edit record, room) { return plan }
  }

  none
}

fn LockManager.split(edit self, plan: Plan) -> Trade {
  claim every access: Access {
    if (old @locks).protects(access) and plan.keeps(old @locks, access) { @locks.protects(access) }
  }

  plan.carry_out(edit @locks)
  pieces = plan.locks()
  @note(:split(plan.broad, pieces))
  @splits += 1

  origin = @origins.swap_remove(plan.broad) else panic("every broad lock came from a fold")
  pages = pieces.filter(piece => piece.span is :page(_))
  for piece in pages { @origins[piece] = origin }
  :split(origin, plan.broad, plan.size() - pages.size, pages.size, @locks.used())
}

fn LockManager.blame(
  self,
  lock: Lock,
  blocked: Access,
  of: Table,
  edit record: TouchRecord,
) -> FoldNumber? {
  claim record.has_touches_of(old record)
  claim if succeeds and record.is_intact and of.has(blocked.row) {
    (result is none)
      == (lock.span is :row(_) or has_conflicting_touch(lock.owner, blocked, of, record))
  }

  if lock.span is :row(_) { return none }
  touch = record.look_up(lock.owner, of.place(blocked.row.number))
  if touch is some(mode) and mode.conflicts_with(blocked.mode) { none } else { @origins[lock] }
}

// Whether all of these transactions wait, and none of them can be the first to go on. A needless
// wait is a wait for memory too, since any holder that ends may free enough for a split.
pub spec fn LockManager.is_stuck(self, group: Set<TransactionId>) -> Bool {
  deadlock.is_stuck(group, @graph.waiters, @locks.owners)
}

// Only ask this once the waiters have caught up, and none of them can get any further.
pub fn LockManager.deadlock_victim(edit self) -> TransactionId? {
  // Nobody is given up who could go on without a rollback, and no deadlock is missed.
  claim if result is some(id) {
    any group: Set<TransactionId> { @is_stuck(group) and group.has(id) }
  }

  claim if result is none {
    every group: Set<TransactionId> {
      if @is_stuck(group) { group.is_empty() }
    }
  }

  @graph.victim(@locks.owners)
}

// A waiter waits for the holders in real conflict with it, or else for all the other holders.
pub spec fn LockManager.waits_for(self, waiter: TransactionId, id: TransactionId) -> Bool {
  rivals = @graph.waiters.get(waiter) else return false
  if rivals.is_empty() { @locks.owners.has(id) and id != waiter } else { rivals.has(id) }
}

// The transactions that this waiter is waiting for, oldest first.
pub fn LockManager.awaited_by(self, waiter: TransactionId) -> List<TransactionId> {
  require @graph.waiters.has(waiter)

  claim every id: TransactionId { result.has(id) == @waits_for(waiter, id) }
  claim if result.is_empty() {
    every holder in @locks.owners { holder == waiter }
  }

  rivals = @graph.waiters[waiter]
  awaited = if rivals.is_empty() {
    @locks.owners.keys().filter(owner => owner != waiter)
  } else {
    rivals.keys()
  }

  awaited.sorted()
}
