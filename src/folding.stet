// Chooses whose locks to fold when memory is full. It only proposes, and the lock table decides.
import ./lock_table { Access, Lock }
import ./spans { Mode, Span }

// What could be folded among the held locks, whoever asks. It's worked out once for all the
// waiters, so that each of them doesn't have to read every lock to learn that it still has to wait.
pub type Openings {
  // The broad locks that cover some of their owner's, and conflict with nobody else's inside them.
  unopposed: Set<Lock>,
  // Those of them that cover two or more.
  savers: List<Lock>,
}

pub fn Openings.new(held: [Lock]) -> Openings {
  covered = count_covered(held)

  // How many owners have a lock inside each span, and how many have an exclusive one.
  var holders = Map<Span, Int>(), writers = Map<Span, Int>()
  for broad, _ in covered {
    if broad.mode is :reading { continue }
    holders.increment(broad.span)
    if not is_stronger_than_needed(broad, covered) { writers.increment(broad.span) }
  }

  unopposed = covered.keys().filter(broad => match broad.mode {
    :writing => holders[broad.span] == 1
    :reading => {
      is_writer = not is_stronger_than_needed(Lock { ..broad, mode: :writing }, covered)
      (writers.get(broad.span) else 0) == if is_writer { 1 } else { 0 }
    }
  })

  Openings { unopposed: Set.of(unopposed), savers: unopposed.filter(broad => covered[broad] >= 2) }
}

// If this is false, the lock table would refuse each of the request's `candidates`.
pub fn Openings.may_help(self, request: Access) -> Bool {
  @savers.any(broad => not broad.conflicts_with(request.row_lock()))
    or count_covered([request.row_lock()]).any((broad, _) => @unopposed.has(broad))
}

// Returns the broad locks that would help `request` fit, best first.
pub fn candidates(held: [Lock], request: Access, waiting: [Access]) -> List<Lock> {
  // The request counts as a lock, since a fold that covers it saves the memory that it would take.
  var covered = count_covered(held)
  count_under_broader_locks(edit covered, request.row_lock())
  rank(covered, waiting, broad => not broad.conflicts_with(request.row_lock()))
}

// Returns the table locks, or else the page locks, that would save memory, best first.
pub fn savers(held: [Lock], of_tables: Bool, waiting: [Access]) -> List<Lock> {
  // The lock table would refuse the others, but it may read every lock to do so.
  unopposed = Openings(held).unopposed
  rank(count_covered(held), waiting, broad => {
    (broad.span is :whole(_)) == of_tables and unopposed.has(broad)
  })
}

// Returns the wanted broad locks that cover two or more, in this order:
// 1. those that don't stand in the way of a transaction that's waiting,
// 2. then pages before tables,
// 3. then those that save the most memory,
// 4. then those of the oldest transaction, on the earliest rows.
fn rank(covered: Map<Lock, Int>, waiting: [Access], is_wanted: fn(Lock) -> Bool) -> List<Lock> {
  var ranked = covered.filter_map((broad, count) => {
    is_useful = count >= 2 and is_wanted(broad)
    if not is_useful or is_stronger_than_needed(broad, covered) { return none }
    blocks_a_waiter = waiting.any(access => broad.conflicts_with(access.row_lock()))
    (broad, (blocks_a_waiter, broad.span is :whole(_), -count, broad.owner, broad.span.position()))
  })

  ranked.sort_by(((_, order)) => order)
  ranked.map(((broad, _)) => broad)
}

// How many of these locks each page or table lock would cover.
fn count_covered(locks: [Lock]) -> Map<Lock, Int> {
  var covered = Map<Lock, Int>()
  for lock in locks { count_under_broader_locks(edit covered, lock) }
  covered
}

fn count_under_broader_locks(edit covered: Map<Lock, Int>, lock: Lock) {
  match lock.span {
    :row(row) => {
      count_under(edit covered, :page(row.page), lock)
      count_under(edit covered, :whole(row.page.table_id), lock)
    }
    :page(page) => {
      count_under(edit covered, lock.span, lock)
      count_under(edit covered, :whole(page.table_id), lock)
    }
    :whole(_) => count_under(edit covered, lock.span, lock)
  }
}

fn count_under(edit covered: Map<Lock, Int>, span: Span, lock: Lock) {
  for mode in Mode.all {
    if mode.allows(lock.mode) { covered.increment(Lock { owner: lock.owner, span, mode }) }
  }
}

// An exclusive lock that covers no more than a shared one would only keep readers out.
fn is_stronger_than_needed(broad: Lock, covered: Map<Lock, Int>) -> Bool {
  broad.mode is :writing and covered.get(Lock { ..broad, mode: :reading }) == covered.get(broad)
}
