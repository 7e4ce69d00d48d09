// Chooses whose locks to fold when memory is full. It only proposes, and the lock table decides.
import ./lock_table { Access, Lock }
import ./spans { Mode, Span }

// Returns the broad locks that would help `request` fit, best first:
// 1. those that don't stand in the way of a transaction that's waiting,
// 2. then pages before tables,
// 3. then those that save the most memory,
// 4. then those of the oldest transaction, on the earliest rows.
pub fn candidates(held: [Lock], request: Access, waiting: [Access]) -> List<Lock> {
  // The request counts as a lock, since a fold that covers it saves the memory that it would take.
  var covered = Map<Lock, Int>()
  for lock in held { count_under_broader_locks(edit covered, lock) }
  count_under_broader_locks(edit covered, request.row_lock())

  var ranked = covered.filter_map((broad, count) => {
    is_useful = count >= 2 and not broad.conflicts_with(request.row_lock())
    if not is_useful or is_stronger_than_needed(broad, covered) { return none }
    blocks_a_waiter = waiting.any(access => broad.conflicts_with(access.row_lock()))
    (broad, (blocks_a_waiter, broad.span is :whole(_), -count, broad.owner, broad.span.position()))
  })

  ranked.sort_by(((_, rank)) => rank)
  ranked.map(((broad, _)) => broad)
}

fn count_under_broader_locks(edit covered: Map<Lock, Int>, lock: Lock) {
  match lock.span {
    :row(row) => {
      count_under(edit covered, :page(row.page), lock)
      count_under(edit covered, :whole(row.page.table_id), lock)
    }
    :page(page) => {
      count_under(edit covered, lock.span, lock)
      count_under(edit covered, :whole(page.table_id), lock)
    }
    :whole(_) => count_under(edit covered, lock.span, lock)
  }
}

fn count_under(edit covered: Map<Lock, Int>, span: Span, lock: Lock) {
  for mode in Mode.all {
    if mode.allows(lock.mode) { covered.increment(Lock { owner: lock.owner, span, mode }) }
  }
}

// An exclusive lock that covers no more than a shared one would only keep readers out.
fn is_stronger_than_needed(broad: Lock, covered: Map<Lock, Int>) -> Bool {
  broad.mode is :writing and covered.get(Lock { ..broad, mode: :reading }) == covered.get(broad)
}
