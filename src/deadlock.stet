// Finds the transactions that can never go on, and chooses one to roll back.
import ./lock_table { TransactionId }

// Who has to end before a waiting transaction can go on. Memory can come from any one holder of
// locks, so a transaction that needs memory is only stuck if all of them are.
pub type Needs = all_of(List<TransactionId>) | any_of(List<TransactionId>)

// Transactions that aren't keys here are running, and will end.
pub type Waiters = Map<TransactionId, Needs>

fn Needs.transactions(self) -> [TransactionId] {
  match self {
    :all_of(ids) | :any_of(ids) => ids
  }
}

fn Needs.can_be_met(self, stuck: Set<TransactionId>) -> Bool {
  match self {
    :all_of(ids) => ids.all(id => not stuck.has(id))
    :any_of(ids) => ids.any(id => not stuck.has(id))
  }
}

fn find_stuck(waiters: Waiters) -> Set<TransactionId> {
  var stuck = Set.of(waiters.keys())
  loop {
    before = stuck.size
    for id, needs in waiters {
      if needs.can_be_met(stuck) { stuck.swap_remove(id) }
    }

    if stuck.size == before { return stuck }
  }
}

// `start`, and the stuck transactions that it waits for, directly or not.
fn reach(start: TransactionId, waiters: Waiters, stuck: Set<TransactionId>) -> Set<TransactionId> {
  var reached = Set.of([start]), pending: List<TransactionId> = [start]
  while pending.pop() is some(id) {
    for next in waiters[id].transactions() {
      if stuck.has(next) and reached.add(next) { pending.push(next) }
    }
  }

  reached
}

// Returns the youngest member of a deadlock, or none if everybody can still finish. A transaction
// that merely waits behind a deadlock reaches more than the members do, so it's never chosen.
pub fn victim(waiters: Waiters) -> TransactionId? {
  stuck = find_stuck(waiters)
  stuck.keys().min_by(id => (reach(id, waiters, stuck).size, -id))
}
