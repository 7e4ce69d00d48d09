// Finds the transactions that can never go on, and chooses one to roll back.
import ./lock_table { TransactionId }

// Who has to end before a waiting transaction can go on. Memory can come from any one holder of
// locks, so a transaction that needs memory is only stuck if all of them are.
pub type Needs = all_of(List<TransactionId>) | any_of(List<TransactionId>)

// Transactions that aren't keys here are running, and will end.
pub type Waiters = Map<TransactionId, Needs>

// Whether these needs can't be met until a member of the group has ended.
pub spec fn Needs.depend_on(self, group: Set<TransactionId>) -> Bool {
  match self {
    :all_of(ids) => any id in ids { group.has(id) }
    :any_of(ids) => every id in ids { group.has(id) }
  }
}

// Whether no member of the group can be the first to go on.
pub spec fn is_stuck(group: Set<TransactionId>, waiters: Waiters) -> Bool {
  every id in group { waiters.get(id) is some(needs) and needs.depend_on(group) }
}

fn Needs.transactions(self) -> [TransactionId] {
  match self {
    :all_of(ids) | :any_of(ids) => ids
  }
}

fn Needs.can_be_met(self, stuck: Set<TransactionId>) -> Bool {
  claim result == not @depend_on(stuck)

  match self {
    :all_of(ids) => ids.all(id => not stuck.has(id))
    :any_of(ids) => ids.any(id => not stuck.has(id))
  }
}

fn find_stuck(waiters: Waiters) -> Set<TransactionId> {
  claim is_stuck(result, waiters)
  claim every group: Set<TransactionId> {
    if is_stuck(group, waiters) {
      every id in group { result.has(id) }
    }
  }

  var stuck = Set.of(waiters.keys())
  loop {
    invariant every id in stuck { waiters.has(id) }
    invariant every group: Set<TransactionId> {
      if is_stuck(group, waiters) {
        every id in group { stuck.has(id) }
      }
    }

    before = stuck.size
    spec start = stuck
    for id, needs in waiters {
      invariant every member in stuck { waiters.has(member) }
      invariant every group: Set<TransactionId> {
        if is_stuck(group, waiters) {
          every member in group { stuck.has(member) }
        }
      }

      invariant stuck.size <= before
      invariant if stuck.size == before {
        identical(stuck, start) and every member, its in waiters {
          if start.has(member) and not _rest.has(member) { its.depend_on(start) }
        }
      }

      if needs.can_be_met(stuck) { stuck.swap_remove(id) }
    }

    if stuck.size == before { return stuck }
  }
}

// `start`, and the stuck transactions that it waits for, directly or not.
fn reach(start: TransactionId, waiters: Waiters, stuck: Set<TransactionId>) -> Set<TransactionId> {
  var reached = Set.of([start]), pending: List<TransactionId> = [start]
  while pending.pop() is some(id) {
    for next in waiters[id].transactions() {
      if stuck.has(next) and reached.add(next) { pending.push(next) }
    }
  }

  reached
}

// Returns the youngest member of a deadlock, or none if everybody can still finish. A transaction
// that merely waits behind a deadlock reaches more than the members do, so it's never chosen.
pub fn victim(waiters: Waiters) -> TransactionId? {
  claim if result is some(id) {
    any group: Set<TransactionId> { is_stuck(group, waiters) and group.has(id) }
  }

  claim if result is none {
    every group: Set<TransactionId> {
      if is_stuck(group, waiters) { group.is_empty() }
    }
  }

  stuck = find_stuck(waiters)
  stuck.keys().min_by(id => (reach(id, waiters, stuck).size, -id))
}
