// Finds the transactions that can never go on, and chooses one to roll back.
import ./lock_table { TransactionId }

// Who has to end before a waiting transaction can go on. Memory can come from any one holder of
// locks, so a transaction that needs memory is only stuck if all of them are.
pub type Needs = all_of(List<TransactionId>) | memory

// Transactions that aren't keys here are running, and will end.
pub type Waiters = Map<TransactionId, Needs>

// The transactions that hold locks.
pub type Holders = Set<TransactionId>

// Whether these needs can't be met until a member of the group has ended.
pub spec fn Needs.depend_on(self, group: Set<TransactionId>, holders: Holders) -> Bool {
  match self {
    :all_of(ids) => any id in ids { group.has(id) }
    :memory => every id in holders { group.has(id) }
  }
}

// Whether no member of the group can be the first to go on.
pub spec fn is_stuck(group: Set<TransactionId>, waiters: Waiters, holders: Holders) -> Bool {
  every id in group {
    waiters.get(id) is some(needs) and needs.depend_on(group, holders)
  }
}

fn find_stuck(waiters: Waiters, holders: Holders) -> Set<TransactionId> {
  claim is_stuck(result, waiters, holders)
  claim every group: Set<TransactionId> {
    if is_stuck(group, waiters, holders) {
      every id in group { result.has(id) }
    }
  }

  var stuck = Set.of(waiters.keys())
  loop {
    invariant every id in stuck { waiters.has(id) }
    invariant every group: Set<TransactionId> {
      if is_stuck(group, waiters, holders) {
        every id in group { stuck.has(id) }
      }
    }

    before = stuck.size
    spec start = stuck
    can_free_memory = holders.any(id => not stuck.has(id))
    for id, needs in waiters {
      invariant every member in stuck { waiters.has(member) }
      invariant every group: Set<TransactionId> {
        if is_stuck(group, waiters, holders) {
          every member in group { stuck.has(member) }
        }
      }

      invariant stuck.size <= before
      invariant if stuck.size == before {
        identical(stuck, start) and every member, its in waiters {
          if start.has(member) and not _rest.has(member) { its.depend_on(start, holders) }
        }
      }

      can_go_on = match needs {
        :all_of(ids) => ids.all(awaited => not stuck.has(awaited))
        :memory => can_free_memory
      }

      if can_go_on { stuck.swap_remove(id) }
    }

    if stuck.size == before { return stuck }
  }
}

// Counts `start`, and the stuck transactions that it waits for, directly or not.
fn reach(
  start: TransactionId,
  waiters: Waiters,
  holders: Holders,
  stuck: Set<TransactionId>,
) -> Int {
  var reached = Set.of([start]), pending: List<TransactionId> = [start]
  while pending.pop() is some(id) {
    // A wait for memory reaches every holder, and only holders are waited for.
    :all_of(ids) = waiters[id] else return holders.size + if holders.has(start) { 0 } else { 1 }
    for next in ids {
      if stuck.has(next) and reached.add(next) { pending.push(next) }
    }
  }

  reached.size
}

// Returns the youngest member of a deadlock, or none if everybody can still finish. A transaction
// that merely waits behind a deadlock reaches more than the members do, so it's never chosen.
pub fn victim(waiters: Waiters, holders: Holders) -> TransactionId? {
  claim if result is some(id) {
    any group: Set<TransactionId> { is_stuck(group, waiters, holders) and group.has(id) }
  }

  claim if result is none {
    every group: Set<TransactionId> {
      if is_stuck(group, waiters, holders) { group.is_empty() }
    }
  }

  stuck = find_stuck(waiters, holders)
  stuck.keys().min_by(id => (reach(id, waiters, holders, stuck), -id))
}
