// Finds the transactions that can never go on, and chooses one to roll back.
import ./locks { TransactionId }
import ./waits { Rivals, Wait }

// Transactions that aren't keys here are running, and will end. The waits are boxed because ending
// one moves all those after it.
pub type Waits = Map<TransactionId, Box<Wait>>

// The transactions that hold locks.
pub type Holders = Set<TransactionId>

// Whether a waiter with these rivals can't go on until a member of the group has ended. One with
// no rivals needs memory, which can come from any one holder of locks.
pub spec fn depends_on(rivals: Rivals, group: Set<TransactionId>, holders: Holders) -> Bool {
  if rivals.is_empty() {
    every id in holders { group.has(id) }
  } else {
    any id in rivals { group.has(id) }
  }
}

// Whether no member of the group can be the first to go on.
pub spec fn is_stuck(group: Set<TransactionId>, waits: Waits, holders: Holders) -> Bool {
  every id in group {
    waits.get(id) is some(wait) and depends_on(wait.rivals, group, holders)
  }
}

fn find_stuck(waits: Waits, holders: Holders) -> Set<TransactionId> {
  claim is_stuck(result, waits, holders)
  claim every group: Set<TransactionId> {
    if is_stuck(group, waits, holders) {
      every id in group { result.has(id) }
    }
  }

  var stuck = Set.of(waits.keys())
  loop {
    invariant every id in stuck { waits.has(id) }
    invariant every group: Set<TransactionId> {
      if is_stuck(group, waits, holders) {
        every id in group { stuck.has(id) }
      }
    }

    before = stuck.size
    spec start = stuck
    can_free_memory = holders.any(id => not stuck.has(id))
    for id, wait in waits {
      invariant every member in stuck { waits.has(member) }
      invariant every group: Set<TransactionId> {
        if is_stuck(group, waits, holders) {
          every member in group { stuck.has(member) }
        }
      }

      invariant stuck.size <= before
      invariant if stuck.size == before {
        identical(stuck, start) and every member, its in waits {
          if start.has(member) and not _rest.has(member) { depends_on(its.rivals, start, holders) }
        }
      }

      can_go_on = if wait.rivals.is_empty() {
        can_free_memory
      } else {
        wait.rivals.all(rival => not stuck.has(rival))
      }

      if can_go_on { stuck.swap_remove(id) }
    }

    if stuck.size == before { return stuck }
  }
}

// Counts `start`, and the stuck transactions that it waits for, directly or not.
fn reach(start: TransactionId, waits: Waits, holders: Holders, stuck: Set<TransactionId>) -> Int {
  var reached = Set.of([start]), pending: List<TransactionId> = [start]
  while pending.pop() is some(id) {
    // A wait for memory reaches every holder, and only holders are waited for.
    rivals = waits[id].rivals
    if rivals.is_empty() {
      return holders.size + if holders.has(start) { 0 } else { 1 }
    }

    for next in rivals {
      if stuck.has(next) and reached.add(next) { pending.push(next) }
    }
  }

  reached.size
}

// Returns the youngest member of a deadlock, or none if everybody can still finish. A transaction
// that merely waits behind a deadlock reaches more than the members do, so it's never chosen.
pub fn victim(waits: Waits, holders: Holders) -> TransactionId? {
  claim if result is some(id) {
    any group: Set<TransactionId> { is_stuck(group, waits, holders) and group.has(id) }
  }

  claim if result is none {
    every group: Set<TransactionId> {
      if is_stuck(group, waits, holders) { group.is_empty() }
    }
  }

  stuck = find_stuck(waits, holders)
  stuck.keys().min_by(id => (reach(id, waits, holders, stuck), -id))
}
