// Who waits for whom. It's kept from line to line, and only searched when it may have a deadlock.
import ./deadlock { Holders, Rivals, Waiters, is_stuck }
import ./locks { TransactionId }

pub type WaitGraph {
  pub readonly waiters: Waiters = Map(),
  // Whether one may have formed since the last search that found nothing.
  may_have_cycle: Bool = false,
}
  claim @may_have_cycle or every group: Set<TransactionId> {
    if is_knot(group, @waiters) { group.is_empty() }
  }

// Whether each member has a rival in the group.
spec fn is_knot(group: Set<TransactionId>, waiters: Waiters) -> Bool {
  every id in group {
    waiters.get(id) is some(rivals) and any rival in rivals { group.has(rival) }
  }
}

pub fn WaitGraph.new() -> WaitGraph { WaitGraph {} }

pub fn WaitGraph.set(edit self, waiter: TransactionId, take rivals: Rivals) {
  claim @waiters.get(waiter) == old rivals

  // To be in a cycle, it has to wait for a waiter, and be waited for.
  if rivals.has(waiter)
      or (rivals.any(rival => @waiters.has(rival)) and @waiters.any((_, its) => its.has(waiter))) {
    @may_have_cycle = true
  }

  spec before = @waiters
  @waiters[waiter] = rivals
  prove every group: Set<TransactionId> {
    if not @may_have_cycle and is_knot(group, @waiters) { group.is_empty() }
  } by {
    rest_of_knot(group, waiter, before, @waiters)
  }
}

spec fn without(group: Set<TransactionId>, id: TransactionId) -> Set<TransactionId> {
  var rest = copy group
  rest.swap_remove(id)
  rest
}

// If nobody waits for a member of a knot, the others were a knot before it began to wait.
proof fn rest_of_knot(
  group: Set<TransactionId>,
  id: TransactionId,
  before: Waiters,
  after: Waiters,
) {
  require every other: TransactionId { other == id or after.get(other) == before.get(other) }

  claim if is_knot(group, after) and every _, rivals in before { not rivals.has(id) } {
    any rest: Set<TransactionId> {
      is_knot(rest, before) and every member in group { member == id or rest.has(member) }
    }
  }

  rest = without(group, id)
  prove if is_knot(group, after) and every _, rivals in before { not rivals.has(id) } {
    is_knot(rest, before)
  }
}

pub fn WaitGraph.add_rival(edit self, waiter: TransactionId, rival: TransactionId) {
  require @waiters.has(waiter)

  if @waiters.has(rival) { @may_have_cycle = true }
  @waiters[waiter].add(rival)
}

pub fn WaitGraph.stop_waiting(edit self, waiter: TransactionId) { @waiters.swap_remove(waiter) }

pub fn WaitGraph.note_end(edit self, ended: TransactionId) {
  for _, edit rivals in @waiters { rivals.swap_remove(ended) }
}

// Returns the youngest member of a deadlock, or none if everybody can still finish.
pub fn WaitGraph.victim(edit self, holders: Holders) -> TransactionId? {
  claim identical(@waiters, old @waiters)
  claim if result is some(id) {
    any group: Set<TransactionId> { is_stuck(group, @waiters, holders) and group.has(id) }
  }

  claim if result is none {
    every group: Set<TransactionId> {
      if is_stuck(group, @waiters, holders) { group.is_empty() }
    }
  }

  // While any holder is running, it may free memory, so only a cycle of rivals can be stuck.
  if not @may_have_cycle and holders.any(id => not @waiters.has(id)) { return none }

  found = deadlock.victim(@waiters, holders)
  if found is none { @may_have_cycle = false }
  found
}
