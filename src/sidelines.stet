// The deadlocks' victims that are to be retried. Each stands aside until all those that it was
// waiting for have ended. One of those is always older than it is, so retries can't go on forever.
import ./locks { TransactionId }

// How many times each transaction may be retried.
pub type RetryLimit = Int where it >= 0

// `awaited` is those that haven't ended yet. Their retries have the same ids, but aren't awaited.
data Victim { session: Text, awaited: Set<TransactionId> }

pub type Sidelines { victims: Map<TransactionId, Victim> = Map() }

pub fn Sidelines.new() -> Sidelines { Sidelines {} }

pub spec fn Sidelines.has(self, id: TransactionId) -> Bool { @victims.has(id) }

pub spec fn Sidelines.awaits(self, id: TransactionId, other: TransactionId) -> Bool {
  @victims.get(id) is some(victim) and victim.awaited.has(other)
}

pub fn Sidelines.add(edit self, id: TransactionId, session: Str, awaited: [TransactionId]) {
  require not awaited.is_empty()

  claim every victim: TransactionId { @has(victim) == (victim == id or (old self).has(victim)) }
  claim every victim: TransactionId, other: TransactionId {
    @awaits(victim, other)
      == if victim == id { awaited.has(other) } else { (old self).awaits(victim, other) }
  }

  @victims[id] = Victim { session, awaited: Set.of(awaited) }
}

// Returns the sessions of the victims for whom this was the last to end.
pub fn Sidelines.note_end(edit self, ended: TransactionId) -> List<Text> {
  claim every id: TransactionId { @has(id) == (old self).has(id) }
  claim every id: TransactionId, other: TransactionId {
    @awaits(id, other) == ((old self).awaits(id, other) and other != ended)
  }

  var freed = List<Text>()
  for _, edit victim in @victims {
    if victim.awaited.swap_remove(ended) and victim.awaited.is_empty() {
      freed.push(victim.session)
    }
  }

  freed
}

pub fn Sidelines.is_ready(self, id: TransactionId) -> Bool {
  @victims.get(id) is some(victim) and victim.awaited.is_empty()
}

// Call this as the victim's retry begins.
pub fn Sidelines.remove(edit self, id: TransactionId) {
  require @is_ready(id)

  claim every victim: TransactionId { @has(victim) == (victim != id and (old self).has(victim)) }

  // This is no way to stop awaiting anybody.
  claim every victim: TransactionId, other: TransactionId {
    @awaits(victim, other) == (old self).awaits(victim, other)
  }

  @victims.swap_remove(id)
}
