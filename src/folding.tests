import random
import ./fixtures { page_lock, reads, table_lock, writes }
import ./lock_table { LockTable }

fn row_locks(accesses: [Access]) -> List<Lock> { accesses.map(access => access.row_lock()) }

// Transaction 1 has two rows of page 1, and transaction 2 has three of page 2.
const two_owners = row_locks([writes(1, 1), writes(1, 2), reads(2, 5), reads(2, 6), reads(2, 7)])

test "the fullest page comes first, whoever holds it, and tables come last" {
  expect candidates(two_owners, reads(3, 9), [])
    == [page_lock(2, 2, :reading), page_lock(1, 1, :writing), table_lock(2, :reading)]
}

test "a fold that would block a waiting transaction is a last resort" {
  expect candidates(two_owners, reads(3, 9), [writes(4, 8)]).first() == page_lock(1, 1, :writing)
}

test "no fold may block the request that it makes room for" {
  expect candidates(two_owners, writes(3, 8), []) == [page_lock(1, 1, :writing)]
}

test "a lone lock is only worth widening if it then covers the request" {
  held = row_locks([reads(1, 1)])
  expect candidates(held, reads(2, 2), []) == []
  expect candidates(held, writes(1, 2), []) == [page_lock(1, 1, :writing), table_lock(1, :writing)]
  expect candidates(held, reads(1, 5), []) == [table_lock(1, :reading)]
}

test "reads can be folded apart from the writes among them" {
  held = row_locks([reads(1, 1), reads(1, 2), writes(1, 3)])
  expect candidates(held, reads(2, 9), [])[..2]
    == [page_lock(1, 1, :writing), page_lock(1, 1, :reading)]
}

fn random_access(edit rng: random.Rng) -> Access {
  (owner, number) = (rng.below(3), u32(1 + rng.below(12)))
  if rng.below(2) == 0 { reads(owner, number) } else { writes(owner, number) }
}

test "the openings say just when some candidate can be folded" (seed: u64) {
  var rng = random.new(seed), locks = LockTable(99)
  for _ in 0..12 {
    request = random_access(edit rng)
    if locks.protects(request) or not locks.blockers(request).is_empty() { continue }

    ranked = candidates(locks.list(), request, [])
    can_fold = ranked.any(broad => {
      var trial = copy locks
      trial.fold(broad) is not none
    })

    expect Openings(locks.list()).may_help(request) == can_fold

    if rng.below(4) == 0 and rng.choice(ranked) is some(broad) { _ = locks.fold(broad) }
    expect locks.grant(request)
  }
}
