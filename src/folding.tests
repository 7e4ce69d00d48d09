import random
import ./fixtures { page_lock, reads, table_lock, writes }

// The broad locks that are proposed for the request, once these rows have been locked.
fn proposed(held: [Access], request: Access, waiting: [Access]) -> List<Lock> {
  var locks = LockTable(99), census = Census()
  for access in held {
    expect locks.ensure_protected(access)
    census.note(:granted(access.row_lock()), locks)
  }

  census.rank_for_request(locks, request, waiting).map(fold => fold.broad)
}

// Transaction 1 has two rows of page 1, and transaction 2 has three of page 2.
const two_owners = [writes(1, 1), writes(1, 2), reads(2, 5), reads(2, 6), reads(2, 7)]

test "the fullest page comes first, whoever holds it, and tables come last" {
  expect proposed(two_owners, reads(3, 9), [])
    == [page_lock(2, 2, :reading), page_lock(1, 1, :writing)]
  expect proposed(two_owners, reads(3, 9), [writes(4, 1), writes(4, 5)])
    == [page_lock(2, 2, :reading), page_lock(1, 1, :writing), table_lock(2, :reading)]
}

test "a fold that would block a waiting transaction is a last resort" {
  expect proposed(two_owners, reads(3, 9), [writes(4, 8)]).first() == page_lock(1, 1, :writing)
}

test "no fold may block the request that it makes room for" {
  expect proposed(two_owners, writes(3, 8), []) == [page_lock(1, 1, :writing)]
}

test "a lone lock is only worth widening if it then covers the request" {
  held = [reads(1, 1)]
  expect proposed(held, reads(2, 2), []) == []
  expect proposed(held, writes(1, 2), []) == [page_lock(1, 1, :writing)]
  expect proposed(held, writes(1, 5), []) == [table_lock(1, :writing)]
  expect proposed(held, reads(1, 5), []) == [table_lock(1, :reading)]
}

test "reads can be folded apart from the writes among them" {
  held = [reads(1, 1), reads(1, 2), writes(1, 3)]
  expect proposed(held, reads(2, 9), [])[..2]
    == [page_lock(1, 1, :writing), page_lock(1, 1, :reading)]
}

fn random_access(edit rng: random.Rng) -> Access {
  (owner, number) = (rng.below(3), u32(1 + rng.below(12)))
  if rng.below(2) == 0 { reads(owner, number) } else { writes(owner, number) }
}

// Ranks every fold from a count of every lock. This is the slow model of a census.
fn plain_ranking(held: [Lock], request: Access, waiting: [Access]) -> List<Lock> {
  var covered = Map<Lock, Int>()
  for lock in held + [request.row_lock()] {
    broader: List<Span> = match lock.span {
      :row(row) => [:page(row.page), :whole(row.page.table_id)]
      :page(page) => [lock.span, :whole(page.table_id)]
      :whole(_) => [lock.span]
    }

    for span in broader {
      for mode in Mode.all {
        if mode.allows(lock.mode) { covered.increment(Lock { owner: lock.owner, span, mode }) }
      }
    }
  }

  useful = covered.keys().filter(broad => {
    is_stronger_than_needed =
      broad.mode is :writing and covered.get(Lock { ..broad, mode: :reading }) == covered[broad]
    covered[broad] >= 2
      and not is_stronger_than_needed
      and not broad.conflicts_with(request.row_lock())
  })

  useful.sorted_by(broad => {
    blocks_a_waiter = waiting.any(access => broad.conflicts_with(access.row_lock()))
    (blocks_a_waiter, broad.span is :whole(_), -covered[broad], broad.owner, broad.span.position())
  })
}

fn can_fold(locks: LockTable, broad: Lock) -> Bool {
  var trial = copy locks
  trial.fold(broad) is not none
}

test "a census ranks the folds as a count of every lock would" (seed: u64) {
  var rng = random.new(seed), locks = LockTable(99), census = Census()
  for _ in 0..30 {
    request = random_access(edit rng)
    if rng.below(10) == 0 {
      held = locks.release_all(request.owner)
      census.note(:released(request.owner, held), locks)
    }

    if locks.protects(request) or not locks.blockers(request).is_empty() { continue }

    waiting = List.filled_by(rng.below(3), _ => random_access(edit rng))
    expected = plain_ranking(locks.list(), request, waiting)
      .filter(broad => broad.span is :whole(_) or can_fold(locks, broad))
    ranked = census.rank_for_request(locks, request, waiting)
    expect ranked.map(fold => fold.broad) == expected.first_items(ranked.size)
    expect ranked.all(fold => fold.is_opposed != can_fold(locks, fold.broad))
    expect census.may_help(locks, request) == expected.any(broad => can_fold(locks, broad))

    // Only tables are left out, and only after a page that makes room.
    left_out = expected[ranked.size..]
    expect left_out.all(broad => broad.span is :whole(_) and expected[0].span is :page(_))

    if rng.below(4) == 0 and rng.choice(expected) is some(broad) {
      if locks.fold(broad) is some(replaced) { census.note(:folded(broad, replaced), locks) }
    }

    expect locks.ensure_protected(request)
    census.note(:granted(request.row_lock()), locks)
  }
}
