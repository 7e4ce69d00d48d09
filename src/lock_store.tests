import random
import ./spans { Row }

// Rows lie on both sides of the ends of stretches and of pages.
fn random_lock(edit rng: random.Rng) -> Lock {
  table_id = u32(rng.below(2))
  number = [u32(1), 2, 255, 256, 257, 600, 601, 767, 768, 1200][rng.below(10)]
  first = (number - 1) / 600 * 600 + 1
  row = Row { page: Page { table_id, first, last: first + 599 }, number }
  span = row.spans()[max(rng.below(6) - 3, 0)]
  Lock { owner: rng.below(3), span, mode: Mode.all[rng.below(2)] }
}

fn has_same_locks(found: [Lock], expected: [Lock]) -> Bool {
  found.size == expected.size and Set.of(found) == Set.of(expected)
}

test "a store finds what a plain list would" (seed: u64) {
  var rng = random.new(seed), store = LockStore(), plain = List<Lock>()
  for _ in 0..40 {
    lock = random_lock(edit rng)
    before = plain.first_where(held => held.key() == lock.key())?.mode
    expect store.get(lock.key()) == before

    plain.retain(held => held.key() != lock.key())
    if rng.below(3) == 0 {
      store.remove(lock.key())
    } else {
      store.add(lock)
      plain.push(if before == Mode.writing { Lock { ..lock, mode: :writing } } else { lock })
      expect store.owners_near(lock.span).has(lock.owner)
    }

    expect store.size == plain.size and has_same_locks(store.list(), plain)
    expect has_same_locks(store.held_by(lock.owner), plain.filter(held => held.owner == lock.owner))
    if lock.span is :row(_) { continue }
    expect has_same_locks(store.held_on(lock.span), plain.filter(held => held.span == lock.span))
    expect has_same_locks(
      store.inside(lock.span),
      plain.filter(held => lock.span.contains(held.span)),
    )
  }

  for lock in plain { store.remove(lock.key()) }
  expect store.groups.is_empty()
}
