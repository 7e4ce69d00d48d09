import random
import ./fixtures { wait_behind }

test "the search is only skipped when it would find nothing" (seed: u64) {
  var rng = random.new(seed), waiters = Waiters()
  holders = Set.of(List.filled_by(5, id => id))
  for _ in 0..40 {
    (id, other) = (rng.below(7), rng.below(5))
    match rng.below(5) {
      0 | 1 => waiters.put(wait_behind(id, List.filled_by(rng.below(3), _ => rng.below(5))))
      2 => if waiters.has(id) { waiters.add_rival(id, other) }
      3 => waiters.remove(id)
      else => waiters.note(:released(other, []))
    }

    expected = deadlock.victim(waiters.waits, holders)
    expect waiters.victim(holders) == expected
  }
}
