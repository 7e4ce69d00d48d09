import random

test "the search is only skipped when it would find nothing" (seed: u64) {
  var rng = random.new(seed), graph = WaitGraph()
  holders = Set.of(List.filled_by(5, id => id))
  for _ in 0..40 {
    (id, other) = (rng.below(7), rng.below(5))
    match rng.below(5) {
      0 | 1 => graph.set(id, Set.of(List.filled_by(rng.below(3), _ => rng.below(5))))
      2 => if graph.waiters.has(id) { graph.add_rival(id, other) }
      3 => graph.stop_waiting(id)
      else => graph.note_end(other)
    }

    expected = deadlock.victim(graph.waiters, holders)
    expect graph.victim(holders) == expected
  }
}
