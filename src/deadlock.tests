import ./fixtures { wait_behind }

// Each waiter comes with its rivals, and has none if it waits for memory.
fn victim_of(
  waiters: [(TransactionId, List<TransactionId>)],
  holders: [TransactionId],
) -> TransactionId? {
  victim(Map.of(waiters, ((id, rivals)) => (id, Box.of(wait_behind(id, rivals)))), Set.of(holders))
}

test "a chain that ends at a running transaction is no deadlock" {
  expect victim_of([], []) is none
  expect victim_of([(1, [2]), (2, [3]), (3, [4])], [2, 3, 4]) is none
}

test "the youngest in the cycle goes, and not a younger one behind it" {
  expect victim_of([(1, [2, 9]), (2, [1]), (3, [1])], [1, 2, 9]) == 2
}

test "a wait for memory is only stuck once every holder is" {
  expect victim_of([(1, []), (2, [1])], [1, 2, 9]) is none
  expect victim_of([(1, []), (2, [1])], [1, 2]) == 2
  expect victim_of([(1, [])], [1]) == 1
}

test "a deadlock over rows is broken before anybody who needs its memory is given up" {
  expect victim_of([(1, [2]), (2, [1]), (3, [])], [1, 2]) == 2
}
