fn victim_of(waits: [(TransactionId, Needs)], holders: [TransactionId]) -> TransactionId? {
  victim(Map.of_pairs(waits), Set.of(holders))
}

test "a chain that ends at a running transaction is no deadlock" {
  expect victim_of([], []) is none
  expect victim_of([(1, :all_of([2])), (2, :all_of([3])), (3, :all_of([4]))], [2, 3, 4]) is none
}

test "the youngest in the cycle goes, and not a younger one behind it" {
  expect victim_of([(1, :all_of([2, 9])), (2, :all_of([1])), (3, :all_of([1]))], [1, 2, 9]) == 2
}

test "a wait for memory is only stuck once every holder is" {
  expect victim_of([(1, :memory), (2, :all_of([1]))], [1, 2, 9]) is none
  expect victim_of([(1, :memory), (2, :all_of([1]))], [1, 2]) == 2
  expect victim_of([(1, :memory)], [1]) == 1
}

test "a deadlock over rows is broken before anybody who needs its memory is given up" {
  expect victim_of([(1, :all_of([2])), (2, :all_of([1])), (3, :memory)], [1, 2]) == 2
}
