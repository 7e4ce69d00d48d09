fn victim_of(waits: [(TransactionId, Needs)]) -> TransactionId? { victim(Map.of_pairs(waits)) }

test "a chain that ends at a running transaction is no deadlock" {
  expect victim_of([]) is none
  expect victim_of([(1, :all_of([2])), (2, :all_of([3])), (3, :all_of([4]))]) is none
}

test "the youngest in the cycle goes, and not a younger one behind it" {
  expect victim_of([(1, :all_of([2, 9])), (2, :all_of([1])), (3, :all_of([1]))]) == 2
}

test "a wait for memory is only stuck once every holder is" {
  expect victim_of([(1, :any_of([2, 9])), (2, :all_of([1]))]) is none
  expect victim_of([(1, :any_of([2])), (2, :all_of([1]))]) == 2
  expect victim_of([(1, :any_of([]))]) == 1
}

test "a deadlock over rows is broken before anybody who needs its memory is given up" {
  expect victim_of([(1, :all_of([2])), (2, :all_of([1])), (3, :any_of([1, 2]))]) == 2
}
