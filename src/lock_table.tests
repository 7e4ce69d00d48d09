import ./fixtures { page_lock, reads, table_lock, writes }

fn table_with(budget: Budget, accesses: [Access]) -> LockTable {
  var locks = LockTable(budget)
  for access in accesses { expect locks.ensure_protected(access) }
  locks
}

test "readers share a row, and a writer has it alone" {
  var locks = table_with(9, [reads(1, 1), reads(2, 1), writes(1, 2)])
  expect not locks.ensure_protected(writes(1, 1))
  expect not locks.ensure_protected(reads(2, 2))
  expect locks.blockers(writes(1, 1)) == [reads(2, 1).row_lock()]
}

test "a full table takes no new lock, but lets a reader become a writer" {
  var locks = table_with(2, [reads(1, 1), reads(1, 2)])
  expect not locks.ensure_protected(reads(1, 3))
  expect locks.ensure_protected(writes(1, 2))
  expect locks.ensure_protected(reads(1, 2))
  expect locks.list() == [reads(1, 1).row_lock(), writes(1, 2).row_lock()]
}

test "a transaction that ends frees its own locks and no others" {
  var locks = table_with(3, [writes(1, 1), writes(2, 2), reads(1, 3)])
  locks.release_all(1)
  expect locks.list() == [writes(2, 2).row_lock()] and locks.free() == 2
  expect locks.ensure_protected(writes(2, 1))
}

test "row locks fold into a page lock, and those into a table lock" {
  var locks = table_with(3, [writes(1, 1), reads(1, 2), reads(1, 5)])
  expect locks.fold(page_lock(1, 1, :writing))?.size == 2
  expect locks.used() == 2 and locks.protects(writes(1, 4))
  expect locks.blockers(reads(2, 4)) == [page_lock(1, 1, :writing)]

  expect locks.fold(table_lock(1, :writing))?.size == 2
  expect locks.list() == [table_lock(1, :writing)]
}

test "a fold is refused over another transaction's row lock, unless both only read" {
  var locks = table_with(9, [reads(1, 1), reads(1, 2), writes(1, 3), reads(2, 4)])
  expect locks.fold(page_lock(1, 1, :writing)) is none
  expect locks.fold(table_lock(1, :writing)) is none
  expect locks.fold(page_lock(2, 1, :reading)) is none

  expect locks.fold(page_lock(1, 1, :reading))?.size == 2
  expect locks.holds(writes(1, 3).row_lock())
}

test "a fold never weakens a lock, and never takes new memory" {
  var locks = table_with(2, [writes(1, 1)])
  expect locks.fold(page_lock(1, 2, :writing)) is none
  expect locks.fold(page_lock(1, 1, :reading)) is none
  expect locks.fold(page_lock(1, 1, :writing))?.size == 1
  expect locks.fold(page_lock(1, 1, :reading)) is none
  expect locks.list() == [page_lock(1, 1, :writing)]
}
