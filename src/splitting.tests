import ./fixtures { page, page_lock, reads, table_lock, writes }

// Grants the touches, folds them into `broad`, and then splits that again.
fn fold_and_split(touches: [Access], broad: Lock, detail: Detail) -> Set<Lock> {
  var locks = LockTable(9), plan = Plan(broad, detail)
  for touch in touches { expect locks.ensure_protected(touch) }
  expect locks.fold(broad) is not none

  for touch in touches { plan.add(locks, touch) }
  plan.carry_out(edit locks)
  Set.of(locks.list())
}

test "a split gives back the row locks that were folded" {
  touches = [writes(1, 1), reads(1, 3), reads(1, 6)]
  broad = each(page_lock(1, 1, :writing), page_lock(1, 1, :reading), table_lock(1, :writing))
  expect fold_and_split(touches, broad, :every_row)
    == Set.of(touches.map(touch => touch.row_lock()))
}

test "a coarse split has row locks on just one page" {
  touches = [writes(1, 1), reads(1, 2), reads(1, 5), reads(1, 6), reads(1, 9), reads(1, 10)]
  expect fold_and_split(touches, table_lock(1, :writing), :rows_of(page(2))) == Set.of([
    page_lock(1, 1, :writing),
    reads(1, 5).row_lock(),
    reads(1, 6).row_lock(),
    page_lock(1, 3, :reading),
  ])
}

test "a row that another lock protects needs no piece" {
  var locks = LockTable(9), plan = Plan(table_lock(1, :reading), :every_row)
  touches = [writes(1, 1), reads(1, 2), reads(1, 5)]
  for touch in touches { expect locks.ensure_protected(touch) }
  expect locks.fold(page_lock(1, 1, :writing)) is not none
  expect locks.fold(table_lock(1, :reading)) is not none

  for touch in touches { plan.add(locks, touch) }
  expect plan.locks() == [reads(1, 5).row_lock()]
}
