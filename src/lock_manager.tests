import system { FakeDisk }
import ./fixtures { numbers, page_lock, reads, table_lock, writes }
import ./folders
import ./touches

with Fs, Disk, FileInfo, FileControl = FakeDisk.new()

type Bench { manager: LockManager, record: TouchRecord, trades: List<Trade> = [] }

// Returns the locks in its way, if it has to wait.
fn Bench.touch(edit self, access: Access) -> List<Blocker>? {
  blockers = @manager.acquire(access, numbers, edit @record, trade => @trades.push(trade))
  if blockers is not none { return blockers }

  place = numbers.place(access.row.number)
  match access.mode {
    :reading => _ = @record.note_read(access.owner, place)
    :writing => @record.note_write(access.owner, place, 0)
  }

  none
}

// Returns none if it doesn't have to wait.
fn Bench.waits_needlessly(edit self, access: Access) -> Bool? {
  _ = try @touch(access)
  @manager.wait_of(access.owner).is_needless()
}

fn Bench.set_budget(edit self, budget: Budget) -> Bool {
  @manager.set_budget(budget, trade => @trades.push(trade))
}

fn bench_with(budget: Budget, accesses: [Access]) -> Bench {
  folder = folders.open_or_create("db")
  var bench = Bench { manager: LockManager(budget), record: touches.open(folder) }
  for access in accesses {
    blockers = bench.touch(access)
    expect blockers is none
  }

  bench
}

test "a writer waits until the row's holder ends" {
  var bench = bench_with(9, [reads(1, 1)])
  expect bench.touch(writes(2, 1)) == [Blocker { lock: reads(1, 1).row_lock(), blamed: none }]
  expect bench.manager.deadlock_victim() is none

  bench.manager.release_all(1)
  expect bench.touch(writes(2, 1)) is none
  expect bench.manager.waiters.waits.is_empty() and bench.trades.is_empty()
}

test "a full table folds somebody else's locks, if they save the most" {
  bench = bench_with(4, [writes(1, 1), writes(1, 2), writes(1, 3), reads(2, 5), reads(2, 9)])
  expect bench.trades == [:fold(1, page_lock(1, 1, :writing), 3, 2)]
}

test "one lock is enough for a whole table" {
  bench = bench_with(1, List.filled_by(40, at => writes(1, u32(at + 1))))
  expect bench.trades
    == [:fold(1, page_lock(1, 1, :writing), 1, 1), :fold(2, table_lock(1, :writing), 1, 1)]
}

test "a large budget frees a sixteenth of itself at once" {
  bench = bench_with(160, List.filled_by(161, at => writes(1, u32(at + 1))))
  expect bench.trades.size == 4 and bench.manager.locks.free() == 11
}

test "a transaction waits for memory if another's row lock rules out every fold" {
  var bench = bench_with(3, [writes(1, 1), writes(1, 2), reads(2, 3)])
  expect bench.touch(writes(1, 4)) == []
  expect bench.manager.deadlock_victim() is none

  expect bench.touch(reads(2, 1)) is not none
  expect bench.manager.deadlock_victim() == 2
}

test "a waiter gets the fold that has become possible since it last tried" {
  var bench = bench_with(3, [writes(1, 1), writes(1, 2), reads(2, 3)])
  for _ in 0..2 { expect bench.touch(writes(1, 4)) == [] }

  bench.manager.release_all(2)
  expect bench.touch(reads(3, 9)) is none
  expect bench.touch(writes(1, 4)) is none
  expect bench.trades == [:fold(1, page_lock(1, 1, :writing), 2, 2)]
}

test "a needless wait ends with a split, as soon as the row locks and one more fit" {
  var bench = bench_with(4, [writes(1, 1), writes(1, 2), reads(2, 9), reads(3, 13), reads(4, 17)])
  broad = page_lock(1, 1, :writing)
  expect bench.touch(reads(5, 3)) == [Blocker { lock: broad, blamed: 1 }]

  bench.manager.release_all(2)
  expect bench.waits_needlessly(reads(5, 3)) == true

  bench.manager.release_all(3)
  expect bench.touch(reads(5, 3)) is none
  expect bench.trades[1..] == [:split(1, broad, 2, 0, 3)]
}

test "a row that was touched under the broad lock gets a row lock too, and still blocks" {
  var bench = bench_with(4, [
    writes(1, 1),
    writes(1, 2),
    reads(2, 9),
    reads(2, 13),
    reads(2, 17),
    writes(1, 3),
  ])
  expect bench.waits_needlessly(reads(3, 3)) == false

  bench.manager.release_all(2)
  expect bench.touch(reads(3, 3)) == [Blocker { lock: writes(1, 3).row_lock(), blamed: none }]
}

test "a table lock whose row locks don't fit splits into pages, which keep the fold's blame" {
  var bench = bench_with(4, [reads(1, 1), reads(1, 5), reads(2, 9), reads(3, 13), reads(4, 17)])
  expect bench.trades == [:fold(1, table_lock(1, :reading), 2, 3)]
  for number in [2, 3] { expect bench.touch(reads(1, u32(number))) is none }
  for owner in [2, 3] { bench.manager.release_all(owner) }

  expect bench.touch(writes(5, 6)) is none
  expect bench.trades[1..] == [:split(1, table_lock(1, :reading), 1, 1, 3)]
  expect bench.touch(writes(5, 4)) == [Blocker { lock: page_lock(1, 1, :reading), blamed: 1 }]
}

test "a wait ends if somebody else's fold covers the row" {
  var bench = bench_with(4, [writes(1, 1), writes(1, 2), writes(2, 3), reads(3, 9)])
  expect bench.touch(writes(1, 3)) is not none
  bench.manager.release_all(2)
  for number in [13, 17] { expect bench.touch(reads(3, u32(number))) is none }
  expect bench.trades == [:fold(1, page_lock(1, 1, :writing), 2, 3)]

  expect bench.touch(writes(1, 3)) is none
  expect bench.manager.waiters.waits.is_empty()
}

test "a split that didn't fit is tried again once its owner needs fewer pieces" {
  var bench = bench_with(4, [reads(1, 1), reads(1, 2), reads(2, 9), reads(3, 13), reads(4, 17)])
  bench.manager.release_all(2)
  expect bench.waits_needlessly(writes(5, 3)) == true

  // Row 1 gets its own lock, and there's as much room as before.
  expect bench.touch(writes(1, 1)) is none
  bench.manager.release_all(3)
  expect bench.touch(writes(5, 3)) is none
}

test "a table lock's split finds the touched rows in every block" {
  touched = [1, 511, 513, 1022, 2000].map(number => reads(1, u32(number)))
  var bench = bench_with(6, [reads(2, 9), reads(3, 13)] + touched)
  expect bench.trades == [:fold(1, table_lock(1, :reading), 4, 3)]
  for owner in [2, 3] { bench.manager.release_all(owner) }

  expect bench.touch(writes(4, 2)) is none
  expect Set.of(bench.manager.locks.list())
    == Set.of((touched + [writes(4, 2)]).map(access => access.row_lock()))
}

test "a needless wait is no deadlock while another holder could still end" {
  var bench = bench_with(4, [writes(1, 1), writes(1, 2), writes(2, 9), reads(3, 13), reads(4, 17)])
  expect bench.waits_needlessly(reads(2, 3)) == true
  expect bench.waits_needlessly(reads(1, 9)) == false
  expect bench.manager.deadlock_victim() is none

  // It's one only once the last of the others is stuck too.
  expect bench.touch(reads(3, 9)) is not none
  expect bench.manager.deadlock_victim() is none
  expect bench.touch(reads(4, 9)) is not none
  expect bench.manager.deadlock_victim() == 4
}

test "a split leaves no room for a reader that only wants to write its row" {
  var bench = bench_with(4, [reads(2, 3), reads(1, 1), reads(1, 2), reads(3, 9), reads(4, 13)])
  bench.manager.release_all(3)
  expect bench.touch(writes(2, 3)) is none
  expect bench.trades[1..] == [:split(1, page_lock(1, 1, :reading), 2, 0, 4)]
}

test "a split that didn't fit for one page is still tried for another" {
  var bench = bench_with(4, [reads(1, 1), reads(1, 5), reads(2, 9), reads(3, 13), reads(4, 17)])
  for number in [2, 3] { expect bench.touch(reads(1, u32(number))) is none }
  for owner in [2, 3] { bench.manager.release_all(owner) }

  expect bench.waits_needlessly(writes(5, 4)) == true
  expect bench.touch(writes(6, 6)) is none
}

test "the fold that would block a waiter is passed over" {
  var bench = bench_with(5, [reads(1, 1), reads(1, 2), reads(2, 5), reads(2, 6), reads(3, 3)])
  expect bench.touch(writes(4, 3)) is not none
  expect bench.touch(reads(5, 9)) is none
  expect bench.trades == [:fold(1, page_lock(2, 2, :reading), 2, 4)]
}

test "a waiter awaits those who touched its row, and not those whose broad locks only cover it" {
  var bench = bench_with(4, [reads(1, 1), reads(1, 2), reads(3, 3), reads(2, 3), reads(4, 9)])
  expect bench.touch(writes(4, 3))?.size == 3
  expect bench.manager.awaited_by(4) == [2, 3]
}

test "between tries, a waiter only gains a rival who has touched its row in a conflicting way" {
  var bench = bench_with(4, [writes(1, 1), writes(1, 2), reads(2, 9), reads(3, 13), reads(4, 17)])
  expect bench.waits_needlessly(reads(5, 3)) == true

  (touch, is_conflict) = each((writes(1, 4), false), (reads(1, 3), false), (writes(1, 3), true))
  expect bench.touch(touch) is none
  bench.manager.catch_up(edit bench.record)
  expect bench.manager.wait_of(5).rivals.has(1) == is_conflict
  expect bench.manager.should_try_again(5, edit bench.record) == is_conflict
}

test "a holder with two locks in the way is awaited once" {
  var bench = bench_with(3, [reads(1, 1), reads(1, 2), reads(1, 3), reads(1, 4), writes(1, 2)])
  expect bench.touch(reads(2, 9)) is none
  expect bench.touch(writes(2, 2))?.size == 2
  expect bench.manager.awaited_by(2) == [1]
}

test "a needless wait, or a wait for memory, awaits all the other holders" {
  var bench = bench_with(4, [reads(4, 17), writes(1, 1), writes(1, 2), reads(3, 13), reads(2, 9)])
  expect bench.waits_needlessly(reads(2, 3)) == true
  expect bench.manager.awaited_by(2) == [1, 3, 4]

  expect bench.touch(reads(5, 21)) == []
  expect bench.manager.awaited_by(5) == [1, 2, 3, 4]
}

test "a lower budget folds the fullest page first, and stops once the locks fit" {
  var bench = bench_with(9, [writes(1, 1), writes(1, 2), reads(2, 5), reads(2, 6), reads(2, 7)])
  expect bench.set_budget(5) and bench.trades.is_empty()
  expect bench.set_budget(3)
  expect bench.trades == [:fold(1, page_lock(2, 2, :reading), 3, 3)]
  expect bench.manager.locks.free() == 0
}

test "a lower budget passes over the fold that would block a waiter" {
  var bench = bench_with(9, [reads(1, 1), reads(1, 2), reads(2, 5), reads(2, 6), reads(3, 3)])
  expect bench.touch(writes(4, 3)) is not none
  expect bench.set_budget(4)
  expect bench.trades == [:fold(1, page_lock(2, 2, :reading), 2, 4)]
}

test "a lower budget doesn't widen a page lock to its table for no saving" {
  var bench = bench_with(9, [reads(1, 1), reads(1, 2), reads(2, 5), reads(2, 9)])
  expect bench.set_budget(2)
  expect bench.trades
    == [:fold(1, page_lock(1, 1, :reading), 2, 3), :fold(2, table_lock(2, :reading), 2, 2)]
}

test "a lower budget is reached even if that takes pages that block waiters" {
  var bench = bench_with(9, [writes(1, 1), reads(1, 2), writes(1, 5), reads(1, 6), reads(2, 9)])
  for waiter in [reads(3, 1), reads(4, 5)] { expect bench.touch(waiter) is not none }

  // A shared lock on the table wouldn't be in their way, but it would leave four locks.
  expect bench.set_budget(3)
  expect bench.trades
    == [:fold(1, page_lock(1, 1, :writing), 2, 4), :fold(2, page_lock(1, 2, :writing), 2, 3)]
}

test "a budget that folds can't reach is refused, and nothing is folded" {
  var bench = bench_with(9, [writes(1, 1), writes(1, 2), reads(2, 3), reads(3, 5), reads(3, 6)])
  before = bench.manager.locks.list()
  expect not bench.set_budget(3)
  expect bench.manager.locks.list() == before and bench.manager.locks.budget == 9
  expect bench.trades.is_empty() and bench.manager.folds == 0
}
