import ./fixtures { page_lock, reads, table_lock, writes }

type Bench { manager: LockManager, trades: List<Trade> = [] }

fn Bench.touch(edit self, access: Access) -> Wait? {
  @manager.acquire(access, trade => @trades.push(trade))
}

fn bench_with(budget: Budget, accesses: [Access]) -> Bench {
  var bench = Bench { manager: LockManager(budget) }
  for access in accesses {
    wait = bench.touch(access)
    expect wait is none
  }

  bench
}

test "a writer waits until the row's holder ends" {
  var bench = bench_with(9, [reads(1, 1)])
  expect bench.touch(writes(2, 1))?.blockers == [reads(1, 1).row_lock()]
  expect bench.manager.deadlock_victim() is none

  bench.manager.release_all(1)
  expect bench.touch(writes(2, 1)) is none
  expect bench.manager.waits.is_empty() and bench.trades.is_empty()
}

test "a full table folds somebody else's locks, if they save the most" {
  bench = bench_with(4, [writes(1, 1), writes(1, 2), writes(1, 3), reads(2, 5), reads(2, 9)])
  expect bench.trades == [:fold(1, page_lock(1, 1, :writing), 3, 2)]
}

test "one lock is enough for a whole table" {
  bench = bench_with(1, List.filled_by(40, at => writes(1, u32(at + 1))))
  expect bench.trades
    == [:fold(1, page_lock(1, 1, :writing), 1, 1), :fold(2, table_lock(1, :writing), 1, 1)]
}

test "a large budget frees a sixteenth of itself at once" {
  bench = bench_with(160, List.filled_by(161, at => writes(1, u32(at + 1))))
  expect bench.trades.size == 4 and bench.manager.locks.free() == 11
}

test "a transaction waits for memory if another's row lock rules out every fold" {
  var bench = bench_with(3, [writes(1, 1), writes(1, 2), reads(2, 3)])
  expect bench.touch(writes(1, 4))?.blockers == []
  expect bench.manager.deadlock_victim() is none

  expect bench.touch(reads(2, 1)) is not none
  expect bench.manager.deadlock_victim() == 2
}
