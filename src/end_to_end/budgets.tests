// What a `budget` line does.
import server/scenarios { CommandResult, run_command }
import ./helpers { check_transcript, events, with_table }

test "a higher budget ends a needless wait, once the split fits" with scenarios {
  script = """
    create accounts rows 16 page 8 value 100
    payday: update accounts 1..8 by 2 add 50
    audit: scan accounts 9..13
    teller: update accounts 2 add -20
    teller: commit
    budget 9
    budget 10
    locks
    audit: commit
    payday: commit
    """
  transcript = """
       1  created accounts: 16 rows in 2 pages
       2  payday updated 4 rows of accounts, sum 600 [4/6 locks]
       3  FOLD #1: 4 locks -> payday's X lock on accounts page 1 (rows 1..8) [3/6 locks]
       3  audit scanned 5 rows of accounts, sum 500 [6/6 locks]
       4  teller waits NEEDLESSLY to write accounts row 2: blocked by payday's X lock on accounts page 1 (rows 1..8) from fold #1
       6  budget is now 9 [6/9 locks]
       7  budget is now 10 [6/10 locks]
       4  SPLIT #1: payday's X lock on accounts page 1 (rows 1..8) -> 4 row locks [9/10 locks]
       4  teller resumes
       4  teller updated 1 row of accounts, sum 80 [10/10 locks]
       5  teller committed
       8  in memory [9/10 locks]
            payday's X lock on accounts row 1
            payday's X lock on accounts row 3
            payday's X lock on accounts row 5
            payday's X lock on accounts row 7
            audit's S lock on accounts row 9
            audit's S lock on accounts row 10
            audit's S lock on accounts row 11
            audit's S lock on accounts row 12
            audit's S lock on accounts row 13
       9  audit committed
      10  payday committed

    transactions: 3 committed, 0 rolled back
    locks: at most 10 of 10
    trades: 1 fold, 1 split
    waits: 1, of which 1 needless
      fold #1 caused 1 needless wait
    """
  check_transcript(6, script, transcript)
}

test "the memory that a budget line adds goes to the longest wait first" with scenarios {
  script = """
    create t rows 8 page 2 value 10
    a: update t 1 add 1
    b: update t 2 add 2
    c: update t 3 add 3
    d: update t 5 add 4
    budget 3
    budget 4
    a: commit
    b: commit
    c: commit
    d: commit
    """
  transcript = """
       1  created t: 8 rows in 4 pages
       2  a updated 1 row of t, sum 11 [1/2 locks]
       3  b updated 1 row of t, sum 12 [2/2 locks]
       4  c waits to write t row 3: lock memory is full, and nothing can be folded
       5  d waits to write t row 5: lock memory is full, and nothing can be folded
       6  budget is now 3 [2/3 locks]
       4  c resumes
       4  c updated 1 row of t, sum 13 [3/3 locks]
       7  budget is now 4 [3/4 locks]
       5  d resumes
       5  d updated 1 row of t, sum 14 [4/4 locks]
       8  a committed
       9  b committed
      10  c committed
      11  d committed

    transactions: 4 committed, 0 rolled back
    locks: at most 4 of 4
    trades: 0 folds, 0 splits
    waits: 2, of which 0 needless
    """
  check_transcript(2, script, transcript)
}

test "after a budget line the waiters go on, then the held-back, then the script" with scenarios {
  with_table(() => {
    expect events(1, [
      "a: scan t 1",
      "b: scan t 5",
      "b: commit",
      "b: scan t 6",
      "c: scan t 9",
      "budget 2",
      "a: commit",
    ])[3..11]
      == [
        "6 budget is now 2 [1/2 locks]",
        "2 b resumes",
        "2 b scanned 1 row of t, sum 10 [2/2 locks]",
        "3 b committed",
        "5 c resumes",
        "5 c scanned 1 row of t, sum 10 [2/2 locks]",
        "4 b waits to read t row 6: lock memory is full, and nothing can be folded",
        "7 a committed",
      ]
  })
}

test "the largest budget leaves room to split a lock for a reader that wants to write"
    with scenarios {
  with_table(() => {
    most = Int.max_value()
    expect events(2, [
      "a: scan t 4",
      "b: scan t 1..3",
      "a: update t 4 add 1",
      "budget {most}",
    ])[4..8]
      == [
        "4 budget is now {most} [2/{most} locks]",
        "3 SPLIT #1: b's S lock on t page 1 (rows 1..4) -> 3 row locks [4/{most} locks]",
        "3 a resumes",
        "3 a updated 1 row of t, sum 11 [4/{most} locks]",
      ]
  })
}

test "a lower budget counts in folds, and the summary gives the largest" with scenarios {
  script = """
    create t rows 40 page 2 value 1
    night: update t add 1
    night: commit
    budget 32
    day: update t 1..33 add 1
    day: commit
    """
  transcript = """
       1  created t: 40 rows in 20 pages
       2  night updated 40 rows of t, sum 80 [40/1000 locks]
       3  night committed
       4  budget is now 32 [0/32 locks]
       5  FOLD #1: 2 locks -> day's X lock on t page 1 (rows 1..2) [31/32 locks]
       5  FOLD #2: 2 locks -> day's X lock on t page 2 (rows 3..4) [30/32 locks]
       5  day updated 33 rows of t, sum 99 [31/32 locks]
       6  day committed

    transactions: 2 committed, 0 rolled back
    locks: at most 40 of 1000
    trades: 2 folds, 0 splits
    waits: 0, of which 0 needless
    """
  check_transcript(1000, script, transcript)
}

test "a transaction stays open while the budget is lowered" with scenarios {
  script = """
    create t rows 8 page 4 value 0
    a: update t 1..2 set 7
    budget 3   # the morning
    a: update t 3..4 set 7
    locks
    a: commit
    """
  transcript = """
       1  created t: 8 rows in 2 pages
       2  a updated 2 rows of t, sum 14 [2/8 locks]
       3  budget is now 3 [2/3 locks]
       4  FOLD #1: 3 locks -> a's X lock on t page 1 (rows 1..4) [1/3 locks]
       4  a updated 2 rows of t, sum 14 [1/3 locks]
       5  in memory [1/3 locks]
            a's X lock on t page 1 (rows 1..4)
       6  a committed

    transactions: 1 committed, 0 rolled back
    locks: at most 3 of 8
    trades: 1 fold, 0 splits
    waits: 0, of which 0 needless
    """
  check_transcript(8, script, transcript)
}

test "the locks are folded to fit a lower budget, and split again under a higher one"
    with scenarios {
  script = """
    create t rows 12 page 4 value 10
    night: update t 1..3 add 1
    night: update t 5..6 add 1
    budget 2
    day: scan t 4
    budget 5
    night: commit
    day: commit
    """
  transcript = """
       1  created t: 12 rows in 3 pages
       2  night updated 3 rows of t, sum 33 [3/9 locks]
       3  night updated 2 rows of t, sum 22 [5/9 locks]
       4  FOLD #1: 3 locks -> night's X lock on t page 1 (rows 1..4) [3/9 locks]
       4  FOLD #2: 2 locks -> night's X lock on t page 2 (rows 5..8) [2/9 locks]
       4  budget is now 2 [2/2 locks]
       5  day waits NEEDLESSLY to read t row 4: blocked by night's X lock on t page 1 (rows 1..4) from fold #1
       6  budget is now 5 [2/5 locks]
       5  SPLIT #1: night's X lock on t page 1 (rows 1..4) -> 3 row locks [4/5 locks]
       5  day resumes
       5  day scanned 1 row of t, sum 10 [5/5 locks]
       7  night committed
       8  day committed

    transactions: 2 committed, 0 rolled back
    locks: at most 5 of 9
    trades: 2 folds, 1 split
    waits: 1, of which 1 needless
      fold #1 caused 1 needless wait
    """
  check_transcript(9, script, transcript)
}

test "a budget that the locks can't fit in is refused, and the run goes on" with scenarios {
  with_table(() => {
    expect events(9, [
      "a: scan t 1", "b: scan t 2", "budget 1", "b: commit", "locks", "budget 1",
    ])[2..7]
      == [
        "3 budget stays 9: the locks in memory can't fit in 1 [2/9 locks]",
        "4 b committed",
        "5 in memory [1/9 locks]",
        "a's S lock on t row 1",
        "6 budget is now 1 [1/1 locks]",
      ]
  })
}

test "a budget that no folds can meet is refused and forgotten, and one that they can is set"
    with scenarios {
  script = """
    create t rows 8 page 4 value 1
    a: scan t 1..3
    b: update t 5..6 add 1
    budget 1
    budget 2
    a: commit
    b: commit
    """
  transcript = """
       1  created t: 8 rows in 2 pages
       2  a scanned 3 rows of t, sum 3 [3/9 locks]
       3  b updated 2 rows of t, sum 4 [5/9 locks]
       4  budget stays 9: the locks in memory can't fit in 1 [5/9 locks]
       5  FOLD #1: 3 locks -> a's S lock on t page 1 (rows 1..4) [3/9 locks]
       5  FOLD #2: 2 locks -> b's X lock on t page 2 (rows 5..8) [2/9 locks]
       5  budget is now 2 [2/2 locks]
       6  a committed
       7  b committed

    transactions: 2 committed, 0 rolled back
    locks: at most 5 of 9
    trades: 2 folds, 0 splits
    waits: 0, of which 0 needless
    """
  check_transcript(9, script, transcript)
}

test "a retry doesn't repeat a budget line, and a rollback doesn't undo one" with scenarios {
  script = """
    create stock rows 4 page 2 value 100
    ann: update stock 1 add -5
    bob: update stock 2 add -10
    budget 5
    bob: update stock 1 add 10
    bob: commit
    budget 7
    ann: update stock 2 add 5
    ann: commit
    """
  transcript = """
       1  created stock: 4 rows in 2 pages
       2  ann updated 1 row of stock, sum 95 [1/4 locks]
       3  bob updated 1 row of stock, sum 90 [2/4 locks]
       4  budget is now 5 [2/5 locks]
       5  bob waits to write stock row 1: blocked by ann's X lock on stock row 1
       7  budget is now 7 [2/7 locks]
       8  ann waits to write stock row 2: blocked by bob's X lock on stock row 2
       5  bob rolled back to end a deadlock, and will retry after ann
       8  ann resumes
       8  ann updated 1 row of stock, sum 105 [2/7 locks]
       9  ann committed
       3  bob begins retry 1 of 1
       3  bob updated 1 row of stock, sum 95 [1/7 locks]
       5  bob updated 1 row of stock, sum 105 [2/7 locks]
       6  bob committed

    transactions: 2 committed, 0 rolled back
    retries: 1, and 0 gave up
    locks: at most 2 of 7
    trades: 0 folds, 0 splits
    waits: 2, of which 0 needless
    """
  check_transcript(4, script, transcript, "--retries 1")
}

test "a budget line is printed even if it changes nothing, and a session may be named budget"
    with scenarios {
  script = """
    budget 5
    create t rows 2 page 1 value 3
    budget: scan t
    budget 2000
    budget: commit
    """
  transcript = """
       1  budget is now 5 [0/5 locks]
       2  created t: 2 rows in 2 pages
       3  budget scanned 2 rows of t, sum 6 [2/5 locks]
       4  budget is now 2000 [2/2000 locks]
       5  budget committed

    transactions: 1 committed, 0 rolled back
    locks: at most 2 of 2000
    trades: 0 folds, 0 splits
    waits: 0, of which 0 needless
    """
  check_transcript(5, script, transcript)
}

test "the next run starts with its own budget" with scenarios {
  with_table(() => {
    expect events(5, ["budget 2000"]) == ["1 budget is now 2000 [0/2000 locks]"]
    transcript = run_command("run db -", input: "locks").stdout
    expect transcript.starts_with("   1  in memory [0/1000 locks]\n")
    expect transcript.contains("\nlocks: at most 0 of 1000\n")
  })
}

test "a wrong budget line is a mistake in the script" with scenarios {
  with_table(() => {
    stderr = "rowlocks: line 3: expected budget N, with N from 1 to 9223372036854775807\n"
    expect run_command("run db -", input: "a: update t set 0\na: commit\nbudget 0\na: scan t")
      == CommandResult { exit_code: 2, stderr }
    expect events(99, ["a: scan t"])[0] == "1 a scanned 12 rows of t, sum 120 [12/99 locks]"
  })
}
