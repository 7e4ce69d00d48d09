// When locks are folded and split.
import server/scenarios
import ./helpers { check_transcript, events, with_table }

test "each lone row lock is folded when its page gets a second" with scenarios {
  script = """
    create t rows 50 page 10 value 0
    a: update t by 10 add 1
    a: update t 2..50 by 10 add 1
    locks
    a: commit
    """
  transcript = """
       1  created t: 50 rows in 5 pages
       2  a updated 5 rows of t, sum 5 [5/5 locks]
       3  FOLD #1: 1 lock -> a's X lock on t page 1 (rows 1..10) [5/5 locks]
       3  FOLD #2: 1 lock -> a's X lock on t page 2 (rows 11..20) [5/5 locks]
       3  FOLD #3: 1 lock -> a's X lock on t page 3 (rows 21..30) [5/5 locks]
       3  FOLD #4: 1 lock -> a's X lock on t page 4 (rows 31..40) [5/5 locks]
       3  FOLD #5: 1 lock -> a's X lock on t page 5 (rows 41..50) [5/5 locks]
       3  a updated 5 rows of t, sum 5 [5/5 locks]
       4  in memory [5/5 locks]
            a's X lock on t page 1 (rows 1..10)
            a's X lock on t page 2 (rows 11..20)
            a's X lock on t page 3 (rows 21..30)
            a's X lock on t page 4 (rows 31..40)
            a's X lock on t page 5 (rows 41..50)
       5  a committed

    transactions: 1 committed, 0 rolled back
    locks: at most 5 of 5
    trades: 5 folds, 0 splits
    waits: 0, of which 0 needless
    """
  check_transcript(5, script, transcript)
}

test "a split for one waiter lets an earlier one go on" with scenarios {
  with_table(() => {
    expect events(3, [
      "create u rows 2 page 1 value 0",
      "big: update t 5 add 1",
      "x: scan u 1",
      "y: scan u 2",
      "big: scan t 1..3",
      "a: scan t 4",
      "b: scan t 5",
      "x: commit",
      "y: commit",
    ])[9..13]
      == [
        "9 y committed",
        "7 SPLIT #1: big's X lock on table t -> 1 row lock and 1 page lock [2/3 locks]",
        "6 a resumes",
        "6 a scanned 1 row of t, sum 10 [3/3 locks]",
      ]
  })
}

test "a table lock splits into a row lock and a page lock, which is blamed on the same fold"
    with scenarios {
  script = """
    create t rows 20 page 4 value 10
    a: scan t 1..5 by 4
    b: scan t 9
    c: scan t 13
    d: scan t 17
    a: scan t 2..3
    b: commit
    c: commit
    e: update t 6 add 1
    locks
    e: update t 4 add 1
    e: commit
    a: commit
    d: commit
    """
  transcript = """
       1  created t: 20 rows in 5 pages
       2  a scanned 2 rows of t, sum 20 [2/4 locks]
       3  b scanned 1 row of t, sum 10 [3/4 locks]
       4  c scanned 1 row of t, sum 10 [4/4 locks]
       5  FOLD #1: 2 locks -> a's S lock on table t [3/4 locks]
       5  d scanned 1 row of t, sum 10 [4/4 locks]
       6  a scanned 2 rows of t, sum 20 [4/4 locks]
       7  b committed
       8  c committed
       9  SPLIT #1: a's S lock on table t -> 1 row lock and 1 page lock [3/4 locks]
       9  e updated 1 row of t, sum 11 [4/4 locks]
      10  in memory [4/4 locks]
            a's S lock on t page 1 (rows 1..4)
            a's S lock on t row 5
            d's S lock on t row 17
            e's X lock on t row 6
      11  e waits NEEDLESSLY to write t row 4: blocked by a's S lock on t page 1 (rows 1..4) from fold #1
      13  a committed
      11  e resumes
      11  e updated 1 row of t, sum 11 [3/4 locks]
      12  e committed
      14  d committed

    transactions: 5 committed, 0 rolled back
    locks: at most 4 of 4
    trades: 1 fold, 1 split
    waits: 1, of which 1 needless
      fold #1 caused 1 needless wait
    """
  check_transcript(4, script, transcript)
}

test "a broad lock is split for a waiter even if another lock still blocks it" with scenarios {
  script = """
    create t rows 16 page 4 value 10
    c: scan t 6
    b: scan t 2
    e: update t 2 add 1
    a: scan t 3..4
    f: scan t 1..3
    a: update t 3..5 add 1
    c: commit
    b: commit
    f: commit
    e: commit
    a: commit
    """
  transcript = """
       1  created t: 16 rows in 4 pages
       2  c scanned 1 row of t, sum 10 [1/5 locks]
       3  b scanned 1 row of t, sum 10 [2/5 locks]
       4  e waits to write t row 2: blocked by b's S lock on t row 2
       5  a scanned 2 rows of t, sum 20 [4/5 locks]
       6  FOLD #1: 2 locks -> a's S lock on t page 1 (rows 1..4) [4/5 locks]
       6  FOLD #2: 2 locks -> f's S lock on t page 1 (rows 1..4) [4/5 locks]
       6  f scanned 3 rows of t, sum 30 [4/5 locks]
       7  a waits to write t row 3: blocked by f's S lock on t page 1 (rows 1..4)
       8  c committed
       4  SPLIT #1: a's S lock on t page 1 (rows 1..4) -> 2 row locks [4/5 locks]
       9  b committed
       7  SPLIT #2: f's S lock on t page 1 (rows 1..4) -> 3 row locks [5/5 locks]
      10  f committed
       4  e resumes
       4  e updated 1 row of t, sum 11 [3/5 locks]
       7  a resumes
       7  a updated 3 rows of t, sum 33 [4/5 locks]
      11  e committed
      12  a committed

    transactions: 5 committed, 0 rolled back
    locks: at most 5 of 5
    trades: 2 folds, 2 splits
    waits: 2, of which 0 needless
    """
  check_transcript(5, script, transcript)
}

test "a large page is folded and split with each row's own mode" with scenarios {
  script = """
    create t rows 1200 page 600 value 1
    a: update t 255..257 add 1
    a: scan t 511..512
    a: update t 601 add 1
    budget 2
    b: scan t 258
    budget 8
    locks
    b: commit
    a: commit
    """
  transcript = """
       1  created t: 1,200 rows in 2 pages
       2  a updated 3 rows of t, sum 6 [3/9 locks]
       3  a scanned 2 rows of t, sum 2 [5/9 locks]
       4  a updated 1 row of t, sum 2 [6/9 locks]
       5  FOLD #1: 5 locks -> a's X lock on t page 1 (rows 1..600) [2/9 locks]
       5  budget is now 2 [2/2 locks]
       6  b waits NEEDLESSLY to read t row 258: blocked by a's X lock on t page 1 (rows 1..600) from fold #1
       7  budget is now 8 [2/8 locks]
       6  SPLIT #1: a's X lock on t page 1 (rows 1..600) -> 5 row locks [6/8 locks]
       6  b resumes
       6  b scanned 1 row of t, sum 1 [7/8 locks]
       8  in memory [7/8 locks]
            a's X lock on t row 255
            a's X lock on t row 256
            a's X lock on t row 257
            a's S lock on t row 511
            a's S lock on t row 512
            a's X lock on t row 601
            b's S lock on t row 258
       9  b committed
      10  a committed

    transactions: 2 committed, 0 rolled back
    locks: at most 7 of 9
    trades: 1 fold, 1 split
    waits: 1, of which 1 needless
      fold #1 caused 1 needless wait
    """
  check_transcript(9, script, transcript)
}
