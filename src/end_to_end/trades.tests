// When locks are folded and split.
import server/scenarios
import ./helpers { check_transcript, events, with_table }

test "each lone row lock is folded when its page gets a second" with scenarios {
  script = """
    create t rows 50 page 10 value 0
    a: update t by 10 add 1
    a: update t 2..50 by 10 add 1
    locks
    a: commit
    """
  transcript = """
       1  created t: 50 rows in 5 pages
       2  a updated 5 rows of t, sum 5 [5/5 locks]
       3  FOLD #1: 1 lock -> a's X lock on t page 1 (rows 1..10) [5/5 locks]
       3  FOLD #2: 1 lock -> a's X lock on t page 2 (rows 11..20) [5/5 locks]
       3  FOLD #3: 1 lock -> a's X lock on t page 3 (rows 21..30) [5/5 locks]
       3  FOLD #4: 1 lock -> a's X lock on t page 4 (rows 31..40) [5/5 locks]
       3  FOLD #5: 1 lock -> a's X lock on t page 5 (rows 41..50) [5/5 locks]
       3  a updated 5 rows of t, sum 5 [5/5 locks]
       4  in memory [5/5 locks]
            a's X lock on t page 1 (rows 1..10)
            a's X lock on t page 2 (rows 11..20)
            a's X lock on t page 3 (rows 21..30)
            a's X lock on t page 4 (rows 31..40)
            a's X lock on t page 5 (rows 41..50)
       5  a committed

    transactions: 1 committed, 0 rolled back
    locks: at most 5 of 5
    trades: 5 folds, 0 splits
    waits: 0, of which 0 needless
    """
  check_transcript(5, script, transcript)
}

test "a split for one waiter lets an earlier one go on" with scenarios {
  with_table(() => {
    expect events(3, [
      "create u rows 2 page 1 value 0",
      "big: update t 5 add 1",
      "x: scan u 1",
      "y: scan u 2",
      "big: scan t 1..3",
      "a: scan t 4",
      "b: scan t 5",
      "x: commit",
      "y: commit",
    ])[9..13]
      == [
        "9 y committed",
        "7 SPLIT #1: big's X lock on table t -> 1 row lock and 1 page lock [2/3 locks]",
        "6 a resumes",
        "6 a scanned 1 row of t, sum 10 [3/3 locks]",
      ]
  })
}
