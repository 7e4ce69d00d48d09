// The rollbacks that nobody asked for: for a deadlock, an overflow or a want of memory.
import server/scenarios
import ./helpers { check_transcript, events, with_table }

test "a deadlock's youngest member skips the rest of its transaction" with scenarios {
  with_table(() => {
    expect events(9, [
      "a: scan t 1",
      "b: update t 2 set 0",
      "b: update t 1 set 0",
      "b: update t 3 set 0",
      "a: scan t 2..3",
      "b: commit",
      "b: scan t 1",
    ])[3..10]
      == [
        "5 a waits to read t row 2: blocked by b's X lock on t row 2",
        "3 b rolled back to end a deadlock",
        "4 b skips this line of the rolled-back transaction",
        "5 a resumes",
        "5 a scanned 2 rows of t, sum 20 [3/9 locks]",
        "6 b skips this line of the rolled-back transaction",
        "7 b scanned 1 row of t, sum 10 [4/9 locks]",
      ]
  })
}

test "a deadlock costs its victim one transaction, and not those queued behind it" with scenarios {
  script = """
    create t rows 4 page 2 value 100
    a: update t 1 add 1
    b: update t 2 add -10
    b: update t 1 add 10
    b: commit
    b: update t 2 add -10
    b: update t 1 add 10
    b: commit
    b: update t 2 add -10
    b: update t 1 add 10
    b: commit
    a: update t 2 add 1
    a: commit
    """
  transcript = """
       1  created t: 4 rows in 2 pages
       2  a updated 1 row of t, sum 101 [1/1000 locks]
       3  b updated 1 row of t, sum 90 [2/1000 locks]
       4  b waits to write t row 1: blocked by a's X lock on t row 1
      12  a waits to write t row 2: blocked by b's X lock on t row 2
       4  b rolled back to end a deadlock
       5  b skips this line of the rolled-back transaction
      12  a resumes
      12  a updated 1 row of t, sum 101 [2/1000 locks]
       6  b waits to write t row 2: blocked by a's X lock on t row 2
      13  a committed
       6  b resumes
       6  b updated 1 row of t, sum 91 [1/1000 locks]
       7  b updated 1 row of t, sum 111 [2/1000 locks]
       8  b committed
       9  b updated 1 row of t, sum 81 [1/1000 locks]
      10  b updated 1 row of t, sum 121 [2/1000 locks]
      11  b committed

    transactions: 3 committed, 1 rolled back
    locks: at most 2 of 1000
    trades: 0 folds, 0 splits
    waits: 3, of which 0 needless
    """
  check_transcript(1000, script, transcript)
}

test "the lock memory that a victim frees goes to the waiter first" with scenarios {
  script = """
    create t rows 8 page 2 value 100
    a: update t 1 add -5
    b: update t 3 add -5
    b: update t 7 add 5
    b: commit
    b: update t 3 add -1
    b: update t 7 add 1
    b: commit
    a: update t 5 add 5
    a: commit
    """
  transcript = """
       1  created t: 8 rows in 4 pages
       2  a updated 1 row of t, sum 95 [1/2 locks]
       3  b updated 1 row of t, sum 95 [2/2 locks]
       4  b waits to write t row 7: lock memory is full, and nothing can be folded
       9  a waits to write t row 5: lock memory is full, and nothing can be folded
       4  b rolled back to end a deadlock
       5  b skips this line of the rolled-back transaction
       9  a resumes
       9  a updated 1 row of t, sum 105 [2/2 locks]
       6  b waits to write t row 3: lock memory is full, and nothing can be folded
      10  a committed
       6  b resumes
       6  b updated 1 row of t, sum 99 [1/2 locks]
       7  b updated 1 row of t, sum 101 [2/2 locks]
       8  b committed

    transactions: 2 committed, 1 rolled back
    locks: at most 2 of 2
    trades: 0 folds, 0 splits
    waits: 3, of which 0 needless
    """
  check_transcript(2, script, transcript)
}

test "a transaction that needs more tables than the budget has locks is rolled back"
    with scenarios {
  with_table(() => {
    expect events(1, ["create u rows 1 page 1 value 0", "a: scan t 1", "a: scan u"]).last()
      == "3 a rolled back because its own locks fill the budget"
  })
}

test "an overflow undoes the whole transaction, and a sum can't overflow" with scenarios {
  with_table(() => {
    expect events(9, [
      "a: update t 2..3 set 9223372036854775807",
      "a: update t 1..2 add 1",
      "a: commit",
      "a: scan t 1..3",
    ])[..4]
      == [
        "1 a updated 2 rows of t, sum 18446744073709551614 [2/9 locks]",
        "2 a rolled back because t row 2 would overflow",
        "3 a skips this line of the rolled-back transaction",
        "4 a scanned 3 rows of t, sum 30 [3/9 locks]",
      ]
  })
}

test "after an overflow, lines are skipped at once and the next transaction is held back"
    with scenarios {
  script = """
    create t rows 4 page 2 value 0
    h: update t 1 set 9223372036854775807
    a: update t 2 set 5
    a: update t 1 add 1
    a: commit
    a: update t 2 set 6
    b: scan t 2
    b: commit
    h: commit
    """
  transcript = """
       1  created t: 4 rows in 2 pages
       2  h updated 1 row of t, sum 9223372036854775807 [1/1000 locks]
       3  a updated 1 row of t, sum 5 [2/1000 locks]
       4  a waits to write t row 1: blocked by h's X lock on t row 1
       7  b waits to read t row 2: blocked by a's X lock on t row 2
       9  h committed
       4  a resumes
       4  a rolled back because t row 1 would overflow
       5  a skips this line of the rolled-back transaction
       7  b resumes
       7  b scanned 1 row of t, sum 0 [1/1000 locks]
       8  b committed
       6  a updated 1 row of t, sum 6 [1/1000 locks]
     end  a rolled back because the script ended

    transactions: 2 committed, 2 rolled back
    locks: at most 2 of 1000
    trades: 0 folds, 0 splits
    waits: 2, of which 0 needless
    """
  check_transcript(1000, script, transcript)
}
