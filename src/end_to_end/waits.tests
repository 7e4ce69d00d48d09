// Who waits, and in what order the waiters and the held-back sessions go on.
import server/scenarios
import ./helpers { check_transcript, events, with_table }

test "a waiting session's lines queue up, and waiters go in turn" with scenarios {
  with_table(() => {
    expect events(9, [
      "a: update t 2 set 1",
      "b: update t 1..2 add 5",
      "b: commit",
      "c: scan t 2",
      "a: abort",
    ])
      == [
        "1 a updated 1 row of t, sum 1 [1/9 locks]",
        "2 b waits to write t row 2: blocked by a's X lock on t row 2",
        "4 c waits to read t row 2: blocked by a's X lock on t row 2",
        "5 a rolled back as asked",
        "2 b resumes",
        "2 b updated 2 rows of t, sum 30 [2/9 locks]",
        "3 b committed",
        "4 c resumes",
        "4 c scanned 1 row of t, sum 15 [1/9 locks]",
        "end c rolled back because the script ended",
      ]
  })
}

test "writers behind readers of one row go in turn" with scenarios {
  script = """
    create t rows 8 page 8 value 0
    r1: scan t 1
    r2: scan t 1
    r3: scan t 1
    w1: update t 1 add 1
    w2: update t 1 add 1
    w3: update t 1 add 1
    r1: commit
    r2: commit
    r3: commit
    w1: commit
    w2: commit
    w3: commit
    """
  transcript = """
       1  created t: 8 rows in 1 page
       2  r1 scanned 1 row of t, sum 0 [1/1000 locks]
       3  r2 scanned 1 row of t, sum 0 [2/1000 locks]
       4  r3 scanned 1 row of t, sum 0 [3/1000 locks]
       5  w1 waits to write t row 1: blocked by r1's S lock on t row 1 and r2's S lock on t row 1 and r3's S lock on t row 1
       6  w2 waits to write t row 1: blocked by r1's S lock on t row 1 and r2's S lock on t row 1 and r3's S lock on t row 1
       7  w3 waits to write t row 1: blocked by r1's S lock on t row 1 and r2's S lock on t row 1 and r3's S lock on t row 1
       8  r1 committed
       9  r2 committed
      10  r3 committed
       5  w1 resumes
       5  w1 updated 1 row of t, sum 1 [1/1000 locks]
      11  w1 committed
       6  w2 resumes
       6  w2 updated 1 row of t, sum 2 [1/1000 locks]
      12  w2 committed
       7  w3 resumes
       7  w3 updated 1 row of t, sum 3 [1/1000 locks]
      13  w3 committed

    transactions: 6 committed, 0 rolled back
    locks: at most 3 of 1000
    trades: 0 folds, 0 splits
    waits: 3, of which 0 needless
    """
  check_transcript(1000, script, transcript)
}

test "a wait for memory ends when the script does, and the queued commit runs" with scenarios {
  with_table(() => {
    expect events(1, ["a: scan t 1", "b: update t 9 add 1", "b: commit"])[1..] == [
      "2 b waits to write t row 9: lock memory is full, and nothing can be folded",
      "end a rolled back because the script ended",
      "2 b resumes",
      "2 b updated 1 row of t, sum 11 [1/1 locks]",
      "3 b committed",
    ]
  })
}

test "writers behind readers' table locks are told of each that goes" with scenarios {
  script = """
    create t rows 64 page 4 value 0
    r1: scan t 1..20
    r2: scan t 1..20
    w1: update t 44 add 1
    w2: update t 48 add 1
    r1: commit
    r2: commit
    w1: commit
    w2: commit
    """
  transcript = """
       1  created t: 64 rows in 16 pages
       2  FOLD #1: 4 locks -> r1's S lock on t page 1 (rows 1..4) [1/4 locks]
       2  FOLD #2: 3 locks -> r1's S lock on t page 2 (rows 5..8) [2/4 locks]
       2  FOLD #3: 2 locks -> r1's S lock on t page 3 (rows 9..12) [3/4 locks]
       2  FOLD #4: 1 lock -> r1's S lock on t page 4 (rows 13..16) [4/4 locks]
       2  FOLD #5: 4 locks -> r1's S lock on table t [1/4 locks]
       2  r1 scanned 20 rows of t, sum 0 [1/4 locks]
       3  FOLD #6: 3 locks -> r2's S lock on t page 1 (rows 1..4) [2/4 locks]
       3  FOLD #7: 2 locks -> r2's S lock on t page 2 (rows 5..8) [3/4 locks]
       3  FOLD #8: 1 lock -> r2's S lock on t page 3 (rows 9..12) [4/4 locks]
       3  FOLD #9: 3 locks -> r2's S lock on table t [2/4 locks]
       3  r2 scanned 20 rows of t, sum 0 [2/4 locks]
       4  w1 waits NEEDLESSLY to write t row 44: blocked by r1's S lock on table t from fold #5 and r2's S lock on table t from fold #9
       5  w2 waits NEEDLESSLY to write t row 48: blocked by r1's S lock on table t from fold #5 and r2's S lock on table t from fold #9
       6  r1 committed
       4  w1 waits NEEDLESSLY to write t row 44: blocked by r2's S lock on table t from fold #9
       5  w2 waits NEEDLESSLY to write t row 48: blocked by r2's S lock on table t from fold #9
       7  r2 committed
       4  w1 resumes
       4  w1 updated 1 row of t, sum 1 [1/4 locks]
       5  w2 resumes
       5  w2 updated 1 row of t, sum 1 [2/4 locks]
       8  w1 committed
       9  w2 committed

    transactions: 4 committed, 0 rolled back
    locks: at most 4 of 4
    trades: 9 folds, 0 splits
    waits: 2, of which 2 needless
      fold #5 caused 2 needless waits
      fold #9 caused 2 needless waits
    """
  check_transcript(4, script, transcript)
}

test "the rows that a commit frees go to the waiter first" with scenarios {
  script = """
    create t rows 4 page 2 value 100
    h: update t 3 add 1
    a: update t 1 add 1
    b: update t 2 add 1
    b: update t 3 add 1
    b: commit
    b: update t 2 add 10
    b: update t 1 add 10
    b: commit
    a: update t 2 add 1
    a: commit
    h: commit
    """
  transcript = """
       1  created t: 4 rows in 2 pages
       2  h updated 1 row of t, sum 101 [1/1000 locks]
       3  a updated 1 row of t, sum 101 [2/1000 locks]
       4  b updated 1 row of t, sum 101 [3/1000 locks]
       5  b waits to write t row 3: blocked by h's X lock on t row 3
      10  a waits to write t row 2: blocked by b's X lock on t row 2
      12  h committed
       5  b resumes
       5  b updated 1 row of t, sum 102 [3/1000 locks]
       6  b committed
      10  a resumes
      10  a updated 1 row of t, sum 102 [2/1000 locks]
      11  a committed
       7  b updated 1 row of t, sum 112 [1/1000 locks]
       8  b updated 1 row of t, sum 111 [2/1000 locks]
       9  b committed

    transactions: 4 committed, 0 rolled back
    locks: at most 3 of 1000
    trades: 0 folds, 0 splits
    waits: 2, of which 0 needless
    """
  check_transcript(1000, script, transcript)
}

test "held-back sessions go on in the order of their next lines" with scenarios {
  script = """
    create t rows 4 page 2 value 0
    h: update t 1 set 1
    a: update t 1 set 2
    b: update t 1 add 10
    a: abort
    b: commit
    b: update t 2 set 7
    a: update t 2 add 1
    a: commit
    b: commit
    h: commit
    """
  transcript = """
       1  created t: 4 rows in 2 pages
       2  h updated 1 row of t, sum 1 [1/1000 locks]
       3  a waits to write t row 1: blocked by h's X lock on t row 1
       4  b waits to write t row 1: blocked by h's X lock on t row 1
      11  h committed
       3  a resumes
       3  a updated 1 row of t, sum 2 [1/1000 locks]
       5  a rolled back as asked
       4  b resumes
       4  b updated 1 row of t, sum 11 [1/1000 locks]
       6  b committed
       7  b updated 1 row of t, sum 7 [1/1000 locks]
      10  b committed
       8  a updated 1 row of t, sum 8 [1/1000 locks]
       9  a committed

    transactions: 4 committed, 1 rolled back
    locks: at most 1 of 1000
    trades: 0 folds, 0 splits
    waits: 2, of which 0 needless
    """
  check_transcript(1000, script, transcript)
}

test "held-back sessions go on before the next rollback at the script's end" with scenarios {
  script = """
    create t rows 4 page 2 value 0
    h: update t 1 set 9
    a: update t 1 add 1
    a: commit
    a: update t 1 add 1
    a: commit
    b: scan t 1
    """
  transcript = """
       1  created t: 4 rows in 2 pages
       2  h updated 1 row of t, sum 9 [1/1000 locks]
       3  a waits to write t row 1: blocked by h's X lock on t row 1
       7  b waits to read t row 1: blocked by h's X lock on t row 1
     end  h rolled back because the script ended
       3  a resumes
       3  a updated 1 row of t, sum 1 [1/1000 locks]
       4  a committed
       7  b resumes
       7  b scanned 1 row of t, sum 1 [1/1000 locks]
       5  a waits to write t row 1: blocked by b's S lock on t row 1
     end  b rolled back because the script ended
       5  a resumes
       5  a updated 1 row of t, sum 2 [1/1000 locks]
       6  a committed

    transactions: 2 committed, 2 rolled back
    locks: at most 1 of 1000
    trades: 0 folds, 0 splits
    waits: 3, of which 0 needless
    """
  check_transcript(1000, script, transcript)
}

test "a needless wait becomes a real one when the holder touches the row" with scenarios {
  script = """
    create t rows 12 page 4 value 10
    a: update t 1..2 add 1
    b: scan t 5
    c: scan t 9
    d: scan t 3
    d: commit
    a: update t 3 add 5
    a: commit
    b: commit
    c: commit
    """
  transcript = """
       1  created t: 12 rows in 3 pages
       2  a updated 2 rows of t, sum 22 [2/3 locks]
       3  b scanned 1 row of t, sum 10 [3/3 locks]
       4  FOLD #1: 2 locks -> a's X lock on t page 1 (rows 1..4) [2/3 locks]
       4  c scanned 1 row of t, sum 10 [3/3 locks]
       5  d waits NEEDLESSLY to read t row 3: blocked by a's X lock on t page 1 (rows 1..4) from fold #1
       7  a updated 1 row of t, sum 15 [3/3 locks]
       5  d waits to read t row 3: blocked by a's X lock on t page 1 (rows 1..4)
       8  a committed
       5  d resumes
       5  d scanned 1 row of t, sum 15 [3/3 locks]
       6  d committed
       9  b committed
      10  c committed

    transactions: 4 committed, 0 rolled back
    locks: at most 3 of 3
    trades: 1 fold, 0 splits
    waits: 1, of which 1 needless
      fold #1 caused 1 needless wait
    """
  check_transcript(3, script, transcript)
}
