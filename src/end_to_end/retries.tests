// How a deadlock's victim stands aside and runs again.
import server/scenarios { run_command }
import ./helpers { check_transcript, events, with_table }

test "a victim retries from its first line, and its session's later lines queue up" with scenarios {
  script = """
    create t rows 4 page 2 value 100
    a: update t 1 add -5
    b: update t 2 add -10
    b: scan t 4
    locks
    b: update t 1 add 10
    b: commit
    b: scan t 3
    b: commit
    a: update t 2 add 5
    locks
    a: commit
    """
  transcript = """
       1  created t: 4 rows in 2 pages
       2  a updated 1 row of t, sum 95 [1/1000 locks]
       3  b updated 1 row of t, sum 90 [2/1000 locks]
       4  b scanned 1 row of t, sum 100 [3/1000 locks]
       5  in memory [3/1000 locks]
            a's X lock on t row 1
            b's X lock on t row 2
            b's S lock on t row 4
       6  b waits to write t row 1: blocked by a's X lock on t row 1
      10  a waits to write t row 2: blocked by b's X lock on t row 2
       6  b rolled back to end a deadlock, and will retry after a
      10  a resumes
      10  a updated 1 row of t, sum 105 [2/1000 locks]
      11  in memory [2/1000 locks]
            a's X lock on t row 1
            a's X lock on t row 2
      12  a committed
       3  b begins retry 1 of 3
       3  b updated 1 row of t, sum 95 [1/1000 locks]
       4  b scanned 1 row of t, sum 100 [2/1000 locks]
       6  b updated 1 row of t, sum 105 [3/1000 locks]
       7  b committed
       8  b scanned 1 row of t, sum 100 [1/1000 locks]
       9  b committed

    transactions: 3 committed, 0 rolled back
    retries: 1, and 0 gave up
    locks: at most 3 of 1000
    trades: 0 folds, 0 splits
    waits: 2, of which 0 needless
    """
  check_transcript(1000, script, transcript, options: "--retries 3")
}

test "a victim with no retry left gives up" with scenarios {
  script = """
    create t rows 4 page 2 value 100
    a: update t 1 add 1
    c: update t 4 add 1
    b: update t 2 add 10
    b: update t 1 add 10
    b: update t 4 add 10
    b: commit
    b: scan t 2
    b: commit
    a: update t 2 add 1
    a: commit
    c: update t 2 add 1
    c: commit
    """
  transcript = """
       1  created t: 4 rows in 2 pages
       2  a updated 1 row of t, sum 101 [1/1000 locks]
       3  c updated 1 row of t, sum 101 [2/1000 locks]
       4  b updated 1 row of t, sum 110 [3/1000 locks]
       5  b waits to write t row 1: blocked by a's X lock on t row 1
      10  a waits to write t row 2: blocked by b's X lock on t row 2
       5  b rolled back to end a deadlock, and will retry after a
      10  a resumes
      10  a updated 1 row of t, sum 101 [3/1000 locks]
      11  a committed
       4  b begins retry 1 of 1
       4  b updated 1 row of t, sum 111 [2/1000 locks]
       5  b updated 1 row of t, sum 111 [3/1000 locks]
       6  b waits to write t row 4: blocked by c's X lock on t row 4
      12  c waits to write t row 2: blocked by b's X lock on t row 2
       6  b rolled back to end a deadlock
       7  b skips this line of the rolled-back transaction
      12  c resumes
      12  c updated 1 row of t, sum 102 [2/1000 locks]
       8  b waits to read t row 2: blocked by c's X lock on t row 2
      13  c committed
       8  b resumes
       8  b scanned 1 row of t, sum 102 [1/1000 locks]
       9  b committed

    transactions: 3 committed, 1 rolled back
    retries: 1, and 1 gave up
    locks: at most 3 of 1000
    trades: 0 folds, 0 splits
    waits: 5, of which 0 needless
    """
  check_transcript(1000, script, transcript, options: "--retries 1")
}

test "a victim that waited for memory stands aside for all the other holders" with scenarios {
  script = """
    create t rows 10 page 1 value 100
    a: update t 1 add 1
    b: update t 2 add 1
    c: update t 3 add 1
    d: update t 4 add 1
    e: update t 5 add 1
    a: update t 6 add 1
    b: update t 7 add 1
    c: update t 8 add 1
    d: update t 9 add 1
    e: update t 10 add 1
    e: commit
    a: commit
    b: commit
    c: commit
    d: commit
    """
  transcript = """
       1  created t: 10 rows in 10 pages
       2  a updated 1 row of t, sum 101 [1/5 locks]
       3  b updated 1 row of t, sum 101 [2/5 locks]
       4  c updated 1 row of t, sum 101 [3/5 locks]
       5  d updated 1 row of t, sum 101 [4/5 locks]
       6  e updated 1 row of t, sum 101 [5/5 locks]
       7  a waits to write t row 6: lock memory is full, and nothing can be folded
       8  b waits to write t row 7: lock memory is full, and nothing can be folded
       9  c waits to write t row 8: lock memory is full, and nothing can be folded
      10  d waits to write t row 9: lock memory is full, and nothing can be folded
      11  e waits to write t row 10: lock memory is full, and nothing can be folded
      11  e rolled back to end a deadlock, and will retry after 4 others
       7  a resumes
       7  a updated 1 row of t, sum 101 [5/5 locks]
      13  a committed
       8  b resumes
       8  b updated 1 row of t, sum 101 [4/5 locks]
       9  c resumes
       9  c updated 1 row of t, sum 101 [5/5 locks]
      14  b committed
      10  d resumes
      10  d updated 1 row of t, sum 101 [4/5 locks]
      15  c committed
      16  d committed
       6  e begins retry 1 of 2
       6  e updated 1 row of t, sum 101 [1/5 locks]
      11  e updated 1 row of t, sum 101 [2/5 locks]
      12  e committed

    transactions: 5 committed, 0 rolled back
    retries: 1, and 0 gave up
    locks: at most 5 of 5
    trades: 0 folds, 0 splits
    waits: 5, of which 0 needless
    """
  check_transcript(5, script, transcript, options: "--retries 2")
}

test "a victim names up to three others, oldest first, however many retries it has" with scenarios {
  with_table(() => {
    script = [
      "z: scan t 9",
      "y: scan t 1",
      "x: scan t 1",
      "z: scan t 1",
      "v: scan t 2",
      "v: update t 1 set 0",
      "y: update t 2 set 0",
    ]
    transcript = events(9, script, options: "--retries 9223372036854775807")
    expect transcript[7] == "6 v rolled back to end a deadlock, and will retry after z and y and x"
    expect transcript.has("5 v begins retry 1 of 9223372036854775807")
    expect transcript.last() == "end v rolled back because the script ended"
  })
}

test "a retry keeps the age of its first try" with scenarios {
  script = """
    create t rows 4 page 2 value 100
    a: update t 1 add 1
    b: update t 2 add 10
    c: update t 4 add 100
    b: update t 1 add 10
    b: update t 4 add 10
    b: commit
    a: update t 2 add 1
    a: commit
    c: update t 2 add 100
    c: commit
    """
  transcript = """
       1  created t: 4 rows in 2 pages
       2  a updated 1 row of t, sum 101 [1/1000 locks]
       3  b updated 1 row of t, sum 110 [2/1000 locks]
       4  c updated 1 row of t, sum 200 [3/1000 locks]
       5  b waits to write t row 1: blocked by a's X lock on t row 1
       8  a waits to write t row 2: blocked by b's X lock on t row 2
       5  b rolled back to end a deadlock, and will retry after a
       8  a resumes
       8  a updated 1 row of t, sum 101 [3/1000 locks]
       9  a committed
       3  b begins retry 1 of 5
       3  b updated 1 row of t, sum 111 [2/1000 locks]
       5  b updated 1 row of t, sum 111 [3/1000 locks]
       6  b waits to write t row 4: blocked by c's X lock on t row 4
      10  c waits to write t row 2: blocked by b's X lock on t row 2
      10  c rolled back to end a deadlock, and will retry after b
       6  b resumes
       6  b updated 1 row of t, sum 110 [3/1000 locks]
       7  b committed
       4  c begins retry 1 of 5
       4  c updated 1 row of t, sum 210 [1/1000 locks]
      10  c updated 1 row of t, sum 211 [2/1000 locks]
      11  c committed

    transactions: 3 committed, 0 rolled back
    retries: 2, and 0 gave up
    locks: at most 3 of 1000
    trades: 0 folds, 0 splits
    waits: 4, of which 0 needless
    """
  check_transcript(1000, script, transcript, options: "--retries 5")
}

test "a victim that's standing aside retries at the script's end" with scenarios {
  script = """
    create t rows 4 page 2 value 100
    a: scan t 1
    b: update t 2 add -10
    c: scan t 1
    b: update t 1 add 10
    b: commit
    a: scan t 2
    a: commit
    """
  transcript = """
       1  created t: 4 rows in 2 pages
       2  a scanned 1 row of t, sum 100 [1/1000 locks]
       3  b updated 1 row of t, sum 90 [2/1000 locks]
       4  c scanned 1 row of t, sum 100 [3/1000 locks]
       5  b waits to write t row 1: blocked by a's S lock on t row 1 and c's S lock on t row 1
       7  a waits to read t row 2: blocked by b's X lock on t row 2
       5  b rolled back to end a deadlock, and will retry after a and c
       7  a resumes
       7  a scanned 1 row of t, sum 100 [3/1000 locks]
       8  a committed
     end  c rolled back because the script ended
       3  b begins retry 1 of 2
       3  b updated 1 row of t, sum 90 [1/1000 locks]
       5  b updated 1 row of t, sum 110 [2/1000 locks]
       6  b committed

    transactions: 2 committed, 1 rolled back
    retries: 1, and 0 gave up
    locks: at most 3 of 1000
    trades: 0 folds, 0 splits
    waits: 2, of which 0 needless
    """
  check_transcript(1000, script, transcript, options: "--retries 2")
}

test "a row that only an earlier try touched counts as untouched" with scenarios {
  script = """
    create t rows 16 page 8 value 100
    a: update t 9 add 1
    b: update t 1..4 add 10
    b: scan t 16
    b: update t 6 add 10
    b: update t 9 add 10
    b: commit
    a: update t 6 add 1
    c: update t 16 add 5
    a: commit
    d: scan t 6
    c: commit
    d: commit
    """
  transcript = """
       1  created t: 16 rows in 2 pages
       2  a updated 1 row of t, sum 101 [1/4 locks]
       3  FOLD #1: 3 locks -> b's X lock on t page 1 (rows 1..8) [2/4 locks]
       3  b updated 4 rows of t, sum 440 [2/4 locks]
       4  b scanned 1 row of t, sum 100 [3/4 locks]
       5  b updated 1 row of t, sum 110 [3/4 locks]
       6  b waits to write t row 9: blocked by a's X lock on t row 9
       8  a waits to write t row 6: blocked by b's X lock on t page 1 (rows 1..8)
       6  b rolled back to end a deadlock, and will retry after a
       8  a resumes
       8  a updated 1 row of t, sum 101 [2/4 locks]
       9  c updated 1 row of t, sum 105 [3/4 locks]
      10  a committed
       3  b begins retry 1 of 2
       3  FOLD #2: 3 locks -> b's X lock on t page 1 (rows 1..8) [2/4 locks]
       3  b updated 4 rows of t, sum 440 [2/4 locks]
       4  b waits to read t row 16: blocked by c's X lock on t row 16
      11  d waits NEEDLESSLY to read t row 6: blocked by b's X lock on t page 1 (rows 1..8) from fold #2
      12  c committed
       4  b resumes
       4  b scanned 1 row of t, sum 105 [2/4 locks]
       5  b updated 1 row of t, sum 111 [2/4 locks]
       6  b updated 1 row of t, sum 111 [3/4 locks]
       7  b committed
      11  d resumes
      11  d scanned 1 row of t, sum 111 [1/4 locks]
      13  d committed

    transactions: 4 committed, 0 rolled back
    retries: 1, and 0 gave up
    locks: at most 4 of 4
    trades: 2 folds, 0 splits
    waits: 4, of which 1 needless
      fold #2 caused 1 needless wait
    """
  check_transcript(4, script, transcript, options: "--retries 2")
}

test "only a deadlock's victim is retried" with scenarios {
  script = """
    create t rows 2 page 2 value 9223372036854775807
    create u rows 2 page 2 value 0
    a: update t 1 add 1
    a: commit
    b: scan t 1
    b: scan u 1
    b: commit
    """
  transcript = """
       1  created t: 2 rows in 1 page
       2  created u: 2 rows in 1 page
       3  a rolled back because t row 1 would overflow
       4  a skips this line of the rolled-back transaction
       5  b scanned 1 row of t, sum 9223372036854775807 [1/1 locks]
       6  b waits to read u row 1: lock memory is full, and nothing can be folded
       6  b rolled back because its own locks fill the budget
       7  b skips this line of the rolled-back transaction

    transactions: 0 committed, 2 rolled back
    retries: 0, and 0 gave up
    locks: at most 1 of 1
    trades: 0 folds, 0 splits
    waits: 1, of which 0 needless
    """
  check_transcript(1, script, transcript, options: "--retries 3")
}

test "each of a session's transactions has its own retries, and is saved once" with scenarios {
  with_table(() => {
    round = "a: update t 1 add 1\nb: update t 2 add 100\nb: update t 1 add 100\nb: commit\n"
      + "a: update t 2 add 1\na: commit\n"
    transcript = run_command("run db - --retries 1", input: round.repeat(2)).stdout
    expect transcript.count("b begins retry 1 of 1") == 2
    expect transcript.contains("4 committed, 0 rolled back\nretries: 2, and 0 gave up\n")
    expect run_command("dump db").stdout.starts_with("t 1 212\nt 2 212\nt 3 10\n")
  })
}

test "a retry that overflows skips the lines that its first try ran" with scenarios {
  with_table(() => {
    script = [
      "a: scan t 1",
      "b: update t 2 add 1",
      "b: update t 3 set 0",
      "b: update t 1 set 0",
      "a: update t 2 set 9223372036854775807",
      "a: commit",
      "b: commit",
    ]
    expect events(9, script, options: "--retries 2")[9..] == [
      "2 b begins retry 1 of 2",
      "2 b rolled back because t row 2 would overflow",
      "3 b skips this line of the rolled-back transaction",
      "4 b skips this line of the rolled-back transaction",
      "7 b skips this line of the rolled-back transaction",
    ]
    expect run_command("dump db").stdout.contains("t 3 10\n")
  })
}

test "the number of retries is a whole number" with scenarios {
  with_table(() => {
    result = run_command("run db - --retries {each("-1", "x", "1.5", "3x")}", input: "a: scan t")
    expect result.exit_code == 2 and result.stdout == "" and result.stderr.contains("retries")
  })
}

test "two that share no row can deadlock through their broad locks" with scenarios {
  script = """
    create t rows 8 page 4 value 0
    create u rows 8 page 4 value 0
    a: update t 1..3 add 1
    b: update u 1..3 add 1
    a: scan u 4
    b: scan t 4
    a: commit
    b: commit
    """
  transcript = """
       1  created t: 8 rows in 2 pages
       2  created u: 8 rows in 2 pages
       3  FOLD #1: 2 locks -> a's X lock on t page 1 (rows 1..4) [1/2 locks]
       3  a updated 3 rows of t, sum 3 [1/2 locks]
       4  FOLD #2: 1 lock -> b's X lock on u page 1 (rows 1..4) [2/2 locks]
       4  b updated 3 rows of u, sum 3 [2/2 locks]
       5  a waits NEEDLESSLY to read u row 4: blocked by b's X lock on u page 1 (rows 1..4) from fold #2
       6  b waits NEEDLESSLY to read t row 4: blocked by a's X lock on t page 1 (rows 1..4) from fold #1
       6  b rolled back to end a deadlock, and will retry after a
       5  a resumes
       5  a scanned 1 row of u, sum 0 [2/2 locks]
       7  a committed
       4  b begins retry 1 of 1
       4  FOLD #3: 2 locks -> b's X lock on u page 1 (rows 1..4) [1/2 locks]
       4  b updated 3 rows of u, sum 3 [1/2 locks]
       6  b scanned 1 row of t, sum 0 [2/2 locks]
       8  b committed

    transactions: 2 committed, 0 rolled back
    retries: 1, and 0 gave up
    locks: at most 2 of 2
    trades: 3 folds, 0 splits
    waits: 2, of which 2 needless
      fold #1 caused 1 needless wait
      fold #2 caused 1 needless wait
    """
  check_transcript(2, script, transcript, options: "--retries 1")
}
