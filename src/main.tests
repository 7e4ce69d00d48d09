// These tests run the real main on a simulated machine.
import file_details
import sim
import server/scenarios {
  CommandResult, check_all_or_nothing, check_concurrent, main_host, power_loss, run_command,
}

const payday: [u8] = embed "../examples/payday.txt"
const payday_transcript: [u8] = embed "../examples/payday.transcript"
const retry: [u8] = embed "../examples/retry.txt"
const retry_transcript: [u8] = embed "../examples/retry.transcript"

// Runs a test's commands on a machine whose database has a table t, of 12 rows in 3 pages.
fn with_table(scene: fn()) {
  scenarios.run(main, autostart: false, () => {
    expect run_command("run db -", input: "create t rows 12 page 4 value 10").exit_code == 0
    scene()
  })
}

// The transcript without its summary, and without the spaces that line it up.
fn events(budget: Int, script: [Str], options: Str = "") -> List<Text> {
  result = run_command("run db - --budget {budget} {options}", input: script.join("\n"))
  expect result.exit_code == 0 and result.stderr == ""
  result.stdout.cut_text("\n\n").0.lines().map(line => line.words().list().join(" "))
}

test "the example folds, waits needlessly and splits" with scenarios {
  with_table(() => {
    expect run_command("run db - --budget 6", input: payday)
      == CommandResult { stdout: payday_transcript.utf8_lossy() }
  })
}

test "the second example retries a deadlock's victim" with scenarios {
  with_table(() => {
    expect run_command("run db - --retries 3", input: retry)
      == CommandResult { stdout: retry_transcript.utf8_lossy() }
  })
}

test "a waiting session's lines queue up, and waiters go in turn" with scenarios {
  with_table(() => {
    expect events(9, [
      "a: update t 2 set 1",
      "b: update t 1..2 add 5",
      "b: commit",
      "c: scan t 2",
      "a: abort",
    ])
      == [
        "1 a updated 1 row of t, sum 1 [1/9 locks]",
        "2 b waits to write t row 2: blocked by a's X lock on t row 2",
        "4 c waits to read t row 2: blocked by a's X lock on t row 2",
        "5 a rolled back as asked",
        "2 b resumes",
        "2 b updated 2 rows of t, sum 30 [2/9 locks]",
        "3 b committed",
        "4 c resumes",
        "4 c scanned 1 row of t, sum 15 [1/9 locks]",
        "end c rolled back because the script ended",
      ]
  })
}

test "a deadlock's youngest member skips the rest of its transaction" with scenarios {
  with_table(() => {
    expect events(9, [
      "a: scan t 1",
      "b: update t 2 set 0",
      "b: update t 1 set 0",
      "b: update t 3 set 0",
      "a: scan t 2..3",
      "b: commit",
      "b: scan t 1",
    ])[3..10]
      == [
        "5 a waits to read t row 2: blocked by b's X lock on t row 2",
        "3 b rolled back to end a deadlock",
        "4 b skips this line of the rolled-back transaction",
        "5 a resumes",
        "5 a scanned 2 rows of t, sum 20 [3/9 locks]",
        "6 b skips this line of the rolled-back transaction",
        "7 b scanned 1 row of t, sum 10 [4/9 locks]",
      ]
  })
}

test "a wait for memory ends when the script does, and the queued commit runs" with scenarios {
  with_table(() => {
    expect events(1, ["a: scan t 1", "b: update t 9 add 1", "b: commit"])[1..] == [
      "2 b waits to write t row 9: lock memory is full, and nothing can be folded",
      "end a rolled back because the script ended",
      "2 b resumes",
      "2 b updated 1 row of t, sum 11 [1/1 locks]",
      "3 b committed",
    ]
  })
}

test "a split for one waiter lets an earlier one go on" with scenarios {
  with_table(() => {
    expect events(3, [
      "create u rows 2 page 1 value 0",
      "big: update t 5 add 1",
      "x: scan u 1",
      "y: scan u 2",
      "big: scan t 1..3",
      "a: scan t 4",
      "b: scan t 5",
      "x: commit",
      "y: commit",
    ])[9..13]
      == [
        "9 y committed",
        "7 SPLIT #1: big's X lock on table t -> 1 row lock and 1 page lock [2/3 locks]",
        "6 a resumes",
        "6 a scanned 1 row of t, sum 10 [3/3 locks]",
      ]
  })
}

test "a transaction that needs more tables than the budget has locks is rolled back"
    with scenarios {
  with_table(() => {
    expect events(1, ["create u rows 1 page 1 value 0", "a: scan t 1", "a: scan u"]).last()
      == "3 a rolled back because its own locks fill the budget"
  })
}

test "an overflow undoes the whole transaction, and a sum can't overflow" with scenarios {
  with_table(() => {
    expect events(9, [
      "a: update t 2..3 set 9223372036854775807",
      "a: update t 1..2 add 1",
      "a: commit",
      "a: scan t 1..3",
    ])[..4]
      == [
        "1 a updated 2 rows of t, sum 18446744073709551614 [2/9 locks]",
        "2 a rolled back because t row 2 would overflow",
        "3 a skips this line of the rolled-back transaction",
        "4 a scanned 3 rows of t, sum 30 [3/9 locks]",
      ]
  })
}

// Runs the script on a new database, and checks all that it prints.
fn check_transcript(budget: Int, script: Str, transcript: Str, options: Str = "") {
  scenarios.run(main, autostart: false, () => {
    expect run_command("run db - --budget {budget} {options}", input: script)
      == CommandResult { stdout: "{transcript}\n" }
  })
}

test "a deadlock costs its victim one transaction, and not those queued behind it" with scenarios {
  script = """
    create t rows 4 page 2 value 100
    a: update t 1 add 1
    b: update t 2 add -10
    b: update t 1 add 10
    b: commit
    b: update t 2 add -10
    b: update t 1 add 10
    b: commit
    b: update t 2 add -10
    b: update t 1 add 10
    b: commit
    a: update t 2 add 1
    a: commit
    """
  transcript = """
       1  created t: 4 rows in 2 pages
       2  a updated 1 row of t, sum 101 [1/1000 locks]
       3  b updated 1 row of t, sum 90 [2/1000 locks]
       4  b waits to write t row 1: blocked by a's X lock on t row 1
      12  a waits to write t row 2: blocked by b's X lock on t row 2
       4  b rolled back to end a deadlock
       5  b skips this line of the rolled-back transaction
      12  a resumes
      12  a updated 1 row of t, sum 101 [2/1000 locks]
       6  b waits to write t row 2: blocked by a's X lock on t row 2
      13  a committed
       6  b resumes
       6  b updated 1 row of t, sum 91 [1/1000 locks]
       7  b updated 1 row of t, sum 111 [2/1000 locks]
       8  b committed
       9  b updated 1 row of t, sum 81 [1/1000 locks]
      10  b updated 1 row of t, sum 121 [2/1000 locks]
      11  b committed

    transactions: 3 committed, 1 rolled back
    locks: at most 2 of 1000
    trades: 0 folds, 0 splits
    waits: 3, of which 0 needless
    """
  check_transcript(1000, script, transcript)
}

test "the lock memory that a victim frees goes to the waiter first" with scenarios {
  script = """
    create t rows 8 page 2 value 100
    a: update t 1 add -5
    b: update t 3 add -5
    b: update t 7 add 5
    b: commit
    b: update t 3 add -1
    b: update t 7 add 1
    b: commit
    a: update t 5 add 5
    a: commit
    """
  transcript = """
       1  created t: 8 rows in 4 pages
       2  a updated 1 row of t, sum 95 [1/2 locks]
       3  b updated 1 row of t, sum 95 [2/2 locks]
       4  b waits to write t row 7: lock memory is full, and nothing can be folded
       9  a waits to write t row 5: lock memory is full, and nothing can be folded
       4  b rolled back to end a deadlock
       5  b skips this line of the rolled-back transaction
       9  a resumes
       9  a updated 1 row of t, sum 105 [2/2 locks]
       6  b waits to write t row 3: lock memory is full, and nothing can be folded
      10  a committed
       6  b resumes
       6  b updated 1 row of t, sum 99 [1/2 locks]
       7  b updated 1 row of t, sum 101 [2/2 locks]
       8  b committed

    transactions: 2 committed, 1 rolled back
    locks: at most 2 of 2
    trades: 0 folds, 0 splits
    waits: 3, of which 0 needless
    """
  check_transcript(2, script, transcript)
}

test "the rows that a commit frees go to the waiter first" with scenarios {
  script = """
    create t rows 4 page 2 value 100
    h: update t 3 add 1
    a: update t 1 add 1
    b: update t 2 add 1
    b: update t 3 add 1
    b: commit
    b: update t 2 add 10
    b: update t 1 add 10
    b: commit
    a: update t 2 add 1
    a: commit
    h: commit
    """
  transcript = """
       1  created t: 4 rows in 2 pages
       2  h updated 1 row of t, sum 101 [1/1000 locks]
       3  a updated 1 row of t, sum 101 [2/1000 locks]
       4  b updated 1 row of t, sum 101 [3/1000 locks]
       5  b waits to write t row 3: blocked by h's X lock on t row 3
      10  a waits to write t row 2: blocked by b's X lock on t row 2
      12  h committed
       5  b resumes
       5  b updated 1 row of t, sum 102 [3/1000 locks]
       6  b committed
      10  a resumes
      10  a updated 1 row of t, sum 102 [2/1000 locks]
      11  a committed
       7  b updated 1 row of t, sum 112 [1/1000 locks]
       8  b updated 1 row of t, sum 111 [2/1000 locks]
       9  b committed

    transactions: 4 committed, 0 rolled back
    locks: at most 3 of 1000
    trades: 0 folds, 0 splits
    waits: 2, of which 0 needless
    """
  check_transcript(1000, script, transcript)
}

test "held-back sessions go on in the order of their next lines" with scenarios {
  script = """
    create t rows 4 page 2 value 0
    h: update t 1 set 1
    a: update t 1 set 2
    b: update t 1 add 10
    a: abort
    b: commit
    b: update t 2 set 7
    a: update t 2 add 1
    a: commit
    b: commit
    h: commit
    """
  transcript = """
       1  created t: 4 rows in 2 pages
       2  h updated 1 row of t, sum 1 [1/1000 locks]
       3  a waits to write t row 1: blocked by h's X lock on t row 1
       4  b waits to write t row 1: blocked by h's X lock on t row 1
      11  h committed
       3  a resumes
       3  a updated 1 row of t, sum 2 [1/1000 locks]
       5  a rolled back as asked
       4  b resumes
       4  b updated 1 row of t, sum 11 [1/1000 locks]
       6  b committed
       7  b updated 1 row of t, sum 7 [1/1000 locks]
      10  b committed
       8  a updated 1 row of t, sum 8 [1/1000 locks]
       9  a committed

    transactions: 4 committed, 1 rolled back
    locks: at most 1 of 1000
    trades: 0 folds, 0 splits
    waits: 2, of which 0 needless
    """
  check_transcript(1000, script, transcript)
}

test "after an overflow, lines are skipped at once and the next transaction is held back"
    with scenarios {
  script = """
    create t rows 4 page 2 value 0
    h: update t 1 set 9223372036854775807
    a: update t 2 set 5
    a: update t 1 add 1
    a: commit
    a: update t 2 set 6
    b: scan t 2
    b: commit
    h: commit
    """
  transcript = """
       1  created t: 4 rows in 2 pages
       2  h updated 1 row of t, sum 9223372036854775807 [1/1000 locks]
       3  a updated 1 row of t, sum 5 [2/1000 locks]
       4  a waits to write t row 1: blocked by h's X lock on t row 1
       7  b waits to read t row 2: blocked by a's X lock on t row 2
       9  h committed
       4  a resumes
       4  a rolled back because t row 1 would overflow
       5  a skips this line of the rolled-back transaction
       7  b resumes
       7  b scanned 1 row of t, sum 0 [1/1000 locks]
       8  b committed
       6  a updated 1 row of t, sum 6 [1/1000 locks]
     end  a rolled back because the script ended

    transactions: 2 committed, 2 rolled back
    locks: at most 2 of 1000
    trades: 0 folds, 0 splits
    waits: 2, of which 0 needless
    """
  check_transcript(1000, script, transcript)
}

test "held-back sessions go on before the next rollback at the script's end" with scenarios {
  script = """
    create t rows 4 page 2 value 0
    h: update t 1 set 9
    a: update t 1 add 1
    a: commit
    a: update t 1 add 1
    a: commit
    b: scan t 1
    """
  transcript = """
       1  created t: 4 rows in 2 pages
       2  h updated 1 row of t, sum 9 [1/1000 locks]
       3  a waits to write t row 1: blocked by h's X lock on t row 1
       7  b waits to read t row 1: blocked by h's X lock on t row 1
     end  h rolled back because the script ended
       3  a resumes
       3  a updated 1 row of t, sum 1 [1/1000 locks]
       4  a committed
       7  b resumes
       7  b scanned 1 row of t, sum 1 [1/1000 locks]
       5  a waits to write t row 1: blocked by b's S lock on t row 1
     end  b rolled back because the script ended
       5  a resumes
       5  a updated 1 row of t, sum 2 [1/1000 locks]
       6  a committed

    transactions: 2 committed, 2 rolled back
    locks: at most 1 of 1000
    trades: 0 folds, 0 splits
    waits: 3, of which 0 needless
    """
  check_transcript(1000, script, transcript)
}

test "a victim retries from its first line, and its session's later lines queue up" with scenarios {
  script = """
    create t rows 4 page 2 value 100
    a: update t 1 add -5
    b: update t 2 add -10
    b: scan t 4
    locks
    b: update t 1 add 10
    b: commit
    b: scan t 3
    b: commit
    a: update t 2 add 5
    locks
    a: commit
    """
  transcript = """
       1  created t: 4 rows in 2 pages
       2  a updated 1 row of t, sum 95 [1/1000 locks]
       3  b updated 1 row of t, sum 90 [2/1000 locks]
       4  b scanned 1 row of t, sum 100 [3/1000 locks]
       5  in memory [3/1000 locks]
            a's X lock on t row 1
            b's X lock on t row 2
            b's S lock on t row 4
       6  b waits to write t row 1: blocked by a's X lock on t row 1
      10  a waits to write t row 2: blocked by b's X lock on t row 2
       6  b rolled back to end a deadlock, and will retry after a
      10  a resumes
      10  a updated 1 row of t, sum 105 [2/1000 locks]
      11  in memory [2/1000 locks]
            a's X lock on t row 1
            a's X lock on t row 2
      12  a committed
       3  b begins retry 1 of 3
       3  b updated 1 row of t, sum 95 [1/1000 locks]
       4  b scanned 1 row of t, sum 100 [2/1000 locks]
       6  b updated 1 row of t, sum 105 [3/1000 locks]
       7  b committed
       8  b scanned 1 row of t, sum 100 [1/1000 locks]
       9  b committed

    transactions: 3 committed, 0 rolled back
    retries: 1, and 0 gave up
    locks: at most 3 of 1000
    trades: 0 folds, 0 splits
    waits: 2, of which 0 needless
    """
  check_transcript(1000, script, transcript, options: "--retries 3")
}

test "a victim with no retry left gives up" with scenarios {
  script = """
    create t rows 4 page 2 value 100
    a: update t 1 add 1
    c: update t 4 add 1
    b: update t 2 add 10
    b: update t 1 add 10
    b: update t 4 add 10
    b: commit
    b: scan t 2
    b: commit
    a: update t 2 add 1
    a: commit
    c: update t 2 add 1
    c: commit
    """
  transcript = """
       1  created t: 4 rows in 2 pages
       2  a updated 1 row of t, sum 101 [1/1000 locks]
       3  c updated 1 row of t, sum 101 [2/1000 locks]
       4  b updated 1 row of t, sum 110 [3/1000 locks]
       5  b waits to write t row 1: blocked by a's X lock on t row 1
      10  a waits to write t row 2: blocked by b's X lock on t row 2
       5  b rolled back to end a deadlock, and will retry after a
      10  a resumes
      10  a updated 1 row of t, sum 101 [3/1000 locks]
      11  a committed
       4  b begins retry 1 of 1
       4  b updated 1 row of t, sum 111 [2/1000 locks]
       5  b updated 1 row of t, sum 111 [3/1000 locks]
       6  b waits to write t row 4: blocked by c's X lock on t row 4
      12  c waits to write t row 2: blocked by b's X lock on t row 2
       6  b rolled back to end a deadlock
       7  b skips this line of the rolled-back transaction
      12  c resumes
      12  c updated 1 row of t, sum 102 [2/1000 locks]
       8  b waits to read t row 2: blocked by c's X lock on t row 2
      13  c committed
       8  b resumes
       8  b scanned 1 row of t, sum 102 [1/1000 locks]
       9  b committed

    transactions: 3 committed, 1 rolled back
    retries: 1, and 1 gave up
    locks: at most 3 of 1000
    trades: 0 folds, 0 splits
    waits: 5, of which 0 needless
    """
  check_transcript(1000, script, transcript, options: "--retries 1")
}

test "a victim that waited for memory stands aside for all the other holders" with scenarios {
  script = """
    create t rows 10 page 1 value 100
    a: update t 1 add 1
    b: update t 2 add 1
    c: update t 3 add 1
    d: update t 4 add 1
    e: update t 5 add 1
    a: update t 6 add 1
    b: update t 7 add 1
    c: update t 8 add 1
    d: update t 9 add 1
    e: update t 10 add 1
    e: commit
    a: commit
    b: commit
    c: commit
    d: commit
    """
  transcript = """
       1  created t: 10 rows in 10 pages
       2  a updated 1 row of t, sum 101 [1/5 locks]
       3  b updated 1 row of t, sum 101 [2/5 locks]
       4  c updated 1 row of t, sum 101 [3/5 locks]
       5  d updated 1 row of t, sum 101 [4/5 locks]
       6  e updated 1 row of t, sum 101 [5/5 locks]
       7  a waits to write t row 6: lock memory is full, and nothing can be folded
       8  b waits to write t row 7: lock memory is full, and nothing can be folded
       9  c waits to write t row 8: lock memory is full, and nothing can be folded
      10  d waits to write t row 9: lock memory is full, and nothing can be folded
      11  e waits to write t row 10: lock memory is full, and nothing can be folded
      11  e rolled back to end a deadlock, and will retry after 4 others
       7  a resumes
       7  a updated 1 row of t, sum 101 [5/5 locks]
      13  a committed
       8  b resumes
       8  b updated 1 row of t, sum 101 [4/5 locks]
       9  c resumes
       9  c updated 1 row of t, sum 101 [5/5 locks]
      14  b committed
      10  d resumes
      10  d updated 1 row of t, sum 101 [4/5 locks]
      15  c committed
      16  d committed
       6  e begins retry 1 of 2
       6  e updated 1 row of t, sum 101 [1/5 locks]
      11  e updated 1 row of t, sum 101 [2/5 locks]
      12  e committed

    transactions: 5 committed, 0 rolled back
    retries: 1, and 0 gave up
    locks: at most 5 of 5
    trades: 0 folds, 0 splits
    waits: 5, of which 0 needless
    """
  check_transcript(5, script, transcript, options: "--retries 2")
}

test "a retry keeps the age of its first try" with scenarios {
  script = """
    create t rows 4 page 2 value 100
    a: update t 1 add 1
    b: update t 2 add 10
    c: update t 4 add 100
    b: update t 1 add 10
    b: update t 4 add 10
    b: commit
    a: update t 2 add 1
    a: commit
    c: update t 2 add 100
    c: commit
    """
  transcript = """
       1  created t: 4 rows in 2 pages
       2  a updated 1 row of t, sum 101 [1/1000 locks]
       3  b updated 1 row of t, sum 110 [2/1000 locks]
       4  c updated 1 row of t, sum 200 [3/1000 locks]
       5  b waits to write t row 1: blocked by a's X lock on t row 1
       8  a waits to write t row 2: blocked by b's X lock on t row 2
       5  b rolled back to end a deadlock, and will retry after a
       8  a resumes
       8  a updated 1 row of t, sum 101 [3/1000 locks]
       9  a committed
       3  b begins retry 1 of 5
       3  b updated 1 row of t, sum 111 [2/1000 locks]
       5  b updated 1 row of t, sum 111 [3/1000 locks]
       6  b waits to write t row 4: blocked by c's X lock on t row 4
      10  c waits to write t row 2: blocked by b's X lock on t row 2
      10  c rolled back to end a deadlock, and will retry after b
       6  b resumes
       6  b updated 1 row of t, sum 110 [3/1000 locks]
       7  b committed
       4  c begins retry 1 of 5
       4  c updated 1 row of t, sum 210 [1/1000 locks]
      10  c updated 1 row of t, sum 211 [2/1000 locks]
      11  c committed

    transactions: 3 committed, 0 rolled back
    retries: 2, and 0 gave up
    locks: at most 3 of 1000
    trades: 0 folds, 0 splits
    waits: 4, of which 0 needless
    """
  check_transcript(1000, script, transcript, options: "--retries 5")
}

test "a victim that's standing aside retries at the script's end" with scenarios {
  script = """
    create t rows 4 page 2 value 100
    a: scan t 1
    b: update t 2 add -10
    c: scan t 1
    b: update t 1 add 10
    b: commit
    a: scan t 2
    a: commit
    """
  transcript = """
       1  created t: 4 rows in 2 pages
       2  a scanned 1 row of t, sum 100 [1/1000 locks]
       3  b updated 1 row of t, sum 90 [2/1000 locks]
       4  c scanned 1 row of t, sum 100 [3/1000 locks]
       5  b waits to write t row 1: blocked by a's S lock on t row 1 and c's S lock on t row 1
       7  a waits to read t row 2: blocked by b's X lock on t row 2
       5  b rolled back to end a deadlock, and will retry after a and c
       7  a resumes
       7  a scanned 1 row of t, sum 100 [3/1000 locks]
       8  a committed
     end  c rolled back because the script ended
       3  b begins retry 1 of 2
       3  b updated 1 row of t, sum 90 [1/1000 locks]
       5  b updated 1 row of t, sum 110 [2/1000 locks]
       6  b committed

    transactions: 2 committed, 1 rolled back
    retries: 1, and 0 gave up
    locks: at most 3 of 1000
    trades: 0 folds, 0 splits
    waits: 2, of which 0 needless
    """
  check_transcript(1000, script, transcript, options: "--retries 2")
}

test "a row that only an earlier try touched counts as untouched" with scenarios {
  script = """
    create t rows 16 page 8 value 100
    a: update t 9 add 1
    b: update t 1..4 add 10
    b: scan t 16
    b: update t 6 add 10
    b: update t 9 add 10
    b: commit
    a: update t 6 add 1
    c: update t 16 add 5
    a: commit
    d: scan t 6
    c: commit
    d: commit
    """
  transcript = """
       1  created t: 16 rows in 2 pages
       2  a updated 1 row of t, sum 101 [1/4 locks]
       3  FOLD #1: 3 locks -> b's X lock on t page 1 (rows 1..8) [2/4 locks]
       3  b updated 4 rows of t, sum 440 [2/4 locks]
       4  b scanned 1 row of t, sum 100 [3/4 locks]
       5  b updated 1 row of t, sum 110 [3/4 locks]
       6  b waits to write t row 9: blocked by a's X lock on t row 9
       8  a waits to write t row 6: blocked by b's X lock on t page 1 (rows 1..8)
       6  b rolled back to end a deadlock, and will retry after a
       8  a resumes
       8  a updated 1 row of t, sum 101 [2/4 locks]
       9  c updated 1 row of t, sum 105 [3/4 locks]
      10  a committed
       3  b begins retry 1 of 2
       3  FOLD #2: 3 locks -> b's X lock on t page 1 (rows 1..8) [2/4 locks]
       3  b updated 4 rows of t, sum 440 [2/4 locks]
       4  b waits to read t row 16: blocked by c's X lock on t row 16
      11  d waits NEEDLESSLY to read t row 6: blocked by b's X lock on t page 1 (rows 1..8) from fold #2
      12  c committed
       4  b resumes
       4  b scanned 1 row of t, sum 105 [2/4 locks]
       5  b updated 1 row of t, sum 111 [2/4 locks]
       6  b updated 1 row of t, sum 111 [3/4 locks]
       7  b committed
      11  d resumes
      11  d scanned 1 row of t, sum 111 [1/4 locks]
      13  d committed

    transactions: 4 committed, 0 rolled back
    retries: 1, and 0 gave up
    locks: at most 4 of 4
    trades: 2 folds, 0 splits
    waits: 4, of which 1 needless
      fold #2 caused 1 needless wait
    """
  check_transcript(4, script, transcript, options: "--retries 2")
}

test "only a deadlock's victim is retried" with scenarios {
  script = """
    create t rows 2 page 2 value 9223372036854775807
    create u rows 2 page 2 value 0
    a: update t 1 add 1
    a: commit
    b: scan t 1
    b: scan u 1
    b: commit
    """
  transcript = """
       1  created t: 2 rows in 1 page
       2  created u: 2 rows in 1 page
       3  a rolled back because t row 1 would overflow
       4  a skips this line of the rolled-back transaction
       5  b scanned 1 row of t, sum 9223372036854775807 [1/1 locks]
       6  b waits to read u row 1: lock memory is full, and nothing can be folded
       6  b rolled back because its own locks fill the budget
       7  b skips this line of the rolled-back transaction

    transactions: 0 committed, 2 rolled back
    retries: 0, and 0 gave up
    locks: at most 1 of 1
    trades: 0 folds, 0 splits
    waits: 1, of which 0 needless
    """
  check_transcript(1, script, transcript, options: "--retries 3")
}

test "a victim names up to three others, oldest first, however many retries it has" with scenarios {
  with_table(() => {
    script = [
      "z: scan t 9",
      "y: scan t 1",
      "x: scan t 1",
      "z: scan t 1",
      "v: scan t 2",
      "v: update t 1 set 0",
      "y: update t 2 set 0",
    ]
    transcript = events(9, script, options: "--retries 9223372036854775807")
    expect transcript[7] == "6 v rolled back to end a deadlock, and will retry after z and y and x"
    expect transcript.has("5 v begins retry 1 of 9223372036854775807")
    expect transcript.last() == "end v rolled back because the script ended"
  })
}

test "each of a session's transactions has its own retries, and is saved once" with scenarios {
  with_table(() => {
    round = "a: update t 1 add 1\nb: update t 2 add 100\nb: update t 1 add 100\nb: commit\n"
      + "a: update t 2 add 1\na: commit\n"
    transcript = run_command("run db - --retries 1", input: round.repeat(2)).stdout
    expect transcript.count("b begins retry 1 of 1") == 2
    expect transcript.contains("4 committed, 0 rolled back\nretries: 2, and 0 gave up\n")
    expect run_command("dump db").stdout.starts_with("t 1 212\nt 2 212\nt 3 10\n")
  })
}

test "a retry that overflows skips the lines that its first try ran" with scenarios {
  with_table(() => {
    script = [
      "a: scan t 1",
      "b: update t 2 add 1",
      "b: update t 3 set 0",
      "b: update t 1 set 0",
      "a: update t 2 set 9223372036854775807",
      "a: commit",
      "b: commit",
    ]
    expect events(9, script, options: "--retries 2")[9..] == [
      "2 b begins retry 1 of 2",
      "2 b rolled back because t row 2 would overflow",
      "3 b skips this line of the rolled-back transaction",
      "4 b skips this line of the rolled-back transaction",
      "7 b skips this line of the rolled-back transaction",
    ]
    expect run_command("dump db").stdout.contains("t 3 10\n")
  })
}

test "the number of retries is a whole number" with scenarios {
  with_table(() => {
    result = run_command("run db - --retries {each("-1", "x", "1.5", "3x")}", input: "a: scan t")
    expect result.exit_code == 2 and result.stdout == "" and result.stderr.contains("retries")
  })
}

test "a higher budget ends a needless wait, once the split fits" with scenarios {
  script = """
    create accounts rows 16 page 8 value 100
    payday: update accounts 1..8 by 2 add 50
    audit: scan accounts 9..13
    teller: update accounts 2 add -20
    teller: commit
    budget 9
    budget 10
    locks
    audit: commit
    payday: commit
    """
  transcript = """
       1  created accounts: 16 rows in 2 pages
       2  payday updated 4 rows of accounts, sum 600 [4/6 locks]
       3  FOLD #1: 4 locks -> payday's X lock on accounts page 1 (rows 1..8) [3/6 locks]
       3  audit scanned 5 rows of accounts, sum 500 [6/6 locks]
       4  teller waits NEEDLESSLY to write accounts row 2: blocked by payday's X lock on accounts page 1 (rows 1..8) from fold #1
       6  budget is now 9 [6/9 locks]
       7  budget is now 10 [6/10 locks]
       4  SPLIT #1: payday's X lock on accounts page 1 (rows 1..8) -> 4 row locks [9/10 locks]
       4  teller resumes
       4  teller updated 1 row of accounts, sum 80 [10/10 locks]
       5  teller committed
       8  in memory [9/10 locks]
            payday's X lock on accounts row 1
            payday's X lock on accounts row 3
            payday's X lock on accounts row 5
            payday's X lock on accounts row 7
            audit's S lock on accounts row 9
            audit's S lock on accounts row 10
            audit's S lock on accounts row 11
            audit's S lock on accounts row 12
            audit's S lock on accounts row 13
       9  audit committed
      10  payday committed

    transactions: 3 committed, 0 rolled back
    locks: at most 10 of 10
    trades: 1 fold, 1 split
    waits: 1, of which 1 needless
      fold #1 caused 1 needless wait
    """
  check_transcript(6, script, transcript)
}

test "the memory that a budget line adds goes to the longest wait first" with scenarios {
  script = """
    create t rows 8 page 2 value 10
    a: update t 1 add 1
    b: update t 2 add 2
    c: update t 3 add 3
    d: update t 5 add 4
    budget 3
    budget 4
    a: commit
    b: commit
    c: commit
    d: commit
    """
  transcript = """
       1  created t: 8 rows in 4 pages
       2  a updated 1 row of t, sum 11 [1/2 locks]
       3  b updated 1 row of t, sum 12 [2/2 locks]
       4  c waits to write t row 3: lock memory is full, and nothing can be folded
       5  d waits to write t row 5: lock memory is full, and nothing can be folded
       6  budget is now 3 [2/3 locks]
       4  c resumes
       4  c updated 1 row of t, sum 13 [3/3 locks]
       7  budget is now 4 [3/4 locks]
       5  d resumes
       5  d updated 1 row of t, sum 14 [4/4 locks]
       8  a committed
       9  b committed
      10  c committed
      11  d committed

    transactions: 4 committed, 0 rolled back
    locks: at most 4 of 4
    trades: 0 folds, 0 splits
    waits: 2, of which 0 needless
    """
  check_transcript(2, script, transcript)
}

test "a lower budget counts in folds, and the summary gives the largest" with scenarios {
  script = """
    create t rows 40 page 2 value 1
    night: update t add 1
    night: commit
    budget 32
    day: update t 1..33 add 1
    day: commit
    """
  transcript = """
       1  created t: 40 rows in 20 pages
       2  night updated 40 rows of t, sum 80 [40/1000 locks]
       3  night committed
       4  budget is now 32 [0/32 locks]
       5  FOLD #1: 2 locks -> day's X lock on t page 1 (rows 1..2) [31/32 locks]
       5  FOLD #2: 2 locks -> day's X lock on t page 2 (rows 3..4) [30/32 locks]
       5  day updated 33 rows of t, sum 99 [31/32 locks]
       6  day committed

    transactions: 2 committed, 0 rolled back
    locks: at most 40 of 1000
    trades: 2 folds, 0 splits
    waits: 0, of which 0 needless
    """
  check_transcript(1000, script, transcript)
}

test "a transaction stays open while the budget is lowered" with scenarios {
  script = """
    create t rows 8 page 4 value 0
    a: update t 1..2 set 7
    budget 3   # the morning
    a: update t 3..4 set 7
    locks
    a: commit
    """
  transcript = """
       1  created t: 8 rows in 2 pages
       2  a updated 2 rows of t, sum 14 [2/8 locks]
       3  budget is now 3 [2/3 locks]
       4  FOLD #1: 3 locks -> a's X lock on t page 1 (rows 1..4) [1/3 locks]
       4  a updated 2 rows of t, sum 14 [1/3 locks]
       5  in memory [1/3 locks]
            a's X lock on t page 1 (rows 1..4)
       6  a committed

    transactions: 1 committed, 0 rolled back
    locks: at most 3 of 8
    trades: 1 fold, 0 splits
    waits: 0, of which 0 needless
    """
  check_transcript(8, script, transcript)
}

test "a retry doesn't repeat a budget line, and a rollback doesn't undo one" with scenarios {
  script = """
    create stock rows 4 page 2 value 100
    ann: update stock 1 add -5
    bob: update stock 2 add -10
    budget 5
    bob: update stock 1 add 10
    bob: commit
    budget 7
    ann: update stock 2 add 5
    ann: commit
    """
  transcript = """
       1  created stock: 4 rows in 2 pages
       2  ann updated 1 row of stock, sum 95 [1/4 locks]
       3  bob updated 1 row of stock, sum 90 [2/4 locks]
       4  budget is now 5 [2/5 locks]
       5  bob waits to write stock row 1: blocked by ann's X lock on stock row 1
       7  budget is now 7 [2/7 locks]
       8  ann waits to write stock row 2: blocked by bob's X lock on stock row 2
       5  bob rolled back to end a deadlock, and will retry after ann
       8  ann resumes
       8  ann updated 1 row of stock, sum 105 [2/7 locks]
       9  ann committed
       3  bob begins retry 1 of 1
       3  bob updated 1 row of stock, sum 95 [1/7 locks]
       5  bob updated 1 row of stock, sum 105 [2/7 locks]
       6  bob committed

    transactions: 2 committed, 0 rolled back
    retries: 1, and 0 gave up
    locks: at most 2 of 7
    trades: 0 folds, 0 splits
    waits: 2, of which 0 needless
    """
  check_transcript(4, script, transcript, "--retries 1")
}

test "a budget line is printed even if it changes nothing, and a session may be named budget"
    with scenarios {
  script = """
    budget 5
    create t rows 2 page 1 value 3
    budget: scan t
    budget 2000
    budget: commit
    """
  transcript = """
       1  budget is now 5 [0/5 locks]
       2  created t: 2 rows in 2 pages
       3  budget scanned 2 rows of t, sum 6 [2/5 locks]
       4  budget is now 2000 [2/2000 locks]
       5  budget committed

    transactions: 1 committed, 0 rolled back
    locks: at most 2 of 2000
    trades: 0 folds, 0 splits
    waits: 0, of which 0 needless
    """
  check_transcript(5, script, transcript)
}

test "the next run starts with its own budget" with scenarios {
  with_table(() => {
    expect events(5, ["budget 2000"]) == ["1 budget is now 2000 [0/2000 locks]"]
    transcript = run_command("run db -", input: "locks").stdout
    expect transcript.starts_with("   1  in memory [0/1000 locks]\n")
    expect transcript.contains("\nlocks: at most 0 of 1000\n")
  })
}

test "a wrong budget line is a mistake in the script" with scenarios {
  with_table(() => {
    stderr = "rowlocks: line 3: expected budget N, with N from 1 to 9223372036854775807\n"
    expect run_command("run db -", input: "a: update t set 0\na: commit\nbudget 0\na: scan t")
      == CommandResult { exit_code: 2, stderr }
    expect events(99, ["a: scan t"])[0] == "1 a scanned 12 rows of t, sum 120 [12/99 locks]"
  })
}

test "after a budget line the waiters go on, then the held-back, then the script" with scenarios {
  with_table(() => {
    expect events(1, [
      "a: scan t 1",
      "b: scan t 5",
      "b: commit",
      "b: scan t 6",
      "c: scan t 9",
      "budget 2",
      "a: commit",
    ])[3..11]
      == [
        "6 budget is now 2 [1/2 locks]",
        "2 b resumes",
        "2 b scanned 1 row of t, sum 10 [2/2 locks]",
        "3 b committed",
        "5 c resumes",
        "5 c scanned 1 row of t, sum 10 [2/2 locks]",
        "4 b waits to read t row 6: lock memory is full, and nothing can be folded",
        "7 a committed",
      ]
  })
}

test "the largest budget leaves room to split a lock for a reader that wants to write"
    with scenarios {
  with_table(() => {
    most = Int.max_value()
    expect events(2, [
      "a: scan t 4",
      "b: scan t 1..3",
      "a: update t 4 add 1",
      "budget {most}",
    ])[4..8]
      == [
        "4 budget is now {most} [2/{most} locks]",
        "3 SPLIT #1: b's S lock on t page 1 (rows 1..4) -> 3 row locks [4/{most} locks]",
        "3 a resumes",
        "3 a updated 1 row of t, sum 11 [4/{most} locks]",
      ]
  })
}

test "the locks are folded to fit a lower budget, and split again under a higher one"
    with scenarios {
  script = """
    create t rows 12 page 4 value 10
    night: update t 1..3 add 1
    night: update t 5..6 add 1
    budget 2
    day: scan t 4
    budget 5
    night: commit
    day: commit
    """
  transcript = """
       1  created t: 12 rows in 3 pages
       2  night updated 3 rows of t, sum 33 [3/9 locks]
       3  night updated 2 rows of t, sum 22 [5/9 locks]
       4  FOLD #1: 3 locks -> night's X lock on t page 1 (rows 1..4) [3/9 locks]
       4  FOLD #2: 2 locks -> night's X lock on t page 2 (rows 5..8) [2/9 locks]
       4  budget is now 2 [2/2 locks]
       5  day waits NEEDLESSLY to read t row 4: blocked by night's X lock on t page 1 (rows 1..4) from fold #1
       6  budget is now 5 [2/5 locks]
       5  SPLIT #1: night's X lock on t page 1 (rows 1..4) -> 3 row locks [4/5 locks]
       5  day resumes
       5  day scanned 1 row of t, sum 10 [5/5 locks]
       7  night committed
       8  day committed

    transactions: 2 committed, 0 rolled back
    locks: at most 5 of 9
    trades: 2 folds, 1 split
    waits: 1, of which 1 needless
      fold #1 caused 1 needless wait
    """
  check_transcript(9, script, transcript)
}

test "a budget that the locks can't fit in is refused, and the run goes on" with scenarios {
  with_table(() => {
    expect events(9, [
      "a: scan t 1", "b: scan t 2", "budget 1", "b: commit", "locks", "budget 1",
    ])[2..7]
      == [
        "3 budget stays 9: the locks in memory can't fit in 1 [2/9 locks]",
        "4 b committed",
        "5 in memory [1/9 locks]",
        "a's S lock on t row 1",
        "6 budget is now 1 [1/1 locks]",
      ]
  })
}

test "each lone row lock is folded when its page gets a second" with scenarios {
  script = """
    create t rows 50 page 10 value 0
    a: update t by 10 add 1
    a: update t 2..50 by 10 add 1
    locks
    a: commit
    """
  transcript = """
       1  created t: 50 rows in 5 pages
       2  a updated 5 rows of t, sum 5 [5/5 locks]
       3  FOLD #1: 1 lock -> a's X lock on t page 1 (rows 1..10) [5/5 locks]
       3  FOLD #2: 1 lock -> a's X lock on t page 2 (rows 11..20) [5/5 locks]
       3  FOLD #3: 1 lock -> a's X lock on t page 3 (rows 21..30) [5/5 locks]
       3  FOLD #4: 1 lock -> a's X lock on t page 4 (rows 31..40) [5/5 locks]
       3  FOLD #5: 1 lock -> a's X lock on t page 5 (rows 41..50) [5/5 locks]
       3  a updated 5 rows of t, sum 5 [5/5 locks]
       4  in memory [5/5 locks]
            a's X lock on t page 1 (rows 1..10)
            a's X lock on t page 2 (rows 11..20)
            a's X lock on t page 3 (rows 21..30)
            a's X lock on t page 4 (rows 31..40)
            a's X lock on t page 5 (rows 41..50)
       5  a committed

    transactions: 1 committed, 0 rolled back
    locks: at most 5 of 5
    trades: 5 folds, 0 splits
    waits: 0, of which 0 needless
    """
  check_transcript(5, script, transcript)
}

test "writers behind readers' table locks are told of each that goes" with scenarios {
  script = """
    create t rows 64 page 4 value 0
    r1: scan t 1..20
    r2: scan t 1..20
    w1: update t 44 add 1
    w2: update t 48 add 1
    r1: commit
    r2: commit
    w1: commit
    w2: commit
    """
  transcript = """
       1  created t: 64 rows in 16 pages
       2  FOLD #1: 4 locks -> r1's S lock on t page 1 (rows 1..4) [1/4 locks]
       2  FOLD #2: 3 locks -> r1's S lock on t page 2 (rows 5..8) [2/4 locks]
       2  FOLD #3: 2 locks -> r1's S lock on t page 3 (rows 9..12) [3/4 locks]
       2  FOLD #4: 1 lock -> r1's S lock on t page 4 (rows 13..16) [4/4 locks]
       2  FOLD #5: 4 locks -> r1's S lock on table t [1/4 locks]
       2  r1 scanned 20 rows of t, sum 0 [1/4 locks]
       3  FOLD #6: 3 locks -> r2's S lock on t page 1 (rows 1..4) [2/4 locks]
       3  FOLD #7: 2 locks -> r2's S lock on t page 2 (rows 5..8) [3/4 locks]
       3  FOLD #8: 1 lock -> r2's S lock on t page 3 (rows 9..12) [4/4 locks]
       3  FOLD #9: 3 locks -> r2's S lock on table t [2/4 locks]
       3  r2 scanned 20 rows of t, sum 0 [2/4 locks]
       4  w1 waits NEEDLESSLY to write t row 44: blocked by r1's S lock on table t from fold #5 and r2's S lock on table t from fold #9
       5  w2 waits NEEDLESSLY to write t row 48: blocked by r1's S lock on table t from fold #5 and r2's S lock on table t from fold #9
       6  r1 committed
       4  w1 waits NEEDLESSLY to write t row 44: blocked by r2's S lock on table t from fold #9
       5  w2 waits NEEDLESSLY to write t row 48: blocked by r2's S lock on table t from fold #9
       7  r2 committed
       4  w1 resumes
       4  w1 updated 1 row of t, sum 1 [1/4 locks]
       5  w2 resumes
       5  w2 updated 1 row of t, sum 1 [2/4 locks]
       8  w1 committed
       9  w2 committed

    transactions: 4 committed, 0 rolled back
    locks: at most 4 of 4
    trades: 9 folds, 0 splits
    waits: 2, of which 2 needless
      fold #5 caused 2 needless waits
      fold #9 caused 2 needless waits
    """
  check_transcript(4, script, transcript)
}

test "writers behind readers of one row go in turn" with scenarios {
  script = """
    create t rows 8 page 8 value 0
    r1: scan t 1
    r2: scan t 1
    r3: scan t 1
    w1: update t 1 add 1
    w2: update t 1 add 1
    w3: update t 1 add 1
    r1: commit
    r2: commit
    r3: commit
    w1: commit
    w2: commit
    w3: commit
    """
  transcript = """
       1  created t: 8 rows in 1 page
       2  r1 scanned 1 row of t, sum 0 [1/1000 locks]
       3  r2 scanned 1 row of t, sum 0 [2/1000 locks]
       4  r3 scanned 1 row of t, sum 0 [3/1000 locks]
       5  w1 waits to write t row 1: blocked by r1's S lock on t row 1 and r2's S lock on t row 1 and r3's S lock on t row 1
       6  w2 waits to write t row 1: blocked by r1's S lock on t row 1 and r2's S lock on t row 1 and r3's S lock on t row 1
       7  w3 waits to write t row 1: blocked by r1's S lock on t row 1 and r2's S lock on t row 1 and r3's S lock on t row 1
       8  r1 committed
       9  r2 committed
      10  r3 committed
       5  w1 resumes
       5  w1 updated 1 row of t, sum 1 [1/1000 locks]
      11  w1 committed
       6  w2 resumes
       6  w2 updated 1 row of t, sum 2 [1/1000 locks]
      12  w2 committed
       7  w3 resumes
       7  w3 updated 1 row of t, sum 3 [1/1000 locks]
      13  w3 committed

    transactions: 6 committed, 0 rolled back
    locks: at most 3 of 1000
    trades: 0 folds, 0 splits
    waits: 3, of which 0 needless
    """
  check_transcript(1000, script, transcript)
}

test "a budget that no folds can meet is refused and forgotten, and one that they can is set"
    with scenarios {
  script = """
    create t rows 8 page 4 value 1
    a: scan t 1..3
    b: update t 5..6 add 1
    budget 1
    budget 2
    a: commit
    b: commit
    """
  transcript = """
       1  created t: 8 rows in 2 pages
       2  a scanned 3 rows of t, sum 3 [3/9 locks]
       3  b updated 2 rows of t, sum 4 [5/9 locks]
       4  budget stays 9: the locks in memory can't fit in 1 [5/9 locks]
       5  FOLD #1: 3 locks -> a's S lock on t page 1 (rows 1..4) [3/9 locks]
       5  FOLD #2: 2 locks -> b's X lock on t page 2 (rows 5..8) [2/9 locks]
       5  budget is now 2 [2/2 locks]
       6  a committed
       7  b committed

    transactions: 2 committed, 0 rolled back
    locks: at most 5 of 9
    trades: 2 folds, 0 splits
    waits: 0, of which 0 needless
    """
  check_transcript(9, script, transcript)
}

test "a script with a mistake runs no line at all" with scenarios {
  with_table(() => {
    expect run_command("run db -", input: "a: update t set 0\na: commit\na: scan t 13")
      == CommandResult { exit_code: 2, stderr: "rowlocks: line 3: the table has no such row\n" }
    expect events(99, ["a: scan t"])[0] == "1 a scanned 12 rows of t, sum 120 [12/99 locks]"
    expect run_command("run db - --budget 0").exit_code == 2
    expect run_command("run db x")
      == CommandResult { exit_code: 1, stderr: "rowlocks: \"x\": no such file or folder\n" }
  })
}

test "dump shows what was committed, in every table" with scenarios {
  scenarios.run(main, autostart: false, () => {
    expect run_command("dump db")
      == CommandResult { exit_code: 1, stderr: "rowlocks: \"db/\": no such file or folder\n" }
    _ = events(9, [
      "create a rows 2 page 1 value 1",
      "create b rows 1 page 1 value 2",
      "x: update a 2 set -7",
      "y: update b add 1",
      "x: commit",
    ])
    expect run_command("dump db") == CommandResult { stdout: "a 1 1\na 2 -7\nb 1 2\n" }
  })
}

// Table t has two blocks, and this transfer changes both of them.
const transfer = "a: update t 1 add -1\na: update t 512 add 1\na: commit\n"

fn with_two_blocks(scene: fn()) {
  files: List<(Str, [u8])> = [
    ("transfer", transfer),
    ("create", "create u rows 600 page 9 value 3"),
  ]
  scenarios.run(main, autostart: false, files: files, () => {
    expect run_command("run db -", input: "create t rows 512 page 4 value 0").exit_code == 0
    scene()
  })
}

test "whatever fails, a commit or a new table is saved whole or not at all" with scenarios {
  set_time_limit(120s)
  with_two_blocks(() => {
    check_all_or_nothing(
      each("run db transfer", "run db create"),
      reads: ["dump db"],
      ignored_files: ["db/log", "db/touched"],
    )
  })
}

test "whatever fails, each reported commit is kept, and at most one more" with scenarios {
  set_time_limit(120s)
  with_two_blocks(() => {
    result = simulate(() => run_command("run db -", input: transfer.repeat(3)))
    reported = result.stdout.count("a committed")
    power_loss()

    rows = run_command("dump db").stdout.lines().map(line => line.words().last()?.to_int())
    [some(taken), ..] = rows else panic("the dump has rows")
    expect reported <= -taken <= min(reported + 1, 3) and rows[511] == -taken
  })
}

test "a table that's too large for the disk leaves the others usable, and its space free"
    with scenarios {
  with_two_blocks(() => {
    main_host().edit_disk(disk => disk.free_bytes = 100_000)
    script = transfer + "create u rows 1000000 page 9 value 3"
    expect run_command("run db -", input: script).stderr.contains("the disk is full")

    expect run_command("dump db").stdout.starts_with("t 1 -1\n")
    expect run_command("run db -").exit_code == 0
    expect main_host().edit_disk(disk => disk.free_bytes) == 100_000
    expect run_command("run db transfer").exit_code == 0
  })
}

test "wherever the disk fills up, the rows can still be read, and no space is lost" with scenarios {
  with_two_blocks(() => {
    room = each(0..25) * 2000
    main_host().edit_disk(disk => disk.free_bytes = room)
    script = transfer + "create u rows 2000 page 9 value 3\n" + transfer
    transcript = run_command("run db -", input: script).stdout

    rows = run_command("dump db").stdout.lines()
    commits = transcript.count("a committed")
    expect rows.first() == "t 1 {-commits}"[..] and rows[511] == "t 512 {commits}"
    has_table = transcript.contains("created u")
    expect rows.size == if has_table { 2512 } else { 512 }

    // The new table has four blocks, and a few bytes in the catalog.
    expect run_command("run db -").exit_code == 0
    used = room - main_host().edit_disk(disk => disk.free_bytes)
    expect if has_table { 4 * 4096 < used < 4 * 4096 + 20 } else { used == 0 }
  })
}

test "two runs at once act as if one came after the other" with scenarios {
  set_time_limit(120s)
  with_two_blocks(() => {
    check_concurrent(
      "run db transfer",
      each("run db transfer", "run db create", "dump db"),
      reads: ["dump db"],
    )
  })
}

// The names and contents of the files in a folder.
fn files_in(folder: Str) -> Map<Text, List<u8>> {
  Map.of(io.list_names("./{folder}"), name => (name, io.read("./{folder}/{name}")))
}

// More file operations than any run below makes. The tests check that, so that none is left out.
const most_operations = 260

type Replacement = folder_moved | link_repointed

test "whenever its folder is replaced, a run saves all that it reports in one database"
    with scenarios {
  set_time_limit(120s)
  scenarios.run(main, autostart: false, () => {
    tables = "create t rows 1 page 1 value 1\n"
    more_tables = tables + "create v rows 1 page 1 value 2\n"
    for (folder, script) in [("first", tables), ("second", more_tables)] {
      expect run_command("run {folder} -", input: script).exit_code == 0
    }

    (first, second) = (files_in("first"), files_in("second"))
    replacement = each(Replacement.all)
    match replacement {
      :folder_moved => io.rename("first", "db")
      :link_repointed => file_details.make_symlink("first", "db")
    }

    operation = each(1..=most_operations)
    (result, paused) = sim.pause_at_file_operation(
      operation,
      1m,
      () => run_command(
        "run db -",
        input: "create u rows 1 page 1 value 3\na: update t add 4\na: commit",
      ),
      _ => match replacement {
        :folder_moved => {
          io.rename("db", "first")
          io.rename("second", "db")
        }
        :link_repointed => {
          io.remove("db")
          file_details.make_symlink("second", "db")
        }
      },
    )

    if operation == most_operations { expect paused is none }
    if paused is none { return }
    expect result.exit_code == 0 and result.stdout.contains("a committed")

    // A run that hadn't opened its folder yet gets the second database.
    if files_in("first") == first {
      expect run_command("dump db").stdout == "t 1 5\nv 1 2\nu 1 3\n"
    } else {
      expect files_in("db") == second and run_command("dump first").stdout == "t 1 5\nu 1 3\n"
    }
  })
}

test "an out-of-date catalog is called damaged, and costs no table" with scenarios {
  with_table(() => {
    out_of_date = io.read("db/catalog")
    _ = events(9, ["create u rows 2 page 2 value 5"])
    right = io.read("db/catalog")
    io.save("db/catalog", out_of_date)

    refusal = CommandResult { exit_code: 1, stderr: "rowlocks: \"db/catalog\" is damaged\n" }
    expect run_command("dump db") == refusal
    expect run_command("run db -", input: "a: scan u") == refusal

    io.save("db/catalog", right)
    expect run_command("dump db").stdout.ends_with("t 12 10\nu 1 5\nu 2 5\n")
  })
}

test "a refused script makes no database" with scenarios {
  scenarios.run(main, autostart: false, () => {
    script = "create t rows 2 page 2 value 0\na: update accounts 1 add 5\n"
    expect run_command("run db -", input: script)
      == CommandResult { exit_code: 2, stderr: "rowlocks: line 2: there's no such table\n" }
    expect run_command("dump db").exit_code == 1 and not io.exists("db")
  })
}

// Kills a run just before one of its file operations, or lets it finish. A test that calls this
// runs once for each.
fn interrupt(script: Str) {
  operation = each(1..=most_operations)
  (_, paused) = sim.pause_at_file_operation(
    operation,
    1m,
    () => run_command("run db -", input: script),
    caller => sim.kill(caller),
  )

  if operation == most_operations { expect paused is none }
}

const two_more_tables = """
  create u rows 600 page 9 value 3
  a: update u 2 add 1
  a: commit
  create v rows 1 page 1 value 3
  """

test "wherever a run was killed, any older catalog is refused and no file changes" with scenarios {
  set_time_limit(120s)
  scenarios.run(main, autostart: false, () => {
    var catalogs = List<List<u8>>()
    for script in ["", "create t rows 1 page 1 value 3"] {
      expect run_command("run db -", input: script).exit_code == 0
      catalogs.push(io.read("db/catalog"))
    }

    interrupt(two_more_tables)
    right = io.read("db/catalog")
    for older in catalogs.filter(catalog => catalog != right) {
      io.save("db/catalog", older)
      before = files_in("db")
      for (command, input) in [("dump db", ""), ("run db -", "?"), ("run db -", two_more_tables)] {
        expect run_command(command, input: input)
          == CommandResult { exit_code: 1, stderr: "rowlocks: \"db/catalog\" is damaged\n" }
        expect files_in("db") == before
      }
    }

    // The right catalog is never taken for an old one, and only its tables take up space.
    io.save("db/catalog", right)
    expect run_command("run db -").exit_code == 0
    rows = run_command("dump db").stdout.lines().size
    expect (rows, io.read("db/blocks").size / 4096) is (1, 1) | (601, 3) | (602, 4)
  })
}

test "wherever the last run was killed, a refused script changes nothing" with scenarios {
  set_time_limit(120s)
  scenarios.run(main, autostart: false, () => {
    interrupt(two_more_tables)
    before = if io.exists("db") { files_in("db") } else { none }
    expect run_command("run db -", input: "create w rows 1 page 1 value 0\n?").exit_code == 2
    expect (if io.exists("db") { files_in("db") } else { none }) == before
  })
}
