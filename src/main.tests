// These tests run the real main on a simulated machine.
import server/scenarios {
  CommandResult, check_all_or_nothing, check_concurrent, power_loss, run_command,
}

const payday: [u8] = embed "../examples/payday.txt"
const payday_transcript: [u8] = embed "../examples/payday.transcript"

// Runs a test's commands on a machine whose database has a table t, of 12 rows in 3 pages.
fn with_table(scene: fn()) {
  scenarios.run(main, autostart: false, () => {
    expect run_command("run db -", input: "create t rows 12 page 4 value 10").exit_code == 0
    scene()
  })
}

// The transcript without its summary, and without the spaces that line it up.
fn events(budget: Int, script: [Str]) -> List<Text> {
  result = run_command("run db - --budget {budget}", input: script.join("\n"))
  expect result.exit_code == 0 and result.stderr == ""
  result.stdout.cut_text("\n\n").0.lines().map(line => line.words().list().join(" "))
}

test "the example folds, waits needlessly and splits" with scenarios {
  with_table(() => {
    expect run_command("run db - --budget 6", input: payday)
      == CommandResult { stdout: payday_transcript.utf8_lossy() }
  })
}

test "a waiting session's lines queue up, and waiters go in turn" with scenarios {
  with_table(() => {
    expect events(9, [
      "a: update t 2 set 1",
      "b: update t 1..2 add 5",
      "b: commit",
      "c: scan t 2",
      "a: abort",
    ])
      == [
        "1 a updated 1 row of t, sum 1 [1/9 locks]",
        "2 b waits to write t row 2: blocked by a's X lock on t row 2",
        "4 c waits to read t row 2: blocked by a's X lock on t row 2",
        "5 a rolled back as asked",
        "2 b resumes",
        "2 b updated 2 rows of t, sum 30 [2/9 locks]",
        "3 b committed",
        "4 c resumes",
        "4 c scanned 1 row of t, sum 15 [1/9 locks]",
        "end c rolled back because the script ended",
      ]
  })
}

test "a deadlock's youngest member skips the rest of its transaction" with scenarios {
  with_table(() => {
    expect events(9, [
      "a: scan t 1",
      "b: update t 2 set 0",
      "b: update t 1 set 0",
      "b: update t 3 set 0",
      "a: scan t 2..3",
      "b: commit",
      "b: scan t 1",
    ])[3..10]
      == [
        "5 a waits to read t row 2: blocked by b's X lock on t row 2",
        "3 b rolled back to end a deadlock",
        "4 b skips this line of the rolled-back transaction",
        "5 a resumes",
        "5 a scanned 2 rows of t, sum 20 [3/9 locks]",
        "6 b skips this line of the rolled-back transaction",
        "7 b scanned 1 row of t, sum 10 [4/9 locks]",
      ]
  })
}

test "a wait for memory ends when the script does, and the queued commit runs" with scenarios {
  with_table(() => {
    expect events(1, ["a: scan t 1", "b: update t 9 add 1", "b: commit"])[1..] == [
      "2 b waits to write t row 9: lock memory is full, and nothing can be folded",
      "end a rolled back because the script ended",
      "2 b resumes",
      "2 b updated 1 row of t, sum 11 [1/1 locks]",
      "3 b committed",
    ]
  })
}

test "a transaction that needs more tables than the budget has locks is rolled back"
    with scenarios {
  with_table(() => {
    expect events(1, ["create u rows 1 page 1 value 0", "a: scan t 1", "a: scan u"]).last()
      == "3 a rolled back because its own locks fill the budget"
  })
}

test "an overflow undoes the whole transaction, and a sum can't overflow" with scenarios {
  with_table(() => {
    expect events(9, [
      "a: update t 2..3 set 9223372036854775807",
      "a: update t 1..2 add 1",
      "a: commit",
      "a: scan t 1..3",
    ])[..4]
      == [
        "1 a updated 2 rows of t, sum 18446744073709551614 [2/9 locks]",
        "2 a rolled back because t row 2 would overflow",
        "3 a skips this line of the rolled-back transaction",
        "4 a scanned 3 rows of t, sum 30 [3/9 locks]",
      ]
  })
}

test "a script with a mistake runs no line at all" with scenarios {
  with_table(() => {
    expect run_command("run db -", input: "a: update t set 0\na: commit\na: scan t 13")
      == CommandResult { exit_code: 2, stderr: "rowlocks: line 3: the table has no such row\n" }
    expect events(99, ["a: scan t"])[0] == "1 a scanned 12 rows of t, sum 120 [12/99 locks]"
    expect run_command("run db - --budget 0").exit_code == 2
    expect run_command("run db x")
      == CommandResult { exit_code: 1, stderr: "rowlocks: \"x\": no such file or folder\n" }
  })
}

test "dump shows what was committed, in every table" with scenarios {
  scenarios.run(main, autostart: false, () => {
    expect run_command("dump db")
      == CommandResult { exit_code: 1, stderr: "rowlocks: \"db/\": no such file or folder\n" }
    _ = events(9, [
      "create a rows 2 page 1 value 1",
      "create b rows 1 page 1 value 2",
      "x: update a 2 set -7",
      "y: update b add 1",
      "x: commit",
    ])
    expect run_command("dump db") == CommandResult { stdout: "a 1 1\na 2 -7\nb 1 2\n" }
  })
}

// Table t has two blocks, and this transfer changes both of them.
const transfer = "a: update t 1 add -1\na: update t 512 add 1\na: commit\n"

fn with_two_blocks(scene: fn()) {
  files: List<(Str, [u8])> = [
    ("transfer", transfer),
    ("create", "create u rows 600 page 9 value 3"),
  ]
  scenarios.run(main, autostart: false, files: files, () => {
    expect run_command("run db -", input: "create t rows 512 page 4 value 0").exit_code == 0
    scene()
  })
}

test "whatever fails, a commit or a new table is saved whole or not at all" with scenarios {
  set_time_limit(120s)
  with_two_blocks(() => {
    check_all_or_nothing(
      each("run db transfer", "run db create"),
      reads: ["dump db"],
      ignored_files: ["db/log", "db/touched"],
    )
  })
}

test "whatever fails, each commit that the transcript reports is kept" with scenarios {
  set_time_limit(120s)
  with_two_blocks(() => {
    result = simulate(() => run_command("run db -", input: transfer.repeat(3)))
    reported = result.stdout.count("a committed")
    power_loss()

    rows = run_command("dump db").stdout.lines().map(line => line.words().last()?.to_int())
    [some(taken), ..] = rows else panic("the dump has rows")
    expect reported <= -taken <= 3 and rows[511] == -taken
  })
}

test "two runs at once act as if one came after the other" with scenarios {
  set_time_limit(120s)
  with_two_blocks(() => {
    check_concurrent(
      "run db transfer",
      each("run db transfer", "run db create", "dump db"),
      reads: ["dump db"],
    )
  })
}
