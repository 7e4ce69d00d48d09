// The commands, the examples, and scripts that are refused. Each rule has its tests in end_to_end/.
import server/scenarios { CommandResult, run_command }
import ./end_to_end/helpers { events, with_empty_disk, with_table }

const payday: [u8] = embed "../examples/payday.txt"
const payday_transcript: [u8] = embed "../examples/payday.transcript"
const retry: [u8] = embed "../examples/retry.txt"
const retry_transcript: [u8] = embed "../examples/retry.transcript"

test "the example folds, waits needlessly and splits" with scenarios {
  with_table(() => {
    expect run_command("run db - --budget 6", input: payday)
      == CommandResult { stdout: payday_transcript.utf8_lossy() }
  })
}

test "the second example retries a deadlock's victim" with scenarios {
  with_table(() => {
    expect run_command("run db - --retries 3", input: retry)
      == CommandResult { stdout: retry_transcript.utf8_lossy() }
  })
}

test "dump shows what was committed, in every table" with scenarios {
  with_empty_disk(() => {
    expect run_command("dump db")
      == CommandResult { exit_code: 1, stderr: "rowlocks: \"db/\": no such file or folder\n" }
    _ = events(9, [
      "create a rows 2 page 1 value 1",
      "create b rows 1 page 1 value 2",
      "x: update a 2 set -7",
      "y: update b add 1",
      "x: commit",
    ])
    expect run_command("dump db") == CommandResult { stdout: "a 1 1\na 2 -7\nb 1 2\n" }
  })
}

test "a script with a mistake runs no line at all" with scenarios {
  with_table(() => {
    expect run_command("run db -", input: "a: update t set 0\na: commit\na: scan t 13")
      == CommandResult { exit_code: 2, stderr: "rowlocks: line 3: the table has no such row\n" }
    expect events(99, ["a: scan t"])[0] == "1 a scanned 12 rows of t, sum 120 [12/99 locks]"
    expect run_command("run db - --budget 0").exit_code == 2
    expect run_command("run db x")
      == CommandResult { exit_code: 1, stderr: "rowlocks: \"x\": no such file or folder\n" }
  })
}

test "a refused script makes no database" with scenarios {
  with_empty_disk(() => {
    script = "create t rows 2 page 2 value 0\na: update accounts 1 add 5\n"
    expect run_command("run db -", input: script)
      == CommandResult { exit_code: 2, stderr: "rowlocks: line 2: there's no such table\n" }
    expect run_command("dump db").exit_code == 1 and not io.exists("db")
  })
}

test "a later run finds the tables, and just what was committed" with scenarios {
  script = """
    create stock rows 3 page 2 value 5
    create cash rows 1 page 1 value -2
    a: update stock 1..3 by 2 set 0
    b: update cash add 100
    a: commit
    a: update stock 2 add 1
    a: abort
    """
  transcript = """
       1  created stock: 3 rows in 2 pages
       2  created cash: 1 row in 1 page
       3  a updated 2 rows of stock, sum 0 [2/9 locks]
       4  b updated 1 row of cash, sum 98 [3/9 locks]
       5  a committed
       6  a updated 1 row of stock, sum 6 [2/9 locks]
       7  a rolled back as asked
     end  b rolled back because the script ended

    transactions: 1 committed, 2 rolled back
    locks: at most 3 of 9
    trades: 0 folds, 0 splits
    waits: 0, of which 0 needless
    """
  with_empty_disk(() => {
    expect run_command("run db - --budget 9", input: script)
      == CommandResult { stdout: "{transcript}\n" }
    expect run_command(
      "run db -",
      input: "a: update cash set 7\na: commit\ncreate stock rows 1 page 1 value 0\n",
    ) == CommandResult { exit_code: 2, stderr: "rowlocks: line 3: that table exists already\n" }
    expect run_command("dump db")
      == CommandResult { stdout: "stock 1 0\nstock 2 5\nstock 3 0\ncash 1 -2\n" }
  })
}
