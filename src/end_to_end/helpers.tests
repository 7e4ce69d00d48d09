// Helpers for the tests in this folder, which run the real main on a simulated machine.
import sim
import server/scenarios { CommandResult, run_command }
import ../main

// Runs a test's commands on a machine that has no database yet.
pub fn with_empty_disk(scene: fn()) { scenarios.run(main.main, autostart: false, scene) }

// Runs them on a machine whose database has a table t, of 12 rows in 3 pages.
pub fn with_table(scene: fn()) {
  with_empty_disk(() => {
    expect run_command("run db -", input: "create t rows 12 page 4 value 10").exit_code == 0
    scene()
  })
}

// The transcript without its summary, and without the spaces that line it up.
pub fn events(budget: Int, script: [Str], options: Str = "") -> List<Text> {
  result = run_command("run db - --budget {budget} {options}", input: script.join("\n"))
  expect result.exit_code == 0 and result.stderr == ""
  result.stdout.cut_text("\n\n").0.lines().map(line => line.words().list().join(" "))
}

// Runs the script on a new database, and checks all that it prints.
pub fn check_transcript(budget: Int, script: Str, transcript: Str, options: Str = "") {
  with_empty_disk(() => {
    expect run_command("run db - --budget {budget} {options}", input: script)
      == CommandResult { stdout: "{transcript}\n" }
  })
}

// Table t has two blocks, and this transfer changes both of them.
pub const transfer = "a: update t 1 add -1\na: update t 512 add 1\na: commit\n"

pub fn with_two_blocks(scene: fn()) {
  files: List<(Str, [u8])> = [
    ("transfer", transfer),
    ("create", "create u rows 600 page 9 value 3"),
  ]
  scenarios.run(main.main, autostart: false, files: files, () => {
    expect run_command("run db -", input: "create t rows 512 page 4 value 0").exit_code == 0
    scene()
  })
}

// More file operations than any paused run makes. That's checked, so that none is left out.
const most_operations = 260

// Runs a script in `db`, and passes its process to `meanwhile` just before one file operation. A
// test that calls this runs once for each operation. Returns none if the run ended first.
pub fn run_and_pause(script: Str, meanwhile: concurrent fn(Int)) -> CommandResult? {
  operation = each(1..=most_operations)
  (result, paused) = sim.pause_at_file_operation(
    operation,
    1m,
    () => run_command("run db -", input: script),
    meanwhile,
  )

  if operation == most_operations { expect paused is none }
  if paused is none { none } else { result }
}
