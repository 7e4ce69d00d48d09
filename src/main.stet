import cli
import io
import ./database
import ./engine
import ./lock_table { Budget }
import ./script { InvalidLine }
import ./sealed { Damaged }
import ./sidelines { RetryLimit }

// A table engine that trades row locks for page and table locks to stay within a budget.
type Command =
  // run a script, and print its transcript
  | run(folder: cli.File, script: cli.FileOrDash, RunOptions)
  | dump(folder: cli.File)  // print each committed row as TABLE ROW VALUE

data RunOptions {
  budget: Budget = 1000,    // how many locks fit in memory
  retries: RetryLimit = 0,  // how many times to retry each transaction that deadlocks roll back
}

Command is cli.Cli
RunOptions is cli.Cli { budget as "--budget N", retries as "--retries N" }

fn dump(folder: Path) {
  var opened = database.open(folder)
  io.with_stdout(print => {
    for dumped in copy opened.tables {
      for number in 1..=dumped.definition.rows {
        print("{dumped.definition.name} {number} {opened.value(dumped, number)}\n")
      }
    }
  })
}

fn perform(command: Command) {
  match command {
    :run(folder, script, options) => {
      source = io.reader_or_stdin(script.path()).read_all()
      engine.run(folder.path(), source, options.budget, options.retries)
    }
    :dump(folder) => dump(folder.path())
  }
}

fn main() -> u8 {
  command = cli.read<Command>("rowlocks") catch e { return cli.report(e) }
  perform(command) catch e {
    return match e {
      InvalidLine(invalid) => io.report(2, "rowlocks: {invalid}")
      Damaged(damaged) => io.report(1, "rowlocks: {damaged}")
      io.Error(failure) => io.report(1, "rowlocks: {failure}")
    }
  }

  0
}
