// What's saved when a run is killed, the power fails or the disk fills up.
import io
import sim
import server/scenarios { CommandResult, check_all_or_nothing, main_host, power_loss, run_command }
import ../fixtures { files_in }
import ./helpers { run_and_pause, transfer, with_empty_disk, with_two_blocks }

test "whatever fails, a commit or a new table is saved whole or not at all" with scenarios {
  set_time_limit(120s)
  with_two_blocks(() => {
    check_all_or_nothing(
      each("run db transfer", "run db create"),
      reads: ["dump db"],
      ignored_files: ["db/log", "db/touched"],
    )
  })
}

test "whatever fails, each reported commit is kept, and at most one more" with scenarios {
  set_time_limit(120s)
  with_two_blocks(() => {
    result = simulate(() => run_command("run db -", input: transfer.repeat(3)))
    reported = result.stdout.count("a committed")
    power_loss()

    rows = run_command("dump db").stdout.lines().map(line => line.words().last()?.to_int())
    [some(taken), ..] = rows else panic("the dump has rows")
    expect reported <= -taken <= min(reported + 1, 3) and rows[511] == -taken
  })
}

test "a table that's too large for the disk leaves the others usable, and its space free"
    with scenarios {
  with_two_blocks(() => {
    main_host().edit_disk(disk => disk.free_bytes = 100_000)
    script = transfer + "create u rows 1000000 page 9 value 3"
    expect run_command("run db -", input: script).stderr.contains("the disk is full")

    expect run_command("dump db").stdout.starts_with("t 1 -1\n")
    expect run_command("run db -").exit_code == 0
    expect main_host().edit_disk(disk => disk.free_bytes) == 100_000
    expect run_command("run db transfer").exit_code == 0
  })
}

test "wherever the disk fills up, the rows can still be read, and no space is lost" with scenarios {
  with_two_blocks(() => {
    room = each(0..25) * 2000
    main_host().edit_disk(disk => disk.free_bytes = room)
    script = transfer + "create u rows 2000 page 9 value 3\n" + transfer
    transcript = run_command("run db -", input: script).stdout

    rows = run_command("dump db").stdout.lines()
    commits = transcript.count("a committed")
    expect rows.first() == "t 1 {-commits}"[..] and rows[511] == "t 512 {commits}"
    has_table = transcript.contains("created u")
    expect rows.size == if has_table { 2512 } else { 512 }

    // The new table has four blocks, and a few bytes in the catalog.
    expect run_command("run db -").exit_code == 0
    used = room - main_host().edit_disk(disk => disk.free_bytes)
    expect if has_table { 4 * 4096 < used < 4 * 4096 + 20 } else { used == 0 }
  })
}

// Kills a run just before one of its file operations, or lets it finish. A test that calls this
// runs once for each.
fn interrupt(script: Str) { _ = run_and_pause(script, process => sim.kill(process)) }

const two_more_tables = """
  create u rows 600 page 9 value 3
  a: update u 2 add 1
  a: commit
  create v rows 1 page 1 value 3
  """

test "wherever a run was killed, any older catalog is refused and no file changes" with scenarios {
  set_time_limit(120s)
  with_empty_disk(() => {
    var catalogs = List<List<u8>>()
    for script in ["", "create t rows 1 page 1 value 3"] {
      expect run_command("run db -", input: script).exit_code == 0
      catalogs.push(io.read("db/catalog"))
    }

    interrupt(two_more_tables)
    right = io.read("db/catalog")
    for older in catalogs.filter(catalog => catalog != right) {
      io.save("db/catalog", older)
      before = files_in("db")
      for (command, input) in [("dump db", ""), ("run db -", "?"), ("run db -", two_more_tables)] {
        expect run_command(command, input: input)
          == CommandResult { exit_code: 1, stderr: "rowlocks: \"db/catalog\" is damaged\n" }
        expect files_in("db") == before
      }
    }

    // The right catalog is never taken for an old one, and only its tables take up space.
    io.save("db/catalog", right)
    expect run_command("run db -").exit_code == 0
    rows = run_command("dump db").stdout.lines().size
    expect (rows, io.read("db/blocks").size / 4096) is (1, 1) | (601, 3) | (602, 4)
  })
}

test "wherever the last run was killed, a refused script changes nothing" with scenarios {
  set_time_limit(120s)
  with_empty_disk(() => {
    interrupt(two_more_tables)
    before = if io.exists("db") { files_in("db") } else { none }
    expect run_command("run db -", input: "create w rows 1 page 1 value 0\n?").exit_code == 2
    expect (if io.exists("db") { files_in("db") } else { none }) == before
  })
}
