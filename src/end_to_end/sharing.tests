// What a run does when another run, or a person, uses its folder too.
import file_details
import io
import server/scenarios { CommandResult, check_concurrent, run_command }
import ../fixtures { files_in }
import ./helpers { events, run_and_pause, with_empty_disk, with_table, with_two_blocks }

test "two runs at once act as if one came after the other" with scenarios {
  set_time_limit(120s)
  with_two_blocks(() => {
    check_concurrent(
      "run db transfer",
      each("run db transfer", "run db create", "dump db"),
      reads: ["dump db"],
    )
  })
}

type Replacement = folder_moved | link_repointed

// Puts the database `second` in the place of `db`, whose own is then `first`.
fn replace_folder(replacement: Replacement) {
  match replacement {
    :folder_moved => {
      io.rename("db", "first")
      io.rename("second", "db")
    }
    :link_repointed => {
      io.remove("db")
      file_details.make_symlink("second", "db")
    }
  }
}

test "whenever its folder is replaced, a run saves all that it reports in one database"
    with scenarios {
  set_time_limit(120s)
  with_empty_disk(() => {
    tables = "create t rows 1 page 1 value 1\n"
    more_tables = tables + "create v rows 1 page 1 value 2\n"
    for (folder, script) in [("first", tables), ("second", more_tables)] {
      expect run_command("run {folder} -", input: script).exit_code == 0
    }

    (first, second) = (files_in("first"), files_in("second"))
    replacement = each(Replacement.all)
    match replacement {
      :folder_moved => io.rename("first", "db")
      :link_repointed => file_details.make_symlink("first", "db")
    }

    saves = "create u rows 1 page 1 value 3\na: update t add 4\na: commit"
    result = run_and_pause(saves, _ => replace_folder(replacement)) else return
    expect result.exit_code == 0 and result.stdout.contains("a committed")

    // A run that hadn't opened its folder yet gets the second database.
    if files_in("first") == first {
      expect run_command("dump db").stdout == "t 1 5\nv 1 2\nu 1 3\n"
    } else {
      expect files_in("db") == second and run_command("dump first").stdout == "t 1 5\nu 1 3\n"
    }
  })
}

test "an out-of-date catalog is called damaged, and costs no table" with scenarios {
  with_table(() => {
    out_of_date = io.read("db/catalog")
    _ = events(9, ["create u rows 2 page 2 value 5"])
    right = io.read("db/catalog")
    io.save("db/catalog", out_of_date)

    refusal = CommandResult { exit_code: 1, stderr: "rowlocks: \"db/catalog\" is damaged\n" }
    expect run_command("dump db") == refusal
    expect run_command("run db -", input: "a: scan u") == refusal

    io.save("db/catalog", right)
    expect run_command("dump db").stdout.ends_with("t 12 10\nu 1 5\nu 2 5\n")
  })
}
