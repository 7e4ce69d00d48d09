import file_details
import system { FakeDisk }
import ./fixtures { files_in }

with Fs, Disk, FileInfo, FileControl = FakeDisk.new()

fn Database.get(edit self, name: Str, number: RowNumber) -> Int {
  @value(@find(name) else panic("the test made this table"), number)
}

fn open_to_run(path: Path) -> Database {
  open_or_create(path, _ => {})
}

fn create_two_tables() {
  var database = open_to_run("db")
  database.create(Definition { name: "a", rows: 600, page_rows: 4 }, -5)
  database.create(Definition { name: "b", rows: 1, page_rows: 4 }, 9)
  database.close()
}

test "tables and commits are there when the database is opened again" {
  create_two_tables()
  var database = open_to_run("db")
  expect database.get("a", 512) == -5
  database.commit([1], (_, edit values) => store_value(edit values, 0, 42))
  expect database.get("a", 512) == 42
  database.close()

  var again = open("db")
  expect [again.get("a", 511), again.get("a", 512), again.get("a", 600)] == [-5, 42, -5]
  expect again.get("b", 1) == 9 and again.find("c") is none
}

test "the tables are checked once, and again only if another run makes some meanwhile" {
  (exists, is_overtaken) = each((true, false), (false, false), (false, true))
  if exists { create_two_tables() }

  var checked = List<Int>()
  database = open_or_create("db", definitions => {
    if is_overtaken and checked.is_empty() { create_two_tables() }
    checked.push(definitions.size)
  })

  expected: List<Int> = if is_overtaken { [0, 2] } else if exists { [2] } else { [0] }
  expect checked == expected and database.tables.size == expected.last()
}

test "a damaged catalog is reported" {
  create_two_tables()
  Fs.files["db/catalog"][3] ^= 1
  expect open("db") fails Damaged { file: "db/catalog" }
}

test "a folder that has lost its catalog isn't taken for a new one" {
  create_two_tables()
  io.remove("db/catalog")
  expect open_to_run("db") fails io.Error { reason: :missing, .. }
}

test "somebody else's file isn't written over" {
  name = each("next_catalog", "blocks", "log", "log_length", "touched")
  io.make_folders("db")
  io.save("db/{name}", "theirs")
  expect open_to_run("db") fails io.Error { reason: :missing, .. }
  expect io.read_text("db/{name}") == "theirs"
}

type Save = create | commit | close

fn Database.save(take self, way: Save) {
  match way {
    :create => @create(Definition { name: "c", rows: 1, page_rows: 1 }, 0)
    :commit => @commit([1], (_, edit values) => store_value(edit values, 0, 44))
    :close => @close()
  }
}

test "a database whose files are replaced while it's open saves nothing more" {
  create_two_tables()
  var database = open_to_run("db"), other = open_to_run("other")
  database.commit([1], (_, edit values) => store_value(edit values, 0, 42))
  other.create(Definition { name: "x", rows: 2000, page_rows: 4 }, 1)
  other.commit([0], (_, edit values) => store_value(edit values, 0, 43))

  // A copy writes over the files that are there, and a move takes their names.
  names: List<Text> = ["blocks", "catalog", "log", "log_length"]
  is_copied = each(false, true)
  replaced = if is_copied or each(false, true) { names } else { List.filled(1, each(names)) }
  for name in replaced {
    if not is_copied { io.rename("db/{name}", "./{name}") }
    io.open_to_write("db/{name}").write_at(0, io.read("other/{name}"))
  }

  before = replaced.map(name => io.read("db/{name}"))
  expect database.save(each(Save.all)) fails io.Error { reason: :changed, .. }
  expect replaced.map(name => io.read("db/{name}")) == before
}

test "a file may be a link to another place in the folder" {
  create_two_tables()
  name = each("catalog", "blocks", "log", "log_length")
  io.make_folders("db/moved")
  io.rename("db/{name}", "db/moved/{name}")
  file_details.make_symlink_below(io.Folder.open_to_edit("db"), name, "moved/{name}")

  var database = open_to_run("db")
  database.create(Definition { name: "c", rows: 1, page_rows: 1 }, 3)
  database.commit([1], (_, edit values) => store_value(edit values, 0, 42))
  database.close()

  io.rename("db/moved/{name}", "db/{name}")
  var again = open("db")
  expect again.get("a", 512) == 42 and again.get("c", 1) == 3
}

// Leaves the files as an earlier version would have, with the catalog from before `work`.
fn as_earlier_version(work: fn(edit Database) fails io.Error | Damaged) {
  create_two_tables()
  before = io.read("db/catalog")
  var database = open_to_run("db")
  database.create(Definition { name: "c", rows: 2000, page_rows: 4 }, 7)
  work(edit database)
  io.save("db/catalog", before)
  io.remove("db/uses_next_catalog")
}

test "an earlier version's unfinished create gives its space back" {
  as_earlier_version((edit _) => {})
  size = each(3 * 4096 + 9, 5 * 4096, 5 * 4096 + 9, 7 * 4096)
  Fs.files["db/blocks"].truncate(size)
  expect open("db").tables.size == 2
  expect open_to_run("db").tables.size == 2 and Fs.files["db/blocks"].size == 3 * 4096
}

test "an earlier version's newer tables are kept if one create couldn't have left them" {
  change = each("another table", "a row", "a row in the log alone")
  as_earlier_version((edit database) => {
    if change == "another table" {
      database.create(Definition { name: "d", rows: 1, page_rows: 4 }, 8)
      return
    }

    blocks = copy Fs.files["db/blocks"]
    database.commit([6], (_, edit values) => store_value(edit values, 1, 8))
    if change == "a row" {
      for name in ["log", "log_length"] { io.remove("db/{name}") }
    } else {
      Fs.files["db/blocks"] = blocks
    }
  })

  before = files_in("db")
  expect open_to_run("db") fails Damaged { file: "db/catalog" }
  expect files_in("db") == before
}
