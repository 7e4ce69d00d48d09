import system { FakeDisk }

with Fs, Disk, FileInfo, FileControl = FakeDisk.new()

fn Database.get(edit self, name: Str, number: RowNumber) -> Int {
  @value(@find(name) else panic("the test made this table"), number)
}

fn create_two_tables() {
  var database = open_or_create("db")
  database.create(Definition { name: "a", rows: 600, page_rows: 4 }, -5)
  database.create(Definition { name: "b", rows: 1, page_rows: 4 }, 9)
  database.close()
}

test "tables and commits are there when the database is opened again" {
  create_two_tables()
  var database = open_or_create("db")
  expect database.get("a", 512) == -5
  database.commit([1], (_, edit values) => store_value(edit values, 0, 42))
  expect database.get("a", 512) == 42
  database.close()

  var again = open("db")
  expect [again.get("a", 511), again.get("a", 512), again.get("a", 600)] == [-5, 42, -5]
  expect again.get("b", 1) == 9 and again.find("c") is none
}

test "a damaged catalog is reported" {
  create_two_tables()
  Fs.files["db/catalog"][3] ^= 1
  expect open("db") fails Damaged { file: "db/catalog" }
}

test "a folder that has lost its catalog isn't taken for a new one" {
  create_two_tables()
  io.remove("db/catalog")
  expect open_or_create("db") fails io.Error { reason: :missing, .. }
}

test "somebody else's file isn't written over" {
  name = each("blocks", "log", "log_length", "touched")
  io.make_folders("db")
  io.save("db/{name}", "theirs")
  expect open_or_create("db") fails io.Error { reason: :missing, .. }
  expect io.read_text("db/{name}") == "theirs"
}
