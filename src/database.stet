// The committed tables in a folder. A catalog lists them, and their rows are in a block store.
//
// A `create` saves the catalog that it's going to need as `next_catalog`, adds its blocks, and then
// renames that file. So there are only blocks after the last table's while `next_catalog` is there
// to account for them, or else the catalog is out of date. Earlier versions didn't keep to that, so
// the empty file `uses_next_catalog` says that it holds in this folder.
import bytes { Bytes }
import io
import ./block_store { BlockNumber, BlockStore, block_bytes }
import ./folders { FileName, Folder }
import ./sealed { Damaged }
import ./spans { Row, RowNumber }
import ./tables { Definition, Table, block_rows, load_value, store_value }

// Each table's blocks follow those of the one before it.
data Catalog { definitions: List<Definition> = [] }

Catalog is Bytes { is_saved = true }

data CachedBlock { number: BlockNumber, values: List<u8> }

// A folder that this run has locked and inspected, and hasn't changed yet. It has no catalog if
// there's no database in it.
type Inspected { lock: io.Lock, folder: Folder, catalog: Catalog? }

pub type Database {
  lock: io.Lock,
  pub readonly folder: Folder,
  store: BlockStore,
  pub readonly tables: List<Table> = [],
  last_read: CachedBlock? = none,
}
  claim every at, each in @tables { each.id == at and each.end_block() <= @blocks_in_use() }
  claim every earlier in @tables {
    every later in @tables {
      if earlier.id < later.id { earlier.end_block() <= later.first_block }
    }
  }

fn Catalog.encode(self) -> List<u8> { sealed.seal(bytes.encode(self), 0) }

fn read_catalog(file: io.File) -> Catalog? {
  bytes.try_decode<Catalog>(try sealed.unseal(file.read_all(), 0))
}

// Reads the catalog, and makes sure that the rest of the folder can be used with it. It changes no
// file.
fn inspect(edit folder: Folder) -> Catalog {
  catalog = read_catalog(folder.open_and_watch(:catalog)) else fail folder.damaged(:catalog)
  if catalog.is_out_of_date(folder) { fail folder.damaged(:catalog) }
  block_store.check_log(folder)
  catalog
}

// Whether the folder has rows after these tables' that aren't those of an unfinished `create`.
fn Catalog.is_out_of_date(self, folder: Folder) -> Bool {
  if @has_unfinished_create(folder) { return false }

  in_use = @definitions.sum(definition => definition.blocks())
  if folder.has(:uses_next_catalog) {
    block_store.has_block_after(folder, in_use, _ => true)
  } else {
    not could_be_old_style_create(folder, in_use)
  }
}

// Whether `next_catalog` is this catalog with one more table.
fn Catalog.has_unfinished_create(self, folder: Folder) -> Bool {
  folder.peek(:next_catalog) is some(file)
    and read_catalog(file) is some(next)
    and next.definitions is [.., _]
    and next.definitions[..next.definitions.size - 1] == @definitions
}

// Whether an earlier version's unfinished `create` could have left whatever blocks come after the
// first `in_use`. It saved no `next_catalog`, wrote one value to every row, and logged nothing.
fn could_be_old_style_create(folder: Folder, in_use: Size) -> Bool {
  if block_store.is_logged_after(folder, in_use) { return false }

  var first: [u8; block_bytes]? = none
  has_other_value = block_store.has_block_after(folder, in_use, values => {
    expected = first else filled_block(load_value(values, 0))
    first = expected
    values != expected
  })

  not has_other_value
}

fn filled_block(value: Int) -> [u8; block_bytes] {
  var values = [u8(0); block_bytes]
  for slot in 0..block_rows { store_value(edit values, slot, value) }
  values
}

// Waits until no other run is using the folder.
pub fn open(path: Path) -> Database {
  // With the slash, an error names it as a folder, as in `"db/": no such file or folder`.
  var folder = folders.open("{path}/")
  lock = folder.lock()
  catalog = inspect(edit folder)
  open_locked(lock, folder, catalog)
}

// Passes the tables that there are to `check`, and makes or changes nothing if that fails.
pub fn open_or_create<E>(
  path: Path,
  check: fn([Definition]) fails E | io.Error | Damaged,
) -> Database {
  // A missing folder can't be locked, and isn't made until the check has passed.
  var found = if io.exists(path) { Inspected(path) } else { none }
  loop {
    checked = found?.definitions() else []
    check(checked)
    inspected = found.take() else Inspected(path)
    if inspected.definitions() == checked { return inspected.open_to_run() }

    // Another run made tables before this one had the lock, so those have to be checked.
    found = inspected
  }
}

// Makes the folder if it's missing, and waits until no other run is using it.
fn Inspected.new(path: Path) -> Inspected {
  var folder = folders.open_or_create(path)
  lock = folder.lock()

  // The catalog is the first file to be made. If one of the others is there without it, the
  // catalog was lost or the files are somebody else's, and they mustn't be written over.
  has_files = FileName.all.any(file => file is not :uses_next_catalog and folder.has(file))
  catalog = if has_files { inspect(edit folder) } else { none }
  Inspected { lock, folder, catalog }
}

fn Inspected.definitions(self) -> List<Definition> { @catalog?.definitions else [] }

// Makes the database if there's none, and clears up after a run that was interrupted.
fn Inspected.open_to_run(take self) -> Database {
  catalog = @catalog.take() else save_empty_catalog(edit @folder)
  database = open_locked(take @lock, take @folder, catalog)
  database.drop_unfinished_table()
  database
}

fn save_empty_catalog(edit folder: Folder) -> Catalog {
  catalog = Catalog {}
  folder.save_with(:catalog, add => add(catalog.encode()))
  folder.watch(:catalog)
  catalog
}

fn open_locked(take lock: io.Lock, take folder: Folder, catalog: Catalog) -> Database {
  store = block_store.open(edit folder)
  var database = Database { lock, folder, store }
  for definition in catalog.definitions { database.tables.push(database.next_table(definition)) }
  database
}

// The blocks go first, since they'd make the catalog look out of date once the rest is done.
fn Database.drop_unfinished_table(self) {
  @store.trim(@blocks_in_use())
  if @folder.has(:next_catalog) { @folder.remove(:next_catalog) }
  if not @folder.has(:uses_next_catalog) { @folder.make_empty(:uses_next_catalog) }
}

pub fn Database.close(take self) { (take @store).close(edit @folder) }

pub fn Database.blocks_in_use(self) -> Size { @tables.last()?.end_block() else 0 }

fn Database.next_table(self, definition: Definition) -> Table {
  Table { id: u32(@tables.size), definition, first_block: @blocks_in_use() }
}

// So touching or writing one row never marks or changes another.
pub proof fn rows_never_share_a_place(
  database: Database,
  a: Table,
  in_a: Row,
  b: Table,
  in_b: Row,
) {
  require database.tables.has(a) and a.has(in_a) and database.tables.has(b) and b.has(in_b)

  claim if a.place(in_a.number) == b.place(in_b.number) { a == b and in_a == in_b }
}

pub fn Database.find(self, name: Str) -> Table? {
  @tables.first_where(found => found.definition.name == name)
}

// Makes a table with this value in every row.
pub fn Database.create(edit self, definition: Definition, value: Int) -> ignorable Table {
  require @find(definition.name) is none

  created = @next_table(definition)
  next = Catalog { definitions: @tables.map(each => each.definition) + [definition] }
  @folder.check_unchanged()
  @folder.stage(:catalog, next.encode(), at: :next_catalog)
  @store.extend(created.first_block, created.blocks(), filled_block(value))
  @folder.rename(:next_catalog, :catalog)

  @tables.push(created)
  created
}

pub fn Database.value(edit self, of: Table, number: RowNumber) -> Int {
  place = of.place(number)
  if @last_read is some(cached) and cached.number == place.block {
    return load_value(cached.values, place.slot)
  }

  values = @store.read(place.block)
  value = load_value(values, place.slot)
  @last_read = CachedBlock { number: place.block, values }
  value
}

// Lets `change` edit the values in each of these blocks, and saves all of them or none.
pub fn Database.commit(
  edit self,
  blocks: [BlockNumber],
  change: fn(BlockNumber, edit [u8]) fails io.Error | Damaged,
) {
  @last_read = none
  @store.commit(edit @folder, blocks, change)
}
