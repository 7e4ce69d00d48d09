// The committed tables in a folder. A catalog lists them, and their rows are in a block store.
import bytes { Bytes }
import io
import ./block_store { BlockNumber, BlockStore, block_bytes }
import ./folders { FileName, Folder }
import ./sealed { Damaged }
import ./spans { Row, RowNumber }
import ./tables { Definition, Table, block_rows, load_value, store_value }

// Each table's blocks follow those of the one before it.
data Catalog { definitions: List<Definition> = [] }

Catalog is Bytes { is_saved = true }

data CachedBlock { number: BlockNumber, values: List<u8> }

pub type Database {
  lock: io.Lock,
  store: BlockStore,
  pub readonly tables: List<Table> = [],
  last_read: CachedBlock? = none,
}
  claim every at, each in @tables { each.id == at and each.end_block() <= @blocks_in_use() }
  claim every earlier in @tables {
    every later in @tables {
      if earlier.id < later.id { earlier.end_block() <= later.first_block }
    }
  }

fn save_catalog(edit folder: Folder, catalog: Catalog) {
  folder.save_with(:catalog, add => add(sealed.seal(bytes.encode(catalog), 0)))
  _ = folder.open(:catalog)
}

fn load_catalog(edit folder: Folder) -> Catalog {
  file = folder.open(:catalog)
  encoded = sealed.unseal(file.read_all(), 0) else fail Damaged { file: file.name }
  bytes.try_decode<Catalog>(encoded) else fail Damaged { file: file.name }
}

// Waits until no other run is using the folder.
pub fn open(path: Path) -> Database {
  folder = folders.open("{path}/")
  open_locked(folder.lock(), folder)
}

pub fn open_or_create(path: Path) -> Database {
  var folder = folders.open_or_create(path)
  lock = folder.lock()

  // The catalog is the first file to be made. If one of the others is there without it, the
  // catalog was lost or the files are somebody else's, and they mustn't be written over.
  if not FileName.all.any(file => folder.has(file)) { save_catalog(edit folder, Catalog {}) }

  database = open_locked(lock, folder)
  database.store.trim(database.blocks_in_use())
  database
}

fn open_locked(take lock: io.Lock, take folder: Folder) -> Database {
  catalog = load_catalog(edit folder)
  var database = Database { lock, store: block_store.open(folder) }
  for definition in catalog.definitions { database.tables.push(database.next_table(definition)) }
  database
}

pub fn Database.folder(self) -> read Folder { @store.folder }

pub fn Database.close(take self) { (take @store).close() }

pub fn Database.blocks_in_use(self) -> Size { @tables.last()?.end_block() else 0 }

fn Database.next_table(self, definition: Definition) -> Table {
  Table { id: u32(@tables.size), definition, first_block: @blocks_in_use() }
}

// So touching or writing one row never marks or changes another.
pub proof fn rows_never_share_a_place(
  database: Database,
  a: Table,
  in_a: Row,
  b: Table,
  in_b: Row,
) {
  require database.tables.has(a) and a.has(in_a) and database.tables.has(b) and b.has(in_b)

  claim if a.place(in_a.number) == b.place(in_b.number) { a == b and in_a == in_b }
}

pub fn Database.find(self, name: Str) -> Table? {
  @tables.first_where(found => found.definition.name == name)
}

// Makes a table with this value in every row.
pub fn Database.create(edit self, definition: Definition, value: Int) -> ignorable Table {
  require @find(definition.name) is none

  var values = [u8(0); block_bytes]
  for slot in 0..block_rows { store_value(edit values, slot, value) }

  created = @next_table(definition)
  @store.extend(created.first_block, created.blocks(), values)
  save_catalog(edit @store.folder, Catalog {
    definitions: @tables.map(each => each.definition) + [definition],
  })

  @tables.push(created)
  created
}

pub fn Database.value(edit self, of: Table, number: RowNumber) -> Int {
  place = of.place(number)
  if @last_read is some(cached) and cached.number == place.block {
    return load_value(cached.values, place.slot)
  }

  values = @store.read(place.block)
  value = load_value(values, place.slot)
  @last_read = CachedBlock { number: place.block, values }
  value
}

// Lets `change` edit the values in each of these blocks, and saves all of them or none.
pub fn Database.commit(
  edit self,
  blocks: [BlockNumber],
  change: fn(BlockNumber, edit [u8]) fails io.Error | Damaged,
) {
  @last_read = none
  @store.commit(blocks, change)
}
