// What the tests of several modules share. Most of it names the rows and locks of `numbers`.
import io
import ./locks { Access, Lock }
import ./spans { Mode, Page, Row }
import ./tables { Definition, Table }
import ./waits { Blocker, Wait }

// Its pages have four rows each, and it has four blocks.
pub const numbers = Table {
  id: 0,
  definition: Definition { name: "t", rows: 2000, page_rows: 4 },
  first_block: 0,
}

pub fn page(number: u32) -> Page {
  Page { table_id: 0, first: number * 4 - 3, last: number * 4 }
}

pub fn row(number: u32) -> Row { Row { page: page((number + 3) / 4), number } }

pub fn reads(owner: Int, number: u32) -> Access {
  Access { owner, row: row(number), mode: :reading }
}

pub fn writes(owner: Int, number: u32) -> Access {
  Access { owner, row: row(number), mode: :writing }
}

pub fn page_lock(owner: Int, number: u32, mode: Mode) -> Lock {
  Lock { owner, span: :page(page(number)), mode }
}

pub fn table_lock(owner: Int, mode: Mode) -> Lock { Lock { owner, span: :whole(0), mode } }

// A wait that's in real conflict with these transactions, or is for memory if there are none.
pub fn wait_behind(owner: Int, rivals: [Int]) -> Wait {
  blockers = rivals.map(rival => Blocker { lock: reads(rival, 1).row_lock(), blamed: none })
  Wait(writes(owner, 1), numbers, blockers)
}

// The names and contents of the files in a folder.
pub fn files_in(folder: Str) -> Map<Text, List<u8>> {
  Map.of(io.list_names("./{folder}"), name => (name, io.read("./{folder}/{name}")))
}
