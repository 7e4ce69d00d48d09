// Short ways to name the rows of a table whose pages have four rows each.
import ./lock_table { Access }
import ./spans { Page, Row }

pub fn page(number: u32) -> Page {
  Page { table_id: 0, first: number * 4 - 3, last: number * 4 }
}

pub fn row(number: u32) -> Row { Row { page: page((number + 3) / 4), number } }

pub fn reads(owner: Int, number: u32) -> Access {
  Access { owner, row: row(number), mode: :reading }
}

pub fn writes(owner: Int, number: u32) -> Access {
  Access { owner, row: row(number), mode: :writing }
}
