// Reads a script. All of it is checked before any of it runs.
import system
import ./lock_table { Budget }
import ./spans { Mode, RowNumber, TableId }
import ./tables { Definition, RowCount }

pub type Action = scan | add(Int) | set(Int)

// A scan or an update of the rows first, first + stride and so on, up to last.
pub data Sweep {
  table_id: TableId,
  first: RowNumber,
  last: RowNumber,
  stride: RowCount,
  action: Action,
}

pub type Statement = sweep(Sweep) | commit | abort

pub type Command =
  | create(Definition, value: Int)
  | show_locks
  | set_budget(Budget)
  | session(name: Text, Statement)

pub data Line { number: Int, command: Command }

pub table Problem | message: Str {
  not_utf8        | "the line isn't UTF-8"
  bad_command     | "expected create, locks, or a session's name and a colon"
  bad_statement   | "expected scan, update, commit or abort"
  bad_create      | "expected create TABLE rows N page N value N"
  bad_budget      | "expected budget N, with N from 1 to 9223372036854775807"
  bad_scan        | "expected scan TABLE [FIRST..LAST] [by N]"
  bad_update      | "expected update TABLE [FIRST..LAST] [by N], and then add N or set N"
  bad_name        | "a name may only have ASCII letters, digits and underscores"
  bad_count       | "expected a number from 1 to 4294967295"
  bad_value       | "expected a whole number that fits in 64 bits"
  backward        | "the first row comes after the last"
  no_such_row     | "the table has no such row"
  no_such_table   | "there's no such table"
  table_exists    | "that table exists already"
}

pub data InvalidLine { number: Int, problem: Problem }

pub InvalidLine is Shown {
  fn text(self) -> LogLine { "line {@number}: {system.unquoted_line(@problem.message)}" }
}

data KnownTable { id: TableId, rows: RowCount }
type KnownTables = Map<Text, KnownTable>

pub fn Action.mode(self) -> Mode {
  if self is :scan { :reading } else { :writing }
}

// The row that comes once `done` rows have been visited.
pub fn Sweep.row_after(self, done: Int) -> RowNumber? {
  number = @first + done * @stride
  if number <= @last { u32(number) } else { none }
}

// `existing` is the database's tables, in the order of their ids.
pub fn parse(source: [u8], existing: [Definition]) -> List<Line> {
  var known = KnownTables(), lines = List<Line>()
  for definition in existing { define(edit known, definition) }

  for index, line in source.lines() {
    number = index + 1
    command = parse_line(line, edit known) catch problem { fail InvalidLine { number, problem } }
    if command is some(found) { lines.push(Line { number, command: found }) }
  }

  lines
}

fn define(edit known: KnownTables, definition: Definition) {
  id = u32(known.size)
  known[definition.name] = KnownTable { id, rows: definition.rows }
}

// Returns none if the line is blank or just a comment.
fn parse_line(line: [u8], edit known: KnownTables) -> Command? {
  (code, _comment) = line.cut('#')
  text = code.utf8() else fail Problem.not_utf8
  if text.cut(':') is (name, some(rest)) {
    return :session(parse_name(name.trim()), parse_statement(rest.words().list(), known))
  }

  match text.words().list() {
    [] => none
    ["locks"] => :show_locks
    ["budget", count] => :set_budget(parse_budget(count))
    ["budget", ..] => fail Problem.bad_budget
    ["create", name, "rows", rows, "page", page_rows, "value", value] => {
      definition = Definition {
        name: parse_name(name),
        rows: parse_count(rows),
        page_rows: parse_count(page_rows),
      }

      if known.has(name) { fail Problem.table_exists }
      define(edit known, definition)
      :create(definition, parse_value(value))
    }
    ["create", ..] => fail Problem.bad_create
    else => fail Problem.bad_command
  }
}

fn parse_statement(words: [Str], known: KnownTables) -> Statement {
  match words {
    ["commit"] => :commit
    ["abort"] => :abort
    ["scan", ..] => :sweep(parse_sweep(words[1..], :scan, known) else fail Problem.bad_scan)
    ["update", ..] => :sweep(parse_update(words[1..], known) else fail Problem.bad_update)
    else => fail Problem.bad_statement
  }
}

fn parse_update(words: [Str], known: KnownTables) -> Sweep? {
  action = match words.last_items(2) {
    ["add", amount] => Action.add(parse_value(amount))
    ["set", value] => Action.set(parse_value(value))
    else => return none
  }

  parse_sweep(words[..words.size - 2], action, known)
}

// Reads TABLE [FIRST..LAST] [by N], and returns none if the words aren't in that form.
fn parse_sweep(words: [Str], action: Action, known: KnownTables) -> Sweep? {
  swept = known.get(try words.first()) else fail Problem.no_such_table
  all_rows = Sweep { table_id: swept.id, first: 1, last: swept.rows, stride: 1, action }
  match words[1..] {
    [] => all_rows
    [range] => all_rows.limited_to(range)
    ["by", stride] => Sweep { ..all_rows, stride: parse_count(stride) }
    [range, "by", stride] => Sweep { ..all_rows.limited_to(range), stride: parse_count(stride) }
    else => none
  }
}

// `range` is FIRST..LAST, or one row's number.
fn Sweep.limited_to(self, range: Str) -> Sweep {
  (start, end) = range.cut_text("..")
  (first, last) = (parse_count(start), parse_count(end else start))
  if first > last { fail Problem.backward }
  if last > @last { fail Problem.no_such_row }
  Sweep { ..self, first, last }
}

fn parse_name(word: Str) -> Text {
  is_valid = not word.is_empty() and word.bytes.all(c => c.is_letter() or c.is_digit() or c == '_')
  if is_valid { word } else { fail Problem.bad_name }
}

fn parse_count(word: Str) -> RowCount {
  RowCount.of(word.to_u64() else fail Problem.bad_count) else fail Problem.bad_count
}

fn parse_budget(word: Str) -> Budget {
  Budget.of(word.to_u64() else fail Problem.bad_budget) else fail Problem.bad_budget
}

fn parse_value(word: Str) -> Int { word.to_int() else fail Problem.bad_value }
