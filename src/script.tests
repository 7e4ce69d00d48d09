const existing: List<Definition> = [Definition { name: "t", rows: 20, page_rows: 4 }]

fn sweep_in(line: Str) -> Sweep? {
  [Line { command: :session(_, :sweep(sweep)), .. }] = parse(line, existing) else return none
  sweep
}

fn problem_in(line: [u8]) -> Problem? {
  _ = parse(line, existing) catch invalid { return invalid.problem }
  none
}

test "lines keep their numbers, and a new table can be used further down" {
  source =
    "# setup\n\ncreate u rows 5 page 2 value -1\r\nann: scan u  # all of it\nlocks\nann:commit"
  sweep = Sweep { table_id: 1, first: 1, last: 5, stride: 1, action: :scan }
  expect parse(source, existing) == [
    Line { number: 3, command: :create(Definition { name: "u", rows: 5, page_rows: 2 }, -1) },
    Line { number: 4, command: :session("ann", :sweep(sweep)) },
    Line { number: 5, command: :show_locks },
    Line { number: 6, command: :session("ann", :commit) },
  ]
}

test "a budget line belongs to no session, though a session may have that name" {
  expect parse("budget 1\nbudget 9223372036854775807 # all\nbudget : commit", existing) == [
    Line { number: 1, command: :set_budget(1) },
    Line { number: 2, command: :set_budget(Int.max_value()) },
    Line { number: 3, command: :session("budget", :commit) },
  ]
}

test "a byte-order mark is refused, and CR alone doesn't end a line" {
  expect problem_in("\u{feff}# setup") == :bad_command
  expect parse("# setup\rlocks\r", existing) == []
}

test sweep_in {
  "a: scan t 7"                  => Sweep { table_id: 0, first: 7, last: 7, stride: 1, action: :scan }
  "a: scan t by 3"               => Sweep { table_id: 0, first: 1, last: 20, stride: 3, action: :scan }
  "a: update t set 0"            => Sweep { table_id: 0, first: 1, last: 20, stride: 1, action: :set(0) }
  "a: update t 2..9 by 2 add -4" => Sweep { table_id: 0, first: 2, last: 9, stride: 2, action: :add(-4) }
}

test problem_in {
  [0xff]                                    => :not_utf8
  "scan t"                                  => :bad_command
  "a: drop t"                               => :bad_statement
  "a: commit now"                           => :bad_statement
  "create u rows 5"                         => :bad_create
  "budget"                                  => :bad_budget
  "budget 5 locks"                          => :bad_budget
  "budget 0"                                => :bad_budget
  "budget -1"                               => :bad_budget
  "budget 1.5"                              => :bad_budget
  "budget 1,000"                            => :bad_budget
  "budget 9223372036854775808"              => :bad_budget
  "budget 18446744073709551616"             => :bad_budget
  "a: budget 5"                             => :bad_statement
  "a: scan"                                 => :bad_scan
  "a: scan t 1 2"                           => :bad_scan
  "a: update t 1"                           => :bad_update
  "a: update add 1"                         => :bad_update
  ": commit"                                => :bad_name
  "create ../u rows 1 page 1 value 0"       => :bad_name
  "create u rows 4294967296 page 1 value 0" => :bad_count
  "a: scan t 0..3"                          => :bad_count
  "a: scan t by 0"                          => :bad_count
  "a: update t add 9223372036854775808"     => :bad_value
  "a: scan t 3..2"                          => :backward
  "a: scan t 3..21"                         => :no_such_row
  "a: scan u"                               => :no_such_table
  "create t rows 1 page 1 value 0"          => :table_exists
}
