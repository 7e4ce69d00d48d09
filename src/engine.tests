// Runs random scripts, and checks their transcripts against a model that knows nothing of trades:
// it just remembers which rows each transaction has touched, and replays commits one at a time.
// It also follows each session through its lines, to see that nobody goes out of turn.
import random
import system { FakeDisk, FakeStdout, Stdout }

with Fs, Disk, FileInfo, FileControl = FakeDisk.new(), Stdout = FakeStdout.new()

const table_names: List<Text> = ["t", "u"]
const first_value = 7
const busy_rows = 14

// Scripts keep mostly to a few runs of `busy_rows` rows, so that their sessions meet. In a table of
// three blocks, the later runs lie across the ends of the 511-row blocks.
table Layout   | rows: Int | busy_starts: [Int] | page_sizes: [Int] | max_budget: Int {
  one_block    | 14        | [1]                | [2, 3, 4]         | 14
  three_blocks | 1029      | [1, 505, 1016]     | [2, 3, 4, 600]    | 20
}

// One line of a script.
data Visit { table_name: Text, rows: List<Int>, action: Action }

// The rows that have been written, by table and number. They're wide enough to show an overflow.
type Values = Map<(Text, Int), i128>

data Touch { session: Text, table_name: Text, row: Int, writes: Bool }

data ShownLock {
  session: Text,
  table_name: Text,
  first: Int,
  last: Int,
  writes: Bool,
  is_broad: Bool,
}

// The reason that the transcript last gave for a wait.
type Obstacle = conflict | broad_lock | memory

data Want { touch: Touch, obstacle: Obstacle }

data SessionLine { number: Int, session: Text, ends_transaction: Bool }

type Activity = between_transactions | running | waiting | skipping | standing_aside

type Model {
  budget: Int,
  retry_limit: Int,
  table_rows: Int,
  page_rows: Map<Text, Int>,
  visits: Map<Int, Visit>,
  // The N of each `budget` line that's still to be reported, by line number.
  budget_lines: Map<Int, Int>,
  // The sessions' lines that are still to be run or skipped, in the script's order.
  unreported: List<SessionLine>,
  lines_read: Int = 0,
  // What the latest `locks` line listed.
  listed: List<ShownLock> = [],
  activities: Map<Text, Activity> = Map(),
  // A session for each transaction so far, oldest first.
  ages: List<Text> = [],
  committed: Values = Map(),
  // For each open transaction, its finished visits and the sums that the transcript gave.
  finished: Map<Text, List<(Visit, Text)>> = Map(),
  touched: Set<Touch> = Set(),
  // The locks that open transactions have got from folds, by the fold's number.
  folded: Map<Int, ShownLock> = Map(),
  // Longest wait first.
  wanted: Map<Text, Want> = Map(),
  // The lines that each open transaction has finished in this try.
  tried: Map<Text, List<SessionLine>> = Map(),
  // How many retries each session's latest transaction has begun.
  retries: Map<Text, Int> = Map(),
  // For each victim whose retry hasn't begun, those that it stands aside for and that haven't
  // ended.
  aside: Map<Text, List<Text>> = Map(),
}

// Returns the first row, the last and the stride.
fn random_range(edit rng: random.Rng, layout: Layout) -> (Int, Int, Int) {
  start = layout.busy_starts[rng.below(layout.busy_starts.size)]
  first = start + rng.below(busy_rows)
  if layout is :three_blocks and rng.below(5) == 0 {
    return (first, layout.rows, [73, 504, 511][rng.below(3)])
  }

  (first, min(first + rng.below(3) * rng.below(7), start + busy_rows - 1), 1 + rng.below(3))
}

// Now and then the number is so large that an update overflows.
fn random_action(edit rng: random.Rng) -> Action {
  small = rng.between(-1000, 1000)
  huge = if small < 0 { Int.min_value() - small } else { Int.max_value() - small }
  match rng.below(20) {
    0..=9 => :scan
    10..=14 => :add(small)
    15 => :add(huge)
    16 => :set(huge)
    else => :set(small / 500)
  }
}

// Every other line is `locks`. Returns the script, and its visits by line number.
fn random_script(
  edit rng: random.Rng,
  layout: Layout,
  page_rows: Map<Text, Int>,
  sessions: Int,
  changes_budget: Bool,
) -> (Text, Map<Int, Visit>) {
  var lines = page_rows.map(
    (name, rows) => "create {name} rows {layout.rows} page {rows} value {first_value}"
  )
  var visits = Map<Int, Visit>()
  busiest = rng.below(2)
  for _ in 0..10 * sessions {
    session = "s{rng.below(sessions)}"
    if rng.below(3) == 0 {
      lines.push(if rng.below(5) == 0 { "{session}: abort" } else { "{session}: commit" })
    } else {
      table_name = table_names[if rng.below(5) == 0 { 1 - busiest } else { busiest }]
      (first, last, stride) = random_range(edit rng, layout)
      action = random_action(edit rng)
      range = "{table_name} {first}..{last} by {stride}"
      lines.push(match action {
        :scan => "{session}: scan {range}"
        :add(amount) => "{session}: update {range} add {amount}"
        :set(value) => "{session}: update {range} set {value}"
      })

      rows = List.filled_by((last - first) / stride + 1, at => first + at * stride)
      visits[lines.size] = Visit { table_name, rows, action }
    }

    lines.push("locks")
    if changes_budget and rng.below(4) == 0 {
      budget = if rng.below(10) == 0 { Int.max_value() } else { 1 + rng.below(layout.max_budget) }
      lines.extend(["budget {budget}", "locks"])
    }
  }

  (lines.join("\n"), visits)
}

fn session_lines(source: Str) -> List<SessionLine> {
  var found = List<SessionLine>()
  for index, line in source.lines() {
    (session, some(statement)) = line.cut_text(": ") else continue
    ends_transaction = statement == "commit" or statement == "abort"
    found.push(SessionLine { number: index + 1, session, ends_transaction })
  }

  found
}

fn budget_lines(source: Str) -> Map<Int, Int> {
  var found = Map<Int, Int>()
  for index, line in source.lines() {
    if line.strip_prefix("budget ") is some(budget) { found[index + 1] = number(budget) }
  }

  found
}

// Reads the two numbers from an event that ends with [USED/BUDGET locks].
fn parse_usage(words: [Str]) -> (Int, Int)? {
  [.., usage, "locks]"] = words else return none
  (used, budget) = usage[1..].cut('/')
  (number(used), number(budget else ""))
}

fn number(word: Str) -> Int {
  word.trim_chars(ascii_set("#():")).to_int() else panic("not a number: {word}")
}

fn parse_lock(words: [Str], table_rows: Int) -> ShownLock {
  (table_name, first, last) = match words[4..] {
    ["table", name, ..] => (name, 1, table_rows)
    [name, "row", row] => (name, number(row), number(row))
    [name, "page", _, "(rows", range, ..] => {
      (start, end) = range.cut_text("..")
      (name, number(start), number(end else ""))
    }
    else => panic("not a lock")
  }

  ShownLock {
    session: words[0].trim_suffix("'s"),
    table_name,
    first,
    last,
    writes: words[1] == "X",
    is_broad: words[5] != "row",
  }
}

fn parse_obstacle(words: [Str]) -> Obstacle {
  if words.has("NEEDLESSLY") {
    :broad_lock
  } else if words.has("memory") {
    :memory
  } else {
    :conflict
  }
}

fn ShownLock.spans(self, touch: Touch) -> Bool {
  @table_name == touch.table_name and @first <= touch.row <= @last
}

fn ShownLock.protects(self, touch: Touch) -> Bool {
  @session == touch.session and @spans(touch) and (@writes or not touch.writes)
}

fn ShownLock.blocks(self, touch: Touch) -> Bool {
  @session != touch.session and @spans(touch) and (@writes or touch.writes)
}

fn Model.check_locks(self, locks: [ShownLock]) {
  expect locks.size <= @budget
  for touch in @touched { expect locks.any(lock => lock.protects(touch)) }
  for a in locks {
    for b in locks {
      overlap = a.table_name == b.table_name and a.first <= b.last and b.first <= a.last
      expect not (a.session != b.session and overlap and (a.writes or b.writes))
    }
  }

  expect @stuck().is_empty()

  // Nobody is left waiting if the way is clear, or if a split would fit.
  free = @budget - locks.size
  for _, want in @wanted {
    blocking = locks.filter(lock => lock.blocks(want.touch))
    expect not blocking.is_empty() or free == 0
    has_row_lock =
      locks.any(lock => not lock.is_broad and lock.protects(Touch { ..want.touch, writes: false }))
    for lock in blocking.filter(lock => lock.is_broad) {
      expect @fewest_pieces(lock, want.touch, locks) + (if has_row_lock { 0 } else { 1 }) > free + 1
    }
  }
}

// How many locks could take the broad one's place: one for each row that needs it on the wanted
// row's page, and one for each other page that has such a row.
fn Model.fewest_pieces(self, broad: ShownLock, want: Touch, locks: [ShownLock]) -> Int {
  page_rows = @page_rows[want.table_name]
  pieces = @touched.filter_map(touch => {
    if locks.filter(lock => lock.protects(touch)) != [broad] { return none }
    page = (touch.row - 1) / page_rows
    (page, if page == (want.row - 1) / page_rows { touch.row } else { 0 })
  })

  Set.of(pieces).size
}

// The fewest locks that any folds could leave of those last listed.
fn Model.fewest_locks(self) -> Int {
  Set.of(@listed.map(lock => (lock.session, lock.table_name))).keys().sum(((session, name)) => {
    own = @listed.filter(lock => lock.table_name == name and lock.session == session)
    others = @listed.filter(lock => lock.table_name == name and lock.session != session)
    fewest_in_table(own, others, @page_rows[name], @table_rows)
  })
}

fn fewest_in_table(own: [ShownLock], others: [ShownLock], page_rows: Int, table_rows: Int) -> Int {
  if others.is_empty() { return 1 }

  // With a shared lock on the table, only the writes need more.
  var with_table_lock = 1, without = 0
  narrow = own.filter(lock => (lock.first, lock.last) != (1, table_rows))
  for page in Set.of(narrow.map(lock => (lock.first - 1) / page_rows)) {
    (first, last) = (page * page_rows + 1, (page + 1) * page_rows)
    writes = narrow.count(lock => first <= lock.first <= last and lock.writes)
    reads = narrow.count(lock => first <= lock.first <= last and not lock.writes)
    rivals = others.filter(lock => lock.first <= last and first <= lock.last)
    if rivals.is_empty() {
      with_table_lock += min(writes, 1)
      without += 1
    } else {
      with_table_lock += writes
      without += writes + if rivals.any(lock => lock.writes) { reads } else { min(reads, 1) }
    }
  }

  if others.any(lock => lock.writes) { return without }
  if narrow.size < own.size { with_table_lock } else { min(with_table_lock, without) }
}

// `words` is an event of the line `budget asked`, and `next` is the event after it.
fn Model.follow_budget_line(edit self, asked: Int, words: [Str], next: [Str]) {
  (used, _) = parse_usage(words) else panic("it shows the locks in memory")
  if words is [_, "FOLD", _, replaced, ..] {
    // Each fold saves memory, and is made for a budget that isn't met yet, but will be.
    expect number(replaced) >= 2 and used + number(replaced) - 1 > asked
    expect @fewest_locks() <= asked
    return
  }

  @budget_lines.swap_remove(number(words[0]))
  if @fewest_locks() > asked {
    expect words[1..4].join(" ") == "budget stays {@budget}:" and used == @listed.size
    return
  }

  expect words[1..5].join(" ") == "budget is now {asked}"
  @budget = asked

  // Free memory is taken at once by the longest wait for it, or by an even longer wait.
  waits = @wanted.entry_list()
  if used < asked and waits.find_where(wait => wait.value.obstacle is :memory) is some(at) {
    expect @unreported.first_where(line => line.number == number(next[0])) is some(line)
      and waits[..at + 1].any(wait => wait.key == line.session)
  }
}

// The sessions that have touched the row in a conflicting way.
fn Model.rivals(self, want: Touch) -> List<Text> {
  @touched.filter_map(touch => {
    conflicts = touch.session != want.session
      and (touch.table_name, touch.row) == (want.table_name, want.row)
      and (touch.writes or want.writes)
    if conflicts { touch.session } else { none }
  })
}

fn Model.has_conflict(self, want: Touch) -> Bool { not @rivals(want).is_empty() }

fn Model.other_holders(self, session: Str) -> List<Text> {
  Set.of(@touched.map(touch => touch.session)).keys().filter(holder => holder != session)
}

// The waiters that would be left if everybody who could go on did so, and ended. A waiter can go on
// once its rivals have ended. If it has none, the memory of any other holder may be enough.
fn Model.stuck(self) -> List<Text> {
  var left = @wanted.keys()
  while left.find_where(waiter => @could_go_on(waiter, left)) is some(at) { left.remove(at) }
  left
}

fn Model.could_go_on(self, waiter: Str, left: [Text]) -> Bool {
  rivals = @rivals(@wanted[waiter].touch)
  if rivals.is_empty() {
    @other_holders(waiter).any(holder => not left.has(holder))
  } else {
    rivals.all(rival => not left.has(rival))
  }
}

// The stuck sessions that this one waits for, directly or not, and itself.
fn Model.awaited_by(self, session: Str) -> Set<Text> {
  stuck = @stuck()
  var awaited = Set<Text>()
  awaited.add(session)
  for _ in stuck {
    for waiter in awaited.keys() {
      rivals = @rivals(@wanted[waiter].touch)
      next = if rivals.is_empty() { @other_holders(waiter) } else { rivals }
      awaited.extend(next.filter(other => stuck.has(other)))
    }
  }

  awaited
}

// Only the youngest member of a deadlock may be given up, and not somebody who waits behind one.
fn Model.check_victim(self, victim: Str) {
  expect @stuck().has(victim)
  members = @awaited_by(victim)
  expect members.all(member => @awaited_by(member).has(victim))
  expect @ages.last_where(session => members.has(session)) == victim
}

fn Model.age(self, session: Str) -> Int {
  @ages.find_last_where(other => other == session) else panic("it has begun")
}

// `after` is the end of the line that says so.
fn Model.stand_aside(edit self, victim: Str, after: Str) {
  expect @retries[victim] < @retry_limit
  rivals = Set.of(@rivals(@wanted[victim].touch)).keys()
  awaited = if rivals.is_empty() { @other_holders(victim) } else { rivals }
  names = awaited.sorted_by(other => @age(other))
  expect after == if names.size > 3 { "{names.size} others" } else { names.join(" and ") }

  // Each retry takes the end of an older transaction's try, so there can't be endlessly many.
  expect @age(names[0]) < @age(victim)

  @aside[victim] = names
  @activities[victim] = :standing_aside
  @unreported = (@unreported + (@tried.get(victim) else [])).sorted_by(line => line.number)
}

// `words` is the first event of a new transaction, or of a retry.
fn Model.begin(edit self, session: Str, words: [Str]) {
  @tried.swap_remove(session)
  if @aside.swap_remove(session) is some(awaited) {
    @retries.increment(session)
    expect awaited.is_empty()
    expect words[2..].join(" ") == "begins retry {@retries[session]} of {@retry_limit}"
  } else {
    @retries[session] = 0
    @ages.push(session)
  }
}

fn Visit.touch(self, session: Str, row: Int) -> Touch {
  Touch { session, table_name: @table_name, row, writes: @action is not :scan }
}

fn Model.touch_rows_before(edit self, session: Str, visit: Visit, end: Int) {
  for row in visit.rows.filter(row => row < end) {
    expect not @has_conflict(visit.touch(session, row))
    @touched.add(visit.touch(session, row))
  }
}

fn Visit.value_after(self, values: Values, row: Int) -> i128 {
  before = values.get((@table_name, row)) else first_value
  match @action {
    :scan => before
    :add(amount) => before + amount
    :set(value) => value
  }
}

fn Visit.first_overflow(self, values: Values) -> Int? {
  @rows.first_where(row => Int.of(@value_after(values, row)) is none)
}

// Runs the transaction's finished visits on what's committed, as if it were alone, and checks the
// sums that the transcript gave.
fn Model.replay(self, session: Str) -> Values {
  var values = copy @committed
  for (visit, reported_sum) in @finished.get(session) else [] {
    expect visit.first_overflow(values) is none
    var sum: i128 = 0
    for row in visit.rows {
      value = visit.value_after(values, row)
      values[(visit.table_name, row)] = value
      sum += value
    }

    expect "{sum}" == reported_sum
  }

  values
}

fn Model.end(edit self, session: Str) {
  @touched.retain(touch => touch.session != session)
  @finished.swap_remove(session)
  @folded.retain((_, lock) => lock.session != session)
  @stop_waiting(session)
  for victim, edit awaited in @aside {
    if awaited == [session] { @activities[victim] = :between_transactions }
    awaited.retain(other => other != session)
  }
}

fn Model.stop_waiting(edit self, session: Str) { @wanted.retain((waiter, _) => waiter != session) }

// Had this waiter been offered all that's been freed, it would still be waiting, and for this
// reason.
fn Model.check_still_waiting(self, want: Want) {
  expect (want.obstacle is :conflict) == @has_conflict(want.touch)

  // With room for a lock for each touch, every split fits, and so does the waiter's own lock.
  expect want.obstacle is :conflict or @touched.size >= @budget
}

// `words` is the first event of a new transaction.
fn Model.check_waiters_went_first(self, words: [Str]) {
  expect @stuck().is_empty()
  for _, want in @wanted {
    @check_still_waiting(want)

    // Memory can't be both too full for the waiter and free for the newcomer.
    if want.obstacle is :memory { expect words is not [_, _, "scanned" | "updated", ..] }

    // If every open transaction is waiting, a deadlock has been left unbroken.
    expect @activities.any((_, activity) => activity is :running)
  }
}

fn Model.activity(self, session: Str) -> Activity {
  @activities.get(session) else :between_transactions
}

// The lines that have been read, and that nothing keeps from running but their turn.
fn Model.runnable(self) -> List<SessionLine> {
  @unreported.filter(line => {
    line.number <= @lines_read and @activity(line.session) is not (:waiting | :standing_aside)
  })
}

// Checks that it's the session's turn for this event of this line.
fn Model.check_turn(self, line: SessionLine, words: [Str]) {
  expect @unreported.first_where(other => other.session == line.session)?.number == line.number
  activity = @activity(line.session)
  expect (words[2] == "skips") == (activity is :skipping)
  expect (words[2] == "begins") == @aside.has(line.session)

  // A transaction, or the skipping of its lines, goes as far as it can before anything else does.
  others = @runnable().filter(other => other.session != line.session)
  expect others.all(other => @activity(other.session) is :between_transactions)

  if activity is :between_transactions {
    @check_waiters_went_first(words)
    expect others.all(other => other.number > line.number)
  }

  if words[2] == "resumes" {
    for waiter, want in @wanted {
      if waiter == line.session { break }
      @check_still_waiting(want)
    }
  }
}

fn Model.finish_line(edit self, line: SessionLine, activity: Activity) {
  @unreported.retain(other => other.number != line.number)
  @tried.get_or_insert(line.session, []).push(line)
  @activities[line.session] = if line.ends_transaction { :between_transactions } else { activity }
}

fn Model.follow_turns(edit self, words: [Str]) {
  if words is ["end", session, ..] {
    expect @runnable().is_empty() and @stuck().is_empty()
    running =
      @activities.filter_map((name, activity) => if activity is :running { name } else { none })
    expect running.min_by(name => @age(name)) == session
    @activities[session] = :skipping
    return
  }

  line_number = words.first()?.to_int() else return
  @lines_read = max(@lines_read, line_number)
  if words[1] == "created" or words[1] == "in" or @budget_lines.has(line_number) {
    expect @runnable().is_empty()
    return
  }

  line = copy @unreported.first_where(other => other.number == line_number)
    else panic("line {line_number} was reported twice")
  @check_turn(line, words)
  if @activity(line.session) is :between_transactions { @begin(line.session, words) }
  match words[2] {
    "scanned" | "updated" | "committed" => @finish_line(line, :running)
    "rolled" if words.has("retry") => {}
    "rolled" | "skips" => @finish_line(line, :skipping)
    "waits" => @activities[line.session] = :waiting
    "resumes" => @activities[line.session] = :running
    else => if @activity(line.session) is :between_transactions {
      @activities[line.session] = :running
    }
  }
}

// A broad lock is what the fold that's blamed for it made, or a page of that.
fn Model.check_origin(self, lock: ShownLock, fold: Int) {
  expect @folded.get(fold) is some(origin)
    and (origin.session, origin.table_name) == (lock.session, lock.table_name)
    and (origin == lock or (origin.first, origin.last) == (1, @table_rows))
}

fn Model.follow(edit self, words: [Str]) {
  match words {
    [_, "FOLD", fold, ..] => @folded[number(fold)] = parse_lock(words[6..], @table_rows)
    [_, "SPLIT", fold, ..] => @check_origin(parse_lock(words[3..], @table_rows), number(fold))
    [line, session, "scanned" | "updated", count, _, "of", _, "sum", sum, ..] => {
      visit = copy @visits[number(line)]
      expect number(count) == visit.rows.size
      @touch_rows_before(session, visit, @table_rows + 1)
      @finished.get_or_insert(session, []).push((visit, sum))
    }
    [line, session, "waits", ..] => {
      visit = copy @visits[number(line)]
      row = number(words[(words.find("row") else panic("a wait names its row")) + 1])
      @touch_rows_before(session, visit, row)
      want = Want { touch: visit.touch(session, row), obstacle: parse_obstacle(words) }
      expect (want.obstacle is :conflict) == @has_conflict(want.touch)
      @wanted[session] = want
      for blocker in words.split_where(word => word == "by" or word == "and") {
        [.., "from", "fold", fold] = blocker else continue
        @check_origin(parse_lock(blocker, @table_rows), number(fold))
      }
    }
    [_, session, "resumes"] => @stop_waiting(session)
    [_, session, "committed"] => {
      @committed = @replay(session)
      @end(session)
    }
    [line, session, "rolled", ..] => {
      // A transaction that's rolled back mustn't have seen anything uncommitted either.
      values = @replay(session)
      match words {
        [.., "row", row, "would", "overflow"] => {
          expect @visits[number(line)].first_overflow(values) == number(row)
        }
        [_, _, _, _, "to", "end", "a", "deadlock,", "and", "will", "retry", "after", ..] => {
          @check_victim(session)
          @stand_aside(session, words[12..].join(" "))
        }
        [.., "deadlock" | "budget"] => {
          @check_victim(session)
          if words.last() == "deadlock" { expect @retries[session] == @retry_limit }
          expect (words.last() == "budget") == @other_holders(session).is_empty()
        }
        else => expect words is [.., "as", "asked"] | ["end", ..]
      }

      @end(session)
    }
    else => {}
  }
}

// Counts the transcript's events again, for its last lines.
fn check_summary(transcript: [Text], first_budget: Int, retry_limit: Int, budgets: Map<Int, Int>) {
  var waits = 0, needless = 0, peak = 0, largest = first_budget, by_fold = Map<Int, Int>()
  var open_waits = Map<Text, Set<Int>>()  // The folds that each wait has been blamed on so far.
  end = transcript.find("") else panic("a blank line comes before the summary")
  events = transcript[..end].map(line => line.words().list())
  for words in events {
    if parse_usage(words) is some((used, budget)) {
      // A scan or an update only causes a fold when memory is full.
      was_full = words[1] == "FOLD" and not budgets.has(number(words[0]))
      peak = max(peak, if was_full { budget } else { used })
      largest = max(largest, budget)
    }

    if words is [_, session, "resumes" | "rolled", ..] { open_waits.swap_remove(session) }
    [_, session, "waits", ..] = words else continue
    if not open_waits.has(session) { waits += 1 }
    edit blamed = open_waits.get_or_insert(session, Set())
    if not words.has("NEEDLESSLY") { continue }
    if blamed.is_empty() { needless += 1 }
    for word in words.filter(word => word.starts_with("#")) {
      if blamed.add(number(word)) { by_fold.increment(number(word)) }
    }
  }

  [commits, retries, folds, splits] = ["committed", "begins", "FOLD", "SPLIT"].map(
    word => events.count(words => words.has(word))
  ) else panic("there are four words")
  rollbacks = events.count(words => words.has("rolled") and not words.has("retry"))
  expect transcript[end + 1] == "transactions: {commits} committed, {rollbacks} rolled back"
  if retry_limit > 0 {
    gave_up = events.count(words => words.last() == "deadlock")
    expect transcript[end + 2] == "retries: {retries}, and {gave_up} gave up"
  }

  rest = transcript[end + if retry_limit > 0 { 3 } else { 2 }..]
  expect rest[0].words().list() is ["locks:", "at", "most", most, "of", limit]
    and number(limit) == largest
    and peak <= number(most) <= largest
  expect rest[1] == "trades: {folds.with_noun("fold")}, {splits.with_noun("split")}"
  expect rest[2] == "waits: {waits}, of which {needless} needless"
  expect rest[3..] == by_fold.keys()
    .sorted()
    .map(fold => "  fold #{fold} caused {by_fold[fold].with_noun("needless wait")}")
}

// Returns the transcript.
fn check_random_script(
  seed: u64,
  layout: Layout,
  retry_limit: RetryLimit = 0,
  sessions: Int = 4,
  changes_budget: Bool = false,
) -> Text {
  var rng = random.new(seed)
  page_rows =
    Map.of(table_names, name => (name, layout.page_sizes[rng.below(layout.page_sizes.size)]))
  (source, visits) = random_script(edit rng, layout, page_rows, sessions, changes_budget)
  first_budget = 1 + rng.below(layout.max_budget)
  var model = Model {
    budget: first_budget,
    retry_limit,
    table_rows: layout.rows,
    page_rows,
    visits,
    budget_lines: budget_lines(source),
    unreported: session_lines(source),
  }

  start = Console.print.calls.size
  run("db{seed}", source, first_budget, retry_limit)

  transcript = Console.print.calls[start..].map(call => call.args.t)
  lines = transcript.map(line => line.words().list())
  for at, words in lines {
    model.follow_turns(words)
    model.follow(words)
    if words.first()?.to_int() is some(line) and model.budget_lines.get(line) is some(asked) {
      model.follow_budget_line(asked, words, lines[at + 1])
    }

    if parse_usage(words) is some((used, budget)) { expect used <= budget == model.budget }
    if words is [_, "in", "memory", usage, _] {
      count = number(usage[1..].cut('/').0)
      model.listed = lines[at + 1..at + 1 + count].map(shown => parse_lock(shown, layout.rows))
      model.check_locks(model.listed)
    }
  }

  expect model.touched.is_empty() and model.wanted.is_empty() and model.unreported.is_empty()
  expect model.aside.is_empty() and model.budget_lines.is_empty()
  for line_number in 1..=source.lines().size {
    expect lines.any(words => words.first() == "{line_number}"[..])
  }

  check_summary(transcript, first_budget, retry_limit, budget_lines(source))

  var saved = database.open("db{seed}")
  for stored in copy saved.tables {
    for row in 1..=layout.rows {
      expect i128(saved.value(stored, u32(row)))
        == (model.committed.get((stored.definition.name, row)) else first_value)
    }
  }

  transcript.join("\n")
}

test "a random script keeps every rule" (seed: u64) {
  set_time_limit(120s)
  _ = check_random_script(seed, :one_block)
}

test "a random script keeps every rule across blocks" (seed: u64) {
  set_time_limit(120s)
  _ = check_random_script(seed, :three_blocks)
}

test "random scripts reach every kind of trade and wait" {
  set_time_limit(120s)
  layout = each(Layout.all)
  transcripts = List.filled_by(60, seed => check_random_script(u64(seed), layout)).join("\n")
  for phrase in [
    "lock on table", "SPLIT", "page lock", "NEEDLESSLY", "memory is full", "deadlock", "overflow",
  ] {
    expect transcripts.contains(phrase)
  }
}

test "a random script keeps every rule with retries" (seed: u64, layout: Layout) {
  set_time_limit(120s)
  _ = check_random_script(seed, layout, [1, 2, Int.max_value()][Int(seed % 3)], sessions: 7)
}

test "random scripts reach every kind of retry" {
  set_time_limit(120s)
  (retry_limit, phrase) = each((1, "to end a deadlock\n"), (2, "begins retry 2"), (9, " others"))
  transcripts =
    List.filled_by(15, seed => check_random_script(u64(seed), :one_block, retry_limit, sessions: 7))
  expect transcripts.any(transcript => transcript.contains(phrase))
}

test "a random script keeps every rule as its budget changes" (seed: u64, layout: Layout) {
  set_time_limit(120s)
  retry_limit = [0, 1, Int.max_value()][Int(seed % 3)]
  _ = check_random_script(seed, layout, retry_limit, sessions: 5, changes_budget: true)
}

test "random scripts reach every outcome of a budget line" {
  set_time_limit(120s)
  transcripts = List
    .filled_by(20, seed => check_random_script(u64(seed), :one_block, changes_budget: true))
    .join("\n")
  events = transcripts.lines()
  pairs = List.filled_by(events.size - 1, at => (events[at], events[at + 1]))
  for (event, next) in [
    ("FOLD", "budget is now"),
    ("budget is now", "SPLIT"),
    ("budget is now", "resumes"),
    ("budget stays", "in memory"),
  ] {
    expect pairs.any(((first, second)) => first.contains(event) and second.contains(next))
  }
}

test "an ended transaction's touches take no more disk space" {
  var engine = Engine(database.open_or_create("db", _ => {}), 9, 0)
  source = "create t rows 1 page 1 value 0\n" + "a: update t add 1\na: commit\n".repeat(9)
  for line in script.parse(source, []) { engine.run_line(line) }
  expect Fs.files["db/touched"].size < 2 * 4096
}
