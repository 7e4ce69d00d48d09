// Prints what happens in a run, and counts the waits that each fold causes.
import io
import system { Stdout }
import ./lock_manager { LockManager, Trade }
import ./lock_table { LockTable }
import ./locks { Lock, TransactionId }
import ./script { Sweep }
import ./spans { Row, Span }
import ./tables { Table }
import ./waits { Blocker, Cause, FoldNumber, Wait }

// A retry names no more than this many of the transactions that it comes after.
const max_names = 3

pub type Reason =
  | asked
  | deadlock  // with no retry left
  | retry(after: List<TransactionId>)
  | no_memory
  | overflow(Row)
  | script_ended

// What a sweep has done so far. `sum` is of the values that it has left in its rows.
pub data Totals { rows: Int = 0, sum: i128 = 0 }

// A wait is printed again when its cause changes, but it's only counted once against each fold.
data OpenWait { cause: Cause? = none, blamed: Set<FoldNumber> = Set() }

pub type Transcript {
  budget: Int,
  largest_budget: Int,
  retry_limit: Int,
  tables: List<Table>,
  // The script line that events belong to, or none once the script has ended.
  pub line: Int? = none,
  names: Map<TransactionId, Text> = Map(),
  open_waits: Map<TransactionId, OpenWait> = Map(),
  commits: Int = 0,
  rollbacks: Int = 0,
  retries: Int = 0,
  gave_up: Int = 0,
  waits: Int = 0,
  needless_waits: Int = 0,
  waits_by_fold: Map<FoldNumber, Int> = Map(),
}

pub fn Transcript.new(budget: Int, retry_limit: Int, take tables: List<Table>) -> Transcript {
  Transcript { budget, largest_budget: budget, retry_limit, tables }
}

fn Transcript.print(self, event: Str) {
  label = if @line is some(number) { "{number}" } else { "end" }
  Console.print("{label.pad_start(4)}  {event}")
}

fn Transcript.span_text(self, span: Span) -> Text {
  match span {
    :row(row) => "{@tables[row.page.table_id].definition.name} row {row.number}"
    :page(page) => {
      of = @tables[page.table_id]
      "{of.definition.name} page {of.page_number(page)} (rows {page.first}..{page.last})"
    }
    :whole(table_id) => "table {@tables[table_id].definition.name}"
  }
}

fn Transcript.lock_text(self, lock: Lock) -> Text {
  "{@names[lock.owner]}'s {lock.mode.letter} lock on {@span_text(lock.span)}"
}

fn Transcript.usage_text(self, used: Int) -> Text { "[{used}/{@budget} locks]" }

// Whether all that has been printed has left the buffer, where a kill would lose it.
spec fn is_written_out() -> Bool {
  Console.print called and after Console.print(_) returned _ { Stdout.flush returned :done }
}

// Stops the run if it can't, so that nothing more is saved without being reported.
fn write_out() {
  if Stdout.flush() is :failed(reason) { fail io.Error { path: "standard output", reason } }
}

pub fn Transcript.created(edit self, take created: Table) {
  claim if succeeds { is_written_out() }

  defined = created.definition
  pages = Int(defined.rows).ceil_div(defined.page_rows)
  @print(
    "created {defined.name}: {Int(defined.rows).with_noun("row")} in {pages.with_noun("page")}"
  )
  write_out()
  @tables.push(created)
}

pub fn Transcript.budget_set(edit self, budget: Int, used: Int) {
  @budget = budget
  @largest_budget = max(@largest_budget, budget)
  @print("budget is now {budget} {@usage_text(used)}")
}

pub fn Transcript.budget_refused(self, asked: Int, used: Int) {
  @print("budget stays {@budget}: the locks in memory can't fit in {asked} {@usage_text(used)}")
}

// `retry` is 0 for a transaction's first try.
pub fn Transcript.began(edit self, id: TransactionId, name: Str, retry: Int) {
  @names[id] = name
  if retry > 0 {
    @retries += 1
    @print("{name} begins retry {retry} of {@retry_limit}")
  }
}

pub fn Transcript.swept(self, id: TransactionId, sweep: Sweep, totals: Totals, used: Int) {
  verb = if sweep.action is :scan { "scanned" } else { "updated" }
  rows = "{totals.rows.with_noun("row")} of {@tables[sweep.table_id].definition.name}"
  @print("{@names[id]} {verb} {rows}, sum {totals.sum} {@usage_text(used)}")
}

pub fn Transcript.traded(self, trade: Trade) {
  @print(match trade {
    :fold(number, lock, replaced, used) =>
      "FOLD #{number}: {replaced.with_noun("lock")} -> {@lock_text(lock)} {@usage_text(used)}"
    :split(number, lock, rows, pages, used) => {
      page_locks = if pages > 0 { " and {pages.with_noun("page lock")}" } else { "" }
      "SPLIT #{number}: {@lock_text(lock)} -> {rows.with_noun("row lock")}{page_locks} {@usage_text(used)}"
    }
  })
}

fn Transcript.blockers_text(self, blockers: [Blocker]) -> Text {
  blockers
    .sorted_by(blocker => blocker.lock.owner)
    .map(blocker => {
      origin = if blocker.blamed is some(number) { " from fold #{number}" } else { "" }
      @lock_text(blocker.lock) + origin
    })
    .join(" and ")
}

// Call this after each try that fails, with the locks that were in its way.
pub fn Transcript.waited(edit self, wait: Wait, blockers: [Blocker]) {
  id = wait.access.owner
  if not @open_waits.has(id) { @waits += 1 }
  edit open = @open_waits.get_or_insert(id, OpenWait {})
  cause = wait.cause
  if open.cause == cause { return }
  open.cause = cause

  if cause is :broad_locks(numbers) {
    if open.blamed.is_empty() { @needless_waits += 1 }
    for number in numbers {
      if open.blamed.add(number) { @waits_by_fold.increment(number) }
    }
  }

  verb = if wait.access.mode is :reading { "read" } else { "write" }
  goal = "to {verb} {@span_text(:row(wait.access.row))}"
  @print(match cause {
    :memory => "{@names[id]} waits {goal}: lock memory is full, and nothing can be folded"
    :conflict => "{@names[id]} waits {goal}: blocked by {@blockers_text(blockers)}"
    :broad_locks(_) => "{@names[id]} waits NEEDLESSLY {goal}: blocked by {@blockers_text(blockers)}"
  })
}

pub fn Transcript.resumed(edit self, id: TransactionId) {
  @open_waits.swap_remove(id)
  @print("{@names[id]} resumes")
}

pub fn Transcript.committed(edit self, id: TransactionId) {
  claim if succeeds { is_written_out() }

  @commits += 1
  @print("{@names[id]} committed")
  write_out()
  @names.swap_remove(id)
}

fn Transcript.names_text(self, ids: [TransactionId]) -> Text {
  if ids.size > max_names { "{ids.size} others" } else { ids.map(id => @names[id]).join(" and ") }
}

pub fn Transcript.rolled_back(edit self, id: TransactionId, reason: Reason) {
  why = match reason {
    :asked => "as asked"
    :deadlock => "to end a deadlock"
    :retry(after) => "to end a deadlock, and will retry after {@names_text(after)}"
    :no_memory => "because its own locks fill the budget"
    :overflow(row) => "because {@span_text(:row(row))} would overflow"
    :script_ended => "because the script ended"
  }

  if reason is not :retry(_) { @rollbacks += 1 }
  if reason is :deadlock { @gave_up += 1 }
  @print("{@names[id]} rolled back {why}")
  @names.swap_remove(id)
  @open_waits.swap_remove(id)
}

pub fn Transcript.skipped(self, name: Str) {
  @print("{name} skips this line of the rolled-back transaction")
}

pub fn Transcript.show_locks(self, locks: LockTable) {
  @print("in memory {@usage_text(locks.used())}")
  for lock in locks.list().sorted_by(held => (held.owner, held.span.position())) {
    Console.print("        {@lock_text(lock)}")
  }
}

pub fn Transcript.summarize(self, manager: LockManager) {
  Console.print("")
  Console.print("transactions: {@commits} committed, {@rollbacks} rolled back")
  if @retry_limit > 0 { Console.print("retries: {@retries}, and {@gave_up} gave up") }
  Console.print("locks: at most {manager.peak} of {@largest_budget}")
  Console.print("trades: {manager.folds.with_noun("fold")}, {manager.splits.with_noun("split")}")
  Console.print("waits: {@waits}, of which {@needless_waits} needless")
  for number in @waits_by_fold.keys().sorted() {
    Console.print("  fold #{number} caused {@waits_by_fold[number].with_noun("needless wait")}")
  }

  write_out()
}
