// Runs a script's sessions against a database, a line at a time.
//
// Each transaction holds its locks until it ends. When one has to wait, its session's later lines
// queue up behind it, and the script goes on with the other sessions. When one ends, its session is
// held back until the waiters have tried again, or it could take back what it has just freed.
//
// A deadlock's victim may be retried. Its lines go back on its session's queue, and run again under
// the same id, so that it keeps its age.
import ./database { Database }
import ./lock_manager { LockManager }
import ./lock_table { Budget }
import ./locks { Access, TransactionId }
import ./script { Action, Line, Statement, Sweep }
import ./sidelines { RetryLimit, Sidelines }
import ./tables { Place, Table }
import ./touches { TouchRecord }
import ./transcript { Reason, Totals, Transcript }
import ./waiters { Waiters }
import ./waits { Wait }

data Queued { line: Int, statement: Statement }

data Session {
  name: Text,
  transaction: TransactionId? = none,
  queue: Deque<Queued> = Deque(),
  // How far the sweep at the front of the queue has got.
  totals: Totals = Totals {},
  // After a forced rollback, the rest of that transaction's lines mustn't run as a new one.
  is_skipping: Bool = false,
  // The lines that the open transaction has finished. They're only kept while it has a retry left.
  finished: List<Queued> = [],
  // The deadlock's victim whose lines are at the front of the queue, until its retry begins.
  to_retry: TransactionId? = none,
  // How many retries the latest transaction has begun.
  retries: Int = 0,
}

// A session whose next line would begin a transaction, or a retry.
data HeldBack { line: Int, name: Text }

type Outcome = done | waiting

type Engine {
  database: Database,
  record: TouchRecord,
  manager: LockManager,
  transcript: Transcript,
  retry_limit: RetryLimit,
  sessions: Map<Text, Session> = Map(),
  // The session that each open transaction belongs to.
  open: Map<TransactionId, Text> = Map(),
  held_back: Heap<HeldBack> = Heap(),
  sidelines: Sidelines = Sidelines(),
  transactions_begun: Int = 0,
  rows_touched: Int = 0,
  // Each read and write that a sweep has done for a transaction that's still open.
  touched: ProofOnly<SpecSet<Access>> = proof_only(SpecSet()),
  // The transactions that have committed.
  saved: ProofOnly<SpecSet<TransactionId>> = proof_only(SpecSet()),
}
  // Every row that a transaction has touched stays protected, through each trade, until it ends.
  claim if @record.is_intact {
    every access: Access {
      if @touched.has(access) { @manager.locks.protects(access) }
    }
  }

  // That's because each touch is on record, and all that's on record is protected.
  claim if @record.is_intact {
    every access: Access {
      if @touched.has(access) { is_recorded(access, @database.tables, @record) }
    }
  }
  claim if @record.is_intact {
    every of in @database.tables {
      every touch: Access {
        if @record.has(of, touch) { @manager.locks.protects(touch) }
      }
    }
  }

  // A new table starts with nothing on record.
  claim if @record.is_intact {
    every owner: TransactionId, place: Place {
      if @record.mode(owner, place) is not none { place.block < @database.blocks_in_use() }
    }
  }

  // Only open transactions have anything on record, so nothing is left of a victim's earlier tries.
  claim if @record.is_intact {
    every owner: TransactionId, place: Place {
      if @record.mode(owner, place) is not none { @open.has(owner) }
    }
  }

  // A transaction is open, to be retried or saved, and never two of those. Its id isn't given out
  // again.
  claim every id: TransactionId {
    if @open.has(id) {
      id <= @transactions_begun and not @sidelines.has(id) and not @saved.has(id)
    }
  }
  claim every id: TransactionId {
    if @sidelines.has(id) { id <= @transactions_begun and not @saved.has(id) }
  }
  claim every id: TransactionId {
    if @saved.has(id) { id <= @transactions_begun }
  }

spec fn is_recorded(access: Access, tables: [Table], record: TouchRecord) -> Bool {
  tables.get(access.row.page.table_id) is some(of)
    and (record.has(of, access) or record.has(of, Access { ..access, mode: :writing }))
}

// Whether the waiters have been searched, and had no deadlock, since locks were last freed.
spec fn has_settled() -> Bool {
  after LockManager.release_all(_, _) returned _ { LockManager.deadlock_victim returned none }
}

// The same, since the budget was last set.
spec fn has_settled_on_budget() -> Bool {
  after LockManager.set_budget(_, _, _) returned _ { LockManager.deadlock_victim returned none }
}

pub fn run(folder: Path, source: [u8], budget: Budget, retry_limit: RetryLimit) {
  // Once a transaction has ended, no new one begins until the waiters have gone as far as they can.
  claim before Engine.begin(_, _) { has_settled() }

  // There's no way around the functions whose claims guard these.
  claim never uses Database.value except [Engine.touch]
  claim never uses TouchRecord.note_read except [Engine.touch]
  claim never uses TouchRecord.note_write except [Engine.touch]
  claim never uses Engine.touch except [Engine.sweep]
  claim never uses TouchRecord.commit except [Engine.commit]
  claim never uses Transcript.committed except [Engine.commit]
  claim never uses LockManager.release_all except [Engine.commit, Engine.roll_back]
  claim never uses TouchRecord.forget except [Engine.commit, Engine.roll_back]
  claim never uses Transcript.rolled_back except [Engine.roll_back]
  claim never uses Sidelines.note_end except [Engine.end]
  claim never uses Transcript.budget_set except [Engine.set_budget]
  claim never uses Waiters.put except [LockManager.acquire]
  claim never uses Wait.add_rival except [LockManager.catch_up]

  var lines = List<Line>()
  opened = database.open_or_create(folder, existing => lines = script.parse(source, existing))
  var engine = Engine(opened, budget, retry_limit)
  for line in lines { engine.run_line(line) }
  engine.roll_back_unfinished()
  engine.close()
}

fn Engine.new(take opened: Database, budget: Budget, retry_limit: RetryLimit) -> Engine {
  Engine {
    transcript: Transcript(budget, retry_limit, opened.tables),
    record: touches.open(opened.folder),
    database: opened,
    manager: LockManager(budget),
    retry_limit,
  }
}

fn Engine.close(take self) {
  @transcript.summarize(@manager)
  (take @record).close()
  (take @database).close()
}

fn Engine.run_line(edit self, line: Line) {
  claim before Engine.begin(_, _) { has_settled() }
  claim if succeeds { has_settled() }

  // After a `budget` line, the waiters come before any new transaction, and before the next line.
  claim before Engine.begin(_, _) { has_settled_on_budget() }
  claim if succeeds { has_settled_on_budget() }

  @transcript.line = line.number
  match line.command {
    // allow(slow-guard): saving the catalog goes through every table anyway.
    :create(definition, value) => @transcript.created(@database.create(definition, value))
    :show_locks => @transcript.show_locks(@manager.locks)
    :set_budget(budget) => {
      @set_budget(budget)
      @settle()
      @run_held_back()
    }
    :session(name, statement) => {
      edit session = @sessions.get_or_insert(name, Session { name })
      session.queue.push_back(Queued { line: line.number, statement })
      if session.queue.size == 1 {
        @take_turn(name)
        @run_held_back()
      }
    }
  }
}

fn Engine.set_budget(edit self, budget: Budget) {
  // A budget is only reported once the locks are held to it.
  claim before Transcript.budget_set(_, reported, _) {
    LockManager.set_budget(_, reported, _) returned true
  }

  if @manager.set_budget(budget, trade => @transcript.traded(trade)) {
    @transcript.budget_set(budget, @manager.locks.used())
  } else {
    @transcript.budget_refused(budget, @manager.locks.used())
  }
}

// Lets a session go on, in a new transaction if it needs one, and then the waiters.
fn Engine.take_turn(edit self, name: Str) {
  claim before Engine.begin(_, _) { has_settled() }
  claim if succeeds { has_settled() }

  if @sessions[name].is_between_transactions() { @begin(name) }
  @advance(name)
  @settle()
}

// Only call this once the waiters have settled.
fn Engine.run_held_back(edit self) {
  claim before Engine.begin(_, _) { has_settled() }
  claim if succeeds { has_settled() }

  while @held_back.pop(is_earlier) is some(next) { @take_turn(next.name) }
}

fn is_earlier(a: HeldBack, b: HeldBack) -> Bool { a.line < b.line }

// Lends a session out of the map, and keeps it afterward only if it has something under way.
fn Engine.with_session<E>(edit self, name: Str, work: fn(edit Engine, edit Session) fails E) {
  var session = @sessions.swap_remove(name) else panic("a session is kept while it's active")
  work(edit self, edit session)
  is_active = not session.is_between_transactions() or not session.queue.is_empty()
  if is_active { @sessions[name] = session }
}

// Runs the session's queued lines until one has to wait, or would begin a new transaction.
fn Engine.advance(edit self, name: Str) {
  @with_session(name, (edit engine, edit session) => {
    while session.queue.first() is some(next) {
      if session.is_between_transactions() {
        engine.held_back.push(HeldBack { line: next.line, name }, is_earlier)
        return
      }

      engine.transcript.line = next.line
      if engine.execute(edit session, next.statement) is :waiting { return }
      if session.transaction is not none and engine.has_retry_left(session) {
        session.finished.push(next)
      }

      session.drop_line()
    }
  })
}

fn Session.is_between_transactions(self) -> Bool { @transaction is none and not @is_skipping }

fn Engine.has_retry_left(self, session: Session) -> Bool { session.retries < @retry_limit }

// Goes back to the open transaction's first line.
fn Session.rewind(edit self) {
  while @finished.pop() is some(line) { @queue.push_front(line) }
  @totals = Totals {}
}

fn Session.drop_line(edit self) {
  _ = @queue.pop_front()
  @totals = Totals {}
}

fn Engine.execute(edit self, edit session: Session, statement: Statement) -> Outcome {
  if session.is_skipping {
    session.is_skipping = statement is :sweep(_)
    @transcript.skipped(session.name)
    return :done
  }

  id = session.transaction else panic("a session is held back between transactions")
  if not @open.has(id) { panic("a session's transaction is open") }
  match statement {
    :sweep(sweep) => return @sweep(edit session, id, sweep)
    :commit => @commit(edit session, id)
    :abort => @roll_back(edit session, id, :asked)
  }

  :done
}

fn Engine.begin(edit self, name: Str) {
  // Every try starts with nothing on record.
  claim if succeeds and @record.is_intact {
    @sessions.get(name)?.transaction is some(id)
      and every place: Place { @record.mode(id, place) is none }
  }

  edit session = @sessions[name]
  id = if session.to_retry.take() is some(retried) {
    @sidelines.remove(retried)
    session.retries += 1
    retried
  } else {
    session.retries = 0
    @transactions_begun += 1
    @transactions_begun
  }

  session.transaction = id
  @open[id] = name
  @transcript.line = session.queue[0].line
  @transcript.began(id, name, session.retries)
}

fn Engine.sweep(edit self, edit session: Session, id: TransactionId, sweep: Sweep) -> Outcome {
  proved require @open.has(id)

  of = copy @database.tables[sweep.table_id]
  var was_waiting = @manager.waiters.has(id)
  while sweep.row_after(session.totals.rows) is some(number) {
    access = Access { owner: id, row: of.row(number), mode: sweep.action.mode() }
    blocked = @manager.acquire(access, of, edit @record, trade => @transcript.traded(trade))
    if blocked is some(blockers) {
      @transcript.waited(@manager.wait_of(id), blockers)
      return :waiting
    }

    if was_waiting { @transcript.resumed(id) }
    was_waiting = false

    value = @touch(access, of, sweep.action) else {
      @roll_back(edit session, id, :overflow(access.row))
      return :done
    }

    @touched = proof_only(@touched.with_key(access))
    session.totals.rows += 1
    session.totals.sum += value
  }

  @transcript.swept(id, sweep, session.totals, @manager.locks.used())
  :done
}

// Reads or writes one row. Returns its value afterward, or none if that would overflow.
fn Engine.touch(edit self, access: Access, of: Table, action: Action) -> Int? {
  proved require @manager.locks.protects(access) and access.mode == action.mode()
  proved require @database.tables.has(of) and of.has(access.row) and @open.has(access.owner)

  claim if succeeds and result is not none and @record.is_intact {
    is_recorded(access, @database.tables, @record) and @manager.locks.protects(access)
  }

  claim identical(@database.tables, old @database.tables)

  @rows_touched += 1
  place = of.place(access.row.number)
  before = @record.note_read(access.owner, place) else @database.value(of, access.row.number)
  after = match action {
    :scan => return before
    :add(amount) => try before.checked_add(amount)
    :set(value) => value
  }

  @record.note_write(access.owner, place, after)
  after
}

fn Engine.commit(edit self, edit session: Session, id: TransactionId) {
  // However often it has been retried, a transaction is saved once at most.
  proved require @open.has(id) and not @saved.has(id)

  claim if succeeds { @saved.has(id) }

  // A commit is only reported once it has been saved, and its locks are held until then.
  claim before Transcript.committed(_, reported) { TouchRecord.commit(_, reported, _) returned _ }
  claim before LockManager.release_all(_, freed) { Transcript.committed(_, freed) returned _ }

  @record.commit(id, edit @database)
  @transcript.committed(id)
  @end(edit session, id)
  @saved = proof_only(@saved.with_key(id))
}

// A deadlock never costs a transaction that has a retry left, nor is it passed off as a want of
// memory while others hold some.
spec fn Engine.is_allowed(self, reason: Reason, session: Session, id: TransactionId) -> Bool {
  match reason {
    :deadlock => session.retries >= @retry_limit
    :retry(_) => session.retries < @retry_limit
    :no_memory => every holder in @manager.locks.owners { holder == id }
    :asked | :overflow(_) | :script_ended => true
  }
}

fn Engine.roll_back(edit self, edit session: Session, id: TransactionId, reason: Reason) {
  proved require @is_allowed(reason, session, id)

  claim before LockManager.release_all(_, freed) { Transcript.rolled_back(_, freed, _) returned _ }

  @transcript.rolled_back(id, reason)
  session.is_skipping = reason is not (:asked | :retry(_))
  @end(edit session, id)
}

fn Engine.end(edit self, edit session: Session, id: TransactionId) {
  // A victim only stops awaiting a transaction once that one has freed its locks.
  claim before Sidelines.note_end(_, ended) { LockManager.release_all(_, ended) returned _ }

  @manager.release_all(id)
  @record.forget(id)
  @touched = proof_only(@touched.filter(access => access.owner != id))
  @open.swap_remove(id)
  session.transaction = none
  session.finished.clear()
  for name in @sidelines.note_end(id) {
    @held_back.push(HeldBack { line: @sessions[name].queue[0].line, name }, is_earlier)
  }
}

// Runs the waiting sessions as far as they can go, and breaks any deadlocks among them.
fn Engine.settle(edit self) {
  // There's always a search, which covers the locks that were freed before this call too.
  claim if succeeds { has_settled() and LockManager.deadlock_victim returned none }

  loop {
    @manager.catch_up(edit @record)

    // After any change it starts again from the longest wait, so that one gets the first chance.
    if @manager.waiters.waits.keys().any(id => @try_again(id)) { continue }
    victim = @manager.deadlock_victim() else return
    @break_deadlock(victim)
  }
}

// Returns whether that changed anything. It does nothing if it's sure to be in vain.
fn Engine.try_again(edit self, id: TransactionId) -> Bool {
  if not @manager.should_try_again(id, edit @record) { return false }

  before = (@rows_touched, @manager.folds, @manager.splits)
  @advance(copy @open[id])
  before != (@rows_touched, @manager.folds, @manager.splits)
}

fn Engine.break_deadlock(edit self, victim: TransactionId) {
  awaited = @manager.awaited_by(victim)
  name = copy @open[victim]
  @with_session(name, (edit engine, edit session) => {
    engine.transcript.line = session.queue[0].line
    if awaited.is_empty() {
      engine.give_up(edit session, victim, :no_memory)
    } else if engine.has_retry_left(session) {
      engine.stand_aside(edit session, victim, awaited)
    } else {
      engine.give_up(edit session, victim, :deadlock)
    }
  })

  if @sessions[name].to_retry is none { @advance(name) }
}

fn Engine.give_up(edit self, edit session: Session, victim: TransactionId, reason: Reason) {
  proved require @is_allowed(reason, session, victim)

  @roll_back(edit session, victim, reason)
  session.drop_line()
}

// The session's queue isn't empty afterward, so its later lines only join it.
fn Engine.stand_aside(
  edit self,
  edit session: Session,
  victim: TransactionId,
  awaited: [TransactionId],
) {
  proved require @open.has(victim) and session.retries < @retry_limit
  proved require every id: TransactionId { awaited.has(id) == @manager.waits_for(victim, id) }

  claim every other in awaited { @sidelines.awaits(victim, other) }

  session.rewind()
  @roll_back(edit session, victim, :retry(awaited))
  session.to_retry = victim
  @sidelines.add(victim, session.name, awaited)
}

// Rolls back the oldest running transaction first, so that those who wait for it can still commit.
fn Engine.roll_back_unfinished(edit self) {
  claim before Engine.begin(_, _) { has_settled() }

  while not @open.is_empty() {
    id = @open.keys().filter(open => not @manager.waiters.has(open)).min()
      else panic("if every transaction waited, that would be a deadlock")
    @transcript.line = none
    @with_session(
      copy @open[id],
      (edit engine, edit session) => engine.roll_back(edit session, id, :script_ended),
    )
    @settle()
    @run_held_back()
  }
}
