// Chooses whose locks to fold when memory is full. It only proposes, and the lock table decides.
import ./lock_table { LockTable }
import ./locks { Access, Lock, TransactionId }
import ./spans { Mode, Span }

// How many locks a transaction has inside some span.
data Tally { reads: Int = 0, writes: Int = 0 }

// The tallies of those who have any there. `writers` is how many have an exclusive one.
data Tallies { by_owner: Map<TransactionId, Tally> = Map(), writers: Int = 0 }

// A broad lock that would cover two or more. It's opposed if another's lock inside it conflicts.
pub data Candidate { broad: Lock, covered: Int, is_opposed: Bool }

// Counts the locks inside each page and table. Only the pages whose locks have changed are counted
// again, so choosing a fold doesn't read every lock.
pub type Census {
  // For each page, the locks on it and on its rows. For each table, just those on the whole of it.
  parts: Map<Span, Tallies> = Map(),
  // For each table, the sum of its parts.
  tables: Map<Span, Tallies> = Map(),
  // The unopposed candidates of each page that has any.
  page_savers: Map<Span, List<Candidate>> = Map(),
  // Those of the tables. They're kept from when a waiter needs them until any lock changes.
  table_savers: List<Candidate>? = none,
  changed: Set<Span> = Set(),
}

fn Tally.of(mode: Mode) -> Tally {
  if mode is :reading { Tally { reads: 1 } } else { Tally { writes: 1 } }
}

fn Tally.plus(self, other: Tally) -> Tally {
  Tally { reads: @reads + other.reads, writes: @writes + other.writes }
}

fn Tally.negated(self) -> Tally { Tally { reads: -@reads, writes: -@writes } }

fn Tallies.of(locks: [Lock]) -> Tallies {
  var tallies = Tallies {}
  for run in locks.chunks_by(lock => lock.owner) {
    writes = run.count(lock => lock.mode is :writing)
    tallies.add(run[0].owner, Tally { reads: run.size - writes, writes })
  }

  tallies
}

fn Tallies.add(edit self, owner: TransactionId, more: Tally) {
  before = @by_owner.get(owner) else Tally {}
  after = before.plus(more)
  @writers += after.writes.sign() - before.writes.sign()
  if after == Tally {} { @by_owner.swap_remove(owner) } else { @by_owner[owner] = after }
}

// The owner's candidates for the span that these tallies are of, if it had `more` locks there.
fn Tallies.candidates_of(self, span: Span, owner: TransactionId, more: Tally) -> List<Candidate> {
  own = @by_owner.get(owner) else Tally {}
  Tally { reads, writes } = own.plus(more)
  var found = List<Candidate>()
  if reads >= 2 {
    is_opposed = @writers > own.writes.sign()
    found.push(Candidate {
      broad: Lock { owner, span, mode: :reading },
      covered: reads,
      is_opposed,
    })
  }

  // An exclusive lock that covered no more than a shared one would only keep readers out.
  if writes >= 1 and reads + writes >= 2 {
    is_opposed = @by_owner.size > (own.reads + own.writes).sign()
    broad = Lock { owner, span, mode: :writing }
    found.push(Candidate { broad, covered: reads + writes, is_opposed })
  }

  found
}

fn Tallies.candidates(self, span: Span) -> List<Candidate> {
  var found = List<Candidate>()
  for owner, _ in @by_owner { found.append(@candidates_of(span, owner, Tally {})) }
  found
}

pub fn Census.new() -> Census { Census {} }

// Call this for each lock that's added or removed.
pub fn Census.note_change(edit self, span: Span) {
  part = if span is :row(row) { Span.page(row.page) } else { span }

  // A sweep stays on one page for many rows, and this is quicker than adding it again.
  if @changed.is_empty() or @changed.key_at(@changed.size - 1) != part { @changed.add(part) }
}

// Keeps the list of changes from growing while no fold is needed.
pub fn Census.tidy(edit self, locks: LockTable) {
  if @changed.size > locks.used() { @update(locks) }
}

fn Census.update(edit self, locks: LockTable) {
  if @changed.is_empty() { return }
  for part in replace(edit @changed, Set()) { @recount(part, locks) }
  @table_savers = none
}

fn Census.recount(edit self, part: Span, locks: LockTable) {
  tallies = Tallies.of(if part is :page(_) { locks.inside(part) } else { locks.held_on(part) })

  edit total = @tables.get_or_insert(:whole(part.table_id()), Tallies {})
  for owner, tally in tallies.by_owner { total.add(owner, tally) }
  if @parts.swap_remove(part) is some(before) {
    for owner, tally in before.by_owner { total.add(owner, tally.negated()) }
  }

  if total.by_owner.is_empty() { @tables.swap_remove(:whole(part.table_id())) }
  if part is :page(_) {
    savers = unopposed(tallies.candidates(part))
    if savers.is_empty() { @page_savers.swap_remove(part) } else { @page_savers[part] = savers }
  }

  if not tallies.by_owner.is_empty() { @parts[part] = tallies }
}

fn unopposed(candidates: [Candidate]) -> List<Candidate> {
  candidates.filter(candidate => not candidate.is_opposed)
}

fn Census.page_candidates(self) -> List<Candidate> {
  var found = List<Candidate>()
  for _, savers in @page_savers { found.extend(savers) }
  found
}

fn Census.table_candidates(self) -> List<Candidate> {
  var found = List<Candidate>()
  for span, tallies in @tables { found.append(tallies.candidates(span)) }
  found
}

// The request counts as a lock, since a fold that covers it saves the memory that it would take.
fn Census.own_candidates(self, span: Span, request: Access) -> List<Candidate> {
  more = Tally.of(request.mode)
  if span is :page(_) {
    return @parts.get(span)?.candidates_of(span, request.owner, more) else []
  }

  @tables.get(span)?.candidates_of(span, request.owner, more) else []
}

// Counts the request under the span, which has its row, and leaves out those that would block it.
fn Census.for_request(
  self,
  take held: List<Candidate>,
  span: Span,
  request: Access,
) -> List<Candidate> {
  held.retain(candidate => {
    not candidate.blocks(request)
      and (candidate.broad.owner != request.owner or candidate.broad.span != span)
  })

  held + @own_candidates(span, request)
}

fn Candidate.blocks(self, access: Access) -> Bool { @broad.conflicts_with(access.row_lock()) }

// If this is false, each of the request's `candidates` is opposed.
pub fn Census.may_help(edit self, locks: LockTable, request: Access) -> Bool {
  @update(locks)
  if @table_savers is none { @table_savers = unopposed(@table_candidates()) }
  table_savers = @table_savers else panic("they were just found")

  table_savers.any(saver => not saver.blocks(request))
    or @page_savers.any((_, savers) => savers.any(saver => not saver.blocks(request)))
    or request.row.spans()[1..].any(span => {
      @own_candidates(span, request).any(candidate => not candidate.is_opposed)
    })
}

// Returns the broad locks that would help `request` fit, best first.
pub fn Census.candidates(
  edit self,
  locks: LockTable,
  request: Access,
  waiting: [Access],
) -> List<Candidate> {
  @update(locks)
  [_, page, whole] = request.row.spans()
  pages = unopposed(@for_request(@page_candidates(), page, request))

  // The tables would all come after these pages, the first of which makes room.
  if not pages.is_empty() and not pages.any(candidate => candidate.blocks_any(waiting)) {
    return rank(pages, [])
  }

  // An opposed table keeps its place, since the folding stops there once the request fits.
  rank(pages + @for_request(@table_candidates(), whole, request), waiting)
}

// Returns the table locks, or else the page locks, that would save memory, best first.
pub fn Census.savers(
  edit self,
  locks: LockTable,
  of_tables: Bool,
  waiting: [Access],
) -> List<Candidate> {
  @update(locks)
  rank(if of_tables { unopposed(@table_candidates()) } else { @page_candidates() }, waiting)
}

fn Candidate.blocks_any(self, waiting: [Access]) -> Bool { waiting.any(access => @blocks(access)) }

// Returns the candidates in this order:
// 1. those that don't stand in the way of a transaction that's waiting,
// 2. then pages before tables,
// 3. then those that save the most memory,
// 4. then those of the oldest transaction, on the earliest rows.
fn rank(candidates: [Candidate], waiting: [Access]) -> List<Candidate> {
  var ranked = candidates.map(candidate => {
    Lock { owner, span, .. } = candidate.broad
    blocks_a_waiter = candidate.blocks_any(waiting)
    (candidate, (blocks_a_waiter, span is :whole(_), -candidate.covered, owner, span.position()))
  })

  ranked.sort_by(((_, order)) => order)
  ranked.map(((candidate, _)) => candidate)
}
