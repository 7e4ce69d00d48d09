// Chooses whose locks to fold when memory is full. It only proposes, and the lock table decides.
import ./lock_table { LockTable }
import ./locks { Access, Change, Lock, TransactionId }
import ./spans { Mode, Span }

// How many locks a transaction has inside some span.
data Tally { reads: Int = 0, writes: Int = 0 }

// The tallies of those who have any there. `writers` is how many have an exclusive one.
data Tallies { by_owner: Map<TransactionId, Tally> = Map(), writers: Int = 0 }

// A fold that would put one broad lock in the place of two or more. It's opposed if another
// transaction's lock inside it conflicts, and the lock table would then refuse it.
pub data Fold { broad: Lock, covered: Int, is_opposed: Bool }

// Counts the locks inside each page and table. Only the pages whose locks have changed are counted
// again, so choosing a fold doesn't read every lock.
pub type Census {
  // Each lock is counted under one span: a row lock under its page, and any other under its own.
  counted_under: Map<Span, Tallies> = Map(),
  // For each table, the sum of what's counted under it and under its pages.
  table_totals: Map<Span, Tallies> = Map(),
  // The spans whose counts are out of date.
  changed: Set<Span> = Set(),
  // For each page that has any.
  unopposed_by_page: Map<Span, List<Fold>> = Map(),
  // These are kept from when a waiter needs them until any lock changes.
  unopposed_table_folds: List<Fold>? = none,
}

fn Tally.of(mode: Mode) -> Tally {
  if mode is :reading { Tally { reads: 1 } } else { Tally { writes: 1 } }
}

fn Tally.plus(self, other: Tally) -> Tally {
  Tally { reads: @reads + other.reads, writes: @writes + other.writes }
}

fn Tally.negated(self) -> Tally { Tally { reads: -@reads, writes: -@writes } }

fn Tallies.of(locks: [Lock]) -> Tallies {
  var tallies = Tallies {}
  for run in locks.chunks_by(lock => lock.owner) {
    writes = run.count(lock => lock.mode is :writing)
    tallies.add(run[0].owner, Tally { reads: run.size - writes, writes })
  }

  tallies
}

fn Tallies.add(edit self, owner: TransactionId, more: Tally) {
  before = @by_owner.get(owner) else Tally {}
  after = before.plus(more)
  @writers += after.writes.sign() - before.writes.sign()
  if after == Tally {} { @by_owner.swap_remove(owner) } else { @by_owner[owner] = after }
}

// One owner's folds of the span that these tallies are of, if it had `more` locks there.
fn Tallies.folds_for_owner(self, span: Span, owner: TransactionId, more: Tally) -> List<Fold> {
  own = @by_owner.get(owner) else Tally {}
  Tally { reads, writes } = own.plus(more)
  var found = List<Fold>()
  if reads >= 2 {
    is_opposed = @writers > own.writes.sign()
    found.push(Fold { broad: Lock { owner, span, mode: :reading }, covered: reads, is_opposed })
  }

  // An exclusive lock that covered no more than a shared one would only keep readers out.
  if writes >= 1 and reads + writes >= 2 {
    is_opposed = @by_owner.size > (own.reads + own.writes).sign()
    broad = Lock { owner, span, mode: :writing }
    found.push(Fold { broad, covered: reads + writes, is_opposed })
  }

  found
}

fn Tallies.folds_for_every_owner(self, span: Span) -> List<Fold> {
  var found = List<Fold>()
  for owner, _ in @by_owner { found.append(@folds_for_owner(span, owner, Tally {})) }
  found
}

fn Fold.blocks(self, access: Access) -> Bool { @broad.conflicts_with(access.row_lock()) }

fn Fold.blocks_any(self, waiting: [Access]) -> Bool { waiting.any(access => @blocks(access)) }

fn unopposed(folds: [Fold]) -> List<Fold> { folds.filter(fold => not fold.is_opposed) }

pub fn Census.new() -> Census { Census {} }

// Call this after each change to the locks.
pub inline fn Census.note(edit self, change: Change, locks: LockTable) {
  match change {
    :granted(lock) => @mark_changed(lock.span)
    :folded(broad, replaced) => {
      // All that a page lock replaces was counted under that page.
      if broad.span is :whole(_) {
        for lock in replaced { @mark_changed(lock.span) }
      }

      @mark_changed(broad.span)
    }
    :split(broad, pieces) => {
      @mark_changed(broad.span)
      for piece in pieces { @mark_changed(piece.span) }
    }
    :released(_, held) => {
      for lock in held { @mark_changed(lock.span) }

      // While no fold is needed, the list of changes would otherwise grow without end.
      if @changed.size > locks.used() { @recount_changed(locks) }
    }
  }
}

inline fn Census.mark_changed(edit self, span: Span) {
  under = if span is :row(row) { Span.page(row.page) } else { span }

  // A sweep stays on one page for many rows, and this is quicker than adding it again.
  if @changed.is_empty() or @changed.key_at(@changed.size - 1) != under { @changed.add(under) }
}

fn Census.recount_changed(edit self, locks: LockTable) {
  if @changed.is_empty() { return }
  for span in replace(edit @changed, Set()) { @recount_under(span, locks) }
  @unopposed_table_folds = none
}

fn Census.recount_under(edit self, span: Span, locks: LockTable) {
  tallies = Tallies.of(if span is :page(_) { locks.inside(span) } else { locks.held_on(span) })

  edit total = @table_totals.get_or_insert(:whole(span.table_id()), Tallies {})
  for owner, tally in tallies.by_owner { total.add(owner, tally) }
  if @counted_under.swap_remove(span) is some(before) {
    for owner, tally in before.by_owner { total.add(owner, tally.negated()) }
  }

  if total.by_owner.is_empty() { @table_totals.swap_remove(:whole(span.table_id())) }
  if span is :page(_) {
    folds = unopposed(tallies.folds_for_every_owner(span))
    if folds.is_empty() {
      @unopposed_by_page.swap_remove(span)
    } else {
      @unopposed_by_page[span] = folds
    }
  }

  if not tallies.by_owner.is_empty() { @counted_under[span] = tallies }
}

fn Census.unopposed_page_folds(self) -> List<Fold> {
  var found = List<Fold>()
  for _, folds in @unopposed_by_page { found.extend(folds) }
  found
}

fn Census.all_table_folds(self) -> List<Fold> {
  var found = List<Fold>()
  for span, tallies in @table_totals { found.append(tallies.folds_for_every_owner(span)) }
  found
}

// The requester's own folds of the page or table that has its row. The request counts as a lock,
// since a fold that covers it saves the memory that it would take.
fn Census.folds_for_requester(self, span: Span, request: Access) -> List<Fold> {
  more = Tally.of(request.mode)
  if span is :page(_) {
    return @counted_under.get(span)?.folds_for_owner(span, request.owner, more) else []
  }

  @table_totals.get(span)?.folds_for_owner(span, request.owner, more) else []
}

// Leaves out the folds that would block the request, and counts it in its owner's folds of `span`.
fn Census.adjust_for_request(
  self,
  take folds: List<Fold>,
  span: Span,
  request: Access,
) -> List<Fold> {
  folds.retain(fold => {
    not fold.blocks(request) and (fold.broad.owner != request.owner or fold.broad.span != span)
  })

  folds + @folds_for_requester(span, request)
}

// Whether any fold that `rank_for_request` would return is unopposed. It's quicker than that.
pub fn Census.may_help(edit self, locks: LockTable, request: Access) -> Bool {
  @recount_changed(locks)
  if @unopposed_table_folds is none { @unopposed_table_folds = unopposed(@all_table_folds()) }
  table_folds = @unopposed_table_folds else panic("they were just found")

  table_folds.any(fold => not fold.blocks(request))
    or @unopposed_by_page.any((_, folds) => folds.any(fold => not fold.blocks(request)))
    or request.row.spans()[1..].any(span => {
      @folds_for_requester(span, request).any(fold => not fold.is_opposed)
    })
}

// Returns the folds that would help `request` fit, best first.
pub fn Census.rank_for_request(
  edit self,
  locks: LockTable,
  request: Access,
  waiting: [Access],
) -> List<Fold> {
  @recount_changed(locks)
  [_, page, whole] = request.row.spans()
  pages = unopposed(@adjust_for_request(@unopposed_page_folds(), page, request))

  // The tables would all come after these pages, the first of which makes room.
  if not pages.is_empty() and not pages.any(fold => fold.blocks_any(waiting)) {
    return rank(pages, [])
  }

  // An opposed table keeps its place, since the folding stops there once the request fits.
  rank(pages + @adjust_for_request(@all_table_folds(), whole, request), waiting)
}

// Returns the unopposed folds of pages, best first, for when there's no request to make room for.
pub fn Census.rank_pages(edit self, locks: LockTable, waiting: [Access]) -> List<Fold> {
  @recount_changed(locks)
  rank(@unopposed_page_folds(), waiting)
}

// The same for the folds of tables.
pub fn Census.rank_tables(edit self, locks: LockTable, waiting: [Access]) -> List<Fold> {
  @recount_changed(locks)
  rank(unopposed(@all_table_folds()), waiting)
}

// Returns the folds in this order:
// 1. those that don't stand in the way of a transaction that's waiting,
// 2. then pages before tables,
// 3. then those that save the most memory,
// 4. then those of the oldest transaction, on the earliest rows.
fn rank(folds: [Fold], waiting: [Access]) -> List<Fold> {
  var ranked = folds.map(fold => {
    Lock { owner, span, .. } = fold.broad
    (fold, (fold.blocks_any(waiting), span is :whole(_), -fold.covered, owner, span.position()))
  })

  ranked.sort_by(((_, order)) => order)
  ranked.map(((fold, _)) => fold)
}
