// Holds locks, and finds them by span or owner. It knows nothing of the rules.
//
// A transaction's locks on nearby rows share a small map, and only those groups are indexed. So a
// row lock costs about the same to add or remove, however many others there are.
import ./lock_index { LockIndex }
import ./lock_table { Lock, TransactionId }
import ./spans { Mode, Page, Row, RowNumber, Span }

// Finding a row's locks asks each transaction that has a lock in its group.
const group_rows = 256

pub data Key { owner: TransactionId, span: Span }

pub type LockStore {
  groups: Map<Key, Map<RowNumber, Lock>> = Map(),
  index: LockIndex = LockIndex(),
  // Where the group that last changed was. Sweeps and folds go through a group's rows in turn.
  recent: Size = 0,
  pub readonly size: Int = 0,
  // The same locks as one plain map.
  pub readonly modes: ProofOnly<Map<Key, Mode>> = proof_only(Map()),
}

// A group of rows goes by its first. A page or a table is a group by itself.
fn group_of(span: Span) -> Span {
  if span is :row(row) { row_group(row.page, row.number / group_rows) } else { span }
}

fn row_group(page: Page, nth: RowNumber) -> Span {
  :row(Row { page, number: max(nth * group_rows, page.first) })
}

fn slot_of(span: Span) -> RowNumber {
  if span is :row(row) { row.number } else { 0 }
}

fn Key.group(self) -> Key { Key { owner: @owner, span: group_of(@span) } }

pub fn LockStore.new() -> LockStore { LockStore {} }

fn LockStore.position(self, group: Key) -> Size? {
  if @recent < @groups.size and @groups.key_at(@recent) == group { return @recent }
  Size.of(try @groups.position(group))
}

pub fn LockStore.get(self, key: Key) -> Mode? {
  @groups.value_at(try @position(key.group())).get(slot_of(key.span))?.mode
}

// Those who may have a lock on just this span.
pub fn LockStore.owners_near(self, span: Span) -> [TransactionId] {
  @index.owners_of(group_of(span))
}

fn LockStore.in_groups(self, keys: [Key]) -> List<Lock> {
  var found = List<Lock>()
  for key in keys {
    for _, lock in @groups[key] { found.push(lock) }
  }

  found
}

pub fn LockStore.list(self) -> List<Lock> { @in_groups(@groups.keys()) }

pub fn LockStore.held_by(self, owner: TransactionId) -> List<Lock> {
  @in_groups(@index.spans_of(owner).map(span => Key { owner, span }))
}

fn LockStore.groups_at(self, span: Span) -> List<Key> {
  @index.owners_of(span).map(owner => Key { owner, span })
}

// Every transaction's lock on just this page or table.
pub fn LockStore.held_on(self, broad: Span) -> List<Lock> { @in_groups(@groups_at(broad)) }

// Every transaction's locks on the span, or on a part of it.
pub fn LockStore.inside(self, broad: Span) -> List<Lock> {
  // It's quicker to look up a page's groups than to read them all.
  if broad is :page(page) and page.size() / group_rows < @groups.size {
    var keys = @groups_at(broad)
    for nth in page.first / group_rows..page.last / group_rows + 1 {
      keys.append(@groups_at(row_group(page, nth)))
    }

    return @in_groups(keys)
  }

  @in_groups(@groups.filter_map((key, _) => if broad.contains(key.span) { key } else { none }))
}

fn LockStore.add_group(edit self, key: Key) -> Size {
  @index.add(key.owner, key.span)
  @groups.position_or_insert(key, Map())
}

// A lock that's there already is only replaced by a stronger one.
pub fn LockStore.add(edit self, lock: Lock) {
  key = lock.key().group()
  @recent = @position(key) else @add_group(key)
  edit group = @groups.value_at(@recent)
  before = group.size
  edit held = group.get_or_insert(slot_of(lock.span), lock)
  if lock.mode is :writing { held.mode = :writing }
  @size += group.size - before
}

pub fn LockStore.remove(edit self, key: Key) {
  group_key = key.group()
  @recent = @position(group_key) else return
  edit group = @groups.value_at(@recent)
  if group.swap_remove(slot_of(key.span)) is none { return }

  @size -= 1
  if group.is_empty() {
    @groups.swap_remove(group_key)
    @index.remove(group_key.owner, group_key.span)
  }
}
