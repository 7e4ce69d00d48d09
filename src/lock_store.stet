// Holds locks, and finds them by span or owner. It knows nothing of the rules.
//
// A transaction's locks on nearby rows share a small map, and only those groups are indexed. So a
// row lock costs about the same to add or remove, however many others there are.
import ./lock_index { LockIndex }
import ./lock_table { Lock, TransactionId }
import ./spans { Mode, Page, Row, RowNumber, Span }

// Finding a row's locks asks each transaction that has a lock in its group.
const group_rows = 256

pub data Key { owner: TransactionId, span: Span }

pub type LockStore {
  groups: Map<Key, Map<RowNumber, Lock>> = Map(),
  index: LockIndex = LockIndex(),
  // Where the group that last changed was. Sweeps and folds go through a group's rows in turn.
  recent: Size = 0,
  pub readonly size: Int = 0,
  // The same locks as one plain map.
  pub readonly modes: ProofOnly<SpecMap<Key, Mode>> = proof_only(SpecMap()),
}
  claim @size == @modes.size()
  claim every key: Key {
    @modes.get(key) == @groups.get(key.group())?.get(slot_of(key.span))?.mode
  }
  claim every key: Key, slot: RowNumber {
    if @groups.get(key)?.get(slot) is some(lock) {
      lock.key().group() == key and slot_of(lock.span) == slot
    }
  }
  claim every key: Key { @index.has(key.owner, key.span) == @groups.has(key) }

pub spec fn LockStore.holds(self, lock: Lock) -> Bool { @modes.get(lock.key()) == lock.mode }

// A group of rows goes by its first. A page or a table is a group by itself.
fn group_of(span: Span) -> Span {
  if span is :row(row) { row_group(row.page, row.number / group_rows) } else { span }
}

fn row_group(page: Page, nth: RowNumber) -> Span {
  require Int(nth) * group_rows <= page.last and page.first <= page.last

  :row(Row { page, number: max(nth * group_rows, page.first) })
}

fn slot_of(span: Span) -> RowNumber {
  if span is :row(row) { row.number } else { 0 }
}

fn Key.group(self) -> Key { Key { owner: @owner, span: group_of(@span) } }

pub fn LockStore.new() -> LockStore { LockStore {} }

fn LockStore.position(self, group: Key) -> Size? {
  claim (result is none) == not @groups.has(group)
  claim if result is some(at) { at < @groups.size and @groups.key_at(at) == group }

  if @recent < @groups.size and @groups.key_at(@recent) == group { return @recent }
  Size.of(try @groups.position(group))
}

pub fn LockStore.get(self, key: Key) -> Mode? {
  claim result == @modes.get(key)

  @groups.value_at(try @position(key.group())).get(slot_of(key.span))?.mode
}

// Those who may have a lock on just this span.
pub fn LockStore.owners_near(self, span: Span) -> [TransactionId] {
  claim every owner: TransactionId {
    if @modes.has(Key { owner, span }) { result.has(owner) }
  }

  @index.owners_of(group_of(span))
}

fn push_values(edit found: List<Lock>, group: Map<RowNumber, Lock>) {
  claim every lock: Lock {
    found.has(lock) == ((old found).has(lock) or any _, held in group { held == lock })
  }

  for _, lock in group { found.push(lock) }
}

fn LockStore.in_groups(self, keys: [Key]) -> List<Lock> {
  claim every lock: Lock {
    result.has(lock) == (@holds(lock) and keys.has(lock.key().group()))
  }

  var found = List<Lock>()
  for at, key in keys {
    invariant every lock: Lock {
      found.has(lock) == (@holds(lock) and keys[..at].has(lock.key().group()))
    }

    if @groups.get(key) is some(group) { push_values(edit found, group) }
  }

  found
}

pub fn LockStore.list(self) -> List<Lock> {
  claim every lock: Lock { result.has(lock) == @holds(lock) }

  @in_groups(@groups.keys())
}

pub fn LockStore.held_by(self, owner: TransactionId) -> List<Lock> {
  claim every lock: Lock { result.has(lock) == (@holds(lock) and lock.owner == owner) }

  @in_groups(@index.spans_of(owner).map(span => Key { owner, span }))
}

fn LockStore.groups_at(self, span: Span) -> List<Key> {
  claim every key: Key { result.has(key) == (@groups.has(key) and key.span == span) }

  @index.owners_of(span).map(owner => Key { owner, span })
}

// Every transaction's lock on just this page or table.
pub fn LockStore.held_on(self, broad: Span) -> List<Lock> {
  claim if broad is not :row(_) {
    every lock: Lock { result.has(lock) == (@holds(lock) and lock.span == broad) }
  }

  @in_groups(@groups_at(broad))
}

fn LockStore.groups_in_page(self, page: Page) -> List<Key> {
  claim every key in result { Span.page(page).contains(key.span) }
  claim every key: Key {
    if @modes.has(key) and Span.page(page).contains(key.span) { result.has(key.group()) }
  }

  var keys = @groups_at(:page(page))
  for nth in page.first / group_rows..page.last / group_rows + 1 {
    invariant every key in keys { Span.page(page).contains(key.span) }
    invariant every key: Key {
      if @modes.has(key) and Span.page(page).contains(key.span) {
        keys.has(key.group()) or (key.span is :row(row) and row.number / group_rows >= nth)
      }
    }

    keys.append(@groups_at(row_group(page, nth)))
  }

  keys
}

// Every transaction's locks on this page or table, or on a part of it.
pub fn LockStore.inside(self, broad: Span) -> List<Lock> {
  claim if broad is not :row(_) {
    every lock: Lock {
      result.has(lock) == (@holds(lock) and broad.contains(lock.span))
    }
  }

  // It's quicker to look up a page's groups than to read them all.
  if broad is :page(page) and page.size() / group_rows < @groups.size {
    return @in_groups(@groups_in_page(page))
  }

  var found = List<Lock>()
  for key, group in @groups {
    invariant every lock: Lock {
      found.has(lock)
        == (@holds(lock)
          and broad.contains(group_of(lock.span))
          and not _rest.has(lock.key().group()))
    }

    if broad.contains(key.span) { push_values(edit found, group) }
  }

  found
}

fn LockStore.add_group(edit self, key: Key) -> Size {
  proved require not @groups.has(key)

  claim identical(@modes, old @modes)
  claim result < @groups.size and @groups.key_at(result) == key

  @index.add(key.owner, key.span)
  @groups[key] = Map()
  @groups.size - 1
}

// A lock that's there already is only replaced by a stronger one.
pub fn LockStore.add(edit self, lock: Lock) {
  claim every key: Key {
    @modes.get(key)
      == if key == lock.key() and (old @modes).get(key) != Mode.writing {
        lock.mode
      } else {
        (old @modes).get(key)
      }
  }

  claim @size == old @size + if (old @modes).has(lock.key()) { 0 } else { 1 }

  key = lock.key().group()
  @recent = @position(key) else @add_group(key)
  edit group = @groups.value_at(@recent)
  before = group.size
  edit held = group.get_or_insert(slot_of(lock.span), lock)
  if lock.mode is :writing { held.mode = :writing }
  mode = held.mode
  @size += group.size - before
  @modes = proof_only(@modes.with_entry(lock.key(), mode))
}

pub fn LockStore.remove(edit self, key: Key) {
  claim every other: Key {
    @modes.get(other) == if other == key { none } else { (old @modes).get(other) }
  }

  claim @size == old @size - if (old @modes).has(key) { 1 } else { 0 }

  group_key = key.group()
  @recent = @position(group_key) else return
  edit group = @groups.value_at(@recent)
  if group.swap_remove(slot_of(key.span)) is none { return }

  is_last = group.is_empty()
  @size -= 1
  @modes = proof_only(@modes.without(key))
  if is_last {
    @groups.swap_remove(group_key)
    @index.remove(group_key.owner, group_key.span)
  }
}
