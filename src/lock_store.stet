// Holds locks, and finds them by span or owner. It knows nothing of the rules.
//
// A transaction's locks in one stretch are a group, and only the groups are indexed. So a row lock
// costs about the same to add or remove, however many others there are.
import ./group_index { GroupIndex }
import ./locks { Key, Lock, TransactionId }
import ./spans { Mode, Page, Span }
import ./stretches { Stretch, slot_of, stretch_rows }

data GroupKey { owner: TransactionId, stretch: Stretch }

// The mode of the lock in each of the stretch's slots, as far as the last that has one.
type Group = List<Mode?>

pub type LockStore {
  groups: Map<GroupKey, Group> = Map(),
  index: GroupIndex = GroupIndex(),
  // Where the group that last changed was. Sweeps and folds go through a group's rows in turn.
  recent: Size = 0,
  pub readonly size: Int = 0,
  // The same locks as one plain map.
  pub readonly modes: ProofOnly<SpecMap<Key, Mode>> = proof_only(SpecMap()),
}
  claim @size == @modes.size()
  claim every key: Key {
    @modes.get(key) == @mode_in(group_key(key), slot_of(key.span))
  }
  claim every group: GroupKey, slot: Size {
    if @mode_in(group, slot) is not none { group.stretch.has_slot(slot) }
  }
  claim every group: GroupKey { @index.has(group.owner, group.stretch) == @groups.has(group) }

spec fn mode_at(group: [Mode?], slot: Int) -> Mode? { group.get(slot) else none }

spec fn LockStore.mode_in(self, group: GroupKey, slot: Int) -> Mode? {
  mode_at(try @groups.get(group), slot)
}

pub spec fn LockStore.holds(self, lock: Lock) -> Bool { @modes.get(lock.key()) == lock.mode }

fn group_key(key: Key) -> GroupKey { GroupKey { owner: key.owner, stretch: Stretch.of(key.span) } }

pub fn LockStore.new() -> LockStore { LockStore {} }

fn LockStore.position(self, group: GroupKey) -> Size? {
  claim (result is none) == not @groups.has(group)
  claim if result is some(at) { at < @groups.size and @groups.key_at(at) == group }

  if @recent < @groups.size and @groups.key_at(@recent) == group { return @recent }
  Size.of(try @groups.position(group))
}

pub fn LockStore.get(self, key: Key) -> Mode? {
  claim result == @modes.get(key)

  try @groups.value_at(try @position(group_key(key))).get(slot_of(key.span))
}

// Those who have a lock in this span's stretch, and so may have one on the span itself.
pub fn LockStore.owners_near(self, span: Span) -> [TransactionId] {
  claim every owner: TransactionId {
    if @modes.has(Key { owner, span }) { result.has(owner) }
  }

  @index.owners_of(Stretch.of(span))
}

fn push_locks(edit found: List<Lock>, key: GroupKey, group: Group) {
  proved require every slot: Size {
    if mode_at(group, slot) is not none { key.stretch.has_slot(slot) }
  }

  claim every lock: Lock {
    found.has(lock)
      == ((old found).has(lock)
        or (group_key(lock.key()) == key and mode_at(group, slot_of(lock.span)) == lock.mode))
  }

  for slot, held in group {
    mode = held else continue
    found.push(Lock { owner: key.owner, span: key.stretch.span_at(slot), mode })
  }
}

fn LockStore.locks_in(self, keys: [GroupKey]) -> List<Lock> {
  claim every lock: Lock {
    result.has(lock) == (@holds(lock) and keys.has(group_key(lock.key())))
  }

  var found = List<Lock>()
  for at, key in keys {
    invariant every lock: Lock {
      found.has(lock) == (@holds(lock) and keys[..at].has(group_key(lock.key())))
    }

    if @groups.get(key) is some(group) { push_locks(edit found, key, group) }
  }

  found
}

pub fn LockStore.list(self) -> List<Lock> {
  claim every lock: Lock { result.has(lock) == @holds(lock) }

  @locks_in(@groups.keys())
}

pub fn LockStore.held_by(self, owner: TransactionId) -> List<Lock> {
  claim every lock: Lock { result.has(lock) == (@holds(lock) and lock.owner == owner) }

  @locks_in(@index.stretches_of(owner).map(stretch => GroupKey { owner, stretch }))
}

fn LockStore.groups_in(self, stretch: Stretch) -> List<GroupKey> {
  claim every key: GroupKey {
    result.has(key) == (@groups.has(key) and key.stretch == stretch)
  }

  @index.owners_of(stretch).map(owner => GroupKey { owner, stretch })
}

// Every transaction's lock on just this page or table.
pub fn LockStore.held_on(self, broad: Span) -> List<Lock> {
  claim if broad is not :row(_) {
    every lock: Lock { result.has(lock) == (@holds(lock) and lock.span == broad) }
  }

  @locks_in(@groups_in(Stretch.of(broad)))
}

fn LockStore.groups_in_page(self, page: Page) -> List<GroupKey> {
  claim every key in result { Span.page(page).contains(key.stretch.first_span()) }
  claim every key: Key {
    if @modes.has(key) and Span.page(page).contains(key.span) { result.has(group_key(key)) }
  }

  var keys = @groups_in(:page(page))
  for nth in page.first / stretch_rows..page.last / stretch_rows + 1 {
    invariant every key: Key {
      if @modes.has(key) and Span.page(page).contains(key.span) {
        keys.has(group_key(key)) or (key.span is :row(row) and row.number / stretch_rows >= nth)
      }
    }

    keys.append(@groups_in(Stretch.of_rows(page, nth)))
  }

  keys
}

// Every transaction's locks on this page or table, or on a part of it.
pub fn LockStore.inside(self, broad: Span) -> List<Lock> {
  claim if broad is not :row(_) {
    every lock: Lock {
      result.has(lock) == (@holds(lock) and broad.contains(lock.span))
    }
  }

  // It's quicker to look up a page's groups than to read them all.
  if broad is :page(page) and page.size() / stretch_rows < @groups.size {
    return @locks_in(@groups_in_page(page))
  }

  var found = List<Lock>()
  for key, group in @groups {
    invariant every lock: Lock {
      found.has(lock)
        == (@holds(lock)
          and broad.contains(Stretch.of(lock.span).first_span())
          and not _rest.has(group_key(lock.key())))
    }

    if broad.contains(key.stretch.first_span()) { push_locks(edit found, key, group) }
  }

  found
}

fn LockStore.add_group(edit self, key: GroupKey) -> Size {
  proved require not @groups.has(key)

  claim identical(@modes, old @modes)
  claim result < @groups.size and @groups.key_at(result) == key

  @index.add(key.owner, key.stretch)
  @groups[key] = []
  @groups.size - 1
}

// A lock that's there already is only replaced by a stronger one.
pub fn LockStore.add(edit self, lock: Lock) {
  claim every key: Key {
    @modes.get(key)
      == if key == lock.key() and (old @modes).get(key) != Mode.writing {
        lock.mode
      } else {
        (old @modes).get(key)
      }
  }

  claim @size == old @size + if (old @modes).has(lock.key()) { 0 } else { 1 }

  key = group_key(lock.key())
  @recent = @position(key) else @add_group(key)
  edit group = @groups.value_at(@recent)
  slot = slot_of(lock.span)
  group.grow_to(slot + 1, none)
  before = group[slot]
  mode = if before == Mode.writing { Mode.writing } else { lock.mode }
  group[slot] = mode
  if before is none { @size += 1 }
  @modes = proof_only(@modes.with_entry(lock.key(), mode))
}

fn trim(edit group: Group) {
  claim every slot: Size { mode_at(group, slot) == mode_at(old group, slot) }

  while group.size > 0 and group[group.size - 1] is none { _ = group.pop() }
}

pub fn LockStore.remove(edit self, key: Key) {
  claim every other: Key {
    @modes.get(other) == if other == key { none } else { (old @modes).get(other) }
  }

  claim @size == old @size - if (old @modes).has(key) { 1 } else { 0 }

  in_group = group_key(key)
  @recent = @position(in_group) else return
  edit group = @groups.value_at(@recent)
  slot = slot_of(key.span)
  if slot >= group.size or group[slot] is none { return }

  group[slot] = none
  trim(edit group)
  is_last = group.is_empty()
  @size -= 1
  @modes = proof_only(@modes.without(key))
  if is_last {
    @groups.swap_remove(in_group)
    @index.remove(in_group.owner, in_group.stretch)
  }
}
