// Says who has a group of locks in which stretch. It finds a stretch's owners, or an owner's
// stretches, without reading the rest.
import ./locks { TransactionId }
import ./stretches { Stretch }

pub type GroupIndex {
  // Most stretches have one owner, for which a list is much smaller than a set.
  by_stretch: Map<Stretch, List<TransactionId>> = Map(),
  by_owner: Map<TransactionId, Set<Stretch>> = Map(),
}
  claim every owner: TransactionId, stretch: Stretch {
    @has(owner, stretch) == (@by_owner.get(owner) is some(stretches) and stretches.has(stretch))
  }

pub fn GroupIndex.new() -> GroupIndex { GroupIndex {} }

pub spec fn GroupIndex.has(self, owner: TransactionId, stretch: Stretch) -> Bool {
  @by_stretch.get(stretch) is some(owners) and owners.has(owner)
}

pub fn GroupIndex.owners_of(self, stretch: Stretch) -> [TransactionId] {
  claim every owner: TransactionId { result.has(owner) == @has(owner, stretch) }

  if @by_stretch.get(stretch) is some(owners) { owners } else { [] }
}

pub fn GroupIndex.stretches_of(self, owner: TransactionId) -> List<Stretch> {
  claim every stretch: Stretch { result.has(stretch) == @has(owner, stretch) }

  @by_owner.get(owner)?.keys() else []
}

pub fn GroupIndex.add(edit self, owner: TransactionId, stretch: Stretch) {
  claim every id: TransactionId, at: Stretch {
    @has(id, at) == ((old self).has(id, at) or (id == owner and at == stretch))
  }

  @by_stretch.get_or_insert(stretch, []).push_unique(owner)
  @by_owner.get_or_insert(owner, Set()).add(stretch)
}

pub fn GroupIndex.remove(edit self, owner: TransactionId, stretch: Stretch) {
  claim every id: TransactionId, at: Stretch {
    @has(id, at) == ((old self).has(id, at) and not (id == owner and at == stretch))
  }

  if edit @by_stretch.get(stretch) is some(owners) {
    owners.retain(other => other != owner)
    if owners.is_empty() { _ = @by_stretch.swap_remove(stretch) }
  }

  if edit @by_owner.get(owner) is some(stretches) {
    stretches.swap_remove(stretch)
    if stretches.is_empty() { _ = @by_owner.swap_remove(owner) }
  }
}

test "an index keeps nothing of the groups that have gone" {
  (first, second) = (Stretch.whole(0), Stretch.whole(7))
  var index = GroupIndex()
  for owner in [1, 2] { index.add(owner, first) }
  index.add(1, second)
  index.remove(1, first)
  expect index.owners_of(first) == [2] and index.stretches_of(1) == [second]

  index.remove(1, second)
  index.remove(2, first)
  expect index.by_stretch.is_empty() and index.by_owner.is_empty()
}
