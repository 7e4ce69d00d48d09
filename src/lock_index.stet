// Finds the owners of a span, or the spans of an owner, without reading the rest.
import ./locks { TransactionId }
import ./spans { Span }

pub type LockIndex {
  // Most spans have one owner, for which a list is much smaller than a set.
  by_span: Map<Span, List<TransactionId>> = Map(),
  by_owner: Map<TransactionId, Set<Span>> = Map(),
}
  claim every owner: TransactionId, span: Span {
    @has(owner, span) == (@by_owner.get(owner) is some(spans) and spans.has(span))
  }

pub fn LockIndex.new() -> LockIndex { LockIndex {} }

pub spec fn LockIndex.has(self, owner: TransactionId, span: Span) -> Bool {
  @by_span.get(span) is some(owners) and owners.has(owner)
}

pub fn LockIndex.owners_of(self, span: Span) -> [TransactionId] {
  claim every owner: TransactionId { result.has(owner) == @has(owner, span) }

  if @by_span.get(span) is some(owners) { owners } else { [] }
}

pub fn LockIndex.spans_of(self, owner: TransactionId) -> List<Span> {
  claim every span: Span { result.has(span) == @has(owner, span) }

  @by_owner.get(owner)?.keys() else []
}

pub fn LockIndex.add(edit self, owner: TransactionId, span: Span) {
  claim every id: TransactionId, at: Span {
    @has(id, at) == ((old self).has(id, at) or (id == owner and at == span))
  }

  @by_span.get_or_insert(span, []).push_unique(owner)
  @by_owner.get_or_insert(owner, Set()).add(span)
}

pub fn LockIndex.remove(edit self, owner: TransactionId, span: Span) {
  claim every id: TransactionId, at: Span {
    @has(id, at) == ((old self).has(id, at) and not (id == owner and at == span))
  }

  if edit @by_span.get(span) is some(owners) {
    owners.retain(other => other != owner)
    if owners.is_empty() { _ = @by_span.swap_remove(span) }
  }

  if edit @by_owner.get(owner) is some(spans) {
    spans.swap_remove(span)
    if spans.is_empty() { _ = @by_owner.swap_remove(owner) }
  }
}

test "an index keeps nothing of the locks that have gone" {
  var index = LockIndex()
  for owner in [1, 2] { index.add(owner, :whole(0)) }
  index.add(1, :whole(7))
  index.remove(1, :whole(0))
  expect index.owners_of(:whole(0)) == [2] and index.spans_of(1) == [Span.whole(7)]

  index.remove(1, :whole(7))
  index.remove(2, :whole(0))
  expect index.by_span.is_empty() and index.by_owner.is_empty()
}
