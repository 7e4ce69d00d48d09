test "a victim is freed by the last of those that it awaits, and only once" {
  var sidelines = Sidelines()
  sidelines.add(3, "c", [1, 2])
  sidelines.add(4, "d", [1])
  expect sidelines.note_end(9) == []
  expect sidelines.note_end(1) == ["d"]
  expect sidelines.is_ready(4) and not sidelines.is_ready(3)

  expect sidelines.note_end(2) == ["c"]
  expect sidelines.note_end(2) == []
  for id in [3, 4] { sidelines.remove(id) }
  expect sidelines.victims.is_empty()
}

test "a transaction that ends twice doesn't stand in for another" {
  var sidelines = Sidelines()
  sidelines.add(3, "c", [1, 2])
  for _ in 0..2 { expect sidelines.note_end(2) == [] }
  expect not sidelines.is_ready(3)
}
