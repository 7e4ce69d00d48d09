import random
import system { FakeDisk }
import ./folders
import ./locks { Access }
import ./spans { Mode }
import ./splitting { Detail, Plan }
import ./tables { Definition }
import ./touches

with Fs, Disk, FileInfo, FileControl = FakeDisk.new()

test "a split is only said to be too large if no plan fits" (seed: u64) {
  var rng = random.new(seed), locks = LockTable(999), sizes = SplitSizes()
  var record = touches.open(folders.open_or_create("db"))
  page_rows = [u32(1), 4, 30, 600][rng.below(4)]
  of = Table { id: 0, definition: Definition { name: "t", rows: 1100, page_rows }, first_block: 0 }
  for _ in 0..60 {
    row = of.row(u32([1, 490, 1060][rng.below(3)] + rng.below(40)))
    access = Access { owner: 1, row, mode: if rng.below(4) == 0 { :writing } else { :reading } }
    if not locks.protects(access) {
      expect locks.ensure_protected(access)
      sizes.note(:granted(access.row_lock()))
    }

    _ = record.note_read(1, of.place(row.number))
    if access.mode is :writing { record.note_write(1, of.place(row.number), 0) }

    folded = Lock { owner: 1, span: row.spans()[1 + rng.below(2)], mode: Mode.all[rng.below(2)] }
    if rng.below(8) == 0 and locks.fold(folded) is some(replaced) {
      sizes.note(:folded(folded, replaced))
    }

    for broad in locks.list().filter(lock => lock.span is not :row(_) and lock.span.has(row)) {
      var plan = Plan(broad, if broad.span is :whole(_) { :rows_of(row.page) } else { :every_row })
      is_planned = plan.add_recorded(locks, of, edit record, 999)
      room = max(plan.size() - rng.below(4), 0)
      least = sizes.least_pieces(broad, row.page, room, locks, of, edit record)
      expect is_planned and least <= plan.size() and (least > room) == (plan.size() > room)
    }
  }
}
