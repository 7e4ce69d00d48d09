// Works out the narrow locks that can take a broad one's place.
import ./lock_table { LockTable }
import ./locks { Access, Lock }
import ./spans { Mode, Page, Span }
import ./tables { Table }
import ./touches { TouchRecord }

// Which touched rows get a lock of their own. The others get one for their page.
pub type Detail = every_row | rows_of(Page)

// A split that's being prepared. It's built up a block of touched rows at a time, so that the
// record of those rows never has to be in memory.
pub type Plan { pub readonly broad: Lock, detail: Detail, pieces: Map<Span, Mode> = Map() }
  claim @detail.is_finer_than(@broad.span)
  claim every span, mode in @pieces {
    @broad.span.contains(span) and span != @broad.span and @broad.mode.allows(mode)
  }

fn Detail.is_finer_than(self, span: Span) -> Bool {
  span is :whole(_) or (span is :page(_) and self is :every_row)
}

pub fn Plan.new(broad: Lock, detail: Detail) -> Plan {
  require detail.is_finer_than(broad.span)

  Plan { broad, detail }
}

pub fn Plan.size(self) -> Int { @pieces.size }

pub fn Plan.locks(self) -> List<Lock> {
  @pieces.map((span, mode) => Lock { owner: @broad.owner, span, mode })
}

// Whether the access owes nothing to the broad lock that the pieces don't make up for.
pub spec fn Plan.keeps(self, locks: LockTable, access: Access) -> Bool {
  not @broad.covers(access.row_lock())
    or locks.protects_without(@broad, access)
    or (@pieces.get(:row(access.row)) is some(mode) and mode.allows(access.mode))
    or (@pieces.get(:page(access.row.page)) is some(mode) and mode.allows(access.mode))
}

pub spec fn Plan.keeps_recorded(self, locks: LockTable, of: Table, record: TouchRecord) -> Bool {
  every touch: Access {
    if record.is_intact and record.has(of, touch) { @keeps(locks, touch) }
  }
}

// Whether the broad lock is all that protects this touch.
pub fn needs_piece(broad: Lock, locks: LockTable, touch: Access) -> Bool {
  broad.covers(touch.row_lock()) and not locks.protects_without(broad, touch)
}

// A split gives back the broad lock's own memory. That goes to the blocked access, unless it only
// has to make a row lock stronger. Returns how much of it is left for the pieces.
pub fn memory_left_over(locks: LockTable, blocked: Access) -> Int {
  if locks.holds(Lock { ..blocked.row_lock(), mode: :reading }) { 1 } else { 0 }
}

pub fn Plan.add(edit self, locks: LockTable, touch: Access) {
  claim @keeps(locks, touch)
  claim every earlier: Access {
    if (old self).keeps(locks, earlier) { @keeps(locks, earlier) }
  }

  claim @broad == old @broad

  if not needs_piece(@broad, locks, touch) { return }
  span = match @detail {
    :rows_of(page) if page != touch.row.page => Span.page(touch.row.page)
    :rows_of(_) | :every_row => Span.row(touch.row)
  }

  if @pieces.get(span) != Mode.writing { @pieces[span] = touch.mode }
}

// Adds all that the owner has touched under the broad lock, which is on the table `of`. Returns
// false as soon as that takes more than `room` pieces.
pub fn Plan.add_recorded(
  edit self,
  locks: LockTable,
  of: Table,
  edit record: TouchRecord,
  room: Int,
) -> Bool {
  claim @broad == old @broad and record.has_touches_of(old record)
  claim if succeeds and result { @keeps_recorded(locks, of, record) }

  (first, last) = if @broad.span is :page(page) {
    (page.first, page.last)
  } else {
    (u32(1), u32(of.definition.rows))
  }

  var start = first
  loop {
    // The touches in the blocks so far are all kept.
    invariant if record.is_intact {
      every touch: Access {
        if record.has(of, touch) and touch.row.number < start { @keeps(locks, touch) }
      }
    }

    end = min(of.block_end(start), last)
    touches = record.read_back(@broad.owner, of, start, end)
    for at, touch in touches {
      invariant every done in touches[..at] { @keeps(locks, done) }
      invariant if record.is_intact {
        every earlier: Access {
          if record.has(of, earlier) and earlier.row.number < start { @keeps(locks, earlier) }
        }
      }

      @add(locks, touch)
      if @size() > room { return false }
    }

    if end == last { return true }
    start = end + 1
  }
}

// Every row that was added stays protected, and so does every row outside the broad lock.
pub fn Plan.carry_out(self, edit locks: LockTable) {
  claim every access: Access {
    if (old locks).protects(access) and @keeps(old locks, access) { locks.protects(access) }
  }

  pieces = @locks()
  prove every span, mode in @pieces { pieces.has(Lock { owner: @broad.owner, span, mode }) }
  locks.split(@broad, pieces)
}
