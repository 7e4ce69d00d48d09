import system { FakeStdout }
import ./fixtures { numbers, page_lock, table_lock, writes }

with Stdout = FakeStdout.new()

fn three_sessions() -> Transcript {
  var transcript = Transcript(5, 0, [numbers])
  for at, name in ["ann", "bob", "cy"] { transcript.began(at + 1, name, 0) }
  transcript.line = 7
  transcript
}

fn printed() -> List<Text> { Console.print.calls.map(call => call.args.t) }

test "a trade names the broad lock, and what it was traded for" {
  transcript = three_sessions()
  transcript.traded(:fold(1, page_lock(1, 2, :writing), 3, 2))
  transcript.traded(:split(2, table_lock(2, :reading), 1, 2, 4))
  expect printed() == [
    "   7  FOLD #1: 3 locks -> ann's X lock on t page 2 (rows 5..8) [2/5 locks]",
    "   7  SPLIT #2: bob's S lock on table t -> 1 row lock and 2 page locks [4/5 locks]",
  ]
}

test "a wait is printed when its cause changes, and counts once against each fold" {
  var transcript = three_sessions()
  ann = Blocker { lock: table_lock(1, :reading), blamed: 1 }
  bob = Blocker { lock: table_lock(2, :reading), blamed: 2 }
  tries: List<List<Blocker>> = [
    [ann, Blocker { ..bob, blamed: none }],
    [ann],
    [ann],
    [bob, ann],
    [],
  ]
  for blockers in tries {
    transcript.waited(Wait(writes(3, 6), numbers, blockers), blockers)
  }

  transcript.summarize(LockManager(5))

  expect printed()[..4] == [
    "   7  cy waits to write t row 6: blocked by ann's S lock on table t from fold #1 and bob's S lock on table t",
    "   7  cy waits NEEDLESSLY to write t row 6: blocked by ann's S lock on table t from fold #1",
    "   7  cy waits NEEDLESSLY to write t row 6: blocked by ann's S lock on table t from fold #1 and bob's S lock on table t from fold #2",
    "   7  cy waits to write t row 6: lock memory is full, and nothing can be folded",
  ]
  expect printed()[8..] == [
    "waits: 1, of which 1 needless",
    "  fold #1 caused 1 needless wait",
    "  fold #2 caused 1 needless wait",
  ]
}
