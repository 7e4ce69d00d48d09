# Notes

## Open questions about the spec
None.

## Rules that must always hold
1. The number of locks in memory never exceeds the budget, even when a `budget` line lowers it.
2. Every row that a transaction has touched stays protected, through each trade, until it ends.
3. A broad lock is never granted over another transaction's conflicting row lock. Nor is any other
   lock granted over one that it conflicts with.
4. Trades change who waits, and never the answers: committed transactions read and write what they
   would have if they had run one at a time.
5. A commit that the transcript reports survives a crash, and no transaction is ever half saved.
6. A wait is called needless only if nobody in its way has touched the row in a conflicting way.
7. Every script ends, however many retries are allowed. Each of its lines is run or reported as
   skipped, in its session's order. Only a retry goes back, to its transaction's first line.
8. The rows and lock memory that a transaction frees are offered to those already waiting before any
   new transaction or retry begins.
9. However often a transaction is retried, it's saved once at most, and nothing that an earlier try
   wrote is ever read or saved.
10. A deadlock never costs a transaction that has a retry left, and no retry begins before those
    that it stands aside for have ended.
11. Memory that a `budget` line adds is offered to those who are waiting, longest wait first, before
    the next line is read.
12. A script with no `budget` line prints just what it did before there were such lines.
13. Each table and commit that a run reports is saved in the database that it opened, and it changes
    no other.
14. Putting the right catalog back restores every table, whatever was run with an older one.
    (README.md's limits give the one exception, in a database from an earlier version.)
15. Skipping work never shows: a script prints what it would if every fold ranked every lock, and
    every waiter tried again after every line.

## Other rules
- A page or table lock counts as one lock. Waits take no lock memory.
- A broad lock that blocks someone is split whenever memory allows, even if the row lock under it
  would block too. The wait then goes on.
- Memory allows a split only if the narrow locks, and one for the blocked transaction, fit in what's
  free. Nothing is folded to make room for a split.
- If memory is full and nothing can be folded, the transaction waits for memory. It's rolled back if
  nobody is left who could free any.
- When a transaction ends, for any reason, its session is held back from beginning another. First
  the waiters try again, longest wait first, and go as far as they can, and any deadlock among them
  is broken. A session whose transaction ends meanwhile is held back too.
- Then the held-back session whose next line is earliest in the script goes on, until it waits, ends
  that transaction or has no line queued. The waiters try again before the next one goes on. All
  this happens before another script line is read, and before the next rollback at the script's end.
- A `budget` line takes effect when it's read, and is printed even if it changes nothing. Then the
  waiters and held-back sessions go on, as when a transaction ends. A rollback doesn't undo it, and
  it isn't saved for the next run. Its N is written in digits alone.
- Locks are folded down to fit a lower budget, pages before any table, and otherwise in the usual
  order. That stops as soon as they fit. These folds are printed first, with the old budget in their
  brackets, and are counted, blamed and split like any others.
- A `budget` line that no folds can meet is refused and forgotten: it folds nothing, the budget
  stays as it was, and it isn't tried again. The run still exits with 0.
- Being held back isn't a wait: it prints nothing and isn't counted. Otherwise, a request that
  conflicts with no held lock goes ahead of waiters.
- A wait is printed again when it becomes needless or stops being so, or other folds are to blame,
  but not when a real conflict passes from one holder to the next. It counts once against each fold.
- A page lock that comes from splitting a table lock is blamed on the fold that made the table lock.
- The youngest transaction in a deadlock is rolled back. A needless wait or a wait for memory isn't
  taken for a deadlock while any other holder of locks could still end.
- Only a deadlock's victim is retried, and each transaction has its own `--retries N` to use. N is 0
  to 9,223,372,036,854,775,807, and anything else exits with 2, as with `--budget`.
- A victim stands aside for those who had touched the row that it wanted in a conflicting way, even
  if they weren't in the deadlock. After a needless wait or a wait for memory, it stands aside for
  all the others that held locks. Being rolled back for a retry counts as ending.
- It names them oldest first, or gives their number, without commas, if there are more than three.
- Standing aside isn't a wait, and is no part of any deadlock. When it's over, the session is held
  back, and its next line is the transaction's first. `locks`, `create` and `budget` lines aren't
  repeated.
- A retry has the age of its first try: as a victim, in the ranking of folds, in lists of names and
  locks, and at the script's end. A row that only an earlier try touched counts as untouched.
- The summary counts each transaction once, by how it finally ended, and the trades and waits of
  every try. Only a deadlock's victim with no retry left counts as having given up.
- The summary's `locks:` line ends with the largest budget that the run had, counting its first.
- A transaction needs at least one lock for each table that it touches, so it's rolled back if it
  touches more tables than the budget has locks.
- An update that would overflow rolls its transaction back.
- After a forced rollback with no retry, the session's lines are skipped through its next `commit`
  or `abort`. Those that are queued are reported at once. The run still exits with 0.
- When the script ends, open transactions that aren't waiting are rolled back, oldest first. Those
  that were waiting or standing aside for them go on, and may commit.
- The whole script is checked first. If a line is wrong, nothing runs, and no file or folder is made
  or changed. A damaged catalog or log is reported before a wrong line.
- If `catalog` is from before a table was made, each run and dump says that it's damaged, changes no
  file, and exits with 1.
- `create` is saved at once, outside any transaction, and refuses a name that's taken. A table has 1
  to 4,294,967,295 rows. Names are ASCII letters, digits and underscores. `#` begins a comment.
- If a run is killed or its disk fails during a commit or a `create`, that one may be saved without
  having been reported. All the earlier ones have been. If the transcript can't be written, the run
  saves nothing after the first that it couldn't report, and exits with 1.
- If a crash leaves commits in the log, and the log is then damaged, cut short or removed, each run
  and dump says that it's damaged, and exits with 1. Removing both `log` and `log_length` accepts
  the rows as they are, where a commit may be missing or half saved.
- If the disk loses or damages a write to `touched`, the run stops when it reads that part back, says
  that the file is damaged, and exits with 1. Its open transactions leave nothing behind.
- If the disk fills up, the run stops and exits with 1. A dump still works. The next run gives back
  the space that an unfinished transaction or `create` took.
- A run or a dump waits while another is using the folder. It keeps to the folder that it opened,
  even if that's moved or a link to it is repointed, as it waits or afterward.
- If `catalog`, `blocks`, `log` or `log_length` is replaced or removed during a run, or `catalog` is
  written to, the run stops at its next save, says that the file has changed, and exits with 1.
