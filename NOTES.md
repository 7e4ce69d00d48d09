# Notes

## Open questions about the spec
None.

## Rules that must always hold
1. The number of locks in memory never exceeds the budget, even when a `budget` line lowers it.
2. Every row that a transaction has touched stays protected, through each trade, until it ends.
3. No lock, broad or narrow, is ever granted over another transaction's conflicting lock.
4. Trades change who waits, and never the answers: committed transactions read and write what they
   would have if they had run one at a time.
5. Each commit and table that a run reports is saved in the database that it opened, and survives a
   crash. No transaction is ever half saved, and no other database is changed.
6. A wait is called needless only if nobody in its way has touched the row in a conflicting way.
7. Every script ends, however many retries are allowed. Each of its lines is run or reported as
   skipped, in its session's order. Only a retry goes back, to its transaction's first line.
8. The rows and lock memory that a transaction frees, and the memory that a `budget` line adds, are
   offered to those already waiting, longest wait first. That comes before any new transaction or
   retry begins, and before the next line is read.
9. However often a transaction is retried, it's saved once at most, and nothing that an earlier try
   wrote is ever read or saved.
10. A deadlock never costs a transaction that has a retry left, and no retry begins before those
    that it stands aside for have ended.
11. Putting the right catalog back restores every table, whatever was run with an older one.
    (README.md's limits give the one exception, in a database from an earlier version.)
12. Skipping work never shows: a script prints what it would if every fold ranked every lock, and
    every waiter tried again after every line.

## Other rules

### Trades
- A page or table lock counts as one lock. Waits take no lock memory.
- A broad lock that blocks someone is split even if the row lock under it would block too. The wait
  then goes on.
- A split only fits if the narrow locks, and one for the blocked transaction, fit in what's free.
  Nothing is folded to make room for a split.
- A page lock that comes from splitting a table lock is blamed on the fold that made the table lock.

### Waits and turns
- A request that conflicts with no held lock goes ahead of waiters, unless its session is held back.
- When a transaction ends, for any reason, its session is held back from beginning another. That
  isn't a wait: it prints nothing and isn't counted.
- After a transaction ends, or a `budget` line, the waiters go as far as they can, and any deadlock
  among them is broken. Then the held-back session whose next line is earliest in the script goes
  on, until it waits, ends that transaction or has no line queued. The waiters try again before the
  next one goes on. All this happens before another script line is read, and before the next
  rollback at the script's end.
- A wait is printed again when it becomes needless or stops being so, or other folds are to blame,
  but not when a real conflict passes from one holder to the next. It counts once against each fold.

### Rollbacks
- A needless wait or a wait for memory isn't taken for a deadlock while any other holder of locks
  could still end.
- A transaction that waits for memory is rolled back if nobody is left who could free any. It needs
  a lock for each table that it touches, so that happens if it touches more tables than the budget
  has locks.
- An update that would overflow rolls its transaction back.
- After a forced rollback with no retry, the session's lines are skipped through its next `commit`
  or `abort`. Those that are queued are reported at once. The run still exits with 0.
- When the script ends, open transactions that aren't waiting are rolled back, oldest first. Those
  that were waiting or standing aside for them go on, and may commit.

### Retries
- The N of `--retries` is 0 to 9,223,372,036,854,775,807.
- A victim stands aside for those who had touched the row that it wanted in a conflicting way, even
  if they weren't in the deadlock. After a needless wait or a wait for memory, it stands aside for
  all the others that held locks. Being rolled back for a retry counts as ending.
- It names them oldest first, or gives their number, without commas, if there are more than three.
- Standing aside isn't a wait, and is no part of any deadlock. When it's over, the session is held
  back, and its next line is the transaction's first. `locks`, `create` and `budget` lines aren't
  repeated.
- The age that a retry keeps counts in the choice of a victim, in the ranking of folds, in lists of
  names and locks, and at the script's end. A row that only an earlier try touched is untouched.
- In the summary, only a deadlock's victim with no retry left counts as having given up.

### Budget lines
- A `budget` line is printed even if it changes nothing, and a rollback doesn't undo it. Its N is
  written in digits alone.
- To fit a lower budget, pages are folded before any table, and otherwise in the usual order. That
  stops as soon as the locks fit. These folds are counted, blamed and split like any others.
- A refused `budget` line isn't tried again, and the run still exits with 0.

### Scripts
- The whole script is checked first. If a line is wrong, nothing runs, and no file or folder is made
  or changed. A damaged catalog or log is reported before a wrong line.
- `create` is saved at once, outside any transaction. A table has 1 to 4,294,967,295 rows.
- Names are ASCII letters, digits and underscores.

### Files
- If `catalog` is from before a table was made, each run and dump says that it's damaged, changes no
  file, and exits with 1.
- If a run is killed or its disk fails during a commit or a `create`, that one may be saved without
  having been reported. All the earlier ones have been. If the transcript can't be written, the run
  saves nothing after the first that it couldn't report, and exits with 1.
- If a crash leaves commits in the log, and the log is then damaged, cut short or removed, each run
  and dump says that it's damaged, and exits with 1. Removing both `log` and `log_length` accepts
  the rows as they are, where a commit may be missing or half saved.
- If the disk loses or damages a write to `touched`, the run stops when it reads that part back,
  says that the file is damaged, and exits with 1. Its open transactions leave nothing behind.
- If the disk fills up, the run stops and exits with 1. A dump still works. The next run gives back
  the space that an unfinished transaction or `create` took.
- A run or a dump waits while another is using the folder. It keeps to the folder that it opened,
  even if that's moved or a link to it is repointed, as it waits or afterward.
- If `catalog`, `blocks`, `log` or `log_length` is replaced or removed during a run, or `catalog` is
  written to, the run stops at its next save, says that the file has changed, and exits with 1.
