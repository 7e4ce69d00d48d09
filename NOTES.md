# Notes

## Open questions about the spec
1. Should a deadlock's victim be one whose rollback ends it? Today it's the youngest, so a tangle
   can cost two transactions where one would do. Say that a and b wait for each other's rows, a also
   waits for c's, and c, the youngest, waits for memory. Then c is rolled back, and then b too. Had
   b gone first, c could have committed. The alternative is to break deadlocks over rows first.
2. Should an out-of-date `blocks` file be noticed? Today, if it's replaced by an older copy, or the
   disk loses a write that it said was synced, the old rows are read without a warning. The
   alternative is a version for each block, which changes the files' format.
3. Do scripts have many thousands of sessions waiting at once? Today every waiter tries again after
   every line, so 2,000 take a few seconds, and 5,000 take 10 to 20. The alternative is to wake only
   those whom a line affects, which risks missing one.

## Rules that must always hold
1. The number of locks in memory never exceeds the budget.
2. Every row that a transaction has touched stays protected, through each trade, until it ends.
3. A broad lock is never granted over another transaction's conflicting row lock. Nor is any other
   lock granted over one that it conflicts with.
4. Trades change who waits, and never the answers: committed transactions read and write what they
   would have if they had run one at a time.
5. A commit that the transcript reports survives a crash, and no transaction is ever half saved.
6. A wait is called needless only if nobody in its way has touched the row in a conflicting way.
7. Every script ends, and each of its lines is run or reported as skipped, in its session's order.
8. The rows and lock memory that a transaction frees are offered to those already waiting before any
   new transaction begins.

## Other rules
- A page or table lock counts as one lock. Waits take no lock memory.
- A broad lock that blocks someone is split whenever memory allows, even if the row lock under it
  would block too. The wait then goes on.
- Memory allows a split only if the narrow locks, and one for the blocked transaction, fit in what's
  free. Nothing is folded to make room for a split.
- If memory is full and nothing can be folded, the transaction waits for memory. It's rolled back if
  nobody is left who could free any.
- When a transaction ends, for any reason, its session is held back from beginning another. First
  the waiters try again, longest wait first, and go as far as they can, and any deadlock among them
  is broken. A session whose transaction ends meanwhile is held back too.
- Then the held-back session whose next line is earliest in the script goes on, until it waits, ends
  that transaction or has no line queued. The waiters try again before the next one goes on. All
  this happens before another script line is read, and before the next rollback at the script's end.
- Being held back isn't a wait: it prints nothing and isn't counted. Otherwise, a request that
  conflicts with no held lock goes ahead of waiters.
- A wait is printed again when it becomes needless or stops being so, or other folds are to blame,
  but not when a real conflict passes from one holder to the next. It counts once against each fold.
- A page lock that comes from splitting a table lock is blamed on the fold that made the table lock.
- The youngest transaction in a deadlock is rolled back. A needless wait or a wait for memory isn't
  taken for a deadlock while any other holder of locks could still end.
- A transaction needs at least one lock for each table that it touches, so it's rolled back if it
  touches more tables than the budget has locks.
- An update that would overflow rolls its transaction back.
- After a forced rollback, the session's lines are skipped through its next `commit` or `abort`.
  Those that are queued are reported at once. The run still exits with 0.
- When the script ends, open transactions that aren't waiting are rolled back, oldest first. Those
  that were waiting for them go on, and may commit.
- The whole script is checked first, and nothing runs if a line is wrong.
- `create` is saved at once, outside any transaction, and refuses a name that's taken. A table has 1
  to 4,294,967,295 rows. Names are ASCII letters, digits and underscores. `#` begins a comment.
- If a run is killed or its disk fails during a commit or a `create`, that one may be saved without
  having been reported. All the earlier ones have been. If the transcript can't be written, the run
  saves nothing after the first that it couldn't report, and exits with 1.
- If a crash leaves commits in the log, and the log is then damaged, cut short or removed, each run
  and dump says that it's damaged, and exits with 1. Removing both `log` and `log_length` accepts
  the rows as they are, where a commit may be missing or half saved.
- If the disk loses or damages a write to `touched`, the run stops when it reads that part back, says
  that the file is damaged, and exits with 1. Its open transactions leave nothing behind.
- If the disk fills up, the run stops and exits with 1. A dump still works. The next run gives back
  the space that an unfinished transaction or `create` took.
- A run or a dump waits while another is using the folder.
