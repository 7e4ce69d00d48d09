# Notes

## Open questions about the spec
- **Is a broad lock split even if the row lock under it would block too?** Taken as yes, since the
  spec says to split when it "blocks someone and memory allows". The wait then goes on.
- **What if memory is full and nothing can be folded?** The spec doesn't say. The transaction waits
  for memory, and is rolled back if nobody is left who could free any.
- **Does memory "allow" a split if other folds could make room for it?** Taken as no. The narrow
  locks, and one for the blocked transaction, have to fit in what's free.

## Rules that must always hold
1. The number of locks in memory never exceeds the budget.
2. Every row that a transaction has touched stays protected, through each trade, until it ends.
3. A broad lock is never granted over another transaction's conflicting row lock. Nor is any other
   lock granted over one that it conflicts with.
4. Trades change who waits, and never the answers: committed transactions read and write what they
   would have if they had run one at a time.
5. A commit that the transcript reports survives a crash, and no transaction is ever half saved.
6. A wait is called needless only if nobody in its way has touched the row in a conflicting way.
7. Every script ends: nobody waits forever.
