# Run this with --budget 6.
create accounts rows 16 page 8 value 100
payday: update accounts 1..8 by 2 add 50
audit: scan accounts 9..13          # memory fills up, so payday's rows are folded
teller: update accounts 2 add -20   # payday never touched row 2
audit: commit                       # now there's memory for a split
locks
teller: scan accounts 3             # payday did touch row 3
payday: commit
teller: commit
