# Run this with --retries 3.
create stock rows 4 page 2 value 100
ann: update stock 1 add -5
bob: update stock 2 add -10
bob: update stock 1 add 10   # bob waits for ann
bob: commit
ann: update stock 2 add 5    # and ann for bob, who is younger
ann: commit
