# Reviews

## 2027-01-08, at 7ab5279

**No bug was found.**

### What was tried
- On the built server: the calendar's and the admin's routes as a stranger, an outsider and an
  engineer who doesn't own the test. Dates in the years 0 and 9999, deadlines on a Saturday and a
  Sunday, odd names, and null, repeated or misspelled fields.
- One extension sent eight times at once under one key, and again after a kill. It was made once.
- 101 drawn histories of 150 steps, on 2 to 64 buckets with uneven forecasts, judged by a separate
  program. It checked overlaps, quotes, previews, the order and blame of 10,469 moves, added parts
  and shortfalls, and that 139 kills lost nothing.
- On the simulated clock: stopping twice, repeating a part in a rest, and booking after each.
- About 25 calendars of 1,300 to 2,000 tests on 1,000 buckets. The slowest extension took 4.5 s.
- The commands in README.md.

### For the owner to decide
README.md or NOTES.md allows each of these, but each could hurt a user. Weeks count from now.

1. **A refused part leaves its test unprotected.** This is the open question in NOTES.md. With 8
   buckets and 800,000 searches a week, book A on `links` for 4,000,000 (weeks 1 to 10) and B on
   `spelling` for 400,000 (week 1). Adding `spelling` to A gets 409 `part_conflict`, even once B has
   finished. The next `spelling` test is then booked on all of A's buckets while A runs, and its
   owner gets no warning. A has started by then, so it can't be canceled and booked again. Should
   the part be recorded anyway, to keep later tests off?
2. **One more week can delay others by months, or be refused though there's room.** With 1,000
   buckets, 2 weeks of rest and 10^9 searches in each of weeks 1 to 36, book A for 500,000,000. Then
   book 500 tests for 64,000,000 each, on 100 other parts in turn. The last ends in week 28. Putting
   off by a week all that start after week 3 would let A run a week longer. But that extension moves
   437 tests, by up to 12 weeks, finds no room for 57, and gets 409 `no_room`. With pushing off it's
   possible, but one test slips by 27 weeks. The preview shows all of this, and it follows from the
   settled rules for the line and the search. Is that the cost that you meant to accept?
3. **An engineer's ordinary edits can hold off an extension.** On a calendar of 1,991 tests, an
   extension took under 3 s to plan. While the last test's deadline was changed every 2 s, to dates
   past the forecast that affect no move, it was planned over and over, and got 503 after 120 s.
   Nothing was saved, and the reply, "it can't be done now", doesn't say why.
4. **A large booking can come close to the server's limit of 1 s for a change.** With 1,000 buckets,
   no rest and 10^9 searches in each of 156 weeks, book 1,990 tests for 192,000,000 with `max_weeks`
   of 1, on 100 parts in turn. A booking for 19,000,000,000 on another part then took 0.8 to 0.9 s,
   where README.md gave 150 ms as the worst. None failed here, but on a slower machine it could get
   422.
