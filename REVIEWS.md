# Reviews

## 2027-01-08, at 7ab5279

**No bug was found.**

### What was tried
- On the built server: the calendar's and the admin's routes as a stranger, an outsider and an
  engineer who doesn't own the test. Dates in the years 0 and 9999, deadlines on a Saturday and a
  Sunday, odd names, and null, repeated or misspelled fields.
- One extension sent eight times at once under one key, and again after a kill. It was made once.
- 101 drawn histories of 150 steps, on 2 to 64 buckets with uneven forecasts, judged by a separate
  program. It checked overlaps, quotes, previews, the order and blame of 10,469 moves, added parts
  and shortfalls, and that 139 kills lost nothing.
- On the simulated clock: stopping twice, repeating a part in a rest, and booking after each.
- About 25 calendars of 1,300 to 2,000 tests on 1,000 buckets. The slowest extension took 4.5 s.
- The commands in README.md.

### For the owner to decide
README.md or NOTES.md allows each of these, but each could hurt a user. Weeks count from now.

1. **A refused part leaves its test unprotected.** This is the open question in NOTES.md. With 8
   buckets and 800,000 searches a week, book A on `links` for 4,000,000 (weeks 1 to 10) and B on
   `spelling` for 400,000 (week 1). Adding `spelling` to A gets 409 `part_conflict`, even once B has
   finished. The next `spelling` test is then booked on all of A's buckets while A runs, and its
   owner gets no warning. A has started by then, so it can't be canceled and booked again. Should
   the part be recorded anyway, to keep later tests off?
2. **One more week can delay others by months, or be refused though there's room.** With 1,000
   buckets, 2 weeks of rest and 10^9 searches in each of weeks 1 to 36, book A for 500,000,000. Then
   book 500 tests for 64,000,000 each, on 100 other parts in turn. The last ends in week 28. Putting
   off by a week all that start after week 3 would let A run a week longer. But that extension moves
   437 tests, by up to 12 weeks, finds no room for 57, and gets 409 `no_room`. With pushing off it's
   possible, but one test slips by 27 weeks. The preview shows all of this, and it follows from the
   settled rules for the line and the search. Is that the cost that you meant to accept?
3. **An engineer's ordinary edits can hold off an extension.** On a calendar of 1,991 tests, an
   extension took under 3 s to plan. While the last test's deadline was changed every 2 s, to dates
   past the forecast that affect no move, it was planned over and over, and got 503 after 120 s.
   Nothing was saved, and the reply, "it can't be done now", doesn't say why.
4. **A large booking can come close to the server's limit of 1 s for a change.** With 1,000 buckets,
   no rest and 10^9 searches in each of 156 weeks, book 1,990 tests for 192,000,000 with `max_weeks`
   of 1, on 100 parts in turn. A booking for 19,000,000,000 on another part then took 0.8 to 0.9 s,
   where README.md gave 150 ms as the worst. None failed here, but on a slower machine it could get
   422.

## 2027-01-08, at 5ccb40f

**No bug was found.** This review looked where the one above didn't.

### What was tried
- Upgrades: data, sessions and idempotency keys from the builds at e6dd4bb and ee5abbf, which were
  then given parts, deadlines and slips. Going back to either build is refused, and loses nothing.
- The data folder: a second server on it, a link to it, replacing it while in use, and each file
  removed, cut short or changed. One cut went unnoticed, which is case 3 below.
- While a slow extension was planned: demoting its reviewer, logging them out, changing their
  password, canceling the test, SIGTERM, and hanging up and retrying. It was made once or not at
  all.
- One idempotency key across users, sessions, routes and bodies, and after a refusal or a demotion.
- Odd numbers and query strings, paging past canceled tests, and restarting with another admin's
  name or password, including a name that an outsider had taken.
- On the simulated clock and disk: a full disk, a power failure, old keys and sessions, and a clock
  that's set back to Sunday. That makes a test that began on Monday booked again, and logs a
  warning.
- Previews of up to 100 weeks on 33 large calendars, with pushing on and off. The slowest took 9.5
  s. With 24 previews at once, all agreed, and other requests waited under 1 s.
- Case 4 above, with up to 8 quotes or 3 more bookings at once, and with rests of up to 52 weeks.
  With that rest the booking took 0.99 s by itself, but none got 422.

### For the owner to decide
The four cases above are still open. Weeks count from now. Each case has 8 buckets and 800,000
searches a week.

1. **A test can get other buckets, and show no sign that it was moved.** With 2 weeks of rest, book
   A on `links` for 200,000 (week 1), and B the same with `not_before` in week 4. Both treat buckets
   0 and 2. Extend A by 1. B keeps week 4 but now treats 4 and 6, and shows `slipped_weeks` 0 and
   `slipped_by` null, as NOTES.md allows. The reviewer sees the move, though `delayed` is 0. B's
   owner has to compare the buckets to find out, and if they launch on the ones that they were first
   given, B runs on A's during its rest. Should a test show that its buckets have changed?
2. **A retry is only safe for a day.** README.md says that a write can be retried safely with an
   `Idempotency-Key`, and gives no limit. On the simulated clock, a booking that was repeated after
   23 hours got its first reply, and after 25 hours it was booked a second time. That's the server
   library's default. Is a day enough, and should README.md say so?
3. **A copy that's cut short can open with bookings missing.** Book 30 tests, kill the server, and
   cut `state.1` to three quarters of its data. The server starts with 15 tests, and books on the
   weeks that the others had. Its log says only that it removed an incomplete line, as it would
   after a crash. After a clean stop, the same cut is refused with exit code 4. README.md says
   nothing of backups. Should it say how to take one?
4. **A deadline can block an extension that has room for everyone.** With no rest, book these on
   `links`: A for 400,000 (week 1), B for 200,000 (week 2), and C and then D for 200,000 with
   `not_before` in week 3. D has `finish_by` on that week's Sunday. One more week for A isn't
   possible, since B pushes C, and C pushes D. Moving C to week 4 would do, and with pushing off the
   extension is possible, but B slips by 2 weeks. That follows from the settled line. Should a
   preview that finds no room say when pushing off would work?

## 2027-01-08, the owner's decisions

None of the cases above is still open.

| Review | Case | Decision |
|-|-|-|
| First | 1. A refused part | It stands, and README.md says that the part isn't recorded. The refusal now lists `conflicts` |
| First | 2. Long delays | The line stands. README.md suggests a preview with pushing off |
| First | 3. Edits that hold off an extension | Fixed |
| First | 4. A slow booking | Fixed |
| Second | 1. Unseen moves | Fixed, by `bucket_changes` |
| Second | 2. Retries | A day stands. README.md gives that, and a session's 30 days |
| Second | 3. Copies of the data | README.md says how to take a safe one |
| Second | 4. A deadline that blocks | The line stands. README.md suggests a preview with pushing off |
