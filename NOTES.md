# Notes

## Open questions
None.

## Rules that must always hold
src/rules.stet lists its guards by these numbers.

1. An experiment that alters one of my parts never has one of my buckets, while mine runs or rests.
   I get my full rest whether or not I stopped.
2. My treatment and comparison groups have the same number of buckets and the same dates, and no
   bucket is in both.
3. Any experiment that overlaps mine touches my two groups equally, with each of its own groups.
4. I'm booked for whole weeks, still to come and within my limits, in which each group is forecast
   to see the searches that I asked for. Only an extension takes me past `max_weeks`, and only a
   stop takes me below `min_weeks`.
5. Once my experiment has started, it keeps its buckets and its start. Only a stop cuts it short,
   and never before the current week is over.
6. An extension never loses my booking or starts it earlier. It moves mine only for the longer test,
   or for one ahead of me in line.
7. Only a reviewer extends a test. Only I or a reviewer can cancel or stop mine, change its deadline
   or add a part to it.
8. An extension never lowers my `searches`, or raises them by more than my length grew, apart from
   rounding up.
9. Unless the reviewer turns pushing off, nobody behind me in line makes my slip end later.
10. My test is never booked to end after my deadline.
11. No part is ever taken from my test, and adding one changes nobody's dates or buckets.
12. My test's buckets never change unless its `bucket_changes` rises.
13. The reviewer can see every move first. An extension that's saved makes exactly the moves that a
    preview would have shown at that moment.

## Other rules

### Booking
- A booking only runs in weeks that have a forecast, but its rest may go past them.
- Every bucket is taken to get the same share of a week's searches.
- Buckets are numbered from 0 and booked as twins (0 with 1, 2 with 3), one twin in each group.
- Unused buckets are booked before shared ones. Shared ones come two at a time, so a group may get
  one more than it needs.
- The search doesn't try every even overlap, so it can book later, or refuse, where some arrangement
  would fit. Three unrelated tests can each have all 1,000 buckets in one week, but not a fourth.
- A booking is planned again if the forecast or the rest changes before it's saved, or if other
  changes leave more than 12 weeks to search.

### Changing a test
- Canceling deletes an experiment, and moves no other forward.
- A stop keeps the test's `searches`, moves no other test, and can't be undone. In the last week it
  changes no date, but still rules out an extension.
- A change of deadline that leaves out `finish_by` gets 400.
- A name that no part could have, such as `Links`, counts as unregistered when it's added to a test.
  A body with no `name` gets 400 before the test is looked up.
- `part_conflict` comes after a part's other refusals.

### Extending
- A test that isn't stopped can be extended until its last week is over, even by too little to make
  up a shortfall. It keeps its buckets. Its limits on length rise to match, so it keeps the
  extension if it slips later.
- An extension multiplies `searches` by the new length over the old, and rounds up. That's capped at
  the longer booking's `expected_searches`, but `searches` never falls.
- A booking that has to move may get other buckets on the same dates, or another size and length
  within its limits, and so may even end sooner.
- If a slip can finish as soon without displacing anyone, it does, and after that the fewest buckets
  win. It tries to spare those who clash with neither the longer test nor a move that's settled
  before its own. If it can't spare them all, it doesn't try to push the fewest, or to avoid those
  with deadlines.
- Rule 9 takes the new places of those ahead of me as given. One of them may choose its buckets so
  as to spare one behind me, even if those are the buckets that I needed.
- A move changes `slipped_by` if it changes either the start or the end.
- An extension is planned again if the calendar changes before it's saved, unless the change is to a
  deadline that leaves its moves as they are, or to a booking that starts after they and the longer
  test have all rested. With pushing off, canceling such a booking does count if a move has no room.
- A preview or an extension refuses an unknown query parameter before it reads its inputs or looks
  up the test.

### Setting up
- A new length of rest doesn't apply to what's already booked, even if it hasn't started.
- The number of buckets can't change while there's any experiment. Finished ones are kept, so it's
  fixed for good once the first has started.
- A new forecast moves no booking, but changes its `expected_searches` and its `shortfall`.
- A part stays registered.

### Accounts
- Members are listed in the order that they joined, outsiders included.
- An admin can't change an admin's role, so can't be removed.
- An account whose password is lost can't be recovered, even if a thief changed it. An admin can
  make it an outsider, unless it's an admin's, and its owner joins again under another name.
