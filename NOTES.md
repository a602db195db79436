# Notes

## Open questions
None.

## Rules that must always hold
1. An experiment that alters one of my parts never has one of my buckets, while mine runs or rests.
   I get my full rest whether or not I stopped.
2. My treatment and comparison groups have the same number of buckets and the same dates, and no
   bucket is in both.
3. Any experiment that overlaps mine touches my two groups equally, with each of its own groups.
4. I'm booked for whole weeks, still to come and within my limits, in which each group is forecast
   to see the searches that I asked for. Only a reviewer's extension takes me past `max_weeks`, and
   only a stop takes me below `min_weeks`.
5. Once my experiment has started, it keeps its buckets and its start. Only a stop, by me or a
   reviewer, cuts it short, and never before the current week is over.
6. An extension never loses my booking or starts it earlier. It moves mine only for the longer test,
   or for one ahead of me in line, and the reviewer can see every move first.
7. Only a reviewer extends a test, and only I or a reviewer can cancel or stop mine, or change its
   deadline.
8. An extension never lowers my `searches`, or raises them by more than my length grew, apart from
   rounding up.
9. Unless the reviewer turns pushing off, nobody behind me in line makes my slip end later.
10. My test is never booked to end after my deadline.
11. Adding a part changes nobody's dates or buckets.
12. Only I or a reviewer can add a part to my test, and none is ever taken from it.
13. My test's buckets never change unless its `bucket_changes` rises.
14. An extension that's saved makes exactly the moves that a preview would have shown at that moment.

## Other rules
The owner has settled these, which SPEC.md left open.
- A rest is two weeks, unless an admin sets another length. That doesn't apply to what's already
  booked, even if it hasn't started.
- The comparison group rests too.
- A resting experiment counts as overlapping, so an unrelated one may use its buckets only evenly.
- The searches that a test needs are for each group.
- The earliest finish wins, and then the fewest buckets.
- The line is the order of starts before an extension, with ties in the order of booking. One that
  has to move gets the earliest finish that suits the longer test and everyone ahead of it, and may
  push those behind it. If it can finish that soon without displacing anyone, it does. After that,
  the fewest buckets win.
- Rule 9 takes the new places of those ahead of me as given. One of them may choose its buckets so as
  to spare one behind me, even if those are the buckets that I needed.
- With pushing off, a booking that slips takes the first room that's left, so it may lose its place.
- The line stands even where one more week delays others by months, or finds no room.
- A part that would break rule 1 gets 409 `part_conflict`, after the other refusals, even if the other
  test hasn't started or has finished.
- The search doesn't try every even overlap, so it can book later, or refuse, where some arrangement
  would fit. Three unrelated tests can each have all 1,000 buckets in one week, but not a fourth.
- An admin can't change an admin's role, so can't be removed.
- The number of buckets can't change while there's any experiment. Finished ones are kept, so it's
  fixed for good once the first has started.
- An account whose password is lost can't be recovered, even if a thief changed it. An admin can make
  it an outsider, unless it's an admin's, and its owner joins again under another name.

And these are the rest.
- A booking starts next Monday at the soonest, and only runs in weeks that have a forecast. Its rest
  may go past the forecast.
- Every bucket is taken to get the same share of a week's searches.
- Buckets are numbered from 0 and booked as twins (0 with 1, 2 with 3), one twin in each group.
- Unused buckets are booked before shared ones. Shared ones come two at a time, so a group may get
  one more than it needs.
- A new forecast moves no booking, but changes its `expected_searches` and its `shortfall`. The reply
  lists every booked or running test that's short and isn't stopped, even if it was short already.
- A part stays registered.
- A name that no part could have, such as `Links`, counts as unregistered when it's added to a test.
  A body with no `name` gets 400 before the test is looked up.
- A quote ignores the limit on unfinished experiments, so at that limit its booking is refused.
- Otherwise a booking gets the answer that its quote gave, if the calendar hasn't changed. If that
  changes while it's planned, it gets what a new quote would.
- Canceling deletes an experiment, and moves no other forward.
- Stopping a test makes the current week its last, keeps its `searches`, and moves no other. It can't
  be undone. In the last week it changes no date, but still rules out an extension.
- A test that isn't stopped can be extended until its last week is over, even by too little to make
  up a shortfall. It keeps its buckets. Its limits on length rise to match, so it keeps the extension
  if it slips later.
- An extension multiplies `searches` by the new length over the old, and rounds up. That's capped at
  the longer booking's `expected_searches`, but `searches` never falls.
- An extension is planned again if the calendar changes before it's saved, unless the change is to a
  deadline that leaves its moves as they are, or to a booking that starts after they and the longer
  test have all rested. With pushing off, canceling such a booking does count if a move has no room.
- A booking is planned again if the forecast or the rest changes before it's saved, or if other
  changes leave more than 12 weeks to search.
- If either goes on being planned again for two minutes, it gets 503 and saves nothing.
- A booking that has to move may get other buckets on the same dates, or another size and length
  within its limits, and so may even end sooner.
- A slip tries to spare those who clash with neither the longer test nor a move that's settled before
  its own. If it can't spare them all, it doesn't try to push the fewest, or to avoid those with
  deadlines.
- A move changes `slipped_by` if it changes either the start or the end.
- A change of deadline that leaves out `finish_by` gets 400, and doesn't clear it. A stopped test's
  deadline can be changed until its last week is over.
- Only a preview and an extension refuse an unknown query parameter. They do so before they read
  their inputs or look up the test.
- Members are listed in the order that they joined, outsiders included.
- Anyone who's signed in can change their own password, which ends all of their sessions.
- The limits are 1,000 buckets, 156 weeks of forecast ahead or of one test, 52 weeks of rest, 10^12
  searches a week, 10,000 parts, 20 parts in a test and 2,000 unfinished experiments.
