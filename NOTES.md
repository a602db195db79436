# Notes

## Open questions
SPEC.md leaves these open. Each says what the service does until the owner decides otherwise.

- **How long is a rest?** Two weeks, unless an admin sets another length.
- **Does the comparison group rest too?** Yes. "Never share a bucket" is read as covering both groups.
- **Does a resting experiment count as overlapping?** Yes. Its users are still influenced, so an
  unrelated experiment may use its buckets only evenly.
- **Are the searches needed for each group, or for both together?** For each group.
- **Which wins, a small audience or a short test?** The earliest finish, and then the fewest buckets.
  A request can cap its audience or set a minimum length to get a smaller, longer test.
- **Does a booking that slips push back the ones behind it?** No. It takes the first room that's
  left, so an extension moves as few bookings as it can, but one of them may lose its place in line.
  With twenty tests queued for all of one part's buckets, one more week for the first sends the
  second back by 57. Pushing them all back would cost each one week.
- **Can a running test be stopped?** No, not even by an admin, and an extension can't be undone. So
  a few extra zeros in `searches`, if nobody cancels in time, can hold a part for three years.
- **Should anyone be told when a new forecast leaves a test short?** Nobody is. It only shows as
  `expected_searches` below `searches`, and the test can be extended by too little to make that up.
- **Should a longer rest apply to what's already booked?** It doesn't, even if that hasn't started.
- **Is it worth searching harder for even overlaps?** The search doesn't try them all, so it can book
  later, or refuse, where some arrangement would fit. Three unrelated tests can each have all 1,000
  buckets in one week. A fourth would fit too, but gets fewer buckets for longer, or waits.
- **How is an admin removed?** There's no way, since an admin can't change an admin's role. Nor can
  anyone change a password, or list the members' ids, which a change of role needs.
- **Will the number of buckets ever change?** It can't while there's any experiment, and finished
  ones are kept, so it's fixed for good once the first has started.

## Rules that must always hold
1. An experiment that alters one of my parts never has one of my buckets, while mine runs or rests.
2. My treatment and comparison groups have the same number of buckets and the same dates, and no
   bucket is in both.
3. Any experiment that overlaps mine touches my two groups equally, with each of its own groups.
4. I'm booked for whole weeks, still to come and within my limits, in which each group is forecast
   to see the searches that I asked for. Only a reviewer's extension takes me past `max_weeks`.
5. Once my experiment has started, it keeps its buckets and its start, and is never cut short.
6. An extension never loses my booking or starts it earlier, and moves it only if it's in the way.
   The reviewer can see those moves first.
7. Only a reviewer extends a test, and only I or a reviewer can cancel mine.
8. An extension never lowers my `searches`, or raises them by more than my length grew, apart from
   rounding up.

## Other rules
- A booking starts next Monday at the soonest, and only runs in weeks that have a forecast. Its rest
  may go past the forecast.
- Every bucket is taken to get the same share of a week's searches.
- Buckets are numbered from 0 and booked as twins (0 with 1, 2 with 3), one twin in each group.
- Unused buckets are booked before shared ones. Shared ones come two at a time, so a group may get
  one more than it needs.
- A new forecast moves no booking, but changes its `expected_searches`.
- A part can't be removed.
- A quote ignores the limit on unfinished experiments, so at that limit its booking is refused.
- Canceling deletes an experiment, and moves no other forward.
- A test can be extended until its last week is over, and keeps its buckets. Its limits on length
  rise to match, so it keeps the extension if it slips later.
- An extension multiplies `searches` by the new length over the old, and rounds up. That's capped at
  the longer booking's `expected_searches`, but `searches` never falls.
- An extension is planned again if the calendar changes before it's saved. If that goes on for two
  minutes, it gets 503 and saves nothing.
- Bookings that have to move choose in the order that they were due to start. One may get other
  buckets on the same dates, or another size and length within its limits, and so may even end sooner.
- The limits are 1,000 buckets, 156 weeks of forecast ahead or of one test, 52 weeks of rest, 10^12
  searches a week, 10,000 parts, 20 parts in a proposal and 2,000 unfinished experiments.
