# Notes

## Open questions
SPEC.md leaves these open. Each says what the service does until the owner decides otherwise.

- **How long is a rest?** Two weeks, unless an admin sets another length.
- **Does the comparison group rest too?** Yes. "Never share a bucket" is read as covering both groups.
- **Does a resting experiment count as overlapping?** Yes. Its users are still influenced, so an
  unrelated experiment may use its buckets only evenly.
- **Are the searches needed for each group, or for both together?** For each group.
- **Which wins, a small audience or a short test?** The earliest finish, and then the fewest buckets.
  A request can cap its audience or set a minimum length to get a smaller, longer test.
- **Does a booking that slips push back the ones behind it?** No. It takes the first room that's
  left, so an extension moves as few bookings as it can, but one of them may lose its place in line.

## Rules that must always hold
1. An experiment that alters one of my parts never has one of my buckets, while mine runs or rests.
2. My treatment and comparison groups have the same number of buckets and the same dates, and no
   bucket is in both.
3. Any experiment that overlaps mine touches my two groups equally, with each of its own groups.
4. I'm booked for whole weeks, still to come and within my limits, in which each group is forecast
   to see the searches that I asked for.
5. Once my experiment has started, it keeps its buckets and its start, and is never cut short.
6. An extension never loses my booking or starts it earlier, and moves it only if it's in the way.
   The reviewer can see those moves first.
7. Only a reviewer extends a test, and only I or a reviewer can cancel mine.
