// What an experiment reserves, and when two reservations can both stand.
//
// Buckets are booked as twins: 0 with 1, 2 with 3, and so on. One twin is treated and the other is
// its comparison, so a booking only stores its treatment group and one set of dates.
import json { Json }
import ./weeks { Week }

// The name of a part of the ranking. It has one spelling, so equal parts have equal names.
pub type Part = Text
  where 1 <= it.size <= 64 and it.bytes.all(c => c is 'a'..='z' | '0'..='9' | '-'),
    "must be 1 to 64 lower-case letters, digits or hyphens"

pub const max_parts_per_test = 20
pub const max_bucket_count = 1_000
pub const max_weekly_searches = 1_000_000_000_000

pub type BucketCount = Int
  where 2 <= it <= max_bucket_count and it % 2 == 0, "must be an even number from 2 to 1000"

pub type Searches = Int where 0 <= it <= max_weekly_searches
pub type RestWeeks = Int where 0 <= it <= 52
pub type RunWeeks = Int where 1 <= it <= weeks.horizon

pub type Bucket = Int where 0 <= it < max_bucket_count

pub fn twin(bucket: Bucket) -> Bucket {
  claim result != bucket and result / 2 == bucket / 2

  if bucket % 2 == 0 { bucket + 1 } else { bucket - 1 }
}

// Buckets in rising order, of which no two are twins.
pub type Group = List<Bucket>
  where it.size >= 1 and every i in 1..it.size { it[i - 1] / 2 < it[i] / 2 }

pub data Booking {
  parts: List<Part>,
  treatment: Group,
  start: Week,
  weeks: RunWeeks,
  rest_weeks: RestWeeks,
}

pub fn Booking.comparison(self) -> List<Bucket> {
  claim result == twins(@treatment) and result.size == @treatment.size
  claim every bucket in result { not @treatment.has(bucket) }
  claim every i in 1..result.size {
    result[i - 1] < result[i] and @treatment[i - 1] < @treatment[i]
  }

  @treatment.map(bucket => twin(bucket))
}

// The first week in which it no longer runs.
pub fn Booking.end(self) -> Week { @start + @weeks }

// The first week in which it no longer rests.
pub fn Booking.rest_end(self) -> Week { @end() + @rest_weeks }

pub type Phase = booked | running | resting | finished
pub Phase is Json

pub fn Booking.phase(self, week: Week) -> Phase {
  if week < @start { return :booked }
  if week < @end() { return :running }
  if week < @rest_end() { :resting } else { :finished }
}

// Whether there's a week in which each of the two runs or rests.
pub fn Booking.overlaps(self, other: Booking) -> Bool {
  claim result == share_a_week(self, other)

  @start < other.rest_end() and other.start < @rest_end()
}

pub fn Booking.alters_any(self, parts: [Part]) -> Bool { @parts.any(part => parts.has(part)) }

// Whether both can be on the calendar. This judges the planner's choices, so it shares none of the
// planner's reasoning about buckets.
pub fn are_compatible(a: Booking, b: Booking) -> Bool {
  claim result == can_both_stand(a, b)

  if not a.overlaps(b) { return true }
  (alike, opposite) = count_shared(a.treatment, b.treatment)
  proof none_in_both(a.treatment, b.treatment)

  // Parts are slow to compare, and most bookings share no bucket.
  alike == opposite and (alike == 0 or not a.alters_any(b.parts))
}

// Returns how many of `ours` are among `theirs`, and how many have their twin there.
fn count_shared(ours: [Bucket], theirs: [Bucket]) -> (Int, Int) {
  claim result.0 == in_both(ours, theirs) and result.0 == in_both(twins(ours), twins(theirs))
  claim result.1 == in_both(twins(ours), theirs) and result.1 == in_both(ours, twins(theirs))

  var is_theirs = [false; max_bucket_count]
  for bucket in theirs { is_theirs[bucket] = true }

  proof twins_mirror(ours, theirs)
  proof count_same(ours, bucket => is_theirs[bucket], bucket => theirs.has(bucket))
  proof count_same(ours, bucket => is_theirs[twin(bucket)], bucket => theirs.has(twin(bucket)))
  (ours.count(bucket => is_theirs[bucket]), ours.count(bucket => is_theirs[twin(bucket)]))
}

// The terms that the claims above are written in.

// Rules 1 and 3, for two bookings.
pub spec fn can_both_stand(a: Booking, b: Booking) -> Bool {
  if not share_a_week(a, b) { return true }
  if are_related(a.parts, b.parts) { share_no_bucket(a, b) } else { touch_equally(a, b) }
}

pub spec fn are_related(ours: [Part], theirs: [Part]) -> Bool {
  any part in ours { theirs.has(part) }
}

pub spec fn share_a_week(a: Booking, b: Booking) -> Bool {
  claim result == (a.start < rest_end_of(b) and b.start < rest_end_of(a))

  first = max(a.start, b.start)
  prove if a.start < rest_end_of(b) and b.start < rest_end_of(a) {
    holds(a, first) and holds(b, first)
  }

  any week: Week { holds(a, week) and holds(b, week) }
}

spec fn holds(booking: Booking, week: Week) -> Bool { booking.start <= week < rest_end_of(booking) }

pub spec fn end_of(booking: Booking) -> Int { booking.start + booking.weeks }

pub spec fn rest_end_of(booking: Booking) -> Int { end_of(booking) + booking.rest_weeks }

spec fn twins(group: [Bucket]) -> [Bucket] { group.map(bucket => twin(bucket)) }

spec fn in_both(ours: [Bucket], theirs: [Bucket]) -> Int {
  ours.count(bucket => theirs.has(bucket))
}

spec fn are_apart(ours: [Bucket], theirs: [Bucket]) -> Bool {
  every bucket in ours { not theirs.has(bucket) }
}

pub spec fn share_no_bucket(a: Booking, b: Booking) -> Bool {
  are_apart(a.treatment, b.treatment)
    and are_apart(a.treatment, twins(b.treatment))
    and are_apart(twins(a.treatment), b.treatment)
    and are_apart(twins(a.treatment), twins(b.treatment))
}

// Whether they never hold a bucket in the same week.
pub spec fn share_nothing(a: Booking, b: Booking) -> Bool {
  not share_a_week(a, b) or share_no_bucket(a, b)
}

// Each group of one has the same number of buckets in each group of the other.
spec fn touch_equally(a: Booking, b: Booking) -> Bool {
  both_treated = in_both(a.treatment, b.treatment)
  in_both(a.treatment, twins(b.treatment)) == both_treated
    and in_both(twins(a.treatment), b.treatment) == both_treated
    and in_both(twins(a.treatment), twins(b.treatment)) == both_treated
}

proof fn none_in_both(ours: [Bucket], theirs: [Bucket]) {
  claim (in_both(ours, theirs) == 0) == are_apart(ours, theirs)
}

proof fn twins_mirror(ours: [Bucket], theirs: [Bucket]) {
  claim in_both(twins(ours), twins(theirs)) == in_both(ours, theirs)
  claim in_both(twins(ours), theirs) == ours.count(bucket => theirs.has(twin(bucket)))
  claim in_both(ours, twins(theirs)) == in_both(twins(ours), theirs)

  if ours.last() is some(last) {
    rest = ours[..ours.size - 1]
    twins_mirror(rest, theirs)
    prove twins(theirs).has(last) == theirs.has(twin(last))
    prove twins(theirs).has(twin(last)) == theirs.has(last)
  }
}

// So it doesn't matter which of two bookings came first.
pub proof fn order_is_ignored(a: Booking, b: Booking) {
  about can_both_stand(a, b)
  claim can_both_stand(a, b) == can_both_stand(b, a)

  in_both_either_way(a.treatment, b.treatment)
  in_both_either_way(a.treatment, twins(b.treatment))
  in_both_either_way(twins(a.treatment), b.treatment)
  in_both_either_way(twins(a.treatment), twins(b.treatment))
}

pub proof fn has_no_repeats(group: Group) {
  claim group.all_distinct(bucket => bucket / 2)
  claim group.all_distinct(bucket => bucket) and twins(group).all_distinct(bucket => bucket)
}

proof fn in_both_either_way(ours: [Bucket], theirs: [Bucket]) {
  require ours.all_distinct(bucket => bucket), theirs.all_distinct(bucket => bucket)
  claim in_both(ours, theirs) == in_both(theirs, ours)

  pigeonhole(ours.filter(b => theirs.has(b)), b => b, theirs.filter(b => ours.has(b)))
  pigeonhole(theirs.filter(b => ours.has(b)), b => b, ours.filter(b => theirs.has(b)))
}

// The rule on even overlap can be read off the treatment groups alone.
pub proof fn equal_by_twins(a: Booking, b: Booking) {
  claim touch_equally(a, b)
    == (a.treatment.count(bucket => b.treatment.has(bucket))
      == a.treatment.count(bucket => b.treatment.has(twin(bucket))))

  twins_mirror(a.treatment, b.treatment)
}
