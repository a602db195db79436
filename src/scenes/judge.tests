// Judges a served calendar by the words of SPEC.md and NOTES.md. It reads only the API's JSON, and
// uses none of the server's code.
import json { Json }
import time { Date }

pub const bucket_count = 8

pub data Slot is Json {
  starts_on: Date,
  ends_on: Date,
  rests_through: Date,
  weeks: Int,
  expected_searches: Int,
  treatment: List<Int>,
  comparison: List<Int>,
}

pub data Served is Json {
  id: Text,
  parts: List<Text>,
  searches: Int,
  shortfall: Int,
  phase: Text,
  stopped: Bool,
  finish_by: Date?,
  slipped_weeks: Int,
  slipped_by: Text?,
  bucket_changes: Int,
  booking: Slot,
}

// What an experiment is owed.
pub data Terms {
  parts: List<Text>,
  searches: Int,
  not_before: Date,
  finish_by: Date?,
  min_weeks: Int,
  max_weeks: Int,
  max_buckets: Int,
  rest_weeks: Int,
  is_stopped: Bool = false,
}

// Rule 10.
pub fn Terms.is_in_time(self, ends_on: Date) -> Bool { ends_on <= (@finish_by else ends_on) }

// The searches that each bucket sees, by the week's Monday.
pub type Forecast = Map<Date, Int>

pub fn weeks_after(date: Date, weeks: Int) -> Date {
  Date.from_day_number(date.day_number() + 7 * weeks)
}

// The searches that one bucket sees in some weeks, or none unless they all have a forecast.
pub fn searches_in(forecast: Forecast, first: Date, weeks: Int) -> Int? {
  var total = 0
  for week in 0..weeks { total += try forecast.get(weeks_after(first, week)) }
  total
}

pub fn Slot.phase_on(self, date: Date) -> Text {
  if date < @starts_on { return "booked" }
  if date <= @ends_on { return "running" }
  if date <= @rests_through { "resting" } else { "finished" }
}

fn Slot.holds_during(self, first: Date, last: Date) -> Bool {
  @starts_on <= last and first <= @rests_through
}

// Rules 1 and 3.
pub fn clash(one: Served, other: Served) -> Bool {
  (ours, theirs) = (one.booking, other.booking)
  if not ours.holds_during(theirs.starts_on, theirs.rests_through) { return false }

  is_related = one.parts.any(part => other.parts.has(part))
  [theirs.treatment, theirs.comparison].any(group => {
    treated = ours.treatment.count(bucket => group.has(bucket))
    compared = ours.comparison.count(bucket => group.has(bucket))
    if is_related { treated + compared > 0 } else { treated != compared }
  })
}

pub fn clashes_with_any(one: Served, others: [Served]) -> Bool {
  others.any(other => clash(other, one))
}

// What's true of an experiment for as long as it's on the calendar, which includes rule 2.
pub fn expect_sound(served: Served, terms: Terms, forecast: Forecast, today: Date) {
  slot = served.booking
  buckets = slot.treatment + slot.comparison
  expect slot.treatment.size == slot.comparison.size and Set.of(buckets).size == buckets.size
  expect buckets.all(bucket => 0 <= bucket < bucket_count)
  expect 1 <= slot.treatment.size <= terms.max_buckets

  expect slot.starts_on.weekday() == 1 and slot.starts_on >= terms.not_before
  expect (terms.is_stopped or terms.min_weeks <= slot.weeks) and slot.weeks <= terms.max_weeks
  expect slot.ends_on.plus_days(1) == weeks_after(slot.starts_on, slot.weeks)
  expect slot.rests_through == weeks_after(slot.ends_on, terms.rest_weeks)
  expect served.finish_by == terms.finish_by and terms.is_in_time(slot.ends_on)
  expect served.phase == slot.phase_on(today) and served.stopped == terms.is_stopped

  expect served.parts == terms.parts and served.searches == terms.searches
  per_bucket = searches_in(forecast, slot.starts_on, slot.weeks)
  expect per_bucket.map(searches => searches * slot.treatment.size) == slot.expected_searches
  expect served.shortfall == max(terms.searches - slot.expected_searches, 0)
}

// The soonest that an experiment could end, using only buckets that nobody else holds.
pub fn soonest_unshared_end(
  terms: Terms,
  earliest: Date,
  forecast: Forecast,
  others: [Served],
) -> Date? {
  var ends = List<Date>()
  for start in forecast.keys().filter(monday => monday >= earliest) {
    for weeks in terms.min_weeks..=terms.max_weeks {
      per_bucket = searches_in(forecast, start, weeks) else break
      end = weeks_after(start, weeks).plus_days(-1) else panic("it's a date")
      var held = Set<Int>()
      for other in others {
        if other.booking.holds_during(start, weeks_after(end, terms.rest_weeks)) {
          held.extend(other.booking.treatment + other.booking.comparison)
        }
      }

      size = min((bucket_count - held.size) / 2, terms.max_buckets)
      if size * per_bucket >= terms.searches and terms.is_in_time(end) { ends.push(end) }
    }
  }

  ends.min()
}
