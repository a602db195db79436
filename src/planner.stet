// Chooses an experiment's weeks and buckets, trading the size of its audience against its length.
import ./booking { Booking, BucketCount, Part, RestWeeks, RunWeeks, Searches }
import ./room { Room }
import ./weeks { Week }

pub type SampleSize = Int where 1 <= it <= booking.max_weekly_searches * weeks.horizon
pub type GroupSize = Int where 1 <= it <= booking.max_buckets / 2

// What any booking for an experiment has to give it. `searches` and `max_buckets` are for each of
// its two groups.
pub data Needs {
  parts: List<Part>,
  searches: SampleSize,
  min_weeks: RunWeeks,
  max_weeks: RunWeeks,
  max_buckets: GroupSize,
  rest_weeks: RestWeeks,
}

// A week's searches are spread evenly over the buckets. A week with no forecast can't be booked.
pub data Supply { buckets: BucketCount, forecast: Map<Week, Searches> }

// Returns the booking that ends soonest, starts no sooner than `earliest` and suits `others`.
pub fn plan(needs: Needs, earliest: Week, supply: Supply, others: [Booking]) -> Booking? {
  claim if result is some(found) { found.start >= earliest and meets(found, needs, supply) }

  last_week = try supply.forecast.keys().max()
  var latest_first = List.filled_by(others.size, index => index)
  latest_first.sort_by_int(index => -others[index].rest_end())

  for final_week in earliest..=last_week {
    found = smallest_ending_at(final_week + 1, needs, earliest, supply, others, latest_first)
    if found is not none { return found }
  }

  none
}

// Of the bookings that end at `end`, returns the one with the fewest buckets, and then weeks.
//
// Each week that the start moves back only adds to the bookings that are overlapped, so one Room
// serves every length. `latest_first` has the indexes of `others` in the order that they're met.
fn smallest_ending_at(
  end: Week,
  needs: Needs,
  earliest: Week,
  supply: Supply,
  others: [Booking],
  latest_first: [Int],
) -> Booking? {
  claim if result is some(found) { found.start >= earliest and meets(found, needs, supply) }

  var room = Room(supply.buckets, needs.parts), met = 0, traffic = 0
  var best: Booking? = none
  for start in reverse max(earliest, end - needs.max_weeks)..end {
    invariant traffic == total_traffic(supply, start, end)

    traffic += supply.forecast.get(start) else break
    if end - start < needs.min_weeks or traffic == 0 { continue }
    needed = buckets_needed(needs.searches, traffic, supply.buckets)
    largest = if best is some(found) { found.treatment.size - 1 } else { needs.max_buckets }
    if needed > largest { continue }

    for index in latest_first[met..] {
      other = others[index]
      if other.rest_end() <= start { break }
      if other.start < end + needs.rest_weeks { room.add(other) }
      if room.capacity() == 0 { return best }
      met += 1
    }

    size = room.size_for(needed) else continue
    if size > largest { continue }
    best = Booking {
      parts: needs.parts,
      treatment: room.pick(size),
      start,
      weeks: end - start,
      rest_weeks: needs.rest_weeks,
    }
  }

  best
}

// The fewest buckets that see `searches`, if all of the buckets together see `traffic`.
fn buckets_needed(searches: SampleSize, traffic: Int, buckets: BucketCount) -> Int {
  require traffic > 0
  claim result * traffic >= searches * buckets > (result - 1) * traffic

  (searches * buckets).ceil_div(traffic)
}

pub spec fn meets(found: Booking, needs: Needs, supply: Supply) -> Bool {
  traffic = total_traffic(supply, found.start, found.start + found.weeks)
  found.treatment.size * traffic >= needs.searches * supply.buckets
    and found.treatment.size <= needs.max_buckets
    and needs.min_weeks <= found.weeks <= needs.max_weeks
    and found.parts == needs.parts
    and found.rest_weeks == needs.rest_weeks
}

spec fn total_traffic(supply: Supply, start: Week, end: Week) -> Int {
  if start >= end { return 0 }
  (supply.forecast.get(start) else 0) + total_traffic(supply, start + 1, end)
}
