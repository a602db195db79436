// Plain values for the tests of planning.
import ./booking { Booking, Part, Searches }
import ./planner { Needs, SampleSize, Supply }
import ./slips { Reservation }
import ./weeks { Week }

// Twenty buckets, with this much traffic in weeks 1, 2, 3 and so on.
pub fn supply_of(traffic: [Searches]) -> Supply {
  var supply = Supply { buckets: 20, forecast: Map() }
  for index, searches in traffic { supply.forecast[index + 1] = searches }
  supply
}

// Each bucket sees 100 searches a week, so the largest group sees 1,000.
pub fn steady(weeks: Size) -> Supply { supply_of(List<Searches>.filled(weeks, 2_000)) }

pub fn needing(part: Part, searches: SampleSize) -> Needs {
  Needs { parts: [part], searches, min_weeks: 1, max_weeks: 8, max_buckets: 10, rest_weeks: 2 }
}

pub type Few = Int where 0 <= it <= 2
pub type Several = Int where 1 <= it <= 10

// A drawn proposal. Its ranges are small, so that wishes often get in each other's way.
pub data Wish { part: Few, size: Several, cap: Several, rest: Few, wait: Several }

pub fn Wish.needs(self) -> Needs {
  Needs { ..needing("part-{@part}", @size * 200), max_buckets: 11 - @cap, rest_weeks: @rest }
}

// Books each of `wanted` in turn, no sooner than its week, and returns those that fit.
pub fn reserve(
  wanted: [(Needs, Week)],
  supply: Supply,
  take calendar: List<Booking> = [],
) -> List<Reservation> {
  var reserved = List<Reservation>()
  for (needs, earliest) in wanted {
    found = planner.find_booking(needs, earliest, supply, calendar) else continue
    calendar.push(found)
    reserved.push(Reservation { needs, booking: found })
  }

  reserved
}
