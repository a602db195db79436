// Plain values for the tests of planning.
import ./booking { Part, Searches }
import ./planner { Needs, SampleSize, Supply }

// Twenty buckets, with this much traffic in weeks 1, 2, 3 and so on.
pub fn supply_of(traffic: [Searches]) -> Supply {
  var supply = Supply { buckets: 20, forecast: Map() }
  for index, searches in traffic { supply.forecast[index + 1] = searches }
  supply
}

// Each bucket sees 100 searches a week, so the largest group sees 1,000.
pub fn steady(weeks: Size) -> Supply { supply_of(List<Searches>.filled(weeks, 2_000)) }

pub fn needing(part: Part, searches: SampleSize) -> Needs {
  Needs { parts: [part], searches, min_weeks: 1, max_weeks: 8, max_buckets: 10, rest_weeks: 2 }
}
