// A booking that's planned ahead of the change that saves it.
import ./booking { Booking }
import ./planner { Needs, Supply }
import ./replanning { Outdated }
import ./weeks { Week }

// What `planner.find_booking` returned, along with all that it depended on.
pub type BookingPlan {
  pub readonly needs: Needs,
  pub readonly earliest: Week,
  pub readonly supply: Supply,
  pub readonly others: List<Booking>,
  pub readonly found: Booking?,
}
  claim planner.is_best_booking(@found, @needs, @earliest, @supply, @others)

pub fn BookingPlan.new(
  take needs: Needs,
  earliest: Week,
  take supply: Supply,
  take others: List<Booking>,
) -> BookingPlan {
  found = planner.find_booking(needs, earliest, supply, others)
  BookingPlan { needs, earliest, supply, others, found }
}

// What `planner.find_booking` would return now. It fails if it would take a new plan to know.
// Bookings that are made together tend to want the same buckets, so this goes on with the search,
// where they would otherwise keep outdating each other.
pub fn BookingPlan.revised(
  self,
  needs: Needs,
  earliest: Week,
  supply: Supply,
  others: [Booking],
) -> Booking? {
  claim if succeeds {
    planner.is_best_booking(result, needs, earliest, supply, others)
  }

  claim if @needs == needs and @earliest == earliest and @supply == supply and @others == others {
    succeeds and result == @found
  }

  if @needs != needs or @earliest != earliest or @supply != supply { fail Outdated {} }
  if @others == others { return @found }
  resume_search(try @first_hopeful_week(others), needs, earliest, supply, others)
}

// The first week that could now be its final one, if any could. A new booking only takes room away,
// so a week that was ruled out is worth another try only if it reaches one that has gone.
fn BookingPlan.first_hopeful_week(self, others: [Booking]) -> Week? {
  claim every rival: Booking {
    if planner.is_unshared_booking(rival, @needs, @earliest, @supply, others) {
      result is some(week) and booking.end_of(rival) > week
    }
  }

  remaining = Set.of(others)
  gone = @others.filter(other => not remaining.has(other))
  var hopeful = gone.map(other => max(other.start - @needs.rest_weeks, @earliest))
  if @found is some(found) { hopeful.push(found.end() - 1) }

  prove every rival: Booking {
    if planner.is_unshared_booking(rival, @needs, @earliest, @supply, others)
        and every week in hopeful { booking.end_of(rival) <= week } {
      planner.is_unshared_booking(rival, @needs, @earliest, @supply, @others)
    }
  }

  hopeful.min()
}

// Trying this many weeks takes well under a second on any calendar, so a change can afford it.
const resumed_weeks = 12

// Does the rest of the planner's search, when it's known that no final week before `first_week`
// will do. It fails if that would take more than a few weeks.
fn resume_search(
  first_week: Week,
  needs: Needs,
  earliest: Week,
  supply: Supply,
  others: [Booking],
) -> Booking? {
  proved require planner.has_no_room_before(first_week, needs, earliest, supply, others)
  claim if succeeds {
    planner.is_best_booking(result, needs, earliest, supply, others)
  }

  last_week = first_week + resumed_weeks - 1
  found = planner.soonest_between(first_week, last_week, needs, earliest, supply, others)
  has_more = supply.forecast.keys().any(week => week > last_week and needs.allows_end(week + 1))
  if found is none and has_more { fail Outdated {} }
  found
}
