// What becomes of the other bookings when one is extended.
import ./booking { are_compatible, Booking, can_both_stand, RunWeeks }
import ./planner { Needs, Supply }

pub data Reservation { needs: Needs, booking: Booking }

// Returns the booking that each of `others` would have, or none for one that has no room left.
// Those that have to move choose their new places in the order that they're given.
pub fn make_way(extended: Booking, others: [Reservation], supply: Supply) -> List<Booking?> {
  claim result.size == others.size
  claim every index, other in others {
    if are_compatible(extended, other.booking) {
      result[index] == other.booking
    } else {
      is_fair_move(other, result[index], supply)
    }
  }

  var calendar: List<Booking> = [extended]
  for other in others {
    if are_compatible(extended, other.booking) { calendar.push(other.booking) }
  }

  var outcomes = List<Booking?>()
  for done, other in others {
    invariant every index in 0..done {
      if are_compatible(extended, others[index].booking) {
        outcomes[index] == others[index].booking
      } else {
        is_fair_move(others[index], outcomes[index], supply)
      }
    }

    if are_compatible(extended, other.booking) {
      outcomes.push(other.booking)
      continue
    }

    moved = planner.plan(other.needs, other.booking.start, supply, calendar)
    if moved is some(found) { calendar.push(found) }
    outcomes.push(moved)
  }

  outcomes
}

spec fn is_fair_move(was: Reservation, moved: Booking?, supply: Supply) -> Bool {
  found = moved else return true
  found.start >= was.booking.start and planner.meets(found, was.needs, supply)
}

// So extending a test that hasn't ended can't disturb one that has started.
pub proof fn only_later_bookings_are_in_the_way(
  original: Booking,
  weeks: RunWeeks,
  other: Booking,
) {
  claim if can_both_stand(original, other)
      and not can_both_stand(Booking { ..original, weeks }, other) {
    other.start >= booking.rest_end_of(original)
  }
}
