// What becomes of the other bookings when one is extended.
import ./booking { are_compatible, Booking, can_both_stand, RunWeeks }
import ./planner { Needs, Supply }

pub data Reservation { needs: Needs, booking: Booking }

// What `make_way` returned, along with all that it depended on. So it can be worked out ahead of a
// change, which only has to check that it still applies.
pub type Plan {
  pub readonly extended: Booking,
  pub readonly others: List<Reservation>,
  pub readonly supply: Supply,
  pub readonly outcomes: List<Booking?>,
}
  claim makes_way(@extended, @others, @supply, @outcomes)

pub fn Plan.new(
  take extended: Booking,
  take others: List<Reservation>,
  take supply: Supply,
) -> Plan {
  claim result.is_for(extended, others, supply)

  outcomes = make_way(extended, others, supply)
  Plan { extended, others, supply, outcomes }
}

pub fn Plan.is_for(self, extended: Booking, others: [Reservation], supply: Supply) -> Bool {
  @extended == extended and @others == others and @supply == supply
}

// Returns the booking that each of `others` would have, or none for one that has no room left.
// Those that have to move choose their new places in the order that they're given.
pub fn make_way(extended: Booking, others: [Reservation], supply: Supply) -> List<Booking?> {
  claim makes_way(extended, others, supply, result)

  var outcomes = others.map(other => if are_compatible(extended, other.booking) {
    some(other.booking)
  } else {
    none
  })

  var calendar: List<Booking> = [extended] + outcomes.filter_map(outcome => outcome)
  for done, other in others {
    invariant every index in done..others.size {
      can_both_stand(extended, others[index].booking) or outcomes[index] is none
    }

    invariant calendar.has(extended) and every outcome in outcomes {
      if outcome is some(placed) { calendar.has(placed) }
    }

    invariant every placed in calendar { placed == extended or outcomes.has(placed) }
    invariant adds_no_clash(others, outcomes)
    invariant every index in 0..done { misses_no_room(extended, others, outcomes, index, supply) }

    if outcomes[done] is not none { continue }
    moved = planner.plan(other.needs, other.booking.start, supply, calendar) else continue
    calendar.push(moved)
    outcomes[done] = moved
  }

  outcomes
}

// The terms that the claims above are written in.

pub spec fn makes_way(
  extended: Booking,
  others: [Reservation],
  supply: Supply,
  outcomes: [Booking?],
) -> Bool {
  outcomes.size == others.size
    and (every index, other in others { is_fair_outcome(extended, other, outcomes[index], supply) })
    and adds_no_clash(others, outcomes)
    and every index in 0..others.size { misses_no_room(extended, others, outcomes, index, supply) }
}

// One that isn't in the way stays. Any new place is out of the way, no earlier, and good enough.
pub spec fn is_fair_outcome(
  extended: Booking,
  was: Reservation,
  outcome: Booking?,
  supply: Supply,
) -> Bool {
  if can_both_stand(extended, was.booking) { return outcome == was.booking }
  moved = outcome else return true
  can_both_stand(extended, moved)
    and moved.start >= was.booking.start
    and planner.meets(moved, was.needs, supply)
}

pub spec fn adds_no_clash(others: [Reservation], outcomes: [Booking?]) -> Bool {
  outcomes.size == others.size and every i, one in outcomes {
    every j, other in outcomes {
      if i != j
          and one is some(a)
          and other is some(b)
          and can_both_stand(others[i].booking, others[j].booking) {
        can_both_stand(a, b)
      }
    }
  }
}

// If one has to move, it gets a place at least as good as any that the rest leave unshared.
pub spec fn misses_no_room(
  extended: Booking,
  others: [Reservation],
  outcomes: [Booking?],
  index: Int,
  supply: Supply,
) -> Bool {
  was = others.get(index) else return true
  can_both_stand(extended, was.booking) or every rival: Booking {
    if planner.is_unshared_plan(rival, was.needs, was.booking.start, supply, [extended])
        and every j, outcome in outcomes {
          if j != index and outcome is some(placed) { booking.share_nothing(rival, placed) }
        } {
      outcomes.get(index) is some(some(moved)) and planner.is_as_good(moved, rival)
    }
  }
}

// So extending a test that hasn't ended can't disturb one that has started.
pub proof fn only_later_bookings_are_in_the_way(
  original: Booking,
  weeks: RunWeeks,
  other: Booking,
) {
  claim if can_both_stand(original, other)
      and not can_both_stand(Booking { ..original, weeks }, other) {
    other.start >= booking.rest_end_of(original)
  }
}
