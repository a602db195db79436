// What becomes of the other bookings when one is extended.
part proofs/slips

import ./booking { are_compatible, Booking, can_both_stand, end_of }
import ./planner { Needs, Supply }

pub data Reservation { needs: Needs, booking: Booking }

// Returns the booking that each of `others` would have, or none for one that has no room left.
// They're given in the order of the line.
pub fn make_way(
  extended: Booking,
  others: [Reservation],
  supply: Supply,
  may_push: Bool,
) -> List<Booking?> {
  claim makes_way(extended, others, supply, may_push, result)

  if may_push { keep_line(extended, others, supply) } else { fill_gaps(extended, others, supply) }
}

// One that has to move gives way only to those ahead of it, and may push those behind it.
fn keep_line(extended: Booking, others: [Reservation], supply: Supply) -> List<Booking?> {
  claim keeps_line(extended, others, supply, result)
  claim every turn, outcome in result {
    spares_if_it_can(extended, others, result[..turn], outcome, supply)
  }

  var outcomes = List<Booking?>()
  var new_places: List<Booking> = [extended], settled: List<Booking> = [extended]

  // Those that are settled, and those further back that could stay as things stand.
  var standing: List<Booking> = [extended]
    + others.map(other => other.booking).filter(booked => are_compatible(extended, booked))

  for done, other in others {
    invariant outcomes.size == done and lists_places(settled, extended, outcomes)
    invariant every booked: Booking {
      can_stay(extended, others, outcomes, booked)
        == every place in new_places { can_both_stand(place, booked) }
    }

    invariant every place in new_places { settled.has(place) }
    invariant every place in settled { standing.has(place) }
    invariant every place in standing {
      settled.has(place) or stands_behind(place, extended, others, outcomes)
    }

    invariant every turn in done..others.size {
      if every place in new_places { can_both_stand(place, others[turn].booking) } {
        standing.has(others[turn].booking)
      }
    }

    invariant every turn, outcome in outcomes {
      is_fair_turn(extended, others, outcomes[..turn], outcome, supply)
    }

    invariant every turn, outcome in outcomes {
      spares_if_it_can(extended, others, outcomes[..turn], outcome, supply)
    }

    if new_places.all(place => are_compatible(place, other.booking)) {
      prove is_fair_turn(extended, others, outcomes, other.booking, supply)
      proof others_still_stand(extended, others, outcomes, other.booking)
      settled.push(other.booking)
      outcomes.push(other.booking)
      continue
    }

    prove not can_stay(extended, others, outcomes, other.booking)
    outcome = planner.find_sparing(other.needs, other.booking.start, supply, settled, standing)
    proof preferred_place_is_fair(extended, others, outcomes, outcome, supply, settled, standing)
    proof others_still_stand(extended, others, outcomes, outcome)
    if outcome is some(moved) {
      prove moved != other.booking
      prove every place in settled { can_both_stand(moved, place) }
      spec stood = standing
      standing.retain(booked => are_compatible(moved, booked))
      standing.push(moved)
      prove every place: Booking {
        standing.has(place)
          == (place == moved or (stood.has(place) and can_both_stand(moved, place)))
      }

      settled.push(moved)
      new_places.push(moved)
    }

    outcomes.push(outcome)
  }

  proof fair_turns_add_no_clash(extended, others, supply, outcomes)
  outcomes
}

// One that has to move takes the first room that's left, and pushes nobody.
fn fill_gaps(extended: Booking, others: [Reservation], supply: Supply) -> List<Booking?> {
  claim fills_gaps(extended, others, supply, result)

  var outcomes = others.map(other => if are_compatible(extended, other.booking) {
    some(other.booking)
  } else {
    none
  })

  var calendar: List<Booking> = [extended] + outcomes.filter_map(outcome => outcome)
  for done, other in others {
    invariant every index in done..others.size {
      can_both_stand(extended, others[index].booking) or outcomes[index] is none
    }

    invariant calendar.has(extended) and every outcome in outcomes {
      if outcome is some(placed) { calendar.has(placed) }
    }

    invariant every placed in calendar { placed == extended or outcomes.has(placed) }
    invariant adds_no_clash(others, outcomes)
    invariant every index in 0..done { misses_no_room(extended, others, outcomes, index, supply) }

    if outcomes[done] is not none { continue }
    moved = planner.find_booking(other.needs, other.booking.start, supply, calendar) else continue
    calendar.push(moved)
    outcomes[done] = moved
  }

  outcomes
}

// The terms that the claims above are written in.

pub spec fn makes_way(
  extended: Booking,
  others: [Reservation],
  supply: Supply,
  may_push: Bool,
  outcomes: [Booking?],
) -> Bool {
  if may_push {
    keeps_line(extended, others, supply, outcomes)
  } else {
    fills_gaps(extended, others, supply, outcomes)
  }
}

pub spec fn keeps_line(
  extended: Booking,
  others: [Reservation],
  supply: Supply,
  outcomes: [Booking?],
) -> Bool {
  adds_no_clash(others, outcomes) and every index, outcome in outcomes {
    is_fair_turn(extended, others, outcomes[..index], outcome, supply)
  }
}

// Rules 6 and 9, for the next in line after those whose outcomes are `ahead`.
pub spec fn is_fair_turn(
  extended: Booking,
  others: [Reservation],
  ahead: [Booking?],
  outcome: Booking?,
  supply: Supply,
) -> Bool {
  was = others.get(ahead.size) else return false
  if can_stay(extended, others, ahead, was.booking) { return outcome == was.booking }

  (if outcome is some(moved) {
    planner.is_valid_booking(moved, was.needs, was.booking.start, supply, [extended])
      and every earlier in ahead {
        if earlier is some(place) { can_both_stand(moved, place) }
      }
  })
    and every rival: Booking {
      if fits_behind(rival, was, extended, ahead, supply) {
        outcome is some(moved) and end_of(moved) <= end_of(rival)
      }
    }
}

// If one that moves could end as soon on buckets that it would share with nobody who could stay, it
// displaces none of those, and takes no more buckets than that.
spec fn spares_if_it_can(
  extended: Booking,
  others: [Reservation],
  ahead: [Booking?],
  outcome: Booking?,
  supply: Supply,
) -> Bool {
  was = others.get(ahead.size) else return false
  moved = outcome else return true
  can_stay(extended, others, ahead, was.booking) or every rival: Booking {
    if fits_behind(rival, was, extended, ahead, supply)
        and end_of(rival) == end_of(moved)
        and every other: Booking {
          if stands_behind(other, extended, others, ahead) { booking.share_nothing(rival, other) }
        } {
      moved.treatment.size <= rival.treatment.size and every other: Booking {
        if stands_behind(other, extended, others, ahead) { can_both_stand(moved, other) }
      }
    }
  }
}

// A place that would do, and that shares nothing with the longer test or those ahead.
spec fn fits_behind(
  rival: Booking,
  was: Reservation,
  extended: Booking,
  ahead: [Booking?],
  supply: Supply,
) -> Bool {
  planner.is_unshared_booking(rival, was.needs, was.booking.start, supply, [extended])
    and every earlier in ahead {
      if earlier is some(place) { booking.share_nothing(rival, place) }
    }
}

// It isn't settled yet, and could stay as things stand.
spec fn stands_behind(
  booked: Booking,
  extended: Booking,
  others: [Reservation],
  ahead: [Booking?],
) -> Bool {
  can_stay(extended, others, ahead, booked)
    and any turn in ahead.size..others.size { others[turn].booking == booked }
}

// It clashes with neither the longer test nor the new place of one ahead of it.
pub spec fn can_stay(
  extended: Booking,
  others: [Reservation],
  ahead: [Booking?],
  booked: Booking,
) -> Bool {
  can_both_stand(extended, booked) and every index, earlier in ahead {
    if earlier is some(place) and others.get(index)?.booking != place {
      can_both_stand(place, booked)
    }
  }
}

pub spec fn fills_gaps(
  extended: Booking,
  others: [Reservation],
  supply: Supply,
  outcomes: [Booking?],
) -> Bool {
  outcomes.size == others.size
    and (every index, other in others { is_fair_outcome(extended, other, outcomes[index], supply) })
    and adds_no_clash(others, outcomes)
    and every index in 0..others.size { misses_no_room(extended, others, outcomes, index, supply) }
}

// One that isn't in the way stays. Any new place is out of the way, no earlier, and good enough.
pub spec fn is_fair_outcome(
  extended: Booking,
  was: Reservation,
  outcome: Booking?,
  supply: Supply,
) -> Bool {
  if can_both_stand(extended, was.booking) { return outcome == was.booking }
  moved = outcome else return true
  can_both_stand(extended, moved)
    and moved.start >= was.booking.start
    and planner.meets(moved, was.needs, supply)
}

pub spec fn adds_no_clash(others: [Reservation], outcomes: [Booking?]) -> Bool {
  outcomes.size == others.size and every i, one in outcomes {
    every j, other in outcomes {
      if i != j
          and one is some(a)
          and other is some(b)
          and can_both_stand(others[i].booking, others[j].booking) {
        can_both_stand(a, b)
      }
    }
  }
}

// If one has to move, it gets a place at least as good as any that the rest leave unshared.
pub spec fn misses_no_room(
  extended: Booking,
  others: [Reservation],
  outcomes: [Booking?],
  index: Int,
  supply: Supply,
) -> Bool {
  was = others.get(index) else return true
  can_both_stand(extended, was.booking) or every rival: Booking {
    if planner.is_unshared_booking(rival, was.needs, was.booking.start, supply, [extended])
        and every j, outcome in outcomes {
          if j != index and outcome is some(placed) { booking.share_nothing(rival, placed) }
        } {
      outcomes.get(index) is some(some(moved)) and planner.is_as_good(moved, rival)
    }
  }
}
