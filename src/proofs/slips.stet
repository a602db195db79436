// The lemmas behind the claims about the line, and a term that only its loop needs.
part of slips

spec fn lists_places(places: [Booking], extended: Booking, outcomes: [Booking?]) -> Bool {
  places.has(extended)
    and (every outcome in outcomes {
      if outcome is some(place) { places.has(place) }
    })
    and every place in places { place == extended or outcomes.has(place) }
}

// Settling the next in line leaves those behind it standing, unless it moves into their way.
proof fn others_still_stand(
  extended: Booking,
  others: [Reservation],
  ahead: [Booking?],
  outcome: Booking?,
) {
  require ahead.size < others.size
  claim every place: Booking {
    if stands_behind(place, extended, others, ahead)
        and place != others[ahead.size].booking
        and if outcome is some(taken) {
          taken == others[ahead.size].booking or can_both_stand(taken, place)
        } {
      stands_behind(place, extended, others, ahead + [outcome])
    }
  }
}

// What `planner.find_sparing` claims of its two lists is what the line needs of a move.
proof fn preferred_place_is_fair(
  extended: Booking,
  others: [Reservation],
  ahead: [Booking?],
  outcome: Booking?,
  supply: Supply,
  settled: [Booking],
  standing: [Booking],
) {
  require ahead.size < others.size, lists_places(settled, extended, ahead)
  require every place in standing {
    settled.has(place) or stands_behind(place, extended, others, ahead)
  }

  require every place: Booking {
    if stands_behind(place, extended, others, ahead) { standing.has(place) }
  }

  require not can_stay(extended, others, ahead, others[ahead.size].booking)
  require if outcome is some(found) {
    was = others[ahead.size]
    planner.is_valid_booking(found, was.needs, was.booking.start, supply, settled)
  }

  require every rival: Booking {
    was = others[ahead.size]
    if planner.is_unshared_booking(rival, was.needs, was.booking.start, supply, settled) {
      outcome is some(found) and planner.is_preferred(found, rival, standing)
    }
  }

  claim is_fair_turn(extended, others, ahead, outcome, supply)
  claim spares_if_it_can(extended, others, ahead, outcome, supply)

  next = others[ahead.size]
  prove every rival: Booking {
    if fits_behind(rival, next, extended, ahead, supply) {
      planner.is_unshared_booking(rival, next.needs, next.booking.start, supply, settled)
    }
  }
}

proof fn fair_turns_add_no_clash(
  extended: Booking,
  others: [Reservation],
  supply: Supply,
  outcomes: [Booking?],
) {
  require outcomes.size == others.size
  require every turn, outcome in outcomes {
    is_fair_turn(extended, others, outcomes[..turn], outcome, supply)
  }

  claim adds_no_clash(others, outcomes)
}

// Nothing moves until the line reaches one that's in the longer test's way.
pub proof fn front_of_line_stays(
  extended: Booking,
  others: [Reservation],
  supply: Supply,
  outcomes: [Booking?],
  count: Int,
) {
  require keeps_line(extended, others, supply, outcomes), 0 <= count <= others.size
  require every turn in 0..count { can_both_stand(extended, others[turn].booking) }
  claim every turn in 0..count { outcomes[turn] == others[turn].booking }
  decreases count

  if count > 0 {
    front_of_line_stays(extended, others, supply, outcomes, count - 1)
  }
}
