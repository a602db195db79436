// The lemmas behind the claims about the line, and a term that only its loop needs.
part of slips

spec fn lists_places(places: [Booking], extended: Booking, outcomes: [Booking?]) -> Bool {
  places.has(extended)
    and (every outcome in outcomes {
      if outcome is some(place) { places.has(place) }
    })
    and every place in places { place == extended or outcomes.has(place) }
}

proof fn fair_turns_add_no_clash(
  extended: Booking,
  others: [Reservation],
  supply: Supply,
  outcomes: [Booking?],
) {
  require outcomes.size == others.size
  require every turn, outcome in outcomes {
    is_fair_turn(extended, others, outcomes[..turn], outcome, supply)
  }

  claim adds_no_clash(others, outcomes)
}

// Nothing moves until the line reaches one that's in the longer test's way.
pub proof fn front_of_line_stays(
  extended: Booking,
  others: [Reservation],
  supply: Supply,
  outcomes: [Booking?],
  count: Int,
) {
  require keeps_line(extended, others, supply, outcomes), 0 <= count <= others.size
  require every turn in 0..count { can_both_stand(extended, others[turn].booking) }
  claim every turn in 0..count { outcomes[turn] == others[turn].booking }
  decreases count

  if count > 0 {
    front_of_line_stays(extended, others, supply, outcomes, count - 1)
  }
}
