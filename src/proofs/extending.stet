// Carries what `slips.make_way` claims of a list over to the stored experiments.
part of extending

spec fn are_the_others(
  others: [(Text, Experiment)],
  state: State,
  id: Str,
  this_week: Week,
) -> Bool {
  others.all_distinct(other => other.0)
    and (every other in others { other.0 != id and state.experiments.row(other.0) == other.1 })
    and every other_id: Text {
      if other_id != id
          and state.experiments.row(other_id) is some(held)
          and rest_end_of(held.booking) > this_week + 1 {
        any other in others { other.0 == other_id }
      }
    }
}

spec fn is_in_line(others: [(Text, Experiment)]) -> Bool {
  every j, later in others {
    every i in 0..j {
      stored.is_ahead(others[i].0, others[i].1.booking, later.0, later.1.booking)
    }
  }
}

spec fn are_the_changes(
  moves: [Move],
  others: [(Text, Experiment)],
  outcomes: [Booking?],
  id: Str,
) -> Bool {
  outcomes.size == others.size
    and moves.all_distinct(move => move.id)
    and (every move in moves {
      any index, other in others {
        move.id == other.0
          and move.experiment == other.1
          and move.to?.booking == outcomes[index]
          and outcomes[index] != other.1.booking
          and if move.to is some(to) { is_moved(other.1, to, id) }
      }
    })
    and every index, other in others {
      outcomes[index] == other.1.booking or any move in moves { move.id == other.0 }
    }
}

// Its moves are those of `outcomes`, which were worked out for the stored line.
spec fn Extension.follows(
  self,
  state: State,
  others: [(Text, Experiment)],
  reservations: [Reservation],
  outcomes: [Booking?],
  this_week: Week,
) -> Bool {
  are_the_others(others, state, @id, this_week)
    and are_the_changes(@moves, others, outcomes, @id)
    and reservations.size == others.size
    and (every index, other in others {
      reservations[index].needs == other.1.needs and reservations[index].booking == other.1.booking
    })
    and state.experiments.row(@id) is some(was)
    and end_of(was.booking) > this_week
    and @extended.booking == Booking { ..was.booking, weeks: @extended.booking.weeks }
}

proof fn gaps_carry_over(
  state: State,
  extension: Extension,
  others: [(Text, Experiment)],
  reservations: [Reservation],
  outcomes: [Booking?],
  supply: Supply,
  this_week: Week,
) {
  require state.offers(supply, this_week),
    extension.follows(state, others, reservations, outcomes, this_week)
  require slips.fills_gaps(extension.extended.booking, reservations, supply, outcomes)
  claim extension.moves_fairly(state, false, this_week)
  claim if state.is_valid() {
    extension.leaves_no_clash(state) and extension.moves_none_started(this_week)
  }

  claim extension.misses_no_room(state, this_week)

  stored.supply_agrees(state, supply, this_week)
  prove every index, other in others { extension.row(state, other.0)?.booking == outcomes[index] }
  prove extension.moves_fairly(state, false, this_week)
  no_clash_carries_over(state, extension, others, reservations, outcomes, this_week)
  prove extension.row(state, extension.id) == extension.extended
}

proof fn line_carries_over(
  state: State,
  extension: Extension,
  others: [(Text, Experiment)],
  reservations: [Reservation],
  outcomes: [Booking?],
  supply: Supply,
  this_week: Week,
) {
  require state.offers(supply, this_week),
    extension.follows(state, others, reservations, outcomes, this_week)
  require slips.keeps_line(extension.extended.booking, reservations, supply, outcomes),
    is_in_line(others)
  claim extension.moves_fairly(state, true, this_week)
  claim if state.is_valid() {
    extension.leaves_no_clash(state) and extension.moves_none_started(this_week)
  }

  claim extension.keeps_line(state, this_week)

  extended = extension.extended.booking
  prove every index, other in others { extension.row(state, other.0)?.booking == outcomes[index] }
  prove if state.is_valid() { extension.moves_none_started(this_week) } by {
    started = others.find_where(other => other.1.booking.start > this_week) else others.size
    slips.front_of_line_stays(extended, reservations, supply, outcomes, started)
  }

  stored.supply_agrees(state, supply, this_week)
  no_clash_carries_over(state, extension, others, reservations, outcomes, this_week)
  prove every move in extension.moves { extension.ends_soonest(state, move, this_week) } by {
    if others.find_where(other => other.0 == move.id) is some(turn) {
      prove move.experiment == others[turn].1
        and move.to?.booking == outcomes[turn]
        and outcomes[turn] != others[turn].1.booking
      prove slips.is_fair_turn(extended, reservations, outcomes[..turn], outcomes[turn], supply)
      prove every rival: Booking {
        if extension.leaves_unshared_ahead(state, move, rival) {
          every earlier in outcomes[..turn] {
            if earlier is some(place) { booking.share_nothing(rival, place) }
          }
        }
      }
    }
  }
}

proof fn no_clash_carries_over(
  state: State,
  extension: Extension,
  others: [(Text, Experiment)],
  reservations: [Reservation],
  outcomes: [Booking?],
  this_week: Week,
) {
  require extension.follows(state, others, reservations, outcomes, this_week)
  require slips.adds_no_clash(reservations, outcomes)
  require every index, outcome in outcomes {
    if outcome is some(place) {
      can_both_stand(extension.extended.booking, place)
        and (place == others[index].1.booking or place.start > this_week)
    }
  }

  claim if state.is_valid() { extension.leaves_no_clash(state) }

  if not state.is_valid() { return }
  prove every index, other in others { extension.row(state, other.0)?.booking == outcomes[index] }

  // One that isn't in line has finished resting by next week, and stays as it is.
  prove every id: Text {
    if id != extension.id and extension.row(state, id) is some(one) {
      (any other in others { other.0 == id })
        or (state.experiments.row(id) == one and rest_end_of(one.booking) <= this_week + 1)
    }
  }

  prove every id: Text {
    if id != extension.id and extension.row(state, id) is some(one) {
      can_both_stand(extension.extended.booking, one.booking)
    }
  }

  prove every one in others {
    every other in others {
      if one.0 != other.0
          and extension.row(state, one.0) is some(a)
          and extension.row(state, other.0) is some(b) {
        can_both_stand(a.booking, b.booking)
      }
    }
  }
}

proof fn pushes_are_saved(before: State, after: State, extension: Extension) {
  require every id: Text { after.experiments.row(id) == extension.row(before, id) }
  require extension.moves.all_distinct(move => move.id)
  require every move in extension.moves {
    move.id != extension.id
      and before.experiments.row(move.id) == move.experiment
      and move.to?.booking != move.experiment.booking
  }

  claim every move in extension.moves {
    if any other in extension.moves { other.pushes(move) } {
      stored.has_pusher(before, after, move.id, move.experiment.booking)
    }
  }
}
