// Carries what `slips.make_way` claims of a list over to the stored experiments.
part of extensions

spec fn are_the_others(
  others: [(Text, Experiment)],
  state: State,
  id: Str,
  this_week: Week,
) -> Bool {
  others.all_distinct(other => other.0)
    and (every j, later in others {
      every i in 0..j {
        stored.is_ahead(others[i].0, others[i].1.booking, later.0, later.1.booking)
      }
    })
    and (every other in others { other.0 != id and state.experiments.row(other.0) == other.1 })
    and every other_id: Text {
      if other_id != id
          and state.experiments.row(other_id) is some(held)
          and rest_end_of(held.booking) > this_week + 1 {
        any other in others { other.0 == other_id }
      }
    }
}

spec fn are_the_changes(
  moves: [Move],
  others: [(Text, Experiment)],
  outcomes: [Booking?],
  id: Str,
) -> Bool {
  outcomes.size == others.size
    and moves.all_distinct(move => move.id)
    and (every move in moves {
      any index, other in others {
        move.id == other.0
          and move.experiment == other.1
          and move.to?.booking == outcomes[index]
          and outcomes[index] != other.1.booking
          and if move.to is some(to) { is_moved(other.1, to, id) }
      }
    })
    and every index, other in others {
      outcomes[index] == other.1.booking or any move in moves { move.id == other.0 }
    }
}

proof fn outcomes_carry_over(
  state: State,
  extension: Extension,
  others: [(Text, Experiment)],
  reservations: [Reservation],
  outcomes: [Booking?],
  supply: Supply,
  may_push: Bool,
  this_week: Week,
  extra: RunWeeks,
) {
  require state.offers(supply, this_week), are_the_others(others, state, extension.id, this_week)
  require are_the_changes(extension.moves, others, outcomes, extension.id),
    reservations.size == others.size
  require every index, other in others {
    reservations[index].needs == other.1.needs and reservations[index].booking == other.1.booking
  }

  require state.experiments.row(extension.id) is some(was)
    and end_of(was.booking) > this_week
    and is_longer(state, was, extension.extended, extra)
  require slips.makes_way(extension.extended.booking, reservations, supply, may_push, outcomes)

  claim extension.moves_fairly(state, may_push, this_week)
  claim if state.is_valid() { extension.leaves_no_clash(state) }
  claim if may_push { extension.keeps_line(state, this_week) }
  claim if not may_push { extension.misses_no_room(state, this_week) }

  stored.supply_agrees(state, supply, this_week)
  prove every index, other in others { extension.row(state, other.0)?.booking == outcomes[index] }
}
