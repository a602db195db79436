// The lemmas behind the claims about stored data.
part of state

// The planner's idea of a good enough booking agrees with the stored data's.
pub proof fn supply_agrees(state: State, supply: Supply, this_week: Week) {
  require state.offers(supply, this_week)
  claim every booked: Booking {
    every needs: Needs {
      planner.meets(booked, needs, supply)
        == (booked.start > this_week and state.meets(booked, needs))
    }
  }

  prove every booked: Booking {
    if booked.start > this_week {
      planner.total_traffic(supply, booked.start, end_of(booked))
        == state.total_traffic(booked.start, end_of(booked))
    }
  }
}

pub proof fn new_state_is_valid() { claim State {}.is_valid() }
