// The lemmas that show which edits leave a plan good, and the terms that only they need.
part of extension_plans

spec fn ExtensionPlan.has_rested_by(self, week: Week) -> Bool {
  booking.rest_end_of(@extended) <= week and every turn, outcome in @outcomes {
    if outcome is some(place) and @others.get(turn)?.booking != place {
      booking.rest_end_of(place) <= week
    }
  }
}

// Any place that its old needs allowed it still does, and any more that they allow now end later.
spec fn is_as_planned(
  was: Reservation,
  now: Reservation,
  outcome: Booking?,
  supply: Supply,
) -> Bool {
  now.booking == was.booking
    and if outcome is some(place) {
      if planner.meets(place, was.needs, supply) {
        planner.meets(place, now.needs, supply) and every rival: Booking {
          if planner.meets(rival, now.needs, supply) and end_of(rival) <= end_of(place) {
            planner.meets(rival, was.needs, supply)
          }
        }
      }
    } else {
      every rival: Booking {
        if planner.meets(rival, now.needs, supply) { planner.meets(rival, was.needs, supply) }
      }
    }
}

// The first `front` in line are as they were planned. The rest start after the moves, and stay.
spec fn ExtensionPlan.is_carried_to(
  self,
  others: [Reservation],
  outcomes: [Booking?],
  front: Int,
  rested: Week,
) -> Bool {
  @has_rested_by(rested)
    and 0 <= front <= min(@others.size, others.size)
    and @outcomes.size == @others.size
    and outcomes.size == others.size
    and (every turn in 0..front {
      outcomes[turn] == @outcomes[turn]
        and is_as_planned(@others[turn], others[turn], outcomes[turn], @supply)
    })
    and (every turn in front..@others.size { @others[turn].booking.start >= rested })
    and every turn in front..others.size {
      others[turn].booking.start >= rested and outcomes[turn] == others[turn].booking
    }
}

proof fn line_outlasts_edits(
  plan: ExtensionPlan,
  others: [Reservation],
  outcomes: [Booking?],
  front: Int,
  rested: Week,
) {
  require plan.may_push, plan.is_carried_to(others, outcomes, front, rested)
  claim slips.keeps_line(plan.extended, others, plan.supply, outcomes)

  prove every turn in 0..front {
    slips.is_fair_turn(plan.extended, others, outcomes[..turn], outcomes[turn], plan.supply)
  } by {
    prove slips.is_fair_turn(
      plan.extended,
      plan.others,
      outcomes[..turn],
      outcomes[turn],
      plan.supply,
    )
    prove slips.can_stay(plan.extended, others, outcomes[..turn], others[turn].booking)
      == slips.can_stay(plan.extended, plan.others, outcomes[..turn], others[turn].booking)
  }

  prove every turn in front..others.size {
    slips.can_stay(plan.extended, others, outcomes[..turn], others[turn].booking)
  }
}

proof fn gaps_outlast_edits(
  plan: ExtensionPlan,
  others: [Reservation],
  outcomes: [Booking?],
  front: Int,
  rested: Week,
) {
  require not plan.may_push, plan.is_carried_to(others, outcomes, front, rested)
  require if plan.outcomes.has(none) {
    every turn in front..plan.others.size { outcomes.has(plan.others[turn].booking) }
  }

  claim slips.fills_gaps(plan.extended, others, plan.supply, outcomes)

  prove every turn in front..plan.others.size { plan.outcomes[turn] == plan.others[turn].booking }
  prove every turn, other in others {
    slips.is_fair_outcome(plan.extended, other, outcomes[turn], plan.supply)
  }

  prove slips.adds_no_clash(others, outcomes)
  prove every turn in 0..front {
    slips.misses_no_room(plan.extended, others, outcomes, turn, plan.supply)
  } by {
    prove slips.misses_no_room(plan.extended, plan.others, plan.outcomes, turn, plan.supply)
  }
}
