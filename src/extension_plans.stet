// An extension's moves, planned ahead of the change that saves them.
part proofs/extension_plans

import ./booking { are_compatible, Booking, end_of }
import ./planner { Needs, Supply }
import ./replanning { Outdated }
import ./slips { Reservation }
import ./weeks { Week }

// What `slips.make_way` returned, along with all that it depended on. So it can be worked out ahead
// of a change, which only has to check that it still applies.
pub type ExtensionPlan {
  pub readonly extended: Booking,
  pub readonly others: List<Reservation>,
  pub readonly supply: Supply,
  pub readonly may_push: Bool,
  pub readonly outcomes: List<Booking?>,
  pub readonly pushers: List<Int?>,
}
  claim slips.makes_way(@extended, @others, @supply, @may_push, @outcomes)

pub fn ExtensionPlan.new(
  take extended: Booking,
  take others: List<Reservation>,
  take supply: Supply,
  may_push: Bool,
) -> ExtensionPlan {
  claim result.is_for(extended, others, supply, may_push)

  outcomes = slips.make_way(extended, others, supply, may_push)
  pushers = List.filled_by(others.size, turn => {
    from = others[turn].booking
    if outcomes[turn] == from { none } else { find_pusher(extended, from, outcomes[..turn]) }
  })

  ExtensionPlan { extended, others, supply, may_push, outcomes, pushers }
}

// For one that moves, the first in line whose place clashes with its old one. It's none if the
// longer test is to blame.
fn find_pusher(extended: Booking, from: Booking, ahead: [Booking?]) -> Int? {
  if not are_compatible(extended, from) { return none }
  ahead.find_where(outcome => outcome is some(place) and not are_compatible(place, from))
}

// What `slips.make_way` would return now. It fails if it would take a new plan to know. Those that
// move are where they were in line, so `pushers` still applies.
pub fn ExtensionPlan.revised(
  self,
  extended: Booking,
  others: [Reservation],
  supply: Supply,
  may_push: Bool,
) -> List<Booking?> {
  claim if succeeds {
    @supply == supply and slips.makes_way(extended, others, @supply, may_push, result)
  }

  claim if @is_for(extended, others, supply, may_push) { succeeds and result == @outcomes }

  if @extended != extended or @supply != supply or @may_push != may_push { fail Outdated {} }

  // The back of the line starts once the moves have rested. It's neither pushed nor in their way.
  rested = @rested_by()
  front = (@others.find_last_where(other => other.booking.start < rested) else -1) + 1
  if others.size < front { fail Outdated {} }
  back = others[front..].map(other => other.booking)
  if back.any(booked => booked.start < rested) { fail Outdated {} }
  for turn in 0..front {
    if not has_same_outcome(@others[turn], others[turn], @outcomes[turn], @supply) {
      fail Outdated {}
    }
  }

  // Without pushing, one that has no room could take the place of one that has left the back.
  if not may_push and @outcomes.has(none) {
    remaining = Set.of(back)
    if not @others[front..].all(other => remaining.has(other.booking)) { fail Outdated {} }
  }

  outcomes = @outcomes[..front] + back.map(booked => some(booked))
  proof {
    prove every turn in front..others.size { outcomes[turn] == others[turn].booking }
    prove @is_carried_to(others, outcomes, front, rested)
    if may_push {
      line_outlasts_edits(self, others, outcomes, front, rested)
    } else {
      gaps_outlast_edits(self, others, outcomes, front, rested)
    }
  }

  outcomes
}

// The first week in which neither the longer test nor any new place is resting.
fn ExtensionPlan.rested_by(self) -> Week {
  claim @has_rested_by(result)

  var week = @extended.rest_end()
  for turn, outcome in @outcomes {
    if outcome is some(place) and place != @others[turn].booking {
      week = max(week, place.rest_end())
    }
  }

  week
}

// Whether at most its deadline has changed, and that would give it the same outcome. A deadline
// only cuts the search for a place short, so it has no say in which place is found.
fn has_same_outcome(was: Reservation, now: Reservation, outcome: Booking?, supply: Supply) -> Bool {
  claim if result { is_as_planned(was, now, outcome, supply) }
  claim if now == was { result }

  if now == was { return true }
  if now.booking != was.booking
      or now.needs != Needs { ..was.needs, finish_by: now.needs.finish_by } {
    return false
  }

  if outcome is some(place) { return now.needs.allows_end(place.end()) }
  supply.forecast.keys()
    .all(week => was.needs.allows_end(week + 1) or not now.needs.allows_end(week + 1))
}

// The terms that the claims above are written in.

pub spec fn ExtensionPlan.is_for(
  self,
  extended: Booking,
  others: [Reservation],
  supply: Supply,
  may_push: Bool,
) -> Bool {
  @extended == extended and @others == others and @supply == supply and @may_push == may_push
}
