// The routes that book a proposal, and quote what it would get.
import error
import json { Json }
import time { Date }
import server/http { Request, Response }
import server/verbs { Verbs }
import ./access { Engineer }
import ./booking { Booking, can_both_stand, max_parts_per_test, Part, RunWeeks }
import ./booking_plans { BookingPlan }
import ./planner { GroupSize, Needs, SampleSize }
import ./replanning { Outdated }
import ./state as stored { database, Experiment, Name, State }
import ./views { BookingView }
import ./weeks { Monday, Week }

pub fn add_routes(edit router: http.Router<Text>) {
  router.with(replanning.options, group => group.write("POST /experiments", book))
  router.read("POST /quotes", quote)
}

fn book(engineer: Engineer, request: Request, proposal: Proposal) -> Response {
  replanning.plan_and_save(
    request,
    engineer.caller,
    check: (state, _) => { _ = proposal.needs(state) },
    plan: (state, this_week) => proposal.plan(state, this_week),
    save: (state, tx, plan) => {
      (id, this_week) = (tx.new_id(), weeks.at(tx.now))
      experiment = proposal.book(edit state, id, tx.user_id, this_week, plan)
      http.json_of(201, views.of_experiment(state, id, experiment, this_week))
    },
  )
}

// Shows what a proposal would get now, and reserves nothing.
fn quote(_: Engineer, request: Request, proposal: Proposal) -> BookingView {
  this_week = weeks.at(Clock.now())
  database.read(request, state => {
    views.of_booking(state, proposal.plan(state, this_week).found else fail no_room())
  })
}

type ProposedParts = List<Part> where 1 <= it.size <= max_parts_per_test, "must name 1 to 20 parts"

data Proposal is Json {
  name: Name,
  parts: ProposedParts,
  searches: SampleSize,
  not_before: Monday? = none,
  finish_by: Date? = none,
  min_weeks: RunWeeks = 1,
  max_weeks: RunWeeks = weeks.horizon,
  max_buckets: GroupSize = booking.max_bucket_count / 2,
}

fn Proposal.needs(self, state: State) -> Needs {
  claim succeeds
    == (@min_weeks <= @max_weeks and every part in @parts { state.parts.row(part) is not none })
  claim if succeeds {
    @asks_for(result) and result.rest_weeks == state.settings.rest_weeks
  }

  error.check(@min_weeks <= @max_weeks, "min_weeks is more than max_weeks")
  for index, part in @parts {
    error.check(state.parts.has(part), "parts[{index}] isn't registered", code: "unknown_part")
  }

  Needs {
    parts: Set.of(@parts).keys(),
    searches: @searches,
    min_weeks: @min_weeks,
    max_weeks: @max_weeks,
    max_buckets: @max_buckets,
    rest_weeks: state.settings.rest_weeks,
    finish_by: @finish_by,
  }
}

fn Proposal.earliest(self, this_week: Week) -> Week {
  claim result > this_week
  claim every week: Week {
    (week >= result)
      == (week > this_week
        and if @not_before is some(date) { weeks.first_day(week) >= date.day_number() })
  }

  date = @not_before else return this_week + 1
  max(this_week + 1, weeks.containing(date))
}

// The slow part of a booking.
fn Proposal.plan(self, state: State, this_week: Week) -> BookingPlan {
  earliest = @earliest(this_week)
  BookingPlan(@needs(state), earliest, state.supply(this_week), bookings_from(state, earliest))
}

// Books a proposal under a new id.
fn Proposal.book(
  self,
  edit state: State,
  id: Str,
  owner: Str,
  this_week: Week,
  plan: BookingPlan,
) -> Experiment {
  claim if succeeds {
    state.experiments.row(id) == result
      and state.experiments.differs_only_at(old state.experiments, id)
  }

  claim if succeeds {
    @asks_for(result.needs)
      and result.needs.rest_weeks == state.settings.rest_weeks
      and result.booking.start >= @earliest(this_week)
      and (old state).meets(result.booking, result.needs)
  }

  claim if @needs(old state) returns needs {
    every rival: Booking {
      if is_unshared(old state, rival, needs, @earliest(this_week)) {
        fails Outdated or (succeeds and planner.is_as_good(result.booking, rival))
      }
    }
  }

  // If the calendar hasn't changed, it gets the answer that its quote gave.
  claim if @plan(old state, this_week) returns current and plan == current {
    not (fails Outdated)
      and if succeeds { result.booking == current.found } else { current.found is none }
  }

  needs = @needs(state)
  found = booking_from_plan(state, needs, @earliest(this_week), this_week, plan)
  experiment = Experiment { name: @name, owner, needs, booking: found }
  state.experiments.insert(id, experiment)
  experiment
}

fn booking_from_plan(
  state: State,
  needs: Needs,
  earliest: Week,
  this_week: Week,
  plan: BookingPlan,
) -> Booking {
  proved require earliest > this_week
  claim if succeeds {
    result.start >= earliest and state.meets(result, needs) and every id: Text {
      if state.experiments.row(id) is some(other) { can_both_stand(result, other.booking) }
    }
  }

  claim every rival: Booking {
    if is_unshared(state, rival, needs, earliest) {
      fails Outdated or (succeeds and planner.is_as_good(result, rival))
    }
  }

  supply = state.supply(this_week)
  proof stored.supply_agrees(state, supply, this_week)
  plan.revised(needs, earliest, supply, bookings_from(state, earliest)) else fail no_room()
}

fn bookings_from(state: State, week: Week) -> List<Booking> {
  state.holding_from(week).map((_, experiment) => experiment.booking)
}

fn no_room() -> error.Error {
  error.conflict("no forecast weeks have room for it within its limits", code: "no_room")
}

// The terms that the claims above are written in.

spec fn Proposal.asks_for(self, needs: Needs) -> Bool {
  needs.searches == @searches
    and needs.max_buckets == @max_buckets
    and needs.min_weeks == @min_weeks
    and needs.max_weeks == @max_weeks
    and needs.finish_by == @finish_by
    and every part: Part { needs.parts.has(part) == @parts.has(part) }
}

// A booking that would do, and that uses no bucket while a stored experiment holds it.
spec fn is_unshared(state: State, rival: Booking, needs: Needs, earliest: Week) -> Bool {
  rival.start >= earliest and state.meets(rival, needs) and every id: Text {
    if state.experiments.row(id) is some(other) { booking.share_nothing(rival, other.booking) }
  }
}
