// Decides what an extension does to the longer test and to the others, and saves that.
part terms/extending, proofs/extending

import error
import ./booking { Booking, can_both_stand, end_of, rest_end_of, RunWeeks }
import ./extension_plans { ExtensionPlan }
import ./extension_views { ExtensionView }
import ./planner { Needs, Supply }
import ./replanning { Outdated }
import ./slips { Reservation }
import ./state as stored { Experiment, State }
import ./weeks { Week }

// A reviewer wants the test `id` to run for `extra` more weeks.
pub data ExtensionRequest { id: Text, extra: RunWeeks, may_push: Bool }

// `to` is what the experiment would become, or none if it has no room left.
pub data Move { id: Text, experiment: Experiment, to: Experiment?, because_of: Text }
pub data Extension { id: Text, extended: Experiment, moves: List<Move> }

// What the test would become. This makes all of the refusals that don't depend on the moves.
pub fn ExtensionRequest.extended(self, state: State, this_week: Week) -> Experiment {
  lengthened(state, error.found(state.experiments.get(@id)), @extra, this_week)
}

fn lengthened(
  state: State,
  take experiment: Experiment,
  extra: RunWeeks,
  this_week: Week,
) -> Experiment {
  spec was = old experiment
  claim succeeds == can_lengthen(state, was, extra, this_week)
  claim if succeeds { is_longer(state, was, result, extra) }

  end = experiment.booking.end()
  if end <= this_week {
    fail error.conflict("it has already ended", code: "already_ended")
  }

  if experiment.is_stopped {
    fail error.conflict("it has been stopped", code: "already_stopped")
  }

  for week in end..end + extra {
    if not state.forecast.has(week) {
      fail error.conflict("an added week has no forecast", code: "no_forecast")
    }
  }

  length = RunWeeks.of(experiment.booking.weeks + extra)
    else fail error.conflict("a test can run for {weeks.horizon} weeks at most", code: "too_long")
  if not experiment.needs.allows_end(end + extra) {
    fail error.conflict("it would end after its deadline", code: "past_deadline")
  }

  in_proportion = (experiment.needs.searches * length).ceil_div(experiment.booking.weeks)
  experiment.booking.weeks = length

  // Its needs grow too, or it would lose the extension if it later slipped.
  edit needs = experiment.needs
  needs.min_weeks = length
  needs.max_weeks = max(needs.max_weeks, length)
  expected = state.expected_searches(experiment.booking)
  needs.searches = max(needs.searches, min(in_proportion, expected))
  experiment
}

// The slow part of an extension.
pub fn ExtensionRequest.plan(self, state: State, this_week: Week) -> ExtensionPlan {
  extended = @extended(state, this_week)
  others = others_in_turn(state, @id, this_week)
  ExtensionPlan(extended.booking, reservations_of(others), state.supply(this_week), @may_push)
}

// What the extension would do now. It's all that `work_out` makes of a new plan, so that function's
// claims hold of it too.
pub fn ExtensionRequest.preview(self, state: State, this_week: Week) -> Extension {
  claim succeeds
    == (state.experiments.row(@id) is some(was) and can_lengthen(state, was, @extra, this_week))

  plan = @plan(state, this_week)
  moves = moves_among(others_in_turn(state, @id, this_week), plan.outcomes, plan.pushers, @id)
  Extension { id: @id, extended: @extended(state, this_week), moves }
}

// What the extension does, by a plan that was made earlier.
fn ExtensionRequest.work_out(
  self,
  state: State,
  this_week: Week,
  plan: ExtensionPlan,
) -> Extension {
  claim (succeeds or fails Outdated)
    == (state.experiments.row(@id) is some(was) and can_lengthen(state, was, @extra, this_week))
  claim if succeeds {
    result.id == @id
      and state.experiments.row(@id) is some(was)
      and end_of(was.booking) > this_week
      and is_longer(state, was, result.extended, @extra)
  }

  claim if succeeds and state.is_valid() { result.moves_none_started(this_week) }
  claim if succeeds { result.moves_fairly(state, @may_push, this_week) }
  claim if succeeds and state.is_valid() {
    result.leaves_no_clash(state) and result.keeps_limits(state)
  }

  claim if succeeds and @may_push { result.keeps_line(state, this_week) }
  claim if succeeds and not @may_push { result.misses_no_room(state, this_week) }

  extended = @extended(state, this_week)
  others = others_in_turn(state, @id, this_week)
  reservations = reservations_of(others)
  outcomes = plan.revised(extended.booking, reservations, state.supply(this_week), @may_push)
  moves = moves_among(others, outcomes, plan.pushers, @id)
  extension = Extension { id: @id, extended, moves }
  proof {
    if @may_push {
      line_carries_over(state, extension, others, reservations, outcomes, plan.supply, this_week)
    } else {
      gaps_carry_over(state, extension, others, reservations, outcomes, plan.supply, this_week)
    }
  }

  extension
}

// So an extension is only planned again if something has changed, and otherwise does exactly what
// its preview showed.
pub proof fn new_plan_is_current(wanted: ExtensionRequest, state: State, this_week: Week) {
  claim if wanted.plan(state, this_week) returns plan {
    not (wanted.work_out(state, this_week, plan) fails Outdated)
  }

  claim if wanted.plan(state, this_week) returns plan
      and wanted.work_out(state, this_week, plan) returns made
      and wanted.preview(state, this_week) returns previewed {
    made == previewed
  }
}

fn reservations_of(others: [(Text, Experiment)]) -> List<Reservation> {
  others.map(((_, other)) => Reservation { needs: other.needs, booking: other.booking })
}

// The line, which has every other experiment that holds buckets after this week. Ties go by id,
// since ids are in the order of booking.
fn others_in_turn(state: State, id: Str, this_week: Week) -> List<(Text, Experiment)> {
  claim are_the_others(result, state, id, this_week) and is_in_line(result)

  var others = state.holding_from(this_week + 1).map((other_id, other) => (other_id, other))
  others.retain(other => other.0 != id)
  others.sort_by(other => (other.1.booking.start, other.0[..]))
  others
}

fn moves_among(
  others: [(Text, Experiment)],
  outcomes: [Booking?],
  pushers: [Int?],
  id: Str,
) -> List<Move> {
  proved require others.size == outcomes.size, others.all_distinct(other => other.0)
  claim are_the_changes(result, others, outcomes, id)

  var moves = List<Move>()
  for index, (other_id, other) in others {
    if outcomes[index] == other.booking { continue }
    to = outcomes[index].map(place => moved(other, place, id))
    because_of = if pushers[index] is some(pusher) { others[pusher].0[..] } else { id }
    moves.push(Move { id: other_id, experiment: other, to, because_of })
  }

  moves
}

// Gives it a new place, for an extension of the test `by`.
fn moved(was: Experiment, place: Booking, by: Str) -> Experiment {
  claim result.booking == place and is_moved(was, result, by)

  keeps_dates = place.start == was.booking.start and place.weeks == was.booking.weeks
  Experiment {
    ..was,
    booking: place,
    slipped_weeks: was.slipped_weeks + place.end() - was.booking.end(),
    slipped_by: if keeps_dates { was.slipped_by } else { by },
    bucket_changes: was.bucket_changes + Int(place.treatment != was.booking.treatment),
  }
}

// With a preview's `digest`, it's made only if it still does what that showed.
pub fn ExtensionRequest.carry_out(
  self,
  edit state: State,
  this_week: Week,
  plan: ExtensionPlan,
  digest: Text?,
) -> ExtensionView {
  claim identical(state, State { ..old state, experiments: state.experiments })
  claim if succeeds and (old state).is_valid() { state.is_valid() }
  claim if succeeds {
    (old state).experiments.row(@id) is some(was)
      and state.experiments.row(@id) is some(now)
      and end_of(was.booking) > this_week
      and is_longer(old state, was, now, @extra)
      and every other_id: Text {
        other_id == @id
          or stays_or_slips(old state, state, other_id, @id, now.booking, @may_push, this_week)
      }
  }

  // With a new plan, `planned` and `shown` are what a preview works out and shows.
  claim if @work_out(old state, this_week, plan) returns planned
      and extension_views.of_extension(old state, planned) returns shown {
    succeeds
        == ((digest is none or digest == shown.digest)
          and every move in planned.moves { move.to is not none })
      and if succeeds {
        result == shown and every other_id: Text {
          state.experiments.row(other_id) == planned.row(old state, other_id)
        }
      }
  }

  extension = @work_out(state, this_week, plan)
  view = extension_views.of_extension(state, extension)
  if digest is some(seen) and seen != view.digest {
    fail error.conflict("it would no longer do what the preview showed", code: "stale_preview")
  }

  extension.save(edit state)
  proof pushes_are_saved(old state, state, extension)
  view
}

fn Extension.save(self, edit state: State) {
  proved require @moves.all_distinct(move => move.id), every move in @moves { move.id != @id }
  claim succeeds == every move in @moves { move.to is not none }
  claim if succeeds {
    every id: Text { state.experiments.row(id) == @row(old state, id) }
  }

  claim identical(state, State { ..old state, experiments: state.experiments })

  state.experiments.put(@id, @extended)
  for done, move in @moves {
    invariant every earlier in @moves[..done] { earlier.to is not none }

    to = move.to else fail error.conflict("a later booking would have no room", code: "no_room")
    state.experiments.put(move.id, to)
  }
}
