// The routes by which a reviewer previews an extension, and makes it.
part proofs/extensions

import codec
import error
import json { Json }
import sha256
import url
import server/http { Later, Request, Response }
import server/verbs { Verbs }
import ./access { Reviewer }
import ./booking { Booking, can_both_stand, end_of, rest_end_of, RunWeeks }
import ./planner { Needs, Outdated, Supply }
import ./replanning
import ./slips { Plan, Reservation }
import ./state as stored { database, Experiment, State }
import ./views { BookingView }
import ./weeks { Week }

pub fn add_routes(edit router: http.Router<Text>) {
  router.with(replanning.options, group => {
    group.read("GET /experiments/:id/extension", preview)
    group.write("POST /experiments/:id/extension", extend)
  })
}

// `to` is what the experiment would become, or none if it has no room left.
data Move { id: Text, experiment: Experiment, to: Experiment?, because_of: Text }
data Extension { id: Text, extended: Experiment, moves: List<Move> }

fn lengthened(
  state: State,
  take experiment: Experiment,
  extra: RunWeeks,
  this_week: Week,
) -> Experiment {
  spec was = old experiment
  claim succeeds == can_lengthen(state, was, extra, this_week)
  claim if succeeds { is_longer(state, was, result, extra) }

  end = experiment.booking.end()
  if end <= this_week {
    fail error.conflict("it has already ended", code: "already_ended")
  }

  if experiment.is_stopped {
    fail error.conflict("it has been stopped", code: "already_stopped")
  }

  for week in end..end + extra {
    if not state.forecast.has(week) {
      fail error.conflict("an added week has no forecast", code: "no_forecast")
    }
  }

  length = RunWeeks.of(experiment.booking.weeks + extra)
    else fail error.conflict("a test can run for {weeks.horizon} weeks at most", code: "too_long")
  if not experiment.needs.allows_end(end + extra) {
    fail error.conflict("it would end after its deadline", code: "past_deadline")
  }

  in_proportion = (experiment.needs.searches * length).ceil_div(experiment.booking.weeks)
  experiment.booking.weeks = length

  // Its needs grow too, or it would lose the extension if it later slipped.
  edit needs = experiment.needs
  needs.min_weeks = length
  needs.max_weeks = max(needs.max_weeks, length)
  expected = state.expected_searches(experiment.booking)
  needs.searches = max(needs.searches, min(in_proportion, expected))
  experiment
}

// The slow part of an extension. It's none if the test can't be extended at all.
fn plan_moves(state: State, id: Str, extra: RunWeeks, may_push: Bool, this_week: Week) -> Plan? {
  extended = lengthened(state, try state.experiments.get(id), extra, this_week) catch _ {
    return none
  }

  others = others_in_turn(state, id, this_week)
  Plan(extended.booking, reservations_of(others), state.supply(this_week), may_push)
}

fn work_out(
  state: State,
  id: Str,
  extra: RunWeeks,
  may_push: Bool,
  this_week: Week,
  plan: Plan?,
) -> Extension {
  claim (succeeds or fails Outdated)
    == (state.experiments.row(id) is some(was) and can_lengthen(state, was, extra, this_week))
  claim if succeeds {
    result.id == id
      and state.experiments.row(id) is some(was)
      and end_of(was.booking) > this_week
      and is_longer(state, was, result.extended, extra)
  }

  claim if succeeds and state.is_valid() { result.moves_none_started(this_week) }
  claim if succeeds { result.moves_fairly(state, may_push, this_week) }
  claim if succeeds and state.is_valid() {
    result.leaves_no_clash(state) and result.keeps_limits(state)
  }

  claim if succeeds and may_push { result.keeps_line(state, this_week) }
  claim if succeeds and not may_push { result.misses_no_room(state, this_week) }

  extended = lengthened(state, error.found(state.experiments.get(id)), extra, this_week)
  others = others_in_turn(state, id, this_week)
  reservations = reservations_of(others)
  planned = plan else fail Outdated {}
  outcomes = planned.outcomes_for(extended.booking, reservations, state.supply(this_week), may_push)
    else fail Outdated {}
  extension = Extension { id, extended, moves: moves_among(others, outcomes, planned.pushers, id) }
  proof {
    if may_push {
      line_carries_over(state, extension, others, reservations, outcomes, planned.supply, this_week)
    } else {
      gaps_carry_over(state, extension, others, reservations, outcomes, planned.supply, this_week)
    }
  }

  extension
}

fn reservations_of(others: [(Text, Experiment)]) -> List<Reservation> {
  others.map(((_, other)) => Reservation { needs: other.needs, booking: other.booking })
}

// So an extension is only planned again if something has changed.
pub proof fn new_plan_is_current(
  state: State,
  id: Str,
  extra: RunWeeks,
  may_push: Bool,
  this_week: Week,
) {
  claim if plan_moves(state, id, extra, may_push, this_week) returns plan {
    not (work_out(state, id, extra, may_push, this_week, plan) fails Outdated)
  }
}

// The line, which has every other experiment that holds buckets after this week. Ties go by id,
// since ids are in the order of booking.
fn others_in_turn(state: State, id: Str, this_week: Week) -> List<(Text, Experiment)> {
  claim are_the_others(result, state, id, this_week) and is_in_line(result)

  var others = state.holding_from(this_week + 1).map((other_id, other) => (other_id, other))
  others.retain(other => other.0 != id)
  others.sort_by(other => (other.1.booking.start, other.0[..]))
  others
}

fn moves_among(
  others: [(Text, Experiment)],
  outcomes: [Booking?],
  pushers: [Int?],
  id: Str,
) -> List<Move> {
  proved require others.size == outcomes.size, others.all_distinct(other => other.0)
  claim are_the_changes(result, others, outcomes, id)

  var moves = List<Move>()
  for index, (other_id, other) in others {
    if outcomes[index] == other.booking { continue }
    to = outcomes[index].map(place => moved(other, place, id))
    because_of = if pushers[index] is some(pusher) { others[pusher].0[..] } else { id }
    moves.push(Move { id: other_id, experiment: other, to, because_of })
  }

  moves
}

// Gives it a new place, for an extension of the test `by`.
fn moved(was: Experiment, place: Booking, by: Str) -> Experiment {
  claim result.booking == place and is_moved(was, result, by)

  keeps_dates = place.start == was.booking.start and place.weeks == was.booking.weeks
  Experiment {
    ..was,
    booking: place,
    slipped_weeks: was.slipped_weeks + place.end() - was.booking.end(),
    slipped_by: if keeps_dates { was.slipped_by } else { by },
    bucket_changes: was.bucket_changes + Int(place.treatment != was.booking.treatment),
  }
}

data MoveView {
  id: Text,
  name: Text,
  owner: Text,
  because_of: Text,
  start_delay_weeks: Int?,
  end_delay_weeks: Int?,
  from: BookingView,
  to: BookingView?,
}

MoveView is Json { writes_null = true }

fn Move.view(self, state: State) -> MoveView {
  from = @experiment.booking
  MoveView {
    id: @id,
    name: @experiment.name,
    owner: @experiment.owner,
    because_of: @because_of,
    start_delay_weeks: @to.map(to => to.booking.start - from.start),
    end_delay_weeks: @to.map(to => to.booking.end() - from.end()),
    from: views.of_booking(state, from),
    to: @to.map(to => views.of_booking(state, to.booking)),
  }
}

data ExtensionView is Json {
  is_possible: Bool,
  booking: BookingView,
  moves: List<MoveView>,
  delayed: Int,
  worst_delay_weeks: Int,
  digest: Text = "",  // a hash of the other fields
}

fn Extension.view(self, state: State) -> ExtensionView {
  moves = @moves.map(move => move.view(state))
  delays = moves.filter_map(move => move.end_delay_weeks).filter(delay => delay > 0)
  var view = ExtensionView {
    is_possible: @moves.all(move => move.to is not none),
    booking: views.of_booking(state, @extended.booking),
    moves,
    delayed: delays.size,
    worst_delay_weeks: delays.max() else 0,
  }

  view.digest = codec.hex(sha256.sha256(json.encode(view)))
  view
}

// The server library skips a query parameter that a route doesn't read. Here it may have been meant
// to turn pushing off, and moves can't be undone.
fn allow_only_params(request: Request, names: [Str]) {
  (_, query) = request.target().cut('?')
  for param in url.parse_query(query else return) {
    if names.has(param.name) { continue }
    unknown = error.bad_request("isn't a known query parameter", code: "unknown_name")
    fail error.with_field(unknown, param.name)
  }
}

data PreviewQuery is http.Query { weeks: RunWeeks, push: Bool = true }

fn preview(_: Reviewer, request: Request, id: Str, unread: Later<PreviewQuery>) -> ExtensionView {
  allow_only_params(request, ["weeks", "push"])
  query = unread.read()
  this_week = weeks.at(Clock.now())
  database.read(request, state => {
    plan = plan_moves(state, id, query.weeks, query.push, this_week)
    extension = work_out(state, id, query.weeks, query.push, this_week, plan) catch Outdated(_) {
      panic("the plan was made from this state")
    }

    extension.view(state)
  })
}

// With a preview's `digest`, the extension is made only if it still does what that showed.
data ExtensionBody is Json { weeks: RunWeeks, push: Bool = true, digest: Text? = none }

fn extend(reviewer: Reviewer, request: Request, id: Str, unread: Later<ExtensionBody>) -> Response {
  allow_only_params(request, [])
  body = unread.read()
  replanning.until_current(() => {
    this_week = weeks.at(Clock.now())
    plan = database.read(request, state => plan_moves(state, id, body.weeks, body.push, this_week))

    database.write(request, reviewer.caller, (state, tx) => {
      view = body.carry_out(edit state, id, weeks.at(tx.now), plan) catch Outdated(_) {
        fail replanning.start_over(edit tx)
      }

      http.json_of(200, view)
    })
  })
}

fn ExtensionBody.carry_out(
  self,
  edit state: State,
  id: Str,
  this_week: Week,
  plan: Plan?,
) -> ExtensionView {
  claim identical(state, State { ..old state, experiments: state.experiments })
  claim if succeeds and (old state).is_valid() { state.is_valid() }
  claim if succeeds {
    (old state).experiments.row(id) is some(was)
      and state.experiments.row(id) is some(now)
      and end_of(was.booking) > this_week
      and is_longer(old state, was, now, @weeks)
      and every other_id: Text {
        other_id == id
          or stays_or_slips(old state, state, other_id, id, now.booking, @push, this_week)
      }
  }

  // `planned` and `shown` are what a preview with the same state and plan works out and shows.
  claim if work_out(old state, id, @weeks, @push, this_week, plan) returns planned
      and planned.view(old state) returns shown {
    succeeds
        == ((@digest is none or @digest == shown.digest)
          and every move in planned.moves { move.to is not none })
      and if succeeds {
        result == shown and every other_id: Text {
          state.experiments.row(other_id) == planned.row(old state, other_id)
        }
      }
  }

  extension = work_out(state, id, @weeks, @push, this_week, plan)
  view = extension.view(state)
  if @digest is some(seen) and seen != view.digest {
    fail error.conflict("it would no longer do what the preview showed", code: "stale_preview")
  }

  extension.save(edit state)
  proof pushes_are_saved(old state, state, extension)
  view
}

fn Extension.save(self, edit state: State) {
  proved require @moves.all_distinct(move => move.id), every move in @moves { move.id != @id }
  claim succeeds == every move in @moves { move.to is not none }
  claim if succeeds {
    every id: Text { state.experiments.row(id) == @row(old state, id) }
  }

  claim identical(state, State { ..old state, experiments: state.experiments })

  state.experiments.put(@id, @extended)
  for done, move in @moves {
    invariant every earlier in @moves[..done] { earlier.to is not none }

    to = move.to else fail error.conflict("a later booking would have no room", code: "no_room")
    state.experiments.put(move.id, to)
  }
}

// The terms that the claims above are written in.

spec fn can_lengthen(state: State, was: Experiment, extra: RunWeeks, this_week: Week) -> Bool {
  end = end_of(was.booking)
  end > this_week
    and not was.is_stopped
    and was.booking.weeks + extra <= weeks.horizon
    and weeks.ends_by(end + extra, was.needs.finish_by)
    and every week in end..end + extra { state.forecast_for(week) is not none }
}

// It wasn't stopped, and runs for `extra` more weeks. It needs no less than it did, and no more for
// each week, apart from rounding up. Nothing else about it changes.
spec fn is_longer(state: State, was: Experiment, now: Experiment, extra: RunWeeks) -> Bool {
  (needs, length) = (now.needs, now.booking.weeks)
  not was.is_stopped
    and length == was.booking.weeks + extra
    and now == Experiment { ..was, needs, booking: Booking { ..was.booking, weeks: length } }
    and needs == Needs {
      ..was.needs,
      searches: needs.searches,
      min_weeks: length,
      max_weeks: max(was.needs.max_weeks, length),
    }
    and weeks.ends_by(end_of(now.booking), needs.finish_by)
    and needs.searches >= was.needs.searches
    and (needs.searches - 1) * was.booking.weeks < was.needs.searches * length
    and every week in end_of(was.booking)..end_of(now.booking) {
      state.forecast_for(week) is not none
    }
}

// Only its booking has changed, and that's recorded as a slip for the test `by`.
spec fn is_moved(was: Experiment, now: Experiment, by: Str) -> Bool {
  delay = end_of(now.booking) - end_of(was.booking)
  now == Experiment {
    ..was,
    booking: now.booking,
    slipped_weeks: now.slipped_weeks,
    slipped_by: now.slipped_by,
    bucket_changes: now.bucket_changes,
  }
    and now.slipped_weeks == was.slipped_weeks + delay
    and now.bucket_changes
      == was.bucket_changes + if now.booking.treatment == was.booking.treatment { 0 } else { 1 }
    and if delay == 0 and now.booking.start == was.booking.start {
      now.slipped_by == was.slipped_by
    } else {
      now.slipped_by is some(last) and last == by
    }
}

// Rule 6, for one of the other experiments. Only one that hasn't started can slip.
spec fn stays_or_slips(
  before: State,
  after: State,
  id: Text,
  extended_id: Str,
  extended: Booking,
  may_push: Bool,
  this_week: Week,
) -> Bool {
  if after.experiments.row(id) == before.experiments.row(id) { return true }
  was = before.experiments.row(id) else return false
  now = after.experiments.row(id) else return false
  is_moved(was, now, extended_id)
    and not stored.is_lengthened(was.booking, now.booking)
    and (not can_both_stand(extended, was.booking)
      or (may_push and stored.has_pusher(before, after, id, was.booking)))
    and can_both_stand(extended, now.booking)
    and now.booking.start >= was.booking.start
    and after.meets(now.booking, now.needs)
    and if before.is_valid() { was.booking.start > this_week }
}

// Each move is of a booking that's in the way or is pushed. Its new place is out of the way, is no
// earlier and gives it what it needs.
spec fn Extension.moves_fairly(self, state: State, may_push: Bool, this_week: Week) -> Bool {
  @moves.all_distinct(move => move.id) and every move in @moves {
    from = move.experiment.booking
    move.id != @id
      and state.experiments.row(move.id) == move.experiment
      and move.to?.booking != from
      and (not can_both_stand(@extended.booking, from)
        or (may_push and any other in @moves { other.pushes(move) }))
      and if move.to is some(to) {
        is_moved(move.experiment, to, @id)
          and not stored.is_lengthened(from, to.booking)
          and can_both_stand(@extended.booking, to.booking)
          and to.booking.start >= from.start
          and to.booking.start > this_week
          and state.meets(to.booking, move.experiment.needs)
      }
  }
}

spec fn Extension.moves_none_started(self, this_week: Week) -> Bool {
  every move in @moves { move.experiment.booking.start > this_week }
}

spec fn Move.pushes(self, other: Move) -> Bool {
  stored.is_ahead(@id, @experiment.booking, other.id, other.experiment.booking)
    and @to is some(to)
    and not can_both_stand(to.booking, other.experiment.booking)
}

// What the experiment `id` would be afterward.
spec fn Extension.row(self, state: State, id: Text) -> Experiment? {
  if id == @id { return @extended }
  move = @moves.first_where(each => each.id == id) else return state.experiments.row(id)
  move.to
}

spec fn Extension.leaves_no_clash(self, state: State) -> Bool {
  every id: Text {
    every other_id: Text {
      if id != other_id and @row(state, id) is some(one) and @row(state, other_id) is some(other) {
        can_both_stand(one.booking, other.booking)
      }
    }
  }
}

spec fn Extension.keeps_limits(self, state: State) -> Bool {
  every id: Text {
    if @row(state, id) is some(one) { state.keeps_limits(one.booking, one.needs, one.is_stopped) }
  }
}

// Rule 9.
spec fn Extension.keeps_line(self, state: State, this_week: Week) -> Bool {
  every move in @moves { @ends_soonest(state, move, this_week) }
}

// It ends as soon as it could on any buckets that the longer test and those ahead of it leave
// unshared, whoever is behind it.
spec fn Extension.ends_soonest(self, state: State, move: Move, this_week: Week) -> Bool {
  every rival: Booking {
    if rival.start >= move.experiment.booking.start
        and rival.start > this_week
        and state.meets(rival, move.experiment.needs)
        and @leaves_unshared_ahead(state, move, rival) {
      move.to is some(to) and end_of(to.booking) <= end_of(rival)
    }
  }
}

spec fn Extension.leaves_unshared_ahead(self, state: State, move: Move, rival: Booking) -> Bool {
  booking.share_nothing(rival, @extended.booking) and every id: Text {
    if state.experiments.row(id) is some(was)
        and stored.is_ahead(id, was.booking, move.id, move.experiment.booking)
        and @row(state, id) is some(now) {
      booking.share_nothing(rival, now.booking)
    }
  }
}

// Each that moves gets a place at least as good as any that the rest leave unshared.
spec fn Extension.misses_no_room(self, state: State, this_week: Week) -> Bool {
  every move in @moves {
    every rival: Booking {
      if rival.start >= move.experiment.booking.start
          and rival.start > this_week
          and state.meets(rival, move.experiment.needs)
          and @leaves_unshared(state, move.id, rival) {
        move.to is some(to) and planner.is_as_good(to.booking, rival)
      }
    }
  }
}

spec fn Extension.leaves_unshared(self, state: State, id: Text, rival: Booking) -> Bool {
  every other_id: Text {
    if other_id != id and @row(state, other_id) is some(other) {
      booking.share_nothing(rival, other.booking)
    }
  }
}
