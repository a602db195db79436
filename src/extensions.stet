// The routes by which a reviewer previews an extension, and makes it.
import codec
import error
import json { Json }
import sha256
import server/http { Request, Response }
import server/verbs { Verbs }
import ./access { Reviewer }
import ./booking { Booking, RunWeeks }
import ./slips { Reservation }
import ./state { database, Experiment, State }
import ./views { BookingView }
import ./weeks { Week }

pub fn add_routes(edit router: http.Router<Text>) {
  // On a full calendar, planning hundreds of moves takes several seconds.
  router.with(http.Options { cpu: 60s, time_limit: 120s }, group => {
    group.read("GET /experiments/:id/extension", preview)
    group.write("POST /experiments/:id/extension", extend)
  })
}

// `to` is none if the experiment has no room left.
data Move { id: Text, experiment: Experiment, to: Booking? }
data Extension { extended: Experiment, moves: List<Move> }

fn lengthened(
  state: State,
  take experiment: Experiment,
  extra: RunWeeks,
  this_week: Week,
) -> Experiment {
  end = experiment.booking.end()
  if end <= this_week {
    fail error.conflict("it has already ended", code: "already_ended")
  }

  for week in end..end + extra {
    if not state.forecast.has(week) {
      fail error.conflict("an added week has no forecast", code: "no_forecast")
    }
  }

  length = RunWeeks.of(experiment.booking.weeks + extra)
    else fail error.conflict("a test can run for {weeks.horizon} weeks at most", code: "too_long")
  experiment.booking.weeks = length

  // Its needs grow too, or it would lose the extension if it later slipped.
  edit needs = experiment.needs
  needs.min_weeks = length
  needs.max_weeks = max(needs.max_weeks, length)
  needs.searches = max(needs.searches, state.expected_searches(experiment.booking))
  experiment
}

fn work_out(state: State, id: Str, extra: RunWeeks, this_week: Week) -> Extension {
  extended = lengthened(state, error.found(state.experiments.get(id)), extra, this_week)

  // Those that were due first choose first, and ids are in the order of booking.
  var others = state.holding_from(this_week + 1).map((other_id, other) => (other_id, other))
  others.retain(other => other.0 != id)
  others.sort_by(other => (other.1.booking.start, other.0[..]))

  reservations =
    others.map(((_, other)) => Reservation { needs: other.needs, booking: other.booking })
  outcomes = slips.make_way(extended.booking, reservations, state.supply(this_week))

  var moves = List<Move>()
  for index, (other_id, other) in others {
    to = outcomes[index]
    if to != other.booking { moves.push(Move { id: other_id, experiment: other, to }) }
  }

  Extension { extended, moves }
}

data MoveView {
  id: Text,
  name: Text,
  owner: Text,
  start_delay_weeks: Int?,
  end_delay_weeks: Int?,
  from: BookingView,
  to: BookingView?,
}

MoveView is Json { writes_null = true }

fn Move.view(self, state: State) -> MoveView {
  from = @experiment.booking
  MoveView {
    id: @id,
    name: @experiment.name,
    owner: @experiment.owner,
    start_delay_weeks: @to.map(to => to.start - from.start),
    end_delay_weeks: @to.map(to => to.end() - from.end()),
    from: views.of_booking(state, from),
    to: @to.map(to => views.of_booking(state, to)),
  }
}

data ExtensionView is Json {
  is_possible: Bool,
  booking: BookingView,
  moves: List<MoveView>,
  digest: Text = "",  // a hash of the other fields
}

fn Extension.view(self, state: State) -> ExtensionView {
  var view = ExtensionView {
    is_possible: @moves.all(move => move.to is not none),
    booking: views.of_booking(state, @extended.booking),
    moves: @moves.map(move => move.view(state)),
  }

  view.digest = codec.hex(sha256.sha256(json.encode(view)))
  view
}

data Trial is http.Query { weeks: RunWeeks }

fn preview(_: Reviewer, request: Request, id: Str, trial: Trial) -> ExtensionView {
  this_week = weeks.at(Clock.now())
  database.read(request, state => work_out(state, id, trial.weeks, this_week).view(state))
}

// With a preview's `digest`, the extension is made only if it still does what that showed.
data Order is Json { weeks: RunWeeks, digest: Text? = none }

fn extend(reviewer: Reviewer, request: Request, id: Str, order: Order) -> Response {
  database.write(request, reviewer.caller, (state, tx) => {
    extension = work_out(state, id, order.weeks, weeks.at(tx.now))
    view = extension.view(state)
    if order.digest is some(seen) and seen != view.digest {
      fail error.conflict("it would no longer do what the preview showed", code: "stale_preview")
    }

    state.experiments.put(id, extension.extended)
    for move in extension.moves {
      to = move.to else fail error.conflict("a later booking would have no room", code: "no_room")
      state.experiments.put(move.id, Experiment { ..move.experiment, booking: to })
    }

    http.json_of(200, view)
  })
}
