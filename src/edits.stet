// The routes by which its owner or a reviewer cancels a test, stops it, sets its deadline or adds a
// part to it. None of them moves another test.
import error
import json { Json }
import time { Date }
import server/http { Request, Response }
import server/saved_state { Tx }
import server/verbs { Verbs }
import ./access { Engineer }
import ./added_parts { PartConflict, with_part }
import ./booking { Booking, end_of }
import ./planner { Needs }
import ./state { database, Experiment, State }
import ./views
import ./weeks { Week }

pub fn add_routes(edit router: http.Router<Text>) {
  router.write("DELETE /experiments/:id", cancel)
  router.write("POST /experiments/:id/stop", stop)
  router.write("PUT /experiments/:id/deadline", set_deadline)
  router.write("POST /experiments/:id/parts", add_part)
}

// Returns the experiment if the caller may manage it. `action` says what they were trying to do.
fn find_to_manage(state: State, tx: Tx, id: Str, action: Literal) -> Experiment {
  experiment = error.found(state.experiments.get(id))
  if not access.may_manage(tx.user_id, tx.role, experiment.owner) {
    fail error.forbidden("only its owner or a reviewer can {action}")
  }

  experiment
}

fn save_and_show(edit state: State, tx: Tx, id: Str, edited: Experiment) -> Response {
  state.experiments.put(id, edited)
  http.json_of(200, views.of_experiment(state, id, edited, weeks.at(tx.now)))
}

fn cancel(engineer: Engineer, request: Request, id: Str) -> Response {
  database.write(request, engineer.caller, (state, tx) => {
    experiment = find_to_manage(state, tx, id, "cancel an experiment")
    if experiment.booking.phase(weeks.at(tx.now)) is not :booked {
      fail error.conflict("it has started, so its buckets have to rest", code: "already_started")
    }

    state.experiments.remove(id)
    http.empty(204)
  })
}

fn stop(engineer: Engineer, request: Request, id: Str) -> Response {
  database.write(request, engineer.caller, (state, tx) => {
    experiment = find_to_manage(state, tx, id, "stop an experiment")
    save_and_show(edit state, tx, id, stopped_in(experiment, weeks.at(tx.now)))
  })
}

// Makes this week its last. Its rest is counted from its end, so that follows in full.
fn stopped_in(experiment: Experiment, this_week: Week) -> Experiment {
  claim succeeds == (experiment.booking.start <= this_week < end_of(experiment.booking))
  claim if succeeds {
    result.is_stopped and end_of(result.booking) == this_week + 1
  }

  match experiment.booking.phase(this_week) {
    :booked => fail error.conflict("it hasn't started, so cancel it instead", code: "not_started")
    :resting | :finished => fail error.conflict("it has already ended", code: "already_ended")
    :running => {
      shorter = Booking { ..experiment.booking, weeks: this_week + 1 - experiment.booking.start }
      Experiment { ..experiment, booking: shorter, is_stopped: true }
    }
  }
}

// `finish_by` has to be sent, so that only a null clears it.
data Deadline is Json { finish_by: Date?? }

fn set_deadline(engineer: Engineer, request: Request, id: Str, deadline: Deadline) -> Response {
  finish_by = error.check_field("finish_by", deadline.finish_by, "is needed")
  database.write(request, engineer.caller, (state, tx) => {
    experiment = find_to_manage(state, tx, id, "change an experiment's deadline")
    save_and_show(edit state, tx, id, with_deadline(experiment, finish_by, weeks.at(tx.now)))
  })
}

fn with_deadline(experiment: Experiment, finish_by: Date?, this_week: Week) -> Experiment {
  claim succeeds
    == (this_week < end_of(experiment.booking)
      and weeks.ends_by(end_of(experiment.booking), finish_by))
  claim if succeeds {
    result == Experiment { ..experiment, needs: Needs { ..experiment.needs, finish_by } }
  }

  end = experiment.booking.end()
  if end <= this_week {
    fail error.conflict("it has already ended", code: "already_ended")
  }

  needs = Needs { ..experiment.needs, finish_by }
  if not needs.allows_end(end) {
    fail error.conflict("it's booked to end after that date", code: "past_deadline")
  }

  Experiment { ..experiment, needs }
}

// `name` isn't a Part, so that a malformed one is refused in its turn, as unregistered.
data ForgottenPart is Json { name: Text }

fn add_part(engineer: Engineer, request: Request, id: Str, forgotten: ForgottenPart) -> Response {
  database.write(request, engineer.caller, (state, tx) => {
    experiment = find_to_manage(state, tx, id, "add a part to an experiment")
    changed = with_part(
      state,
      id,
      experiment,
      forgotten.name,
      weeks.at(tx.now),
    ) catch PartConflict(refusal) {
      return http.json(409, json.encode(refusal))
    }

    save_and_show(edit state, tx, id, changed)
  })
}
