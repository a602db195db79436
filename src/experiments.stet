// The routes that show, cancel and stop experiments, set their deadlines and add to their
// parts.
import error
import json { Json }
import time { Date }
import server/http { Request, Response }
import server/verbs { Verbs }
import ./access { Engineer }
import ./booking { Booking, can_both_stand, end_of, max_parts_per_test, Part, rest_end_of }
import ./paging { PageWanted }
import ./planner { Needs }
import ./state as stored { database, Experiment, State }
import ./views { ExperimentView }
import ./weeks { Monday, Week }

pub fn add_routes(edit router: http.Router<Text>) {
  router.read("GET /experiments", list)
  router.read("GET /experiments/:id", show)
  router.write("DELETE /experiments/:id", cancel)
  router.write("POST /experiments/:id/stop", stop)
  router.write("PUT /experiments/:id/deadline", set_deadline)
  router.write("POST /experiments/:id/parts", add_part)
  router.read("GET /calendar/:monday", show_week)
}

fn show(_: Engineer, request: Request, id: Str) -> ExperimentView {
  this_week = weeks.at(Clock.now())
  database.read(request, state => {
    views.of_experiment(state, id, error.found(state.experiments.get(id)), this_week)
  })
}

fn cancel(engineer: Engineer, request: Request, id: Str) -> Response {
  database.write(request, engineer.caller, (state, tx) => {
    experiment = error.found(state.experiments.get(id))
    if not access.may_manage(tx.user_id, tx.role, experiment.owner) {
      fail error.forbidden("only its owner or a reviewer can cancel an experiment")
    }

    if experiment.booking.phase(weeks.at(tx.now)) is not :booked {
      fail error.conflict("it has started, so its buckets have to rest", code: "already_started")
    }

    state.experiments.remove(id)
    http.empty(204)
  })
}

fn stop(engineer: Engineer, request: Request, id: Str) -> Response {
  database.write(request, engineer.caller, (state, tx) => {
    experiment = error.found(state.experiments.get(id))
    if not access.may_manage(tx.user_id, tx.role, experiment.owner) {
      fail error.forbidden("only its owner or a reviewer can stop an experiment")
    }

    this_week = weeks.at(tx.now)
    stopped = stopped_in(experiment, this_week)
    state.experiments.put(id, stopped)
    http.json_of(200, views.of_experiment(state, id, stopped, this_week))
  })
}

// Makes this week its last. Its rest is counted from its end, so that follows in full.
fn stopped_in(experiment: Experiment, this_week: Week) -> Experiment {
  claim succeeds == (experiment.booking.start <= this_week < end_of(experiment.booking))
  claim if succeeds {
    result.is_stopped and end_of(result.booking) == this_week + 1
  }

  match experiment.booking.phase(this_week) {
    :booked => fail error.conflict("it hasn't started, so cancel it instead", code: "not_started")
    :resting | :finished => fail error.conflict("it has already ended", code: "already_ended")
    :running => {
      shorter = Booking { ..experiment.booking, weeks: this_week + 1 - experiment.booking.start }
      Experiment { ..experiment, booking: shorter, is_stopped: true }
    }
  }
}

// `finish_by` has to be sent, so that only a null clears it.
data Deadline is Json { finish_by: Date?? }

fn set_deadline(engineer: Engineer, request: Request, id: Str, deadline: Deadline) -> Response {
  finish_by = error.check_field("finish_by", deadline.finish_by, "is needed")
  database.write(request, engineer.caller, (state, tx) => {
    experiment = error.found(state.experiments.get(id))
    if not access.may_manage(tx.user_id, tx.role, experiment.owner) {
      fail error.forbidden("only its owner or a reviewer can change an experiment's deadline")
    }

    this_week = weeks.at(tx.now)
    changed = with_deadline(experiment, finish_by, this_week)
    state.experiments.put(id, changed)
    http.json_of(200, views.of_experiment(state, id, changed, this_week))
  })
}

fn with_deadline(experiment: Experiment, finish_by: Date?, this_week: Week) -> Experiment {
  claim succeeds
    == (this_week < end_of(experiment.booking)
      and weeks.ends_by(end_of(experiment.booking), finish_by))
  claim if succeeds {
    result == Experiment { ..experiment, needs: Needs { ..experiment.needs, finish_by } }
  }

  end = experiment.booking.end()
  if end <= this_week {
    fail error.conflict("it has already ended", code: "already_ended")
  }

  needs = Needs { ..experiment.needs, finish_by }
  if not needs.allows_end(end) {
    fail error.conflict("it's booked to end after that date", code: "past_deadline")
  }

  Experiment { ..experiment, needs }
}

// `name` isn't a Part, so that a malformed one is refused in its turn, as unregistered.
data ForgottenPart is Json { name: Text }

// An error's usual fields, and the ids of the tests that are in the way.
data PartConflict is Json { error: Text, message: Text, conflicts: List<Text> }

fn add_part(engineer: Engineer, request: Request, id: Str, forgotten: ForgottenPart) -> Response {
  database.write(request, engineer.caller, (state, tx) => {
    experiment = error.found(state.experiments.get(id))
    if not access.may_manage(tx.user_id, tx.role, experiment.owner) {
      fail error.forbidden("only its owner or a reviewer can add a part to an experiment")
    }

    this_week = weeks.at(tx.now)
    changed = with_part(
      state, id, experiment, forgotten.name, this_week,
    ) catch PartConflict(refusal) {
      return http.json(409, json.encode(refusal))
    }

    state.experiments.put(id, changed)
    http.json_of(200, views.of_experiment(state, id, changed, this_week))
  })
}

fn with_part(state: State, id: Str, was: Experiment, name: Text, this_week: Week) -> Experiment {
  claim if state.is_valid() and state.experiments.row(id) == was and Part.of(name) is some(part) {
    succeeds
      == (this_week < rest_end_of(was.booking)
        and state.parts.row(name) is not none
        and (was.needs.parts.has(part)
          or (was.needs.parts.size < 20 and is_kept_from(state, id, was.booking, part))))
  }

  claim if succeeds {
    Part.of(name) is some(part)
      and if was.needs.parts.has(part) {
        result == was
      } else {
        result == Experiment {
          ..was,
          needs: Needs { ..was.needs, parts: was.needs.parts + [part] },
          booking: Booking { ..was.booking, parts: was.needs.parts + [part] },
        }
      }
  }

  claim if state.is_valid()
      and state.experiments.row(id) == was
      and Part.of(name) is some(part)
      and fails PartConflict(refusal) {
    is_by_start(state, refusal.conflicts) and every other_id: Text {
      refusal.conflicts.has(other_id) == blocks(state, other_id, id, was.booking, part)
    }
  }

  if was.booking.phase(this_week) is :finished {
    fail error.conflict("its rest is over", code: "already_finished")
  }

  error.check(state.parts.has(name), "that part isn't registered", code: "unknown_part")
  part = Part.of(name) else panic("only a well-formed name is registered")
  if was.needs.parts.has(part) { return was }
  if was.needs.parts.size >= max_parts_per_test {
    fail error.conflict(
      "a test can have {max_parts_per_test} parts at most",
      code: "too_many_parts",
    )
  }

  // Buckets that it shares evenly with another would break rule 1 if the two became related.
  parts = was.needs.parts + [part]
  booked = Booking { ..was.booking, parts }
  conflicts = clashing_with(state, id, booked)
  if not conflicts.is_empty() {
    message = "it shares buckets with a test of that part"
    fail PartConflict { error: "part_conflict", message, conflicts }
  }

  Experiment { ..was, needs: Needs { ..was.needs, parts }, booking: booked }
}

// The ids of the other experiments that couldn't stand beside `booked`, even if they've finished.
fn clashing_with(state: State, id: Str, booked: Booking) -> List<Text> {
  claim is_by_start(state, result) and every other_id: Text {
    result.has(other_id)
      == (other_id != id
        and state.experiments.row(other_id) is some(other)
        and not can_both_stand(booked, other.booking))
  }

  var clashing = state.holding_from(booked.start)
  clashing.retain((other_id, other) => {
    other_id != id and not booking.are_compatible(booked, other.booking)
  })

  prove every other_id: Text {
    clashing.has(other_id)
      == (other_id != id
        and state.experiments.row(other_id) is some(other)
        and not can_both_stand(booked, other.booking))
  }

  var in_order = clashing.map((other_id, other) => (other.booking.start, other_id))
  in_order.sort()
  prove in_order.all_distinct(other => other.1)
  prove every other in in_order { state.experiments.row(other.1)?.booking.start == other.0 }
  ids = in_order.map(other => other.1)
  prove every other_id, other in clashing { in_order.has((other.booking.start, other_id)) }
  prove every other_id: Text { ids.has(other_id) == clashing.has(other_id) }
  ids
}

data ExperimentPage { experiments: List<ExperimentView>, next: Text? }
ExperimentPage is Json { writes_null = true }

fn list(_: Engineer, request: Request, wanted: PageWanted) -> ExperimentPage {
  this_week = weeks.at(Clock.now())
  database.read(request, state => {
    page = state.experiments.all().page(wanted.from, wanted.limit, (id, experiment) => {
      views.of_experiment(state, id, experiment, this_week)
    })

    ExperimentPage { experiments: page.items, next: page.next }
  })
}

data WeekView is Json { experiments: List<ExperimentView> }

// Lists the experiments that hold buckets in a week, each with its phase in that week.
fn show_week(_: Engineer, request: Request, monday: Monday) -> WeekView {
  week = weeks.containing(monday)
  database.read(request, state => {
    var experiments = List<ExperimentView>()
    for row in state.experiments.all_by(it => it.rest_end).after(week) {
      experiment = row.value()
      if experiment.booking.start > week { continue }
      experiments.push(views.of_experiment(state, row.key(), experiment, week))
    }

    WeekView { experiments }
  })
}

// The terms that the claims above are written in.

spec fn is_kept_from(state: State, id: Str, booked: Booking, part: Part) -> Bool {
  every other_id: Text { not blocks(state, other_id, id, booked, part) }
}

// Another experiment alters `part`, and holds one of `booked`'s buckets while that runs or rests.
spec fn blocks(state: State, other_id: Text, id: Str, booked: Booking, part: Part) -> Bool {
  other_id != id
    and state.experiments.row(other_id) is some(other)
    and other.needs.parts.has(part)
    and not booking.share_nothing(booked, other.booking)
}

// They're in the order of their starts, and then of booking, so none is listed twice.
spec fn is_by_start(state: State, ids: [Text]) -> Bool {
  every j, later_id in ids {
    every i in 0..j {
      state.experiments.row(ids[i]) is some(earlier)
        and state.experiments.row(later_id) is some(later)
        and stored.is_ahead(ids[i], earlier.booking, later_id, later.booking)
    }
  }
}
