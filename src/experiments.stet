// The routes that book experiments and show them.
import error
import json { Json }
import server/http { Request, Response }
import server/verbs { Verbs }
import ./access { Engineer }
import ./booking { Booking, Part, RunWeeks }
import ./planner { GroupSize, Needs, SampleSize }
import ./state { database, Experiment, Name, State }
import ./views { BookingView, ExperimentView }
import ./weeks { Monday, Week }

pub fn add_routes(edit router: http.Router<Text>) {
  router.write("POST /experiments", book)
  router.read("GET /experiments/:id", show)
}

type PartList = List<Part> where 1 <= it.size <= 20, "must name 1 to 20 parts"

data Proposal is Json {
  name: Name,
  parts: PartList,
  searches: SampleSize,
  not_before: Monday? = none,
  min_weeks: RunWeeks = 1,
  max_weeks: RunWeeks = weeks.horizon,
  max_buckets: GroupSize = booking.max_buckets / 2,
}

fn Proposal.needs(self, state: State) -> Needs {
  error.check(@min_weeks <= @max_weeks, "min_weeks is more than max_weeks")
  for index, part in @parts {
    error.check(state.parts.has(part), "parts[{index}] isn't registered", code: "unknown_part")
  }

  Needs {
    parts: Set.of(@parts).keys(),
    searches: @searches,
    min_weeks: @min_weeks,
    max_weeks: @max_weeks,
    max_buckets: @max_buckets,
    rest_weeks: state.settings.rest_weeks,
  }
}

fn find_booking(state: State, needs: Needs, not_before: Monday?, this_week: Week) -> Booking {
  var earliest = this_week + 1
  if not_before is some(date) { earliest = max(earliest, weeks.containing(date)) }

  others = state.holding_from(earliest).map(((_, experiment)) => experiment.booking)
  planner.plan(needs, earliest, state.supply(this_week), others) else fail error.conflict(
    "no forecast weeks have room for it within its limits",
    code: "no_room",
  )
}

fn book(engineer: Engineer, request: Request, proposal: Proposal) -> Response {
  database.write(request, engineer.caller, (state, tx) => {
    (needs, this_week) = (proposal.needs(state), weeks.at(tx.now))
    found = find_booking(state, needs, proposal.not_before, this_week)
    experiment = Experiment { name: proposal.name, owner: tx.user_id, needs, booking: found }
    id = tx.new_id()
    state.experiments.insert(id, experiment)
    http.json_of(201, views.of_experiment(state, id, experiment, this_week))
  })
}

fn show(_: Engineer, request: Request, id: Str) -> ExperimentView {
  this_week = weeks.at(Clock.now())
  database.read(request, state => {
    views.of_experiment(state, id, error.found(state.experiments.get(id)), this_week)
  })
}
