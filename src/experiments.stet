// The routes that show experiments.
import error
import json { Json }
import server/http { Request }
import server/verbs { Verbs }
import ./access { Engineer }
import ./paging { PageWanted }
import ./state { database }
import ./views { ExperimentView }
import ./weeks { Monday }

pub fn add_routes(edit router: http.Router<Text>) {
  router.read("GET /experiments", list)
  router.read("GET /experiments/:id", show)
  router.read("GET /calendar/:monday", show_week)
}

fn show(_: Engineer, request: Request, id: Str) -> ExperimentView {
  this_week = weeks.at(Clock.now())
  database.read(request, state => {
    views.of_experiment(state, id, error.found(state.experiments.get(id)), this_week)
  })
}

data ExperimentPage { experiments: List<ExperimentView>, next: Text? }
ExperimentPage is Json { writes_null = true }

fn list(_: Engineer, request: Request, wanted: PageWanted) -> ExperimentPage {
  this_week = weeks.at(Clock.now())
  database.read(request, state => {
    page = state.experiments.all().page(wanted.from, wanted.limit, (id, experiment) => {
      views.of_experiment(state, id, experiment, this_week)
    })

    ExperimentPage { experiments: page.items, next: page.next }
  })
}

data WeekView is Json { experiments: List<ExperimentView> }

// Lists the experiments that hold buckets in a week, each with its phase in that week.
fn show_week(_: Engineer, request: Request, monday: Monday) -> WeekView {
  week = weeks.containing(monday)
  database.read(request, state => {
    var experiments = List<ExperimentView>()
    for row in state.experiments.all_by(it => it.rest_end).after(week) {
      experiment = row.value()
      if experiment.booking.start > week { continue }
      experiments.push(views.of_experiment(state, row.key(), experiment, week))
    }

    WeekView { experiments }
  })
}
