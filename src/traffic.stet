// The routes for the traffic that there is to book: its forecast, its buckets and their rest.
import error
import json { Json }
import server/http { Request, Response }
import server/verbs { Verbs }
import ./access { Admin, Engineer, Reviewer }
import ./booking { end_of, Searches }
import ./state { database, Settings, State }
import ./weeks { Monday, Week }

pub fn add_routes(edit router: http.Router<Text>) {
  router.read("GET /settings", show_settings)

  // allow(mass-assignment): an admin is meant to set every setting.
  router.write("PUT /settings", set_settings)
  router.read("GET /forecast", show_forecast)
  router.write("PATCH /forecast", revise_forecast)
}

fn show_settings(_: Engineer) -> Settings { database.state().settings }

fn set_settings(admin: Admin, request: Request, new: Settings) -> Response {
  database.write(request, admin, (state, _) => {
    if new.buckets != state.settings.buckets and state.experiments.size() > 0 {
      fail error.conflict("The number of buckets can't change once there are experiments.")
    }

    state.settings = new
    http.json_of(200, new)
  })
}

data WeekForecast { week: Monday, searches: Searches }
data ForecastBody is Json { weeks: List<WeekForecast> }

fn forecast_from(state: State, first: Week) -> ForecastBody {
  rows = state.forecast.all().from(first).to_list()
  ForecastBody {
    weeks: rows.map(((week, searches)) => WeekForecast { week: weeks.monday(week), searches }),
  }
}

fn show_forecast(_: Engineer, request: Request) -> ForecastBody {
  this_week = weeks.at(Clock.now())
  database.read(request, state => forecast_from(state, this_week))
}

data RevisedForecast is Json { weeks: List<WeekForecast>, short: List<Text> }

// The ids of the experiments that have a shortfall, and that an extension could still help.
fn short_experiments(state: State, this_week: Week) -> List<Text> {
  claim result.is_sorted() and every id: Text {
    result.has(id)
      == (state.experiments.row(id) is some(one)
        and end_of(one.booking) > this_week
        and not one.is_stopped
        and state.expected_searches(one.booking) < one.needs.searches)
  }

  var short = state.holding_from(this_week)
  short.retain((_, one) => {
    one.booking.end() > this_week and not one.is_stopped and state.shortfall(one) > 0
  })

  short.keys().sorted()
}

// Sets the weeks that are sent, and keeps the others.
fn revise_forecast(reviewer: Reviewer, request: Request, revised: ForecastBody) -> Response {
  distinct_weeks = Set.of(revised.weeks.map(entry => weeks.containing(entry.week)))
  error.check(distinct_weeks.size == revised.weeks.size, "a week is given twice")

  database.write(request, reviewer.caller, (state, tx) => {
    this_week = weeks.at(tx.now)
    for entry in revised.weeks {
      week = weeks.containing(entry.week)
      error.check(
        this_week <= week <= this_week + weeks.horizon,
        "only this week and the next {weeks.horizon} can be forecast",
      )
      state.forecast.put(week, entry.searches)
    }

    short = short_experiments(state, this_week)
    http.json_of(200, RevisedForecast { weeks: forecast_from(state, this_week).weeks, short })
  })
}
