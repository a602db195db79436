// Helpers for the scripts that run the built server.
import exec
import json { Json }
import settings
import time { Date }
import web

data Login is Json { name: Text, password: Text }
data Joined is Json { token: Text }
data Part is Json { name: Text }
data WeekForecast { week: Date, searches: Int }
data Forecast is Json { weeks: List<WeekForecast> }

pub const searches_per_bucket = 1_000_000_000

// Starts the server, and waits until it says that it's ready.
pub fn start() -> exec.Child {
  program = settings.program("PROGRAM") else panic("PROGRAM isn't set")
  admin: List<exec.EnvVar> = [
    exec.EnvVar { name: "ADMIN_NAME", value: "ann" },
    exec.EnvVar { name: "ADMIN_PASSWORD", value: "a long password" },
  ]
  options = exec.Start {
    settings: admin,
    output: :pipe,
    error: :inherit,
    overrides: exec.any_environment(),
  }

  :started(server) = exec.start(program, options) else panic("the server didn't start")
  if Exec.stream(server, :output)?.next() is none { panic("the server didn't start") }
  server
}

// Returns a client that's signed in as the admin.
pub fn log_in() -> web.Client {
  url = settings.url("URL") else panic("URL isn't set")
  var api = web.Client { site: web.site(url), timeout: 120s }
  login = Login { name: "ann", password: "a long password" }
  token = api.post_json<Joined>("/login", json.encode(login)).token
  api.auth = web.bearer_from_secret(copy token, url)
  api
}

pub fn monday_in(weeks: Int) -> Date {
  time.date(Clock.now()).monday().plus_days(7 * weeks) else panic("it's a date")
}

// Gives each bucket `searches_per_bucket` in every week that can be booked.
pub fn forecast_steadily(api: web.Client) {
  weeks = List.filled_by(156, index => WeekForecast {
    week: monday_in(index + 1),
    searches: 1_000 * searches_per_bucket,
  })

  forecast = json.encode(Forecast { weeks })
  _ = api.request("/forecast", web.Request { method: "PATCH", body: :json(forecast) })
}

pub fn register_part(api: web.Client, name: Str) {
  _ = api.post_json<Part>("/parts", json.encode(Part { name }))
}
