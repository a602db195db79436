// Helpers for the scripts that run the built server.
import error
import exec
import json { Json }
import settings
import tasks
import time { Date }
import web

data Login is Json { name: Text, password: Text }
data Joined is Json { token: Text }
data Part is Json { name: Text }
data WeekForecast { week: Date, searches: Int }
data Forecast is Json { weeks: List<WeekForecast> }

// A limit that's none isn't sent.
pub data Proposal is Json {
  name: Text = "A test",
  parts: List<Text>,
  searches: Int,
  not_before: Date? = none,
  min_weeks: Int? = none,
  max_weeks: Int? = none,
}

pub data Booking is Json {
  starts_on: Date,
  rests_through: Date,
  weeks: Int,
  treatment: List<Int>,
  comparison: List<Int>,
}

pub data Experiment is Json {
  id: Text,
  parts: List<Text>,
  searches: Int,
  finish_by: Date?,
  booking: Booking,
}

pub data Move { id: Text, to: Booking? }
pub data Extension is Json { moves: List<Move>, digest: Text }

pub const searches_per_bucket = 1_000_000_000

// Starts the server, and waits until it says that it's ready.
pub fn start() -> exec.Child {
  program = settings.program("PROGRAM") else panic("PROGRAM isn't set")
  admin: List<exec.EnvVar> = [
    exec.EnvVar { name: "ADMIN_NAME", value: "ann" },
    exec.EnvVar { name: "ADMIN_PASSWORD", value: "a long password" },
  ]
  options = exec.Start {
    settings: admin,
    output: :pipe,
    error: :inherit,
    overrides: exec.any_environment(),
  }

  :started(server) = exec.start(program, options) else panic("the server didn't start")
  if Exec.stream(server, :output)?.next() is none { panic("the server didn't start") }
  server
}

// Returns a client that's signed in as the admin.
pub fn log_in() -> web.Client {
  url = settings.url("URL") else panic("URL isn't set")
  var api = web.Client { site: web.site(url), timeout: 120s }
  login = Login { name: "ann", password: "a long password" }
  token = api.post_json<Joined>("/login", json.encode(login)).token
  api.auth = web.bearer_from_secret(copy token, url)
  api
}

pub fn monday_in(weeks: Int) -> Date {
  time.date(Clock.now()).monday().plus_days(7 * weeks) else panic("it's a date")
}

// Gives each bucket `per_bucket` searches in every week from the next through `last_week`.
pub fn forecast_steadily(
  api: web.Client,
  per_bucket: Int = searches_per_bucket,
  last_week: Size = 156,
) {
  weeks = List.filled_by(last_week, index => WeekForecast {
    week: monday_in(index + 1),
    searches: 1_000 * per_bucket,
  })

  forecast = json.encode(Forecast { weeks })
  _ = api.request("/forecast", web.Request { method: "PATCH", body: :json(forecast) })
}

pub fn register_part(api: web.Client, name: Str) {
  _ = api.post_json<Part>("/parts", json.encode(Part { name }))
}

pub fn set_rest(api: web.Client, weeks: Int) {
  body = json.object().put("buckets", 1_000).put("rest_weeks", weeks).finish()
  _ = api.request("/settings", web.Request { method: "PUT", body: :json(body) })
}

// Forecasts 10^9 searches a week, and registers "core" and the parts "part-0" to "part-99".
pub fn open_calendar(api: web.Client, rest_weeks: Int) {
  set_rest(api, rest_weeks)
  forecast_steadily(api, per_bucket: 1_000_000)
  register_part(api, "core")
  for index in 0..100 { register_part(api, "part-{index}") }
}

pub fn book(api: web.Client, proposal: Proposal) -> Experiment {
  api.post_json<Experiment>("/experiments", json.encode(proposal)) catch e {
    panic("a booking was refused: {e}")
  }
}

// Panics unless posting `proposal` to `path` gets 409 with `reason` in its body.
pub fn expect_refusal(api: web.Client, path: Url, proposal: Proposal, reason: Str) {
  call = web.Request { method: "POST", body: :json(json.encode(proposal)) }
  :response(reply) = api.send(path, call) else panic("there was no reply")
  if reply.status != 409 or not reply.body.contains(reason) {
    panic("a proposal that was meant to be refused got {reply.status}")
  }
}

pub fn cancel(api: web.Client, id: Str) {
  _ = api.request("/experiments/{id}", web.Request { method: "DELETE" })
}

pub fn extend(api: web.Client, id: Str, weeks: Int, digest: Text? = none) -> Extension {
  body = json.object().put("weeks", weeks).put("digest", digest).finish()
  api.post_json<Extension>("/experiments/{id}/extension", body) catch e {
    panic("the extension wasn't made: {e}")
  }
}

pub fn set_deadline(api: web.Client, id: Str, date: Date) {
  body = json.object().put("finish_by", date).finish()
  _ = api.request("/experiments/{id}/deadline", web.Request { method: "PUT", body: :json(body) })
}

// Calls `write` with 1, 2, 3 and so on, twice a second, until the task is canceled. Returns how
// many times it did.
pub fn keep_writing(write: fn(Int) fails error.Error) -> Int {
  var count = 0
  while tasks.sleep(500ms) is :woke {
    count += 1
    tasks.uncanceled(30s, () => write(count)) catch e { panic("another write failed: {e}") }
  }

  count
}
