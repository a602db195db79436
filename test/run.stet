// Fills the built server's calendar to its quota, extends a test across hundreds of bookings, kills
// the server, and checks the spec's rules on what it then serves.
import exec
import json { Json }
import random
import settings
import time { Date }
import unix
import web

data Login is Json { name: Text, password: Text }
data Joined is Json { token: Text }
data Part is Json { name: Text }
data WeekForecast { week: Date, searches: Int }
data Forecast is Json { weeks: List<WeekForecast> }
data Proposal is Json { name: Text, parts: List<Text>, searches: Int }

data Booking {
  starts_on: Date,
  rests_through: Date,
  weeks: Int,
  treatment: Set<Int>,
  comparison: Set<Int>,
}

data Experiment is Json { id: Text, parts: List<Text>, searches: Int, booking: Booking }
data Page is Json { experiments: List<Experiment>, next: Text? }
data Move { id: Text }
data Extension is Json { moves: List<Move> }

const quota = 2_000
const part_count = 40
const searches_per_bucket = 1_000_000_000

// Starts the server, and waits until it says that it's ready.
fn start() -> exec.Child {
  program = settings.program("PROGRAM") else panic("PROGRAM isn't set")
  admin: List<exec.EnvVar> = [
    exec.EnvVar { name: "ADMIN_NAME", value: "ann" },
    exec.EnvVar { name: "ADMIN_PASSWORD", value: "a long password" },
  ]
  options = exec.Start {
    settings: admin,
    output: :pipe,
    error: :inherit,
    overrides: exec.any_environment(),
  }

  :started(server) = exec.start(program, options) else panic("the server didn't start")
  if Exec.stream(server, :output)?.next() is none { panic("the server didn't start") }
  server
}

fn fill_calendar(api: web.Client) {
  monday = time.date(Clock.now()).monday()
  weeks = List.filled_by(156, index => WeekForecast {
    week: monday.plus_days(7 * (index + 1)) else panic("it's a date"),
    searches: 1_000 * searches_per_bucket,
  })

  forecast = json.encode(Forecast { weeks })
  _ = api.request("/forecast", web.Request { method: "PATCH", body: :json(forecast) })

  for index in 0..part_count {
    _ = api.post_json<Part>("/parts", json.encode(Part { name: "part-{index}" }))
  }

  // The first one takes every bucket, so that its extension is in the way of many.
  var rng = random.new(1)
  for index in 0..quota {
    bucket_weeks = if index == 0 { 500 } else { 1 + rng.below(100) }
    proposal = Proposal {
      name: "Test {index}",
      parts: ["part-{rng.below(part_count)}"],
      searches: bucket_weeks * searches_per_bucket,
    }

    _ = api.post_json<Experiment>("/experiments", json.encode(proposal))
  }
}

fn all_experiments(api: web.Client) -> List<Experiment> {
  var experiments = List<Experiment>(), cursor = ""
  loop {
    page = api.get_json<Page>("/experiments?limit=200&from={cursor}")
    experiments.extend(page.experiments)
    cursor = page.next else return experiments
  }
}

fn check_rules(experiments: [Experiment]) {
  for index, experiment in experiments {
    ours = experiment.booking
    if ours.treatment.size != ours.comparison.size or ours.treatment.has_any(ours.comparison) {
      panic("two groups aren't equal and apart")
    }

    if ours.treatment.size * ours.weeks * searches_per_bucket < experiment.searches {
      panic("a group is too small")
    }

    for other in experiments[..index] { check_overlap(experiment, other) }
  }
}

fn check_overlap(one: Experiment, other: Experiment) {
  ours = one.booking
  theirs = other.booking
  if ours.rests_through < theirs.starts_on or theirs.rests_through < ours.starts_on { return }

  counts = [
    ours.treatment.intersection(theirs.treatment).size,
    ours.treatment.intersection(theirs.comparison).size,
    ours.comparison.intersection(theirs.treatment).size,
    ours.comparison.intersection(theirs.comparison).size,
  ]
  if counts.min() != counts.max() { panic("an overlap is uneven") }
  if one.parts == other.parts and counts[0] > 0 { panic("one part's experiments share a bucket") }
}

fn main() {
  url = settings.url("URL") else panic("URL isn't set")
  var api = web.Client { site: web.site(url), timeout: 120s }, server = start()
  login = Login { name: "ann", password: "a long password" }
  token = api.post_json<Joined>("/login", json.encode(login)).token
  api.auth = web.bearer_from_secret(copy token, url)

  fill_calendar(api)
  first = all_experiments(api)[0].id
  extension = api.post_json<Extension>("/experiments/{first}/extension", `{"weeks":50}`)
  if extension.moves.size < 200 { panic("the extension was meant to move hundreds") }
  saved = all_experiments(api)

  _ = exec.stop(server, :kill, 0s)
  server = start()
  if saved.size != quota or all_experiments(api) != saved { panic("a booking is lost") }
  check_rules(saved)

  // On Windows, :term is a kill.
  stopped = exec.stop(server, :term, 10s)
  if stopped is not :exited(0) and Process.system() is not :windows {
    panic("the server didn't stop cleanly")
  }
}
