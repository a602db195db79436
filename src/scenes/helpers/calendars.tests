// Starts the real server on a simulated network, disk and clock, and sets up its calendar.
import json
import server/scenarios { Reply, TestClient }
import /src/main
import ./dates { monday, this_week }
import ./team { hire, log_in }

const admin_settings: [Str; 2] = ["ADMIN_NAME=root", "ADMIN_PASSWORD=root password"]

pub fn with_server(scene: fn()) { scenarios.run(main.main, settings: admin_settings, scene) }

// Each bucket sees 100 searches a week in weeks 1 to 12, and rests for one week.
pub fn with_quiet_calendar(scene: fn()) {
  with_server(() => {
    open_calendar(rest_weeks: 1, last_week: 12, searches: 800)
    scene()
  })
}

// Each bucket sees 100,000 searches a week in weeks 1 to 20, and rests for two weeks.
pub fn with_busy_calendar(scene: fn()) {
  with_server(() => {
    open_calendar(rest_weeks: 2, last_week: 20, searches: 800_000)
    scene()
  })
}

// The busy calendar, with two more parts and the engineer Ann.
pub fn with_four_parts(scene: fn(TestClient)) {
  with_busy_calendar(() => {
    register_parts(["snippets", "images"])
    scene(hire("ann", "engineer"))
  })
}

// Every calendar has 8 buckets, and the parts "links" and "spelling".
fn open_calendar(rest_weeks: Int, last_week: Int, searches: Int) {
  settings = json.object().put("buckets", 8).put("rest_weeks", rest_weeks).finish()
  expect log_in("root").put("/settings", settings).status() == 200
  register_parts(["links", "spelling"])
  _ = forecast(1, last_week, searches)
}

pub fn register_parts(names: [Text]) {
  root = log_in("root")
  for name in names {
    expect root.post("/parts", json.object().put("name", name).finish()).status() == 201
  }
}

// Forecasts 800 searches for each of the next `count` weeks.
pub fn forecast_steadily(count: Size) {
  next = this_week() + 1
  _ = forecast(next, next + count - 1, 800)
}

// Sets each of the weeks from `first` through `last`.
pub fn forecast(first: Int, last: Int, searches: Int) -> Reply {
  entries = List.filled_by(last - first + 1, index => {
    json.object().put("week", monday(first + index)).put("searches", searches).finish()
  })

  reply = log_in("root").patch("/forecast", "\{\"weeks\":[{entries.join(",")}]}")
  expect reply.status() == 200
  reply
}
