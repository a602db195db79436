// Starts the real server on a simulated network, disk and clock, and sets up its calendar.
import json
import server/scenarios { Reply, TestClient }
import /src/main
import ./dates { monday, this_week }
import ./team { hire, log_in }

const admin_settings: [Str; 2] = ["ADMIN_NAME=root", "ADMIN_PASSWORD=root password"]

pub fn with_server(scene: fn()) { scenarios.run(main.main, settings: admin_settings, scene) }

pub fn with_calendar(scene: fn()) {
  with_server(() => {
    open_calendar()
    scene()
  })
}

// Its 8 buckets each see 100,000 searches a week in weeks 1 to 20, and rest for two weeks.
pub fn with_large_calendar(scene: fn()) {
  with_calendar(() => {
    expect log_in("root").put("/settings", `{"buckets":8,"rest_weeks":2}`).status() == 200
    _ = forecast(1, 20, 800_000)
    scene()
  })
}

// The large calendar, with two more parts and the engineer Ann.
pub fn with_four_parts(scene: fn(TestClient)) {
  with_large_calendar(() => {
    register_parts(["snippets", "images"])
    scene(hire("ann", "engineer"))
  })
}

pub fn register_parts(names: [Text]) {
  root = log_in("root")
  for name in names {
    expect root.post("/parts", json.object().put("name", name).finish()).status() == 201
  }
}

// Sets up 8 buckets that each see 100 searches a week, for 12 weeks from 2027-03-08. They rest for
// one week.
fn open_calendar() {
  root = log_in("root")
  expect root.put("/settings", `{"buckets":8,"rest_weeks":1}`).status() == 200
  for part in ["links", "spelling"] {
    expect root.post("/parts", json.object().put("name", part).finish()).status() == 201
  }

  forecast_steadily(12)
}

// Forecasts 800 searches for each of the next `count` weeks.
pub fn forecast_steadily(count: Size) {
  next = this_week() + 1
  _ = forecast(next, next + count - 1, 800)
}

// Sets each of the weeks from `first` through `last`.
pub fn forecast(first: Int, last: Int, searches: Int) -> Reply {
  entries = List.filled_by(last - first + 1, index => {
    json.object().put("week", monday(first + index)).put("searches", searches).finish()
  })

  reply = log_in("root").patch("/forecast", "\{\"weeks\":[{entries.join(",")}]}")
  expect reply.status() == 200
  reply
}
