// Helpers for the tests that run the real server on a simulated network, disk and clock. Each of
// those begins on Monday 2027-03-01.
import json
import time
import server/scenarios { Reply, TestClient, anonymous, as_user }
import ./weeks

pub const admin_settings: [Str; 2] = ["ADMIN_NAME=root", "ADMIN_PASSWORD=root password"]

pub fn log_in(name: Str) -> TestClient {
  as_user(name).with_login(anonymous().post("/login", credentials(name), :form))
}

pub fn join(name: Str) -> Reply { anonymous().post("/join", credentials(name), :form) }

fn credentials(name: Str) -> Text { "name={name}&password={name}+password" }

pub fn set_role(by: TestClient, id: Str, role: Str) -> Reply {
  by.put("/members/{id}/role", "\{\"role\":\"{role}\"}")
}

// Signs someone up, and has the admin give them a role.
pub fn hire(name: Str, role: Str) -> TestClient {
  joined = join(name)
  expect set_role(log_in("root"), joined.text_at("id"), role).status() == 200
  as_user(name).with_login(joined)
}

// Sets up 8 buckets that each see 100 searches a week, for 12 weeks from 2027-03-08. They rest for
// one week.
pub fn open_calendar() {
  root = log_in("root")
  expect root.put("/settings", `{"buckets":8,"rest_weeks":1}`).status() == 200
  for part in ["links", "spelling"] {
    expect root.post("/parts", json.object().put("name", part).finish()).status() == 201
  }

  forecast_steadily(12)
}

// Forecasts 800 searches for each of the next `count` weeks.
pub fn forecast_steadily(count: Size) {
  next = weeks.at(Clock.now()) + 1 - week_zero()
  _ = forecast(next, next + count - 1, 800)
}

// Sets each of the weeks from `first` through `last`.
pub fn forecast(first: Int, last: Int, searches: Int) -> Reply {
  entries = List.filled_by(last - first + 1, index => {
    json.object().put("week", monday(first + index)).put("searches", searches).finish()
  })

  reply = log_in("root").patch("/forecast", "\{\"weeks\":[{entries.join(",")}]}")
  expect reply.status() == 200
  reply
}

// Tests count weeks from the one that they begin in.
fn week_zero() -> Int { weeks.containing(time.Date { year: 2027, month: 3, day: 1 }) }

pub fn monday(week: Int) -> Text { day_of(week, 0) }

pub fn saturday(week: Int) -> Text { day_of(week, 5) }

pub fn sunday(week: Int) -> Text { day_of(week, 6) }

fn day_of(week: Int, days_after_monday: Int) -> Text {
  date = weeks.monday(week_zero() + week).plus_days(days_after_monday) else panic("it's a date")
  "{date}"
}

// `limits` are more fields, as in `"min_weeks":2`.
pub fn proposal(part: Str, searches: Int, limits: [Str] = []) -> Text {
  more = limits.map(limit => ",{limit}").join("")
  "\{\"name\":\"A test\",\"parts\":[\"{part}\"],\"searches\":{searches}{more}}"
}

pub fn book(by: TestClient, part: Str, searches: Int, limits: [Str] = []) -> Reply {
  by.post("/experiments", proposal(part, searches, limits))
}

pub fn expect_refusal(reply: Reply, code: Str) {
  expect reply.status() == 409 and reply.text_at("error") == code
}

pub fn path_of(booked: Reply) -> Text { "/experiments/{booked.text_at("id")}" }
