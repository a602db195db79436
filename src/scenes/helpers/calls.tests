// The requests that the scenes send.
import json
import server/scenarios { Reply, TestClient }

// `limits` are more fields, as in `"min_weeks":2`.
pub fn proposal(part: Str, searches: Int, limits: [Str] = []) -> Text {
  more = limits.map(limit => ",{limit}").join("")
  "\{\"name\":\"A test\",\"parts\":[\"{part}\"],\"searches\":{searches}{more}}"
}

pub fn not_before(date: Str) -> Text { "\"not_before\":\"{date}\"" }

pub fn finish_by(date: Str) -> Text { "\"finish_by\":\"{date}\"" }

pub fn book(by: TestClient, part: Str, searches: Int, limits: [Str] = []) -> Reply {
  by.post("/experiments", proposal(part, searches, limits))
}

// Books four that each need every bucket, and so get weeks 1, 4, 7 and 10.
pub fn book_four(by: TestClient, third_limits: [Str] = []) -> (Reply, Reply, Reply, Reply) {
  (a, b) = (book(by, "links", 400_000), book(by, "links", 400_000))
  (a, b, book(by, "links", 400_000, third_limits), book(by, "links", 400_000))
}

pub fn path_of(booked: Reply) -> Text { "/experiments/{booked.text_at("id")}" }

pub fn stop(by: TestClient, booked: Reply) -> Reply { by.post("{path_of(booked)}/stop", "") }

pub fn set_deadline(by: TestClient, booked: Reply, date: Text?) -> Reply {
  by.put("{path_of(booked)}/deadline", "\{\"finish_by\":{json.encode(date)}}")
}

pub fn add_part(by: TestClient, booked: Reply, name: Str) -> Reply {
  by.post("{path_of(booked)}/parts", json.object().put("name", name).finish())
}

pub fn preview(by: TestClient, booked: Reply, weeks: Int) -> Reply {
  by.get("{path_of(booked)}/extension?weeks={weeks}")
}

pub fn preview_without_pushing(by: TestClient, booked: Reply, weeks: Int) -> Reply {
  by.get("{path_of(booked)}/extension?weeks={weeks}&push=false")
}

pub fn extend(by: TestClient, booked: Reply, weeks: Int, digest: Text? = none) -> Reply {
  by.post(
    "{path_of(booked)}/extension",
    json.object().put("weeks", weeks).put("digest", digest).finish(),
  )
}

pub fn forecast_week(by: TestClient, week: Str, searches: Int) -> Int {
  by.patch("/forecast", "\{\"weeks\":[\{\"week\":\"{week}\",\"searches\":{searches}}]}").status()
}
