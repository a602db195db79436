// What a calendar is set up with: its parts, its settings and its forecast.
import server/scenarios { day, kill, start, wait }
import ./helpers/calendars { forecast, with_busy_calendar, with_quiet_calendar, with_server }
import ./helpers/calls { book, extend, forecast_week, not_before, path_of }
import ./helpers/dates { monday }
import ./helpers/replies { weeks_of }
import ./helpers/team { hire, log_in }

with scenarios

test "a part has one spelling, is registered once, and survives a crash" {
  with_server(() => {
    rita = hire("rita", "reviewer")
    expect rita.post("/parts", `{"name":"Spelling"}`).status() == 400
    expect rita.post("/parts", `{"name":"spelling"}`).status() == 201

    kill()
    start([])
    expect rita.post("/parts", `{"name":"spelling"}`).status() == 200
    expect rita.get("/parts").body == `{"parts":["spelling"]}`
  })
}

test "an admin sets an even number of buckets, and their rest" {
  with_server(() => {
    (root, rita) = (log_in("root"), hire("rita", "reviewer"))
    expect rita.get("/settings").body == `{"buckets":1000,"rest_weeks":2}`
    expect rita.put("/settings", `{"buckets":8,"rest_weeks":1}`).status() == 403
    expect root.put("/settings", `{"buckets":7,"rest_weeks":1}`).status() == 400
    expect root.put("/settings", `{"buckets":8,"rest_weeks":1}`).status() == 200
    expect rita.get("/settings").body == `{"buckets":8,"rest_weeks":1}`
  })
}

test "the number of buckets can change again once the only test is canceled" {
  with_busy_calendar(() => {
    (ann, root) = (hire("ann", "engineer"), log_in("root"))
    (a, ten) = (book(ann, "links", 400_000), `{"buckets":10,"rest_weeks":2}`)
    expect root.put("/settings", ten).status() == 409
    expect ann.delete(path_of(a)).status() == 204
    expect root.put("/settings", ten).status() == 200

    again = book(ann, "links", 400_000)
    expect weeks_of(again) == (monday(1), 1)
    expect again.json_at("booking.treatment") == "[0,2,4,6,8]"
    expect again.json_at("booking.comparison") == "[1,3,5,7,9]"
  })
}

test "a reviewer forecasts whole weeks, up to the horizon" {
  with_server(() => {
    rita = hire("rita", "reviewer")
    expect forecast_week(hire("ann", "engineer"), "2027-03-08", 5) == 403
    expect forecast_week(rita, "2027-03-08", -1) == 400
    for week in ["2027-03-09", "2027-02-22", "2030-03-04", "9999-12-27"] {
      expect forecast_week(rita, week, 5) == 400
    }

    expect forecast_week(rita, "2030-02-25", 7) == 200
    expect forecast_week(rita, "2027-03-01", 5) == 200
    expect forecast_week(rita, "2027-03-01", 6) == 200
    expect rita.get("/forecast").json_at("weeks")
      == `[{"week":"2027-03-01","searches":6},{"week":"2030-02-25","searches":7}]`
  })
}

test "a forecast with a repeated or a past week saves none of its weeks" {
  with_server(() => {
    rita = hire("rita", "reviewer")
    for body in [
      `{"weeks":[{"week":"2027-03-08","searches":1},{"week":"2027-03-08","searches":2}]}`,
      `{"weeks":[{"week":"2027-03-08","searches":1},{"week":"2027-02-22","searches":2}]}`,
    ] {
      expect rita.patch("/forecast", body).status() == 400
    }

    expect rita.get("/forecast").int_at("weeks.size") == 0
  })
}

test "a lower forecast shows a shortfall, until an extension and a higher one make it up" {
  with_busy_calendar(() => {
    rita = hire("rita", "reviewer")
    booked = book(rita, "links", 400_000)
    expect booked.int_at("shortfall") == 0 and booked.json_at("stopped") == "false"

    expect forecast(1, 2, 200_000).json_at("short") == "[{booked.json_at("id")}]"
    expect rita.get(path_of(booked)).int_at("shortfall") == 300_000

    expect extend(rita, booked, 1).status() == 200
    extended = rita.get(path_of(booked))
    expect extended.int_at("searches") == 400_000 and extended.int_at("shortfall") == 200_000

    expect forecast(2, 2, 800_000).json_at("short") == "[]"
    expect rita.get(path_of(booked)).int_at("shortfall") == 0
  })
}

test "short tests are listed in the order of booking, until they end" {
  with_quiet_calendar(() => {
    ann = hire("ann", "engineer")
    later = book(ann, "links", 400, [not_before(monday(5))]).json_at("id")
    sooner = book(ann, "links", 400).json_at("id")
    expect forecast(1, 5, 799).json_at("short") == "[{later},{sooner}]"
    wait(day * 7)
    expect forecast(12, 12, 800).json_at("short") == "[{later},{sooner}]"
    wait(day * 7)
    expect forecast(12, 12, 800).json_at("short") == "[{later}]"
  })
}
