// Booking, quoting and listing experiments.
import json
import tasks
import server/scenarios
import ./helpers/calendars { with_busy_calendar, with_quiet_calendar }
import ./helpers/calls { book, forecast_week, not_before, path_of, proposal }
import ./helpers/dates { monday }
import ./helpers/replies { expect_bad_field, expect_refusal }
import ./helpers/team { hire, log_in }

with scenarios

fn proposal_of(name: Str, parts: [Str]) -> Text {
  json.object().put("name", name).put("parts", parts).put("searches", 200_000).finish()
}

test "a booking has two equal groups for whole weeks, and then the buckets are fixed" {
  with_quiet_calendar(() => {
    ann = hire("ann", "engineer")
    booked = book(ann, "links", 450)
    expect booked.status() == 201 and booked.text_at("phase") == "booked"
    expect booked.json_at("booking")
      == `{"starts_on":"2027-03-08","ends_on":"2027-03-21","rests_through":"2027-03-28","weeks":2,`
        + `"expected_searches":600,"treatment":[0,2,4],"comparison":[1,3,5]}`

    root = log_in("root")
    expect root.put("/settings", `{"buckets":10,"rest_weeks":1}`).status() == 409
    expect root.put("/settings", `{"buckets":8,"rest_weeks":0}`).status() == 200
    expect ann.get(path_of(booked)).body == booked.body

    // A new forecast shows that it will fall short, and doesn't move it.
    expect forecast_week(root, "2027-03-15", 0) == 200
    expect ann.get(path_of(booked)).body
      == booked.body.replace(":600", ":300").replace(`"shortfall":0`, `"shortfall":150`)
  })
}

test "a proposal that can't be booked is told why" {
  with_quiet_calendar(() => {
    ann = hire("ann", "engineer")
    expect book(ann, "speling", 1).text_at("error") == "unknown_part"
    expect book(ann, "links", 0).status() == 400
    expect book(ann, "links", 4_801).text_at("error") == "no_room"
    expect ann.post("/experiments", `{"name":"a","searches":200,"parts":[]}`).status() == 400
    expect book(ann, "links", 200, [`"min_weeks":3`, `"max_weeks":2`]).status() == 400
    expect book(ann, "links", 200, [not_before("2027-03-10")]).status() == 400
    expect book(ann, "links", 200, [not_before("9999-12-27")]).status() == 409
    expect book(ann, "links", 200, [`"max_buckets":1`, `"max_weeks":1`]).status() == 409
  })
}

test "a proposal names 20 parts at most, and a part that it repeats is kept once" {
  with_busy_calendar(() => {
    ann = hire("ann", "engineer")
    mixed = ann.post("/experiments", proposal_of("A", ["spelling", "links", "spelling"]))
    expect mixed.status() == 201 and mixed.json_at("parts") == `["spelling","links"]`
    most = ann.post("/experiments", proposal_of("A", ["links"; 20]))
    expect most.status() == 201 and most.json_at("parts") == `["links"]`
    expect ann.post("/experiments", proposal_of("A", ["links"; 21])).status() == 400
  })
}

test "a proposal is told which part isn't registered, once its limits make sense" {
  with_busy_calendar(() => {
    ann = hire("ann", "engineer")
    for path in ["/quotes", "/experiments"] {
      refused = ann.post(path, proposal_of("A", ["links", "prices"]))
      expect_refusal(refused, 400, "unknown_part")
      expect refused.text_at("message") == "parts[1] isn't registered"
    }

    backward = book(ann, "prices", 200_000, [`"min_weeks":3`, `"max_weeks":2`])
    expect_refusal(backward, 400, "bad_request")
  })
}

test "a test's name has 200 bytes at most, and isn't blank" {
  with_busy_calendar(() => {
    (ann, longest) = (hire("ann", "engineer"), "é".repeat(100))
    expect ann.post("/experiments", proposal_of(longest, ["links"])).status() == 201
    for name in ["{longest}x", "", "  "] {
      refused = ann.post("/experiments", proposal_of(name, ["links"]))
      expect_bad_field(refused, "bad_request", "name")
    }
  })
}

test "a booking starts no sooner than asked, and never before next Monday" {
  with_quiet_calendar(() => {
    ann = hire("ann", "engineer")
    for (asked, given) in [("2027-04-05", "2027-04-05"), ("2020-01-06", "2027-03-08")] {
      expect book(ann, "links", 1, [not_before(asked)]).text_at("booking.starts_on") == given
    }
  })
}

test "engineers who book one part at the same time get it in turn" {
  with_quiet_calendar(() => {
    engineers = ["ann", "bo", "cy"].map(name => hire(name, "engineer"))
    replies = simulate(only: [], () => tasks.map_index(3, i => book(engineers[i], "links", 400)))
    starts = replies.map(reply => reply.text_at("booking.starts_on"))
    expect starts.sorted() == ["2027-03-08", "2027-03-22", "2027-04-05"]
    expect book(engineers[0], "spelling", 400).text_at("booking.starts_on") == "2027-03-08"
  })
}

test "a quote is what a booking would get, and reserves nothing" {
  with_quiet_calendar(() => {
    ann = hire("ann", "engineer")
    quote = ann.post("/quotes", proposal("links", 400))
    expect ann.get("/experiments").int_at("experiments.size") == 0
    expect book(ann, "links", 400).json_at("booking") == quote.body
  })
}

test "a quote starts no sooner than asked, as its booking does" {
  with_busy_calendar(() => {
    ann = hire("ann", "engineer")
    wanted = proposal("links", 400_000, [not_before(monday(5))])
    quote = ann.post("/quotes", wanted)
    expect quote.text_at("starts_on") == monday(5)
    expect quote.int_at("treatment.size") == 4 and quote.int_at("comparison.size") == 4
    expect ann.post("/experiments", wanted).json_at("booking") == quote.body
  })
}

test "experiments are listed in pages, and by the weeks in which they run or rest" {
  with_quiet_calendar(() => {
    ann = hire("ann", "engineer")
    (first, second) = (book(ann, "links", 400), book(ann, "links", 400))
    page = ann.get("/experiments?limit=1")
    expect page.json_at("experiments") == "[{first.body}]"
    expect ann.get("/experiments?from={page.text_at("next")}").json_at("experiments")
      == "[{second.body}]"

    expect ann.get("/calendar/2027-03-01").int_at("experiments.size") == 0
    expect ann.get("/calendar/2027-03-09").status() == 404
    for (week, booked, phase) in [
      ("2027-03-08", first, "running"),
      ("2027-03-15", first, "resting"),
      ("2027-03-22", second, "running"),
    ] {
      expect ann.get("/calendar/{week}").json_at("experiments")
        == "[{booked.body.replace("booked", phase)}]"
    }
  })
}
