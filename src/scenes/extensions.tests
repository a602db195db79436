// Previewing an extension and making it, and what that does to the longer test. slips.tests has
// what it does to the others.
import tasks
import server/scenarios { anonymous, day, move_clock, wait }
import ./helpers/calendars { forecast, forecast_steadily, with_busy_calendar, with_quiet_calendar }
import ./helpers/calls { book, book_four, extend, finish_by, path_of, preview, stop }
import ./helpers/dates { monday, sunday }
import ./helpers/replies { expect_bad_field, expect_moves, expect_refusal, weeks_of }
import ./helpers/team { hire, log_in }

with scenarios

test "a reviewer sees who would slip, and extending a running test does just that" {
  with_quiet_calendar(() => {
    (ann, rita) = (hire("ann", "engineer"), hire("rita", "reviewer"))
    (first, second) = (book(ann, "links", 400), book(ann, "links", 400))
    _ = book(ann, "spelling", 400)
    wait(day * 8)
    expect preview(ann, first, 2).status() == 403 and extend(ann, first, 2).status() == 403

    seen = preview(rita, first, 2)
    expect seen.text_at("booking.ends_on") == "2027-03-28"
    expect seen.json_at("booking.treatment") == first.json_at("booking.treatment")
    expect seen.int_at("moves.size") == 1 and seen.text_at("moves.0.id") == second.text_at("id")
    expect seen.int_at("moves.0.start_delay_weeks") == 2
    expect seen.int_at("moves.0.end_delay_weeks") == 2
    expect ann.get(path_of(second)).body == second.body

    expect extend(rita, first, 2, seen.text_at("digest")).body == seen.body
    expect ann.get(path_of(first)).json_at("booking") == seen.json_at("booking")
    expect ann.get(path_of(second)).json_at("booking") == seen.json_at("moves.0.to")
  })
}

test "an extension raises the searches with the length, rounded up, as far as the forecast" {
  with_busy_calendar(() => {
    rita = hire("rita", "reviewer")
    _ = forecast(2, 2, 400_000)
    capped = book(rita, "links", 400_000)
    expect extend(rita, capped, 1).status() == 200
    expect rita.get(path_of(capped)).int_at("searches") == 600_000

    rounded = book(rita, "links", 5, [`"min_weeks":2`])
    expect weeks_of(rounded) == (monday(5), 2)
    expect extend(rita, rounded, 1).status() == 200
    expect rita.get(path_of(rounded)).int_at("searches") == 8
  })
}

test "a test that slips keeps its own extension" {
  with_quiet_calendar(() => {
    rita = hire("rita", "reviewer")
    (first, second) = (book(rita, "links", 400), book(rita, "links", 400))
    expect extend(rita, second, 1).status() == 200 and extend(rita, first, 1).status() == 200

    slipped = rita.get(path_of(second))
    expect slipped.text_at("booking.starts_on") == "2027-03-29"
    expect slipped.int_at("booking.weeks") == 2
      and slipped.int_at("booking.expected_searches") == 800
  })
}

test "a small test that was extended still fits when it slips into quieter weeks" {
  with_busy_calendar(() => {
    rita = hire("rita", "reviewer")
    first = book(rita, "links", 400_000)
    small = book(rita, "links", 10, [`"max_buckets":1`, `"max_weeks":1`])
    expect small.text_at("booking.starts_on") == monday(4)
    expect extend(rita, small, 1).status() == 200
    expect rita.get(path_of(small)).int_at("searches") == 20

    _ = forecast(6, 20, 799_200)
    expect extend(rita, first, 1).status() == 200
    slipped = rita.get(path_of(small))
    expect weeks_of(slipped) == (monday(5), 2)
    expect slipped.int_at("booking.expected_searches") == 199_900
  })
}

test "a test can't be extended past the forecast, or once it has ended" {
  with_quiet_calendar(() => {
    rita = hire("rita", "reviewer")
    booked = book(rita, "links", 400)
    expect extend(rita, booked, 0).status() == 400
    expect extend(rita, booked, 12).text_at("error") == "no_forecast"
    wait(day * 14)
    expect extend(rita, booked, 1).text_at("error") == "already_ended"
  })
}

test "a test can be extended to 156 weeks, and no further" {
  with_quiet_calendar(() => {
    rita = hire("rita", "reviewer")
    booked = book(rita, "links", 400)
    wait(day * 7)
    forecast_steadily(156)
    expect extend(rita, booked, 156).text_at("error") == "too_long"
    expect extend(rita, booked, 155).int_at("booking.weeks") == 156
    expect preview(rita, booked, 1).text_at("error") == "too_long"

    refused = extend(rita, booked, 1)
    expect refused.status() == 409 and refused.text_at("error") == "too_long"
    expect rita.get(path_of(booked)).int_at("booking.weeks") == 156
  })
}

test "an extension's other refusals come before its deadline" {
  with_quiet_calendar(() => {
    rita = hire("rita", "reviewer")
    booked = book(rita, "links", 400, [finish_by(sunday(1))])
    expect_refusal(extend(rita, booked, 12), 409, "no_forecast")
    move_clock(day * 7)
    forecast_steadily(156)
    expect_refusal(extend(rita, booked, 156), 409, "too_long")
    expect stop(rita, booked).status() == 200
    expect_refusal(extend(rita, booked, 1), 409, "already_stopped")
    move_clock(day * 7)
    expect_refusal(extend(rita, booked, 1), 409, "already_ended")
  })
}

test "an extension that would leave a booking without room changes nothing" {
  with_quiet_calendar(() => {
    rita = hire("rita", "reviewer")
    booked = [400, 400, 400].map(searches => book(rita, "links", searches))
    before = rita.get("/experiments").body

    seen = preview(rita, booked[0], 9)
    expect seen.json_at("is_possible") == "false"
    expect seen.text_at("moves.0.to.starts_on") == "2027-05-24"
    expect seen.json_at("moves.1.to") == "null"
    expect seen.text_at("moves.1.id") == booked[2].text_at("id")

    expect extend(rita, booked[0], 9).text_at("error") == "no_room"
    expect rita.get("/experiments").body == before
  })
}

test "a booking that's made after a preview isn't moved unseen" {
  with_quiet_calendar(() => {
    (ann, rita) = (hire("ann", "engineer"), hire("rita", "reviewer"))
    first = book(ann, "links", 400)
    digest = preview(rita, first, 1).text_at("digest")
    replies = simulate(only: [], () => tasks.map_index(2, i => {
      if i == 0 { extend(rita, first, 1, digest) } else { book(ann, "links", 400) }
    }))

    outcome = (replies[0].status(), replies[1].text_at("booking.starts_on"))
    expect outcome is (200, "2027-03-29") | (409, "2027-03-22")
    expect extend(rita, first, 1, digest).text_at("error") == "stale_preview"
    expect ann.get(path_of(replies[1])).body == replies[1].body
  })
}

test "a retry gets its first reply, even if the test can't be extended again" {
  with_quiet_calendar(() => {
    rita = hire("rita", "reviewer")
    booked = book(rita, "links", 400)
    retrying = rita.with_header("idempotency-key", "once")
    made = extend(retrying, booked, 11)
    expect made.status() == 200 and extend(retrying, booked, 11).body == made.body
    expect extend(rita, booked, 11).text_at("error") == "no_forecast"
  })
}

test "whatever fails, an extension is saved with its slips, and a retry doesn't repeat it" {
  with_quiet_calendar(() => {
    rita = hire("rita", "reviewer")
    (first, second) = (book(rita, "links", 400), book(rita, "links", 400))
    retrying = rita.with_header("idempotency-key", "once")
    reply = simulate(() => extend(retrying, first, 1))

    length = rita.get(path_of(first)).int_at("booking.weeks")
    next_start = rita.get(path_of(second)).text_at("booking.starts_on")
    expect (length, next_start) is (1, "2027-03-22") | (2, "2027-03-29")
    if reply.end is :status(200) { expect length == 2 }

    expect extend(retrying, first, 1).status() == 200
    expect rita.get(path_of(first)).int_at("booking.weeks") == 2
    expect rita.get(path_of(second)).text_at("booking.starts_on") == "2027-03-29"
  })
}

test "a query parameter that would be ignored is refused, once the caller has been checked" {
  with_busy_calendar(() => {
    (ann, rita) = (hire("ann", "engineer"), hire("rita", "reviewer"))
    (a, b, _, _) = book_four(ann)
    (path, before) = ("{path_of(a)}/extension", ann.get("/experiments").body)
    for (method, query, body) in [
      ("GET", "weeks=1&psuh=false", ""),
      ("GET", "week=1", ""),
      ("POST", "push=false", `{"weeks":1}`),
      ("POST", "digest=abc", `{"weeks":1}`),
      ("POST", "weeks=1", `{}`),
    ] {
      expect_refusal(rita.call(method, "{path}?{query}", body), 400, "unknown_name")
      expect ann.call(method, "{path}?{query}", body).status() == 403
      expect anonymous().call(method, "{path}?{query}", body).status() == 401
    }

    expect ann.get("/experiments").body == before
    expect_moves(rita.get("{path}?weeks=1&push=false"), [(b, 13, a)])
    expect_moves(rita.get("{path}?weeks=1&&%70ush=false&"), [(b, 13, a)])
    expect rita.post("{path}?", `{"weeks":1}`).status() == 200
  })
}

test "a preview takes no parameter but weeks and push, and an extension takes none" (
  drawn: [Text; 4],
  value: Text,
) {
  with_quiet_calendar(() => {
    root = log_in("root")
    booked = book(root, "links", 400)
    path = "{path_of(booked)}/extension"
    for name in drawn[..] + ["weeks", "push", "digest", "Push", "push ", "push[]", ""] {
      param = "{name.first_bytes(100).percent_encode()}={value.first_bytes(100).percent_encode()}"
      expect_refusal(root.post("{path}?{param}", `{"weeks":1}`), 400, "unknown_name")
      if name is "weeks" | "push" { continue }
      expect_refusal(root.get("{path}?weeks=1&{param}"), 400, "unknown_name")
      expect_refusal(root.get("{path}?{param}&push=false&weeks=1"), 400, "unknown_name")
    }

    expect root.get(path_of(booked)).body == booked.body
  })
}

test "a test that's unknown can't be previewed or extended, but a bad query is refused first" {
  with_busy_calendar(() => {
    (rita, path) = (hire("rita", "reviewer"), "/experiments/nothing/extension")
    expect_refusal(rita.get("{path}?weeks=1"), 404, "not_found")
    expect_refusal(rita.post(path, `{"weeks":1}`), 404, "not_found")
    expect_bad_field(rita.get("{path}?weeks=1&x=1"), "unknown_name", "x")
    expect_bad_field(rita.post("{path}?x=1", `{"weeks":1}`), "unknown_name", "x")
    expect_refusal(rita.get("{path}?weeks=0"), 400, "bad_request")
  })
}
