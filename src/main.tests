// These tests run the real server on a simulated network, disk and clock.
import json
import tasks
import server/access_test { Customer }
import server/request_search
import server/scenarios {
  Reply, anonymous, as_user, day, kill, move_clock, set_disk_fault, start, wait,
}
import ./history
import ./scenes/helpers/calendars {
  forecast, forecast_steadily, with_busy_calendar, with_four_parts, with_quiet_calendar,
}
import ./scenes/helpers/calls {
  add_part, book, book_four, extend, finish_by, forecast_week, not_before, path_of, preview,
  preview_without_pushing, proposal, set_deadline, stop,
}
import ./scenes/helpers/dates { monday, sunday }
import ./scenes/helpers/replies { delays_of, expect_moves, expect_refusal, has_slipped, weeks_of }
import ./scenes/helpers/team { change_password, hire, log_in }

with scenarios

test "bookings that outdate each other's plans are all made, and a retry repeats none" {
  with_quiet_calendar(() => {
    ann = hire("ann", "engineer")
    forecast_steadily(60)
    keyed = List.filled_by(4, i => ann.with_header("idempotency-key", "key-{i}"))

    // Each puts the next off by 14 weeks, which is too far to search inside a change.
    long = [`"min_weeks":13`]
    replies =
      simulate(only: [], () => tasks.map_index(4, i => book(keyed[i], "links", 5_200, long)))
    starts = replies.map(reply => reply.text_at("booking.starts_on"))
    expect starts.sorted() == [monday(1), monday(15), monday(29), monday(43)]

    expect_refusal(book(ann, "links", 5_200, long), 409, "no_room")
    for i, reply in replies {
      expect book(keyed[i], "links", 5_200, long).body == reply.body
    }

    expect ann.get("/experiments").int_at("experiments.size") == 4
  })
}

test "a reviewer sees who would slip, and extending a running test does just that" {
  with_quiet_calendar(() => {
    (ann, rita) = (hire("ann", "engineer"), hire("rita", "reviewer"))
    (first, second) = (book(ann, "links", 400), book(ann, "links", 400))
    _ = book(ann, "spelling", 400)
    wait(day * 8)
    expect preview(ann, first, 2).status() == 403 and extend(ann, first, 2).status() == 403

    seen = preview(rita, first, 2)
    expect seen.text_at("booking.ends_on") == "2027-03-28"
    expect seen.json_at("booking.treatment") == first.json_at("booking.treatment")
    expect seen.int_at("moves.size") == 1 and seen.text_at("moves.0.id") == second.text_at("id")
    expect seen.int_at("moves.0.start_delay_weeks") == 2
    expect seen.int_at("moves.0.end_delay_weeks") == 2
    expect ann.get(path_of(second)).body == second.body

    expect extend(rita, first, 2, seen.text_at("digest")).body == seen.body
    expect ann.get(path_of(first)).json_at("booking") == seen.json_at("booking")
    expect ann.get(path_of(second)).json_at("booking") == seen.json_at("moves.0.to")
  })
}

test "a queue keeps its order as it slips, and its slips add up and survive a restart" {
  with_busy_calendar(() => {
    rita = hire("rita", "reviewer")
    (a, b, c, d) = book_four(rita)
    move_clock(day * 7)
    seen = preview(rita, a, 1)
    expect_moves(seen, [(b, 5, a), (c, 8, b), (d, 11, c)])
    expect delays_of(seen) == (3, 1)
    expect extend(rita, a, 1, seen.text_at("digest")).body == seen.body
    expect has_slipped(a, 0, none) and [b, c, d].all(booked => has_slipped(booked, 1, a))

    expect_moves(extend(rita, b, 2), [(c, 10, b), (d, 13, c)])
    expect has_slipped(b, 1, a) and has_slipped(c, 3, b) and has_slipped(d, 3, b)

    listed = rita.get("/experiments").body
    kill()
    start([])
    expect rita.get("/experiments").body == listed
  })
}

test "with pushing off, a slip goes to the back, and that preview is stale with pushing on" {
  with_busy_calendar(() => {
    rita = hire("rita", "reviewer")
    (a, b, _, _) = book_four(rita)
    seen = preview_without_pushing(rita, a, 1)
    expect_moves(seen, [(b, 13, a)])
    expect delays_of(seen) == (1, 9)

    digest = seen.text_at("digest")
    expect_refusal(extend(rita, a, 1, digest), 409, "stale_preview")
    order = json.object().put("weeks", 1).put("digest", digest).put("push", false).finish()
    made = rita.post("{path_of(a)}/extension", order)
    expect made.status() == 200 and made.body == seen.body
  })
}

test "a query parameter that would be ignored is refused, once the caller has been checked" {
  with_busy_calendar(() => {
    (ann, rita) = (hire("ann", "engineer"), hire("rita", "reviewer"))
    (a, b, _, _) = book_four(ann)
    (path, before) = ("{path_of(a)}/extension", ann.get("/experiments").body)
    for (method, query, body) in [
      ("GET", "weeks=1&psuh=false", ""),
      ("GET", "week=1", ""),
      ("POST", "push=false", `{"weeks":1}`),
      ("POST", "digest=abc", `{"weeks":1}`),
      ("POST", "weeks=1", `{}`),
    ] {
      expect_refusal(rita.call(method, "{path}?{query}", body), 400, "unknown_name")
      expect ann.call(method, "{path}?{query}", body).status() == 403
      expect anonymous().call(method, "{path}?{query}", body).status() == 401
    }

    expect ann.get("/experiments").body == before
    expect_moves(rita.get("{path}?weeks=1&push=false"), [(b, 13, a)])
    expect_moves(rita.get("{path}?weeks=1&&%70ush=false&"), [(b, 13, a)])
    expect rita.post("{path}?", `{"weeks":1}`).status() == 200
  })
}

test "a preview takes no parameter but weeks and push, and an extension takes none" (
  drawn: [Text; 4],
  value: Text,
) {
  with_quiet_calendar(() => {
    root = log_in("root")
    booked = book(root, "links", 400)
    path = "{path_of(booked)}/extension"
    for name in drawn[..] + ["weeks", "push", "digest", "Push", "push ", "push[]", ""] {
      param = "{name.first_bytes(100).percent_encode()}={value.first_bytes(100).percent_encode()}"
      expect_refusal(root.post("{path}?{param}", `{"weeks":1}`), 400, "unknown_name")
      if name is "weeks" | "push" { continue }
      expect_refusal(root.get("{path}?weeks=1&{param}"), 400, "unknown_name")
      expect_refusal(root.get("{path}?{param}&push=false&weeks=1"), 400, "unknown_name")
    }

    expect root.get(path_of(booked)).body == booked.body
  })
}

test "the line is in the order of starts, and a slip only pushes those that it reaches" {
  with_busy_calendar(() => {
    rita = hire("rita", "reviewer")
    (a, c) = (book(rita, "links", 400_000), book(rita, "links", 400_000, [not_before(monday(8))]))
    b = book(rita, "links", 400_000)
    expect_moves(preview(rita, a, 1), [(b, 5, a)])
    expect_moves(preview(rita, a, 2), [(b, 6, a), (c, 9, b)])
  })
}

test "a slip displaces nobody if it can finish as soon without" {
  with_busy_calendar(() => {
    rita = hire("rita", "reviewer")
    (a, c) = (book(rita, "links", 400_000), book(rita, "links", 200_000, [not_before(monday(5))]))
    b = book(rita, "links", 200_000)
    made = extend(rita, a, 1)
    expect_moves(made, [(b, 5, a)])
    expect made.json_at("moves.0.to.treatment") == "[4,6]"
    expect rita.get(path_of(c)).body == c.body
  })
}

test "a slip takes no extra buckets to spare one that has to move anyway" {
  with_busy_calendar(() => {
    rita = hire("rita", "reviewer")
    a = book(rita, "links", 200_000)
    u = book(rita, "spelling", 100_000, [not_before(monday(4))])
    b = book(rita, "links", 300_000, [not_before(monday(4))])
    made = extend(rita, a, 1)
    expect_moves(made, [(u, 4, a), (b, 5, a)])
    expect made.int_at("moves.0.to.treatment.size") == 1
  })
}

test "a slip spares one that could still stay, though another has been pushed already" {
  with_busy_calendar(() => {
    rita = hire("rita", "reviewer")
    (a, b) = (book(rita, "links", 400_000), book(rita, "links", 200_000))
    c = book(rita, "links", 400_000, [`"min_weeks":4`])
    (d, e) = (
      book(rita, "links", 300_000, [not_before(monday(7))]),
      book(rita, "links", 300_000, [not_before(monday(10))]),
    )
    expect d.json_at("booking.treatment") == "[0,2,6]"
      and e.json_at("booking.treatment") == "[0,2,4]"

    made = extend(rita, a, 1)
    expect_moves(made, [(b, 5, a), (c, 5, a), (d, 8, b), (e, 11, d)])
    expect made.json_at("moves.1.to.treatment") == "[6]"
  })
}

test "one that's pushed by two moves because of the first in line" {
  with_busy_calendar(() => {
    rita = hire("rita", "reviewer")
    (a, b) = (book(rita, "links", 400_000), book(rita, "links", 200_000))
    (c, d) = (book(rita, "links", 200_000), book(rita, "links", 400_000))
    expect_moves(preview(rita, a, 1), [(b, 5, a), (c, 5, a), (d, 8, b)])
  })
}

test "of two that were to start together, the one that was booked first chooses first" {
  with_busy_calendar(() => {
    rita = hire("rita", "reviewer")
    a = book(rita, "links", 400_000)
    (b, c) = (book(rita, "links", 200_000), book(rita, "links", 200_000))
    _ = forecast(5, 5, 400_000)
    made = extend(rita, a, 1)
    expect_moves(made, [(b, 5, a), (c, 8, a)])
    expect made.int_at("moves.0.to.treatment.size") == 4 and delays_of(made) == (2, 4)
  })
}

test "an uneven overlap is pushed too, onto more buckets if it may have them" {
  with_busy_calendar(() => {
    rita = hire("rita", "reviewer")
    (a, b) = (book(rita, "links", 400_000), book(rita, "links", 400_000))
    (max_buckets, week, size) = each((500, 7, 2), (1, 8, 1))
    u = book(rita, "spelling", 100_000, [not_before(monday(7)), "\"max_buckets\":{max_buckets}"])
    expect u.int_at("booking.treatment.size") == 1

    made = extend(rita, a, 1)
    expect_moves(made, [(b, 5, a), (u, week, b)])
    expect made.int_at("moves.1.to.treatment.size") == size
    if week == 7 {
      expect delays_of(made) == (1, 1) and has_slipped(u, 0, none)
    } else {
      expect delays_of(made) == (2, 1) and has_slipped(u, 1, a)
    }
  })
}

test "a booking that slips into quieter weeks has its end delayed by more than its start" {
  with_busy_calendar(() => {
    rita = hire("rita", "reviewer")
    (first, second) = (book(rita, "links", 400_000), book(rita, "links", 400_000))
    expect weeks_of(second) == (monday(4), 1)
    _ = forecast(5, 20, 400_000)

    seen = preview(rita, first, 1)
    expect seen.text_at("moves.0.to.starts_on") == monday(5)
      and seen.int_at("moves.0.to.weeks") == 2
    expect seen.int_at("moves.0.start_delay_weeks") == 1
    expect seen.int_at("moves.0.end_delay_weeks") == 2
  })
}

test "a booking that's made after a preview isn't moved unseen" {
  with_quiet_calendar(() => {
    (ann, rita) = (hire("ann", "engineer"), hire("rita", "reviewer"))
    first = book(ann, "links", 400)
    digest = preview(rita, first, 1).text_at("digest")
    replies = simulate(only: [], () => tasks.map_index(2, i => {
      if i == 0 { extend(rita, first, 1, digest) } else { book(ann, "links", 400) }
    }))

    outcome = (replies[0].status(), replies[1].text_at("booking.starts_on"))
    expect outcome is (200, "2027-03-29") | (409, "2027-03-22")
    expect extend(rita, first, 1, digest).text_at("error") == "stale_preview"
    expect ann.get(path_of(replies[1])).body == replies[1].body
  })
}

test "extensions that are planned at the same time as other changes are all made" {
  with_quiet_calendar(() => {
    rita = hire("rita", "reviewer")
    first = book(rita, "links", 400)
    _ = book(rita, "links", 400)
    replies = simulate(only: [], () => tasks.map_index(4, i => {
      keyed = rita.with_header("idempotency-key", "key-{i}")
      if i < 3 { extend(keyed, first, 1) } else { book(keyed, "links", 400) }
    }))

    expect replies.map(reply => reply.status()) == [200, 200, 200, 201]
    expect replies[..3].map(reply => reply.int_at("booking.weeks")).sorted() == [2, 3, 4]

    // These are the calendars that the four would leave if they came one at a time.
    listed = rita.get("/experiments")
    starts = List.filled_by(3, i => listed.text_at("experiments.{i}.booking.starts_on")).sorted()
    expect starts == ["2027-03-08", "2027-04-12", "2027-04-26"]
      or starts == ["2027-03-08", "2027-04-19", "2027-05-03"]
  })
}

test "a retry gets its first reply, even if the test can't be extended again" {
  with_quiet_calendar(() => {
    rita = hire("rita", "reviewer")
    booked = book(rita, "links", 400)
    retrying = rita.with_header("idempotency-key", "once")
    made = extend(retrying, booked, 11)
    expect made.status() == 200 and extend(retrying, booked, 11).body == made.body
    expect extend(rita, booked, 11).text_at("error") == "no_forecast"
  })
}

test "an extension that would leave a booking without room changes nothing" {
  with_quiet_calendar(() => {
    rita = hire("rita", "reviewer")
    booked = [400, 400, 400].map(searches => book(rita, "links", searches))
    before = rita.get("/experiments").body

    seen = preview(rita, booked[0], 9)
    expect seen.json_at("is_possible") == "false"
    expect seen.text_at("moves.0.to.starts_on") == "2027-05-24"
    expect seen.json_at("moves.1.to") == "null"
    expect seen.text_at("moves.1.id") == booked[2].text_at("id")

    expect extend(rita, booked[0], 9).text_at("error") == "no_room"
    expect rita.get("/experiments").body == before
  })
}

test "a test can't be extended past the forecast, or once it has ended" {
  with_quiet_calendar(() => {
    rita = hire("rita", "reviewer")
    booked = book(rita, "links", 400)
    expect extend(rita, booked, 0).status() == 400
    expect extend(rita, booked, 12).text_at("error") == "no_forecast"
    wait(day * 14)
    expect extend(rita, booked, 1).text_at("error") == "already_ended"
  })
}

test "a test can be extended to 156 weeks, and no further" {
  with_quiet_calendar(() => {
    rita = hire("rita", "reviewer")
    booked = book(rita, "links", 400)
    wait(day * 7)
    forecast_steadily(156)
    expect extend(rita, booked, 156).text_at("error") == "too_long"
    expect extend(rita, booked, 155).int_at("booking.weeks") == 156
    expect preview(rita, booked, 1).text_at("error") == "too_long"

    refused = extend(rita, booked, 1)
    expect refused.status() == 409 and refused.text_at("error") == "too_long"
    expect rita.get(path_of(booked)).int_at("booking.weeks") == 156
  })
}

test "a test that slips keeps its own extension" {
  with_quiet_calendar(() => {
    rita = hire("rita", "reviewer")
    (first, second) = (book(rita, "links", 400), book(rita, "links", 400))
    expect extend(rita, second, 1).status() == 200 and extend(rita, first, 1).status() == 200

    slipped = rita.get(path_of(second))
    expect slipped.text_at("booking.starts_on") == "2027-03-29"
    expect slipped.int_at("booking.weeks") == 2
      and slipped.int_at("booking.expected_searches") == 800
  })
}

test "a small test that was extended still fits when it slips into quieter weeks" {
  with_busy_calendar(() => {
    rita = hire("rita", "reviewer")
    first = book(rita, "links", 400_000)
    small = book(rita, "links", 10, [`"max_buckets":1`, `"max_weeks":1`])
    expect small.text_at("booking.starts_on") == monday(4)
    expect extend(rita, small, 1).status() == 200
    expect rita.get(path_of(small)).int_at("searches") == 20

    _ = forecast(6, 20, 799_200)
    expect extend(rita, first, 1).status() == 200
    slipped = rita.get(path_of(small))
    expect weeks_of(slipped) == (monday(5), 2)
    expect slipped.int_at("booking.expected_searches") == 199_900
  })
}

test "an extension raises the searches with the length, rounded up, as far as the forecast" {
  with_busy_calendar(() => {
    rita = hire("rita", "reviewer")
    _ = forecast(2, 2, 400_000)
    capped = book(rita, "links", 400_000)
    expect extend(rita, capped, 1).status() == 200
    expect rita.get(path_of(capped)).int_at("searches") == 600_000

    rounded = book(rita, "links", 5, [`"min_weeks":2`])
    expect weeks_of(rounded) == (monday(5), 2)
    expect extend(rita, rounded, 1).status() == 200
    expect rita.get(path_of(rounded)).int_at("searches") == 8
  })
}

test "a booking that's in the way keeps its dates if other buckets are free" {
  with_quiet_calendar(() => {
    rita = hire("rita", "reviewer")
    booked = [200, 200, 200].map(searches => book(rita, "links", searches))
    made = extend(rita, booked[0], 1)
    expect made.int_at("moves.size") == 1 and made.int_at("moves.0.end_delay_weeks") == 0
    expect made.json_at("moves.0.from.treatment") == "[0,2]"
    expect made.json_at("moves.0.to.treatment") == "[4,6]"
    expect delays_of(made) == (0, 0) and has_slipped(booked[2], 0, none)
  })
}

// An experiment's first week, its treated buckets and its `bucket_changes`, as it now shows them.
fn place_of(booked: Reply) -> (Text, Text, Int) {
  shown = log_in("root").get(path_of(booked))
  (weeks_of(shown).0, shown.json_at("booking.treatment"), shown.int_at("bucket_changes"))
}

test "a test counts each move to other buckets, whether or not its dates change" {
  with_busy_calendar(() => {
    rita = hire("rita", "reviewer")
    (a, b) = (book(rita, "links", 200_000), book(rita, "links", 200_000, [not_before(monday(4))]))
    expect preview(rita, a, 1).status() == 200
    expect place_of(a) == (monday(1), "[0,2]", 0) and place_of(b) == (monday(4), "[0,2]", 0)

    expect extend(rita, a, 1).status() == 200
    expect place_of(b) == (monday(4), "[4,6]", 1) and has_slipped(b, 0, none)

    c = book(rita, "links", 200_000)
    expect extend(rita, c, 1).status() == 200
    expect place_of(b) == (monday(5), "[0,2]", 2) and has_slipped(b, 1, c)
    expect place_of(a) == (monday(1), "[0,2]", 0) and place_of(c) == (monday(1), "[4,6]", 0)

    listed = rita.get("/experiments").body
    kill()
    start([])
    expect rita.get("/experiments").body == listed
  })
}

test "a move to other dates on the same buckets isn't a change of buckets" {
  with_busy_calendar(() => {
    rita = hire("rita", "reviewer")
    booked = [400_000, 400_000, 400_000].map(searches => book(rita, "links", searches))
    (a, b) = (booked[0], booked[1])
    expect rita.post("{path_of(a)}/extension", `{"weeks":1,"push":false}`).status() == 200
    expect place_of(b) == (monday(10), b.json_at("booking.treatment"), 0) and has_slipped(b, 6, a)
  })
}

test "a slip that ends sooner counts as negative, and its cause is kept once that's canceled" {
  with_busy_calendar(() => {
    rita = hire("rita", "reviewer")
    (a, b) = (book(rita, "links", 400_000), book(rita, "links", 1_200_000))
    expect weeks_of(b) == (monday(4), 3) and has_slipped(b, 0, none)
    _ = forecast(5, 5, 2_400_000)
    expect delays_of(extend(rita, a, 1)) == (0, 0)
    expect has_slipped(a, 0, none) and has_slipped(b, -1, a)

    expect rita.delete(path_of(a)).status() == 204 and extend(rita, b, 2).status() == 200
    move_clock(day * 35)
    expect stop(log_in("rita"), b).status() == 200 and has_slipped(b, -1, a)
  })
}

test "whatever fails, an extension is saved with its slips, and a retry doesn't repeat it" {
  with_quiet_calendar(() => {
    rita = hire("rita", "reviewer")
    (first, second) = (book(rita, "links", 400), book(rita, "links", 400))
    retrying = rita.with_header("idempotency-key", "once")
    reply = simulate(() => extend(retrying, first, 1))

    length = rita.get(path_of(first)).int_at("booking.weeks")
    next_start = rita.get(path_of(second)).text_at("booking.starts_on")
    expect (length, next_start) is (1, "2027-03-22") | (2, "2027-03-29")
    if reply.end is :status(200) { expect length == 2 }

    expect extend(retrying, first, 1).status() == 200
    expect rita.get(path_of(first)).int_at("booking.weeks") == 2
    expect rita.get(path_of(second)).text_at("booking.starts_on") == "2027-03-29"
  })
}

// Makes a call while `write` is called with 1, 2, 3 and so on, and expects its reply before those
// have stopped. The disk is slow, so a plan that's made from what's saved is always behind.
fn amid_writes(write: fn(Int), call: fn() -> Reply) -> Reply {
  set_disk_fault(:slow(1s))
  began = Clock.monotonic()
  (reply, _) = tasks.all(
    () => {
      wait(2s)
      answer = call()
      expect Clock.monotonic() - began < 15s
      answer
    },
    () => tasks.each_index(30, index => {
      wait(700ms * index)
      write(index + 1)
    }),
  )

  set_disk_fault(:ok)
  reply
}

test "a deadline that its moves still meet doesn't hold off an extension, or a booking" {
  with_busy_calendar(() => {
    rita = hire("rita", "reviewer")
    (a, _, _, d) = book_four(rita)
    seen = preview(rita, a, 1)
    made = amid_writes(
      count => {
        expect set_deadline(rita, d, sunday(10 + count)).status() == 200
      },
      () => extend(rita, a, 1, seen.text_at("digest")),
    )

    expect made.status() == 200 and made.body == seen.body
    booked = amid_writes(
      count => {
        expect set_deadline(rita, d, sunday(10 + count)).status() == 200
      },
      () => book(rita, "links", 400_000),
    )

    expect booked.status() == 201 and weeks_of(booked) == (monday(14), 1)
  })
}

test "a booking that starts once its moves have rested doesn't hold off an extension" {
  with_busy_calendar(() => {
    rita = hire("rita", "reviewer")
    _ = forecast(21, 156, 800_000)
    (a, _, _, _) = book_four(rita)
    seen = preview(rita, a, 1)
    expect seen.text_at("moves.2.to.rests_through") == sunday(13)
    made = amid_writes(
      count => {
        expect book(rita, ["links", "spelling"][count % 2], 1, [not_before(monday(14))]).status()
          == 201
      },
      () => extend(rita, a, 1, seen.text_at("digest")),
    )

    expect made.status() == 200 and made.body == seen.body
  })
}

test "an extension's other refusals come before its deadline" {
  with_quiet_calendar(() => {
    rita = hire("rita", "reviewer")
    booked = book(rita, "links", 400, [finish_by(sunday(1))])
    expect_refusal(extend(rita, booked, 12), 409, "no_forecast")
    move_clock(day * 7)
    forecast_steadily(156)
    expect_refusal(extend(rita, booked, 156), 409, "too_long")
    expect stop(rita, booked).status() == 200
    expect_refusal(extend(rita, booked, 1), 409, "already_stopped")
    move_clock(day * 7)
    expect_refusal(extend(rita, booked, 1), 409, "already_ended")
  })
}

test "an extension loses no part that's added while it's planned" {
  with_four_parts(ann => {
    rita = hire("rita", "reviewer")
    (a, b) = (book(ann, "links", 400_000), book(ann, "links", 400_000))
    replies = simulate(only: [], () => tasks.map_index(3, i => {
      if i == 0 {
        extend(rita, a, 1)
      } else {
        add_part(ann, if i == 1 { a } else { b }, "images")
      }
    }))

    expect replies.all(reply => reply.status() == 200)
    (longer, slipped) = (ann.get(path_of(a)), ann.get(path_of(b)))
    expect weeks_of(longer) == (monday(1), 2) and weeks_of(slipped) == (monday(5), 1)
    expect [longer, slipped].all(shown => shown.json_at("parts") == `["links","images"]`)
    expect ann.post("/quotes", proposal("images", 400_000)).text_at("starts_on") == monday(8)
  })
}

test "whatever is booked, extended, stopped, canceled and revised as weeks pass, the spec holds" (
  seed: u64,
) {
  set_time_limit(120s)
  with_quiet_calendar(() => history.play(seed, steps: 50))
}

// Gives the next two tests someone in each role, and a request that works for each hard route.
fn set_up_people(name: Str) -> Customer {
  (reviewer, engineer) = (hire("{name}-reviewer", "reviewer"), hire("{name}-engineer", "engineer"))
  (newcomer, password) = (hire("{name}-outsider", "outsider"), "{name}-outsider password")
  outsider = as_user("{name}-outsider").with_login(change_password(newcomer, password, password))
  _ = engineer.post("/quotes", proposal("links", 200, [finish_by(sunday(12))]))
  first = book(engineer, "links", 300)
  _ = book(engineer, "links", 200)
  _ = book(engineer, "spelling", 300, [finish_by(sunday(12))])
  _ = set_deadline(engineer, first, sunday(12))
  _ = add_part(engineer, first, "links")
  _ = extend(reviewer, first, 1, preview(reviewer, first, 1).text_at("digest"))
  _ = reviewer.post("{path_of(first)}/extension", `{"weeks":1,"push":false}`)
  _ = forecast_week(reviewer, "2027-05-31", 800)

  Customer {
    people: [reviewer, engineer, outsider],
    staff: [log_in("root")],
    staff_only: ["PUT /settings", "GET /members", "PUT /members/:id/role"],
    refused: [
      (outsider, "/* except /join /login /logout /password /healthz"),
      (engineer, "/experiments/:id/extension"),
      (engineer, "POST /parts"),
      (engineer, "PATCH /forecast"),
    ],
  }
}

test "each route refuses the roles that it isn't for" {
  set_time_limit(5m)
  access_test.run(with_quiet_calendar, set_up_people, [:shared("/*")])
}

test "no sequence of requests breaks a rule" (seed: request_search.Seed) {
  set_time_limit(120s)
  request_search.run(with_quiet_calendar, seed, set_up_people)
}
