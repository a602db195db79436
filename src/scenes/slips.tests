// Where the other bookings go when a test is extended, and what they show of that afterward.
import json
import server/scenarios { Reply, day, kill, move_clock, start }
import ./helpers/calendars { forecast, with_busy_calendar, with_quiet_calendar }
import ./helpers/calls {
  book, book_four, extend, not_before, path_of, preview, preview_without_pushing, stop,
}
import ./helpers/dates { monday }
import ./helpers/replies { delays_of, expect_moves, expect_refusal, has_slipped, weeks_of }
import ./helpers/team { hire, log_in }

with scenarios

// An experiment's first week, its treated buckets and its `bucket_changes`, as it now shows them.
fn place_of(booked: Reply) -> (Text, Text, Int) {
  shown = log_in("root").get(path_of(booked))
  (weeks_of(shown).0, shown.json_at("booking.treatment"), shown.int_at("bucket_changes"))
}

test "a queue keeps its order as it slips, and its slips add up and survive a restart" {
  with_busy_calendar(() => {
    rita = hire("rita", "reviewer")
    (a, b, c, d) = book_four(rita)
    move_clock(day * 7)
    seen = preview(rita, a, 1)
    expect_moves(seen, [(b, 5, a), (c, 8, b), (d, 11, c)])
    expect delays_of(seen) == (3, 1)
    expect extend(rita, a, 1, seen.text_at("digest")).body == seen.body
    expect has_slipped(a, 0, none) and [b, c, d].all(booked => has_slipped(booked, 1, a))

    expect_moves(extend(rita, b, 2), [(c, 10, b), (d, 13, c)])
    expect has_slipped(b, 1, a) and has_slipped(c, 3, b) and has_slipped(d, 3, b)

    listed = rita.get("/experiments").body
    kill()
    start([])
    expect rita.get("/experiments").body == listed
  })
}

test "with pushing off, a slip goes to the back, and that preview is stale with pushing on" {
  with_busy_calendar(() => {
    rita = hire("rita", "reviewer")
    (a, b, _, _) = book_four(rita)
    seen = preview_without_pushing(rita, a, 1)
    expect_moves(seen, [(b, 13, a)])
    expect delays_of(seen) == (1, 9)

    digest = seen.text_at("digest")
    expect_refusal(extend(rita, a, 1, digest), 409, "stale_preview")
    order = json.object().put("weeks", 1).put("digest", digest).put("push", false).finish()
    made = rita.post("{path_of(a)}/extension", order)
    expect made.status() == 200 and made.body == seen.body
  })
}

test "the line is in the order of starts, and a slip only pushes those that it reaches" {
  with_busy_calendar(() => {
    rita = hire("rita", "reviewer")
    (a, c) = (book(rita, "links", 400_000), book(rita, "links", 400_000, [not_before(monday(8))]))
    b = book(rita, "links", 400_000)
    expect_moves(preview(rita, a, 1), [(b, 5, a)])
    expect_moves(preview(rita, a, 2), [(b, 6, a), (c, 9, b)])
  })
}

test "a slip displaces nobody if it can finish as soon without" {
  with_busy_calendar(() => {
    rita = hire("rita", "reviewer")
    (a, c) = (book(rita, "links", 400_000), book(rita, "links", 200_000, [not_before(monday(5))]))
    b = book(rita, "links", 200_000)
    made = extend(rita, a, 1)
    expect_moves(made, [(b, 5, a)])
    expect made.json_at("moves.0.to.treatment") == "[4,6]"
    expect rita.get(path_of(c)).body == c.body
  })
}

test "a slip takes no extra buckets to spare one that has to move anyway" {
  with_busy_calendar(() => {
    rita = hire("rita", "reviewer")
    a = book(rita, "links", 200_000)
    u = book(rita, "spelling", 100_000, [not_before(monday(4))])
    b = book(rita, "links", 300_000, [not_before(monday(4))])
    made = extend(rita, a, 1)
    expect_moves(made, [(u, 4, a), (b, 5, a)])
    expect made.int_at("moves.0.to.treatment.size") == 1
  })
}

test "a slip spares one that could still stay, though another has been pushed already" {
  with_busy_calendar(() => {
    rita = hire("rita", "reviewer")
    (a, b) = (book(rita, "links", 400_000), book(rita, "links", 200_000))
    c = book(rita, "links", 400_000, [`"min_weeks":4`])
    (d, e) = (
      book(rita, "links", 300_000, [not_before(monday(7))]),
      book(rita, "links", 300_000, [not_before(monday(10))]),
    )
    expect d.json_at("booking.treatment") == "[0,2,6]"
      and e.json_at("booking.treatment") == "[0,2,4]"

    made = extend(rita, a, 1)
    expect_moves(made, [(b, 5, a), (c, 5, a), (d, 8, b), (e, 11, d)])
    expect made.json_at("moves.1.to.treatment") == "[6]"
  })
}

test "one that's pushed by two moves because of the first in line" {
  with_busy_calendar(() => {
    rita = hire("rita", "reviewer")
    (a, b) = (book(rita, "links", 400_000), book(rita, "links", 200_000))
    (c, d) = (book(rita, "links", 200_000), book(rita, "links", 400_000))
    expect_moves(preview(rita, a, 1), [(b, 5, a), (c, 5, a), (d, 8, b)])
  })
}

test "of two that were to start together, the one that was booked first chooses first" {
  with_busy_calendar(() => {
    rita = hire("rita", "reviewer")
    a = book(rita, "links", 400_000)
    (b, c) = (book(rita, "links", 200_000), book(rita, "links", 200_000))
    _ = forecast(5, 5, 400_000)
    made = extend(rita, a, 1)
    expect_moves(made, [(b, 5, a), (c, 8, a)])
    expect made.int_at("moves.0.to.treatment.size") == 4 and delays_of(made) == (2, 4)
  })
}

test "an uneven overlap is pushed too, onto more buckets if it may have them" {
  with_busy_calendar(() => {
    rita = hire("rita", "reviewer")
    (a, b) = (book(rita, "links", 400_000), book(rita, "links", 400_000))
    (max_buckets, week, size) = each((500, 7, 2), (1, 8, 1))
    u = book(rita, "spelling", 100_000, [not_before(monday(7)), "\"max_buckets\":{max_buckets}"])
    expect u.int_at("booking.treatment.size") == 1

    made = extend(rita, a, 1)
    expect_moves(made, [(b, 5, a), (u, week, b)])
    expect made.int_at("moves.1.to.treatment.size") == size
    if week == 7 {
      expect delays_of(made) == (1, 1) and has_slipped(u, 0, none)
    } else {
      expect delays_of(made) == (2, 1) and has_slipped(u, 1, a)
    }
  })
}

test "a booking that slips into quieter weeks has its end delayed by more than its start" {
  with_busy_calendar(() => {
    rita = hire("rita", "reviewer")
    (first, second) = (book(rita, "links", 400_000), book(rita, "links", 400_000))
    expect weeks_of(second) == (monday(4), 1)
    _ = forecast(5, 20, 400_000)

    seen = preview(rita, first, 1)
    expect seen.text_at("moves.0.to.starts_on") == monday(5)
      and seen.int_at("moves.0.to.weeks") == 2
    expect seen.int_at("moves.0.start_delay_weeks") == 1
    expect seen.int_at("moves.0.end_delay_weeks") == 2
  })
}

test "a booking that's in the way keeps its dates if other buckets are free" {
  with_quiet_calendar(() => {
    rita = hire("rita", "reviewer")
    booked = [200, 200, 200].map(searches => book(rita, "links", searches))
    made = extend(rita, booked[0], 1)
    expect made.int_at("moves.size") == 1 and made.int_at("moves.0.end_delay_weeks") == 0
    expect made.json_at("moves.0.from.treatment") == "[0,2]"
    expect made.json_at("moves.0.to.treatment") == "[4,6]"
    expect delays_of(made) == (0, 0) and has_slipped(booked[2], 0, none)
  })
}

test "a test counts each move to other buckets, whether or not its dates change" {
  with_busy_calendar(() => {
    rita = hire("rita", "reviewer")
    (a, b) = (book(rita, "links", 200_000), book(rita, "links", 200_000, [not_before(monday(4))]))
    expect preview(rita, a, 1).status() == 200
    expect place_of(a) == (monday(1), "[0,2]", 0) and place_of(b) == (monday(4), "[0,2]", 0)

    expect extend(rita, a, 1).status() == 200
    expect place_of(b) == (monday(4), "[4,6]", 1) and has_slipped(b, 0, none)

    c = book(rita, "links", 200_000)
    expect extend(rita, c, 1).status() == 200
    expect place_of(b) == (monday(5), "[0,2]", 2) and has_slipped(b, 1, c)
    expect place_of(a) == (monday(1), "[0,2]", 0) and place_of(c) == (monday(1), "[4,6]", 0)

    listed = rita.get("/experiments").body
    kill()
    start([])
    expect rita.get("/experiments").body == listed
  })
}

test "a move to other dates on the same buckets isn't a change of buckets" {
  with_busy_calendar(() => {
    rita = hire("rita", "reviewer")
    booked = [400_000, 400_000, 400_000].map(searches => book(rita, "links", searches))
    (a, b) = (booked[0], booked[1])
    expect rita.post("{path_of(a)}/extension", `{"weeks":1,"push":false}`).status() == 200
    expect place_of(b) == (monday(10), b.json_at("booking.treatment"), 0) and has_slipped(b, 6, a)
  })
}

test "a slip that ends sooner counts as negative, and its cause is kept once that's canceled" {
  with_busy_calendar(() => {
    rita = hire("rita", "reviewer")
    (a, b) = (book(rita, "links", 400_000), book(rita, "links", 1_200_000))
    expect weeks_of(b) == (monday(4), 3) and has_slipped(b, 0, none)
    _ = forecast(5, 5, 2_400_000)
    expect delays_of(extend(rita, a, 1)) == (0, 0)
    expect has_slipped(a, 0, none) and has_slipped(b, -1, a)

    expect rita.delete(path_of(a)).status() == 204 and extend(rita, b, 2).status() == 200
    move_clock(day * 35)
    expect stop(log_in("rita"), b).status() == 200 and has_slipped(b, -1, a)
  })
}
