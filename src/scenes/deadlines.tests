// Setting a deadline, and what it then rules out.
import tasks
import server/scenarios { day, kill, move_clock, start }
import ./helpers/calendars { with_busy_calendar }
import ./helpers/calls {
  book, book_four, extend, finish_by, path_of, preview, preview_without_pushing, proposal,
  set_deadline,
}
import ./helpers/dates { monday, saturday, sunday }
import ./helpers/replies { delays_of, expect_moves, expect_refusal, weeks_of }
import ./helpers/team { hire }

with scenarios

test "its owner or a reviewer sets a deadline that a test meets, until it has ended" {
  with_busy_calendar(() => {
    (ann, bo, rita) = (hire("ann", "engineer"), hire("bo", "engineer"), hire("rita", "reviewer"))
    a = book(ann, "links", 400_000)
    expect set_deadline(bo, a, sunday(1)).status() == 403
    expect_refusal(set_deadline(ann, a, saturday(1)), 409, "past_deadline")
    expect ann.put("/experiments/nothing/deadline", `{"finish_by":null}`).status() == 404

    set = set_deadline(ann, a, sunday(1))
    expect set.status() == 200
    expect set.body == a.body.replace(`"finish_by":null`, finish_by(sunday(1)))
    for body in [`{}`, `{"finish_by":"2027-02-30"}`] {
      expect ann.put("{path_of(a)}/deadline", body).status() == 400
    }

    kill()
    start([])
    expect ann.get(path_of(a)).body == set.body

    move_clock(day * 7)
    expect set_deadline(rita, a, saturday(2)).text_at("finish_by") == saturday(2)
    move_clock(day * 7)
    expect set_deadline(bo, a, none).status() == 403
    for date in [some(sunday(9)), some(saturday(1)), none] {
      expect_refusal(set_deadline(ann, a, date), 409, "already_ended")
    }
  })
}

test "a test is neither booked nor extended to end after its deadline, though it may rest then" {
  with_busy_calendar(() => {
    rita = hire("rita", "reviewer")
    expect book(rita, "links", 400_000).json_at("finish_by") == "null"
    for date in [saturday(4), "1969-12-27", "0001-01-01"] {
      too_soon = proposal("links", 400_000, [finish_by(date)])
      expect_refusal(rita.post("/quotes", too_soon), 409, "no_room")
      expect_refusal(rita.post("/experiments", too_soon), 409, "no_room")
    }

    b = book(rita, "links", 400_000, [finish_by(sunday(4))])
    expect weeks_of(b) == (monday(4), 1) and b.text_at("finish_by") == sunday(4)
    expect_refusal(preview(rita, b, 1), 409, "past_deadline")
    expect_refusal(extend(rita, b, 1), 409, "past_deadline")
    expect set_deadline(rita, b, none).json_at("finish_by") == "null"
    expect extend(rita, b, 1).status() == 200

    distant = book(rita, "links", 400_000, [finish_by("9999-12-31")])
    expect weeks_of(distant) == (monday(8), 1) and extend(rita, distant, 1).status() == 200
  })
}

test "a booking slips as far as its deadline, and no further" {
  with_busy_calendar(() => {
    rita = hire("rita", "reviewer")
    a = book(rita, "links", 400_000)
    b = book(rita, "links", 400_000, [finish_by(saturday(6))])
    expect preview(rita, a, 2).json_at("moves.0.to") == "null"
    expect_refusal(extend(rita, a, 2), 409, "no_room")
    expect extend(rita, a, 1).status() == 200
    expect weeks_of(rita.get(path_of(b))) == (monday(5), 1)
  })
}

test "a deadline stops an extension that would push its test past it, until it's put back" {
  with_busy_calendar(() => {
    (ann, bo, rita) = (hire("ann", "engineer"), hire("bo", "engineer"), hire("rita", "reviewer"))
    (a, b, c, d) = book_four(ann, [finish_by(sunday(7))])
    before = ann.get("/experiments").body
    seen = preview(rita, a, 1)
    expect_moves(seen, [(b, 5, a), (c, none, b)])
    expect delays_of(seen) == (1, 1) and seen.json_at("is_possible") == "false"
    expect_refusal(extend(rita, a, 1), 409, "no_room")
    expect ann.get("/experiments").body == before

    unpushed = preview_without_pushing(rita, a, 1)
    expect unpushed.json_at("is_possible") == "true"
    expect_moves(unpushed, [(b, 13, a)])

    expect set_deadline(bo, c, sunday(8)).status() == 403
    expect_refusal(set_deadline(ann, c, saturday(7)), 409, "past_deadline")
    expect set_deadline(ann, c, sunday(8)).status() == 200
    expect_moves(extend(rita, a, 1), [(b, 5, a), (c, 8, b), (d, 11, c)])
  })
}

test "of a deadline and an extension that would break it, at the same time, one is made" {
  with_busy_calendar(() => {
    (ann, rita) = (hire("ann", "engineer"), hire("rita", "reviewer"))
    (a, b) = (book(ann, "links", 400_000), book(ann, "links", 400_000))
    replies = simulate(only: [], () => tasks.map_index(2, i => {
      if i == 0 { extend(rita, a, 1) } else { set_deadline(ann, b, sunday(4)) }
    }))

    outcome = (replies[0].status(), replies[1].status(), weeks_of(ann.get(path_of(b))).0)
    expect outcome == (200, 409, monday(5)) or outcome == (409, 200, monday(4))
  })
}
