// Canceling a test before it starts, and stopping one that runs.
import tasks
import server/scenarios { day, kill, move_clock, start, wait }
import ./helpers/calendars { forecast, with_busy_calendar, with_quiet_calendar }
import ./helpers/calls { book, extend, path_of, preview, stop }
import ./helpers/dates { monday }
import ./helpers/replies { expect_refusal, weeks_of }
import ./helpers/team { hire, log_in }

with scenarios

test "its owner or a reviewer can cancel a booking until it starts, which frees its buckets" {
  with_quiet_calendar(() => {
    (ann, bo, rita) = (hire("ann", "engineer"), hire("bo", "engineer"), hire("rita", "reviewer"))
    for canceler in [ann, rita] {
      path = path_of(book(ann, "links", 400))
      expect bo.delete(path).status() == 403
      expect canceler.delete(path).status() == 204
      expect ann.get(path).status() == 404
    }

    booked = book(ann, "links", 400)
    expect booked.text_at("booking.starts_on") == "2027-03-08"
    for phase in ["running", "resting", "finished"] {
      wait(day * 7)
      expect ann.get(path_of(booked)).text_at("phase") == phase
      expect rita.delete(path_of(booked)).text_at("error") == "already_started"
    }
  })
}

test "its owner stops a running test, which rests in full and frees the weeks after that" {
  with_busy_calendar(() => {
    (ann, bo, rita) = (hire("ann", "engineer"), hire("bo", "engineer"), hire("rita", "reviewer"))
    (long, next) = (book(ann, "links", 4_000_000), book(ann, "links", 400_000))
    expect weeks_of(long) == (monday(1), 10) and weeks_of(next) == (monday(13), 1)
    expect long.json_at("stopped") == "false"

    wait(day * 14)
    expect stop(bo, long).status() == 403
    stopped = stop(ann, long)
    expect stopped.status() == 200 and stopped.json_at("stopped") == "true"
    expect weeks_of(stopped) == (monday(1), 2) and stopped.text_at("phase") == "running"
    expect stopped.json_at("booking.treatment") == long.json_at("booking.treatment")
    expect stopped.text_at("booking.rests_through") == "2027-04-04"  // the end of week 4
    expect stopped.int_at("searches") == 4_000_000
    expect stopped.int_at("booking.expected_searches") == 800_000
    expect stopped.int_at("shortfall") == 3_200_000
    new = book(ann, "links", 400_000)
    expect weeks_of(new) == (monday(5), 1)

    kill()
    start([])
    expect ann.get("/experiments").json_at("experiments")
      == "[{stopped.body},{next.body},{new.body}]"

    again = stop(ann, long)
    expect again.status() == 200 and again.body == stopped.body
    expect stop(bo, long).status() == 403
    expect_refusal(preview(rita, long, 1), 409, "already_stopped")
    expect_refusal(extend(rita, long, 1), 409, "already_stopped")
    expect_refusal(stop(ann, next), 409, "not_started")
    expect ann.post("/experiments/nothing/stop", "").status() == 404
    expect forecast(20, 20, 800_000).json_at("short") == "[]"

    wait(day * 7)
    for refused in [stop(ann, long), preview(rita, long, 1), extend(rita, long, 1)] {
      expect_refusal(refused, 409, "already_ended")
    }
  })
}

test "a reviewer stops a test below its least length, and it keeps the rest that it was given" {
  with_busy_calendar(() => {
    (ann, rita) = (hire("ann", "engineer"), hire("rita", "reviewer"))
    booked = book(ann, "links", 2_000_000, [`"min_weeks":5`])
    expect log_in("root").put("/settings", `{"buckets":8,"rest_weeks":0}`).status() == 200
    wait(day * 7)
    expect weeks_of(stop(rita, booked)) == (monday(1), 1)
    expect weeks_of(book(ann, "links", 1)) == (monday(4), 1)
  })
}

test "a stop in the last week changes no date" {
  with_quiet_calendar(() => {
    ann = hire("ann", "engineer")
    booked = book(ann, "links", 800)
    wait(day * 20)
    stopped = stop(ann, booked)
    expect stopped.json_at("stopped") == "true"
    expect stopped.json_at("booking") == booked.json_at("booking")
  })
}

test "a test that's stopped and extended at the same time ends this week" {
  with_quiet_calendar(() => {
    (ann, rita) = (hire("ann", "engineer"), hire("rita", "reviewer"))
    (first, second) = (book(ann, "links", 800), book(ann, "links", 400))
    move_clock(day * 7)
    replies = simulate(only: [], () => tasks.map_index(3, i => {
      if i == 0 {
        extend(rita, first, 1)
      } else {
        stop(if i == 1 { ann } else { rita }, first)
      }
    }))

    shown = ann.get(path_of(first))
    expect weeks_of(shown) == (monday(1), 1)
    expect replies[1].body == shown.body and replies[2].body == shown.body

    is_extended = replies[0].status() == 200
    if not is_extended { expect_refusal(replies[0], 409, "already_stopped") }
    expect weeks_of(ann.get(path_of(second))) == (monday(if is_extended { 5 } else { 4 }), 1)
  })
}
