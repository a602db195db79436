// Bookings and extensions whose calendar changes between their plan and their save.
import tasks
import server/scenarios { Reply, set_disk_fault, wait }
import ./helpers/calendars {
  forecast, forecast_steadily, with_busy_calendar, with_four_parts, with_quiet_calendar,
}
import ./helpers/calls {
  add_part, book, book_four, extend, finish_by, not_before, path_of, preview, proposal,
  set_deadline,
}
import ./helpers/dates { monday, sunday }
import ./helpers/replies { expect_refusal, weeks_of }
import ./helpers/team { hire }

with scenarios

// Makes a call while `write` is called with 1, 2, 3 and so on, and expects its reply before those
// have stopped. The disk is slow, so a plan that's made from what's saved is always behind.
fn amid_writes(write: fn(Int), call: fn() -> Reply) -> Reply {
  set_disk_fault(:slow(1s))
  began = Clock.monotonic()
  (reply, _) = tasks.all(
    () => {
      wait(2s)
      answer = call()
      expect Clock.monotonic() - began < 15s
      answer
    },
    () => tasks.each_index(30, index => {
      wait(700ms * index)
      write(index + 1)
    }),
  )

  set_disk_fault(:ok)
  reply
}

// Makes a call while `write` is waiting for a slow disk, so that its first plan doesn't see that.
fn just_after(write: fn() -> Reply, call: fn() -> Reply) -> Reply {
  set_disk_fault(:slow(1s))
  (_, reply) = tasks.all(write, () => {
    wait(200ms)
    call()
  })

  set_disk_fault(:ok)
  reply
}

test "a request that's refused as it's planned is made if the reason has gone by its turn to write" {
  with_busy_calendar(() => {
    rita = hire("rita", "reviewer")
    a = just_after(
      () => rita.post("/parts", `{"name":"images"}`),
      () => { book(rita, "images", 400_000, [finish_by(sunday(1))]) },
    )

    expect a.status() == 201
    expect just_after(() => set_deadline(rita, a, none), () => extend(rita, a, 1)).status() == 200
  })
}

test "bookings that outdate each other's plans are all made, and a retry repeats none" {
  with_quiet_calendar(() => {
    ann = hire("ann", "engineer")
    forecast_steadily(60)
    keyed = List.filled_by(4, i => ann.with_header("idempotency-key", "key-{i}"))

    // Each puts the next off by 14 weeks, which is too far to search inside a change.
    long = [`"min_weeks":13`]
    replies =
      simulate(only: [], () => tasks.map_index(4, i => book(keyed[i], "links", 5_200, long)))
    starts = replies.map(reply => reply.text_at("booking.starts_on"))
    expect starts.sorted() == [monday(1), monday(15), monday(29), monday(43)]

    expect_refusal(book(ann, "links", 5_200, long), 409, "no_room")
    for i, reply in replies {
      expect book(keyed[i], "links", 5_200, long).body == reply.body
    }

    expect ann.get("/experiments").int_at("experiments.size") == 4
  })
}

test "extensions that are planned at the same time as other changes are all made" {
  with_quiet_calendar(() => {
    rita = hire("rita", "reviewer")
    first = book(rita, "links", 400)
    _ = book(rita, "links", 400)
    replies = simulate(only: [], () => tasks.map_index(4, i => {
      keyed = rita.with_header("idempotency-key", "key-{i}")
      if i < 3 { extend(keyed, first, 1) } else { book(keyed, "links", 400) }
    }))

    expect replies.map(reply => reply.status()) == [200, 200, 200, 201]
    expect replies[..3].map(reply => reply.int_at("booking.weeks")).sorted() == [2, 3, 4]

    // These are the calendars that the four would leave if they came one at a time.
    listed = rita.get("/experiments")
    starts = List.filled_by(3, i => listed.text_at("experiments.{i}.booking.starts_on")).sorted()
    expect starts == ["2027-03-08", "2027-04-12", "2027-04-26"]
      or starts == ["2027-03-08", "2027-04-19", "2027-05-03"]
  })
}

test "an extension loses no part that's added while it's planned" {
  with_four_parts(ann => {
    rita = hire("rita", "reviewer")
    (a, b) = (book(ann, "links", 400_000), book(ann, "links", 400_000))
    replies = simulate(only: [], () => tasks.map_index(3, i => {
      if i == 0 {
        extend(rita, a, 1)
      } else {
        add_part(ann, if i == 1 { a } else { b }, "images")
      }
    }))

    expect replies.all(reply => reply.status() == 200)
    (longer, slipped) = (ann.get(path_of(a)), ann.get(path_of(b)))
    expect weeks_of(longer) == (monday(1), 2) and weeks_of(slipped) == (monday(5), 1)
    expect [longer, slipped].all(shown => shown.json_at("parts") == `["links","images"]`)
    expect ann.post("/quotes", proposal("images", 400_000)).text_at("starts_on") == monday(8)
  })
}

test "a deadline that its moves still meet doesn't hold off an extension, or a booking" {
  with_busy_calendar(() => {
    rita = hire("rita", "reviewer")
    (a, _, _, d) = book_four(rita)
    seen = preview(rita, a, 1)
    made = amid_writes(
      count => {
        expect set_deadline(rita, d, sunday(10 + count)).status() == 200
      },
      () => extend(rita, a, 1, seen.text_at("digest")),
    )

    expect made.status() == 200 and made.body == seen.body
    booked = amid_writes(
      count => {
        expect set_deadline(rita, d, sunday(10 + count)).status() == 200
      },
      () => book(rita, "links", 400_000),
    )

    expect booked.status() == 201 and weeks_of(booked) == (monday(14), 1)
  })
}

test "a booking that starts once its moves have rested doesn't hold off an extension" {
  with_busy_calendar(() => {
    rita = hire("rita", "reviewer")
    _ = forecast(21, 156, 800_000)
    (a, _, _, _) = book_four(rita)
    seen = preview(rita, a, 1)
    expect seen.text_at("moves.2.to.rests_through") == sunday(13)
    made = amid_writes(
      count => {
        expect book(rita, ["links", "spelling"][count % 2], 1, [not_before(monday(14))]).status()
          == 201
      },
      () => extend(rita, a, 1, seen.text_at("digest")),
    )

    expect made.status() == 200 and made.body == seen.body
  })
}
