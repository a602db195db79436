// Adding a forgotten part to a test.
import json
import tasks
import server/scenarios { Reply, day, kill, move_clock, start }
import ./helpers/calendars { register_parts, with_four_parts }
import ./helpers/calls {
  add_part, book, extend, finish_by, not_before, path_of, preview, proposal, stop,
}
import ./helpers/dates { monday, sunday }
import ./helpers/replies { expect_moves, expect_refusal, has_slipped, weeks_of }
import ./helpers/team { hire }

with scenarios

fn expect_conflicts(reply: Reply, blockers: [Reply]) {
  expect_refusal(reply, 409, "part_conflict")
  expect reply.json_at("conflicts") == json.encode(blockers.map(other => other.text_at("id")))
}

test "an added part goes last and keeps later tests off its buckets, even after a restart" {
  with_four_parts(ann => {
    (a, wanted) = (book(ann, "spelling", 400_000), proposal("links", 400_000))
    expect weeks_of(a) == (monday(1), 1)
    expect ann.post("/quotes", wanted).text_at("starts_on") == monday(1)

    added = add_part(ann, a, "links")
    expect added.status() == 200 and added.json_at("parts") == `["spelling","links"]`
    expect added.body == a.body.replace(`["spelling"]`, `["spelling","links"]`)
    expect ann.post("/quotes", wanted).text_at("starts_on") == monday(4)

    kill()
    start([])
    expect ann.get(path_of(a)).body == added.body
    expect ann.post("/quotes", wanted).text_at("starts_on") == monday(4)
  })
}

test "its owner or a reviewer adds a registered part to a test, and a repeat changes nothing" {
  with_four_parts(ann => {
    (a, bo) = (book(ann, "links", 400_000), hire("bo", "engineer"))
    for name in ["spelling", "links", "prices", "Links"] {
      expect add_part(bo, a, name).status() == 403
      expect bo.post("/experiments/nothing/parts", "\{\"name\":\"{name}\"}").status() == 404
    }

    for name in ["prices", "Links", ""] {
      expect_refusal(add_part(ann, a, name), 400, "unknown_part")
    }

    expect ann.post("{path_of(a)}/parts", `{}`).status() == 400
    again = add_part(ann, a, "links")
    expect again.status() == 200 and again.body == a.body

    added = add_part(hire("rita", "reviewer"), a, "spelling")
    expect added.status() == 200 and added.json_at("parts") == `["links","spelling"]`
    expect added.text_at("owner") == a.text_at("owner")
  })
}

test "an added part counts when its test is extended, so an earlier preview is stale" {
  with_four_parts(ann => {
    rita = hire("rita", "reviewer")
    (a, b) = (book(ann, "links", 400_000), book(ann, "spelling", 400_000, [not_before(monday(4))]))
    expect weeks_of(a) == (monday(1), 1) and weeks_of(b) == (monday(4), 1)
    seen = preview(rita, a, 1)
    expect_moves(seen, [(b, 4, a)])
    expect seen.int_at("delayed") == 0

    expect add_part(ann, a, "spelling").status() == 200 and ann.get(path_of(b)).body == b.body
    expect_refusal(extend(rita, a, 1, seen.text_at("digest")), 409, "stale_preview")
    anew = preview(rita, a, 1)
    expect_moves(anew, [(b, 5, a)])
    expect anew.int_at("delayed") == 1
  })
}

test "an added part goes with a test that slips, and adding one keeps its deadline and its slips" {
  with_four_parts(ann => {
    (a, b) = (book(ann, "links", 400_000), book(ann, "links", 400_000, [finish_by(sunday(6))]))
    expect weeks_of(a) == (monday(1), 1) and weeks_of(b) == (monday(4), 1)
    expect add_part(ann, b, "spelling").status() == 200
    expect_moves(extend(hire("rita", "reviewer"), a, 1), [(b, 5, a)])

    slipped = ann.get(path_of(b))
    expect slipped.json_at("parts") == `["links","spelling"]`
    expect slipped.text_at("finish_by") == sunday(6)
    quote = ann.post("/quotes", proposal("spelling", 400_000, [not_before(monday(5))]))
    expect quote.text_at("starts_on") == monday(8)

    expect add_part(ann, b, "snippets").body
      == slipped.body.replace(`"spelling"]`, `"spelling","snippets"]`)
    expect has_slipped(b, 1, a)
  })
}

test "a part can be added while a test runs or rests, even if it was stopped, and not after" {
  with_four_parts(ann => {
    (a, bo) = (book(ann, "links", 1_200_000), hire("bo", "engineer"))
    expect weeks_of(a) == (monday(1), 3)
    move_clock(day * 7)
    running = add_part(ann, a, "spelling")
    expect running.status() == 200 and running.text_at("phase") == "running"
    expect stop(ann, a).status() == 200

    move_clock(day * 14)
    resting = add_part(ann, a, "snippets")
    expect resting.status() == 200 and resting.text_at("phase") == "resting"
    expect resting.json_at("stopped") == "true"

    move_clock(day * 7)
    expect add_part(bo, a, "images").status() == 403
    for name in ["images", "links", "prices", "Links"] {
      expect_refusal(add_part(ann, a, name), 409, "already_finished")
    }

    expect ann.get(path_of(a)).json_at("parts") == `["links","spelling","snippets"]`
  })
}

test "a test can be given a 20th part, and no more" {
  with_four_parts(ann => {
    names = List.filled_by(21, index => "part-{index + 1}")
    register_parts(names)
    wanted = json.object().put("name", "A").put("parts", names[..19]).put("searches", 400_000)
    a = ann.post("/experiments", wanted.finish())
    expect add_part(ann, a, "part-20").status() == 200
    expect_refusal(add_part(ann, a, "part-21"), 409, "too_many_parts")
    expect_refusal(add_part(ann, a, "prices"), 400, "unknown_part")
    expect add_part(ann, a, "part-20").status() == 200
    expect ann.get(path_of(a)).json_at("parts") == json.encode(names[..20])

    // The limit comes before a conflict.
    expect weeks_of(book(ann, "part-21", 400_000)) == (monday(1), 1)
    expect_refusal(add_part(ann, a, "part-21"), 409, "too_many_parts")
  })
}

test "a part is refused while a test that alters it has the same buckets, even just in a rest" {
  with_four_parts(ann => {
    week = each(1, 3)
    (a, b) =
      (book(ann, "links", 400_000), book(ann, "spelling", 400_000, [not_before(monday(week))]))
    expect weeks_of(b) == (monday(week), 1)
    expect_refusal(add_part(ann, a, "spelling"), 409, "part_conflict")
    expect_refusal(add_part(ann, b, "links"), 409, "part_conflict")
    expect ann.get("/experiments").json_at("experiments") == "[{a.body},{b.body}]"

    expect add_part(ann, a, "images").status() == 200
    expect_refusal(add_part(ann, b, "images"), 409, "part_conflict")
    expect ann.delete(path_of(b)).status() == 204
    expect add_part(ann, a, "spelling").status() == 200
  })
}

test "a refused part lists the tests in its way, by start, and a retry sees who's left" {
  with_four_parts(ann => {
    a = book(ann, "links", 4_000_000)
    (b, c) =
      (book(ann, "spelling", 400_000, [not_before(monday(4))]), book(ann, "spelling", 400_000))
    _ = book(ann, "spelling", 400_000, [not_before(monday(13))])
    (retrying, before) = (ann.with_header("idempotency-key", "once"), ann.get("/experiments").body)
    refused = add_part(retrying, a, "spelling")
    expect refused.status() == 409 and ann.get("/experiments").body == before
    expect refused.body
      == json.object()
        .put("error", "part_conflict")
        .put("message", "it shares buckets with a test of that part")
        .put("conflicts", [c.text_at("id"), b.text_at("id")])
        .finish()

    expect ann.delete(path_of(c)).status() == 204
    expect_conflicts(add_part(retrying, a, "spelling"), [b])
    expect ann.delete(path_of(b)).status() == 204
    expect add_part(retrying, a, "spelling").status() == 200
  })
}

test "tests that start together and block a part are listed in the order of booking" {
  with_four_parts(ann => {
    a = book(ann, "links", 4_000_000)
    long = book(ann, "spelling", 400_000, [`"min_weeks":2`])
    short = book(ann, "spelling", 200_000)
    expect weeks_of(long) == (monday(1), 2) and weeks_of(short) == (monday(1), 1)
    expect_conflicts(add_part(ann, a, "spelling"), [long, short])
  })
}

test "a part is added if a test that alters it runs at the same time on other buckets" {
  with_four_parts(ann => {
    (a, b) = (book(ann, "links", 200_000), book(ann, "spelling", 200_000))
    expect weeks_of(a) == weeks_of(b)
    expect add_part(ann, a, "spelling").status() == 200 and ann.get(path_of(b)).body == b.body
  })
}

test "a part is refused if a test that altered it had the same buckets, and has since finished" {
  with_four_parts(ann => {
    (a, b) = (book(ann, "links", 2_000_000), book(ann, "spelling", 400_000))
    move_clock(day * 28)
    expect ann.get(path_of(b)).text_at("phase") == "finished"
    expect_conflicts(add_part(ann, a, "spelling"), [b])
  })
}

test "of two tests on the same buckets that are given one part at the same time, one gets it" {
  with_four_parts(ann => {
    booked = [book(ann, "links", 400_000), book(ann, "spelling", 400_000)]
    replies = simulate(only: [], () => tasks.map_index(2, i => add_part(ann, booked[i], "images")))
    expect replies.count(reply => reply.status() == 200) == 1
    for i, reply in replies {
      is_added = reply.status() == 200
      if not is_added { expect_refusal(reply, 409, "part_conflict") }
      expect ann.get(path_of(booked[i])).int_at("parts.size") == if is_added { 2 } else { 1 }
    }
  })
}

test "a part that's added as a test of it is booked is either refused or kept apart" {
  with_four_parts(ann => {
    (a, bo) = (book(ann, "links", 400_000), hire("bo", "engineer"))
    replies = simulate(only: [], () => tasks.map_index(2, i => {
      if i == 0 { add_part(ann, a, "spelling") } else { book(bo, "spelling", 400_000) }
    }))

    outcome = (replies[0].status(), weeks_of(replies[1]).0)
    expect outcome == (200, monday(4)) or outcome == (409, monday(1))
  })
}
