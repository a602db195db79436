// The tests that call every route. src/scenes/ has those on one subject each.
import server/access_test { Customer }
import server/request_search
import server/scenarios { as_user }
import ./scenes/helpers/calendars { with_quiet_calendar }
import ./scenes/helpers/calls {
  add_part, book, extend, finish_by, forecast_week, path_of, preview, proposal, set_deadline,
}
import ./scenes/helpers/dates { sunday }
import ./scenes/helpers/team { change_password, hire, log_in }

with scenarios

// Gives the next two tests someone in each role, and a request that works for each hard route.
fn set_up_people(name: Str) -> Customer {
  (reviewer, engineer) = (hire("{name}-reviewer", "reviewer"), hire("{name}-engineer", "engineer"))
  (newcomer, password) = (hire("{name}-outsider", "outsider"), "{name}-outsider password")
  outsider = as_user("{name}-outsider").with_login(change_password(newcomer, password, password))
  _ = engineer.post("/quotes", proposal("links", 200, [finish_by(sunday(12))]))
  first = book(engineer, "links", 300)
  _ = book(engineer, "links", 200)
  _ = book(engineer, "spelling", 300, [finish_by(sunday(12))])
  _ = set_deadline(engineer, first, sunday(12))
  _ = add_part(engineer, first, "links")
  _ = extend(reviewer, first, 1, preview(reviewer, first, 1).text_at("digest"))
  _ = reviewer.post("{path_of(first)}/extension", `{"weeks":1,"push":false}`)
  _ = forecast_week(reviewer, "2027-05-31", 800)

  Customer {
    people: [reviewer, engineer, outsider],
    staff: [log_in("root")],
    staff_only: ["PUT /settings", "GET /members", "PUT /members/:id/role"],
    refused: [
      (outsider, "/* except /join /login /logout /password /healthz"),
      (engineer, "/experiments/:id/extension"),
      (engineer, "POST /parts"),
      (engineer, "PATCH /forecast"),
    ],
  }
}

test "each route refuses the roles that it isn't for" {
  set_time_limit(5m)
  access_test.run(with_quiet_calendar, set_up_people, [:shared("/*")])
}

test "no sequence of requests breaks a rule" (seed: request_search.Seed) {
  set_time_limit(120s)
  request_search.run(with_quiet_calendar, seed, set_up_people)
}
