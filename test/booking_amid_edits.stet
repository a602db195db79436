// Books proposals that take a second or more to plan on the built server's full calendar, while
// someone else keeps writing. Each has to get the answer that its quote gave.
import exec
import json
import tasks
import web
import ./built { book, Booking, Proposal }

// Returns the id of the last test.
fn fill_calendar(api: web.Client) -> Text {
  built.open_calendar(api, rest_weeks: 0)
  var last = ""
  for index in 0..1_990 {
    proposal = Proposal { parts: ["part-{index % 100}"], searches: 192_000_000, max_weeks: 1 }
    last = book(api, proposal).id
  }

  last
}

fn check_no_room(api: web.Client) {
  proposal = Proposal { parts: ["core"], searches: 45_000_000_000 }
  built.expect_refusal(api, "/quotes", proposal, "no_room")
  built.expect_refusal(api, "/experiments", proposal, "no_room")
}

fn check_booked_as_quoted(api: web.Client) {
  proposal = Proposal { parts: ["core"], searches: 19_000_000_000 }
  quoted = api.post_json<Booking>("/quotes", json.encode(proposal))
  if (quoted.starts_on, quoted.weeks, quoted.treatment.size) != (built.monday_in(118), 38, 500) {
    panic("the quote wasn't for all of weeks 118 to 155")
  }

  booked = book(api, proposal)
  if booked.booking != quoted { panic("a booking differs from its quote") }
  built.cancel(api, booked.id)
}

fn main() {
  var server = built.start()
  api = built.log_in()
  last = fill_calendar(api)

  // A longer rest overlaps more of the others, so it takes longer to plan.
  for rest_weeks in [0, 52] {
    built.set_rest(api, rest_weeks)
    check_no_room(api)
    check_booked_as_quoted(api)
    _ = tasks.race(
      () => check_booked_as_quoted(api) catch e { panic("a call failed: {e}") },
      () => built.keep_writing(
        count => built.set_deadline(api, last, built.monday_in(200 + count))
      ),
    )
  }

  _ = exec.stop(server, :term, 10s)
}
