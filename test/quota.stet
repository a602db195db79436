// Fills the built server's calendar to its quota of unfinished experiments. One more is quoted, but
// isn't booked until another is canceled.
import exec
import json
import ./built { book, Booking, Proposal }

fn check_place(booking: Booking, week: Int, bucket: Int) {
  if booking.starts_on != built.monday_in(week) or booking.treatment != [bucket] {
    panic("a test was meant to get week {week} and bucket {bucket}")
  }
}

fn main() {
  var server = built.start()
  api = built.log_in()
  built.forecast_steadily(api, per_bucket: 1_000_000, last_week: 20)
  built.register_part(api, "links")

  proposal = Proposal { parts: ["links"], searches: 1 }
  for _ in 0..1_999 { _ = book(api, proposal) }
  last = book(api, proposal)
  check_place(last.booking, week: 10, bucket: 998)

  check_place(api.post_json<Booking>("/quotes", json.encode(proposal)), week: 13, bucket: 0)
  built.expect_refusal(api, "/experiments", proposal, "There are too many unfinished experiments.")

  built.cancel(api, last.id)
  check_place(book(api, proposal).booking, week: 10, bucket: 998)
  _ = exec.stop(server, :term, 10s)
}
