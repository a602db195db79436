// Other writers wait for a change, so slow work is planned in a read, and the change does only
// what's quick to bring the plan up to date. If that isn't enough, the request starts over.
import error
import tasks
import server/http { Response }
import server/saved_state { Tx }

// For the routes that plan. On a full calendar, hundreds of moves take several seconds.
pub const options = http.Options { cpu: 60s, time_limit: 120s }

// What was planned ahead of a change no longer suits the calendar, and has to be planned again.
pub data Outdated {}

// What a write fails with if its plan is outdated.
pub fn start_over(edit tx: Tx) -> error.Error {
  tx.rollback()  // This lets the request write again.
  error.conflict(code: "outdated")
}

// Repeats `plan_and_write` while it asks to start over, until the route's time is up. Only its
// write should refuse, so that a repeat of a request still gets its first response.
pub fn until_current(plan_and_write: fn() -> Response fails error.Error) -> Response {
  var is_held_off = false
  loop {
    return plan_and_write() catch failure {
      if failure.code == "outdated" {
        is_held_off = true
        continue
      }

      if is_held_off and tasks.cancel_reason() == :timed_out and failure.had_no_effect() {
        fail error.with_client_message(failure, "the calendar kept changing, so nothing was saved")
      }

      fail failure
    }
  }
}
