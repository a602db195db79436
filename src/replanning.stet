// How a booking or an extension is saved without holding up other writers, who wait for a change.
// The slow search is done in a read, which gives a plan. The change does only what's quick to bring
// that plan up to date, and if that isn't enough, the request is planned again.
import error
import tasks
import server/http { Request, Response, SignedIn }
import server/saved_state { Tx }
import ./state { database, State }
import ./weeks { Week }

// For the routes that plan. On a full calendar, hundreds of moves take several seconds.
pub const options = http.Options { cpu: 60s, time_limit: 120s }

// What was planned ahead of a change no longer suits the calendar, and has to be planned again.
pub data Outdated {}

// What the read hands to the change.
type Attempt<Plan> = planned(Plan) | refused

// Plans a request and saves it, starting over for as long as `save` fails with Outdated.
//
// `check` makes the quick refusals that `plan` and `save` both begin with. A refusal is only sent
// from the change, so that a repeat of a request still gets its first response. So if `plan`
// refuses, the change calls `check` in place of `save`.
pub fn plan_and_save<Plan: Copy + Owned>(
  request: Request,
  caller: SignedIn<Text>,
  check: pure fn(State, Week) fails error.Error,
  plan: pure fn(State, Week) -> Plan fails error.Error,
  save: pure fn(edit State, edit Tx, Plan) -> Response fails Outdated | error.Error,
) -> Response {
  until_current(() => {
    this_week = weeks.at(Clock.now())
    attempt = database.read(request, state => {
      Attempt.planned(plan(state, this_week)) catch _ { :refused }
    })

    write(request, caller, (state, tx) => match attempt {
      :planned(planned) => save(edit state, edit tx, planned)
      :refused => {
        check(state, weeks.at(tx.now))
        fail Outdated {}  // The reason for the refusal has gone.
      }
    })
  })
}

// `database.write`, for a change that can fail with Outdated. That only lets an error.Error out, so
// one stands in for it on the way. No client sees it.
fn write(
  request: Request,
  caller: SignedIn<Text>,
  change: pure fn(edit State, edit Tx) -> Response fails Outdated | error.Error,
) -> Response {
  database.write(request, caller, (state, tx) => change(edit state, edit tx) catch Outdated(_) {
    tx.rollback()  // This lets the request write again.
    fail error.conflict(code: "outdated")
  }) catch failure {
    if failure.code == "outdated" { fail Outdated {} }
    fail failure
  }
}

// Repeats `attempt` while it fails with Outdated, until the route's time is up.
fn until_current(attempt: fn() -> Response fails Outdated | error.Error) -> Response {
  var is_held_off = false
  loop {
    return attempt() catch e {
      match e {
        Outdated(_) => {
          is_held_off = true
          continue
        }
        error.Error(failure) => {
          if is_held_off and tasks.cancel_reason() == :timed_out and failure.had_no_effect() {
            fail error.with_client_message(
              failure,
              "the calendar kept changing, so nothing was saved",
            )
          }

          fail failure
        }
      }
    }
  }
}
