// Tries an extension that's slow to plan on the built server, while someone else keeps writing. It
// has to get 503 while the forecast keeps changing, and has to be made while parts are registered.
// The 503 takes two minutes, which is too slow for the gate, so run this after `stet build`:
//
//   PROGRAM=tmp/main DATA=$(mktemp -d) PORT=8099 URL=http://127.0.0.1:8099 stet run slow/busy.stet
import exec
import tasks
import web
import /test/built { book, Extension, Proposal, searches_per_bucket }

const team_count = 100

// The most parts that a proposal can name, with the longest names.
fn parts_of(team: Int) -> List<Text> {
  List.filled_by(20, index => "team-{team}-part-{index}".pad_start(64, '-'))
}

// Returns a test that half of the others are waiting for. Two buckets stay free throughout, so no
// week can be ruled out for one of those without looking at the other half.
fn fill_calendar(api: web.Client) -> Text {
  built.set_rest(api, 0)
  built.forecast_steadily(api)
  for team in 0..=team_count {
    for part in parts_of(team) { built.register_part(api, part) }
  }

  core = parts_of(team_count)
  holdout = book(api, Proposal { parts: core, searches: 1, min_weeks: 156 })
  first = book(api, Proposal { parts: core, searches: 499 * searches_per_bucket })
  for index in 0..999 {
    var parts = parts_of(index % team_count)
    _ = book(api, Proposal {
      parts,
      searches: 2 * searches_per_bucket,
      not_before: built.monday_in(1 + index % 30),
    })

    parts[19] = core[index % 20]
    _ = book(api, Proposal { parts, searches: 160 * searches_per_bucket })
  }

  built.cancel(api, holdout.id)
  first.id
}

// A new forecast for a week that its moves use does hold it off, so this takes two minutes.
fn check_held_off(api: web.Client, id: Str) {
  order = web.Request { method: "POST", body: :json(`{"weeks":100}`), timeout: 3m }
  (outcome, _) = tasks.race(
    () => api.send("/experiments/{id}/extension", order),
    () => built.keep_writing(count => built.forecast_steadily(api, searches_per_bucket - count)),
  )

  :response(reply) = outcome else panic("there was no reply")
  if reply.status != 503
      or not reply.body.contains("the calendar kept changing, so nothing was saved") {
    panic("an extension that was held off didn't say so")
  }

  built.forecast_steadily(api)
}

fn main() {
  var server = built.start()
  api = built.log_in()
  first = fill_calendar(api)
  check_held_off(api, first)
  unpushed = api.get_json<Extension>("/experiments/{first}/extension?weeks=100&push=false")
  if unpushed.moves.size < 999 { panic("half of the calendar was meant to be in the way") }

  (extension, _) = tasks.race(
    () => built.extend(api, first, 100),
    () => {
      built.keep_writing(count => built.register_part(api, "new-{count}"))
    },
  )

  if extension.moves.size < 999 {
    panic("the extension was meant to move half of the calendar")
  }

  _ = exec.stop(server, :term, 10s)
}
