// Makes an extension that takes seconds to plan on the built server, while someone else keeps
// making edits that change none of its moves.
import exec
import json { Json }
import tasks
import web
import ./built { book, Experiment, Extension, Proposal }

data Week is Json { experiments: List<Experiment> }

// Returns the ids of the first test, which has every bucket, and of the last.
fn fill_calendar(api: web.Client) -> (Text, Text) {
  built.open_calendar(api, rest_weeks: 2)
  first = book(api, Proposal { parts: ["core"], searches: 500_000_000 }).id
  var last = ""
  for index in 0..1_500 {
    last = book(api, Proposal { parts: ["part-{index % 100}"], searches: 64_000_000 }).id
  }

  (first, last)
}

fn make_small_edits(api: web.Client, last: Str, count: Int) {
  built.set_deadline(api, last, built.monday_in(200 + count))
  not_before = built.monday_in(150)
  _ = book(api, Proposal { parts: ["part-{count % 100}"], searches: 1_000, not_before })
}

fn main() {
  var server = built.start()
  api = built.log_in()
  (first, last) = fill_calendar(api)
  seen = api.get_json<Extension>("/experiments/{first}/extension?weeks=1")
  if seen.moves.size != 1_419 { panic("the extension was meant to move 1,419") }

  (made, edits) = tasks.race(
    () => built.extend(api, first, 1, seen.digest),
    () => built.keep_writing(count => make_small_edits(api, last, count)),
  )

  if made != seen { panic("the moves differ from the preview's") }
  if edits == 0 { panic("the extension was meant to be slower than an edit") }
  if api.get_json<Experiment>("/experiments/{last}").finish_by != built.monday_in(200 + edits) {
    panic("the newest deadline is lost")
  }

  late = api.get_json<Week>("/calendar/{built.monday_in(150)}").experiments
  if late.size != edits { panic("a booking that was made meanwhile is lost") }
  _ = exec.stop(server, :term, 10s)
}
