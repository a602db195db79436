// Fills the built server's calendar to its quota, extends a test so that most bookings slip, adds a
// part to many, kills the server, and checks the spec's rules on what it then serves.
import exec
import json { Json }
import random
import unix
import web
import ./built { book, Experiment, Proposal, searches_per_bucket }

data Page is Json { experiments: List<Experiment>, next: Text? }

const quota = 2_000
const part_count = 40

fn fill_calendar(api: web.Client) {
  built.forecast_steadily(api)
  for index in 0..part_count { built.register_part(api, "part-{index}") }

  // The first one takes every bucket, so that its extension is in the way of many.
  var rng = random.new(1)
  for index in 0..quota {
    bucket_weeks = if index == 0 { 500 } else { 1 + rng.below(100) }
    proposal = Proposal {
      name: "Test {index}",
      parts: ["part-{rng.below(part_count)}"],
      searches: bucket_weeks * searches_per_bucket,
    }

    _ = book(api, proposal)
  }
}

fn all_experiments(api: web.Client) -> List<Experiment> {
  var experiments = List<Experiment>(), cursor = ""
  loop {
    page = api.get_json<Page>("/experiments?limit=200&from={cursor}")
    experiments.extend(page.experiments)
    cursor = page.next else return experiments
  }
}

// Asks for one more part for every tenth experiment, and returns how many got it.
fn add_parts(api: web.Client, experiments: [Experiment]) -> Int {
  built.register_part(api, "forgotten")
  call = web.Request { method: "POST", body: :json(`{"name":"forgotten"}`) }
  var added = 0
  for index in 0..experiments.size by 10 {
    :response(reply) =
      api.send("/experiments/{experiments[index].id}/parts", call) else panic("there was no reply")
    if reply.status == 200 {
      added += 1
    } else if not reply.body.contains("part_conflict") {
      panic("a part was refused for something other than a conflict")
    }
  }

  added
}

data Groups { treatment: Set<Int>, comparison: Set<Int> }

fn check_rules(experiments: [Experiment]) {
  groups = experiments.map(each => Groups {
    treatment: Set.of(each.booking.treatment),
    comparison: Set.of(each.booking.comparison),
  })

  for index, experiment in experiments {
    ours = groups[index]
    if ours.treatment.size != ours.comparison.size or ours.treatment.has_any(ours.comparison) {
      panic("two groups aren't equal and apart")
    }

    if ours.treatment.size * experiment.booking.weeks * searches_per_bucket < experiment.searches {
      panic("a group is too small")
    }

    for earlier, other in experiments[..index] {
      check_overlap(experiment, ours, other, groups[earlier])
    }
  }
}

fn check_overlap(one: Experiment, ours: Groups, other: Experiment, theirs: Groups) {
  if one.booking.rests_through < other.booking.starts_on { return }
  if other.booking.rests_through < one.booking.starts_on { return }

  counts = [
    ours.treatment.intersection(theirs.treatment).size,
    ours.treatment.intersection(theirs.comparison).size,
    ours.comparison.intersection(theirs.treatment).size,
    ours.comparison.intersection(theirs.comparison).size,
  ]
  if counts.min() != counts.max() { panic("an overlap is uneven") }
  is_related = one.parts.any(part => other.parts.has(part))
  if is_related and counts[0] > 0 { panic("one part's experiments share a bucket") }
}

fn main() {
  var server = built.start()
  api = built.log_in()

  fill_calendar(api)
  first = all_experiments(api)[0].id
  extension = built.extend(api, first, 50)
  if extension.moves.size < 1_800 { panic("the extension was meant to push nearly all") }

  slipped = all_experiments(api)
  added = add_parts(api, slipped)
  if added == 0 or added == quota / 10 { panic("some parts were meant to conflict, and some not") }
  saved = all_experiments(api)
  if saved.count(each => each.parts.has("forgotten")) != added { panic("a part is lost") }
  if saved.map(each => each.booking) != slipped.map(each => each.booking) {
    panic("adding a part moved a booking")
  }

  _ = exec.stop(server, :kill, 0s)
  server = built.start()
  if saved.size != quota or all_experiments(api) != saved { panic("a booking is lost") }
  check_rules(saved)

  // On Windows, :term is a kill.
  stopped = exec.stop(server, :term, 10s)
  if stopped is not :exited(0) and Process.system() is not :windows {
    panic("the server didn't stop cleanly")
  }
}
