// These tests break each rule in `State.rules` on purpose. The routes never do, so nothing else
// would notice if a rule were weakened or removed.
import time
import ./access { Role }
import ./booking { Bucket, Group, Part }
import ./samples

fn experiment_of(owner: Str, part: Part, take treatment: Group, start: Week) -> Experiment {
  booked = Booking { parts: [part], treatment, start, weeks: 2, rest_weeks: 2 }
  Experiment { name: "A test", owner, needs: samples.needing(part, 100), booking: booked }
}

// In week 0, Ann has an experiment in each phase, and one that she has just stopped. Each bucket
// sees 100 searches a week, but none in week 6.
fn sample_state(last_forecast: Week) -> State {
  var before = State { settings: Settings { buckets: 20, rest_weeks: 2 } }
  before.parts.put("links", PartRecord { added_by: "rita" })
  for week in -2..=last_forecast {
    before.forecast.put(week, if week == 6 { 0 } else { 2_000 })
  }

  before.experiments.put("resting", experiment_of("ann", "links", [0, 2], -2))
  before.experiments.put("running", experiment_of("ann", "links", [4, 6], 0))
  stopped = Experiment { ..experiment_of("ann", "links", [12], -1), is_stopped: true }
  before.experiments.put("stopped", stopped)
  before.experiments.put("booked", experiment_of("ann", "links", [4, 6], 5))
  before
}

// Returns whether the rules allow an edit to the sample in week 0.
fn is_allowed(
  user_id: Str,
  role: Role,
  last_forecast: Week = 30,
  make_edit: fn(edit State),
) -> Bool {
  allows(sample_state(last_forecast), user_id, role, make_edit)
}

fn allows(before: State, user_id: Str, role: Role, make_edit: fn(edit State)) -> Bool {
  var after = copy before, tx = saved_state.fake_tx(user_id, Moment.epoch(), role: role.rank)
  make_edit(edit after)
  saved_state.run_rules(before, after, edit tx)
  tx.broken_rule is none
}

fn can_add(experiments: [Experiment]) -> Bool {
  is_allowed("bo", :engineer, last_forecast: 30 + 4 * experiments.size, state => {
    for index, experiment in experiments { state.experiments.put("{index}", experiment) }
  })
}

// Edits a booking, and counts any change of its buckets, so that only other rules can refuse it.
fn rebook(edit experiment: Experiment, change: fn(edit Booking)) {
  given = copy experiment.booking.treatment
  change(edit experiment.booking)
  if experiment.booking.treatment != given { experiment.bucket_changes += 1 }
}

fn can_edit(role: Role, id: Str, change: fn(edit Booking)) -> Bool {
  is_allowed("ann", role, state => {
    _ = state.experiments.update(id, experiment => rebook(edit experiment, change))
  })
}

test "a new booking is its maker's, in the future, and on buckets that exist" {
  expect can_add([experiment_of("bo", "links", [19], 1)])
  expect not can_add([experiment_of("ann", "links", [19], 1)])
  expect not can_add([experiment_of("bo", "links", [19], 0)])
  expect not can_add([experiment_of("bo", "links", [20], 1)])
}

test "a new booking suits those that rest, and those that are saved with it" {
  expect not can_add([experiment_of("bo", "links", [0, 3], 1)])
  expect can_add([experiment_of("bo", "links", [0, 3], 2)])
  expect can_add([experiment_of("bo", "spelling", [0, 3], 1)])
  expect not can_add([experiment_of("bo", "spelling", [0, 2], 1)])
  expect not can_add([experiment_of("bo", "links", [8], 1), experiment_of("bo", "links", [9], 1)])
}

test "only a reviewer lengthens a booking, and not into another or after its end" {
  expect can_edit(:reviewer, "running", booked => { booked.weeks = 3 })
  expect not can_edit(:engineer, "running", booked => { booked.weeks = 3 })
  expect not can_edit(:reviewer, "running", booked => { booked.weeks = 4 })
  expect not can_edit(:reviewer, "resting", booked => { booked.weeks = 3 })
}

test "only a booking that hasn't started can be moved, canceled, or shortened without a stop" {
  id = each("booked", "running", "resting")
  is_open = id == "booked"
  expect can_edit(:admin, id, booked => { booked.start = 20 }) == is_open
  expect can_edit(:admin, id, booked => { booked.treatment = [10] }) == is_open
  expect can_edit(:admin, id, booked => { booked.weeks = 1 }) == is_open
  expect can_edit(:admin, id, booked => { booked.rest_weeks = 0 }) == is_open
  expect is_allowed("ann", :engineer, state => state.experiments.remove(id)) == is_open
  expect not is_allowed("bo", :engineer, state => state.experiments.remove(id))
}

fn can_revise(id: Str, change: fn(edit Experiment)) -> Bool {
  is_allowed("rita", :reviewer, state => { _ = state.experiments.update(id, change) })
}

// Has `user_id` stop one of Ann's after its first week, and then make one more change to it.
fn can_stop(user_id: Str, role: Role, id: Str, change: fn(edit Experiment)) -> Bool {
  is_allowed(user_id, role, state => {
    _ = state.experiments.update(id, experiment => {
      experiment.is_stopped = true
      experiment.booking.weeks = 1
      change(edit experiment)
    })
  })
}

test "only its owner or a reviewer stops a test, and only while it runs" {
  role = each(Role.all)
  expect can_stop("ann", role, "running", _ => {}) == (role is not :outsider)
  expect can_stop("bo", role, "running", _ => {}) == (role is :reviewer | :admin)
  expect not can_stop("ann", role, each("booked", "resting"), _ => {})

  // Its second week is this one.
  expect not can_stop("ann", role, "stopped", _ => {})
}

test "a stop ends a test this week, and changes nothing else" {
  role: Role = each(:engineer, :admin)
  expect not can_stop("ann", role, "running", stopped => { stopped.booking.weeks = 2 })
  expect not can_stop("ann", role, "running", stopped => { stopped.booking.rest_weeks = 1 })
  expect not can_stop("ann", role, "running", stopped => {
    rebook(edit stopped, booked => { booked.treatment = [10] })
  })

  expect not can_stop("ann", role, "running", stopped => { stopped.owner = "bo" })
  expect not can_stop("ann", role, "running", stopped => { stopped.is_stopped = false })
}

test "a stopped test isn't lengthened or resumed, and a new one isn't stopped" {
  expect not can_edit(:admin, "stopped", booked => { booked.weeks = 3 })
  expect not can_revise("stopped", resumed => { resumed.is_stopped = false })
  expect not can_add([Experiment { ..experiment_of("bo", "links", [19], 1), is_stopped: true }])
}

fn can_set_deadline(user_id: Str, role: Role, id: Str, change: fn(edit Experiment)) -> Bool {
  is_allowed(user_id, role, state => {
    _ = state.experiments.update(id, experiment => {
      experiment.needs.finish_by = time.Date { year: 1971, month: 1, day: 1 }
      change(edit experiment)
    })
  })
}

test "only its owner or a reviewer sets a deadline, and its owner changes nothing else with it" {
  (role, id) = (each(Role.all), each("booked", "running", "stopped"))
  expect can_set_deadline("ann", role, id, _ => {}) == (role is not :outsider)
  expect can_set_deadline("bo", role, id, _ => {}) == (role is :reviewer | :admin)
  expect not can_set_deadline("ann", :engineer, "resting", _ => {})
  expect not can_set_deadline("ann", :engineer, id, edited => { edited.booking.weeks = 3 })
  expect not can_set_deadline("ann", :engineer, id, edited => { edited.needs.max_weeks = 9 })
}

fn add_part(edit state: State, id: Str, change: fn(edit Experiment)) {
  _ = state.experiments.update(id, experiment => {
    experiment.needs.parts.push("spelling")
    experiment.booking.parts.push("spelling")
    change(edit experiment)
  })
}

fn can_add_part(user_id: Str, role: Role, id: Str, change: fn(edit Experiment)) -> Bool {
  is_allowed(user_id, role, state => add_part(edit state, id, change))
}

test "only its owner or a reviewer adds a part to a test, in any phase before it has finished" {
  (role, id) = (each(Role.all), each("booked", "running", "resting", "stopped"))
  expect can_add_part("ann", role, id, _ => {}) == (role is not :outsider)
  expect can_add_part("bo", role, id, _ => {}) == (role is :reviewer | :admin)
}

test "a part is added until the rest is over, however short the test is" {
  (start, is_resting) = each((-3, true), (-4, false))
  var before = sample_state(last_forecast: 30), short = experiment_of("ann", "links", [8], start)
  short.needs.searches = 1_000_000
  before.experiments.put("short", short)
  expect allows(before, "ann", :admin, state => add_part(edit state, "short", _ => {}))
    == is_resting
}

test "adding a part changes nothing else about its test, and no other" {
  (role, id) = (each(Role.engineer, Role.admin), each("booked", "running"))
  expect not can_add_part("ann", role, id, edited => { edited.booking.start = 20 })
  expect not can_add_part("ann", role, id, edited => { edited.booking.weeks = 3 })
  expect not can_add_part("ann", role, id, edited => {
    rebook(edit edited, booked => { booked.treatment = [8, 10] })
  })

  expect not can_add_part("ann", role, id, edited => { edited.booking.parts = ["links"] })
  expect not can_add_part("ann", role, id, edited => { edited.slipped_weeks = 1 })
  expect not is_allowed("ann", role, state => {
    add_part(edit state, "running", _ => {})
    state.experiments.remove("booked")
  })

  expect not is_allowed("ann", role, state => {
    add_part(edit state, "running", _ => {})
    _ = state.experiments.update("booked", moved => { moved.booking.start = 20 })
  })
}

test "no part is taken from a test, or put ahead of its others" {
  var before = sample_state(last_forecast: 30)
  add_part(edit before, "booked", _ => {})
  parts: List<Part> =
    each(["links"], ["spelling"], ["links", "images"], ["images", "links", "spelling"])
  expect not allows(before, "ann", :admin, state => {
    _ = state.experiments.update("booked", edited => {
      edited.needs.parts = parts
      edited.booking.parts = parts
    })
  })
}

test "a part isn't added to a test that shares its buckets with one that alters that part" {
  (start, is_apart) = each((3, false), (4, true))
  var before = sample_state(last_forecast: 30)
  before.experiments.remove("booked")
  before.experiments.put("other", experiment_of("bo", "spelling", [4, 7], start))
  expect allows(before, "ann", :admin, state => add_part(edit state, "running", _ => {}))
    == is_apart
}

test "no booking, move, extension or deadline leaves a test ending after its deadline" {
  (days_early, is_in_time) = each((0, true), (1, false))
  deadline = weeks.sunday_before(3).plus_days(-days_early)
  var new = experiment_of("bo", "links", [19], 1)
  new.needs.finish_by = deadline
  expect can_add([new]) == is_in_time
  expect is_in_time == can_revise("booked", moved => {
    moved.needs.finish_by = deadline
    moved.booking = new.booking
    moved.bucket_changes = 1
  })

  expect is_in_time == can_revise("running", longer => {
    longer.needs.finish_by = deadline
    longer.booking.weeks = 3
  })
}

test "a new or moved booking has to be forecast its searches, but a longer one doesn't" {
  (searches, is_enough) = each((200, true), (201, false))
  var new = experiment_of("bo", "links", [8, 10], 5)
  new.needs.searches = searches
  expect can_add([new]) == is_enough

  // It needs 100 searches, from two buckets of the twenty.
  expect is_enough == is_allowed("rita", :reviewer, state => {
    state.forecast.put(7, if is_enough { 1_000 } else { 999 })
    _ = state.experiments.update("booked", moved => { moved.booking.start = 6 })
  })

  expect is_allowed("rita", :reviewer, state => {
    for week in 5..8 { state.forecast.put(week, 0) }
    _ = state.experiments.update("booked", longer => { longer.booking.weeks = 3 })
  })
}

test "searches only rise with an extension, and by no more than the length did" {
  expect not can_revise("booked", experiment => { experiment.needs.searches += 1 })
  expect not can_revise("booked", moved => {
    moved.needs.searches += 1
    moved.booking = Booking { ..moved.booking, start: 7, weeks: 3 }
  })

  (searches, is_in_proportion) = each((100, true), (150, true), (151, false))
  expect is_in_proportion == can_revise(each("booked", "running"), longer => {
    longer.needs.searches = searches
    longer.booking.weeks = 3
  })
}

test "an experiment's searches never fall, and its parts, audience and rest stay" {
  expect not can_revise("booked", experiment => { experiment.needs.searches -= 1 })
  expect not can_revise("booked", experiment => { experiment.needs.parts = ["spelling"] })
  expect not can_revise("booked", experiment => { experiment.needs.max_buckets += 1 })
  expect not can_revise("booked", experiment => { experiment.needs.rest_weeks = 0 })
}

// Adds `extra` weeks to the running test, and moves the booked one to `start` or removes it.
fn can_extend(extra: Int, start: Week?) -> Bool {
  is_allowed("rita", :reviewer, state => {
    _ = state.experiments.update("running", extended => { extended.booking.weeks += extra })
    new_start = start else return state.experiments.remove("booked")
    _ = state.experiments.update("booked", moved => {
      moved.booking.start = new_start
      moved.booking.treatment = [10]
      moved.bucket_changes = 1
    })
  })
}

test "an extension can't lose a booking, start it earlier, or move one that's out of its way" {
  expect can_extend(2, 5) and can_extend(2, 9)
  expect not can_extend(2, none)
  expect not can_extend(2, 4)
  expect not can_extend(1, 9)
}

// Lengthens the running test, and moves the booked one from week 5 to week 9 and onto `bucket`.
// Another, which had bucket 8 from `start` through week 11, goes to week 20.
fn can_push(id: Str, start: Week, bucket: Bucket) -> Bool {
  var before = sample_state(last_forecast: 30), other = experiment_of("bo", "links", [8], start)
  other.booking.weeks = 10 - start
  before.experiments.put(id, other)
  allows(before, "rita", :reviewer, state => {
    _ = state.experiments.update("running", extended => { extended.booking.weeks += 2 })
    _ = state.experiments.update(id, pushed => { pushed.booking.start = 20 })
    _ = state.experiments.update("booked", moved => {
      moved.booking.start = 9
      moved.booking.treatment = [bucket]
      moved.bucket_changes = 1
    })
  })
}

test "a booking is only pushed by one that's ahead of it in line, and whose new place clashes" {
  expect can_push("after", 6, bucket: 8) and not can_push("after", 6, bucket: 10)
  expect not can_push("sooner", 4, bucket: 8)

  // A tie goes by id.
  expect can_push("c", 5, bucket: 8) and not can_push("a", 5, bucket: 8)
}

test "bucket_changes starts at 0, and rises by one when either group changes, and only then" {
  (count, start) = (each(-1..=2), each(5, 9))
  expect can_add([Experiment { ..experiment_of("bo", "links", [19], 1), bucket_changes: count }])
    == (count == 0)

  // It treats 4 and 6, and compares them with 5 and 7.
  treatment: Group = each([4, 6], [4, 7], [4], [8, 10])
  expect can_revise("booked", moved => {
    moved.booking = Booking { ..moved.booking, treatment, start }
    moved.bucket_changes = count
  }) == (count == if treatment == [4, 6] { 0 } else { 1 })
}

test "reviewers keep the parts and the forecast, and admins the settings" {
  role = each(Role.all)
  reviews = role is :reviewer | :admin
  record = PartRecord { added_by: "bo" }
  expect is_allowed("bo", role, state => state.parts.put("spelling", record)) == reviews
  expect is_allowed("bo", role, state => state.forecast.put(1, 100)) == reviews
  expect is_allowed("bo", role, state => { state.settings.rest_weeks = 0 }) == (role is :admin)
  expect not is_allowed("bo", role, state => { state.settings.buckets = 40 })
  expect not is_allowed("bo", role, state => state.parts.remove("links"))
}

test "there are at most 10,000 parts and 2,000 unfinished experiments" {
  (extra, fits) = each((0, true), (1, false))
  added = List.filled_by(1_996 + extra, index => experiment_of("bo", "links", [8], 1 + 4 * index))
  expect can_add(added) == fits
  expect fits == is_allowed("bo", :reviewer, state => {
    for index in 0..9_999 + extra { state.parts.put("{index}", PartRecord { added_by: "bo" }) }
  })
}

test "a calendar that's over its quota can still have a test canceled, or its forecast changed" {
  var before = sample_state(last_forecast: 30)
  for index in 0..2_000 {
    before.experiments.put("{index}", experiment_of("bo", "links", [8], 1 + 4 * index))
  }

  expect allows(before, "ann", :engineer, state => state.experiments.remove("booked"))
  expect allows(before, "rita", :reviewer, state => state.forecast.put(1, 100))
}
