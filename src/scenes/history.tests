// Plays a drawn history on the real server, and has judge.tests check the calendar at each step.
import json { Json }
import random
import time { Date }
import server/scenarios { TestClient, day, kill, start, wait }
import ./helpers/calendars { with_quiet_calendar }
import ./helpers/replies { expect_refusal }
import ./helpers/team
import ./judge { Forecast, Served, Slot, Terms, weeks_after }

with scenarios

const part_choices: List<List<Text>> = [["links"], ["spelling"], ["links", "spelling"]]

data Listing is Json { experiments: List<Served> }

data Move {
  id: Text,
  because_of: Text,
  from: Slot,
  to: Slot?,
  start_delay_weeks: Int?,
  end_delay_weeks: Int?,
}

data Preview is Json {
  is_possible: Bool,
  booking: Slot,
  moves: List<Move>,
  delayed: Int,
  worst_delay_weeks: Int,
}

type History {
  rng: random.Rng,
  root: TestClient,
  today: Date,
  rest_weeks: Int = 1,
  forecast: Forecast = Map(),
  terms: Map<Text, Terms> = Map(),  // by experiment

  // What the server has to show next. Each step changes just what it's allowed to.
  calendar: List<Served> = [],
}

// Starts from the quiet calendar. A seed gives a busier history than a generated list would.
fn play(seed: u64, steps: Int) {
  today = time.date(Clock.now())
  var history = History { rng: random.new(seed), root: team.log_in("root"), today }
  for week in 1..=12 { history.forecast[weeks_after(today, week)] = 100 }

  // No proposal names this part, so a test only has it if it's added.
  expect history.root.post("/parts", `{"name":"images"}`).status() == 201

  for _ in 0..steps {
    match history.rng.below(27) {
      0..=7 => history.book()
      8..=12 => history.extend()
      13 => history.cancel()
      14 | 15 => history.revise_forecast(history.rng.below(15))
      16 => history.change_rest()
      17 | 18 => history.pass_week()
      19 | 20 => history.stop()
      21 | 22 => history.set_deadline()
      23..=25 => history.add_part()
      else => {
        kill()
        start([])
      }
    }

    history.check_calendar()
  }
}

fn History.list(self, path: Str) -> List<Served> {
  json.decode<Listing>(@root.get(path).body).experiments
}

// The same buckets and dates. The expected searches follow the forecast, and are checked apart.
fn is_same_place(a: Slot, b: Slot) -> Bool {
  a == Slot { ..b, expected_searches: a.expected_searches }
}

fn History.check_calendar(edit self) {
  served = @list("/experiments?limit=200")
  expect served.map(each => each.id) == @calendar.map(each => each.id)
  for index, experiment in served {
    expect is_same_place(experiment.booking, @calendar[index].booking)
    expect experiment.slipped_weeks == @calendar[index].slipped_weeks
    expect experiment.slipped_by == @calendar[index].slipped_by
    expect experiment.bucket_changes == @calendar[index].bucket_changes
    judge.expect_sound(experiment, @terms[experiment.id], @forecast, @today)
    expect not served[..index].any(other => judge.clash(experiment, other))
    expect not served[..index].any(other => judge.clash(other, experiment))
  }

  holding = served.filter(each => each.phase is "running" | "resting")
  expect @list("/calendar/{@today}").sorted_by(each => each.id) == holding
  @calendar = served
}

// Rule 4, and that no unshared buckets would have let it end sooner.
fn History.expect_well_placed(self, slot: Slot?, terms: Terms, earliest: Date, others: [Served]) {
  soonest = judge.soonest_unshared_end(terms, earliest, @forecast, others)
  if slot is some(placed) {
    expect placed.starts_on >= earliest and placed.starts_on > @today
    expect placed.expected_searches >= terms.searches
    expect placed.ends_on <= (soonest else placed.ends_on)
  } else {
    expect soonest is none
  }
}

// Any day of the week, from a little before today.
fn History.draw_deadline(edit self) -> Date? {
  if @rng.below(3) == 0 { @today.plus_days(@rng.below(80) - 3) } else { none }
}

fn History.book(edit self) {
  min_weeks = 1 + @rng.below(2)
  terms = Terms {
    parts: part_choices[@rng.below(3)],
    searches: 1 + @rng.below(700),
    not_before: weeks_after(@today, @rng.below(5) - 1),
    finish_by: @draw_deadline(),
    min_weeks,
    max_weeks: min_weeks + @rng.below(4),
    max_buckets: 1 + @rng.below(5),
    rest_weeks: @rest_weeks,
  }

  proposal = json.object()
    .put("name", "A test")
    .put("parts", terms.parts)
    .put("searches", terms.searches)
    .put("not_before", "{terms.not_before}")
    .put("finish_by", terms.finish_by)
    .put("min_weeks", terms.min_weeks)
    .put("max_weeks", terms.max_weeks)
    .put("max_buckets", terms.max_buckets)
    .finish()
  quote = @root.post("/quotes", proposal)
  reply = @root.post("/experiments", proposal)
  earliest = if terms.not_before > @today { terms.not_before } else { weeks_after(@today, 1) }
  if reply.status() != 201 {
    expect_refusal(quote, 409, "no_room")
    expect_refusal(reply, 409, "no_room")
    return @expect_well_placed(none, terms, earliest, @calendar)
  }

  expect quote.body == reply.json_at("booking")
  booked = json.decode<Served>(reply.body)
  expect booked.bucket_changes == 0
  @expect_well_placed(booked.booking, terms, earliest, @calendar)
  @terms[booked.id] = terms
  @calendar.push(booked)
}

fn History.extend(edit self) {
  if @calendar.is_empty() { return }
  (index, extra) = (@rng.below(@calendar.size), 1 + @rng.below(3))
  var extended = copy @calendar[index]
  was = copy extended.booking
  path = "/experiments/{extended.id}/extension"
  may_push = @rng.below(3) > 0
  seen = @root.get("{path}?weeks={extra}&push={may_push}")
  made = @root.post(path, json.object().put("weeks", extra).put("push", may_push).finish())

  if was.ends_on < @today { return expect_refusal(made, 409, "already_ended") }
  if extended.stopped { return expect_refusal(made, 409, "already_stopped") }
  per_bucket = judge.searches_in(@forecast, was.starts_on, was.weeks + extra)
    else return expect_refusal(made, 409, "no_forecast")

  extended.booking = Slot {
    ..was,
    ends_on: weeks_after(was.ends_on, extra),
    rests_through: weeks_after(was.rests_through, extra),
    weeks: was.weeks + extra,
    expected_searches: per_bucket * was.treatment.size,
  }

  if not @terms[extended.id].is_in_time(extended.booking.ends_on) {
    expect_refusal(seen, 409, "past_deadline")
    return expect_refusal(made, 409, "past_deadline")
  }

  preview = json.decode<Preview>(seen.body)
  expect preview.booking == extended.booking
  after = @calendar_after(extended, preview.moves, may_push)
  late = preview.moves.filter(move => move.to is some(to) and to.ends_on > move.from.ends_on)
  expect preview.delayed == late.size
  expect preview.worst_delay_weeks == (late.filter_map(move => move.end_delay_weeks).max() else 0)
  expect preview.is_possible == (after.size == @calendar.size)
  if not preview.is_possible { return expect_refusal(made, 409, "no_room") }

  expect made.status() == 200 and made.body == seen.body
  @calendar = after.sorted_by(each => each.id)
  edit terms = @terms[extended.id]
  in_proportion = (terms.searches * extended.booking.weeks + was.weeks - 1) / was.weeks
  if extended.booking.expected_searches > terms.searches {
    terms.searches = min(in_proportion, extended.booking.expected_searches)
  }

  terms.min_weeks = extended.booking.weeks
  terms.max_weeks = max(terms.max_weeks, extended.booking.weeks)
}

// Checks a preview's moves by rules 5, 6 and 9, and returns the experiments that would have a
// place.
fn History.calendar_after(self, extended: Served, moves: [Move], may_push: Bool) -> List<Served> {
  line =
    @calendar.filter(other => other.id != extended.id).sorted_by(other => other.booking.starts_on)
  var settled: List<Served> = [extended], new_places: List<Served> = [extended], move_count = 0
  for turn, other in line {
    cause = new_places.first_where(place => judge.clash(place, other)) else {
      settled.push(other)
      continue
    }

    move = moves[move_count]
    move_count += 1
    expect move.id == other.id and other.phase == "booked" and move.from == other.booking
    expect move.because_of == cause.id
    expect move.start_delay_weeks.map(delay => weeks_after(move.from.starts_on, delay))
      == move.to?.starts_on
    expect move.end_delay_weeks.map(delay => weeks_after(move.from.ends_on, delay))
      == move.to?.ends_on

    (terms, earliest) = (@terms[move.id], move.from.starts_on)
    could_stay = line[turn + 1..].filter(behind => not judge.clashes_with_any(behind, new_places))
    everyone = settled + could_stay
    @expect_well_placed(move.to, terms, earliest, if may_push { settled } else { everyone })

    moved = slipped(other, move.to else continue, extended.id)
    can_spare =
      judge.soonest_unshared_end(terms, earliest, @forecast, everyone) == moved.booking.ends_on
    if can_spare or not may_push { expect not judge.clashes_with_any(moved, could_stay) }
    settled.push(moved)
    new_places.push(moved)
  }

  expect move_count == moves.size
  settled
}

fn slipped(take served: Served, to: Slot, by: Str) -> Served {
  from = replace(edit served.booking, to)
  served.slipped_weeks += (to.ends_on.day_number() - from.ends_on.day_number()) / 7
  if (to.starts_on, to.ends_on) != (from.starts_on, from.ends_on) { served.slipped_by = by }
  if (Set.of(to.treatment), Set.of(to.comparison))
      != (Set.of(from.treatment), Set.of(from.comparison)) {
    served.bucket_changes += 1
  }

  served
}

fn History.cancel(edit self) {
  if @calendar.is_empty() { return }
  index = @rng.below(@calendar.size)
  reply = @root.delete("/experiments/{@calendar[index].id}")
  if @calendar[index].phase != "booked" { return expect_refusal(reply, 409, "already_started") }

  expect reply.status() == 204
  _ = @calendar.remove(index)
}

fn History.stop(edit self) {
  // Few tests are running at a time, so those are favored.
  is_any = @rng.below(3) == 0
  ids = @calendar.filter(each => is_any or each.phase == "running").map(each => each.id)
  id = @rng.choice(ids) else return
  reply = @root.post("/experiments/{id}/stop", "")

  edit slot = (@calendar.first_where(each => each.id == id) else panic("it's listed")).booking
  if @today < slot.starts_on { return expect_refusal(reply, 409, "not_started") }
  if slot.ends_on < @today { return expect_refusal(reply, 409, "already_ended") }

  expect reply.status() == 200
  @terms[id].is_stopped = true
  while slot.ends_on >= weeks_after(@today, 1) {
    slot.weeks -= 1
    slot.ends_on = weeks_after(slot.ends_on, -1)
    slot.rests_through = weeks_after(slot.rests_through, -1)
  }
}

// Most deadlines are near the test's end, where they matter.
fn History.set_deadline(edit self) {
  chosen = @rng.choice(@calendar) else return
  ends_on = chosen.booking.ends_on
  date = if @rng.below(4) == 0 { none } else { ends_on.plus_days(@rng.below(24) - 3) }
  reply = @root.put("/experiments/{chosen.id}/deadline", "\{\"finish_by\":{json.encode(date)}}")
  if ends_on < @today { return expect_refusal(reply, 409, "already_ended") }
  if (date else ends_on) < ends_on { return expect_refusal(reply, 409, "past_deadline") }

  expect reply.status() == 200
  @terms[chosen.id].finish_by = date
}

// The calendar is left as it was, so the next check finds any change of dates or buckets.
fn History.add_part(edit self) {
  var chosen = copy (@rng.choice(@calendar) else return)
  part = ["links", "spelling", "images"][@rng.below(3)]
  reply = @root.post("/experiments/{chosen.id}/parts", json.object().put("name", part).finish())
  if chosen.booking.rests_through < @today { return expect_refusal(reply, 409, "already_finished") }

  if not chosen.parts.has(part) { chosen.parts.push(part) }
  blockers = @calendar.filter(other => other.id != chosen.id and judge.clash(other, chosen))
  if not blockers.is_empty() {
    // The calendar is in the order of booking, which the sort keeps for ties.
    in_order = blockers.sorted_by(other => other.booking.starts_on).map(other => other.id)
    expect reply.json_at("conflicts") == json.encode(in_order)
    return expect_refusal(reply, 409, "part_conflict")
  }

  expect reply.status() == 200 and json.decode<Served>(reply.body) == chosen
  @terms[chosen.id].parts = chosen.parts
}

// A week far enough ahead leaves a gap in the forecast.
fn History.revise_forecast(edit self, weeks_ahead: Int) {
  (monday, per_bucket) = (weeks_after(@today, weeks_ahead), 50 * @rng.below(5))
  week = json.object().put("week", "{monday}").put("searches", per_bucket * judge.bucket_count)
  reply = @root.patch("/forecast", "\{\"weeks\":[{week.finish()}]}")
  expect reply.status() == 200
  @forecast[monday] = per_bucket

  short = @list("/experiments?limit=200").filter(each => {
    each.phase is "booked" | "running" and each.shortfall > 0 and not each.stopped
  })

  expect reply.json_at("short") == json.encode(short.map(each => each.id))
}

fn History.change_rest(edit self) {
  @rest_weeks = @rng.below(4)
  settings = json.object().put("buckets", judge.bucket_count).put("rest_weeks", @rest_weeks)
  expect @root.put("/settings", settings.finish()).status() == 200
}

fn History.pass_week(edit self) {
  wait(day * 7)
  @today = weeks_after(@today, 1)
  @root = team.log_in("root")  // A session doesn't last for the whole history.
  @revise_forecast(12)
}

test "whatever is booked, extended, stopped, canceled and revised as weeks pass, the spec holds" (
  seed: u64,
) {
  set_time_limit(120s)
  with_quiet_calendar(() => play(seed, steps: 50))
}
