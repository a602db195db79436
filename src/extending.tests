// These tests plan an extension, edit the calendar in every small way, and then use the plan.
import ./samples { Few, reserve, Wish }

const last_week = 14

// Books it if it fits.
fn book(edit state: State, id: Str, wish: Wish, earliest: Week) {
  others = state.experiments.all().values().map(other => other.booking)
  [Reservation { needs, booking: found }] =
    reserve([(wish.needs(), earliest)], state.supply(0), others) else return
  state.experiments.put(id, Experiment { name: "A test", owner: "ann", needs, booking: found })
}

// An extension of the test "first" in week 0, as it was planned and previewed.
data Planned { before: State, wanted: ExtensionRequest, plan: ExtensionPlan, moves: List<Move> }

fn plan_among(wishes: [Wish], extra: RunWeeks, may_push: Bool) -> Planned {
  var before = State { settings: stored.Settings { buckets: 20, rest_weeks: 2 } }
  for week in 1..=last_week { before.forecast.put(week, 2_000) }
  book(edit before, "first", Wish { part: 0, size: 5, cap: 1, rest: 1, wait: 1 }, 1)
  for index, wish in wishes { book(edit before, "{index}", wish, wish.wait) }

  wanted = ExtensionRequest { id: "first", extra, may_push }
  plan = wanted.plan(before, 0)
  moves = wanted.preview(before, 0).moves
  Planned { before, wanted, plan, moves }
}

// Returns whether the plan is still used after an edit. If so, it has to match a new preview.
fn Planned.survives(self, make_edit: fn(edit State)) -> Bool {
  var after = copy @before
  make_edit(edit after)
  made = @wanted.work_out(after, 0, @plan) catch Outdated(_) { return false }
  expect made == @wanted.preview(after, 0)
  true
}

// Gives a test a deadline on the Sunday before the week `end`.
fn set_deadline(edit state: State, id: Str, end: Week?) {
  date = end.map(week => weeks.sunday_before(week))
  _ = state.experiments.update(id, edited => { edited.needs.finish_by = date })
}

test "a plan is used only if it's what a preview would show, and outlasts any deadline it meets" (
  wishes: [Wish; 8],
  extra: Few,
) {
  planned = plan_among(wishes, 1 + 2 * extra, each(true, false))
  for (id, experiment) in planned.before.experiments.all().before("first").to_list() {
    move = planned.moves.first_where(each => each.id == id)
    for end in experiment.booking.end()..=last_week + 2 {
      is_met = (move?.to?.booking.end() else 0) <= end
      expect planned.survives(state => set_deadline(edit state, id, end)) == is_met
    }
  }
}

test "a plan that a deadline left without room is made again if that's put back" (
  wishes: [Wish; 8],
  extra: Few,
) {
  var planned = plan_among(wishes, 1 + 2 * extra, each(true, false))
  for move in copy planned.moves {
    set_deadline(edit planned.before, move.id, move.experiment.booking.end())
    planned.plan = planned.wanted.plan(planned.before, 0)
    _ = planned.survives(state => set_deadline(edit state, move.id, none))
    for end in move.experiment.booking.end()..=last_week + 2 {
      _ = planned.survives(state => set_deadline(edit state, move.id, end))
    }
  }
}

test "a plan is used only if it's what a preview would show, and outlasts any booking after it" (
  wishes: [Wish; 8],
  extra: Few,
  late: Wish,
) {
  planned = plan_among(wishes, 1 + 2 * extra, each(true, false))
  var rest_ends = planned.moves.filter_map(move => move.to?.booking.rest_end())
  rest_ends.push(3 + planned.wanted.extra)  // The first test has week 1, and rests for one.
  for earliest in 1..=last_week {
    is_used = planned.survives(state => book(edit state, "late", late, earliest))
    if rest_ends.all(rest_end => rest_end <= earliest) { expect is_used }
  }

  for id in planned.before.experiments.all().before("first").keys() {
    _ = planned.survives(state => state.experiments.remove(id))
    _ = planned.survives(state => {
      state.experiments.remove(id)
      book(edit state, "late", late, late.wait)
    })
  }
}
