// The rules that every change to the stored data has to pass. The numbers are those in NOTES.md.
//
// Three of those have no guard. Rule 2 follows from what a Booking is. Rules 9 and 13 would take a
// search to check, so they're left to the claims and tests of extending.stet.
//
// Every guard is checked on every save. How it's written says what's proved as well:
// - `keeps_rule` proves that no route breaks the rule, whatever rows are stored.
// - `guard_rule`, with a `proved require` under `skips_proof`, proves that only of a valid
//   calendar, which `keeps_rule` can't assume. A stop makes no clash, say, only if there was none
//   before. Only a test that breaks a rule on purpose skips the proof, since package.stet lets no
//   route.
// - `guard_rule` alone proves nothing. A quota is meant to refuse some requests, and a proof
//   doesn't know which role a route's caller has been checked for.
part of state

const max_registered_parts = 10_000
const max_unfinished = 2_000

pub State is saved_state.Stored {
  keeps_members = true

  // This runs after every change, whichever route made it. If a rule is broken, nothing is saved.
  fn rules(before: State, after: State, edit tx: Tx) {
    // A new table won't compile until it's listed here.
    State { settings: _, parts: _, forecast: _, experiments: _ } = after

    guard_overlaps(before, after, edit tx)        // Rules 1 and 3
    guard_needs(before, after, edit tx)           // Rule 4
    guard_the_past(before, after, edit tx)        // Rule 5
    guard_extensions(before, after, edit tx)      // Rule 6
    guard_permissions(before, after, edit tx)     // Rule 7
    guard_searches(before, after, edit tx)        // Rule 8
    guard_deadlines(before, after, edit tx)       // Rule 10
    guard_added_parts(before, after, edit tx)     // Rule 11
    guard_bucket_changes(before, after, edit tx)  // Rule 12
    guard_setup(before, after, edit tx)
    guard_quotas(before, after, edit tx)

    // No route needs the guards above to keep the calendar valid.
    if not tx.skips_proof {
      proved require if before.is_valid() { after.is_valid() }
    }
  }
}

// Rules 1 and 3. The planner only proposes a booking, and this decides whether it's saved.
fn guard_overlaps(before: State, after: State, edit tx: Tx) {
  has_no_clash = after.experiments.all_changes(before.experiments, (id, _, now) => {
    saved = now else return true
    after.suits_the_others(id, saved.booking)
  })

  tx.guard_rule("related experiments stay apart, and others overlap evenly", has_no_clash)
  if not tx.skips_proof {
    proved require if before.is_valid() { has_no_clash }
  }
}

// This finds the others by itself, so that it doesn't share a slip with the planner.
fn State.suits_the_others(self, id: Str, booked: Booking) -> Bool {
  claim result == every other_id: Text {
    if other_id != id and @experiments.row(other_id) is some(other) {
      can_both_stand(booked, other.booking)
    }
  }

  for row in @experiments.all_by(it => it.rest_end).after(booked.start) {
    invariant every other_id: Text {
      if other_id != id
          and @experiments.row(other_id) is some(other)
          and not _rest.rows_left().has(other_id) {
        can_both_stand(booked, other.booking)
      }
    }

    suits = row.read(other => booking.are_compatible(booked, other.booking))
    if not suits and row.key() != id { return false }
  }

  true
}

// Rule 4. `is_valid` has the limits on a booking's size and length, and `guard_the_past` sees that
// its weeks are still to come.
fn guard_needs(before: State, after: State, edit tx: Tx) {
  buckets_exist = after.experiments.all_changes(before.experiments, (_, _, now) => {
    saved = now else return true
    saved.booking.treatment.all(bucket => bucket < after.settings.buckets)
  })

  tx.guard_rule("a booking's buckets exist", buckets_exist)
  if not tx.skips_proof {
    proved require if before.is_valid() { buckets_exist }
  }

  this_week = weeks.at(tx.now)
  has_searches = after.experiments.all_changes(before.experiments, (_, was, now) => {
    saved = now else return true
    booked = saved.booking

    // A new forecast may have left it short, and that mustn't stop it from being extended.
    if was is some(edited) and (booked == edited.booking or is_lengthened(edited.booking, booked)) {
      return true
    }

    // A stop is allowed however short it leaves the test.
    if was is some(edited) and is_stop(edited, saved, this_week) { return true }

    // A test that's short can still be given a part.
    if was is some(edited) and is_new_part(edited, saved, this_week) { return true }

    booked.treatment.size * after.traffic_during(booked)
      >= saved.needs.searches * after.settings.buckets
  })

  kept_searches = tx.keeps_rule("a new or moved booking is forecast its searches", has_searches)
  proved require kept_searches

  has_same_limits = after.experiments.all_changes(before.experiments, (_, was, now) => {
    (some(edited), some(saved)) = (was, now) else return true
    saved.needs.max_buckets == edited.needs.max_buckets
      and saved.needs.rest_weeks == edited.needs.rest_weeks
  })

  kept_limits = tx.keeps_rule("a test keeps its limit on buckets, and its rest", has_same_limits)
  proved require kept_limits
}

// Rule 5.
fn guard_the_past(before: State, after: State, edit tx: Tx) {
  this_week = weeks.at(tx.now)
  keeps_past = after.experiments.all_changes(before.experiments, (_, was, now) => {
    keeps_the_past(was, now, this_week)
  })

  tx.guard_rule("what has started can only be lengthened, stopped or given a part", keeps_past)

  marks_stops = after.experiments.all_changes(before.experiments, (_, was, now) => {
    saved = now else return true
    edited = was else return not saved.is_stopped
    saved.is_stopped == edited.is_stopped or is_stop(edited, saved, this_week)
  })

  tx.guard_rule("only a stop marks a test as stopped, and the mark stays", marks_stops)
  if not tx.skips_proof {
    proved require if before.is_valid() { keeps_past and marks_stops }
  }
}

fn keeps_the_past(was: Experiment?, now: Experiment?, this_week: Week) -> Bool {
  if was is some(started) and started.booking.start <= this_week {
    kept = now else return false
    if kept.booking == started.booking or is_stop(started, kept, this_week) { return true }
    if is_new_part(started, kept, this_week) { return true }
    return started.booking.end() > this_week
      and not started.is_stopped
      and is_lengthened(started.booking, kept.booking)
  }

  if now is some(upcoming) { upcoming.booking.start > this_week } else { true }
}

// Rule 6, for any change that lengthens a booking.
fn guard_extensions(before: State, after: State, edit tx: Tx) {
  is_fair = after.experiments.all_changes(before.experiments, (id, was, now) => {
    (some(original), some(extended)) = (was, now) else return true
    if not is_lengthened(original.booking, extended.booking) { return true }

    after.experiments.all_changes(before.experiments, (other_id, from, to) => {
      if other_id == id { return true }
      old_place = from?.booking else return true
      new_place = to?.booking else return false
      new_place.start >= old_place.start
        and (not booking.are_compatible(extended.booking, old_place)
          or is_pushed(before, after, other_id, old_place))
    })
  })

  kept_fair =
    tx.keeps_rule("an extension only moves what's in its way or pushed, and never earlier", is_fair)
  proved require kept_fair
}

// Whether one that was ahead of it in line now has a place that clashes with `old_place`.
fn is_pushed(before: State, after: State, id: Str, old_place: Booking) -> Bool {
  claim result == has_pusher(before, after, id, old_place)

  for row in after.experiments.all_by(it => it.rest_end).after(old_place.start) {
    invariant every other_id: Text {
      if after.experiments.row(other_id) is some(other) and not _rest.rows_left().has(other_id) {
        rest_end_of(other.booking) <= old_place.start
          or not pushes(before, after, other_id, id, old_place)
      }
    }

    if row.read(other => booking.are_compatible(other.booking, old_place)) { continue }
    other_id = row.key()
    was = before.experiments.get(other_id) else continue
    has_moved = row.read(other => other.booking != was.booking)
    if has_moved and (was.booking.start, other_id[..]) < (old_place.start, id) { return true }
  }

  false
}

// Rule 7.
fn guard_permissions(before: State, after: State, edit tx: Tx) {
  this_week = weeks.at(tx.now)
  is_permitted = after.experiments.all_changes(before.experiments, (_, was, now) => {
    match (was, now) {
      (none, _) => access.is_at_least(tx.role, :engineer) and now?.owner == tx.user_id
      (some(canceled), none) => access.may_manage(tx.user_id, tx.role, canceled.owner)
      (some(edited), some(saved))
        if is_stop(edited, saved, this_week)
          or is_new_deadline(edited, saved, this_week)
          or is_new_part(edited, saved, this_week) =>
            access.may_manage(tx.user_id, tx.role, edited.owner)
      (some(edited), some(saved)) =>
        access.is_at_least(tx.role, :reviewer) and saved.owner == edited.owner
    }
  })

  tx.guard_rule(
    "owners book, cancel, stop, set deadlines and add parts, and only a reviewer does more",
    is_permitted,
  )
}

// Rule 8.
fn guard_searches(before: State, after: State, edit tx: Tx) {
  is_proportionate = after.experiments.all_changes(before.experiments, (_, was, now) => {
    (some(edited), some(saved)) = (was, now) else return true
    if saved.needs.searches < edited.needs.searches { return false }

    // One search is allowed for rounding up.
    saved.needs.searches == edited.needs.searches
      or (is_lengthened(edited.booking, saved.booking)
        and (saved.needs.searches - 1) * edited.booking.weeks
          < edited.needs.searches * saved.booking.weeks)
  })

  kept_proportion = tx.keeps_rule(
    "searches never fall, and only rise in proportion to an extension",
    is_proportionate,
  )
  proved require kept_proportion
}

// Rule 10.
fn guard_deadlines(before: State, after: State, edit tx: Tx) {
  is_in_time = after.experiments.all_changes(before.experiments, (_, _, now) => {
    saved = now else return true
    saved.needs.allows_end(saved.booking.end())
  })

  tx.guard_rule("a booking ends by its deadline", is_in_time)
  if not tx.skips_proof {
    proved require if before.is_valid() { is_in_time }
  }
}

// Rule 11.
fn guard_added_parts(before: State, after: State, edit tx: Tx) {
  this_week = weeks.at(tx.now)
  only_adds = after.experiments.all_changes(before.experiments, (id, was, now) => {
    (some(edited), some(saved)) = (was, now) else return true
    if saved.needs.parts == edited.needs.parts { return true }
    is_new_part(edited, saved, this_week)
      and after.experiments.all_changes(before.experiments, (other_id, _, _) => other_id == id)
  })

  kept_parts = tx.keeps_rule("a test only gains parts, and that changes nothing else", only_adds)
  proved require kept_parts
}

// Rule 12. The comparison group follows from the treatment group, so the two change together.
fn guard_bucket_changes(before: State, after: State, edit tx: Tx) {
  is_counted = after.experiments.all_changes(before.experiments, (_, was, now) => {
    saved = now else return true
    edited = was else return saved.bucket_changes == 0
    if saved.booking.treatment == edited.booking.treatment {
      saved.bucket_changes == edited.bucket_changes
    } else {
      saved.bucket_changes == edited.bucket_changes + 1
    }
  })

  kept_count = tx.keeps_rule("a test counts each change of its buckets, and no more", is_counted)
  proved require kept_count
}

// Who may change the parts, the forecast and the settings, and what has to stay as it is.
fn guard_setup(before: State, after: State, edit tx: Tx) {
  is_reviewer = access.is_at_least(tx.role, :reviewer)
  tx.guard_rule(
    "only a reviewer registers a part",
    after.parts.all_changes(before.parts, (_, _, _) => is_reviewer),
  )

  tx.guard_rule(
    "only a reviewer changes the forecast",
    after.forecast.all_changes(before.forecast, (_, _, _) => is_reviewer),
  )

  tx.guard_rule(
    "only an admin changes the settings",
    after.settings == before.settings or access.is_at_least(tx.role, :admin),
  )

  has_every_part = after.parts.all_old_rows(before.parts, _ => false)
  kept_parts = tx.keeps_rule("a part stays registered", has_every_part)
  proved require kept_parts

  is_fixed = after.settings.buckets == before.settings.buckets or before.experiments.size() == 0
  kept_buckets = tx.keeps_rule("the buckets are fixed once there are experiments", is_fixed)
  proved require kept_buckets
}

// No route checks these, so their messages are what the client is told.
fn guard_quotas(before: State, after: State, edit tx: Tx) {
  tx.guard_rule(
    "the parts are within their quota",
    after.parts.size() <= max_registered_parts,
    message: "There are too many parts.",
  )

  // Counting takes a walk over the unfinished experiments, and a change that saves none can't add
  // to them. It also has to work on a calendar that's over its quota, as one can be if the clock is
  // set back.
  saves_none = after.experiments.all_changes(before.experiments, (_, _, now) => now is none)
  if saves_none { return }
  unfinished = after.experiments.all_by(it => it.rest_end).after(weeks.at(tx.now)).count()
  tx.guard_rule(
    "the experiments are within their quota",
    unfinished <= max_unfinished,
    message: "There are too many unfinished experiments.",
  )
}

// The kinds of change that the guards tell apart.

// It was running, and this week is now its last. It keeps all else, including its length of rest.
fn is_stop(was: Experiment, now: Experiment, this_week: Week) -> Bool {
  shorter = Booking { ..was.booking, weeks: now.booking.weeks }
  was.booking.start <= this_week < was.booking.end()
    and shorter.end() == this_week + 1
    and now == Experiment { ..was, booking: shorter, is_stopped: true }
}

// It hasn't ended, and only its deadline changes.
fn is_new_deadline(was: Experiment, now: Experiment, this_week: Week) -> Bool {
  this_week < was.booking.end()
    and now == Experiment { ..was, needs: Needs { ..was.needs, finish_by: now.needs.finish_by } }
}

// Its rest isn't over, and it only gains a part, which goes last.
fn is_new_part(was: Experiment, now: Experiment, this_week: Week) -> Bool {
  added = now.needs.parts.last() else return false
  parts = was.needs.parts + [added]
  this_week < was.booking.rest_end()
    and now == Experiment {
      ..was,
      needs: Needs { ..was.needs, parts },
      booking: Booking { ..was.booking, parts },
    }
}

pub fn is_lengthened(was: Booking, now: Booking) -> Bool {
  now.weeks > was.weeks and now == Booking { ..was, weeks: now.weeks }
}
