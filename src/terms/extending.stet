// The terms that the claims about an extension are written in.
part of extending

spec fn can_lengthen(state: State, was: Experiment, extra: RunWeeks, this_week: Week) -> Bool {
  end = end_of(was.booking)
  end > this_week
    and not was.is_stopped
    and was.booking.weeks + extra <= weeks.horizon
    and weeks.ends_by(end + extra, was.needs.finish_by)
    and every week in end..end + extra { state.forecast_for(week) is not none }
}

// It wasn't stopped, and runs for `extra` more weeks. It needs no less than it did, and no more for
// each week, apart from rounding up. Nothing else about it changes.
spec fn is_longer(state: State, was: Experiment, now: Experiment, extra: RunWeeks) -> Bool {
  (needs, length) = (now.needs, now.booking.weeks)
  not was.is_stopped
    and length == was.booking.weeks + extra
    and now == Experiment { ..was, needs, booking: Booking { ..was.booking, weeks: length } }
    and needs == Needs {
      ..was.needs,
      searches: needs.searches,
      min_weeks: length,
      max_weeks: max(was.needs.max_weeks, length),
    }
    and weeks.ends_by(end_of(now.booking), needs.finish_by)
    and needs.searches >= was.needs.searches
    and (needs.searches - 1) * was.booking.weeks < was.needs.searches * length
    and every week in end_of(was.booking)..end_of(now.booking) {
      state.forecast_for(week) is not none
    }
}

// Only its booking has changed, and that's recorded as a slip for the test `by`.
spec fn is_moved(was: Experiment, now: Experiment, by: Str) -> Bool {
  delay = end_of(now.booking) - end_of(was.booking)
  now == Experiment {
    ..was,
    booking: now.booking,
    slipped_weeks: now.slipped_weeks,
    slipped_by: now.slipped_by,
    bucket_changes: now.bucket_changes,
  }
    and now.slipped_weeks == was.slipped_weeks + delay
    and now.bucket_changes
      == was.bucket_changes + if now.booking.treatment == was.booking.treatment { 0 } else { 1 }
    and if delay == 0 and now.booking.start == was.booking.start {
      now.slipped_by == was.slipped_by
    } else {
      now.slipped_by is some(last) and last == by
    }
}

// Rule 6, for one of the other experiments. Only one that hasn't started can slip.
spec fn stays_or_slips(
  before: State,
  after: State,
  id: Text,
  extended_id: Str,
  extended: Booking,
  may_push: Bool,
  this_week: Week,
) -> Bool {
  if after.experiments.row(id) == before.experiments.row(id) { return true }
  was = before.experiments.row(id) else return false
  now = after.experiments.row(id) else return false
  is_moved(was, now, extended_id)
    and not stored.is_lengthened(was.booking, now.booking)
    and (not can_both_stand(extended, was.booking)
      or (may_push and stored.has_pusher(before, after, id, was.booking)))
    and can_both_stand(extended, now.booking)
    and now.booking.start >= was.booking.start
    and after.meets(now.booking, now.needs)
    and if before.is_valid() { was.booking.start > this_week }
}

// Each move is of a booking that's in the way or is pushed. Its new place is out of the way, is no
// earlier and gives it what it needs.
spec fn Extension.moves_fairly(self, state: State, may_push: Bool, this_week: Week) -> Bool {
  @moves.all_distinct(move => move.id) and every move in @moves {
    from = move.experiment.booking
    move.id != @id
      and state.experiments.row(move.id) == move.experiment
      and move.to?.booking != from
      and (not can_both_stand(@extended.booking, from)
        or (may_push and any other in @moves { other.pushes(move) }))
      and if move.to is some(to) {
        is_moved(move.experiment, to, @id)
          and not stored.is_lengthened(from, to.booking)
          and can_both_stand(@extended.booking, to.booking)
          and to.booking.start >= from.start
          and to.booking.start > this_week
          and state.meets(to.booking, move.experiment.needs)
      }
  }
}

spec fn Extension.moves_none_started(self, this_week: Week) -> Bool {
  every move in @moves { move.experiment.booking.start > this_week }
}

spec fn Move.pushes(self, other: Move) -> Bool {
  stored.is_ahead(@id, @experiment.booking, other.id, other.experiment.booking)
    and @to is some(to)
    and not can_both_stand(to.booking, other.experiment.booking)
}

// What the experiment `id` would be afterward.
spec fn Extension.row(self, state: State, id: Text) -> Experiment? {
  if id == @id { return @extended }
  move = @moves.first_where(each => each.id == id) else return state.experiments.row(id)
  move.to
}

spec fn Extension.leaves_no_clash(self, state: State) -> Bool {
  every id: Text {
    every other_id: Text {
      if id != other_id and @row(state, id) is some(one) and @row(state, other_id) is some(other) {
        can_both_stand(one.booking, other.booking)
      }
    }
  }
}

spec fn Extension.keeps_limits(self, state: State) -> Bool {
  every id: Text {
    if @row(state, id) is some(one) { state.keeps_limits(one.booking, one.needs, one.is_stopped) }
  }
}

// Rule 9.
spec fn Extension.keeps_line(self, state: State, this_week: Week) -> Bool {
  every move in @moves { @ends_soonest(state, move, this_week) }
}

// It ends as soon as it could on any buckets that the longer test and those ahead of it leave
// unshared, whoever is behind it.
spec fn Extension.ends_soonest(self, state: State, move: Move, this_week: Week) -> Bool {
  every rival: Booking {
    if rival.start >= move.experiment.booking.start
        and rival.start > this_week
        and state.meets(rival, move.experiment.needs)
        and @leaves_unshared_ahead(state, move, rival) {
      move.to is some(to) and end_of(to.booking) <= end_of(rival)
    }
  }
}

spec fn Extension.leaves_unshared_ahead(self, state: State, move: Move, rival: Booking) -> Bool {
  booking.share_nothing(rival, @extended.booking) and every id: Text {
    if state.experiments.row(id) is some(was)
        and stored.is_ahead(id, was.booking, move.id, move.experiment.booking)
        and @row(state, id) is some(now) {
      booking.share_nothing(rival, now.booking)
    }
  }
}

// Each that moves gets a place at least as good as any that the rest leave unshared.
spec fn Extension.misses_no_room(self, state: State, this_week: Week) -> Bool {
  every move in @moves {
    every rival: Booking {
      if rival.start >= move.experiment.booking.start
          and rival.start > this_week
          and state.meets(rival, move.experiment.needs)
          and @leaves_unshared(state, move.id, rival) {
        move.to is some(to) and planner.is_as_good(to.booking, rival)
      }
    }
  }
}

spec fn Extension.leaves_unshared(self, state: State, id: Text, rival: Booking) -> Bool {
  every other_id: Text {
    if other_id != id and @row(state, other_id) is some(other) {
      booking.share_nothing(rival, other.booking)
    }
  }
}
