// The stored data. rules.stet has the rules that every change to it has to pass.
part rules, proofs/state

import json { Json }
import server/saved_state { Tx }
import server/store
import ./access
import ./booking { Booking, BucketCount, can_both_stand, end_of, rest_end_of, RestWeeks, Searches }
import ./planner { Needs, Supply }
import ./weeks { Week }

pub data PartRecord { added_by: Text }

pub data Settings { buckets: BucketCount, rest_weeks: RestWeeks }
pub Settings is Json

pub type Name = Text
  where not it.is_blank() and it.size <= 200, "must be 1 to 200 bytes, and not blank"

// Its parts and its length of rest are in both `needs` and `booking`. Whether two bookings clash
// depends on those, and is judged from the bookings alone. A booking that slips is made again from
// `needs` alone. So an edit has to change both, and `is_valid` says that they agree.
pub data Experiment {
  name: Name,
  owner: Text,
  needs: Needs,
  booking: Booking,
  is_stopped: Bool = false,
  slipped_weeks: Int = 0,    // how far its moves have put off its end, which may be negative
  slipped_by: Text? = none,  // the test whose extension last moved its dates, which may be canceled
  bucket_changes: Int = 0,   // how many of its moves have changed its groups
}

pub data ExperimentIndexes { rest_end: store.Index<Week> }

pub ExperimentIndexes is store.Indexes<Text, Experiment> {
  fn add_keys(edit self, _id: Text, experiment: Experiment) {
    @rest_end.add(experiment.booking.rest_end())
  }
}

pub type State {
  pub settings: Settings = Settings { buckets: 1_000, rest_weeks: 2 },
  pub parts: store.Table<Text, PartRecord> = store.Table(),
  pub experiments: store.Table<Text, Experiment, store.InMemory, ExperimentIndexes> = store.Table(),

  // The searches that are expected in each week, from all of the buckets together.
  pub forecast: store.Table<Week, Searches> = store.Table(),
}

pub State is store.Tables

pub const database = saved_state.Database<State>.new()

// The experiments that run or rest in `week` or later, by id.
pub fn State.holding_from(self, week: Week) -> Map<Text, Experiment> {
  claim every id: Text {
    row = @experiments.row(id)
    result.get(id)
      == if row is some(held) and rest_end_of(held.booking) > week { row } else { none }
  }

  Map.of_pairs(@experiments.all_by(it => it.rest_end).after(week).to_list())
}

// The traffic that can still be booked.
pub fn State.supply(self, this_week: Week) -> Supply {
  claim @offers(result, this_week)

  Supply {
    buckets: @settings.buckets,
    forecast: Map.of_pairs(@forecast.all().after(this_week).to_list()),
  }
}

// The searches that each of a booking's groups is forecast to see.
pub fn State.expected_searches(self, booked: Booking) -> Int {
  claim result
    == booked.treatment.size * @total_traffic(booked.start, end_of(booked)) / @settings.buckets

  booked.treatment.size * @traffic_during(booked) / @settings.buckets
}

// How many of the searches that it needs each group is forecast to miss.
pub fn State.shortfall(self, experiment: Experiment) -> Int {
  max(experiment.needs.searches - @expected_searches(experiment.booking), 0)
}

fn State.traffic_during(self, booked: Booking) -> Int {
  claim result == @total_traffic(booked.start, end_of(booked))

  var traffic = 0
  for week in reverse booked.start..booked.end() { traffic += @forecast.get(week) else 0 }

  traffic
}

// The terms that the claims about stored data are written in.

// Rules 1, 3 and 10 for the whole calendar, and what lasts of rule 4.
pub spec fn State.is_valid(self) -> Bool {
  every id: Text {
    if @experiments.row(id) is some(one) {
      @keeps_limits(one.booking, one.needs, one.is_stopped) and every other_id: Text {
        if other_id != id and @experiments.row(other_id) is some(other) {
          can_both_stand(one.booking, other.booking)
        }
      }
    }
  }
}

// The line is the order of starts, and then of ids, which are in the order of booking.
pub spec fn is_ahead(id: Str, booked: Booking, other_id: Str, other: Booking) -> Bool {
  booked.start < other.start or (booked.start == other.start and id < other_id)
}

pub spec fn has_pusher(before: State, after: State, id: Str, old_place: Booking) -> Bool {
  any pusher: Text { pushes(before, after, pusher, id, old_place) }
}

spec fn pushes(before: State, after: State, pusher: Text, id: Str, old_place: Booking) -> Bool {
  before.experiments.row(pusher) is some(was)
    and after.experiments.row(pusher) is some(now)
    and is_ahead(pusher, was.booking, id, old_place)
    and now.booking != was.booking
    and not can_both_stand(now.booking, old_place)
}

// Rule 4, by the stored forecast and settings.
pub spec fn State.meets(self, booked: Booking, needs: Needs) -> Bool {
  traffic = @total_traffic(booked.start, end_of(booked))
  booked.treatment.size * traffic >= needs.searches * @settings.buckets
    and @keeps_limits(booked, needs, is_stopped: false)
}

// Rule 10, and the part of rule 4 that no later forecast can undo.
pub spec fn State.keeps_limits(self, booked: Booking, needs: Needs, is_stopped: Bool) -> Bool {
  booked.treatment.size <= needs.max_buckets
    and (is_stopped or needs.min_weeks <= booked.weeks)
    and booked.weeks <= needs.max_weeks
    and weeks.ends_by(end_of(booked), needs.finish_by)
    and booked.parts == needs.parts
    and booked.rest_weeks == needs.rest_weeks
    and (every bucket in booked.treatment { bucket < @settings.buckets })
    and every week in booked.start..end_of(booked) { @forecast_for(week) is not none }
}

pub spec fn State.total_traffic(self, start: Int, end: Int) -> Int {
  if start >= end { return 0 }
  (@forecast_for(start) else 0) + @total_traffic(start + 1, end)
}

pub spec fn State.forecast_for(self, week: Int) -> Searches? {
  if Int.min_value() <= week <= Int.max_value() { @forecast.row(week) } else { none }
}

pub spec fn State.offers(self, supply: Supply, this_week: Week) -> Bool {
  supply.buckets == @settings.buckets and every week: Week {
    supply.forecast.get(week) == if week > this_week { @forecast.row(week) } else { none }
  }
}
