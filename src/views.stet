// How an experiment is shown to clients.
import json { Json }
import time { Date }
import ./booking { Booking, Bucket, Part, Phase }
import ./state { Experiment, State }
import ./weeks { Week }

// The dates apply to both groups, and include the days that they name.
pub data BookingView {
  starts_on: Date,
  ends_on: Date,
  rests_through: Date,
  weeks: Int,
  expected_searches: Int,  // for each group, by the forecast as it is now
  treatment: List<Bucket>,
  comparison: List<Bucket>,
}

pub BookingView is Json

pub fn of_booking(state: State, booked: Booking) -> BookingView {
  BookingView {
    starts_on: weeks.monday(booked.start),
    ends_on: weeks.sunday_before(booked.end()),
    rests_through: weeks.sunday_before(booked.rest_end()),
    weeks: booked.weeks,
    expected_searches: state.expected_searches(booked),
    treatment: booked.treatment,
    comparison: booked.comparison(),
  }
}

pub data ExperimentView {
  id: Text,
  name: Text,
  owner: Text,
  parts: List<Part>,
  searches: Int,
  shortfall: Int,
  phase: Phase,
  stopped: Bool,
  finish_by: Date?,
  slipped_weeks: Int,
  slipped_by: Text?,
  bucket_changes: Int,
  booking: BookingView,
}

pub ExperimentView is Json { writes_null = true }

pub fn of_experiment(state: State, id: Str, experiment: Experiment, week: Week) -> ExperimentView {
  ExperimentView {
    id,
    name: experiment.name,
    owner: experiment.owner,
    parts: experiment.needs.parts,
    searches: experiment.needs.searches,
    shortfall: state.shortfall(experiment),
    phase: experiment.booking.phase(week),
    stopped: experiment.is_stopped,
    finish_by: experiment.needs.finish_by,
    slipped_weeks: experiment.slipped_weeks,
    slipped_by: experiment.slipped_by,
    bucket_changes: experiment.bucket_changes,
    booking: of_booking(state, experiment.booking),
  }
}
