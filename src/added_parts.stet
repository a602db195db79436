// Decides whether a forgotten part can be added to a test.
import error
import json { Json }
import ./booking { Booking, can_both_stand, max_parts_per_test, Part, rest_end_of }
import ./planner { Needs }
import ./state as stored { Experiment, State }
import ./weeks { Week }

// An error's usual fields, and the ids of the tests that are in the way.
pub data PartConflict { error: Text, message: Text, conflicts: List<Text> }
pub PartConflict is Json

pub fn with_part(
  state: State,
  id: Str,
  was: Experiment,
  name: Text,
  this_week: Week,
) -> Experiment {
  claim if state.is_valid() and state.experiments.row(id) == was and Part.of(name) is some(part) {
    succeeds
      == (this_week < rest_end_of(was.booking)
        and state.parts.row(name) is not none
        and (was.needs.parts.has(part)
          or (was.needs.parts.size < 20 and is_kept_from(state, id, was.booking, part))))
  }

  claim if succeeds {
    Part.of(name) is some(part)
      and if was.needs.parts.has(part) {
        result == was
      } else {
        result == Experiment {
          ..was,
          needs: Needs { ..was.needs, parts: was.needs.parts + [part] },
          booking: Booking { ..was.booking, parts: was.needs.parts + [part] },
        }
      }
  }

  claim if state.is_valid()
      and state.experiments.row(id) == was
      and Part.of(name) is some(part)
      and fails PartConflict(refusal) {
    is_by_start(state, refusal.conflicts) and every other_id: Text {
      refusal.conflicts.has(other_id) == blocks(state, other_id, id, was.booking, part)
    }
  }

  if was.booking.phase(this_week) is :finished {
    fail error.conflict("its rest is over", code: "already_finished")
  }

  error.check(state.parts.has(name), "that part isn't registered", code: "unknown_part")
  part = Part.of(name) else panic("only a well-formed name is registered")
  if was.needs.parts.has(part) { return was }
  if was.needs.parts.size >= max_parts_per_test {
    fail error.conflict(
      "a test can have {max_parts_per_test} parts at most",
      code: "too_many_parts",
    )
  }

  // Buckets that it shares evenly with another would break rule 1 if the two became related.
  parts = was.needs.parts + [part]
  booked = Booking { ..was.booking, parts }
  conflicts = clashing_with(state, id, booked)
  if not conflicts.is_empty() {
    message = "it shares buckets with a test of that part"
    fail PartConflict { error: "part_conflict", message, conflicts }
  }

  Experiment { ..was, needs: Needs { ..was.needs, parts }, booking: booked }
}

// The ids of the other experiments that couldn't stand beside `booked`, even if they've finished.
fn clashing_with(state: State, id: Str, booked: Booking) -> List<Text> {
  claim is_by_start(state, result) and every other_id: Text {
    result.has(other_id)
      == (other_id != id
        and state.experiments.row(other_id) is some(other)
        and not can_both_stand(booked, other.booking))
  }

  var clashing = state.holding_from(booked.start)
  clashing.retain((other_id, other) => {
    other_id != id and not booking.are_compatible(booked, other.booking)
  })

  prove every other_id: Text {
    clashing.has(other_id)
      == (other_id != id
        and state.experiments.row(other_id) is some(other)
        and not can_both_stand(booked, other.booking))
  }

  var in_order = clashing.map((other_id, other) => (other.booking.start, other_id))
  in_order.sort()
  prove in_order.all_distinct(other => other.1)
  prove every other in in_order { state.experiments.row(other.1)?.booking.start == other.0 }
  ids = in_order.map(other => other.1)
  prove every other_id, other in clashing { in_order.has((other.booking.start, other_id)) }
  prove every other_id: Text { ids.has(other_id) == clashing.has(other_id) }
  ids
}

// The terms that the claims above are written in.

spec fn is_kept_from(state: State, id: Str, booked: Booking, part: Part) -> Bool {
  every other_id: Text { not blocks(state, other_id, id, booked, part) }
}

// Another experiment alters `part`, and holds one of `booked`'s buckets while that runs or rests.
spec fn blocks(state: State, other_id: Text, id: Str, booked: Booking, part: Part) -> Bool {
  other_id != id
    and state.experiments.row(other_id) is some(other)
    and other.needs.parts.has(part)
    and not booking.share_nothing(booked, other.booking)
}

// They're in the order of their starts, and then of booking, so none is listed twice.
spec fn is_by_start(state: State, ids: [Text]) -> Bool {
  every j, later_id in ids {
    every i in 0..j {
      state.experiments.row(ids[i]) is some(earlier)
        and state.experiments.row(later_id) is some(later)
        and stored.is_ahead(ids[i], earlier.booking, later_id, later.booking)
    }
  }
}
