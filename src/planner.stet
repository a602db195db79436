// Chooses an experiment's weeks and buckets, trading the size of its audience against its length.
import time { Date }
import ./booking {
  Booking, BucketCount, can_both_stand, end_of, rest_end_of, Part, RestWeeks, RunWeeks, Searches,
}
import ./room as rooms { Room }
import ./weeks { Week }

pub type SampleSize = Int where 1 <= it <= booking.max_weekly_searches * weeks.horizon
pub type GroupSize = Int where 1 <= it <= booking.max_bucket_count / 2

// What any booking for an experiment has to give it. `searches` and `max_buckets` are for each of
// its two groups.
pub data Needs {
  parts: List<Part>,
  searches: SampleSize,
  min_weeks: RunWeeks,
  max_weeks: RunWeeks,
  max_buckets: GroupSize,
  rest_weeks: RestWeeks,
  finish_by: Date? = none,  // Its rest may go on after this.
}

// Whether a booking that ends at `end` meets the deadline.
pub fn Needs.allows_end(self, end: Week) -> Bool {
  claim result == weeks.ends_by(end, @finish_by)

  deadline = @finish_by else return true
  end <= weeks.first_unfinished(deadline)
}

// A week's searches are spread evenly over the buckets. A week with no forecast can't be booked.
pub data Supply { buckets: BucketCount, forecast: Map<Week, Searches> }

// Returns the booking that ends soonest, starts no sooner than `earliest` and suits `others`.
pub fn find_booking(needs: Needs, earliest: Week, supply: Supply, others: [Booking]) -> Booking? {
  claim is_best_booking(result, needs, earliest, supply, others)

  last_week = try supply.forecast.keys().max()
  soonest_between(earliest, last_week, needs, earliest, supply, others)
}

// Tries each of these weeks in turn as a booking's final one.
pub fn soonest_between(
  first_week: Week,
  last_week: Week,
  needs: Needs,
  earliest: Week,
  supply: Supply,
  others: [Booking],
) -> Booking? {
  proved require has_no_room_before(first_week, needs, earliest, supply, others)
  claim if result is none {
    has_no_room_before(last_week + 1, needs, earliest, supply, others)
  } else {
    is_best_booking(result, needs, earliest, supply, others)
  }

  latest_first = by_latest_rest_end(others)
  related = find_related(needs.parts, others)
  for final_week in first_week..=last_week {
    // So the first booking that's found is the soonest.
    invariant has_no_room_before(final_week, needs, earliest, supply, others)

    if not needs.allows_end(final_week + 1) { return none }
    found =
      smallest_ending_at(final_week + 1, needs, earliest, supply, others, latest_first, related)
    if found is not none { return found }
  }

  none
}

// Returns a booking that ends as soon as `find_booking`'s does. If it can, it also suits
// `everyone`, which is `others` along with those that it may displace.
pub fn find_sparing(
  needs: Needs,
  earliest: Week,
  supply: Supply,
  others: [Booking],
  everyone: [Booking],
) -> Booking? {
  proved require every other in others { everyone.has(other) }
  claim if result is some(found) { is_valid_booking(found, needs, earliest, supply, others) }
  claim every rival: Booking {
    if is_unshared_booking(rival, needs, earliest, supply, others) {
      result is some(found) and is_preferred(found, rival, everyone)
    }
  }

  // So those that it may displace have no say in when it ends.
  claim if find_booking(needs, earliest, supply, others) returns alone {
    if alone is some(first) {
      result is some(found) and end_of(found) == end_of(first)
    } else {
      result is none
    }
  }

  soonest = try find_booking(needs, earliest, supply, others)
  latest_first = by_latest_rest_end(everyone)
  related = find_related(needs.parts, everyone)
  smallest_ending_at(soonest.end(), needs, earliest, supply, everyone, latest_first, related)
    else soonest
}

fn by_latest_rest_end(others: [Booking]) -> List<Int> {
  claim is_latest_first(result, others)

  rest_ends = others.map(other => other.rest_end())
  var order = List.filled_by(others.size, index => index)
  order.sort_by_int(index => -rest_ends[index])

  order
}

// Whether each of `others` alters one of `parts`. It's too slow to work out again for every week.
fn find_related(parts: [Part], others: [Booking]) -> List<Bool> {
  claim marks_related(result, parts, others)

  ours = Set.of(parts)
  others.map(other => other.parts.any(part => ours.has(part)))
}

// Of the bookings that end at `end`, returns the one with the fewest buckets, and then weeks.
//
// Each week that the start moves back only adds to the bookings that are overlapped, so one Room
// serves every length. `latest_first` has the indexes of `others` in the order that they're met.
fn smallest_ending_at(
  end: Week,
  needs: Needs,
  earliest: Week,
  supply: Supply,
  others: [Booking],
  latest_first: [Int],
  related: [Bool],
) -> Booking? {
  proved require is_latest_first(latest_first, others), marks_related(related, needs.parts, others)
  proved require weeks.ends_by(end, needs.finish_by)
  claim if result is some(found) { is_valid_booking(found, needs, earliest, supply, others) }
  claim if result is some(found) { end_of(found) == end }
  claim every rival: Booking {
    if is_unshared_booking(rival, needs, earliest, supply, others) and end_of(rival) == end {
      result is some(found) and found.treatment.size <= rival.treatment.size
    }
  }

  var room = Room(supply.buckets, needs.parts), met = 0, traffic = 0
  var best: Booking? = none
  for start in reverse max(earliest, end - needs.max_weeks)..end {
    invariant traffic == total_traffic(supply, start, end) and is_forecast(supply, start, end)
    invariant room.parts == needs.parts and room.bucket_count() == supply.buckets
    invariant if best is some(found) {
      is_valid_booking(found, needs, earliest, supply, others) and end_of(found) == end
    }

    invariant every rival: Booking {
      if is_unshared_booking(rival, needs, earliest, supply, others) and end_of(rival) == end {
        if rival.start < start {
          room.has_free(rival.treatment)
        } else {
          best is some(found) and found.treatment.size <= rival.treatment.size
        }
      }
    }

    traffic += supply.forecast.get(start) else break
    if end - start < needs.min_weeks or traffic == 0 { continue }
    needed = buckets_needed(needs.searches, traffic, supply.buckets)
    largest = if best is some(found) { found.treatment.size - 1 } else { needs.max_buckets }
    if needed > largest { continue }

    while met < latest_first.size {
      invariant has_met(room, others, latest_first, met, end + needs.rest_weeks)
      invariant every rival: Booking {
        if is_unshared_booking(rival, needs, earliest, supply, others)
            and end_of(rival) == end
            and rival.start <= start {
          room.has_free(rival.treatment)
        }
      }

      other = others[latest_first[met]]
      if other.rest_end() <= start { break }
      prove every rival: Booking {
        if booking.share_no_bucket(rival, other) { rooms.keeps_off(rival.treatment, other) }
      }

      if other.start < end + needs.rest_weeks { room.add(other, related[latest_first[met]]) }
      if room.capacity() == 0 { return best }
      met += 1
    }

    size = room.size_for(needed) else continue
    if size > largest { continue }
    smaller = Booking {
      parts: needs.parts,
      treatment: room.pick(size),
      start,
      weeks: end - start,
      rest_weeks: needs.rest_weeks,
    }

    prove every other in others { can_both_stand(smaller, other) } by {
      if booking.share_a_week(smaller, other) {
        prove room.allows_for(other)
        rooms.suited_can_stand(smaller, other)
      }
    }

    best = smaller
  }

  best
}

// The fewest buckets that see `searches`, if all of the buckets together see `traffic`.
fn buckets_needed(searches: SampleSize, traffic: Int, buckets: BucketCount) -> Int {
  require traffic > 0
  claim result * traffic >= searches * buckets > (result - 1) * traffic

  (searches * buckets).ceil_div(traffic)
}

// The terms that the claims above are written in.

pub spec fn is_valid_booking(
  found: Booking,
  needs: Needs,
  earliest: Week,
  supply: Supply,
  others: [Booking],
) -> Bool {
  found.start >= earliest
    and meets(found, needs, supply)
    and every other in others { can_both_stand(found, other) }
}

// It's valid, and as good as any on unshared buckets. It's none only if there are no such.
pub spec fn is_best_booking(
  outcome: Booking?,
  needs: Needs,
  earliest: Week,
  supply: Supply,
  others: [Booking],
) -> Bool {
  (if outcome is some(found) { is_valid_booking(found, needs, earliest, supply, others) })
    and every rival: Booking {
      if is_unshared_booking(rival, needs, earliest, supply, others) {
        outcome is some(found) and is_as_good(found, rival)
      }
    }
}

// No booking on unshared buckets has its final week before `week`.
pub spec fn has_no_room_before(
  week: Int,
  needs: Needs,
  earliest: Week,
  supply: Supply,
  others: [Booking],
) -> Bool {
  every rival: Booking {
    if is_unshared_booking(rival, needs, earliest, supply, others) { end_of(rival) > week }
  }
}

// A booking that would do, and that uses no bucket while another experiment holds it.
pub spec fn is_unshared_booking(
  rival: Booking,
  needs: Needs,
  earliest: Week,
  supply: Supply,
  others: [Booking],
) -> Bool {
  rival.start >= earliest
    and meets(rival, needs, supply)
    and every other in others { booking.share_nothing(rival, other) }
}

// It ends sooner, or at the same time with no more buckets.
pub spec fn is_as_good(found: Booking, rival: Booking) -> Bool {
  end_of(found) < end_of(rival)
    or (end_of(found) == end_of(rival) and found.treatment.size <= rival.treatment.size)
}

// An earlier end wins, then sparing everyone, and then fewer buckets.
pub spec fn is_preferred(found: Booking, rival: Booking, everyone: [Booking]) -> Bool {
  if end_of(found) != end_of(rival) { return end_of(found) < end_of(rival) }
  spares = every other in everyone { can_both_stand(found, other) }
  rival_spares = every other in everyone { booking.share_nothing(rival, other) }
  is_as_small = found.treatment.size <= rival.treatment.size
  if rival_spares { spares and is_as_small } else { spares or is_as_small }
}

pub spec fn meets(found: Booking, needs: Needs, supply: Supply) -> Bool {
  traffic = total_traffic(supply, found.start, end_of(found))
  found.treatment.size * traffic >= needs.searches * supply.buckets
    and is_forecast(supply, found.start, end_of(found))
    and found.treatment.size <= needs.max_buckets
    and needs.min_weeks <= found.weeks <= needs.max_weeks
    and weeks.ends_by(end_of(found), needs.finish_by)
    and found.parts == needs.parts
    and found.rest_weeks == needs.rest_weeks
    and every bucket in found.treatment { bucket < supply.buckets }
}

spec fn is_forecast(supply: Supply, start: Int, end: Int) -> Bool {
  every week in start..end { supply.forecast.has(week) }
}

spec fn is_latest_first(order: [Int], others: [Booking]) -> Bool {
  (every index in order { 0 <= index < others.size })
    and (every index in 0..others.size { order.has(index) })
    and every j in 0..order.size {
      every i in 0..j {
        rest_end_of(others[order[i]]) >= rest_end_of(others[order[j]])
      }
    }
}

spec fn marks_related(marks: [Bool], parts: [Part], others: [Booking]) -> Bool {
  marks.size == others.size
    and every index, other in others { marks[index] == booking.are_related(other.parts, parts) }
}

// Whether the room allows for each of the first `met` in `order` that starts before `until`.
spec fn has_met(room: Room, others: [Booking], order: [Int], met: Int, until: Int) -> Bool {
  0 <= met <= order.size and every i in 0..met {
    if others.get(order[i]) is some(other) and other.start < until { room.allows_for(other) }
  }
}

pub spec fn total_traffic(supply: Supply, start: Int, end: Int) -> Int {
  if start >= end { return 0 }
  (supply.forecast.get(start) else 0) + total_traffic(supply, start + 1, end)
}
