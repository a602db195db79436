import tasks
import ./booking { Bucket, Group }
import ./samples { needing, steady, supply_of }

// The start, the weeks and the size of each group.
fn shape(found: Booking?) -> (Int, Int, Int)? {
  booked = try found
  (booked.start, Int(booked.weeks), Int(booked.treatment.size))
}

test "it takes just enough buckets, and more weeks only when it has to" {
  expect shape(find_booking(needing("links", 300), 1, steady(9), [])) == (1, 1, 3)
  expect shape(find_booking(needing("links", 301), 1, steady(9), [])) == (1, 1, 4)
  expect shape(find_booking(needing("links", 1_001), 1, steady(9), [])) == (1, 2, 6)
}

test "limits trade the audience against the length" {
  needs = needing("links", 900)
  expect shape(find_booking(Needs { ..needs, max_buckets: 2 }, 1, steady(9), [])) == (1, 5, 2)
  expect shape(find_booking(Needs { ..needs, min_weeks: 3 }, 1, steady(9), [])) == (1, 3, 3)
  expect find_booking(Needs { ..needs, max_buckets: 2, max_weeks: 4 }, 1, steady(9), []) is none
}

test "it follows the forecast, and never books a week without one" {
  expect shape(find_booking(needing("links", 500), 1, supply_of([0, 0, 10_000]), [])) == (3, 1, 1)
  expect find_booking(needing("links", 1), 1, steady(0), []) is none
  expect find_booking(needing("links", 1), 400_000, steady(9), []) is none

  var with_gap = steady(4)
  _ = with_gap.forecast.swap_remove(2)
  expect shape(find_booking(needing("links", 2_000), 1, with_gap, [])) == (3, 2, 10)
}

test "the same part waits out the rest, and another part overlaps at once" {
  first = find_booking(needing("links", 1_000), 1, steady(9), []) else panic("it fits")
  expect shape(find_booking(needing("links", 100), 1, steady(9), [first])) == (4, 1, 1)
  expect shape(find_booking(needing("spelling", 1_000), 1, steady(9), [first])) == (1, 1, 10)
}

test "a booking goes ahead of another only if its own rest fits too" {
  (later_start, expected) = each((4, 1), (3, 6))
  later = find_booking(needing("links", 1_000), later_start, steady(9), []) else panic("it fits")
  expect shape(find_booking(needing("links", 100), 1, steady(9), [later])) == (expected, 1, 1)
}

// Tries every end, size and length in order of preference. It shares nothing with the planner.
fn slow_search(
  needs: Needs,
  earliest: Week,
  traffic: [Searches],
  others: [Booking],
) -> (Int, Int, Int)? {
  for end in 2..=traffic.size + 1 {
    for size in 1..=needs.max_buckets {
      for length in needs.min_weeks..=needs.max_weeks {
        start = end - length
        if start < earliest { continue }
        if size * traffic[start - 1..end - 1].sum() / 20 < needs.searches { continue }

        trial = Booking {
          parts: needs.parts,
          treatment: [0],
          start,
          weeks: length,
          rest_weeks: needs.rest_weeks,
        }

        if can_make_group(size, trial, others) { return (start, length, size) }
      }
    }
  }

  none
}

// Whether a group of this size can be made from pieces of one or two buckets, each of which would
// suit `others` by itself. It finds them by trying each one in `trial`.
fn can_make_group(size: Int, trial: Booking, others: [Booking]) -> Bool {
  var singles = 0, couples = 0, unmatched = List<Bucket>()
  for bucket in 0..20 by 2 {
    if fits([bucket], trial, others) {
      singles += 1
      continue
    }

    partner = unmatched.find_where(earlier => {
      fits([earlier, bucket], trial, others) or fits([earlier, bucket + 1], trial, others)
    })

    if partner is some(index) {
      _ = unmatched.remove(index)
      couples += 1
    } else {
      unmatched.push(bucket)
    }
  }

  any taken in 0..=couples { 0 <= size - 2 * taken <= singles }
}

fn fits(take treatment: Group, trial: Booking, others: [Booking]) -> Bool {
  tried = Booking { ..trial, treatment }
  others.all(other => booking.are_compatible(tried, other))
}

type Few = Int where 0 <= it <= 3
type Several = Int where 1 <= it <= 12

data Wish {
  parts: (Few, Few),
  hundreds: Several,
  cap: Several,
  weeks: (Few, Few),
  rest: Few,
  wait: Few,
}

fn Wish.needs(self) -> Needs {
  Needs {
    parts: ["part-{@parts.0}", "part-{@parts.1}"],
    searches: @hundreds * 100,
    min_weeks: 1 + @weeks.0,
    max_weeks: 1 + @weeks.0 + @weeks.1,
    max_buckets: 13 - @cap,
    rest_weeks: @rest,
  }
}

test "each booking is the best that a slow search finds, and suits every other" (
  wishes: [Wish; 12],
  levels: [Few; 10],
) {
  traffic: List<Searches> = levels.map(level => (3 - level) * 900)
  var calendar = List<Booking>()
  for wish in wishes {
    needs = wish.needs()
    found = find_booking(needs, 1 + wish.wait, supply_of(traffic), calendar)
    expect shape(found) == slow_search(needs, 1 + wish.wait, traffic, calendar)
    new = found else continue
    expect calendar.all(other => booking.are_compatible(new, other))
    calendar.push(new)
  }
}

test "a booking spares those that it may displace, if a slow search can without ending later" (
  wishes: [Wish; 10],
  levels: [Few; 10],
  fixed: Few,
) {
  traffic: List<Searches> = levels.map(level => (3 - level) * 900)
  var calendar = List<Booking>()
  for wish in wishes {
    (needs, earliest, others) = (wish.needs(), 1 + wish.wait, calendar.first_items(fixed))
    found = find_sparing(needs, earliest, supply_of(traffic), others, calendar)
    soonest = slow_search(needs, earliest, traffic, others)
    sparing = slow_search(needs, earliest, traffic, calendar)
    can_spare = sparing.map(each => each.0 + each.1) == soonest.map(each => each.0 + each.1)
    expect shape(found) == if can_spare { sparing } else { soonest }

    new = found else continue
    expect others.all(other => booking.are_compatible(new, other))
    if can_spare {
      expect calendar.all(other => booking.are_compatible(new, other))
    }

    calendar.retain(other => booking.are_compatible(new, other))
    calendar.push(new)
  }
}

test "a booking takes more buckets to spare another, but no more time" {
  held = Booking {
    parts: ["links"],
    treatment: [0, 2, 4, 6, 8, 10, 12, 14, 16, 18],
    start: 1,
    weeks: 1,
    rest_weeks: 2,
  }

  expect shape(find_sparing(needing("spelling", 100), 1, steady(9), [], [held])) == (1, 1, 2)
  expect shape(find_sparing(needing("links", 100), 1, steady(9), [], [held])) == (1, 1, 1)
}

fn long_parts(team: Int, count: Size) -> List<Part> {
  List.filled_by(count, index => "team-{team}-part-{index}".pad_start(64, '-'))
}

// A test counts CPU time in steps, so the limit means the same on every machine.
fn find_quickly(take parts: List<Part>, others: [Booking]) -> Booking? {
  // It needs every bucket, so each of the 52 weeks has to be tried against `others`.
  needs = Needs { ..needing("links", 1_000), parts, max_weeks: 1, max_buckets: 500 }
  supply = Supply { ..steady(52), buckets: 1_000 }
  limits = tasks.Limits { cpu: :total(3ms) }
  tasks.isolated(limits: limits, () => find_booking(needs, 1, supply, others))
}

fn all_year(take parts: List<Part>, pair: Int) -> Booking {
  Booking { parts, treatment: [2 * pair], start: 1, weeks: 52, rest_weeks: 2 }
}

test "a proposal with twenty parts is quickly tried against others with twenty" {
  others = List.filled_by(100, pair => all_year(long_parts(1, 20), pair))
  expect find_quickly(long_parts(0, 20), others) is none
}

type PartCount = Int where 0 <= it < 20
data Neighbor { team: Few, fewer_parts: PartCount, wait: Few, rest: Few }

// The limit leaves a few times what single parts need, and a team's parts all overlap.
test "however many parts experiments name, a booking is the same as for one each, and as quick" (
  fewer_parts: PartCount,
  neighbors: [Neighbor; 100],
) {
  var many = List<Booking>(), single = List<Booking>()
  for pair, neighbor in neighbors {
    booked = Booking {
      ..all_year(long_parts(3 - neighbor.team, 20 - neighbor.fewer_parts), pair),
      start: 1 + neighbor.wait,
      weeks: 45,
      rest_weeks: neighbor.rest,
    }

    single.push(Booking { ..booked, parts: [booked.parts[0]] })
    many.push(booked)
  }

  expect shape(find_quickly(long_parts(0, 20 - fewer_parts), many))
    == shape(find_quickly(long_parts(0, 1), single))
}
