import ./booking { Part }
import ./planner { SampleSize }
import ./samples { Few, needing, reserve, steady, Wish }

// Adds a week to the first experiment, and returns when each of the others starts.
fn starts_after_extension(
  wanted: [(Part, SampleSize)],
  supply: Supply,
  may_push: Bool,
) -> List<Int?> {
  reserved = reserve(wanted.map(((part, searches)) => (needing(part, searches), 1)), supply)
  first = reserved[0].booking
  outcomes = make_way(Booking { ..first, weeks: first.weeks + 1 }, reserved[1..], supply, may_push)
  outcomes.map(outcome => outcome?.start)
}

test "the next booking of a part slips, and an unrelated one stays" {
  wanted: List<(Part, SampleSize)> = [("links", 1_000), ("links", 1_000), ("spelling", 1_000)]
  may_push = each(true, false)
  expect starts_after_extension(wanted, steady(9), may_push) == [some(5), some(1)]
  expect starts_after_extension(wanted, steady(4), may_push) == [none, some(1)]
}

test "a booking that slips pushes one that isn't in the way, or else goes behind it" {
  wanted: List<(Part, SampleSize)> = [("links", 1_000), ("links", 1_000), ("links", 1_000)]
  expect starts_after_extension(wanted, steady(12), may_push: true) == [some(5), some(8)]
  expect starts_after_extension(wanted, steady(12), may_push: false) == [some(10), some(7)]
}

test "after any extension, every two bookings suit each other" (wishes: [Wish; 14], extra: Few) {
  (supply, may_push) = (steady(16), each(true, false))

  // None of them waits, so the calendar is as crowded as it can be.
  reserved = reserve(wishes.map(wish => (wish.needs(), 1)), supply)
  for chosen in 0..reserved.size {
    var others = copy reserved
    original = others.remove(chosen).booking
    extended = Booking { ..original, weeks: original.weeks + 1 + extra }

    var calendar: List<Booking> = [extended]
    for outcome in make_way(extended, others, supply, may_push) {
      booked = outcome else continue
      expect calendar.all(other => are_compatible(booked, other))
      calendar.push(booked)
    }
  }
}
