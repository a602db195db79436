import ./samples { needing, reserve, steady, Wish }

fn book_all(edit calendar: List<Booking>, wishes: [Wish], supply: Supply) {
  wanted = wishes.map(wish => (wish.needs(), 1 + wish.wait))
  calendar += reserve(wanted, supply, calendar).map(reserved => reserved.booking)
}

test "whatever is booked or canceled meanwhile, a revised plan is what a new one would be" (
  before: [Wish; 14],
  since: [Wish; 2],
  wanted: Wish,
) {
  (needs, supply) = (wanted.needs(), steady(each(12, 24)))
  var calendar = List<Booking>()
  book_all(edit calendar, before, supply)
  plan = BookingPlan(needs, 1, supply, calendar)
  for canceled in 0..=calendar.size {
    for count in 0..=since.size {
      var now = copy calendar
      if canceled < now.size { _ = now.remove(canceled) }
      book_all(edit now, since[..count], supply)
      revised = plan.revised(needs, 1, supply, now) catch Outdated(_) {
        expect supply.forecast.size > 12  // It would have finished a shorter search.
        continue
      }

      expect revised == planner.find_booking(needs, 1, supply, now)
    }
  }
}

// It has every bucket.
fn blocking(start: Week, weeks: booking.RunWeeks) -> Booking {
  Booking {
    parts: ["links"],
    treatment: [0, 2, 4, 6, 8, 10, 12, 14, 16, 18],
    start,
    weeks,
    rest_weeks: 0,
  }
}

test "a plan is revised from the week that it had reached, and by twelve weeks at most" {
  (needs, supply, first) = (needing("links", 1_000), steady(80), blocking(1, 50))
  plan = BookingPlan(needs, 1, supply, [first])
  expect plan.found?.start == 51
  expect plan.revised(needs, 1, supply, [first, blocking(51, 11)])?.start == 62
  expect plan.revised(needs, 1, supply, [first, blocking(51, 12)]) fails Outdated {}
}

test "a plan is outdated by another week, forecast or length of rest" {
  (needs, supply) = (needing("links", 1_000), steady(9))
  plan = BookingPlan(needs, 1, supply, [])
  expect plan.revised(needs, 2, supply, []) fails Outdated {}
  expect plan.revised(needs, 1, steady(10), []) fails Outdated {}
  expect plan.revised(Needs { ..needs, rest_weeks: 3 }, 1, supply, []) fails Outdated {}
}
