// Whole weeks, which run from Monday to Sunday in UTC. The API names a week by its Monday.
import time { Date }

// Weeks are counted from the one that began on Monday 1969-12-29.
pub type Week = Int

pub type Monday = Date where it.weekday() == 1, "must be a Monday"

// How many weeks after the current one can be forecast, and so booked.
pub const horizon = 156

pub fn containing(date: Date) -> Week { (date.day_number() + 3).floor_div(7) }

pub fn at(now: Moment) -> Week { containing(time.date(now)) }

pub fn monday(week: Week) -> Date { Date.from_day_number(week * 7 - 3) }

pub fn sunday_before(week: Week) -> Date { Date.from_day_number(week * 7 - 4) }

// The first week that isn't over by the end of `date`.
pub fn first_unfinished(date: Date) -> Week {
  claim every end: Week { (end <= result) == ends_by(end, date) }

  (date.day_number() + 4).floor_div(7)
}

// Whether the Sunday before the week `end` is no later than the deadline, if there is one.
pub spec fn ends_by(end: Int, deadline: Date?) -> Bool {
  if deadline is some(date) { first_day(end) - 1 <= date.day_number() }
}

// The day number of a week's Monday.
pub spec fn first_day(week: Week) -> Int { week * 7 - 3 }
