// Whole weeks, which run from Monday to Sunday in UTC. The API names a week by its Monday.
import time { Date }

// Weeks are counted from the one that began on Monday 1969-12-29.
pub type Week = Int

pub type Monday = Date where it.weekday() == 1, "must be a Monday"

// How many weeks after the current one can be forecast, and so booked.
pub const horizon = 156

pub fn containing(date: Date) -> Week { (date.day_number() + 3).floor_div(7) }

pub fn at(now: Moment) -> Week { containing(time.date(now)) }

pub fn monday(week: Week) -> Date { Date.from_day_number(week * 7 - 3) }

pub fn sunday_before(week: Week) -> Date { Date.from_day_number(week * 7 - 4) }

// The day number of a week's Monday.
pub spec fn first_day(week: Week) -> Int { week * 7 - 3 }
