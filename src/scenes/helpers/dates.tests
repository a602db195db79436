// Each scene begins on Monday 2027-03-01, and counts weeks from that one, which is week 0.
import time
import /src/weeks

pub fn monday(week: Int) -> Text { day_of(week, 0) }

pub fn saturday(week: Int) -> Text { day_of(week, 5) }

pub fn sunday(week: Int) -> Text { day_of(week, 6) }

pub fn this_week() -> Int { weeks.at(Clock.now()) - week_zero() }

fn week_zero() -> Int { weeks.containing(time.Date { year: 2027, month: 3, day: 1 }) }

fn day_of(week: Int, days_after_monday: Int) -> Text {
  date = weeks.monday(week_zero() + week).plus_days(days_after_monday) else panic("it's a date")
  "{date}"
}
