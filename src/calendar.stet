// The factory's pay periods. Each is a whole number of weeks, so that no week's overtime or minimum
// is split between two slips.
import time

// Periods count from 1. Dates stop at 2199, so even weekly ones don't reach this limit.
pub type Period = Int where 1 <= it <= 20_000
pub type Weeks = Int where 1 <= it <= 6

// Every week begins on the same weekday as `start`, which is the first day of period 1.
pub data Calendar { start: time.Date, weeks: Weeks }

// Returns none for a date before the calendar starts.
pub fn Calendar.period_of(self, date: time.Date) -> Period? {
  Period.of(time.days_between(@start, date).floor_div(7 * @weeks) + 1)
}

pub fn Calendar.first_day(self, period: Period) -> time.Date { @day((period - 1) * 7 * @weeks) }

pub fn Calendar.last_day(self, period: Period) -> time.Date { @day(period * 7 * @weeks - 1) }

// Returns the first day of the date's week.
pub fn Calendar.week_of(self, date: time.Date) -> time.Date {
  @day(time.days_between(@start, date).floor_div(7) * 7)
}

fn Calendar.day(self, days_after_start: Int) -> time.Date {
  @start.plus_days(days_after_start) else panic("the last period ends long before the year 9999")
}

// The date in the time zone that's furthest ahead, since the factory may be anywhere.
pub fn latest_today(now: Moment) -> time.Date { time.date(now + 14h) }
