// The factory's pay periods. Each is a whole number of weeks, so that no week's overtime or minimum
// is split between two slips.
import time

// Periods count from 1. Dates stop at 2199, so even weekly ones don't reach this limit.
pub type Period = Int where 1 <= it <= 20_000
pub type Weeks = Int where 1 <= it <= 6

// Every week begins on the same weekday as `start`, which is the first day of period 1.
pub data Calendar { start: time.Date, weeks: Weeks }

// Returns none for a date before the calendar starts.
pub fn Calendar.period_of(self, date: time.Date) -> Period? {
  claim every period: Period { (result == period) == @is_in(period, date) }

  Period.of(time.days_between(@start, date).floor_div(7 * @weeks) + 1)
}

pub fn Calendar.first_day(self, period: Period) -> time.Date {
  claim @days_to(result) == (period - 1) * 7 * @weeks

  @day((period - 1) * 7 * @weeks)
}

pub fn Calendar.last_day(self, period: Period) -> time.Date {
  claim @days_to(result) == period * 7 * @weeks - 1

  @day(period * 7 * @weeks - 1)
}

// Returns the first day of the date's week.
pub fn Calendar.week_of(self, date: time.Date) -> time.Date {
  claim @days_to(result).floor_mod(7) == 0 and 0 <= @days_to(date) - @days_to(result) < 7

  // No week is split between two periods.
  claim every period: Period { @is_in(period, result) == @is_in(period, date) }

  @day(time.days_between(@start, date).floor_div(7) * 7)
}

fn Calendar.day(self, days_after_start: Int) -> time.Date {
  claim @days_to(result) == days_after_start

  @start.plus_days(days_after_start) else panic("the last period ends long before the year 9999")
}

pub spec fn Calendar.is_in(self, period: Int, date: time.Date) -> Bool {
  (period - 1) * 7 * @weeks <= @days_to(date) < period * 7 * @weeks
}

pub spec fn Calendar.days_to(self, date: time.Date) -> Int {
  time.epoch_day(date) - time.epoch_day(@start)
}

// The date in the time zone that's furthest ahead, since the factory may be anywhere.
pub fn latest_today(now: Moment) -> time.Date { time.date(now + 14h) }
