type Offset = Int where 0 <= it <= 73_000

fn date(text: Str) -> time.Date { time.Date.read(text) else panic("that's a date") }

test "fortnights that begin on a Wednesday" {
  calendar = Calendar { start: date("2027-12-22"), weeks: 2 }
  expect calendar.period_of(date("2027-12-21")) is none
  expect calendar.period_of(date("2028-01-04")) == 1
  expect calendar.period_of(date("2028-01-05")) == 2
  expect calendar.first_day(5) == date("2028-02-16") and calendar.last_day(5) == date("2028-02-29")
  expect calendar.week_of(date("2028-01-04")) == date("2027-12-29")
}

test "a date and its whole week are inside its period" (weeks: Weeks, offset: Offset) {
  calendar = Calendar { start: date("2000-01-01"), weeks }
  day = calendar.day(offset)
  period = calendar.period_of(day) else panic("it's after the start")
  week = calendar.week_of(day)
  expect week.weekday() == calendar.start.weekday() and 0 <= time.days_between(week, day) < 7
  expect calendar.first_day(period) <= week
  expect time.days_between(week, calendar.last_day(period)) >= 6
}
