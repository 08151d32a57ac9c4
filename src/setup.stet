// The terms of pay, which supervisors set.
import time
import ./calendar { Calendar, Period }
import ./pay { Settings }
import ./rejection { Rejection }
import ./staff { Supervisor }
import ./state { State }
import ./values { Name, Rate }

pub fn set_calendar(edit state: State, _by: Supervisor, calendar: Calendar) {
  is_in_use = state.tallies.size() > 0
    or state.attendance.size() > 0
    or state.deductions.size() > 0
    or state.open_period > 1
  if is_in_use and state.calendar != calendar { fail Rejection.in_use }
  state.calendar = calendar
}

pub fn set_settings(edit state: State, _by: Supervisor, from: Period, settings: Settings) {
  if from < state.open_period { fail Rejection.closed }
  state.settings.put(from, settings)
}

pub fn set_rate(
  edit state: State,
  _by: Supervisor,
  style: Name,
  operation: Name,
  from: time.Date,
  rate: Rate,
) {
  state.rates.put((style, operation, from), rate)
}
