// The quotas that keep a load, and the closing of a period, small enough for one change to the
// store. Each ticket, correction and deduction takes one place on its slip, and one in its period.
import ./calendar { Period }
import ./rejection { Rejection }
import ./state { State }
import ./values { Name }

pub const max_rows_per_load = 50_000
pub const max_workers = 50_000
const max_places_per_slip = 10_000
const max_places_per_period = 1_000_000

// That's a week for every worker. A period's own days are limited by its length.
pub const max_late_days_per_period = 7 * max_workers

pub fn take_place(edit state: State, period: Period, worker: Name) {
  in_period = state.places_per_period.get(period) else 0
  on_slip = state.places_per_slip.get((period, worker)) else 0
  if in_period >= max_places_per_period or on_slip >= max_places_per_slip { fail Rejection.quota }
  state.places_per_period.put(period, in_period + 1)
  state.places_per_slip.put((period, worker), on_slip + 1)
}

pub fn free_place(edit state: State, period: Period, worker: Name) {
  in_period = state.places_per_period.get(period) else panic("the place was taken")
  on_slip = state.places_per_slip.get((period, worker)) else panic("the place was taken")
  state.places_per_period.put(period, in_period - 1)
  state.places_per_slip.put((period, worker), on_slip - 1)
}

// A late day goes on the open period's slip, since its own period has closed.
pub fn count_late_day(edit state: State) {
  in_period = state.late_days_per_period.get(state.open_period) else 0
  if in_period >= max_late_days_per_period { fail Rejection.quota }
  state.late_days_per_period.put(state.open_period, in_period + 1)
}
