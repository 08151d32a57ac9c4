// How supervisors take a purchase from the factory's shop off a worker's slip.
import time
import ./loading
import ./rejection { Rejection }
import ./staff { Supervisor }
import ./state { State }
import ./values { Name, Price }

// It replaces any earlier amount for the purchase, and 0 cancels it.
pub fn deduct(
  edit state: State,
  _by: Supervisor,
  worker: Name,
  date: time.Date,
  item: Name,
  amount: Price,
  today: time.Date,
) {
  period = loading.own_period(state, worker, date, today)
  if period < state.open_period { fail Rejection.closed }
  if period > state.open_period { fail Rejection.out_of_order }

  key = (period, worker, date, item)
  if state.deductions.has(key) { loading.uncount_ticket(edit state, period, worker) }
  if amount == 0 { return state.deductions.remove(key) }
  loading.count_ticket(edit state, period, worker)
  state.deductions.put(key, amount)
}
