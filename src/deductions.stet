// How supervisors take a purchase from the factory's shop off a worker's slip.
import time
import ./calendar
import ./quotas
import ./rejection { Rejection }
import ./staff { Supervisor }
import ./state { PurchaseKey, State }
import ./values { Name, Price }

// It replaces any earlier amount for the purchase, and 0 cancels it.
pub fn deduct(
  edit state: State,
  _by: Supervisor,
  worker: Name,
  date: time.Date,
  item: Name,
  amount: Price,
  now: Moment,
) {
  // **Once.** A purchase has one row, with its last price, and no other purchase is touched.
  spec purchase = (old state.open_period, worker, date, item)
  claim if succeeds {
    state.deductions.row(purchase) == if amount == 0 { none } else { some(amount) }
  }

  claim every other: PurchaseKey {
    other == purchase or state.deductions.row(other) == (old state).deductions.row(other)
  }

  claim if succeeds {
    state.workers.row(worker) is not none
      and state.calendar is some(dates)
      and dates.is_in(state.open_period, date)
  }

  state.check_worker(worker)
  period = state.checked_period_of(date, calendar.latest_today(now))
  if period < state.open_period { fail Rejection.closed }
  if period > state.open_period { fail Rejection.out_of_order }

  key = (period, worker, date, item)
  if state.deductions.has(key) { quotas.free_place(edit state, period, worker) }
  if amount == 0 { return state.deductions.remove(key) }
  quotas.take_place(edit state, period, worker)
  state.deductions.put(key, amount)
}
