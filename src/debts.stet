// Lists and writes off what workers owe for overpayments and purchases.
import ./calendar { Period }
import ./drafts
import ./recovery { WriteOff }
import ./rejection { Rejection }
import ./staff { Supervisor }
import ./state { State }
import ./values { Balance, Name }

// Lists everyone who owes something after the period, by name.
pub fn owed_after(state: State, period: Period) -> List<(Name, Balance)> {
  if period > state.open_period { fail Rejection.out_of_order }

  // Nobody can owe anything yet, and there may be no settings to make drafts with.
  if state.open_period == 1 and state.deductions.size() == 0 { return [] }

  state.workers.all().keys().filter_map(worker => {
    owed = if period < state.open_period {
      state.owed_before(period + 1, worker)
    } else {
      drafts.for_worker(state, period, worker).slip.owing
    }

    if owed == 0 { none } else { some((copy worker, owed)) }
  })
}

pub fn forgive(edit state: State, _by: Supervisor, period: Period, worker: Name, amount: WriteOff) {
  claim succeeds == (period == state.open_period and state.workers.row(worker) is not none)
  claim if succeeds { state.write_offs.row((period, worker)) == amount }

  if period < state.open_period { fail Rejection.closed }
  if period > state.open_period { fail Rejection.out_of_order }
  state.check_worker(worker)
  state.write_offs.put((period, worker), amount)
}
