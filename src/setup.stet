// The terms of pay, which supervisors set.
import time
import ./staff { Supervisor }
import ./state { State }
import ./values { Name, Rate }

pub fn set_rate(
  edit state: State,
  _by: Supervisor,
  style: Name,
  operation: Name,
  from: time.Date,
  rate: Rate,
) {
  state.rates.put((style, operation, from), rate)
}
