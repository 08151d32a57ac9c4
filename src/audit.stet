// Checks the slips that a period closes with against the work that was loaded. `State.rules` runs
// this, so a period can't close with a fault, whatever made its slips. Don't call the code that
// makes them from here, or one mistake would be in both.
import time
import ./calendar { Period }
import ./slip { Slip }
import ./state { State }
import ./values { Name }

pub type Fault = tickets | days

// `after` is what a change that closes `before`'s open period would save.
pub fn find_fault(before: State, after: State) -> Fault? {
  check_period(after, before.open_period) catch fault { return fault }
  none
}

// If no ticket or day is listed twice, and as many are listed as were loaded, none was left out.
fn check_period(state: State, period: Period) fails Fault {
  var tickets = 0, days = 0
  for row in state.slips.all().under(period) {
    listed = list_work(row.value())
    tickets += listed.tickets.size
    days += listed.days.size
  }

  // This count was kept as they were loaded, and doesn't depend on the index that drafts use.
  if tickets != (state.tickets_per_period.get(period) else 0) { fail Fault.tickets }
  if days != state.attendance.all_by(it => it.slip).under(period).count() { fail Fault.days }
}

data Listed { tickets: Set<Name> = Set(), days: Set<time.Date> = Set() }

fn list_work(slip: Slip) -> Listed {
  var listed = Listed {}
  for line in slip.lines + slip.adjustments {
    match line.item {
      :ticket(job) => if not listed.tickets.add(job.ticket) { fail Fault.tickets }
      :held(_) => fail Fault.tickets
      :attended(_) => if not listed.days.add(line.date) { fail Fault.days }
      :top_up | :overtime(_) => {}
    }
  }

  listed
}
