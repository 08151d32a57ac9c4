// Checks the slips that a period closes with against the work that was loaded. `State.rules` runs
// this, so a period can't close with a fault, whatever made its slips. Don't call the code that
// makes them from here, or one mistake would be in both.
import time
import ./calendar { Period }
import ./pay { Work }
import ./slip { Job, Line, Slip }
import ./state { DayKey, State }
import ./tally { Share, Tally }
import ./values { Money, Name }

pub type Fault = tickets | days | weeks | debts

// `after` is what a change that closes `before`'s open period would save.
pub fn find_fault(before: State, after: State) -> Fault? {
  check_period(before, after) catch fault { return fault }
  none
}

// If no ticket or day is listed twice, and as many are listed as were loaded, none was left out.
fn check_period(before: State, after: State) fails Fault {
  period = before.open_period
  var tickets = 0, days = 0, weeks = Map<DayKey, Work>()
  for row in after.slips.all().under(period) {
    (_, worker) = row.key()
    slip = row.value()
    listed = list_work(slip)
    tickets += listed.tickets.size
    days += listed.days.size
    for start, work in work_by_week(before, worker, slip) { weeks[(worker, start)] = work }

    owing = before.owed_before(period, worker) + debt_added(slip) - slip.forgiven
    if slip.owing != owing or after.owed_before(period + 1, worker) != owing { fail Fault.debts }
  }

  // This count was kept as they were loaded or corrected, and doesn't depend on the drafts' index.
  if tickets != (after.tickets_per_period.get(period) else 0) { fail Fault.tickets }

  // The days have no such count, so this wouldn't notice one that the index itself had left out.
  if days != after.attendance.all_by(it => it.slip).under(period).count() { fail Fault.days }

  has_all = weeks.all((key, work) => after.paid_weeks.get(key) == work)
  has_no_others = after.paid_weeks.all_changes(before.paid_weeks, (key, _, _) => weeks.has(key))
  if not has_all or not has_no_others { fail Fault.weeks }

  has_slips = after.debts.all_changes(before.debts, (key, _, _) => after.slips.has((period, key.0)))
  if not has_slips { fail Fault.debts }
}

fn debt_added(slip: Slip) -> Money {
  [slip.lines[..], slip.adjustments[..]].sum(lines => {
    lines.sum(line => if line.item is :overpaid | :recovered { line.amount } else { 0 })
  })
}

data Listed { tickets: Set<Name> = Set(), days: Set<time.Date> = Set() }

fn list_work(slip: Slip) -> Listed {
  var listed = Listed {}
  for line in slip.lines + slip.adjustments {
    match line.item {
      :ticket(job) | :correction(job, _) => if not listed.tickets.add(job.ticket) {
        fail Fault.tickets
      }
      :held(_) => fail Fault.tickets
      :attended(_) => if not listed.days.add(line.date) { fail Fault.days }
      :top_up | :overtime(_) | :overpaid | :recovered => {}
    }
  }

  listed
}

// Adds the slip's lines to what earlier slips have paid for in the same weeks.
fn work_by_week(before: State, worker: Name, slip: Slip) -> Map<time.Date, Work> {
  dates = before.calendar else panic("a period can't close without a calendar")
  var weeks = Map<time.Date, Work>()
  for line in slip.lines + slip.adjustments {
    start = dates.week_of(line.date)
    edit work =
      weeks.get_or_insert_by(start, () => before.paid_weeks.get((worker, start)) else Work {})
    match line.item {
      :ticket(_) | :correction(_, _) => work.piecework += line.amount
      :attended(minutes) => work.minutes += minutes
      :recovered => work.recovered -= line.amount
      :held(_) | :top_up | :overtime(_) | :overpaid => {}
    }
  }

  weeks
}

// ## What's proved of each slip

// These would take a second read of every ticket, so they're proved and not checked.
pub spec fn is_backed(state: State, period: Period, worker: Name, slip: Slip) -> Bool {
  state.has_settings(period, slip.settings)
    and lists_due_work(state, period, worker, slip.lines)
    and lists_due_work(state, period, worker, slip.adjustments)
}

pub spec fn lists_due_work(state: State, period: Period, worker: Name, lines: [Line]) -> Bool {
  every line in lines { is_due(state, period, worker, line) }
}

// Whether the line is for this worker's work in this period, with just the pieces that its tally
// allows, or just the time that no earlier slip has paid for.
pub spec fn is_due(state: State, period: Period, worker: Name, line: Line) -> Bool {
  match line.item {
    :ticket(job) | :held(job) => state.tallies.row((job.bundle, job.operation)) is some(tally)
      and any share in tally.shares {
        share.period == period
          and share.ticket.worker == worker
          and line.lists(job.bundle, job.operation, share)
      }
    :attended(minutes) => state.attendance.row((worker, line.date)) is some(day)
      and day.period == period
      and minutes == day.minutes - day.paid_earlier
    :correction(job, _) => state.tallies.row((job.bundle, job.operation)) is some(tally)
      and any share in tally.shares {
        share.correction is some(correction)
          and correction.period == period
          and share.ticket.worker == worker
          and line.corrects(job.bundle, job.operation, share, correction)
      }
    :top_up | :overtime(_) | :overpaid | :recovered => true
  }
}

// **No bundle is overpaid.** `paid` is an operation's ticket lines from all the closed slips. Each
// was due when its period closed, and its share hasn't changed since. A share is due on only one
// slip, and `find_fault` refuses a slip that lists it twice.
pub proof fn slips_stay_within_bundle(tally: Tally, bundle: Name, operation: Name, paid: [Job]) {
  require are_cleared(paid, bundle, operation, tally.shares), paid.all_distinct(job => job.ticket)
  claim paid.sum(job => job.pieces) <= tally.size

  at_most_cleared(paid, bundle, operation, tally.shares)
}

spec fn are_cleared(jobs: [Job], bundle: Name, operation: Name, shares: [Share]) -> Bool {
  every job in jobs {
    any share in shares { not share.is_held and job.is_for(bundle, operation, share) }
  }
}

proof fn at_most_cleared(jobs: [Job], bundle: Name, operation: Name, shares: [Share]) {
  require are_cleared(jobs, bundle, operation, shares), jobs.all_distinct(job => job.ticket)
  claim jobs.sum(job => job.pieces)
    <= shares.sum(share => if share.is_held { 0 } else { share.allowed })
  decreases jobs.size

  // Each job uses up its own share, which no other job can be for.
  if jobs.last() is some(job)
      and shares.find_where(share => not share.is_held and job.is_for(bundle, operation, share))
        is some(at) {
    sum_without(shares, at, share => if share.is_held { 0 } else { share.allowed })
    at_most_cleared(jobs[..jobs.size - 1], bundle, operation, shares.without(at))
  }
}
