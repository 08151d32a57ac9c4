// Checks the slips that a period closes with against the work that was loaded. `State.rules` runs
// this, so a period can't close with a fault, whatever made its slips. Don't call the code that
// makes them from here, or one mistake would be in both.
import time
import ./calendar { Period }
import ./pay { WeekTotals }
import ./slip { Job, Line, Slip }
import ./state { DayKey, State }
import ./tally { Share, Tally, net_paid }
import ./values { Money, Name }

pub type Fault = tickets | days | deductions | weeks | debts

// `after` is what a change that closes `before`'s open period would save.
pub fn find_fault(before: State, after: State) -> Fault? {
  check_period(before, after) catch fault { return fault }
  none
}

// If nothing is listed twice, and as many are listed as were entered, none was left out.
fn check_period(before: State, after: State) fails Fault {
  period = before.open_period
  var tickets = 0, days = 0, deductions = 0, weeks = Map<DayKey, WeekTotals>()
  for row in after.slips.all().under(period) {
    (_, worker) = row.key()
    slip = row.value()
    listed = list_work(slip)
    tickets += listed.tickets.size
    days += listed.days.size
    deductions += listed.purchases.size
    for start, totals in totals_by_week(before, worker, slip) { weeks[(worker, start)] = totals }

    owing = before.owed_before(period, worker) + debt_added(slip) - slip.forgiven
    if slip.owing != owing or after.owed_before(period + 1, worker) != owing { fail Fault.debts }
  }

  if deductions != after.deductions.all().under(period).count() { fail Fault.deductions }

  // This count was kept as they were entered, and doesn't depend on the drafts' index.
  if tickets + deductions != (after.places_per_period.get(period) else 0) { fail Fault.tickets }

  // The days have no such count, so this wouldn't notice one that the index itself had left out.
  if days != after.attendance.all_by(it => it.slip).under(period).count() { fail Fault.days }

  has_all = weeks.all((key, totals) => after.paid_weeks.get(key) == totals)
  has_no_others = after.paid_weeks.all_changes(before.paid_weeks, (key, _, _) => weeks.has(key))
  if not has_all or not has_no_others { fail Fault.weeks }

  has_slips = after.debts.all_changes(before.debts, (key, _, _) => after.slips.has((period, key.0)))
  if not has_slips { fail Fault.debts }
}

fn debt_added(slip: Slip) -> Money {
  [slip.lines[..], slip.adjustments[..]].sum(lines => {
    lines.sum(line => if line.item is :overpaid | :recovered { line.amount } else { 0 })
  })
}

data Listed {
  tickets: Set<Name> = Set(),
  days: Set<time.Date> = Set(),
  purchases: Set<(time.Date, Name)> = Set(),
}

fn list_work(slip: Slip) -> Listed {
  var listed = Listed {}
  for line in slip.lines + slip.adjustments {
    match line.item {
      :ticket(job) | :correction(job, _) => if not listed.tickets.add(job.ticket) {
        fail Fault.tickets
      }
      :held(_) => fail Fault.tickets
      :attended(_) => if not listed.days.add(line.date) { fail Fault.days }
      :deduction(item) => if not listed.purchases.add((line.date, item)) { fail Fault.deductions }
      :top_up | :overtime(_) | :overpaid | :recovered => {}
    }
  }

  listed
}

// Adds the slip's lines to what earlier slips have paid for in the same weeks.
fn totals_by_week(before: State, worker: Name, slip: Slip) -> Map<time.Date, WeekTotals> {
  dates = before.calendar else panic("a period can't close without a calendar")
  var weeks = Map<time.Date, WeekTotals>()
  for line in slip.lines + slip.adjustments {
    start = dates.week_of(line.date)
    edit totals =
      weeks.get_or_insert_by(start, () => before.paid_weeks.get((worker, start)) else WeekTotals {})
    match line.item {
      :ticket(_) | :correction(_, _) => totals.piecework += line.amount
      :attended(minutes) => totals.minutes += minutes
      :recovered | :deduction(_) => totals.kept_back -= line.amount
      :held(_) | :top_up | :overtime(_) | :overpaid => {}
    }
  }

  weeks
}

// ## What's proved of each slip

// These would take a second read of every ticket, so they're proved and not checked.
pub spec fn is_backed(state: State, period: Period, worker: Name, slip: Slip) -> Bool {
  state.has_settings(period, slip.settings)
    and lists_due_work(state, period, worker, slip.lines)
    and lists_due_work(state, period, worker, slip.adjustments)
}

pub spec fn lists_due_work(state: State, period: Period, worker: Name, lines: [Line]) -> Bool {
  every line in lines { is_due(state, period, worker, line) }
}

// Whether the line is for this worker's work in this period, with just the pieces that its tally
// allows, or just the time that no earlier slip has paid for, or else for a purchase at its price.
pub spec fn is_due(state: State, period: Period, worker: Name, line: Line) -> Bool {
  match line.item {
    :ticket(job) | :held(job) => state.tallies.row((job.bundle, job.operation)) is some(tally)
      and any share in tally.shares {
        share.period == period
          and share.ticket.worker == worker
          and line.lists(job.bundle, job.operation, share)
      }
    :attended(minutes) => state.attendance.row((worker, line.date)) is some(day)
      and day.period == period
      and minutes == day.minutes - day.paid_earlier
    :correction(job, _) => state.tallies.row((job.bundle, job.operation)) is some(tally)
      and any share in tally.shares {
        share.correction is some(correction)
          and correction.period == period
          and share.ticket.worker == worker
          and line.corrects(job.bundle, job.operation, share, correction)
      }
    :deduction(item) => state.deductions.row((period, worker, line.date, item)) is some(price)
      and line.amount == -price
    :top_up | :overtime(_) | :overpaid | :recovered => true
  }
}

// **No bundle is overpaid.** `listed` is an operation's tickets and corrections on the slips that a
// period closes with. Each is due on that slip, and `find_fault` refuses the close if one is listed
// twice or left out. With what the earlier slips paid for, they come to what the tally then counts
// as paid, which the next close starts from.
pub proof fn slips_stay_within_bundle(tally: Tally, period: Period, listed: [Listing]) {
  require lists_each_once(listed, tally.shares, period)
  claim paid_before(tally.shares, period) + listed.sum(it => it.change)
    == paid_by(tally.shares, period)
  claim paid_by(tally.shares, period) <= tally.size

  adds_up(listed, tally.shares, period)
}

// A ticket's id, and the pieces that its line adds.
pub spec data Listing { ticket: Name, change: Int }

spec fn paid_before(shares: [Share], period: Int) -> Int { shares.sum(it => net_paid(it, period)) }

spec fn paid_by(shares: [Share], period: Int) -> Int {
  shares.sum(it => if it.period <= period and not it.is_held { it.allowed } else { 0 })
}

spec fn is_listed_in(period: Int, share: Share) -> Bool {
  not share.is_held
    and (share.period == period or (share.period < period and share.correction?.period == period))
}

spec fn Listing.is_for(self, share: Share, period: Int) -> Bool {
  is_listed_in(period, share)
    and @ticket == share.ticket.id
    and @change == share.allowed - net_paid(share, period)
}

spec fn lists_each_once(listed: [Listing], shares: [Share], period: Int) -> Bool {
  listed.all_distinct(it => it.ticket)
    and shares.all_distinct(share => share.ticket.id)
    and every it in listed {
      any share in shares { it.is_for(share, period) }
    }
    and every share in shares {
      not is_listed_in(period, share) or any it in listed { it.ticket == share.ticket.id }
    }
}

proof fn adds_up(listed: [Listing], shares: [Share], period: Int) {
  require lists_each_once(listed, shares, period)
  claim paid_before(shares, period) + listed.sum(it => it.change) == paid_by(shares, period)
  decreases listed.size

  // Each line uses up its own share, which no other line can be for.
  if listed.last() is some(last)
      and shares.find_where(share => last.is_for(share, period)) is some(at) {
    sum_without(shares, at, it => net_paid(it, period))
    sum_without(shares, at, it => if it.period <= period and not it.is_held {
      it.allowed
    } else {
      0
    })

    adds_up(listed[..listed.size - 1], shares.without(at), period)
  }
}
