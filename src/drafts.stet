// Works out a worker's slip for a period that hasn't closed, from what has been loaded so far.
import time
import ./attendance { Attendance }
import ./audit { is_backed, lists_due_work }
import ./calendar { Calendar, Period }
import ./pay { Settings, WeekTotals }
import ./recovery { Debt, Outcome, Reckoning, takes_in_order }
import ./rejection { Rejection }
import ./slip { Line, Slip, Week, charged_in, minutes_in }
import ./state { DayKey, State }
import ./values { Name }

// `weeks` has the totals of each week on the slip, before and after it's paid.
pub data Draft { slip: Slip, weeks: List<Reckoning> }

type Day = (DayKey, Attendance)

pub fn for_worker(state: State, period: Period, worker: Name) -> Draft {
  require period >= state.open_period
  claim if succeeds { is_backed(state, period, worker, result.slip) }
  claim if succeeds { is_balanced(state, period, worker, result) }

  // Nothing but missing terms keeps a worker from having a draft. A dispute doesn't.
  claim succeeds == has_terms(state, period)

  days = state.attendance.all_with_key(it => it.slip, (period, worker)).to_list()
  for_days(state, period, worker, days)
}

// A proof can't tell which rows an index on disk finds, so these claims start from those days.
fn for_days(state: State, period: Period, worker: Name, days: [Day]) -> Draft {
  proved require every (key, day) in days { state.attendance.row(key) == day }
  claim if succeeds { is_backed(state, period, worker, result.slip) }
  claim succeeds == has_terms(state, period)

  // **Hours.** All of the time is listed, and the time in the period itself is in its own lines.
  claim if succeeds {
    state.calendar is some(dates)
      and minutes_in(result.slip.lines) == minutes_within(dates, period, days)
      and minutes_in(result.slip.lines) + minutes_in(result.slip.adjustments) == minutes_due(days)
  }

  // **Minimum.** So the pay reaches the period's minimum for that time, whatever is in dispute.
  claim if succeeds {
    state.calendar is some(dates)
      and 60 * result.slip.total.units
        >= result.slip.settings.minimum.units * minutes_within(dates, period, days)
  }

  claim if succeeds { is_balanced(state, period, worker, result) }

  settings = state.settings_for(period) else fail Rejection.no_settings
  dates = state.known_calendar()
  weeks = weeks_due(state, dates, period, worker, days)
  (reckonings, outcome) = reckon_all(state, dates, period, settings, worker, weeks)
  var slip = itemize(dates, period, settings, weeks, reckonings)
  slip.set_debt(outcome)
  Draft { slip, weeks: reckonings }
}

// `current` is the period's own settings. With these lines in `for_days`, the proofs of
// `State.rules` can no longer follow a close.
fn reckon_all(
  state: State,
  dates: Calendar,
  period: Period,
  current: Settings,
  worker: Name,
  weeks: [Week],
) -> (List<Reckoning>, Outcome) {
  claim all_match(dates, period, current, weeks, result.0)
  claim every it in result.0 { is_reckoned(state, dates, period, current, worker, it) }
  claim starts_from(
    state,
    period,
    worker,
    result.1.owing.units + result.1.forgiven.units - cents_debt_change(result.0),
  )

  var reckonings = weeks.map(week => reckon(state, dates, period, current, worker, week))
  outcome = recovery.recover(edit reckonings, debt_of(state, period, worker))
  (reckonings, outcome)
}

fn reckon(
  state: State,
  dates: Calendar,
  period: Period,
  current: Settings,
  worker: Name,
  week: Week,
) -> Reckoning {
  claim is_reckoned(state, dates, period, current, worker, result) and week.matches(result)

  own = dates.period_of(week.start) else panic("work from before the calendar is refused")
  if own == period { return week.reckon(current, WeekTotals {}) }
  settings = state.settings_for(own) else panic("a period can't close without settings")
  week.reckon(settings, state.paid_weeks.get((worker, week.start)) else WeekTotals {})
}

fn itemize(
  dates: Calendar,
  period: Period,
  settings: Settings,
  weeks: [Week],
  reckonings: [Reckoning],
) -> Slip {
  proved require all_match(dates, period, settings, weeks, reckonings)
  claim result.settings == settings
  claim result.total.units
    == cents_pay_change(reckonings) - cents_deducted(reckonings) + cents_debt_change(reckonings)
  claim cents_charged(result) == cents_deducted(reckonings)
  claim minutes_in(result.lines) == week_minutes_within(dates, period, weeks)
  claim minutes_in(result.lines) + minutes_in(result.adjustments) == week_minutes(weeks)
  claim lists_only(weeks, result.lines) and lists_only(weeks, result.adjustments)

  var slip = Slip(settings)
  for done, week in weeks {
    invariant slip.total.units
      == cents_pay_change(reckonings[..done])
        - cents_deducted(reckonings[..done])
        + cents_debt_change(reckonings[..done])
    invariant cents_charged(slip) == cents_deducted(reckonings[..done])
    invariant minutes_in(slip.lines) == week_minutes_within(dates, period, weeks[..done])
    invariant minutes_in(slip.lines) + minutes_in(slip.adjustments) == week_minutes(weeks[..done])

    if dates.period_of(week.start) == period {
      slip.add_week(week, reckonings[done])
    } else {
      slip.add_late_week(week, reckonings[done])
    }
  }

  slip
}

// Drafts for later periods ignore debts.
fn debt_of(state: State, period: Period, worker: Name) -> Debt {
  if period != state.open_period { return Debt {} }
  Debt {
    owed: state.owed_before(period, worker),
    write_off: state.write_offs.get((period, worker)) else 0,
  }
}

// Returns the worker's attendance, tickets, corrections and deductions for this period, earliest
// week first.
fn weeks_due(
  state: State,
  dates: Calendar,
  period: Period,
  worker: Name,
  days: [Day],
) -> List<Week> {
  proved require every (key, day) in days { state.attendance.row(key) == day }
  claim every week in result { lists_due_work(state, period, worker, week.lines) }
  claim every week in result { lists_due_work(state, period, worker, week.deductions) }
  claim have_time_of(result, days, dates, period)

  var weeks = work_due(state, dates, period, worker, days)

  // These come by date, and then by item.
  for (key, price) in state.deductions.all().under((period, worker)).to_list() {
    invariant every _, week in weeks { lists_due_work(state, period, worker, week.lines) }
    invariant every _, week in weeks { lists_due_work(state, period, worker, week.deductions) }
    invariant have_time_of(weeks.values(), days, dates, period)

    (_, _, date, item) = key
    prove key.0 == period and key.1 == worker
    prove state.deductions.row(key) == price
    prove audit.is_due(state, period, worker, Line { date, item: :deduction(item), amount: -price })
    start = dates.week_of(date)
    weeks.get_or_insert(start, Week(start)).add_deduction(date, item, price)
  }

  weeks.values().sorted_by(week => week.start)
}

fn work_due(
  state: State,
  dates: Calendar,
  period: Period,
  worker: Name,
  days: [Day],
) -> Map<time.Date, Week> {
  proved require every (key, day) in days { state.attendance.row(key) == day }
  claim every _, week in result { lists_due_work(state, period, worker, week.lines) }
  claim every _, week in result { week.deductions.is_empty() }
  claim have_time_of(result.values(), days, dates, period)

  var weeks = Map<time.Date, Week>()
  for done, ((name, date), day) in days {
    invariant every start, week in weeks { week.start == start }
    invariant every _, week in weeks { lists_due_work(state, period, worker, week.lines) }
    invariant have_time_of(weeks.values(), days[..done], dates, period)

    if name != worker or day.period != period { panic("the index finds only this slip's days") }
    start = dates.week_of(date)
    weeks.get_or_insert(start, Week(start)).add_day(date, day.minutes_due())
  }

  for row in state.tallies.all_with_key(it => it.slip, (period, worker)) {
    invariant every _, week in weeks { lists_due_work(state, period, worker, week.lines) }
    invariant have_time_of(weeks.values(), days, dates, period)

    (bundle, operation) = row.key()
    tally = row.value()
    for share in tally.shares {
      invariant every _, week in weeks { lists_due_work(state, period, worker, week.lines) }
      invariant have_time_of(weeks.values(), days, dates, period)

      if share.ticket.worker != worker { continue }
      start = dates.week_of(share.ticket.date)
      if share.period == period {
        rate = state.rate_on(tally.style, operation, share.ticket.date)
          else panic("a ticket is loaded only if it has a rate, and rates aren't removed")
        weeks.get_or_insert(start, Week(start)).add_ticket(bundle, operation, share, rate)
      } else if share.correction_in(period) is some(it) {
        weeks.get_or_insert(start, Week(start)).add_correction(bundle, operation, share, it)
      }
    }
  }

  weeks
}

spec fn has_terms(state: State, period: Period) -> Bool {
  state.calendar is not none
    and any from: Period { from <= period and state.settings.row(from) is not none }
}

spec fn all_match(
  dates: Calendar,
  period: Period,
  current: Settings,
  weeks: [Week],
  reckonings: [Reckoning],
) -> Bool {
  weeks.size == reckonings.size and every index, it in reckonings {
    weeks[index].matches(it)
      and (not dates.is_in(period, it.start)
        or (it.settings == current and it.paid == WeekTotals {}))
  }
}

spec fn lists_only(weeks: [Week], lines: [Line]) -> Bool {
  every line in lines {
    line.is_extra() or any week in weeks { week.has(line) }
  }
}

// ## Adding up pay

// **Balance.** A slip pays what it adds to its weeks' worth, plus what it adds to the debt and what
// it forgives, less the deductions that it lists. It recovers only from the surplus that it adds.
spec fn is_balanced(state: State, period: Period, worker: Name, draft: Draft) -> Bool {
  Draft { slip, weeks } = draft
  owed_before = cents_pay_change(weeks)
    - cents_charged(slip)
    + slip.owing.units
    + slip.forgiven.units
    - slip.total.units
  starts_from(state, period, worker, owed_before)
    and cents_charged(slip) == cents_deducted(weeks)
    and slip.forgiven.units == cents_forgiven(state, period, worker, owed_before, weeks)
    and takes_in_order(weeks, slip.owing)
    and state.calendar is some(dates)
    and every it in weeks { is_reckoned(state, dates, period, slip.settings, worker, it) }
}

spec fn starts_from(state: State, period: Period, worker: Name, owed: Int) -> Bool {
  if period == state.open_period { state.has_debt(period, worker, owed) } else { owed == 0 }
}

// **No free goods.** A write-off covers what would be owed if its slip had no purchases.
spec fn cents_forgiven(
  state: State,
  period: Period,
  worker: Name,
  owed_before: Int,
  weeks: [Reckoning],
) -> Int {
  if period != state.open_period { return 0 }
  write_off = state.write_offs.row((period, worker))?.units else 0
  min(write_off, owed_before + weeks.sum(week => week.cents_forgivable()))
}

spec fn cents_pay_change(weeks: [Reckoning]) -> Int { weeks.sum(week => week.cents_pay_change()) }

spec fn cents_deducted(weeks: [Reckoning]) -> Int { weeks.sum(week => week.deducted.units) }

spec fn cents_charged(slip: Slip) -> Int { charged_in(slip.lines) + charged_in(slip.adjustments) }

spec fn cents_debt_change(weeks: [Reckoning]) -> Int { weeks.sum(week => week.cents_debt_change()) }

// **Late work** is added to what its week was paid for, under that week's own settings.
spec fn is_reckoned(
  state: State,
  dates: Calendar,
  period: Period,
  current: Settings,
  worker: Name,
  week: Reckoning,
) -> Bool {
  if dates.is_in(period, week.start) {
    return week.settings == current and week.paid == WeekTotals {}
  }

  week.paid == (state.paid_weeks.row((worker, week.start)) else WeekTotals {}) and any own: Period {
    dates.is_in(own, week.start) and state.has_settings(own, week.settings)
  }
}

// ## Adding up time

spec fn minutes_due(days: [Day]) -> Int { days.sum(((_, day)) => day.minutes - day.paid_earlier) }

spec fn minutes_within(dates: Calendar, period: Period, days: [Day]) -> Int {
  days.sum((((_, date), day)) => if dates.is_in(period, date) {
    day.minutes - day.paid_earlier
  } else {
    0
  })
}

spec fn week_minutes(weeks: [Week]) -> Int { weeks.sum(week => week.added_work.minutes) }

spec fn week_minutes_within(dates: Calendar, period: Period, weeks: [Week]) -> Int {
  weeks.sum(week => if dates.is_in(period, week.start) { week.added_work.minutes } else { 0 })
}

spec fn have_time_of(weeks: [Week], days: [Day], dates: Calendar, period: Period) -> Bool {
  week_minutes(weeks) == minutes_due(days)
    and week_minutes_within(dates, period, weeks) == minutes_within(dates, period, days)
}
