// Works out a worker's slip for a period that hasn't closed, from what has been loaded so far.
import time
import ./audit { is_backed, lists_due_work }
import ./calendar { Period }
import ./pay { Work }
import ./rejection { Rejection }
import ./slip { Slip, Week }
import ./state { State }
import ./values { Name }

// `weeks` has the first day of each week on the slip, and that week's totals once it's paid.
pub data Draft { slip: Slip, weeks: List<(time.Date, Work)> = [] }

pub fn for_worker(state: State, period: Period, worker: Name) -> Draft {
  require period >= state.open_period
  claim if succeeds { is_backed(state, period, worker, result.slip) }

  var draft = Draft { slip: Slip(state.settings_for(period) else fail Rejection.no_settings) }
  for week in weeks_due(state, period, worker) {
    invariant is_backed(state, period, worker, draft.slip)

    own_period = state.known_calendar().period_of(week.start)
      else panic("work from before the calendar is refused")
    if own_period == period {
      draft.slip.add_week(week)
      draft.weeks.push((week.start, week.work_after(Work {})))
    } else {
      settings = state.settings_for(own_period) else panic("a period can't close without settings")
      paid = state.paid_weeks.get((worker, week.start)) else Work {}
      draft.slip.add_late_week(week, settings, paid)
      draft.weeks.push((week.start, week.work_after(paid)))
    }
  }

  draft
}

// Returns the worker's attendance and tickets for this period's slip, earliest week first.
fn weeks_due(state: State, period: Period, worker: Name) -> List<Week> {
  claim if succeeds {
    every week in result { lists_due_work(state, period, worker, week.lines) }
  }

  dates = state.known_calendar()
  var weeks = Map<time.Date, Week>()
  for row in state.attendance.all_with_key(it => it.slip, (period, worker)) {
    invariant every _, week in weeks { lists_due_work(state, period, worker, week.lines) }

    (name, date) = row.key()
    day = row.value()
    if name != worker or day.period != period { panic("the index finds only this slip's days") }
    start = dates.week_of(date)
    weeks.get_or_insert(start, Week(start)).add_day(date, day.minutes_due())
  }

  for row in state.tallies.all_with_key(it => it.slip, (period, worker)) {
    invariant every _, week in weeks { lists_due_work(state, period, worker, week.lines) }

    (bundle, operation) = row.key()
    tally = row.value()
    for share in tally.shares {
      invariant every _, week in weeks { lists_due_work(state, period, worker, week.lines) }

      if share.period != period or share.ticket.worker != worker { continue }
      rate = state.rate_on(tally.style, operation, share.ticket.date)
        else panic("a ticket is loaded only if it has a rate, and rates aren't removed")
      start = dates.week_of(share.ticket.date)
      weeks.get_or_insert(start, Week(start)).add_ticket(bundle, operation, share, rate)
    }
  }

  weeks.values().sorted_by(week => week.start)
}
