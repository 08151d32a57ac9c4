// Reviews and closes a pay period. A review locks nothing, so clerks can go on loading. Closing
// works the slips out again, and saves them only if they're the ones that were reviewed.
import ./audit { is_backed }
import ./calendar { Calendar, Period }
import ./drafts { Draft }
import ./register { Register }
import ./rejection { Rejection }
import ./staff { Supervisor }
import ./state { Closing, State }
import ./values { Name }

pub fn review(state: State, period: Period) -> Register {
  var register = Register(state.known_calendar(), period)
  if period < state.open_period {
    for row in state.slips.all().under(period) { register.add(row.key().1, row.value()) }
  } else {
    for_each_draft(state, period, (worker, draft) => register.add(worker, draft.slip))
  }

  register
}

pub fn close(edit state: State, by: Supervisor, period: Period, snapshot: Str, now: Moment) {
  // **Reviewed.** It saves only slips whose snapshot is the one that the supervisor sent.
  claim before save(_, saved_period, finals) {
    saved_period == period
      and (old state).calendar is some(dates)
      and hash_of(dates, period, finals) == snapshot
  }

  // A CLOSE that gets OK has saved them, unless it repeats one that did, and then it does nothing.
  claim if succeeds { state.closings.row(period)?.snapshot == snapshot }
  claim if (old state).closings.row(period) is some(earlier) {
    succeeds == (earlier.snapshot == snapshot) and identical(state, old state)
  } else {
    if succeeds { save.calls.size == 1 and state.open_period == period + 1 }
  }

  if state.closings.get(period) is some(earlier) {
    if earlier.snapshot == snapshot { return }  // A supervisor who got no reply has sent it again.
    fail Rejection.closed
  }

  dates = state.known_calendar()
  if period != state.open_period { fail Rejection.out_of_order }
  if dates.last_day(period) > calendar.latest_today(now) { fail Rejection.future }
  if state.settings_for(period) is none { fail Rejection.no_settings }
  if state.count_disputes(period) > 0 { fail Rejection.disputed }

  finals = all_drafts(state, period)
  if hash_of(dates, period, finals) != snapshot { fail Rejection.stale }
  save(edit state, period, finals)
  state.closings.insert(period, Closing { snapshot, supervisor: by.name, at: now })
  state.open_period = period + 1
}

// REVIEW and CLOSE both find their slips here. It passes them one at a time, so that a review
// needn't hold them all in memory.
fn for_each_draft(state: State, period: Period, visit: fn(Name, take Draft)) {
  for worker in state.workers.all().keys() {
    draft = drafts.for_worker(state, period, worker)
    if not draft.slip.is_empty() { visit(worker, draft) }
  }
}

fn all_drafts(state: State, period: Period) -> List<(Name, Draft)> {
  claim if succeeds {
    every (worker, draft) in result { is_backed(state, period, worker, draft.slip) }
  }

  var all = List<(Name, Draft)>()
  for_each_draft(state, period, (worker, draft) => all.push((worker, draft)))
  all
}

fn hash_of(dates: Calendar, period: Period, finals: [(Name, Draft)]) -> Text {
  var register = Register(dates, period)
  for (worker, draft) in finals { register.add(worker, draft.slip) }

  register.snapshot()
}

fn save(edit state: State, period: Period, take finals: List<(Name, Draft)>) {
  // It adds just these slips, each under its own worker.
  claim has_added(old state, state, period, old finals)
  claim keeps_other_debts(old state, state, period)

  for done, (worker, draft) in take finals {
    invariant has_added(old state, state, period, (old finals)[..done])

    Draft { slip, weeks } = take draft
    if slip.owing != state.owed_before(period, worker) {
      state.debts.put((worker, period), slip.owing)
    }

    state.slips.insert((period, worker), slip)
    for week in weeks {
      state.paid_weeks.put((worker, week.start), week.totals_once_paid())
    }
  }
}

spec fn has_added(before: State, after: State, period: Period, finals: [(Name, Draft)]) -> Bool {
  every (worker, draft) in finals {
    before.slips.row((period, worker)) is none
      and identical(after.slips.row((period, worker)), some(draft.slip))
  }
    and every key: (Period, Name) {
      identical(after.slips.row(key), before.slips.row(key))
        or (key.0 == period and any (worker, _) in finals { worker == key.1 })
    }
}

spec fn keeps_other_debts(before: State, after: State, period: Period) -> Bool {
  every key: (Name, Period) {
    key.1 == period or after.debts.row(key) == before.debts.row(key)
  }
}
