// Reviews and closes a pay period. A review locks nothing, so clerks can go on loading. Closing
// works the slips out again, and saves them only if they're the ones that were reviewed.
import ./audit { is_backed }
import ./calendar { Period }
import ./drafts { Draft }
import ./register { Register }
import ./rejection { Rejection }
import ./staff { Supervisor }
import ./state { Closing, State }
import ./values { Name }

pub fn review(state: State, period: Period) -> Register {
  var register = Register(state.known_calendar(), period)
  if period < state.open_period {
    for row in state.slips.all().under(period) { register.add(row.key().1, row.value()) }
  } else {
    for worker in state.workers.all().keys() {
      slip = drafts.for_worker(state, period, worker).slip
      if not slip.is_empty() { register.add(worker, slip) }
    }
  }

  register
}

pub fn close(edit state: State, by: Supervisor, period: Period, snapshot: Str, now: Moment) {
  if state.closings.get(period) is some(earlier) {
    if earlier.snapshot == snapshot { return }  // A supervisor who got no reply has sent it again.
    fail Rejection.closed
  }

  dates = state.known_calendar()
  if period != state.open_period { fail Rejection.out_of_order }
  if dates.last_day(period) > calendar.latest_today(now) { fail Rejection.future }
  if state.settings_for(period) is none { fail Rejection.no_settings }
  if state.count_disputes(period) > 0 { fail Rejection.disputed }

  finals = drafts_as_reviewed(state, period, snapshot)
  spec earlier_slips = state.slips
  for (worker, draft) in take finals {
    // The store's rules about slips are proved from this.
    invariant every key: (Period, Name) {
      if key.0 != period or earlier_slips.row(key) is not none {
        identical(state.slips.row(key), earlier_slips.row(key))
      }
    }

    invariant every key: (Period, Name) {
      if earlier_slips.row(key) is none and state.slips.row(key) is some(slip) {
        is_backed(state, key.0, key.1, slip)
      }
    }

    Draft { slip, weeks } = take draft
    state.slips.insert((period, worker), slip)
    for (start, work) in weeks { state.paid_weeks.put((worker, start), work) }
  }

  state.closings.insert(period, Closing { snapshot, supervisor: by.name, at: now })
  state.open_period = period + 1
}

fn drafts_as_reviewed(state: State, period: Period, snapshot: Str) -> List<(Name, Draft)> {
  claim if succeeds {
    every (worker, draft) in result { is_backed(state, period, worker, draft.slip) }
  }

  var register = Register(state.known_calendar(), period), all = List<(Name, Draft)>()
  for worker in state.workers.all().keys() {
    draft = drafts.for_worker(state, period, worker)
    if draft.slip.is_empty() { continue }
    register.add(worker, draft.slip)
    all.push((worker, draft))
  }

  if register.snapshot() != snapshot { fail Rejection.stale }
  all
}
