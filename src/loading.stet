// Applies a load, which is the rows of one transaction. A row that's already there is counted as a
// repeat and changes nothing, so a clerk who got no reply can send the whole load again.
import time
import ./attendance { Attendance }
import ./calendar { Period }
import ./protocol { Row }
import ./quotas
import ./rejection { Rejection }
import ./safeguards { has_tickets_of, keeps_tickets, minutes_paid }
import ./screening { Screen }
import ./state { Bundle, DayKey, State, TallyKey, Worker }
import ./tally { Tally, Ticket }
import ./values { DayMinutes, Name }

const max_listed_problems = 100

pub data Counts { added: Size = 0, repeated: Size = 0 }

// Rows are numbered from 1.
pub data Problem { row: Size, reason: Rejection }
pub data Refused { problems: List<Problem> }

type Effect = added | repeated

// If this fails, discard the State, which has the rows that weren't refused.
pub fn apply(edit state: State, rows: [Row], today: time.Date) -> Counts fails Refused {
  // Clerks may load, so a load can't set pay, decide on pieces, forgive, deduct or close a period.
  claim identical(state.rates, old state.rates) and identical(state.settings, old state.settings)
  claim state.calendar == old state.calendar and state.open_period == old state.open_period
  claim identical(state.write_offs, old state.write_offs)
  claim identical(state.deductions, old state.deductions)
  claim never uses Tally.decide
  claim never uses Tally.resize

  // **Whole days.** Of two rows for a day, only one could be paid, so no such load is saved.
  claim if succeeds { attends_each_day_once(rows) }

  var counts = Counts {}, problems = List<Problem>(), screen = Screen(state, rows)
  for index, row in rows {
    invariant every key: DayKey {
      minutes_paid(state.open_period, state.attendance.row(key))
        == minutes_paid(state.open_period, (old state).attendance.row(key))
    }

    invariant screen.has_seen(rows[..index])

    effect = apply_row(edit state, edit screen, index, row, today) catch reason {
      problems.push(Problem { row: index + 1, reason })
      if problems.size == max_listed_problems { break }
      continue
    }

    match effect {
      :added => counts.added += 1
      :repeated => counts.repeated += 1
    }
  }

  if not problems.is_empty() { fail Refused { problems } }
  counts
}

fn apply_row(
  edit state: State,
  edit screen: Screen,
  index: Int,
  row: Row,
  today: time.Date,
) -> Effect fails Rejection {
  screen.refuse_second_attend(row)
  if screen.is_superseded(index, row) { return :repeated }

  match row {
    :worker(name) => add_worker(edit state, name)
    :bundle(name, style, size) => add_bundle(edit state, name, Bundle { style, size })
    :ticket(key, ticket) => add_ticket(edit state, key, ticket, today)
    :attend(key, minutes) => add_attendance(edit state, key, minutes, today)
    :amend(key, minutes) => amend_attendance(edit state, key, minutes)
    :malformed(reason) => fail reason
  }
}

fn add_worker(edit state: State, name: Name) -> Effect {
  if state.workers.has(name) { return :repeated }
  if state.workers.size() >= quotas.max_workers { fail Rejection.quota }
  state.workers.insert(name, Worker {})
  :added
}

fn add_bundle(edit state: State, name: Name, bundle: Bundle) -> Effect {
  if state.bundles.get(name) is some(known) {
    if known != bundle { fail Rejection.differs }
    return :repeated
  }

  state.bundles.insert(name, bundle)
  :added
}

fn add_ticket(edit state: State, key: TallyKey, ticket: Ticket, today: time.Date) -> Effect {
  // A new ticket is saved with all of its pieces, for the first slip that can pay it.
  claim if succeeds and result is :added {
    state.tallies.row(key) is some(tally)
      and tally.shares.last() is some(share)
      and share.ticket == ticket
      and share.allowed == ticket.pieces
      and is_first_slip_for(state, ticket.date, share.period)
  }

  claim keeps_tickets(old state, state)

  if state.tallies.find(it => it.ticket, ticket.id) is some((known_key, known)) {
    if known_key != key or known.share_of(ticket.id)?.ticket != ticket { fail Rejection.differs }
    return :repeated
  }

  period = period_to_pay_in(state, ticket.worker, ticket.date, today)
  var tally = state.tally(key)
  if state.rate_on(tally.style, key.1, ticket.date) is none { fail Rejection.no_rate }
  spec earlier = tally
  tally.add(ticket, period, state.open_period)
  prove has_tickets_of(earlier, tally)
  prove if state.tallies.row(key) is some(saved) { identical(saved, earlier) }
  quotas.take_place(edit state, period, ticket.worker)
  state.tallies.put(key, tally)
  :added
}

// A later load's row doesn't replace a day, or half of a split shift would go unpaid.
fn add_attendance(edit state: State, key: DayKey, minutes: DayMinutes, today: time.Date) -> Effect {
  // A new day is saved with all of its time, for the first slip that can pay it.
  claim if succeeds { state.attendance.row(key)?.minutes == minutes }
  claim if succeeds and (old state).attendance.row(key) is none {
    state.attendance.row(key) is some(day)
      and day.paid_earlier == 0
      and is_first_slip_for(state, key.1, day.period)
  }

  if state.attendance.get(key) is some(known) {
    if known.minutes != minutes { fail Rejection.differs }
    return :repeated
  }

  period = period_to_pay_in(state, key.0, key.1, today)
  if state.known_calendar().period_of(key.1) != period { quotas.count_late_day(edit state) }
  state.attendance.insert(key, Attendance { minutes, period })
  :added
}

fn amend_attendance(edit state: State, key: DayKey, minutes: DayMinutes) -> Effect {
  claim if succeeds { state.attendance.row(key)?.minutes == minutes }

  known = state.attendance.get(key) else fail Rejection.no_attendance
  if known.minutes == minutes { return :repeated }
  day = known.amended(minutes, state.open_period)
  if day.period != known.period { quotas.count_late_day(edit state) }
  state.attendance.put(key, day)
  :added
}

// Work is paid in its own period, or in the open one if its own has closed.
fn period_to_pay_in(state: State, worker: Name, date: time.Date, today: time.Date) -> Period {
  state.check_worker(worker)
  max(state.checked_period_of(date, today), state.open_period)
}

spec fn attends_each_day_once(rows: [Row]) -> Bool {
  every later, row in rows {
    if row is :attend(day, _) {
      every earlier in 0..later { not (rows[earlier] is :attend(other, _) and other == day) }
    }
  }
}

spec fn is_first_slip_for(state: State, date: time.Date, period: Period) -> Bool {
  state.calendar is some(dates) and any own: Period {
    dates.is_in(own, date) and period == max(own, state.open_period)
  }
}
