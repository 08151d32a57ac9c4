// These tests break each rule in `State.rules` on purpose, which the commands never do.
import time
import ./calendar { Calendar }
import ./fixtures { broken_rule, january, usual }
import ./pay { Settings, WeekTotals }
import ./slip { Slip }
import ./state { Bundle, Closing }
import ./tally { Award }
import ./values { Pieces, Rate }

const monday: time.Date = january(4)
const closing: Closing = Closing { snapshot: "", supervisor: "sue", at: Moment.epoch() }

fn State.close(edit self) {
  @closings.put(@open_period, closing)
  @open_period += 1
}

fn State.add_ticket(edit self, id: Name, pieces: Pieces, period: Period) {
  ticket = Ticket { id, worker: "ann", date: monday, pieces }
  var tally = @tally(("B1", "collar"))
  tally.add(ticket, period, period)
  @tallies.put(("B1", "collar"), tally)
}

// Period 1 has closed, in which Ann was paid for half of a bundle of 20, and for 8 hours.
fn paid() -> State {
  var state = State { calendar: Calendar { start: monday, weeks: 1 } }
  state.bundles.put("B1", Bundle { style: "polo", size: 20 })
  state.add_ticket("T1", 10, 1)
  state.attendance.put(("ann", monday), Attendance { minutes: 480, period: 1 })
  state.slips.put((1, "ann"), Slip(usual))
  state.paid_weeks.put(("ann", monday), WeekTotals { piecework: 5, minutes: 480 })
  state.close()
  state
}

test "a closed slip can't be replaced or removed, and a closed period can't gain one" {
  other = Slip(Settings { ..usual, premium: 0 })
  expect broken_rule(paid(), state => state.slips.put((1, "ann"), other)).contains("never changed")
  expect broken_rule(paid(), state => state.slips.remove((1, "ann"))).contains("never changed")
  for period in 1..=2 {
    expect broken_rule(paid(), state => state.slips.put((period, "bo"), other))
      .contains("as its period")
  }
}

test "a period can't reopen, be skipped or close in dispute" {
  expect broken_rule(paid(), state => state.close()) == ""
  expect broken_rule(paid(), state => { state.open_period = 1 }).contains("one at a time")
  expect broken_rule(paid(), state => { state.open_period = 4 }).contains("one at a time")

  in_dispute = broken_rule(paid(), state => {
    state.add_ticket("T2", 11, 2)
    state.close()
  })

  expect in_dispute.contains("no disputes")
}

test "a closing is recorded at the close, and only then" {
  other = Closing { ..closing, snapshot: "other" }
  expect broken_rule(paid(), state => { state.open_period = 3 }).contains("a closing")
  expect broken_rule(paid(), state => state.closings.remove(1)).contains("a closing")
  for period in 1..=2 {
    expect broken_rule(paid(), state => state.closings.put(period, other)).contains("a closing")
  }

  during_a_close = broken_rule(paid(), state => {
    state.close()
    state.closings.put(each(1, 3), other)
  })

  expect during_a_close.contains("a closing")
}

test "a week's paid totals can't change between closes" {
  expect broken_rule(paid(), state => state.paid_weeks.remove(("ann", monday))).contains("a week")
  for worker in ["ann", "bo"] {
    expect broken_rule(paid(), state => state.paid_weeks.put((worker, monday), WeekTotals {}))
      .contains("a week")
  }
}

test "a debt is recorded only by the close of its own period" {
  expect broken_rule(paid(), state => state.debts.put(("ann", each(1, 2)), 5)).contains("a debt")

  during_a_close = broken_rule(paid(), state => {
    state.close()
    state.debts.put(("ann", each(1, 3)), 5)
  })

  expect during_a_close.contains("a debt")
}

test "a deduction changes only in the open period, for a day in it, and not as it closes" {
  next_monday = january(11)
  expect broken_rule(paid(), state => state.deductions.put((2, "ann", next_monday, "apron"), 6))
    == ""

  (period, date) = each((1, monday), (2, monday), (3, next_monday))
  expect broken_rule(paid(), state => state.deductions.put((period, "ann", date, "apron"), 6))
    .contains("a deduction")

  during_a_close = broken_rule(paid(), state => {
    state.close()
    state.deductions.put((2, "ann", next_monday, "apron"), 6)
  })

  expect during_a_close.contains("a deduction")
}

fn rule_broken_by_day(worker: Name, day: Attendance) -> Text {
  broken_rule(paid(), state => state.attendance.put((worker, monday), day))
}

test "paid time can't be taken back, paid again or made up" {
  expect rule_broken_by_day("ann", Attendance { minutes: 500, period: 2, paid_earlier: 480 }) == ""
  expect rule_broken_by_day("bo", Attendance { minutes: 500, period: 2 }) == ""

  expect broken_rule(paid(), state => state.attendance.remove(("ann", monday))).contains("the time")
  for day in [
    Attendance { minutes: 479, period: 1 },
    Attendance { minutes: 500, period: 1 },
    Attendance { minutes: 500, period: 2 },
    Attendance { minutes: 500, period: 2, paid_earlier: 481 },
  ] {
    expect rule_broken_by_day("ann", day).contains("the time")
  }

  expect rule_broken_by_day("bo", Attendance { minutes: 60, period: 1 }).contains("the time")
}

test "the calendar can't change once it's in use" {
  fortnightly = Calendar { start: monday, weeks: 2 }
  expect broken_rule(paid(), state => { state.calendar = fortnightly }).contains("calendar")
}

test "a closed period's settings and tickets can't change" {
  expect broken_rule(paid(), state => state.settings.put(2, usual)) == ""
  expect broken_rule(paid(), state => state.settings.put(1, usual)).contains("settings")

  expect broken_rule(paid(), state => state.add_ticket("T2", 1, 2)) == ""
  expect broken_rule(paid(), state => state.add_ticket("T2", 1, 1)).contains("tickets")
  expect broken_rule(paid(), state => state.tallies.remove(("B1", "collar"))).contains("tickets")
}

// The correction goes on this period's slip.
fn State.correct_ticket(edit self, pieces: PieceCount, period: Period) {
  var tally = @tally(("B1", "collar"))
  rates = Map<Name, Rate>.of_pairs([("T1", 0.5)])
  tally.decide([Award { ticket: "T1", pieces }], :correct(rates), "sue", period)
  @tallies.put(("B1", "collar"), tally)
}

test "a paid ticket's pieces change only by a correction in the open period" {
  expect broken_rule(paid(), state => state.correct_ticket(4, 2)) == ""
  for period in [1, 3] {
    expect broken_rule(paid(), state => state.correct_ticket(4, period)).contains("tickets")
  }
}

test "a tally's size can't differ from its bundle's" {
  expect broken_rule(paid(), state => state.tallies.put(("B1", "cuff"), Tally("polo", 21)))
    .contains("size")
  expect broken_rule(paid(), state => state.bundles.put("B1", Bundle { style: "polo", size: 9 }))
    .contains("size")
}
