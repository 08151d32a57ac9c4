// These tests close a period with slips that are wrong on purpose, which CLOSE never does.
import ./calendar { Calendar }
import ./fixtures { broken_rule, january, usual }
import ./loading
import ./pay { Settings }
import ./protocol
import ./quotas
import ./recovery { Outcome }
import ./slip { Week }
import ./state { Closing }
import ./tally { Share }

// In period 1, Ann has the tickets T1 and T2, and attended on the 4th and the 5th. T3 and the 11th
// are in period 2.
fn loaded() -> State {
  var state = State { calendar: Calendar { start: january(4), weeks: 1 } }
  state.settings.put(1, usual)
  state.rates.put(("polo", "body", january(4)), 25)
  lines: [Str] = [
    "WORKER ann",
    "BUNDLE B1 polo 20",
    "TICKET T1 ann 2027-01-04 B1 body 2",
    "TICKET T2 ann 2027-01-04 B1 body 2",
    "TICKET T3 ann 2027-01-11 B1 body 2",
    "ATTEND ann 2027-01-04 8:00",
    "ATTEND ann 2027-01-05 8:00",
    "ATTEND ann 2027-01-11 8:00",
  ]
  rows = lines.map(line => {
    :row(row) = protocol.parse_in_load(line) else panic("each line is a row")
    row
  })

  _ = loading.apply(edit state, rows, january(11))
  state
}

fn week_with(tickets: [Name], days: [time.Day]) -> Week {
  tally = loaded().tally(("B1", "body"))
  var week = Week(january(4))
  for id in tickets {
    week.add_ticket("B1", "body", tally.share_of(id) else panic("it was loaded"), 25)
  }

  for day in days { week.add_day(january(day), 8 * 60) }

  week
}

fn State.close_with(edit self, week: Week) {
  var slip = Slip(usual)
  slip.add_week(week, week.reckon(usual, WeekTotals {}))
  @slips.put((1, "ann"), slip)
  @paid_weeks.put(("ann", january(4)), week.added_to(WeekTotals {}))
  @closings.put(1, Closing { snapshot: "", supervisor: "sue", at: Moment.epoch() })
  @open_period = 2
}

fn rule_broken_by(week: Week) -> Text { broken_rule(loaded(), state => state.close_with(week)) }

test "a period closes with all of its work" {
  expect rule_broken_by(week_with(["T1", "T2"], [4, 5])) == ""
}

test "a period can't close with a ticket left out, paid twice or held" {
  lists: [List<Name>] = [["T1"], ["T1", "T1"], ["T1", "T2", "T2"], ["T1", "T2", "T3"]]
  for tickets in lists {
    expect rule_broken_by(week_with(tickets, [4, 5])).contains("tickets")
  }

  var week = week_with(["T1", "T2"], [4, 5])
  share = Share { ..loaded().tally(("B1", "body")).shares[2], is_held: true }
  week.add_ticket("B1", "body", share, 25)
  expect rule_broken_by(week).contains("tickets")
}

test "a period can't close with a day left out or listed twice" {
  lists: [List<time.Day>] = [[4], [4, 4], [4, 5, 5], [4, 5, 6]]
  for days in lists {
    expect rule_broken_by(week_with(["T1", "T2"], days)).contains("days")
  }
}

test "a period can't close without the slip of someone who worked" {
  without_slip = broken_rule(loaded(), state => {
    state.close_with(week_with(["T1", "T2"], [4, 5]))
    state.slips.remove((1, "ann"))
  })

  expect without_slip.contains("tickets")
}

test "a close records what each week on its slips was paid for, and touches no other week" {
  key = ("ann", january(4))
  wrong_totals = broken_rule(loaded(), state => {
    state.close_with(week_with(["T1", "T2"], [4, 5]))
    match each(0..5) {
      0 => state.paid_weeks.remove(key)
      1 => state.paid_weeks.put(key, WeekTotals { piecework: 100, minutes: 16 * 60 + 1 })
      // with the top-up
      2 => state.paid_weeks.put(key, WeekTotals { piecework: 160, minutes: 16 * 60 })
      3 => state.paid_weeks.put(key, WeekTotals { piecework: 100, minutes: 16 * 60, kept_back: 1 })
      else => state.paid_weeks.put(("bo", january(4)), WeekTotals { piecework: 1 })
    }
  })

  expect wrong_totals.contains("paid weeks")
}

test "a period can't close with a correction left out" {
  var before = loaded()
  quotas.take_place(edit before, 1, "ann")  // This is how CORRECT counts one.
  var after = copy before
  after.close_with(week_with(["T1", "T2"], [4, 5]))
  expect find_fault(before, after) == :tickets
}

// Ann has bought an apron and some thread, and the period closes with lines for these items.
fn fault_with_purchases(items: [Name]) -> Fault? {
  var before = loaded(), week = week_with(["T1", "T2"], [4, 5])
  for item in ["apron", "thread"] {
    before.deductions.put((1, "ann", january(4), item), 6)
    quotas.take_place(edit before, 1, "ann")
  }

  for item in items { week.add_deduction(january(4), item, 6) }

  // The week has no surplus, so she owes for all of them.
  var after = copy before
  after.close_with(week)
  after.debts.put(("ann", 1), week.deducted)
  outcome = Outcome { forgiven: 0, owing: week.deducted }
  _ = after.slips.update((1, "ann"), slip => slip.set_debt(outcome))
  find_fault(before, after)
}

test "a period can't close with a deduction left out or listed twice" {
  expect fault_with_purchases(["apron", "thread"]) is none

  lists: [List<Name>] = [["apron"], ["apron", "apron"], ["apron", "thread", "thread"]]
  for items in lists { expect fault_with_purchases(items) == :deductions }
}

test "a close adds to a week's earlier totals, and doesn't replace them" {
  var before = loaded()
  before.paid_weeks.put(("ann", january(4)), WeekTotals { piecework: 7, minutes: 60 })
  var after = copy before
  after.close_with(week_with(["T1", "T2"], [4, 5]))
  expect find_fault(before, after) == :weeks

  after.paid_weeks.put(("ann", january(4)), WeekTotals { piecework: 107, minutes: 17 * 60 })
  expect find_fault(before, after) is none
}

test "a close can't change a debt unless a slip's lines do" {
  for worker in ["ann", "bo"] {
    made_up = broken_rule(loaded(), state => {
      state.close_with(week_with(["T1", "T2"], [4, 5]))
      state.debts.put((worker, 1), 5)
    })

    expect made_up.contains("each debt")
  }

  outcome = each(Outcome { forgiven: 5, owing: 0 }, Outcome { forgiven: 0, owing: 5 })
  only_on_slip = broken_rule(loaded(), state => {
    state.close_with(week_with(["T1", "T2"], [4, 5]))
    _ = state.slips.update((1, "ann"), slip => slip.set_debt(outcome))
  })

  expect only_on_slip.contains("each debt")
}
