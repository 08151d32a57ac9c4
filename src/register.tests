// The proof that a period closes with the reviewed slips relies on the snapshot to tell any two
// sets of slips apart.
import time
import ./fixtures { january, usual }
import ./pay { Settings, WeekTotals }
import ./slip { Week }
import ./tally { Share, Ticket }
import ./values { DayMinutes, PieceCount, Price, Rate }

const no_minimum: Settings = Settings { ..usual, minimum: 0 }

// What goes into a slip. With no minimum, and rates that round to nothing, each total is 0.00.
data Facts {
  worker: Name = "ann",
  ticket: Name = "T1",
  bundle: Name = "B1",
  operation: Name = "cuff",
  worked_on: time.Day = 4,
  pieces: PieceCount = 1,
  rate: Rate = 0,
  is_held: Bool = false,
  attended_on: time.Day = 4,
  minutes: DayMinutes = 60,
  is_late: Bool = false,
  purchase: (time.Day, Name, Price)? = none,
  settings: Settings = no_minimum,
}

fn Facts.slip(self) -> Slip {
  ticket = Ticket { id: @ticket, worker: @worker, date: january(@worked_on), pieces: 5 }
  share = Share { ticket, period: 2, allowed: @pieces, is_held: @is_held }
  var week = Week(january(4)), slip = Slip(@settings)
  week.add_ticket(@bundle, @operation, share, @rate)
  week.add_day(january(@attended_on), @minutes)
  if @purchase is some((day, item, price)) { week.add_deduction(january(day), item, price) }
  reckoning = week.reckon(@settings, WeekTotals {})
  if @is_late { slip.add_late_week(week, reckoning) } else { slip.add_week(week, reckoning) }
  slip
}

fn snapshot_with(slips: [Facts], period: Period = 2) -> Text {
  var register = Register(Calendar { start: january(4), weeks: 1 }, period)
  for facts in slips { register.add(facts.worker, facts.slip()) }

  expect register.total() == 0
  register.snapshot()
}

test "every detail of a slip is in the snapshot, wherever that slip comes" {
  variations: List<Facts> = [
    Facts {},
    Facts { worker: "bo" },
    Facts { ticket: "T2" },
    Facts { bundle: "B2" },
    Facts { operation: "hem" },
    Facts { bundle: "B1c", operation: "uff" },
    Facts { worked_on: 5 },
    Facts { pieces: 2 },
    Facts { rate: 0.0001 },
    Facts { is_held: true },
    Facts { attended_on: 5 },
    Facts { minutes: 61 },
    Facts { is_late: true },
    Facts { purchase: (4, "apron", 1) },
    Facts { purchase: (5, "apron", 1) },
    Facts { purchase: (4, "thread", 1) },
    Facts { purchase: (4, "apron", 2) },
    Facts { minutes: 0 },
    Facts { minutes: 0, settings: Settings { ..no_minimum, minimum: 1 } },
    Facts { settings: Settings { ..no_minimum, overtime_after: 39 * 60 } },
    Facts { settings: Settings { ..no_minimum, premium: 51 } },
  ]
  other = Facts { worker: "cy" }
  var snapshots: List<Text> = [snapshot_with([]), snapshot_with([], period: 3)]
  for facts in variations {
    snapshots.push(snapshot_with([facts]))
    snapshots.push(snapshot_with([facts, other]))
    snapshots.push(snapshot_with([other, facts]))
  }

  expect Set.of(snapshots).size == snapshots.size
}
