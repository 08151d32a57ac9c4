// What a worker comes to owe when a closed week turns out to have been overpaid, and how that's
// recovered from later earnings.
import time
import ./pay { Earnings, Settings, Work, surplus_cents }
import ./values { Money }

pub type WriteOff = Money where 0 <= it <= 1_000_000

// What a slip starts from: the debt on the earlier ones, and the most that it may forgive.
pub data Debt { owed: Earnings = 0, write_off: WriteOff = 0 }

// What it ends with. `owing` carries forward.
pub data Outcome { forgiven: Earnings, owing: Earnings }

// What one slip does to one week.
pub data Reckoning {
  start: time.Date,
  settings: Settings,
  paid: Work,               // its totals on the earlier slips
  work: Work,               // those, with this slip's tickets, corrections and time
  recovered: Earnings = 0,  // what this slip recovers from it
}

// What was recovered from the week, and is no longer covered by its surplus.
pub fn Reckoning.returned(self) -> Earnings {
  claim result.units == @cents_returned()

  max(@paid.recovered - pay.surplus(@settings, @work), 0)
}

// What it then takes to keep the week's lines from summing below zero.
pub fn Reckoning.overpaid(self) -> Earnings {
  claim result.units == @cents_overpaid()

  max(pay.week_pay(@settings, @paid) - pay.week_pay(@settings, @work) - @returned(), 0)
}

pub fn Reckoning.added_surplus(self) -> Earnings {
  claim result.units == @cents_recoverable()

  max(pay.surplus(@settings, @work) - pay.surplus(@settings, @paid), 0)
}

// The week's totals once the slip has been paid.
pub fn Reckoning.totals(self) -> Work {
  claim result.piecework == @work.piecework and result.minutes == @work.minutes
  claim result.recovered.units == @paid.recovered.units - @cents_returned() + @recovered.units

  // **Minimum.** Recovery leaves the week its minimum and its overtime, even if hours came late.
  claim if keeps_minimum(@settings, @paid) and @recovered.units <= @cents_recoverable() {
    keeps_minimum(@settings, result)
  }

  Work { ..@work, recovered: @paid.recovered - @returned() + @recovered }
}

// Sets what's recovered from each of a slip's weeks, which are in order.
pub fn recover(edit weeks: List<Reckoning>, debt: Debt) -> Outcome {
  owed = debt.owed + weeks.sum(week => week.returned() + week.overpaid())
  forgiven = min(owed, debt.write_off)
  var owing = owed - forgiven
  for edit week in weeks {
    week.recovered = min(owing, week.added_surplus())
    owing -= week.recovered
  }

  Outcome { forgiven, owing }
}

// ## The rules, in cents

// How much more the week is worth than it was. A correction can make that negative.
pub spec fn Reckoning.cents_added(self) -> Int {
  pay.week_cents(@settings, @work.piecework.units, @work.minutes)
    - pay.week_cents(@settings, @paid.piecework.units, @paid.minutes)
}

pub spec fn Reckoning.cents_returned(self) -> Int {
  max(@paid.recovered.units - surplus_cents(@settings, @work), 0)
}

pub spec fn Reckoning.cents_overpaid(self) -> Int { max(-(@cents_added() + @cents_returned()), 0) }

pub spec fn Reckoning.cents_recoverable(self) -> Int {
  max(surplus_cents(@settings, @work) - surplus_cents(@settings, @paid), 0)
}

// How much the week adds to its worker's debt.
pub spec fn Reckoning.cents_owed(self) -> Int {
  @cents_returned() + @cents_overpaid() - @recovered.units
}

// What the week's lines sum to.
pub spec fn Reckoning.cents_paid(self) -> Int { @cents_added() + @cents_owed() }

// Whether what's left of the week's pay is at least its overtime, and the minimum for its hours.
pub spec fn keeps_minimum(settings: Settings, work: Work) -> Bool {
  left = pay.week_cents(settings, work.piecework.units, work.minutes) - work.recovered.units
  overtime = pay.overtime_cents(settings, work.piecework.units, work.minutes)
  60 * (left - overtime) >= settings.minimum.units * work.minutes
}
