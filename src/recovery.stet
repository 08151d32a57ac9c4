// What a worker comes to owe when a closed week turns out to have been overpaid, or a week can't
// cover its purchases, and how that's recovered from other earnings.
import time
import ./pay { Earnings, Settings, Work, surplus_cents }
import ./values { Money }

pub type WriteOff = Money where 0 <= it <= 1_000_000

// What a slip starts from: the debt on the earlier ones, and the most that it may forgive.
pub data Debt { owed: Earnings = 0, write_off: WriteOff = 0 }

// What it ends with. `owing` carries forward.
pub data Outcome { forgiven: Earnings, owing: Earnings }

// What one slip does to one week.
pub data Reckoning {
  start: time.Date,
  settings: Settings,
  paid: Work,               // its totals on the earlier slips
  work: Work,               // those, with this slip's tickets, corrections and time
  deducted: Earnings = 0,   // the purchases that this slip lists in it
  recovered: Earnings = 0,  // what this slip recovers from it
}

// What has been recovered or deducted from the week, and isn't covered by its surplus.
pub fn Reckoning.returned(self) -> Earnings {
  claim result.units == @cents_returned()

  max(@paid.recovered + @deducted - pay.surplus(@settings, @work), 0)
}

// What it then takes to keep the week's lines from summing below zero.
pub fn Reckoning.overpaid(self) -> Earnings {
  claim result.units == @cents_overpaid()

  added = pay.week_pay(@settings, @work) - pay.week_pay(@settings, @paid)
  max(@deducted - added - @returned(), 0)
}

// The part of those two that a write-off may cover, which leaves out this slip's purchases.
fn Reckoning.forgivable(self) -> Earnings {
  claim result.units == @cents_forgivable()
  claim result.units <= @cents_returned() + @cents_overpaid()

  without_purchases = Reckoning { ..self, deducted: 0 }
  without_purchases.returned() + without_purchases.overpaid()
}

// The surplus that the slip adds to the week, less what its purchases take.
pub fn Reckoning.recoverable(self) -> Earnings {
  claim result.units == @cents_recoverable()

  max(pay.surplus(@settings, @work) - pay.surplus(@settings, @paid) - @deducted, 0)
}

// The week's totals once the slip has been paid.
pub fn Reckoning.totals(self) -> Work {
  claim result.piecework == @work.piecework and result.minutes == @work.minutes
  claim result.recovered.units
    == @paid.recovered.units + @deducted.units - @cents_returned() + @recovered.units

  // **Minimum.** Deductions and recovery leave the week its minimum and its overtime, even if hours
  // came late.
  claim if keeps_minimum(@settings, @paid) and @recovered.units <= @cents_recoverable() {
    keeps_minimum(@settings, result)
  }

  Work { ..@work, recovered: @paid.recovered + @deducted - @returned() + @recovered }
}

// Sets what's recovered from each of a slip's weeks, which are in order.
pub fn recover(edit weeks: List<Reckoning>, debt: Debt) -> Outcome {
  claim weeks.size == (old weeks).size and every index, week in weeks {
    week == Reckoning { ..(old weeks)[index], recovered: week.recovered }
  }

  // **Debt.** All that was owed is recovered, forgiven or still owing.
  claim result.owing.units + result.forgiven.units
    == debt.owed.units + weeks.sum(week => week.cents_owed())

  // **Write-off.** It comes before any recovery, and its excess lapses. It covers just what would
  // be owed if the slip had no purchases.
  claim result.forgiven.units
    == min(debt.write_off.units, debt.owed.units + weeks.sum(week => week.cents_forgivable()))

  // **Recovery.** It takes only added surplus, and all of one week's before any of the next's.
  claim takes_in_order(weeks, result.owing)

  owed = debt.owed + weeks.sum(week => week.returned() + week.overpaid())
  forgiven = min(debt.owed + weeks.sum(week => week.forgivable()), debt.write_off)
  var owing = owed - forgiven
  for done in 0..weeks.size {
    invariant weeks.size == (old weeks).size and every index, week in weeks {
      week == Reckoning { ..(old weeks)[index], recovered: week.recovered }
    }

    invariant (owing + forgiven).units
      == debt.owed.units
        + weeks[..done].sum(week => week.cents_owed())
        + (old weeks)[done..].sum(week => week.cents_returned() + week.cents_overpaid())
    invariant takes_in_order(weeks[..done], owing)

    recovered = min(owing, weeks[done].recoverable())
    weeks[done].recovered = recovered
    owing -= recovered
  }

  Outcome { forgiven, owing }
}

// ## The rules, in cents

// How much more the week is worth than it was. A correction can make that negative.
pub spec fn Reckoning.cents_added(self) -> Int {
  pay.week_cents(@settings, @work.piecework.units, @work.minutes)
    - pay.week_cents(@settings, @paid.piecework.units, @paid.minutes)
}

pub spec fn Reckoning.cents_returned(self) -> Int {
  max(@paid.recovered.units + @deducted.units - surplus_cents(@settings, @work), 0)
}

pub spec fn Reckoning.cents_overpaid(self) -> Int {
  max(-(@cents_added() - @deducted.units + @cents_returned()), 0)
}

pub spec fn Reckoning.cents_recoverable(self) -> Int {
  max(surplus_cents(@settings, @work) - surplus_cents(@settings, @paid) - @deducted.units, 0)
}

// What the week would leave its worker owing if the slip listed no purchases in it.
pub spec fn Reckoning.cents_forgivable(self) -> Int {
  max(max(@paid.recovered.units - surplus_cents(@settings, @work), -@cents_added()), 0)
}

// How much the week adds to its worker's debt.
pub spec fn Reckoning.cents_owed(self) -> Int {
  @cents_returned() + @cents_overpaid() - @recovered.units
}

// What the week's lines sum to.
pub spec fn Reckoning.cents_paid(self) -> Int { @cents_added() - @deducted.units + @cents_owed() }

pub spec fn takes_in_order(weeks: [Reckoning], owing: Money) -> Bool {
  every index, week in weeks {
    week.recovered.units == week.cents_recoverable()
      or (week.recovered.units < week.cents_recoverable()
        and owing == 0
        and every later in index + 1..weeks.size { weeks[later].recovered == 0 })
  }
}

// **No harm from late work.** Only a correction can make a week overpaid. A week that gains surplus
// has gained at least as much pay, so recovery never takes its lines below zero.
pub proof fn only_corrections_cost(week: Reckoning) {
  require week.paid.minutes <= week.work.minutes
  claim if week.paid.piecework <= week.work.piecework { week.cents_added() >= 0 }
  claim if week.recovered.units <= week.cents_recoverable() { week.cents_paid() >= 0 }

  if week.paid.piecework <= week.work.piecework {
    pay.more_work_never_pays_less(
      week.settings, week.paid.piecework.units, week.paid.minutes, week.work.piecework.units,
      week.work.minutes,
    )
  }
}

// Whether what's left of the week's pay is at least its overtime, and the minimum for its hours.
pub spec fn keeps_minimum(settings: Settings, work: Work) -> Bool {
  left = pay.week_cents(settings, work.piecework.units, work.minutes) - work.recovered.units
  overtime = pay.overtime_cents(settings, work.piecework.units, work.minutes)
  60 * (left - overtime) >= settings.minimum.units * work.minutes
}
