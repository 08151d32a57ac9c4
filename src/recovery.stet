// What a worker comes to owe when a closed week turns out to have been overpaid, or a week can't
// cover its purchases, and how that's recovered from other earnings.
import time
import ./pay { Settings, WeekTotals, surplus_cents }
import ./values { Amount, Balance, Money }

pub type WriteOff = Money where 0 <= it <= 1_000_000

// What a slip starts from: the debt on the earlier ones, and the most that it may forgive.
pub data Debt { owed: Balance = 0, write_off: WriteOff = 0 }

// What it ends with. `owing` carries forward.
pub data Outcome { forgiven: Amount, owing: Balance }

// What one slip does to one week.
pub data Reckoning {
  start: time.Date,
  settings: Settings,
  paid: WeekTotals,       // its totals on the earlier slips
  worked: WeekTotals,     // those, with this slip's tickets, corrections and time
  deducted: Amount = 0,   // the purchases that this slip lists in it
  recovered: Amount = 0,  // what this slip takes from it toward a debt
}

// What the week's surplus doesn't cover, of what stands kept back and what this slip deducts.
pub fn Reckoning.returned(self) -> Amount {
  claim result.units == @cents_returned()

  max(@paid.kept_back + @deducted - pay.surplus(@settings, @worked), 0)
}

// What it then takes to keep the week's lines from summing below zero.
pub fn Reckoning.overpaid(self) -> Amount {
  claim result.units == @cents_overpaid()

  pay_change = pay.week_pay(@settings, @worked) - pay.week_pay(@settings, @paid)
  max(@deducted - pay_change - @returned(), 0)
}

// The part of those two that a write-off may cover, which leaves out this slip's purchases.
fn Reckoning.forgivable(self) -> Amount {
  claim result.units == @cents_forgivable()
  claim result.units <= @cents_returned() + @cents_overpaid()

  without_purchases = Reckoning { ..self, deducted: 0 }
  without_purchases.returned() + without_purchases.overpaid()
}

// The surplus that the slip adds to the week, less what its purchases take.
pub fn Reckoning.recoverable(self) -> Amount {
  claim result.units == @cents_recoverable()

  max(pay.surplus(@settings, @worked) - pay.surplus(@settings, @paid) - @deducted, 0)
}

// What the next slip to list this week has as its `paid`.
pub fn Reckoning.totals_once_paid(self) -> WeekTotals {
  claim result.piecework == @worked.piecework and result.minutes == @worked.minutes
  claim result.kept_back.units
    == @paid.kept_back.units + @deducted.units - @cents_returned() + @recovered.units

  // **Minimum.** Deductions and recovery leave the week its minimum and its overtime, even if hours
  // came late.
  claim if keeps_minimum(@settings, @paid) and @recovered.units <= @cents_recoverable() {
    keeps_minimum(@settings, result)
  }

  WeekTotals { ..@worked, kept_back: @paid.kept_back + @deducted - @returned() + @recovered }
}

// Sets what's recovered from each of a slip's weeks, which are in order.
pub fn recover(edit weeks: List<Reckoning>, debt: Debt) -> Outcome {
  claim weeks.size == (old weeks).size and every index, week in weeks {
    week == Reckoning { ..(old weeks)[index], recovered: week.recovered }
  }

  // **Debt.** All that was owed is recovered, forgiven or still owing.
  claim result.owing.units + result.forgiven.units
    == debt.owed.units + weeks.sum(week => week.cents_debt_change())

  // **Write-off.** It comes before any recovery, and its excess lapses. It covers just what would
  // be owed if the slip had no purchases.
  claim result.forgiven.units
    == min(debt.write_off.units, debt.owed.units + weeks.sum(week => week.cents_forgivable()))

  // **Recovery.** It takes only added surplus, and all of one week's before any of the next's.
  claim takes_in_order(weeks, result.owing)

  owed = debt.owed + weeks.sum(week => week.returned() + week.overpaid())
  forgiven = min(debt.owed + weeks.sum(week => week.forgivable()), debt.write_off)
  var owing = owed - forgiven
  for done in 0..weeks.size {
    invariant weeks.size == (old weeks).size and every index, week in weeks {
      week == Reckoning { ..(old weeks)[index], recovered: week.recovered }
    }

    invariant (owing + forgiven).units
      == debt.owed.units
        + weeks[..done].sum(week => week.cents_debt_change())
        + (old weeks)[done..].sum(week => week.cents_returned() + week.cents_overpaid())
    invariant takes_in_order(weeks[..done], owing)

    recovered = min(owing, weeks[done].recoverable())
    weeks[done].recovered = recovered
    owing -= recovered
  }

  Outcome { forgiven, owing }
}

// ## The rules, in cents

// How much more the week is worth than it was. A correction can make that negative.
pub spec fn Reckoning.cents_pay_change(self) -> Int {
  pay.week_cents(@settings, @worked.piecework.units, @worked.minutes)
    - pay.week_cents(@settings, @paid.piecework.units, @paid.minutes)
}

pub spec fn Reckoning.cents_returned(self) -> Int {
  max(@paid.kept_back.units + @deducted.units - surplus_cents(@settings, @worked), 0)
}

pub spec fn Reckoning.cents_overpaid(self) -> Int {
  max(-(@cents_pay_change() - @deducted.units + @cents_returned()), 0)
}

pub spec fn Reckoning.cents_recoverable(self) -> Int {
  max(surplus_cents(@settings, @worked) - surplus_cents(@settings, @paid) - @deducted.units, 0)
}

// What the week would leave its worker owing if the slip listed no purchases in it.
pub spec fn Reckoning.cents_forgivable(self) -> Int {
  max(max(@paid.kept_back.units - surplus_cents(@settings, @worked), -@cents_pay_change()), 0)
}

// How much the week adds to its worker's debt. Recovery can make that negative.
pub spec fn Reckoning.cents_debt_change(self) -> Int {
  @cents_returned() + @cents_overpaid() - @recovered.units
}

// What the week's lines sum to.
pub spec fn Reckoning.cents_on_slip(self) -> Int {
  @cents_pay_change() - @deducted.units + @cents_debt_change()
}

pub spec fn takes_in_order(weeks: [Reckoning], owing: Money) -> Bool {
  every index, week in weeks {
    week.recovered.units == week.cents_recoverable()
      or (week.recovered.units < week.cents_recoverable()
        and owing == 0
        and every later in index + 1..weeks.size { weeks[later].recovered == 0 })
  }
}

// **No harm from late work.** Only a correction can make a week overpaid. A week that gains surplus
// has gained at least as much pay, so recovery never takes its lines below zero.
pub proof fn only_corrections_cost(week: Reckoning) {
  require week.paid.minutes <= week.worked.minutes
  claim if week.paid.piecework <= week.worked.piecework { week.cents_pay_change() >= 0 }
  claim if week.recovered.units <= week.cents_recoverable() { week.cents_on_slip() >= 0 }

  if week.paid.piecework <= week.worked.piecework {
    pay.more_work_never_pays_less(
      week.settings, week.paid.piecework.units, week.paid.minutes, week.worked.piecework.units,
      week.worked.minutes,
    )
  }
}

// Whether what's left of the week's pay is at least its overtime, and the minimum for its hours.
pub spec fn keeps_minimum(settings: Settings, totals: WeekTotals) -> Bool {
  left = pay.week_cents(settings, totals.piecework.units, totals.minutes) - totals.kept_back.units
  overtime = pay.overtime_cents(settings, totals.piecework.units, totals.minutes)
  60 * (left - overtime) >= settings.minimum.units * totals.minutes
}
