// What a worker comes to owe when a closed week turns out to have been overpaid.
import time
import ./pay { Earnings, Settings, Work }

// A week's totals on the earlier slips, and once the next slip's work is added to them.
pub data Reckoning { start: time.Date, settings: Settings, paid: Work, work: Work }

// What it takes to keep the week's lines from summing below zero.
pub fn Reckoning.overpaid(self) -> Earnings {
  claim result.units == max(-@cents_added(), 0)

  max(pay.week_pay(@settings, @paid) - pay.week_pay(@settings, @work), 0)
}

// How much more the week is worth than it was. A correction can make that negative.
pub spec fn Reckoning.cents_added(self) -> Int {
  pay.week_cents(@settings, @work.piecework.units, @work.minutes)
    - pay.week_cents(@settings, @paid.piecework.units, @paid.minutes)
}
