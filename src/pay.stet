// What a week's work pays. A fraction of a cent in the minimum or in overtime goes to the worker.
//
// A late ticket's week is worked out again by `extras`, both with and without it. So a change to
// this formula has to apply from some period on, as Settings do, and leave the earlier ones alone.
import server/store
import ./values { Amount, Money, PieceCount, Rate, WeekMinutes, hours_text }

pub type HourlyPay = Money where 0 <= it <= 1_000_000
pub type Percent = Int where 0 <= it <= 300

// Pay for pieces or for time.
pub type Earnings = Money where it >= 0

// Time beyond `overtime_after` in a week earns `premium` on top of what the work itself paid. So
// time and a half is a premium of 50.
pub data Settings { minimum: HourlyPay, overtime_after: WeekMinutes, premium: Percent }

pub fn Settings.text(self) -> Text { "{@minimum} {hours_text(@overtime_after)} {@premium}" }

// One worker's totals for one week, over all of the slips that list it.
pub data WeekTotals {
  piecework: Earnings = 0,
  minutes: WeekMinutes = 0,
  kept_back: Amount = 0,  // all that was deducted or recovered from it, less what was returned
}

// Data that's already saved has the field under this name.
pub WeekTotals is store.Row { kept_back as "recovered" }

// What's paid on top of the piecework.
pub data Extras { top_up: Earnings, overtime: Earnings }

// Each ticket is rounded by itself, so that it pays the same on whichever slip it appears.
pub fn ticket_pay(pieces: PieceCount, rate: Rate) -> Earnings {
  // It's pieces times rate, to the nearest cent, and half a cent goes up.
  claim -50 < 100 * result.units - pieces * rate.units <= 50

  Money.units((pieces * rate.units + 50) / 100)
}

pub fn overtime_minutes(settings: Settings, totals: WeekTotals) -> WeekMinutes {
  max(totals.minutes - settings.overtime_after, 0)
}

pub fn extras(settings: Settings, totals: WeekTotals) -> Extras {
  spec piecework = totals.piecework.units
  claim piecework + result.top_up.units == straight_cents(settings, piecework, totals.minutes)
  claim result.overtime.units == overtime_cents(settings, piecework, totals.minutes)

  top_up = max(minimum_pay(settings, totals) - totals.piecework, 0)
  over = overtime_minutes(settings, totals)
  if over == 0 { return Extras { top_up, overtime: 0 } }

  straight = totals.piecework + top_up
  overtime = straight.mul_div(over * settings.premium, totals.minutes * 100, :ceiling)
    else panic("the quotas keep a week's pay far below the largest integer")
  Extras { top_up, overtime }
}

pub fn week_pay(settings: Settings, totals: WeekTotals) -> Money {
  claim result.units == week_cents(settings, totals.piecework.units, totals.minutes)

  added = extras(settings, totals)
  totals.piecework + added.top_up + added.overtime
}

// What the week's tickets earn above the minimum. Only this can go toward a debt or a purchase.
pub fn surplus(settings: Settings, totals: WeekTotals) -> Earnings {
  claim result.units == surplus_cents(settings, totals)

  max(totals.piecework - minimum_pay(settings, totals), 0)
}

fn minimum_pay(settings: Settings, totals: WeekTotals) -> Money {
  Money.units((settings.minimum.units * totals.minutes).ceil_div(60))
}

// ## The rules, in cents

pub spec fn week_cents(settings: Settings, piecework: Int, minutes: Int) -> Int {
  straight_cents(settings, piecework, minutes) + overtime_cents(settings, piecework, minutes)
}

// The pay before overtime is the piecework or the minimum, whichever is more. So overtime never
// counts toward the minimum.
pub spec fn straight_cents(settings: Settings, piecework: Int, minutes: Int) -> Int {
  claim 60 * result >= settings.minimum.units * minutes

  max(piecework, (settings.minimum.units * minutes).ceil_div(60))
}

pub spec fn surplus_cents(settings: Settings, totals: WeekTotals) -> Int {
  max(totals.piecework.units - (settings.minimum.units * totals.minutes).ceil_div(60), 0)
}

// Each minute of overtime earns the premium on the week's average pay for a minute.
pub spec fn overtime_cents(settings: Settings, piecework: Int, minutes: Int) -> Int {
  over = minutes - settings.overtime_after
  if over <= 0 { return 0 }
  (straight_cents(settings, piecework, minutes) * over * settings.premium).ceil_div(minutes * 100)
}

// **No harm from more work.** Another ticket or another hour never lowers a week's pay.
pub proof fn more_work_never_pays_less(
  settings: Settings,
  piecework: Int,
  minutes: Int,
  more_piecework: Int,
  more_minutes: Int,
) {
  require 0 <= piecework <= more_piecework and 0 <= minutes <= more_minutes
  claim week_cents(settings, piecework, minutes)
    <= week_cents(settings, more_piecework, more_minutes)
  claim overtime_cents(settings, piecework, minutes)
    <= overtime_cents(settings, more_piecework, more_minutes)

  if minutes > settings.overtime_after {
    // Overtime's share of the week grows with the week, and so does the pay that it's a share of.
    spec over = minutes - settings.overtime_after
    spec more_over = more_minutes - settings.overtime_after
    spec base = straight_cents(settings, piecework, minutes) * settings.premium
    spec more_base = straight_cents(settings, more_piecework, more_minutes) * settings.premium
    prove over * more_minutes <= more_over * minutes  // That's the share, without dividing.
    rounding_keeps_order(base * over, minutes * 100, more_base * more_over, more_minutes * 100)
  }
}

proof fn rounding_keeps_order(a: Int, b: Int, c: Int, d: Int) {
  require b > 0 and d > 0 and a * d <= c * b
  claim a.ceil_div(b) <= c.ceil_div(d)

  spec rounded = c.ceil_div(d)
  prove c * b <= rounded * d * b
}
