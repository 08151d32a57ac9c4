// The stored data, and the lookups in it that several requests share.
import time
import server/saved_state
import server/store
import ./attendance { Attendance }
import ./audit
import ./calendar { Calendar, Period }
import ./pay { Settings, WeekTotals }
import ./recovery { WriteOff }
import ./rejection { Rejection }
import ./safeguards
import ./slip { Slip }
import ./tally { Tally }
import ./values { Balance, Name, Pieces, Price, Rate }

// Workers are listed so that a mistyped name is refused, and not paid.
pub data Worker {}

pub data Bundle { style: Name, size: Pieces }

pub data Closing { snapshot: Text, supervisor: Text, at: Moment }

// A bundle, and an operation on it.
pub type TallyKey = (Name, Name)

pub data TallyIndexes {
  ticket: store.Index<Name>,
  slip: store.Index<(Period, Name)>,  // each period and worker that it has a line for
  disputed: store.Index<Period>,      // each period that it has a held ticket for
}

pub TallyIndexes is store.Indexes<TallyKey, Tally> {
  fn add_keys(edit self, _key: TallyKey, tally: Tally) {
    for share in tally.shares {
      @ticket.add_unique(share.ticket.id)
      @slip.add((share.period, share.ticket.worker))
      if share.correction is some(it) { @slip.add((it.period, share.ticket.worker)) }
      if share.is_held { @disputed.add(share.period) }
    }
  }
}

// A worker, and a day.
pub type DayKey = (Name, time.Date)

pub data AttendanceIndexes { slip: store.Index<(Period, Name)> }

pub AttendanceIndexes is store.Indexes<DayKey, Attendance> {
  fn add_keys(edit self, key: DayKey, day: Attendance) { @slip.add((day.period, key.0)) }
}

// The period that a purchase is in, and its worker, day and item.
pub type PurchaseKey = (Period, Name, time.Date, Name)

// The tables that grow with every day's work are on disk.
pub type State {
  pub calendar: Calendar? = none,

  // The next period to close. All those before it are closed.
  pub open_period: Period = 1,
  pub closings: store.Table<Period, Closing> = store.Table(),
  pub slips: store.Table<(Period, Name), Slip, store.OnDisk> = store.Table(),

  // The work that closed slips have paid for, by worker and the first day of its week.
  pub paid_weeks: store.Table<DayKey, WeekTotals, store.OnDisk> = store.Table(),

  // What a worker owed after each period that changed it.
  pub debts: store.Table<(Name, Period), Balance, store.OnDisk> = store.Table(),

  // The most that a worker's slip for a period may forgive.
  pub write_offs: store.Table<(Period, Name), WriteOff, store.OnDisk> = store.Table(),

  // The price of each purchase. A canceled one has no row.
  pub deductions: store.Table<PurchaseKey, Price, store.OnDisk> = store.Table(),

  // By the first period that they apply to.
  pub settings: store.Table<Period, Settings> = store.Table(),

  pub workers: store.Table<Name, Worker> = store.Table(),
  pub bundles: store.Table<Name, Bundle, store.OnDisk> = store.Table(),
  pub tallies: store.Table<TallyKey, Tally, store.OnDisk, TallyIndexes> = store.Table(),
  pub attendance: store.Table<DayKey, Attendance, store.OnDisk, AttendanceIndexes> = store.Table(),

  // For the quotas on the places that tickets, corrections and deductions take.
  pub places_per_period: store.Table<Period, Int> = store.Table(),
  pub places_per_slip: store.Table<(Period, Name), Int, store.OnDisk> = store.Table(),

  // For the quota on days that go on a later period's slips than their own.
  pub late_days_per_period: store.Table<Period, Int> = store.Table(),

  // By style, operation and the first day that the rate applies to.
  pub rates: store.Table<(Name, Name, time.Date), Rate> = store.Table(),
}

// Data that's already saved has these tables under their old names.
pub State is store.Tables {
  places_per_period as "tickets_per_period"
  places_per_slip as "tickets_per_slip"
}

pub const database = saved_state.Database<State>.new()

pub State is saved_state.Stored {
  // This runs after every change, and nothing is saved if a rule is broken.
  fn rules(before: State, after: State, edit tx: saved_state.Tx) {
    // These are checked, and also proved for every request.
    safeguards.protect_closed_slips(before, after, edit tx)
    safeguards.allow_slips_only_at_close(before, after, edit tx)
    safeguards.allow_closes_only_in_turn(before, after, edit tx)
    safeguards.protect_closings(before, after, edit tx)
    safeguards.protect_paid_weeks(before, after, edit tx)
    safeguards.protect_debts(before, after, edit tx)
    safeguards.protect_closed_deductions(before, after, edit tx)
    safeguards.protect_paid_time(before, after, edit tx)
    safeguards.protect_calendar(before, after, edit tx)
    safeguards.protect_closed_settings(before, after, edit tx)

    // These are only checked.
    safeguards.protect_paid_tickets(before, after, edit tx)
    safeguards.match_bundle_sizes(before, after, edit tx)
    safeguards.audit_any_close(before, after, edit tx)

    // These are only proved. They have to stay here, since only a function with such a line of its
    // own passes the proofs above on to its callers. The `if` lets tests break rules on purpose.
    if not tx.skips_proof {
      proved require safeguards.keeps_tickets(before, after)
      proved require safeguards.new_slips_are_backed(before, after)
    }
  }
}

pub fn State.known_calendar(self) -> Calendar { @calendar else fail Rejection.no_calendar }

pub fn State.check_worker(self, worker: Name) {
  if not @workers.has(worker) { fail Rejection.no_worker }
}

// Returns the period that work or a purchase on this date is in. The date has to have come.
pub fn State.checked_period_of(self, date: time.Date, today: time.Date) -> Period {
  if date > today { fail Rejection.future }
  @known_calendar().period_of(date) else fail Rejection.too_early
}

pub fn State.settings_for(self, period: Period) -> Settings? {
  claim if result is some(settings) { @has_settings(period, settings) }
  claim if result is none {
    every from: Period { from > period or @settings.row(from) is none }
  }

  var earlier = @settings.all().through(period).reversed()
  earlier.next()?.value()
}

// Whether these are the settings that begin last, of those that begin by this period.
pub spec fn State.has_settings(self, period: Period, settings: Settings) -> Bool {
  any from: Period {
    from <= period
      and @settings.row(from) == settings
      and every later: Period { not (from < later <= period) or @settings.row(later) is none }
  }
}

pub fn State.rate_on(self, style: Name, operation: Name, date: time.Date) -> Rate? {
  var earlier = @rates.all().under((style, operation)).through((style, operation, date)).reversed()
  earlier.next()?.value()
}

// What the worker owes on the slips before this period.
pub fn State.owed_before(self, period: Period, worker: Name) -> Balance {
  claim @has_debt(period, worker, result.units)

  var earlier = @debts.all().under(worker).before((worker, period)).reversed()
  earlier.next()?.value() else 0
}

// Whether that's the last debt that was recorded before this period, or is 0 and there's none.
pub spec fn State.has_debt(self, period: Period, worker: Name, cents: Int) -> Bool {
  (cents == 0 and every from: Period { from >= period or @debts.row((worker, from)) is none })
    or any from: Period {
      from < period and @debts.row((worker, from))?.units == cents and every later: Period {
        not (from < later < period) or @debts.row((worker, later)) is none
      }
    }
}

// Returns an empty Tally for an operation that has no tickets yet.
pub fn State.tally(self, key: TallyKey) -> Tally {
  claim if @tallies.row(key) is some(saved) { succeeds and identical(result, saved) }

  if @tallies.get(key) is some(tally) { return tally }
  bundle = @bundles.get(key.0) else fail Rejection.no_bundle
  Tally(bundle.style, bundle.size)
}

pub fn State.count_disputes(self, period: Period) -> Int {
  @tallies.count_by(it => it.disputed, period)
}
