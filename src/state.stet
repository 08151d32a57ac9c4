// The stored data, and the rules that every change to it has to follow.
import time
import server/saved_state
import server/store
import ./attendance { Attendance }
import ./audit
import ./calendar { Calendar, Period }
import ./pay { Settings, WeekTotals }
import ./recovery { WriteOff }
import ./rejection { Rejection }
import ./slip { Slip }
import ./tally { Share, Tally, Ticket }
import ./values { Balance, Name, PieceCount, Pieces, Price, Rate }

// Workers are listed so that a mistyped name is refused, and not paid.
pub data Worker {}

pub data Bundle { style: Name, size: Pieces }

pub data Closing { snapshot: Text, supervisor: Text, at: Moment }

// A bundle, and an operation on it.
pub type TallyKey = (Name, Name)

pub data TallyIndexes {
  ticket: store.Index<Name>,
  slip: store.Index<(Period, Name)>,  // each period and worker that it has a line for
  disputed: store.Index<Period>,      // each period that it has a held ticket for
}

pub TallyIndexes is store.Indexes<TallyKey, Tally> {
  fn add_keys(edit self, _key: TallyKey, tally: Tally) {
    for share in tally.shares {
      @ticket.add_unique(share.ticket.id)
      @slip.add((share.period, share.ticket.worker))
      if share.correction is some(it) { @slip.add((it.period, share.ticket.worker)) }
      if share.is_held { @disputed.add(share.period) }
    }
  }
}

// A worker, and a day.
pub type DayKey = (Name, time.Date)

pub data AttendanceIndexes { slip: store.Index<(Period, Name)> }

pub AttendanceIndexes is store.Indexes<DayKey, Attendance> {
  fn add_keys(edit self, key: DayKey, day: Attendance) { @slip.add((day.period, key.0)) }
}

// The period that a purchase is in, and its worker, day and item.
pub type PurchaseKey = (Period, Name, time.Date, Name)

// The tables that grow with every day's work are on disk.
pub type State {
  pub calendar: Calendar? = none,

  // The next period to close. All those before it are closed.
  pub open_period: Period = 1,
  pub closings: store.Table<Period, Closing> = store.Table(),
  pub slips: store.Table<(Period, Name), Slip, store.OnDisk> = store.Table(),

  // The work that closed slips have paid for, by worker and the first day of its week.
  pub paid_weeks: store.Table<DayKey, WeekTotals, store.OnDisk> = store.Table(),

  // What a worker owed after each period that changed it.
  pub debts: store.Table<(Name, Period), Balance, store.OnDisk> = store.Table(),

  // The most that a worker's slip for a period may forgive.
  pub write_offs: store.Table<(Period, Name), WriteOff, store.OnDisk> = store.Table(),

  // The price of each purchase. A canceled one has no row.
  pub deductions: store.Table<PurchaseKey, Price, store.OnDisk> = store.Table(),

  // By the first period that they apply to.
  pub settings: store.Table<Period, Settings> = store.Table(),

  pub workers: store.Table<Name, Worker> = store.Table(),
  pub bundles: store.Table<Name, Bundle, store.OnDisk> = store.Table(),
  pub tallies: store.Table<TallyKey, Tally, store.OnDisk, TallyIndexes> = store.Table(),
  pub attendance: store.Table<DayKey, Attendance, store.OnDisk, AttendanceIndexes> = store.Table(),

  // For the quotas on the places that tickets, corrections and deductions take.
  pub places_per_period: store.Table<Period, Int> = store.Table(),
  pub places_per_slip: store.Table<(Period, Name), Int, store.OnDisk> = store.Table(),

  // For the quota on days that go on a later period's slips than their own.
  pub late_days_per_period: store.Table<Period, Int> = store.Table(),

  // By style, operation and the first day that the rate applies to.
  pub rates: store.Table<(Name, Name, time.Date), Rate> = store.Table(),
}

// Data that's already saved has these tables under their old names.
pub State is store.Tables {
  places_per_period as "tickets_per_period"
  places_per_slip as "tickets_per_slip"
}

pub const database = saved_state.Database<State>.new()

pub State is saved_state.Stored {
  // This runs after every change, and nothing is saved if a rule is broken.
  fn rules(before: State, after: State, edit tx: saved_state.Tx) {
    open = before.open_period
    closes = after.open_period != open

    slips_are_fixed = after.slips.all_old_rows(before.slips, _ => false)
    kept_slips = tx.keeps_rule("a closed slip is never changed or removed", slips_are_fixed)
    proved require kept_slips

    made_by_closing = after.slips.all_changes(
      before.slips,
      (key, _, _) => key.0 == open and after.open_period == open + 1,
    )
    kept_saving = tx.keeps_rule("a slip is saved only as its period closes", made_by_closing)
    proved require kept_saving

    closes_in_turn = after.open_period == open
      or (after.open_period == open + 1 and after.count_disputes(open) == 0)
    kept_order = tx.keeps_rule(
      "periods close one at a time, with no disputes, and never reopen",
      closes_in_turn,
    )
    proved require kept_order

    closings_are_fixed = after.closings.all_changes(
      before.closings,
      (period, earlier, _) => closes and period == open and earlier is none,
    ) and (not closes or after.closings.has(open))
    kept_closings = tx.keeps_rule(
      "a closing is recorded as its period closes, and never changes",
      closings_are_fixed,
    )
    proved require kept_closings

    weeks_are_fixed = closes or after.paid_weeks.all_changes(before.paid_weeks, (_, _, _) => false)
    kept_weeks =
      tx.keeps_rule("what a week has been paid for changes only at a close", weeks_are_fixed)
    proved require kept_weeks

    debts_are_fixed = after.debts.all_changes(before.debts, (key, _, _) => closes and key.1 == open)
    kept_debts = tx.keeps_rule("a debt is recorded only as its period closes", debts_are_fixed)
    proved require kept_debts

    deductions_are_fixed = after.deductions.all_changes(
      before.deductions,
      (key, _, _) => not closes and key.0 == open and after.calendar?.period_of(key.2) == open,
    )
    kept_deductions =
      tx.keeps_rule("a deduction changes only while its day's period is open", deductions_are_fixed)
    proved require kept_deductions

    time_is_fixed = after.attendance.all_changes(
      before.attendance,
      (_, earlier, later) => minutes_paid(open, earlier) == minutes_paid(open, later),
    )
    kept_time = tx.keeps_rule("the time that has been paid for never changes", time_is_fixed)
    proved require kept_time

    calendar_is_fixed = after.calendar == before.calendar
      or (open == 1
        and before.tallies.size() == 0
        and before.attendance.size() == 0
        and before.deductions.size() == 0)
    kept_calendar = tx.keeps_rule("the calendar never changes once it's in use", calendar_is_fixed)
    proved require kept_calendar

    settings_are_fixed = after.settings.all_changes(before.settings, (from, _, _) => from >= open)
    kept_settings = tx.keeps_rule("a closed period's settings never change", settings_are_fixed)
    proved require kept_settings

    tickets_are_fixed = after.tallies.all_changes(
      before.tallies,
      (_, earlier, later) => tickets_paid(open, earlier) == tickets_paid(open, later),
    )
    tx.guard_rule("a closed period's tickets change only by a correction", tickets_are_fixed)

    sizes_match = after.tallies.all_changes(before.tallies, (key, _, _) => after.sizes_match(key))
      and after.bundles.all_changes(before.bundles, (name, _, _) => {
        after.tallies.all().under(name).keys().all(key => after.sizes_match(key))
      })

    tx.guard_rule("each tally has its bundle's size", sizes_match)

    // These are proved and never run, since checking them would slow a load or a close.
    if not tx.skips_proof {
      proved require keeps_tickets(before, after)

      // A slip is saved only with its period's settings, and with lines for work that's due on it.
      proved require every key: (Period, Name) {
        if before.slips.row(key) is none and after.slips.row(key) is some(slip) {
          audit.is_backed(after, key.0, key.1, slip)
        }
      }
    }

    fault = if closes { audit.find_fault(before, after) } else { none }
    tx.guard_rule("a period closes with each of its tickets paid once", fault != some(:tickets))
    tx.guard_rule("a period closes with each of its days listed once", fault != some(:days))
    tx.guard_rule(
      "a period closes with each of its deductions listed once",
      fault != some(:deductions),
    )
    tx.guard_rule("a close adds just its slips' work to the paid weeks", fault != some(:weeks))
    tx.guard_rule("a close changes each debt by just what its slip lists", fault != some(:debts))
  }
}

data PaidTicket { ticket: Ticket, period: Period, is_held: Bool, pieces: PieceCount }

// The tickets on the slips before this period, with the pieces that those slips paid for.
fn tickets_paid(open: Period, tally: Tally?) -> List<PaidTicket> {
  it = tally else return []
  it.shares.filter(share => share.period < open).map(share => {
    Share { ticket, period, is_held, .. } = share
    PaidTicket { ticket, period, is_held, pieces: share.pieces_paid(open) }
  })
}

// A ticket that has been loaded is never removed, rewritten or moved to another period's slip.
pub spec fn keeps_tickets(before: State, after: State) -> Bool {
  every key: TallyKey {
    if before.tallies.row(key) is some(earlier) {
      after.tallies.row(key) is some(later) and has_tickets_of(earlier, later)
    }
  }
}

pub spec fn has_tickets_of(earlier: Tally, later: Tally) -> Bool {
  earlier.shares.size <= later.shares.size and every index, share in earlier.shares {
    later.shares[index].ticket == share.ticket and later.shares[index].period == share.period
  }
}

// How much of a day is on the slips before this period.
pub fn minutes_paid(period: Period, day: Attendance?) -> Int {
  it = day else return 0
  if it.period < period { it.minutes } else { it.paid_earlier }
}

fn State.sizes_match(self, key: TallyKey) -> Bool {
  @tallies.read(key, tally => tally.size) == @bundles.get(key.0)?.size
}

pub fn State.known_calendar(self) -> Calendar { @calendar else fail Rejection.no_calendar }

pub fn State.check_worker(self, worker: Name) {
  if not @workers.has(worker) { fail Rejection.no_worker }
}

// Returns the period that work or a purchase on this date is in. The date has to have come.
pub fn State.checked_period_of(self, date: time.Date, today: time.Date) -> Period {
  if date > today { fail Rejection.future }
  @known_calendar().period_of(date) else fail Rejection.too_early
}

pub fn State.settings_for(self, period: Period) -> Settings? {
  claim if result is some(settings) { @has_settings(period, settings) }
  claim if result is none {
    every from: Period { from > period or @settings.row(from) is none }
  }

  var earlier = @settings.all().through(period).reversed()
  earlier.next()?.value()
}

// Whether these are the settings that begin last, of those that begin by this period.
pub spec fn State.has_settings(self, period: Period, settings: Settings) -> Bool {
  any from: Period {
    from <= period
      and @settings.row(from) == settings
      and every later: Period { not (from < later <= period) or @settings.row(later) is none }
  }
}

pub fn State.rate_on(self, style: Name, operation: Name, date: time.Date) -> Rate? {
  var earlier = @rates.all().under((style, operation)).through((style, operation, date)).reversed()
  earlier.next()?.value()
}

// What the worker owes on the slips before this period.
pub fn State.owed_before(self, period: Period, worker: Name) -> Balance {
  claim @has_debt(period, worker, result.units)

  var earlier = @debts.all().under(worker).before((worker, period)).reversed()
  earlier.next()?.value() else 0
}

// Whether that's the last debt that was recorded before this period, or is 0 and there's none.
pub spec fn State.has_debt(self, period: Period, worker: Name, cents: Int) -> Bool {
  (cents == 0 and every from: Period { from >= period or @debts.row((worker, from)) is none })
    or any from: Period {
      from < period and @debts.row((worker, from))?.units == cents and every later: Period {
        not (from < later < period) or @debts.row((worker, later)) is none
      }
    }
}

// Returns an empty Tally for an operation that has no tickets yet.
pub fn State.tally(self, key: TallyKey) -> Tally {
  claim if @tallies.row(key) is some(saved) { succeeds and identical(result, saved) }

  if @tallies.get(key) is some(tally) { return tally }
  bundle = @bundles.get(key.0) else fail Rejection.no_bundle
  Tally(bundle.style, bundle.size)
}

pub fn State.count_disputes(self, period: Period) -> Int {
  @tallies.count_by(it => it.disputed, period)
}
