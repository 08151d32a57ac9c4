// The rules that every change to the stored data has to follow, whatever request makes it.
// `State.rules` runs them. The log names only the first one that's broken.
import server/saved_state { Tx }
import ./attendance { Attendance }
import ./audit
import ./calendar { Period }
import ./state { State, TallyKey }
import ./tally { Share, Tally, Ticket }
import ./values { Name, PieceCount }

fn closes(before: State, after: State) -> Bool { after.open_period != before.open_period }

// ## Checked and proved
//
// `keeps_rule` checks a rule on every change, and `proved require` has each request prove that the
// check will pass. The prover needs the result to be named, and required on the next line. Those
// lines aren't in a helper, since a failed proof would then point there, and not say which rule
// failed. Call these straight from `State.rules`, or the proof isn't passed on to the requests.

pub fn protect_closed_slips(before: State, after: State, edit tx: Tx) {
  kept = tx.keeps_rule(
    "a closed slip is never changed or removed",
    after.slips.all_old_rows(before.slips, _ => false),
  )
  proved require kept
}

pub fn allow_slips_only_at_close(before: State, after: State, edit tx: Tx) {
  open = before.open_period
  kept = tx.keeps_rule(
    "a slip is saved only as its period closes",
    after.slips.all_changes(
      before.slips,
      (key, _, _) => key.0 == open and after.open_period == open + 1,
    ),
  )
  proved require kept
}

pub fn allow_closes_only_in_turn(before: State, after: State, edit tx: Tx) {
  open = before.open_period
  kept = tx.keeps_rule(
    "periods close one at a time, with no disputes, and never reopen",
    after.open_period == open
      or (after.open_period == open + 1 and after.count_disputes(open) == 0),
  )
  proved require kept
}

pub fn protect_closings(before: State, after: State, edit tx: Tx) {
  open = before.open_period
  kept = tx.keeps_rule(
    "a closing is recorded as its period closes, and never changes",
    after.closings.all_changes(
      before.closings,
      (period, earlier, _) => closes(before, after) and period == open and earlier is none,
    ) and (not closes(before, after) or after.closings.has(open)),
  )
  proved require kept
}

pub fn protect_paid_weeks(before: State, after: State, edit tx: Tx) {
  kept = tx.keeps_rule(
    "what a week has been paid for changes only at a close",
    closes(before, after) or after.paid_weeks.all_changes(before.paid_weeks, (_, _, _) => false),
  )
  proved require kept
}

pub fn protect_debts(before: State, after: State, edit tx: Tx) {
  open = before.open_period
  kept = tx.keeps_rule(
    "a debt is recorded only as its period closes",
    after.debts.all_changes(before.debts, (key, _, _) => closes(before, after) and key.1 == open),
  )
  proved require kept
}

pub fn protect_closed_deductions(before: State, after: State, edit tx: Tx) {
  open = before.open_period
  kept = tx.keeps_rule(
    "a deduction changes only while its day's period is open",
    after.deductions.all_changes(before.deductions, (key, _, _) => {
      not closes(before, after) and key.0 == open and after.calendar?.period_of(key.2) == open
    }),
  )
  proved require kept
}

pub fn protect_paid_time(before: State, after: State, edit tx: Tx) {
  open = before.open_period
  kept = tx.keeps_rule(
    "the time that has been paid for never changes",
    after.attendance.all_changes(
      before.attendance,
      (_, earlier, later) => minutes_paid(open, earlier) == minutes_paid(open, later),
    ),
  )
  proved require kept
}

// How much of a day is on the slips before this period.
pub fn minutes_paid(period: Period, day: Attendance?) -> Int {
  it = day else return 0
  if it.period < period { it.minutes } else { it.paid_earlier }
}

pub fn protect_calendar(before: State, after: State, edit tx: Tx) {
  kept = tx.keeps_rule(
    "the calendar never changes once it's in use",
    after.calendar == before.calendar
      or (before.open_period == 1
        and before.tallies.size() == 0
        and before.attendance.size() == 0
        and before.deductions.size() == 0),
  )
  proved require kept
}

pub fn protect_closed_settings(before: State, after: State, edit tx: Tx) {
  kept = tx.keeps_rule(
    "a closed period's settings never change",
    after.settings.all_changes(before.settings, (from, _, _) => from >= before.open_period),
  )
  proved require kept
}

// ## Only checked
//
// These use `guard_rule`, which asks for no proof. They hold because the rows, counts and indexes
// that earlier changes saved agree with each other, whereas a proof starts from any rows at all.

pub fn protect_paid_tickets(before: State, after: State, edit tx: Tx) {
  open = before.open_period
  tx.guard_rule(
    "a closed period's tickets change only by a correction",
    after.tallies.all_changes(
      before.tallies,
      (_, earlier, later) => tickets_paid(open, earlier) == tickets_paid(open, later),
    ),
  )
}

data PaidTicket { ticket: Ticket, period: Period, is_held: Bool, pieces: PieceCount }

// The tickets on the slips before this period, with the pieces that those slips paid for.
fn tickets_paid(open: Period, tally: Tally?) -> List<PaidTicket> {
  it = tally else return []
  it.shares.filter(share => share.period < open).map(share => {
    Share { ticket, period, is_held, .. } = share
    PaidTicket { ticket, period, is_held, pieces: share.pieces_paid(open) }
  })
}

pub fn match_bundle_sizes(before: State, after: State, edit tx: Tx) {
  tx.guard_rule(
    "each tally has its bundle's size",
    after.tallies.all_changes(before.tallies, (key, _, _) => sizes_match(after, key))
      and after.bundles.all_changes(before.bundles, (name, _, _) => {
        after.tallies.all().under(name).keys().all(key => sizes_match(after, key))
      }),
  )
}

fn sizes_match(state: State, key: TallyKey) -> Bool {
  state.tallies.read(key, tally => tally.size) == state.bundles.get(key.0)?.size
}

pub fn audit_any_close(before: State, after: State, edit tx: Tx) {
  fault = if closes(before, after) { audit.find_fault(before, after) } else { none }
  tx.guard_rule("a period closes with each of its tickets paid once", fault != some(:tickets))
  tx.guard_rule("a period closes with each of its days listed once", fault != some(:days))
  tx.guard_rule(
    "a period closes with each of its deductions listed once",
    fault != some(:deductions),
  )
  tx.guard_rule("a close adds just its slips' work to the paid weeks", fault != some(:weeks))
  tx.guard_rule("a close changes each debt by just what its slip lists", fault != some(:debts))
}

// ## Only proved
//
// These never run, since checking them would slow a load or a close.

// A ticket that has been loaded is never removed, rewritten or moved to another period's slip.
pub spec fn keeps_tickets(before: State, after: State) -> Bool {
  every key: TallyKey {
    if before.tallies.row(key) is some(earlier) {
      after.tallies.row(key) is some(later) and has_tickets_of(earlier, later)
    }
  }
}

pub spec fn has_tickets_of(earlier: Tally, later: Tally) -> Bool {
  earlier.shares.size <= later.shares.size and every index, share in earlier.shares {
    later.shares[index].ticket == share.ticket and later.shares[index].period == share.period
  }
}

// A slip is saved only with its period's settings, and with lines for work that's due on it.
pub spec fn new_slips_are_backed(before: State, after: State) -> Bool {
  every key: (Period, Name) {
    if before.slips.row(key) is none and after.slips.row(key) is some(slip) {
      audit.is_backed(after, key.0, key.1, slip)
    }
  }
}
