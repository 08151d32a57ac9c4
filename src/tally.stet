// The tickets for one operation on one bundle, and how many pieces each may be paid for. Other
// modules can't write a Tally's fields.
//
// Closing a period doesn't edit its tickets. A ticket has been paid once its period is before the
// open one, and so has a correction, so each method is told which that is.
import time
import server/store
import ./calendar { Period }
import ./rejection { Rejection }
import ./values { Name, PieceCount, Pieces, Rate }

const max_tickets = 100

pub data Ticket { id: Name, worker: Name, date: time.Date, pieces: Pieces }

// The last change to the pieces of a ticket that had been paid.
pub data Correction {
  period: Period,            // the one whose slip it goes on
  paid_earlier: PieceCount,  // the pieces that the slips before that paid for
  rate: Rate,                // the one that the ticket closed with
}

// A ticket's part of the bundle.
pub data Share {
  ticket: Ticket,
  period: Period,            // the one whose slip it goes on
  allowed: PieceCount,       // what the ticket says, unless a supervisor has changed that
  is_held: Bool = false,     // while there's a dispute
  settled_by: Text? = none,  // the last supervisor to decide on it
  correction: Correction? = none,
} where allowed <= ticket.pieces

pub data Award { ticket: Name, pieces: PieceCount }

// What to do with an award for a ticket that has been paid. `rates` has the rate that each such
// ticket closed with.
pub type OnPaid = refuse | correct(rates: Map<Name, Rate>)

// The pieces that its slip pays for.
pub fn Share.payable(self) -> PieceCount {
  if @is_held { 0 } else { @allowed }
}

pub fn Share.is_paid(self, open: Period) -> Bool { @period < open and not @is_held }

// The correction that goes on this period's slip.
pub fn Share.correction_in(self, period: Period) -> Correction? {
  if @correction is some(it) and it.period == period { it } else { none }
}

// The pieces that closed slips have paid for, net of their corrections.
pub fn Share.pieces_paid(self, open: Period) -> PieceCount {
  if not @is_paid(open) { return 0 }
  @correction_in(open)?.paid_earlier else @allowed
}

pub type Tally {
  pub readonly style: Name,
  pub readonly size: Pieces,
  pub readonly shares: List<Share> = [],
  pub readonly version: Int = 0,  // counts its changes, so that a stale decision can be refused
}
  // **Pieces.** No more pieces are paid for than the bundle has.
  claim @shares.sum(share => if share.is_held { 0 } else { share.allowed }) <= @size

  // **Disputes.** Pay is held exactly when more pieces are claimed than the bundle has.
  claim @shares.any(share => share.is_held) == (@shares.sum(share => share.allowed) > @size)

  // **Versions.** A tally that has changed never has a version that it had before.
  claim every method { @version > old @version or identical(self, old self) }

pub Tally is store.Row

pub fn Tally.new(style: Name, size: Pieces) -> Tally { Tally { style, size } }

pub fn Tally.is_disputed(self) -> Bool { @shares.any(share => share.is_held) }

pub fn Tally.claimed(self) -> Int { @shares.sum(share => share.allowed) }

pub fn Tally.share_of(self, ticket: Name) -> read Share? {
  @shares.first_where(share => share.ticket.id == ticket)
}

pub fn Tally.add(edit self, ticket: Ticket, period: Period, open: Period) {
  require period >= open
  claim succeeds == (old @shares.size < max_tickets)
  claim keeps_paid(old @shares, @shares, open)
  claim if succeeds { @claimed() == old @claimed() + ticket.pieces }

  // The new share is all of this ticket, in this period. The others may only be held.
  claim if succeeds {
    differ_only_in_holds(old @shares + [Share { ticket, period, allowed: ticket.pieces }], @shares)
  }

  claim @size == old @size

  if @shares.size >= max_tickets { fail Rejection.quota }
  @revise(@shares + [Share { ticket, period, allowed: ticket.pieces }], @size, open)
}

// Gives these tickets their pieces. The others keep what they had.
pub fn Tally.decide(edit self, awards: [Award], on_paid: OnPaid, supervisor: Str, open: Period) {
  // It's refused only for an award that can't be given, or for too many pieces in all.
  claim succeeds
    == (every award in awards { can_give(award, old @shares, on_paid, open) }
      and (old @shares).sum(share => pieces_awarded(share, awards)) <= old @size)

  // **Awards.** Each ticket can then be paid for just what the supervisor awarded.
  claim if succeeds { gives_awards(old @shares, @shares, awards) }

  claim if succeeds { not @is_disputed() and @version > old @version }
  claim if on_paid is :refuse { keeps_paid(old @shares, @shares, open) }
  claim corrects_only(old @shares, @shares, on_paid, open)
  claim @size == old @size

  var shares = copy @shares
  for done, award in awards {
    invariant every earlier in awards[..done] { can_give(earlier, @shares, on_paid, open) }
    invariant shares.size == @shares.size and every index, share in @shares {
      shares[index].ticket == share.ticket
        and shares[index].period == share.period
        and shares[index].is_held == share.is_held
        and shares[index].allowed == pieces_awarded(share, awards[..done])
    }

    invariant corrects_only(@shares, shares, on_paid, open)

    prove can_give(award, shares, on_paid, open) == can_give(award, @shares, on_paid, open)
    shares = with_award(shares, award, on_paid, supervisor, open)
  }

  if shares.sum(share => share.allowed) > @size { fail Rejection.over_bundle }
  @revise(shares, @size, open)
}

fn with_award(
  shares: [Share],
  award: Award,
  on_paid: OnPaid,
  supervisor: Str,
  open: Period,
) -> List<Share> {
  claim succeeds == can_give(award, shares, on_paid, open)

  if not shares.any(share => share.ticket.id == award.ticket) { fail Rejection.no_ticket }
  for share in shares {
    if share.ticket.id != award.ticket { continue }
    if share.is_paid(open) and on_paid is :refuse { fail Rejection.paid }
    if award.pieces > share.ticket.pieces { fail Rejection.over_ticket }
  }

  shares.map(share => {
    if share.ticket.id != award.ticket { return share }
    correction = if share.is_paid(open) and on_paid is :correct(rates) {
      rate = rates.get(award.ticket) else panic("each paid ticket that's awarded has its rate")
      share.correction_to(award.pieces, rate, open)
    } else {
      share.correction
    }

    Share { ..share, allowed: award.pieces, settled_by: copy supervisor, correction }
  })
}

// Returns none if those are the pieces that it has been paid for.
fn Share.correction_to(self, pieces: PieceCount, rate: Rate, open: Period) -> Correction? {
  paid_earlier = @pieces_paid(open)
  if pieces == paid_earlier { none } else { Correction { period: open, paid_earlier, rate } }
}

// Corrects the bundle's size, which may begin or end a dispute.
pub fn Tally.resize(edit self, size: Pieces, open: Period) {
  claim succeeds
    == (paid_pieces(old @shares, open) <= size and closed_pieces(old @shares, open) <= size)
  claim keeps_paid(old @shares, @shares, open)
  claim if succeeds { @size == size }
  claim differ_only_in_holds(old @shares, @shares)

  if max(paid_pieces(@shares, open), closed_pieces(@shares, open)) > size { fail Rejection.paid }
  @revise(@shares, size, open)
}

// In a dispute every unpaid ticket is held, since the first to be loaded needn't be the right one.
fn Tally.revise(edit self, shares: [Share], size: Pieces, open: Period) {
  proved require closed_pieces(shares, open) <= size

  is_over = shares.sum(share => share.allowed) > size
  @shares = shares.map(share => Share { ..share, is_held: is_over and not share.is_paid(open) })
  @size = size
  @version += 1
}

// What closed slips have paid for so far.
fn paid_pieces(shares: [Share], open: Period) -> Int {
  claim result == shares.sum(share => net_paid(share, open))

  shares.sum(share => share.pieces_paid(open))
}

// What the same tickets will have been paid for, once the open period's corrections are.
fn closed_pieces(shares: [Share], open: Period) -> Int {
  claim result == shares.sum(it => if it.period < open and not it.is_held { it.allowed } else { 0 })

  shares.sum(share => if share.is_paid(open) { share.allowed } else { 0 })
}

// The pieces on the slips before this period, which is the open one or a later one.
pub spec fn net_paid(share: Share, period: Int) -> Int {
  if share.period >= period or share.is_held { return 0 }
  if share.correction is some(it) and it.period == period { it.paid_earlier } else { share.allowed }
}

// A ticket that has been paid stays just as it is.
spec fn keeps_paid(before: [Share], after: [Share], open: Period) -> Bool {
  before.size <= after.size and every index, share in before {
    if share.period < open and not share.is_held { after[index] == share }
  }
}

// **Corrections.** A paid ticket changes only by a correction. It's then still not held, and what
// it has been paid for stands. Any difference is due in the open period, at the rate that's given.
spec fn corrects_only(before: [Share], after: [Share], on_paid: OnPaid, open: Period) -> Bool {
  before.size == after.size and every index, share in before {
    if share.period >= open or share.is_held {
      after[index].correction == share.correction
    } else {
      after[index] == share
        or (on_paid is :correct(rates)
          and rates.get(share.ticket.id) is some(rate)
          and is_corrected(share, after[index], rate, open))
    }
  }
}

spec fn is_corrected(before: Share, after: Share, rate: Rate, open: Period) -> Bool {
  not after.is_held
    and if after.correction is some(it) {
      it.period == open
        and it.rate == rate
        and it.paid_earlier == net_paid(before, open)
        and it.paid_earlier != after.allowed
    } else {
      after.allowed == net_paid(before, open)
    }
}

spec fn differ_only_in_holds(before: [Share], after: [Share]) -> Bool {
  before.size == after.size and every index, share in before {
    after[index] == Share { ..share, is_held: after[index].is_held }
  }
}

pub spec fn gives_awards(before: [Share], after: [Share], awards: [Award]) -> Bool {
  before.size == after.size and every index, share in before {
    after[index].ticket == share.ticket
      and after[index].period == share.period
      and after[index].allowed == pieces_awarded(share, awards)
  }
}

// Whether the award is for one of these tickets that may be changed, and claims as much.
spec fn can_give(award: Award, shares: [Share], on_paid: OnPaid, open: Period) -> Bool {
  shares.any(share => share.ticket.id == award.ticket) and every share in shares {
    if share.ticket.id == award.ticket {
      (share.period >= open or share.is_held or on_paid is :correct(_))
        and award.pieces <= share.ticket.pieces
    }
  }
}

// The last award for this ticket, or what it had if there's none.
spec fn pieces_awarded(share: Share, awards: [Award]) -> Int {
  last = awards.last() else return share.allowed
  if last.ticket == share.ticket.id { return last.pieces }
  pieces_awarded(share, awards[..awards.size - 1])
}
