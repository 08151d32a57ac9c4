// The tickets for one operation on one bundle, and how many pieces each may be paid for. Other
// modules can't write a Tally's fields.
//
// Closing a period doesn't edit its tickets. A ticket has been paid once its period is before the
// open one, so each method is told which that is.
import time
import server/store
import ./calendar { Period }
import ./rejection { Rejection }
import ./values { Name, PieceCount, Pieces }

const max_tickets = 100

pub data Ticket { id: Name, worker: Name, date: time.Date, pieces: Pieces }

// A ticket's part of the bundle.
pub data Share {
  ticket: Ticket,
  period: Period,            // the one whose slip it goes on
  allowed: PieceCount,       // what the ticket says, unless a supervisor has changed that
  is_held: Bool = false,     // while there's a dispute
  settled_by: Text? = none,  // the last supervisor to decide on it
} where allowed <= ticket.pieces

pub data Award { ticket: Name, pieces: PieceCount }

// The pieces that its slip pays for.
pub fn Share.payable(self) -> PieceCount {
  if @is_held { 0 } else { @allowed }
}

pub fn Share.is_paid(self, open: Period) -> Bool { @period < open and not @is_held }

pub type Tally {
  pub readonly style: Name,
  pub readonly size: Pieces,
  pub readonly shares: List<Share> = [],
  pub readonly version: Int = 0,  // counts its changes, so that a stale settlement can be refused
}
  // **Pieces.** No more pieces are paid for than the bundle has.
  claim @shares.sum(share => if share.is_held { 0 } else { share.allowed }) <= @size

  // **Disputes.** Pay is held exactly when more pieces are claimed than the bundle has.
  claim @shares.any(share => share.is_held) == (@shares.sum(share => share.allowed) > @size)

pub Tally is store.Row

pub fn Tally.new(style: Name, size: Pieces) -> Tally { Tally { style, size } }

pub fn Tally.is_disputed(self) -> Bool { @shares.any(share => share.is_held) }

pub fn Tally.claimed(self) -> Int { @shares.sum(share => share.allowed) }

pub fn Tally.share_of(self, ticket: Name) -> read Share? {
  @shares.first_where(share => share.ticket.id == ticket)
}

pub fn Tally.add(edit self, ticket: Ticket, period: Period, open: Period) {
  require period >= open
  claim succeeds == (old @shares.size < max_tickets)
  claim keeps_paid(old @shares, @shares, open)
  claim if succeeds { @claimed() == old @claimed() + ticket.pieces }

  if @shares.size >= max_tickets { fail Rejection.quota }
  @revise(@shares + [Share { ticket, period, allowed: ticket.pieces }], @size, open)
}

// Gives these tickets their pieces. The others keep what they had.
pub fn Tally.settle(edit self, awards: [Award], supervisor: Str, open: Period) {
  claim if succeeds { not @is_disputed() }
  claim keeps_paid(old @shares, @shares, open)

  var shares = copy @shares
  for award in awards {
    index =
      shares.find_where(share => share.ticket.id == award.ticket) else fail Rejection.no_ticket
    share = shares[index]
    if share.is_paid(open) { fail Rejection.paid }
    if award.pieces > share.ticket.pieces { fail Rejection.over_ticket }
    shares[index] = Share { ..share, allowed: award.pieces, settled_by: copy supervisor }
  }

  if shares.sum(share => share.allowed) > @size { fail Rejection.over_bundle }
  @revise(shares, @size, open)
}

// Corrects the bundle's size, which may begin or end a dispute.
pub fn Tally.resize(edit self, size: Pieces, open: Period) {
  claim succeeds == (paid_pieces(old @shares, open) <= size)
  claim keeps_paid(old @shares, @shares, open)
  claim if succeeds { @size == size }

  if paid_pieces(@shares, open) > size { fail Rejection.paid }
  @revise(@shares, size, open)
}

// In a dispute every unpaid ticket is held, since the first to be loaded needn't be the right one.
fn Tally.revise(edit self, shares: [Share], size: Pieces, open: Period) {
  proved require paid_pieces(shares, open) <= size

  is_over = shares.sum(share => share.allowed) > size
  @shares = shares.map(share => Share { ..share, is_held: is_over and not share.is_paid(open) })
  @size = size
  @version += 1
}

fn paid_pieces(shares: [Share], open: Period) -> Int {
  shares.sum(share => if share.is_paid(open) { share.allowed } else { 0 })
}

// **Paid is final.** A ticket that has been paid stays just as it is.
spec fn keeps_paid(before: [Share], after: [Share], open: Period) -> Bool {
  before.size <= after.size and every index, share in before {
    if share.period < open and not share.is_held { after[index] == share }
  }
}
