import ./fixtures { january }

fn ticket(id: Name, pieces: Pieces) -> Ticket {
  Ticket { id, worker: "ann", date: january(4), pieces }
}

fn award(name: Name, pieces: PieceCount) -> Award { Award { ticket: name, pieces } }

fn Tally.payable(self) -> List<Int> { @shares.map(share => Int(share.payable())) }

// A bundle of 20, with tickets for 12 and 8 in period 1.
fn shared_bundle() -> Tally {
  var tally = Tally("polo", 20)
  tally.add(ticket("T1", 12), 1, 1)
  tally.add(ticket("T2", 8), 1, 1)
  tally
}

test "one piece too many holds every unpaid ticket, until it's settled" {
  var tally = shared_bundle()
  expect tally.payable() == [12, 8]
  tally.add(ticket("T3", 1), 2, 1)
  expect tally.payable() == [0, 0, 0]

  expect tally.decide([], :refuse, "sue", 1) fails :over_bundle
  expect tally.decide([award("T1", 0), award("T3", 2)], :refuse, "sue", 1) fails :over_ticket
  expect tally.decide([award("T1", 0), award("T4", 0)], :refuse, "sue", 1) fails :no_ticket
  tally.decide([award("T1", 11)], :refuse, "sue", 1)
  expect tally.payable() == [11, 8, 1]
  expect tally.shares.map(share => share.settled_by is not none) == [true, false, false]
}

test "a settlement can give back pieces that an earlier one took away" {
  var tally = shared_bundle()
  tally.decide([award("T1", 0)], :refuse, "sue", 1)
  expect tally.payable() == [0, 8]
  tally.decide([award("T2", 7), award("T1", 12)], :refuse, "sam", 1)
  expect tally.payable() == [12, 7]
  expect tally.shares.all(share => share.settled_by == "sam")
}

test "a late ticket can't take pieces that have been paid" {
  var tally = shared_bundle()
  tally.add(ticket("T3", 5), 2, 2)
  expect tally.payable() == [12, 8, 0] and tally.is_disputed()
  expect tally.decide([award("T1", 7)], :refuse, "sue", 2) fails :paid
  expect tally.resize(19, 2) fails :paid
  tally.decide([award("T3", 0)], :refuse, "sue", 2)
  expect not tally.is_disputed()
}

test "correcting the size begins or ends a dispute" {
  var tally = shared_bundle()
  tally.resize(19, 1)
  expect tally.payable() == [0, 0]
  tally.resize(20, 1)
  expect tally.payable() == [12, 8]
}

// Gives pieces to T1 and T2, which closed at a rate of 2.
fn Tally.correct_both(edit self, first: PieceCount, second: PieceCount, open: Period) {
  rates = Map<Name, Rate>.of_pairs([("T1", 2), ("T2", 2)])
  @decide([award("T1", first), award("T2", second)], :correct(rates), "sue", open)
}

fn Tally.paid(self, open: Period) -> List<Int> { @shares.map(it => Int(it.pieces_paid(open))) }

test "a correction is measured from what has been paid, however often it's changed" {
  var tally = shared_bundle()
  for pieces in [0, 5] {
    tally.correct_both(pieces, 8, 2)
    expect tally.payable() == [pieces, 8] and tally.paid(2) == [12, 8]
    expect tally.shares[0].correction_in(2) == Correction { period: 2, paid_earlier: 12, rate: 2 }
    expect tally.shares[1].correction_in(2) is none
  }

  expect tally.paid(3) == [5, 8] and tally.shares[0].correction_in(3) is none
  tally.correct_both(12, 8, 3)
  expect tally.shares[0].correction_in(3)?.paid_earlier == 5
  tally.correct_both(5, 8, 3)
  expect tally.shares[0].correction_in(3) is none and tally.paid(3) == [5, 8]
}

test "a correction has to fit its ticket and its bundle, and is never held" {
  var tally = shared_bundle()
  tally.add(ticket("T3", 5), 2, 2)
  expect tally.correct_both(13, 0, 2) fails :over_ticket
  expect tally.correct_both(8, 8, 2) fails :over_bundle
  tally.correct_both(7, 8, 2)
  expect tally.payable() == [7, 8, 5]
  expect tally.decide([award("T1", 7)], :refuse, "sue", 2) fails :paid

  tally.add(ticket("T4", 1), 2, 2)
  expect tally.payable() == [7, 8, 0, 0]
}

test "a bundle has to fit the pieces paid so far, and the corrected ones" {
  var tally = shared_bundle()
  tally.correct_both(2, 8, 2)
  expect tally.resize(19, 2) fails :paid
  tally.resize(10, 3)

  // These are two totals, so pieces that move between tickets don't count twice.
  tally.correct_both(10, 0, 3)
  tally.resize(11, 3)
  tally.resize(10, 3)

  tally.resize(20, 3)
  tally.correct_both(12, 0, 3)
  expect tally.resize(11, 3) fails :paid
}

test "an operation takes a hundred tickets" {
  var tally = Tally("polo", 1_000)
  for number in 0..100 { tally.add(ticket("T{number}", 1), 1, 1) }

  expect tally.add(ticket("T100", 1), 1, 1) fails :quota
}
