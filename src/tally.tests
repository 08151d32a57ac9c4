fn ticket(id: Name, pieces: Pieces) -> Ticket {
  Ticket { id, worker: "ann", date: time.Date { year: 2027, month: 1, day: 4 }, pieces }
}

fn award(name: Name, pieces: PieceCount) -> Award { Award { ticket: name, pieces } }

fn Tally.payable(self) -> List<Int> { @shares.map(share => Int(share.payable())) }

// A bundle of 20, with tickets for 12 and 8 in period 1.
fn shared_bundle() -> Tally {
  var tally = Tally("polo", 20)
  tally.add(ticket("T1", 12), 1, 1)
  tally.add(ticket("T2", 8), 1, 1)
  tally
}

test "one piece too many holds every unpaid ticket, until it's settled" {
  var tally = shared_bundle()
  expect tally.payable() == [12, 8]
  tally.add(ticket("T3", 1), 2, 1)
  expect tally.payable() == [0, 0, 0]

  expect tally.settle([], "sue", 1) fails :over_bundle
  expect tally.settle([award("T1", 0), award("T3", 2)], "sue", 1) fails :over_ticket
  expect tally.settle([award("T1", 0), award("T4", 0)], "sue", 1) fails :no_ticket
  tally.settle([award("T1", 11)], "sue", 1)
  expect tally.payable() == [11, 8, 1]
  expect tally.shares.map(share => share.settled_by is not none) == [true, false, false]
}

test "a settlement can give back pieces that an earlier one took away" {
  var tally = shared_bundle()
  tally.settle([award("T1", 0)], "sue", 1)
  expect tally.payable() == [0, 8]
  tally.settle([award("T2", 7), award("T1", 12)], "sam", 1)
  expect tally.payable() == [12, 7]
  expect tally.shares.all(share => share.settled_by == "sam")
}

test "a late ticket can't take pieces that have been paid" {
  var tally = shared_bundle()
  tally.add(ticket("T3", 5), 2, 2)
  expect tally.payable() == [12, 8, 0] and tally.is_disputed()
  expect tally.settle([award("T1", 7)], "sue", 2) fails :paid
  expect tally.resize(19, 2) fails :paid
  tally.settle([award("T3", 0)], "sue", 2)
  expect not tally.is_disputed()
}

test "correcting the size begins or ends a dispute" {
  var tally = shared_bundle()
  tally.resize(19, 1)
  expect tally.payable() == [0, 0]
  tally.resize(20, 1)
  expect tally.payable() == [12, 8]
}

test "an operation takes a hundred tickets" {
  var tally = Tally("polo", 1_000)
  for number in 0..100 { tally.add(ticket("T{number}", 1), 1, 1) }

  expect tally.add(ticket("T100", 1), 1, 1) fails :quota
}
