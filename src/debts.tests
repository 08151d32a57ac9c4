import tasks
import server/scenarios
import ./client {
  accept, close_period, load_new, send, send_correction, sign_in, snapshot_of, with_factory,
  with_server,
}

with scenarios

// Ann is paid 200.00 in period 1, for a ticket that's then canceled.
fn overpay_ann() {
  load_new(["TICKET T1 ann 2027-01-04 B1 body 8"])
  close_period(1)
  expect send_correction("B1 body", "T1=0") == "OK"
}

test "OWED needs a period that isn't after the open one, and nothing else" {
  with_server(() => {
    load_new(["WORKER ann"])
    expect send("carl", "OWED 1") == "OK owed 0.00"
    expect send("carl", "OWED 2") == "ERR out_of_order"
    expect send("carl", "OWED 0") == "ERR bad_period"
    expect send("carl", "OWED") == "ERR usage"
  })
}

test "a debt is carried through periods with no slip, and earlier answers stand" {
  with_factory(() => {
    load_new(["WORKER an", "TICKET T2 an 2027-01-04 B1 body 2"])
    overpay_ann()
    first = "worker ann owes 200.00\nOK owed 200.00"
    for period in 2..=3 {
      expect send("carl", "OWED {period}") == first
      close_period(period)
    }

    expect send("carl", "SLIP 3 ann") == "ERR no_slip"
    expect send("carl", "SLIP 4 ann") == "slip ann period 4 draft\ntotal 0.00\nOK"

    expect send_correction("B1 body", "T2=1") == "OK"
    close_period(4)
    expect send("carl", "OWED 4") == "worker an owes 25.00\nworker ann owes 200.00\nOK owed 225.00"
    expect send("carl", "OWED 1") == "OK owed 0.00"
    for period in 2..=3 { expect send("carl", "OWED {period}") == first }
  })
}

test "a debt is on the open period's slip, and not on later drafts" {
  with_factory(() => {
    overpay_ann()
    close_period(2)
    load_new(["ATTEND ann 2027-01-18 1:00", "TICKET T2 ann 2027-01-25 B2 body 1"])
    expect send("carl", "SLIP 3 ann").ends_with(" 10.00\nowing 200.00 0.00\ntotal 10.00\nOK")
    expect send("carl", "SLIP 4 ann").ends_with(" 25.0000 25.00\ntotal 25.00\nOK")
  })
}

test "a debt is recovered from the earliest week first, and leaves each its minimum and overtime" {
  with_factory(() => {
    load_new(["ATTEND ann 2027-01-11 1:00", "TICKET T2 ann 2027-01-11 B2 body 2"])
    overpay_ann()
    expect send("carl", "SLIP 2 ann").contains("\nrecovered 2027-01-11 -40.00\n")
    close_period(2)

    accept("SETTINGS 3 10.00 1:00 50")
    load_new([
      "TICKET T3 ann 2027-01-12 B2 body 3",
      "ATTEND ann 2027-01-18 2:00",
      "TICKET T4 ann 2027-01-18 B2 body 8",
    ])
    expect send("carl", "SLIP 3 ann") == """
      slip ann period 3 draft
      attended 2027-01-18 2:00 0.00
      ticket 2027-01-18 T4 B2 body 8 25.0000 200.00
      overtime 2027-01-18 1:00 50.00
      recovered 2027-01-18 -85.00
      late-ticket 2027-01-12 T3 B2 body 3 25.0000 75.00
      late-recovered 2027-01-11 -75.00
      total 165.00
      OK
      """
  })
}

test "a week that loses its surplus returns what was recovered, before it counts as overpaid" {
  with_factory(() => {
    load_new(["ATTEND ann 2027-01-11 1:00", "TICKET T2 ann 2027-01-11 B2 body 12"])
    overpay_ann()
    close_period(2)
    expect send("carl", "OWED 2") == "OK owed 0.00"

    expect send_correction("B2 body", "T2=2") == "OK"
    close_period(3)
    expect send("carl", "SLIP 3 ann") == """
      slip ann period 3 closed
      late-correction 2027-01-11 T2 B2 body -10 25.0000 -250.00
      late-recovered 2027-01-11 160.00
      late-overpaid 2027-01-11 90.00
      owing 250.00 0.00
      total 0.00
      OK
      """

    // Only 40.00 is left to return, and the rest of the minimum is a top-up.
    load_new(["AMEND ann 2027-01-11 6:01"])
    expect send("carl", "SLIP 4 ann") == """
      slip ann period 4 draft
      late-attended 2027-01-11 5:01 0.00
      late-top-up 2027-01-11 10.17
      late-recovered 2027-01-11 40.00
      owing 290.00 0.00
      total 50.17
      OK
      """
  })
}

test "a write-off needs an amount, the open period and a known worker" {
  with_factory(() => {
    close_period(1)
    for amount in ["-0.01", "1000000.01", "0.001", "1.000", "all"] {
      expect send("sue", "FORGIVE 2 ann {amount}") == "ERR bad_amount"
    }

    expect send("sue", "FORGIVE 2 ann") == "ERR usage"
    expect send("sue", "FORGIVE 1 cy 1") == "ERR closed"
    expect send("sue", "FORGIVE 3 cy 1") == "ERR out_of_order"
    expect send("sue", "FORGIVE 2 cy 1") == "ERR no_worker"
    for amount in ["0", "0.5", "1000000"] { accept("FORGIVE 2 ann {amount}") }
  })
}

test "a write-off replaces the one before it, and makes a review stale" {
  with_factory(() => {
    overpay_ann()
    close_period(2)
    without = snapshot_of(3)
    accept("FORGIVE 3 ann 50")
    expect send("sue", "CLOSE 3 {without}") == "ERR stale"
    accept("FORGIVE 3 ann 0.00")
    expect snapshot_of(3) == without

    for amount in ["50", "20"] { accept("FORGIVE 3 ann {amount}") }

    close_period(3)
    expect send("carl", "SLIP 3 ann")
      == "slip ann period 3 closed\nforgiven 20.00 0.00\nowing 180.00 0.00\ntotal 0.00\nOK"
  })
}

test "a write-off covers a debt that its own slip adds, and the rest of it lapses" {
  with_factory(() => {
    load_new(["TICKET T1 ann 2027-01-04 B1 body 8", "TICKET T2 bo 2027-01-04 B1 body 8"])
    close_period(1)
    for worker in ["ann", "bo"] { accept("FORGIVE 2 {worker} 999") }

    expect send_correction("B1 body", "T1=6") == "OK"
    close_period(2)
    expect send("carl", "SLIP 2 ann").ends_with(" 50.00\nforgiven 50.00 0.00\ntotal 0.00\nOK")
    expect send("carl", "SLIP 2 bo") == "ERR no_slip"

    expect send_correction("B1 body", "T1=5 T2=6") == "OK"
    expect send("carl", "OWED 3") == "worker ann owes 25.00\nworker bo owes 50.00\nOK owed 75.00"
  })
}

test "a late ticket that shrinks a debt lets its write-off lapse" {
  with_factory(() => {
    overpay_ann()
    accept("FORGIVE 2 ann 200")
    load_new(["TICKET T2 ann 2027-01-04 B2 body 6"])
    expect send("carl", "SLIP 2 ann").ends_with(" 50.00\nforgiven 50.00 0.00\ntotal 0.00\nOK")
  })
}

test "a write-off that races with the close either stops it or is refused" {
  with_factory(() => {
    overpay_ann()
    sign_in("sam", :supervisor)
    request = "CLOSE 2 {snapshot_of(2)}"
    replies = simulate(
      only: [],
      () => tasks.all(() => send("sue", request), () => send("sam", "FORGIVE 2 ann 50")),
    )
    expect replies == ("OK", "ERR closed") or replies == ("ERR stale", "OK")
    owed = if replies.0 == "OK" { "200.00" } else { "150.00" }
    expect send("carl", "OWED 2").ends_with("OK owed {owed}")
  })
}
