import tasks
import server/scenarios
import ./client {
  accept, close_period, load, load_new, reconnect, send, send_correction, sign_in, snapshot_of,
  with_factory, with_server,
}

with scenarios

test "a deduction's worker and date are checked as a ticket's are, and its amount as a write-off's" {
  with_server(() => {
    expect send("sue", "DEDUCT ann 2027-01-04 apron 1") == "ERR no_worker"
    load_new(["WORKER ann"])
    expect send("sue", "DEDUCT ann 2027-01-04 apron 1") == "ERR no_calendar"
    accept("CALENDAR 2027-01-04 1")
    accept("SETTINGS 1 10.00 40:00 50")
    close_period(1)
    for (words, reason) in [
      ("ann 2027-01-11 1", "usage"),
      ("a:n 2027-01-11 apron 1", "bad_name"),
      ("ann 2027-02-29 apron 1", "bad_date"),
      ("ann 2027-01-11 apron -0.01", "bad_amount"),
      ("ann 2027-01-11 apron 1000000.01", "bad_amount"),
      ("ann 2027-01-11 apron 1.000", "bad_amount"),
      ("ann 2027-01-03 apron 1", "too_early"),
      ("ann 2027-01-10 apron 1", "closed"),
      ("ann 2027-01-18 apron 0", "out_of_order"),
      ("ann 2027-03-03 apron 1", "future"),
    ] {
      expect send("sue", "DEDUCT {words}") == "ERR {reason}"
    }

    expect load("sue", ["DEDUCT ann 2027-01-11 apron 1"]) == "row 1 not_a_row\nERR refused"
    accept("DEDUCT ann 2027-01-11 apron 0")
    expect send("sue", "REVIEW 2").starts_with("OK slips 0 ")
    accept("DEDUCT ann 2027-01-17 apron 1000000")
  })
}

test "deductions are listed by date and then by item, on their own worker's slip alone" {
  with_factory(() => {
    load_new(["WORKER an", "TICKET T1 ann 2027-01-06 B1 body 4"])
    for item in ["b", "aa", "a-", "a", "B"] { accept("DEDUCT ann 2027-01-05 {item} 1") }

    accept("DEDUCT ann 2027-01-04 b 2")
    accept("DEDUCT an 2027-01-04 b 3")
    close_period(1)
    expect send("carl", "SLIP 1 ann") == """
      slip ann period 1 closed
      ticket 2027-01-06 T1 B1 body 4 25.0000 100.00
      deduction 2027-01-04 b -2.00
      deduction 2027-01-05 B -1.00
      deduction 2027-01-05 a -1.00
      deduction 2027-01-05 a- -1.00
      deduction 2027-01-05 aa -1.00
      deduction 2027-01-05 b -1.00
      total 93.00
      OK
      """
    expect send("carl", "SLIP 2 ann") == "slip ann period 2 draft\ntotal 0.00\nOK"
  })
}

test "a deduction fixes the calendar until it's canceled" {
  with_factory(() => {
    for amount in ["6", "7"] { accept("DEDUCT ann 2027-01-04 apron {amount}") }

    expect send("sue", "CALENDAR 2027-01-05 1") == "ERR in_use"
    accept("CALENDAR 2027-01-04 1")
    accept("DEDUCT ann 2027-01-04 apron 0.00")
    accept("CALENDAR 2027-01-05 1")
    close_period(1)
  })
}

test "a deduction takes one place in the quotas until it's canceled" {
  with_factory(() => {
    load_new(List.filled_by(100, i => "BUNDLE C{i} polo 100"))
    load_new(List.filled_by(9_999, i => "TICKET U{i} ann 2027-01-04 C{i / 100} collar 1"))
    for amount in ["6", "6", "7"] { accept("DEDUCT ann 2027-01-04 apron {amount}") }

    expect send("sue", "DEDUCT ann 2027-01-04 thread 1") == "ERR quota"
    accept("DEDUCT ann 2027-01-04 thread 0")
    last: List<Text> = ["TICKET T1 ann 2027-01-04 B2 body 1"]
    expect load("carl", last) == "row 1 quota\nERR refused"

    for _ in 0..2 { accept("DEDUCT ann 2027-01-04 apron 0") }

    load_new(last)
    expect send("sue", "DEDUCT ann 2027-01-04 apron 6") == "ERR quota"
    accept("DEDUCT bo 2027-01-04 apron 6")
    close_period(1)
  })
}

test "a worker who buys something and earns nothing owes for it, even in period 1" {
  with_factory(() => {
    accept("DEDUCT ann 2027-01-05 apron 6")
    expect send("carl", "OWED 1") == "worker ann owes 6.00\nOK owed 6.00"
    close_period(1)
    expect send("carl", "OWED 1") == "worker ann owes 6.00\nOK owed 6.00"
    expect send("carl", "SLIP 1 ann") == """
      slip ann period 1 closed
      deduction 2027-01-05 apron -6.00
      recovered 2027-01-04 6.00
      owing 6.00 0.00
      total 0.00
      OK
      """
  })
}

// ## The minimum

// Ann earns 100.00 in period 1, which is 20.00 over her minimum.
fn give_ann_a_surplus() {
  load_new(["ATTEND ann 2027-01-04 8:00", "TICKET T1 ann 2027-01-04 B1 body 4"])
}

test "what a week can't cover is taken from the next surplus, and only once" {
  with_factory(() => {
    give_ann_a_surplus()
    accept("DEDUCT ann 2027-01-04 shears 50")
    close_period(1)
    expect send("carl", "SLIP 1 ann")
      .ends_with(" shears -50.00\nrecovered 2027-01-04 30.00\nowing 30.00 0.00\ntotal 80.00\nOK")

    load_new(["TICKET T2 ann 2027-01-11 B2 body 4", "TICKET T3 ann 2027-01-18 B2 body 4"])
    close_period(2)
    expect send("carl", "SLIP 2 ann").ends_with("\nrecovered 2027-01-11 -30.00\ntotal 70.00\nOK")
    expect send("carl", "SLIP 3 ann").ends_with(" 25.0000 100.00\ntotal 100.00\nOK")
  })
}

test "a purchase in a slow week still comes off a slip that has a good one" {
  with_factory(() => {
    accept("CALENDAR 2027-01-04 2")
    load_new(["ATTEND ann 2027-01-04 8:00", "TICKET T1 ann 2027-01-11 B1 body 4"])
    accept("DEDUCT ann 2027-01-04 apron 6")
    expect send("carl", "SLIP 1 ann") == """
      slip ann period 1 draft
      attended 2027-01-04 8:00 0.00
      top-up 2027-01-04 80.00
      deduction 2027-01-04 apron -6.00
      recovered 2027-01-04 6.00
      ticket 2027-01-11 T1 B1 body 4 25.0000 100.00
      recovered 2027-01-11 -6.00
      total 174.00
      OK
      """
  })
}

test "a deduction leaves the minimum when its week's surplus goes before the close" {
  with_factory(() => {
    give_ann_a_surplus()
    accept("DEDUCT ann 2027-01-04 apron 6")
    expect send("carl", "SLIP 1 ann").ends_with(" apron -6.00\ntotal 94.00\nOK")
    (row, minimum) =
      each(("TICKET T2 bo 2027-01-04 B1 body 20", 80), ("AMEND ann 2027-01-04 10:00", 100))
    load_new([row])
    expect send("carl", "SLIP 1 ann").ends_with("\nowing 6.00 0.00\ntotal {minimum}.00\nOK")
  })
}

test "late hours get their minimum, though a deduction took the week's surplus" {
  with_factory(() => {
    give_ann_a_surplus()
    accept("DEDUCT ann 2027-01-04 shears 15")
    close_period(1)
    load_new(["AMEND ann 2027-01-04 9:00"])
    expect send("carl", "SLIP 2 ann") == """
      slip ann period 2 draft
      late-attended 2027-01-04 1:00 0.00
      late-recovered 2027-01-04 5.00
      owing 5.00 0.00
      total 5.00
      OK
      """
  })
}

test "a purchase isn't charged again when its week is corrected, or gets a late ticket" {
  with_factory(() => {
    give_ann_a_surplus()
    accept("DEDUCT ann 2027-01-04 shears 15")
    close_period(1)
    expect send_correction("B1 body", "T1=0") == "OK"
    close_period(2)
    expect send("carl", "OWED 2") == "worker ann owes 20.00\nOK owed 20.00"

    // The week comes to 125.00, and its first slip paid 85.00.
    load_new(["TICKET T2 ann 2027-01-04 B2 body 5"])
    expect send("carl", "SLIP 3 ann")
      .ends_with("\nlate-recovered 2027-01-04 -20.00\ntotal 25.00\nOK")
  })
}

test "a debt is recovered from what the deductions leave" {
  with_factory(() => {
    give_ann_a_surplus()
    close_period(1)
    expect send_correction("B1 body", "T1=0") == "OK"
    load_new(["ATTEND ann 2027-01-11 8:00", "TICKET T2 ann 2027-01-11 B2 body 4"])
    accept("DEDUCT ann 2027-01-11 shears 15")
    slip = send("carl", "SLIP 2 ann")
    expect slip.contains(" shears -15.00\nrecovered 2027-01-11 -5.00\nlate-correction ")
    expect slip.ends_with("\nowing 15.00 0.00\ntotal 80.00\nOK")
  })
}

test "a write-off doesn't cover a purchase on its own slip" {
  with_factory(() => {
    accept("CALENDAR 2027-01-04 2")
    load_new(["ATTEND ann 2027-01-04 8:00", "TICKET T1 ann 2027-01-04 B1 body 12"])
    accept("FORGIVE 1 ann 1000")
    accept("DEDUCT ann 2027-01-11 shears 50")
    expect send("carl", "SLIP 1 ann") == """
      slip ann period 1 draft
      attended 2027-01-04 8:00 0.00
      ticket 2027-01-04 T1 B1 body 12 25.0000 300.00
      recovered 2027-01-04 -50.00
      deduction 2027-01-11 shears -50.00
      recovered 2027-01-11 50.00
      total 250.00
      OK
      """
  })
}

// ## Races and faults

test "two deductions for one purchase that race with the close charge it once at most" {
  with_factory(() => {
    give_ann_a_surplus()
    for name in ["sam", "sal"] { sign_in(name, :supervisor) }

    request = "CLOSE 1 {snapshot_of(1)}"
    replies = simulate(only: [], () => tasks.map(["sue", "sam", "sal"], name => {
      send(name, if name == "sue" { request } else { "DEDUCT ann 2027-01-04 apron 6" })
    }))

    was_closed = replies == ["OK", "ERR closed", "ERR closed"]
    expect was_closed or replies == ["ERR stale", "OK", "OK"]
    if not was_closed { close_period(1) }
    expect send("carl", "SLIP 1 ann").ends_with("total {if was_closed { 100 } else { 94 }}.00\nOK")
    expect send("carl", "REVIEW 2").starts_with("OK slips 0 ")
  })
}

test "whatever fails, a confirmed deduction is kept, and one that's sent again is charged once" {
  with_factory(() => {
    give_ann_a_surplus()
    reply = simulate(() => send("sue", "DEDUCT ann 2027-01-04 apron 6"))

    reconnect()
    was_saved = send("carl", "SLIP 1 ann").contains(" apron ")
    expect if was_saved { reply != "ERR not_saved" } else { reply != "OK" }
    accept("DEDUCT ann 2027-01-04 apron 6")
    close_period(1)
    expect send("carl", "SLIP 1 ann")
      .ends_with(" 100.00\ndeduction 2027-01-04 apron -6.00\ntotal 94.00\nOK")
  })
}
