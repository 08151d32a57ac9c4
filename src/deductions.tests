import server/scenarios
import ./client { close_period, load, load_new, send, with_factory, with_server }

with scenarios

fn enter(words: Str) { expect send("sue", "DEDUCT {words}") == "OK" }

test "a deduction's worker and date are checked as a ticket's are, and its amount as a write-off's" {
  with_server(() => {
    expect send("sue", "DEDUCT ann 2027-01-04 apron 1") == "ERR no_worker"
    load_new(["WORKER ann"])
    expect send("sue", "DEDUCT ann 2027-01-04 apron 1") == "ERR no_calendar"
    expect send("sue", "CALENDAR 2027-01-04 1") == "OK"
    expect send("sue", "SETTINGS 1 10.00 40:00 50") == "OK"
    close_period(1)
    for (words, reason) in [
      ("ann 2027-01-11 1", "usage"),
      ("a:n 2027-01-11 apron 1", "bad_name"),
      ("ann 2027-02-29 apron 1", "bad_date"),
      ("ann 2027-01-11 apron -0.01", "bad_amount"),
      ("ann 2027-01-11 apron 1000000.01", "bad_amount"),
      ("ann 2027-01-11 apron 1.000", "bad_amount"),
      ("ann 2027-01-03 apron 1", "too_early"),
      ("ann 2027-01-10 apron 1", "closed"),
      ("ann 2027-01-18 apron 0", "out_of_order"),
      ("ann 2027-03-03 apron 1", "future"),
    ] {
      expect send("sue", "DEDUCT {words}") == "ERR {reason}"
    }

    expect load("sue", ["DEDUCT ann 2027-01-11 apron 1"]) == "row 1 not_a_row\nERR refused"
    enter("ann 2027-01-11 apron 0")
    expect send("sue", "REVIEW 2").starts_with("OK slips 0 ")
    enter("ann 2027-01-17 apron 1000000")
  })
}

test "deductions are listed by date and then by item, on their own worker's slip alone" {
  with_factory(() => {
    load_new(["WORKER an", "TICKET T1 ann 2027-01-06 B1 body 4"])
    for item in ["b", "aa", "a-", "a", "B"] { enter("ann 2027-01-05 {item} 1") }

    enter("ann 2027-01-04 b 2")
    enter("an 2027-01-04 b 3")
    close_period(1)
    expect send("carl", "SLIP 1 ann") == """
      slip ann period 1 closed
      ticket 2027-01-06 T1 B1 body 4 25.0000 100.00
      deduction 2027-01-04 b -2.00
      deduction 2027-01-05 B -1.00
      deduction 2027-01-05 a -1.00
      deduction 2027-01-05 a- -1.00
      deduction 2027-01-05 aa -1.00
      deduction 2027-01-05 b -1.00
      total 93.00
      OK
      """
    expect send("carl", "SLIP 2 ann") == "slip ann period 2 draft\ntotal 0.00\nOK"
  })
}

test "a deduction fixes the calendar until it's canceled" {
  with_factory(() => {
    for amount in ["6", "7"] { enter("ann 2027-01-04 apron {amount}") }

    expect send("sue", "CALENDAR 2027-01-05 1") == "ERR in_use"
    expect send("sue", "CALENDAR 2027-01-04 1") == "OK"
    enter("ann 2027-01-04 apron 0.00")
    expect send("sue", "CALENDAR 2027-01-05 1") == "OK"
    close_period(1)
  })
}

test "a deduction takes one place in the quotas until it's canceled" {
  with_factory(() => {
    load_new(List.filled_by(100, i => "BUNDLE C{i} polo 100"))
    load_new(List.filled_by(9_999, i => "TICKET U{i} ann 2027-01-04 C{i / 100} collar 1"))
    for amount in ["6", "6", "7"] { enter("ann 2027-01-04 apron {amount}") }

    expect send("sue", "DEDUCT ann 2027-01-04 thread 1") == "ERR quota"
    enter("ann 2027-01-04 thread 0")
    last: List<Text> = ["TICKET T1 ann 2027-01-04 B2 body 1"]
    expect load("carl", last) == "row 1 quota\nERR refused"

    for _ in 0..2 { enter("ann 2027-01-04 apron 0") }

    load_new(last)
    expect send("sue", "DEDUCT ann 2027-01-04 apron 6") == "ERR quota"
    enter("bo 2027-01-04 apron 6")
    close_period(1)
  })
}

test "a worker who buys something and earns nothing owes for it, even in period 1" {
  with_factory(() => {
    enter("ann 2027-01-05 apron 6")
    expect send("carl", "OWED 1") == "worker ann owes 6.00\nOK owed 6.00"
    close_period(1)
    expect send("carl", "OWED 1") == "worker ann owes 6.00\nOK owed 6.00"
    expect send("carl", "SLIP 1 ann") == """
      slip ann period 1 closed
      deduction 2027-01-05 apron -6.00
      recovered 2027-01-04 6.00
      owing 6.00 0.00
      total 0.00
      OK
      """
  })
}
