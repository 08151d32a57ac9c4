import tasks
import server/scenarios
import ./client {
  accept, close_period, load, load_new, send, send_correction, sign_in, snapshot_of, with_factory,
}

with scenarios

// Ann is paid 200.00 in period 1.
fn pay_a_ticket() {
  load_new(["TICKET T1 ann 2027-01-04 B1 body 8"])
  close_period(1)
}

test "a correction is refused as a settlement is, except that its tickets may be paid" {
  with_factory(() => {
    pay_a_ticket()
    load_new(["TICKET T2 bo 2027-01-11 B1 body 20"])
    for (words, reason) in [
      ("B1 body 2", "usage"),
      ("B1 body two T1=0", "bad_version"),
      ("B1 body 2 T1=0 T1=0", "bad_award"),
      ("B3 body 2 T1=0", "no_bundle"),
      ("B1 body 1 T1=0", "stale"),
      ("B1 body 2 T1=0 T3=0", "no_ticket"),
      ("B1 body 2 T1=9 T2=0", "over_ticket"),
      ("B1 body 2 T1=1", "over_bundle"),
    ] {
      expect send("sue", "CORRECT {words}") == "ERR {reason}"
    }

    accept("CORRECT B1 body 2 T1=3 T2=17")
    expect send("sue", "SLIP 2 bo").contains("\nticket 2027-01-11 T2 B1 body 17 25.0000 425.00\n")
  })
}

test "a correction keeps the rate that its ticket closed with, even if that was late and for 0" {
  with_factory(() => {
    close_period(1)
    load_new(["TICKET T1 ann 2027-01-04 B1 body 8"])
    expect send_correction("B1 body", "T1=0") == "OK"
    close_period(2)
    accept("RATE polo body 2027-01-04 99")
    for period in 3..=4 {
      expect send_correction("B1 body", "T1={2 * (period - 2)}") == "OK"
      close_period(period)
      expect send("carl", "SLIP {period} ann") == """
        slip ann period {period} closed
        late-correction 2027-01-04 T1 B1 body 2 25.0000 50.00
        total 50.00
        OK
        """
    }

    expect send("carl", "REVIEW 5").starts_with("OK slips 0 ")
  })
}

test "a dispute doesn't hold a correction, or keep its period from closing" {
  with_factory(() => {
    pay_a_ticket()
    expect send_correction("B1 body", "T1=6") == "OK"
    load_new(["TICKET T2 bo 2027-01-18 B1 body 15"])
    expect send("sue", "DISPUTES 3").contains(" 6 of 8 paid period 1 settled-by sue\n")
    close_period(2)
    expect send("carl", "SLIP 2 ann").contains("late-correction 2027-01-04 T1 B1 body -2 ")
  })
}

test "a correction that races with the close either stops it or goes on the next slip" {
  with_factory(() => {
    pay_a_ticket()
    sign_in("sam", :supervisor)
    request = "CLOSE 2 {snapshot_of(2)}"
    (closed, first, second) = simulate(
      only: [],
      () => tasks.all(
        () => send("sue", request),
        () => send("sam", "CORRECT B1 body 1 T1=3"),
        () => load("carl", ["TICKET T2 bo 2027-01-18 B1 body 1"]),
      ),
    )
    expect second == "OK added 1 repeated 0"
    expect first == "OK" or first == "ERR stale"
    expect closed == "OK" or (closed == "ERR stale" and first == "OK")
    expect send("sue", "SLIP 2 ann").count(" T1 ") == if closed == "OK" { 0 } else { 1 }
    expect send("sue", "SLIP 3 ann").count(" T1 ")
      == if (closed, first) == ("OK", "OK") { 1 } else { 0 }
  })
}

test "a correction takes one place in each quota of the open period, until it's undone" {
  with_factory(() => {
    load_new(["TICKET T1 ann 2027-01-04 B1 body 8", "TICKET T2 ann 2027-01-04 B1 body 8"])
    close_period(1)
    load_new(List.filled_by(100, i => "BUNDLE C{i} polo 100"))
    load_new(List.filled_by(9_999, i => "TICKET U{i} ann 2027-01-11 C{i / 100} collar 1"))

    expect send_correction("B1 body", "T1=7 T2=7") == "ERR quota"
    for awards in ["T1=7", "T1=6 T2=8", "T2=7 T1=8"] {
      expect send_correction("B1 body", awards) == "OK"
    }

    last: List<Text> = ["TICKET T3 ann 2027-01-11 B2 body 1"]
    expect load("carl", last) == "row 1 quota\nERR refused"
    expect send_correction("B1 body", "T2=8") == "OK"
    load_new(last)
    expect send_correction("B1 body", "T1=7") == "ERR quota"
    close_period(2)
    expect send_correction("B1 body", "T1=7") == "OK"
  })
}
