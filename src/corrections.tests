import tasks
import server/scenarios { power_loss, start }
import ./client {
  close_period, load, load_new, reconnect, send, send_correction, sign_in, snapshot_of,
  with_factory, with_server,
}

with scenarios

// Ann is paid 200.00 in period 1.
fn pay_a_ticket() {
  load_new(["TICKET T1 ann 2027-01-04 B1 body 8"])
  close_period(1)
}

test "a correction is refused as a settlement is, except that its tickets may be paid" {
  with_factory(() => {
    pay_a_ticket()
    load_new(["TICKET T2 bo 2027-01-11 B1 body 20"])
    for (words, reason) in [
      ("B1 body 2", "usage"),
      ("B1 body two T1=0", "bad_version"),
      ("B1 body 2 T1=0 T1=0", "bad_award"),
      ("B3 body 2 T1=0", "no_bundle"),
      ("B1 body 1 T1=0", "stale"),
      ("B1 body 2 T1=0 T3=0", "no_ticket"),
      ("B1 body 2 T1=9 T2=0", "over_ticket"),
      ("B1 body 2 T1=1", "over_bundle"),
    ] {
      expect send("sue", "CORRECT {words}") == "ERR {reason}"
    }

    expect send("sue", "CORRECT B1 body 2 T1=3 T2=17") == "OK"
    expect send("sue", "SLIP 2 bo").contains("\nticket 2027-01-11 T2 B1 body 17 25.0000 425.00\n")
  })
}

test "a correction keeps the rate that its ticket closed with, even if that was late and for 0" {
  with_factory(() => {
    close_period(1)
    load_new(["TICKET T1 ann 2027-01-04 B1 body 8"])
    expect send_correction("B1 body", "T1=0") == "OK"
    close_period(2)
    expect send("sue", "RATE polo body 2027-01-04 99") == "OK"
    for period in 3..=4 {
      expect send_correction("B1 body", "T1={2 * (period - 2)}") == "OK"
      close_period(period)
      expect send("carl", "SLIP {period} ann") == """
        slip ann period {period} closed
        late-correction 2027-01-04 T1 B1 body 2 25.0000 50.00
        total 50.00
        OK
        """
    }

    expect send("carl", "REVIEW 5").starts_with("OK slips 0 ")
  })
}

test "a dispute doesn't hold a correction, or keep its period from closing" {
  with_factory(() => {
    pay_a_ticket()
    expect send_correction("B1 body", "T1=6") == "OK"
    load_new(["TICKET T2 bo 2027-01-18 B1 body 15"])
    expect send("sue", "DISPUTES 3").contains(" 6 of 8 paid period 1 settled-by sue\n")
    close_period(2)
    expect send("carl", "SLIP 2 ann").contains("late-correction 2027-01-04 T1 B1 body -2 ")
  })
}

test "a correction that races with the close either stops it or goes on the next slip" {
  with_factory(() => {
    pay_a_ticket()
    sign_in("sam", :supervisor)
    request = "CLOSE 2 {snapshot_of(2)}"
    (closed, first, second) = simulate(
      only: [],
      () => tasks.all(
        () => send("sue", request),
        () => send("sam", "CORRECT B1 body 1 T1=3"),
        () => load("carl", ["TICKET T2 bo 2027-01-18 B1 body 1"]),
      ),
    )
    expect second == "OK added 1 repeated 0"
    expect first == "OK" or first == "ERR stale"
    expect closed == "OK" or (closed == "ERR stale" and first == "OK")
    expect send("sue", "SLIP 2 ann").count(" T1 ") == if closed == "OK" { 0 } else { 1 }
    expect send("sue", "SLIP 3 ann").count(" T1 ")
      == if (closed, first) == ("OK", "OK") { 1 } else { 0 }
  })
}

test "a correction takes one place in each quota of the open period, until it's undone" {
  with_factory(() => {
    load_new(["TICKET T1 ann 2027-01-04 B1 body 8", "TICKET T2 ann 2027-01-04 B1 body 8"])
    close_period(1)
    load_new(List.filled_by(100, i => "BUNDLE C{i} polo 100"))
    load_new(List.filled_by(9_999, i => "TICKET U{i} ann 2027-01-11 C{i / 100} collar 1"))

    expect send_correction("B1 body", "T1=7 T2=7") == "ERR quota"
    for awards in ["T1=7", "T1=6 T2=8", "T2=7 T1=8"] {
      expect send_correction("B1 body", awards) == "OK"
    }

    last: List<Text> = ["TICKET T3 ann 2027-01-11 B2 body 1"]
    expect load("carl", last) == "row 1 quota\nERR refused"
    expect send_correction("B1 body", "T2=8") == "OK"
    load_new(last)
    expect send_correction("B1 body", "T1=7") == "ERR quota"
    close_period(2)
    expect send_correction("B1 body", "T1=7") == "OK"
  })
}

// ## One factory, through four periods

// Returns the slip without its first line and its OK.
fn slip_lines(period: Int, worker: Str) -> Text {
  lines = send("sue", "SLIP {period} {worker}").lines().map(it => copy it)
  expect lines.last() == "OK"
  lines[1..lines.size - 1].join("\n")
}

fn accept(request: Str) { expect send("sue", request) == "OK" }

// Closes the period, and adds the replies that show its slips to `record`.
fn close_and_record(period: Int, edit record: Map<Text, Text>) {
  close_period(period)
  for worker in ["ann", "bo", "cy"] {
    record["SLIP {period} {worker}"] = send("sue", "SLIP {period} {worker}")
  }
}

fn load_first_period() {
  accept("CALENDAR 2026-11-02 1")
  accept("SETTINGS 1 15.00 40:00 50")
  accept("RATE polo collar 2026-11-02 2.00")
  load_new(["WORKER ann", "WORKER bo", "WORKER cy", "BUNDLE B4 polo 500"])
  load_new([1, 2, 3, 5].map(number => "BUNDLE B{number} polo 100"))
  load_new([
    "ATTEND ann 2026-11-02 8:00",
    "ATTEND bo 2026-11-02 8:00",
    "ATTEND cy 2026-11-02 22:00",
    "ATTEND cy 2026-11-03 22:00",
    "TICKET T1 ann 2026-11-02 B1 collar 100",
    "TICKET T2 bo 2026-11-02 B2 collar 50",
    "TICKET T3 cy 2026-11-03 B4 collar 440",
  ])
  for (worker, total) in [("ann", "200.00"), ("bo", "120.00"), ("cy", "920.00")] {
    expect slip_lines(1, worker).ends_with("\ntotal {total}")
  }
}

fn give_the_bundle_to_bo() {
  closed = slip_lines(1, "ann")
  load_new(["TICKET T4 bo 2026-11-02 B1 collar 100"])
  expect send("sue", "SETTLE B1 collar 2 T1=0") == "ERR paid"
  expect send("carl", "CORRECT B1 collar 2 T1=0") == "ERR forbidden"
  expect send("sue", "CORRECT B1 collar 1 T1=0") == "ERR stale"
  expect send("sue", "CORRECT B1 collar 2 T1=10") == "ERR over_bundle"
  expect send("sue", "CORRECT B1 collar 2 T1=101 T4=0") == "ERR over_ticket"

  accept("CORRECT B1 collar 2 T1=0")
  expect send("sue", "OPERATION B1 collar") == """
    operation B1 collar version 3 size 100 claimed 100
    ticket T1 ann 2026-11-02 0 of 100 paid period 1 settled-by sue
    ticket T4 bo 2026-11-02 100 of 100 due period 2
    OK
    """
  expect slip_lines(1, "ann") == closed
  expect slip_lines(2, "bo") == """
    late-ticket 2026-11-02 T4 B1 collar 100 2.0000 200.00
    late-top-up 2026-11-02 -20.00
    total 180.00
    """
  expect slip_lines(2, "ann") == """
    late-correction 2026-11-02 T1 B1 collar -100 2.0000 -200.00
    late-top-up 2026-11-02 120.00
    late-overpaid 2026-11-02 80.00
    owing 80.00 0.00
    total 0.00
    """
}

fn recover_down_to_the_minimum() {
  load_new(["ATTEND ann 2026-11-09 8:00", "TICKET T5 ann 2026-11-09 B3 collar 75"])
  expect slip_lines(2, "ann") == """
    attended 2026-11-09 8:00 0.00
    ticket 2026-11-09 T5 B3 collar 75 2.0000 150.00
    recovered 2026-11-09 -30.00
    late-correction 2026-11-02 T1 B1 collar -100 2.0000 -200.00
    late-top-up 2026-11-02 120.00
    late-overpaid 2026-11-02 80.00
    owing 50.00 0.00
    total 120.00
    """
  expect send("carl", "OWED 2") == "worker ann owes 50.00\nOK owed 50.00"
  expect send("carl", "OWED 1") == "OK owed 0.00"
  expect send("carl", "OWED 3") == "ERR out_of_order"
}

fn return_some_for_a_late_hour() {
  accept("RATE polo collar 2026-11-02 3.00")
  load_new(["AMEND ann 2026-11-09 9:00"])
  expect slip_lines(3, "ann") == """
    late-attended 2026-11-09 1:00 0.00
    late-recovered 2026-11-09 15.00
    owing 65.00 0.00
    total 15.00
    """
}

fn correct_a_week_with_overtime() {
  accept("CORRECT B4 collar 1 T3=400")
  expect slip_lines(3, "cy") == """
    late-correction 2026-11-03 T3 B4 collar -40 2.0000 -80.00
    late-overtime 2026-11-02 0:00 -3.63
    late-overpaid 2026-11-02 83.63
    owing 83.63 0.00
    total 0.00
    """
  expect send("sue", "RESIZE B4 400") == "ERR paid"
}

fn correct_upward_and_undo_it() {
  accept("RESIZE B4 400")
  expect send("sue", "REVIEW 4").starts_with("OK slips 0 ")
  expect send("sue", "OWED 4") == "worker ann owes 65.00\nworker cy owes 83.63\nOK owed 148.63"

  accept("RESIZE B4 440")
  accept("CORRECT B4 collar 4 T3=420")
  expect slip_lines(4, "cy") == """
    late-correction 2026-11-03 T3 B4 collar 20 2.0000 40.00
    late-overtime 2026-11-02 0:00 1.82
    late-recovered 2026-11-02 -40.00
    owing 43.63 0.00
    total 1.82
    """
  expect send("sue", "RESIZE B4 410") == "ERR paid"
  accept("CORRECT B4 collar 5 T3=400")
  expect slip_lines(4, "cy") == "total 0.00"
}

fn write_off_the_rest() {
  accept("FORGIVE 4 cy 1000.00")
  expect slip_lines(4, "cy") == "forgiven 83.63 0.00\ntotal 0.00"
  expect send("sue", "FORGIVE 3 ann 20.00") == "ERR closed"
  expect send("sue", "FORGIVE 5 ann 20.00") == "ERR out_of_order"
  for _ in 0..2 { accept("FORGIVE 4 ann 20.00") }

  load_new(["ATTEND ann 2026-11-23 8:00", "TICKET T6 ann 2026-11-23 B5 collar 100"])
  expect slip_lines(4, "ann") == """
    attended 2026-11-23 8:00 0.00
    ticket 2026-11-23 T6 B5 collar 100 3.0000 300.00
    recovered 2026-11-23 -45.00
    forgiven 20.00 0.00
    total 255.00
    """
}

test "overpayments are corrected, recovered and written off, and the record stays" {
  with_server(() => {
    var record = Map<Text, Text>()
    load_first_period()
    close_and_record(1, edit record)

    give_the_bundle_to_bo()
    recover_down_to_the_minimum()
    close_and_record(2, edit record)

    return_some_for_a_late_hour()
    correct_a_week_with_overtime()
    close_and_record(3, edit record)

    correct_upward_and_undo_it()
    write_off_the_rest()
    close_and_record(4, edit record)

    power_loss()
    start([])
    reconnect()
    expect send("sue", "OWED 4") == "OK owed 0.00"
    expect send("sue", "OWED 3").ends_with("\nOK owed 148.63")
    expect send("sue", "OWED 2").ends_with("\nOK owed 50.00")
    for request, reply in record { expect send("sue", request) == reply }
  })
}
