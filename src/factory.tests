// One factory, through eight periods.
import server/scenarios { send_sigterm, start, start_command }
import ./client {
  accept, clerk_token, close_period, load, load_new, reconnect, restart, send, snapshot_of,
  supervisor_token, with_server,
}

with scenarios

// Returns the slip without its first line and its OK.
fn slip_lines(period: Int, worker: Str) -> Text {
  lines = send("sue", "SLIP {period} {worker}").lines().map(it => copy it)
  expect lines.last() == "OK"
  lines[1..lines.size - 1].join("\n")
}

// Closes the period, and adds the replies that show its slips to `record`.
fn close_and_record(period: Int, edit record: Map<Text, Text>) {
  close_period(period)
  for worker in ["ann", "bo", "cy"] {
    record["SLIP {period} {worker}"] = send("sue", "SLIP {period} {worker}")
  }
}

fn load_first_period() {
  accept("CALENDAR 2026-11-02 1")
  accept("SETTINGS 1 15.00 40:00 50")
  accept("RATE polo collar 2026-11-02 2.00")
  load_new(["WORKER ann", "WORKER bo", "WORKER cy", "BUNDLE B4 polo 500"])
  load_new([1, 2, 3, 5].map(number => "BUNDLE B{number} polo 100"))
  load_new([
    "ATTEND ann 2026-11-02 8:00",
    "ATTEND bo 2026-11-02 8:00",
    "ATTEND cy 2026-11-02 22:00",
    "ATTEND cy 2026-11-03 22:00",
    "TICKET T1 ann 2026-11-02 B1 collar 100",
    "TICKET T2 bo 2026-11-02 B2 collar 50",
    "TICKET T3 cy 2026-11-03 B4 collar 440",
  ])
  for (worker, total) in [("ann", "200.00"), ("bo", "120.00"), ("cy", "920.00")] {
    expect slip_lines(1, worker).ends_with("\ntotal {total}")
  }
}

fn give_the_bundle_to_bo() {
  closed = slip_lines(1, "ann")
  load_new(["TICKET T4 bo 2026-11-02 B1 collar 100"])
  expect send("sue", "SETTLE B1 collar 2 T1=0") == "ERR paid"
  expect send("carl", "CORRECT B1 collar 2 T1=0") == "ERR forbidden"
  expect send("sue", "CORRECT B1 collar 1 T1=0") == "ERR stale"
  expect send("sue", "CORRECT B1 collar 2 T1=10") == "ERR over_bundle"
  expect send("sue", "CORRECT B1 collar 2 T1=101 T4=0") == "ERR over_ticket"

  accept("CORRECT B1 collar 2 T1=0")
  expect send("sue", "OPERATION B1 collar") == """
    operation B1 collar version 3 size 100 claimed 100
    ticket T1 ann 2026-11-02 0 of 100 paid period 1 settled-by sue
    ticket T4 bo 2026-11-02 100 of 100 due period 2
    OK
    """
  expect slip_lines(1, "ann") == closed
  expect slip_lines(2, "bo") == """
    late-ticket 2026-11-02 T4 B1 collar 100 2.0000 200.00
    late-top-up 2026-11-02 -20.00
    total 180.00
    """
  expect slip_lines(2, "ann") == """
    late-correction 2026-11-02 T1 B1 collar -100 2.0000 -200.00
    late-top-up 2026-11-02 120.00
    late-overpaid 2026-11-02 80.00
    owing 80.00 0.00
    total 0.00
    """
}

fn recover_down_to_the_minimum() {
  load_new(["ATTEND ann 2026-11-09 8:00", "TICKET T5 ann 2026-11-09 B3 collar 75"])
  expect slip_lines(2, "ann") == """
    attended 2026-11-09 8:00 0.00
    ticket 2026-11-09 T5 B3 collar 75 2.0000 150.00
    recovered 2026-11-09 -30.00
    late-correction 2026-11-02 T1 B1 collar -100 2.0000 -200.00
    late-top-up 2026-11-02 120.00
    late-overpaid 2026-11-02 80.00
    owing 50.00 0.00
    total 120.00
    """
  expect send("carl", "OWED 2") == "worker ann owes 50.00\nOK owed 50.00"
  expect send("carl", "OWED 1") == "OK owed 0.00"
  expect send("carl", "OWED 3") == "ERR out_of_order"
}

fn return_some_for_a_late_hour() {
  accept("RATE polo collar 2026-11-02 3.00")
  load_new(["AMEND ann 2026-11-09 9:00"])
  expect slip_lines(3, "ann") == """
    late-attended 2026-11-09 1:00 0.00
    late-recovered 2026-11-09 15.00
    owing 65.00 0.00
    total 15.00
    """
}

fn correct_a_week_with_overtime() {
  accept("CORRECT B4 collar 1 T3=400")
  expect slip_lines(3, "cy") == """
    late-correction 2026-11-03 T3 B4 collar -40 2.0000 -80.00
    late-overtime 2026-11-02 0:00 -3.63
    late-overpaid 2026-11-02 83.63
    owing 83.63 0.00
    total 0.00
    """
  expect send("sue", "RESIZE B4 400") == "ERR paid"
}

fn correct_upward_and_undo_it() {
  accept("RESIZE B4 400")
  expect send("sue", "REVIEW 4").starts_with("OK slips 0 ")
  expect send("sue", "OWED 4") == "worker ann owes 65.00\nworker cy owes 83.63\nOK owed 148.63"

  accept("RESIZE B4 440")
  accept("CORRECT B4 collar 4 T3=420")
  expect slip_lines(4, "cy") == """
    late-correction 2026-11-03 T3 B4 collar 20 2.0000 40.00
    late-overtime 2026-11-02 0:00 1.82
    late-recovered 2026-11-02 -40.00
    owing 43.63 0.00
    total 1.82
    """
  expect send("sue", "RESIZE B4 410") == "ERR paid"
  accept("CORRECT B4 collar 5 T3=400")
  expect slip_lines(4, "cy") == "total 0.00"
}

fn write_off_the_rest() {
  accept("FORGIVE 4 cy 1000.00")
  expect slip_lines(4, "cy") == "forgiven 83.63 0.00\ntotal 0.00"
  expect send("sue", "FORGIVE 3 ann 20.00") == "ERR closed"
  expect send("sue", "FORGIVE 5 ann 20.00") == "ERR out_of_order"
  for _ in 0..2 { accept("FORGIVE 4 ann 20.00") }

  load_new(["ATTEND ann 2026-11-23 8:00", "TICKET T6 ann 2026-11-23 B5 collar 100"])
  expect slip_lines(4, "ann") == """
    attended 2026-11-23 8:00 0.00
    ticket 2026-11-23 T6 B5 collar 100 3.0000 300.00
    recovered 2026-11-23 -45.00
    forgiven 20.00 0.00
    total 255.00
    """
}

// Returns the replies that show their slips.
fn close_four_periods() -> Map<Text, Text> {
  var record = Map<Text, Text>()
  load_first_period()
  close_and_record(1, edit record)

  give_the_bundle_to_bo()
  recover_down_to_the_minimum()
  close_and_record(2, edit record)

  return_some_for_a_late_hour()
  correct_a_week_with_overtime()
  close_and_record(3, edit record)

  correct_upward_and_undo_it()
  write_off_the_rest()
  close_and_record(4, edit record)
  record
}

test "overpayments are corrected, recovered and written off, and the record stays" {
  with_server(() => {
    record = close_four_periods()
    restart()
    expect send("sue", "OWED 4") == "OK owed 0.00"
    expect send("sue", "OWED 3").ends_with("\nOK owed 148.63")
    expect send("sue", "OWED 2").ends_with("\nOK owed 50.00")
    for request, reply in record { expect send("sue", request) == reply }
  })
}

// ## Purchases, in period 5

fn buy_scissors() {
  load_new([
    "BUNDLE B6 polo 100",
    "BUNDLE B7 polo 300",
    "ATTEND ann 2026-11-30 8:00",
    "ATTEND cy 2026-11-30 22:00",
    "ATTEND cy 2026-12-01 22:00",
    "TICKET T7 ann 2026-11-30 B6 collar 100",
    "TICKET T8 cy 2026-12-01 B7 collar 300",
  ])
  accept("DEDUCT ann 2026-12-01 scissors 12.50")
  expect slip_lines(5, "ann") == """
    attended 2026-11-30 8:00 0.00
    ticket 2026-11-30 T7 B6 collar 100 3.0000 300.00
    deduction 2026-12-01 scissors -12.50
    total 287.50
    """
}

fn refuse_bad_deductions() {
  slip = slip_lines(5, "ann")
  for (sender, words, reason) in [
    ("carl", "ann 2026-12-01 scissors 0.00", "forbidden"),
    ("sue", "zed 2026-12-01 scissors 1.00", "no_worker"),
    ("sue", "ann 2026-11-29 scissors 1.00", "closed"),
    ("sue", "ann 2026-12-07 scissors 1.00", "out_of_order"),
    ("sue", "ann 2026-12-01 sci$$ors 1.00", "bad_name"),
    ("sue", "ann 2026-12-01 scissors 1.005", "bad_amount"),
  ] {
    expect send(sender, "DEDUCT {words}") == "ERR {reason}"
    expect slip_lines(5, "ann") == slip
  }
}

fn replace_and_cancel_deductions() {
  for _ in 0..2 { accept("DEDUCT ann 2026-12-01 scissors 14.00") }

  accept("DEDUCT ann 2026-12-01 apron 6.00")
  accept("DEDUCT ann 2026-11-30 thread 2.25")
  expect slip_lines(5, "ann") == """
    attended 2026-11-30 8:00 0.00
    ticket 2026-11-30 T7 B6 collar 100 3.0000 300.00
    deduction 2026-11-30 thread -2.25
    deduction 2026-12-01 apron -6.00
    deduction 2026-12-01 scissors -14.00
    total 277.75
    """

  accept("DEDUCT ann 2026-11-30 thread 0.00")
  slip = slip_lines(5, "ann")
  expect not slip.contains("thread") and slip.ends_with("\ntotal 280.00")
}

fn deduct_from_a_week_with_overtime() {
  accept("DEDUCT cy 2026-12-02 seconds 30.00")
  expect slip_lines(5, "cy") == """
    attended 2026-11-30 22:00 0.00
    attended 2026-12-01 22:00 0.00
    ticket 2026-12-01 T8 B7 collar 300 3.0000 900.00
    overtime 2026-11-30 4:00 40.91
    deduction 2026-12-02 seconds -30.00
    total 910.91
    """
}

fn correct_beside_the_deductions() {
  accept("CORRECT B5 collar 1 T6=90")
  expect slip_lines(5, "ann") == """
    attended 2026-11-30 8:00 0.00
    ticket 2026-11-30 T7 B6 collar 100 3.0000 300.00
    deduction 2026-12-01 apron -6.00
    deduction 2026-12-01 scissors -14.00
    recovered 2026-11-30 -30.00
    late-correction 2026-11-23 T6 B5 collar -10 3.0000 -30.00
    late-overpaid 2026-11-23 30.00
    total 250.00
    """
}

fn deduct_after_the_review() {
  expect send("sue", "REVIEW 5")
    .starts_with("worker ann hours 8:00 pay 250.00\nworker cy hours 44:00 pay 910.91\nOK ")
  snapshot = snapshot_of(5)
  accept("DEDUCT cy 2026-12-02 seconds 35.00")
  expect send("sue", "CLOSE 5 {snapshot}") == "ERR stale"
}

// Returns the replies that show their slips.
fn close_five_periods() -> Map<Text, Text> {
  var record = close_four_periods()
  buy_scissors()
  refuse_bad_deductions()
  replace_and_cancel_deductions()
  deduct_from_a_week_with_overtime()
  correct_beside_the_deductions()
  deduct_after_the_review()
  close_and_record(5, edit record)
  record
}

test "purchases come off the slips of their period, and the record stays" {
  with_server(() => {
    record = close_five_periods()
    expect slip_lines(5, "ann").ends_with("\ntotal 250.00")
    expect slip_lines(5, "cy").ends_with("\ntotal 905.91")

    restart()
    for request, reply in record { expect send("sue", request) == reply }

    expect send("sue", "DEDUCT ann 2026-12-01 scissors 0.00") == "ERR closed"
    expect send("sue", "REVIEW 6").starts_with("OK slips 0 ")
    expect send("sue", "OWED 6") == "OK owed 0.00"
  })
}

// ## Mistakes and write-offs, in periods 6 and 7

fn refuse_a_split_shift() {
  half = "ATTEND ann 2026-12-07 4:00"
  for second in [half, "ATTEND ann 2026-12-07 3:00"] {
    expect load("sue", [half, second]) == "row 2 twice\nERR refused"
  }

  expect send("sue", "REVIEW 6").starts_with("OK slips 0 ")

  whole = "ATTEND ann 2026-12-07 8:00"
  expect load("sue", [whole]) == "OK added 1 repeated 0"
  expect load("sue", [whole]) == "OK added 0 repeated 1"
  expect load("sue", [whole, whole]) == "row 2 twice\nERR refused"
}

fn accept_other_repeats() {
  rows: List<Text> = [
    "ATTEND bo 2026-12-07 4:00",
    "AMEND bo 2026-12-07 8:00",
    "BUNDLE B8 polo 100",
    "BUNDLE B8 polo 100",
  ]
  expect load("sue", rows) == "OK added 3 repeated 1"
  expect load("sue", rows) == "OK added 0 repeated 4"
}

fn buy_beside_a_write_off() {
  load_new(["TICKET T9 ann 2026-12-01 B8 collar 10"])
  accept("FORGIVE 6 ann 1000")
  accept("DEDUCT ann 2026-12-07 shears 50")
  expect slip_lines(6, "ann") == """
    attended 2026-12-07 8:00 0.00
    top-up 2026-12-07 120.00
    deduction 2026-12-07 shears -50.00
    recovered 2026-12-07 50.00
    late-ticket 2026-12-01 T9 B8 collar 10 3.0000 30.00
    late-recovered 2026-11-30 -30.00
    owing 20.00 0.00
    total 120.00
    """
}

fn forgive_other_debt() {
  accept("CORRECT B7 collar 1 T8=290")
  accept("FORGIVE 6 cy 1000")
  accept("DEDUCT cy 2026-12-08 apron 6")
  expect slip_lines(6, "cy") == """
    deduction 2026-12-08 apron -6.00
    recovered 2026-12-07 6.00
    late-correction 2026-12-01 T8 B7 collar -10 3.0000 -30.00
    late-overtime 2026-11-30 0:00 -1.36
    late-overpaid 2026-11-30 31.36
    forgiven 31.36 0.00
    owing 6.00 0.00
    total 0.00
    """
}

fn forgive_an_earlier_purchase() {
  for (worker, total) in [("ann", "120.00"), ("bo", "120.00"), ("cy", "0.00")] {
    expect slip_lines(6, worker).ends_with("\ntotal {total}")
  }

  expect send("sue", "OWED 6") == "worker ann owes 20.00\nworker cy owes 6.00\nOK owed 26.00"
  accept("FORGIVE 7 ann 1000")
  expect slip_lines(7, "ann") == "forgiven 20.00 0.00\ntotal 0.00"
  expect send("sue", "OWED 7") == "worker cy owes 6.00\nOK owed 6.00"
}

fn refuse_mistyped_money() {
  snapshot = snapshot_of(7)
  for (request, reason) in [
    ("DEDUCT bo 2026-12-14 thread 1e2", "bad_amount"),
    ("DEDUCT bo 2026-12-14 thread +1", "bad_amount"),
    ("FORGIVE 7 ann 15e-1", "bad_amount"),
    ("FORGIVE 7 ann -0", "bad_amount"),
    ("SETTINGS 7 1.500 40:00 50", "bad_minimum"),
    ("SETTINGS 7 1.5e1 40:00 50", "bad_minimum"),
    ("RATE polo collar 2026-12-14 1E2", "bad_rate"),
    ("RATE polo collar 2026-12-14 0.85000", "bad_rate"),
  ] {
    expect send("sue", request) == "ERR {reason}"
    expect snapshot_of(7) == snapshot
  }

  accept("RATE polo collar 2026-12-14 .8525")
  accept("SETTINGS 7 15.5 40:00 50")
  load_new(["ATTEND bo 2026-12-14 1:00", "TICKET T10 bo 2026-12-14 B8 collar 40"])
  expect slip_lines(7, "bo") == """
    attended 2026-12-14 1:00 0.00
    ticket 2026-12-14 T10 B8 collar 40 0.8525 34.10
    total 34.10
    """
}

// This leaves the server stopped.
fn refuse_to_start_with_a_shared_token() {
  send_sigterm()
  clerks = "CLERKS=carl:{clerk_token},dee:{supervisor_token}"
  refused = start_command("{clerks} --listen 127.0.0.1:8090")
  expect refused.wait_for_exit(10s) == 2 and refused.stdout() == ""
}

// The clerk has a token of their own, which can't sign in a supervisor.
fn start_with_a_second_clerk(name: Str) {
  start(["CLERKS=carl:{clerk_token},{name}:token-of-the-second-clerk"])
  reconnect()
  expect send("{name} as clerk", "LOGIN clerk token-of-the-second-clerk") == "OK"
  expect send("{name} as supervisor", "LOGIN supervisor token-of-the-second-clerk")
    == "ERR bad_token"
}

// Returns the replies that show the closed periods' slips.
fn work_into_period_seven() -> Map<Text, Text> {
  var record = close_five_periods()
  refuse_a_split_shift()
  accept_other_repeats()
  buy_beside_a_write_off()
  forgive_other_debt()
  close_and_record(6, edit record)

  forgive_an_earlier_purchase()
  refuse_mistyped_money()
  record
}

test "mistakes and a shared token are refused, a new purchase isn't forgiven, and slips stay" {
  with_server(() => {
    record = work_into_period_seven()
    draft = slip_lines(7, "bo")
    refuse_to_start_with_a_shared_token()
    for name in ["dee", "sue"] {
      start_with_a_second_clerk(name)
      expect slip_lines(7, "bo") == draft
    }

    for request, reply in record { expect send("sue", request) == reply }
  })
}

// ## A dispute and late work, in periods 7 and 8

fn refuse_several_bad_rows() {
  rows: List<Text> = [
    "WORKER dee",
    "TICKET T11 dee 2026-12-15 B8 hem 5",
    "TICKET T10 bo 2026-12-14 B8 collar 41",
    "AMEND bo 2026-12-07 7:00",
    "AMEND cy 2026-12-15 8:00",
  ]
  expect load("sue", rows)
    == "row 2 no_rate\nrow 3 differs\nrow 4 paid\nrow 5 no_attendance\nERR refused"
  expect send("sue", "SLIP 7 dee") == "ERR no_worker"
}

fn dispute_with_next_weeks_ticket() {
  load_new(["TICKET T11 cy 2026-12-21 B8 collar 60"])
  expect send("sue", "DISPUTES 7") == """
    operation B8 collar version 3 size 100 claimed 110
    ticket T9 ann 2026-12-01 10 of 10 paid period 6
    ticket T10 bo 2026-12-14 40 of 40 held period 7
    ticket T11 cy 2026-12-21 60 of 60 held period 8
    OK end
    """
  expect send("sue", "CLOSE 7 {snapshot_of(7)}") == "ERR disputed"
  expect slip_lines(7, "bo") == """
    attended 2026-12-14 1:00 0.00
    held 2026-12-14 T10 B8 collar 40 0.8525 0.00
    top-up 2026-12-14 15.50
    total 15.50
    """
}

fn resize_and_settle() {
  expect send("sue", "RESIZE B8 9") == "ERR paid"
  accept("RESIZE B8 110")
  expect send("sue", "DISPUTES 7") == "OK end"
  accept("RESIZE B8 100")
  expect send("sue", "SETTLE B8 collar 3 T11=50") == "ERR stale"
  accept("SETTLE B8 collar 5 T11=50")

  // Cy owes 6.00, but this is a later period's draft.
  expect slip_lines(8, "cy") == "ticket 2026-12-21 T11 B8 collar 50 0.8525 42.63\ntotal 42.63"
}

fn pay_late_work_on_its_own_terms() {
  expect send("sue", "SETTINGS 6 16.00 40:00 50") == "ERR closed"
  load_new([
    "AMEND bo 2026-12-07 9:00",
    "BUNDLE B9 polo 100",
    "TICKET T12 ann 2026-12-08 B9 collar 50",
  ])
  expect slip_lines(7, "bo") == """
    attended 2026-12-14 1:00 0.00
    ticket 2026-12-14 T10 B8 collar 40 0.8525 34.10
    late-attended 2026-12-07 1:00 0.00
    late-top-up 2026-12-07 15.00
    total 49.10
    """
  expect slip_lines(7, "ann") == """
    late-ticket 2026-12-08 T12 B9 collar 50 3.0000 150.00
    late-top-up 2026-12-07 -120.00
    forgiven 20.00 0.00
    total 30.00
    """
}

fn restart_between_review_and_close() {
  snapshot = "51d8e30b1aa4210299fc3a4117a6ead0"
  register = """
    worker ann hours 0:00 pay 30.00
    worker bo hours 1:00 pay 49.10
    OK slips 2 pay 79.10 disputes 0 snapshot {snapshot}
    """
  expect send("sue", "REVIEW 7") == register

  restart()
  for _ in 0..2 { accept("CLOSE 7 {snapshot}") }

  expect send("sue", "CLOSE 7 other") == "ERR closed"
  expect send("sue", "REVIEW 7") == register
  expect send("sue", "SLIP 7 cy") == "ERR no_slip"
}

fn recover_a_debt_that_waited_for_a_slip() {
  expect send("sue", "OWED 7") == "worker cy owes 6.00\nOK owed 6.00"
  expect send("sue", "OWED 8") == "OK owed 0.00"
  expect slip_lines(8, "cy") == """
    ticket 2026-12-21 T11 B8 collar 50 0.8525 42.63
    recovered 2026-12-21 -6.00
    total 36.63
    """
}

test "a period closes after a dispute, late work and a restart, and a debt waits for a slip" {
  with_server(() => {
    _ = work_into_period_seven()
    refuse_several_bad_rows()
    dispute_with_next_weeks_ticket()
    resize_and_settle()
    pay_late_work_on_its_own_terms()
    restart_between_review_and_close()
    recover_a_debt_that_waited_for_a_slip()
  })
}
