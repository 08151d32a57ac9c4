import server/scenarios
import ./client { accept, close_period, load_new, send, snapshot_of, with_factory, with_server }

with scenarios

test "a draft reaches the minimum during a dispute, and follows its settlement" {
  with_factory(() => {
    load_new([
      "ATTEND ann 2027-01-04 8:00",
      "TICKET T1 ann 2027-01-04 B1 body 20",
      "TICKET T2 ann 2027-01-04 B1 collar 20",
      "TICKET T3 bo 2027-01-04 B1 body 4",
    ])
    expect send("carl", "SLIP 1 ann") == """
      slip ann period 1 draft
      attended 2027-01-04 8:00 0.00
      held 2027-01-04 T1 B1 body 20 25.0000 0.00
      ticket 2027-01-04 T2 B1 collar 20 0.5000 10.00
      top-up 2027-01-04 70.00
      total 80.00
      OK
      """

    accept("SETTLE B1 body 2 T1=16")
    expect send("carl", "SLIP 1 ann").ends_with("total 410.00\nOK")
    expect send("carl", "SLIP 1 bo").ends_with("total 100.00\nOK")
  })
}

test "each ticket is on its own period's slip once, at the rate for its day" {
  with_factory(() => {
    load_new([
      "TICKET T1 ann 2027-01-10 B1 collar 2",
      "TICKET T2 ann 2027-01-05 B1 collar 3",
      "TICKET T3 ann 2027-01-11 B1 collar 4",
    ])
    accept("RATE polo collar 2027-01-10 0.6125")
    expect send("carl", "SLIP 1 ann") == """
      slip ann period 1 draft
      ticket 2027-01-05 T2 B1 collar 3 0.5000 1.50
      ticket 2027-01-10 T1 B1 collar 2 0.6125 1.23
      total 2.73
      OK
      """
    expect send("carl", "SLIP 2 ann").ends_with("total 2.45\nOK")
    expect send("carl", "SLIP 2 bo") == "slip bo period 2 draft\ntotal 0.00\nOK"
  })
}

test "a draft needs a known worker, and settings for its period" {
  with_server(() => {
    expect send("carl", "SLIP 1 ann") == "ERR no_worker"
    load_new(["WORKER ann"])
    accept("SETTINGS 2 10 40:00 50")
    expect send("carl", "SLIP 1 ann") == "ERR no_settings"
    expect send("carl", "SLIP 2 ann") == "ERR no_calendar"
  })
}

test "a late ticket replaces the top-up that covered it, and can't use up the next week's" {
  with_factory(() => {
    load_new(["ATTEND ann 2027-01-04 8:00"])
    close_period(1)
    load_new(["TICKET T1 ann 2027-01-04 B1 body 4", "ATTEND ann 2027-01-11 1:00"])
    close_period(2)
    expect send("carl", "SLIP 2 ann") == """
      slip ann period 2 closed
      attended 2027-01-11 1:00 0.00
      top-up 2027-01-11 10.00
      late-ticket 2027-01-04 T1 B1 body 4 25.0000 100.00
      late-top-up 2027-01-04 -80.00
      total 30.00
      OK
      """

    // The top-up isn't taken back twice.
    load_new(["TICKET T2 ann 2027-01-04 B1 body 1"])
    expect send("carl", "SLIP 3 ann") == """
      slip ann period 3 draft
      late-ticket 2027-01-04 T2 B1 body 1 25.0000 25.00
      total 25.00
      OK
      """
  })
}

test "late work adds overtime, under the settings and the rate of its own week" {
  with_factory(() => {
    load_new([
      "ATTEND ann 2027-01-04 24:00",
      "ATTEND ann 2027-01-05 16:00",
      "TICKET T1 ann 2027-01-04 B1 body 20",
    ])
    close_period(1)
    accept("SETTINGS 2 99 10:00 200")
    accept("RATE polo body 2027-01-11 40")
    load_new([
      "AMEND ann 2027-01-05 18:00",
      "ATTEND ann 2027-01-06 8:00",
      "TICKET T2 ann 2027-01-06 B2 body 4",
    ])
    expect send("carl", "SLIP 2 ann") == """
      slip ann period 2 draft
      late-attended 2027-01-05 2:00 0.00
      late-attended 2027-01-06 8:00 0.00
      late-ticket 2027-01-06 T2 B2 body 4 25.0000 100.00
      late-overtime 2027-01-04 10:00 60.00
      total 160.00
      OK
      """
  })
}

test "late attendance earns the minimum, and a late dispute holds up only the open period" {
  with_factory(() => {
    load_new(["TICKET T1 ann 2027-01-04 B1 body 18"])
    close_period(1)
    load_new(["ATTEND bo 2027-01-04 8:00", "TICKET T2 bo 2027-01-04 B1 body 20"])
    expect send("carl", "SLIP 2 bo").ends_with("late-top-up 2027-01-04 80.00\ntotal 80.00\nOK")
    expect send("sue", "DISPUTES 1") == "OK end"
    expect send("sue", "CLOSE 2 {snapshot_of(2)}") == "ERR disputed"
    expect send("sue", "SETTLE B1 body 2 T2=3") == "ERR over_bundle"
    accept("SETTLE B1 body 2 T2=2")
    close_period(2)
    expect send("carl", "SLIP 2 bo").ends_with("late-top-up 2027-01-04 30.00\ntotal 80.00\nOK")
  })
}
