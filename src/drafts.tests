import server/scenarios
import ./client { load_new, send, with_factory, with_server }

with scenarios

test "a draft reaches the minimum during a dispute, and follows its settlement" {
  with_factory(() => {
    load_new([
      "ATTEND ann 2027-01-04 8:00",
      "TICKET T1 ann 2027-01-04 B1 body 20",
      "TICKET T2 ann 2027-01-04 B1 collar 20",
      "TICKET T3 bo 2027-01-04 B1 body 4",
    ])
    expect send("carl", "SLIP 1 ann") == """
      slip ann period 1 draft
      attended 2027-01-04 8:00 0.00
      held 2027-01-04 T1 B1 body 20 25.0000 0.00
      ticket 2027-01-04 T2 B1 collar 20 0.5000 10.00
      top-up 2027-01-04 70.00
      total 80.00
      OK
      """

    expect send("sue", "SETTLE B1 body 2 T1=16") == "OK"
    expect send("carl", "SLIP 1 ann").ends_with("total 410.00\nOK")
    expect send("carl", "SLIP 1 bo").ends_with("total 100.00\nOK")
  })
}

test "each ticket is on its own period's slip once, at the rate for its day" {
  with_factory(() => {
    load_new([
      "TICKET T1 ann 2027-01-10 B1 collar 2",
      "TICKET T2 ann 2027-01-05 B1 collar 3",
      "TICKET T3 ann 2027-01-11 B1 collar 4",
    ])
    expect send("sue", "RATE polo collar 2027-01-10 0.6125") == "OK"
    expect send("carl", "SLIP 1 ann") == """
      slip ann period 1 draft
      ticket 2027-01-05 T2 B1 collar 3 0.5000 1.50
      ticket 2027-01-10 T1 B1 collar 2 0.6125 1.23
      total 2.73
      OK
      """
    expect send("carl", "SLIP 2 ann").ends_with("total 2.45\nOK")
    expect send("carl", "SLIP 2 bo") == "slip bo period 2 draft\ntotal 0.00\nOK"
  })
}

test "a draft needs a known worker, and settings for its period" {
  with_server(() => {
    expect send("carl", "SLIP 1 ann") == "ERR no_worker"
    load_new(["WORKER ann"])
    expect send("sue", "SETTINGS 2 10 40:00 50") == "OK"
    expect send("carl", "SLIP 1 ann") == "ERR no_settings"
    expect send("carl", "SLIP 2 ann") == "ERR no_calendar"
  })
}
