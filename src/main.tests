// Tests of connections, and of what happens when the machine fails.
import tasks
import server/scenarios { checkpoint, send_sigterm, set_disk_fault, write_bytes }
import ./client {
  accept, close_period, load, load_new, reconnect, send, snapshot_of, with_factory, with_server,
}

with scenarios

test "a malformed request is refused, and the connection carries on" {
  with_server(() => {
    expect send("sue", "RATE polo collar") == "ERR usage"
    expect send("sue", "RATE polo col:lar 2027-01-04 0.35") == "ERR bad_name"
    for date in ["2027-02-29", "1999-12-31", "today"] {
      expect send("sue", "RATE polo collar {date} 0.35") == "ERR bad_date"
    }

    for rate in ["-0.01", "0.00001", "100000.0001", "free"] {
      expect send("sue", "RATE polo collar 2027-01-04 {rate}") == "ERR bad_rate"
    }

    accept("RATE polo collar 2027-01-04 0.35\r")
  })
}

test "a line that isn't a command closes the connection, and the lines after it aren't run" {
  with_server(() => {
    reply = write_bytes("sue", "HELLO\nRATE polo collar 2027-01-04 0.35\n", 1s)
    expect reply.bytes() == "ERR unknown there's no such command\n"
    expect reply.is_closed()
  })
}

test "a line that's too long is refused" {
  with_server(() => {
    expect send("sue", "RATE {"x".repeat(9_000)}") == "ERR too_long"
  })
}

test "a write that can't be saved isn't confirmed" {
  with_server(() => {
    set_disk_fault(:full)
    expect send("sue", "RATE polo collar 2027-01-04 0.35") == "ERR not_saved"
    set_disk_fault(:ok)
    accept("RATE polo collar 2027-01-04 0.35")
  })
}

test "a shutdown doesn't wait for an idle client" {
  with_server(() => {
    accept("RATE polo collar 2027-01-04 0.35")
    since = checkpoint()
    send_sigterm()
    expect since.exit_codes() == [0]
    expect checkpoint().at - since.at < 1000
  })
}

// ## Faults
//
// Each test below runs many times, with a different fault inside `simulate`, such as a crash, a
// power loss, a full disk or a failed sync.

test "whatever fails, a load is saved whole or not at all, and a confirmed one is kept" {
  with_factory(() => {
    rows: List<Text> = [
      "BUNDLE B3 polo 5",
      "TICKET T1 ann 2027-01-04 B3 body 5",
      "ATTEND bo 2027-01-04 8:00",
    ]
    first = simulate(() => load("carl", rows))

    reconnect()
    again = load("carl", rows)
    was_saved = again == "OK added 0 repeated 3"
    was_dropped = again == "OK added 3 repeated 0"
    expect if was_saved {
      first != "ERR not_saved"
    } else {
      was_dropped and not first.starts_with("OK")
    }

    expect send("sue", "REVIEW 1").contains("OK slips 2 pay 205.00 ")
  })
}

test "whatever fails, a period closes whole or not at all, and can be closed by a retry" {
  with_factory(() => {
    load_new(["TICKET T1 ann 2027-01-04 B1 body 5", "ATTEND bo 2027-01-04 8:00"])
    register = send("sue", "REVIEW 1")
    request = "CLOSE 1 {snapshot_of(1)}"
    reply = simulate(() => send("sue", request))

    reconnect()
    is_closed = send("sue", "PERIOD").starts_with("period 2 ")
    expect if is_closed { reply != "ERR not_saved" } else { reply != "OK" }
    expect send("sue", "REVIEW 1") == register
    accept(request)
    expect send("sue", "REVIEW 1") == register

    // The week's totals were saved once, so a late ticket replaces just its 80.00 of top-up.
    load_new(["TICKET T2 bo 2027-01-04 B2 body 4"])
    expect send("sue", "SLIP 2 bo").ends_with("late-top-up 2027-01-04 -80.00\ntotal 20.00\nOK")
  })
}

test "whatever fails, a debt is saved with the slip that lists it, and only once" {
  with_factory(() => {
    load_new(["TICKET T1 ann 2027-01-04 B1 body 8"])
    close_period(1)
    load_new(["TICKET T2 ann 2027-01-11 B2 body 2"])
    accept("CORRECT B1 body 1 T1=0")
    accept("FORGIVE 2 ann 30")
    request = "CLOSE 2 {snapshot_of(2)}"
    _ = simulate(() => send("sue", request))

    reconnect()
    accept(request)
    for period in 2..=3 {
      expect send("sue", "OWED {period}") == "worker ann owes 120.00\nOK owed 120.00"
    }

    // The 50.00 that was recovered is returned once the week's hours need it.
    load_new(["ATTEND ann 2027-01-11 8:00"])
    expect send("sue", "SLIP 3 ann").ends_with(" 50.00\nowing 170.00 0.00\ntotal 80.00\nOK")
  })
}
