// Tests of connections, and of what happens when the machine fails.
import server/scenarios { checkpoint, send_sigterm, set_disk_fault, write_bytes }
import ./client { send, with_server }

with scenarios

test "a malformed request is refused, and the connection carries on" {
  with_server(() => {
    expect send("sue", "RATE polo collar") == "ERR usage"
    expect send("sue", "RATE polo col:lar 2027-01-04 0.35") == "ERR bad_name"
    for date in ["2027-02-29", "1999-12-31", "today"] {
      expect send("sue", "RATE polo collar {date} 0.35") == "ERR bad_date"
    }

    for rate in ["-0.01", "0.00001", "100000.0001", "free"] {
      expect send("sue", "RATE polo collar 2027-01-04 {rate}") == "ERR bad_rate"
    }

    expect send("sue", "RATE polo collar 2027-01-04 0.35\r") == "OK"
  })
}

test "a line that isn't a command closes the connection, and the lines after it aren't run" {
  with_server(() => {
    reply = write_bytes("sue", "HELLO\nRATE polo collar 2027-01-04 0.35\n", 1s)
    expect reply.bytes() == "ERR unknown there's no such command\n"
    expect reply.is_closed()
  })
}

test "a line that's too long is refused" {
  with_server(() => {
    expect send("sue", "RATE {"x".repeat(9_000)}") == "ERR too_long"
  })
}

test "a write that can't be saved isn't confirmed" {
  with_server(() => {
    set_disk_fault(:full)
    expect send("sue", "RATE polo collar 2027-01-04 0.35") == "ERR not_saved"
    set_disk_fault(:ok)
    expect send("sue", "RATE polo collar 2027-01-04 0.35") == "OK"
  })
}

test "a shutdown doesn't wait for an idle client" {
  with_server(() => {
    expect send("sue", "RATE polo collar 2027-01-04 0.35") == "OK"
    since = checkpoint()
    send_sigterm()
    expect since.exit_codes() == [0]
    expect checkpoint().at - since.at < 1000
  })
}
