import server/scenarios { write_bytes }
import ./client { clerk_token, send, supervisor_token, with_server }

with scenarios

test "a connection that doesn't begin by signing in is closed, and runs nothing" {
  with_server(() => {
    for (line, reason) in [
      ("RATE polo collar 2027-01-04 0.35", "sign_in"),
      (" ", "sign_in"),
      ("LOGIN owner {supervisor_token}", "sign_in"),
      ("LOGIN supervisor guess", "bad_token"),
      ("LOGIN supervisor {clerk_token}", "bad_token"),
    ] {
      reply = write_bytes("sending {line}", "{line}\nLOGIN supervisor {supervisor_token}\n", 1s)
      lines = reply.bytes().utf8_lossy().lines().map(it => copy it)
      expect lines.size == 1 and lines[0].starts_with("ERR {reason} ")
      expect reply.is_closed()
    }
  })
}

test "a clerk can't run a supervisor's commands" {
  with_server(() => {
    for command in [
      "CALENDAR 2027-01-04 1",
      "SETTINGS 1 15 40:00 50",
      "RATE polo collar 2027-01-04 0.35",
      "SETTLE B1 collar 2 T1=0",
      "RESIZE B1 30",
      "CLOSE 1 0123",
    ] {
      expect send("carl", command) == "ERR forbidden"
    }
  })
}
