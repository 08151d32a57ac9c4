import server/scenarios { start_command, write_bytes }
import ./client { clerk_token, send, supervisor_token, with_factory, with_server }
import ./main

with scenarios

test "a connection that doesn't begin by signing in is closed, and runs nothing" {
  with_server(() => {
    for (line, reason) in [
      ("RATE polo collar 2027-01-04 0.35", "sign_in"),
      (" ", "sign_in"),
      ("LOGIN owner {supervisor_token}", "sign_in"),
      ("LOGIN supervisor guess", "bad_token"),
      ("LOGIN supervisor {clerk_token}", "bad_token"),
    ] {
      reply = write_bytes("sending {line}", "{line}\nLOGIN supervisor {supervisor_token}\n", 1s)
      lines = reply.bytes().utf8_lossy().lines().map(it => copy it)
      expect lines.size == 1 and lines[0].starts_with("ERR {reason} ")
      expect reply.is_closed()
    }
  })
}

test "a clerk can't run a supervisor's commands" {
  with_server(() => {
    for command in [
      "CALENDAR 2027-01-04 1",
      "SETTINGS 1 15 40:00 50",
      "RATE polo collar 2027-01-04 0.35",
      "SETTLE B1 collar 2 T1=0",
      "CORRECT B1 collar 2 T1=0",
      "RESIZE B1 30",
      "FORGIVE 1 ann 20.00",
      "DEDUCT ann 2027-01-04 apron 6.00",
      "CLOSE 1 0123",
    ] {
      expect send("carl", command) == "ERR forbidden"
    }
  })
}

test "a stranger's refusal says nothing of the tokens or the payroll" {
  with_factory(() => {
    bad_token = "ERR bad_token nobody in that role has that token\n"
    sign_in = "ERR sign_in begin with LOGIN clerk TOKEN or LOGIN supervisor TOKEN\n"
    for (line, refusal) in [
      ("LOGIN supervisor {supervisor_token[..supervisor_token.size - 1]}", bad_token),
      ("LOGIN supervisor {supervisor_token}x", bad_token),
      ("LOGIN supervisor sue", bad_token),
      ("LOGIN clerk {supervisor_token}", bad_token),
      ("SLIP 1 ann", sign_in),
      ("SLIP 1 nobody", sign_in),
    ] {
      expect write_bytes("sending {line}", "{line}\nREVIEW 1\n", 1s).bytes() == refusal.bytes
    }
  })
}

test "the server doesn't start with one token for a clerk and a supervisor" {
  scenarios.run(main.main, autostart: false, () => {
    lists = "CLERKS=carl:{clerk_token},dee:{supervisor_token} SUPERVISORS=sue:{supervisor_token}"
    server = start_command("{lists} --listen 127.0.0.1:8090")
    scenarios.wait(1s)
    expect server.stdout() == "" and server.exit_code() == 2

    message = server.stderr()
    expect message.contains("CLERKS") and message.contains("SUPERVISORS")
    expect not message.contains("token-of")
  })
}
