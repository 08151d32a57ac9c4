// Helpers for the tests that run the real main on a simulated network, disk and clock. That clock
// starts on Monday 2027-03-01.
import server/scenarios { close, power_loss, start, write_bytes_until }
import ./main
import ./staff { Role }

pub const clerk_token = "token-of-carl-the-clerk"
pub const supervisor_token = "token-of-sue-the-supervisor"

// Starts the server with no data. A clerk is signed in on the connection "carl", and a supervisor
// on "sue".
pub fn with_server(scenario: fn()) {
  settings: [Str] = [
    "--listen",
    "127.0.0.1:8090",
    "CLERKS=carl:{clerk_token}",
    "SUPERVISORS=sue:{supervisor_token}",
  ]
  scenarios.run(main.main, settings: settings, () => {
    sign_in("carl", :clerk)
    sign_in("sue", :supervisor)
    scenario()
  })
}

// Starts the server with weekly periods from 2027-01-04, a minimum of 10.00, time and a half after
// 40 hours, the workers ann and bo, and the polo bundles B1 and B2 of 20 pieces. A collar pays 0.50
// and a body 25.00.
pub fn with_factory(scenario: fn()) {
  with_server(() => {
    for command in [
      "CALENDAR 2027-01-04 1",
      "SETTINGS 1 10.00 40:00 50",
      "RATE polo collar 2027-01-04 0.50",
      "RATE polo body 2027-01-04 25",
    ] {
      accept(command)
    }

    load_new(["WORKER ann", "WORKER bo", "BUNDLE B1 polo 20", "BUNDLE B2 polo 20"])
    scenario()
  })
}

// Opens a new connection with this name.
pub fn sign_in(connection: Str, role: Role) {
  token = if role is :clerk { clerk_token } else { supervisor_token }
  expect send(connection, "LOGIN {role.name} {token}") == "OK"
}

// Sends a request on the named connection, which stays open. Returns the reply, without the
// explanations that follow its reasons. It's empty if there wasn't one.
pub fn send(connection: Str, request: Str, patience: Duration = 10s) -> Text {
  reply =
    write_bytes_until(connection, "{request}\n", patience, it => is_whole(it.bytes().utf8_lossy()))
  reply.bytes().utf8_lossy().lines().map(line => without_explanation(line)).join("\n")
}

// Has the supervisor send a request, which has to get OK.
pub fn accept(request: Str) { expect send("sue", request) == "OK" }

// Sends the rows as one transaction, and returns the reply to its COMMIT.
pub fn load(connection: Str, rows: [Text]) -> Text {
  if send(connection, "BEGIN") != "OK" { return "" }
  send(connection, "{rows.join("\n")}\nCOMMIT")
}

// Has the clerk load rows that are all new and correct.
pub fn load_new(rows: [Text]) {
  expect load("carl", rows) == "OK added {rows.size} repeated 0"
}

pub fn snapshot_of(period: Int) -> Text {
  send("sue", "REVIEW {period}").cut_text(" snapshot ").1 else panic("the review was refused")
}

pub fn close_period(period: Int) { accept("CLOSE {period} {snapshot_of(period)}") }

// `operation` has its bundle too, as in "B1 body".
pub fn version_of(operation: Str) -> Text {
  send("sue", "OPERATION {operation}").words().list().map(it => copy it)[4]
}

// Has the supervisor look at an operation, and correct it. Returns the reply.
pub fn send_correction(operation: Str, awards: Str) -> Text {
  send("sue", "CORRECT {operation} {version_of(operation)} {awards}")
}

// Cuts the power, and starts the server again on the same data.
pub fn restart() {
  power_loss()
  start([])
  reconnect()
}

// Signs the clerk and the supervisor in again, as they have to after a restart.
pub fn reconnect() {
  close("carl")
  close("sue")
  sign_in("carl", :clerk)
  sign_in("sue", :supervisor)
}

fn is_whole(reply: Str) -> Bool {
  reply.ends_with("\n")
    and reply.lines().last() is some(line)
    and (line.starts_with("OK") or line.starts_with("ERR"))
}

fn without_explanation(line: Str) -> Text {
  match line.words().list()[..] {
    ["ERR", reason, ..] => "ERR {reason}"
    ["row", number, reason, ..] => "row {number} {reason}"
    else => copy line
  }
}
