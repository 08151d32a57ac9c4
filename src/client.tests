// Helpers for the tests that run the real main on a simulated network, disk and clock. That clock
// starts on Monday 2027-03-01.
import server/scenarios { write_bytes_until }
import ./main

pub fn with_server(scenario: fn()) {
  scenarios.run(main.main, settings: ["--listen", "127.0.0.1:8090"], scenario)
}

// Sends a request on the named connection, which stays open. Returns the reply, without the
// explanations that follow its reasons. It's empty if there wasn't one.
pub fn send(connection: Str, request: Str) -> Text {
  reply = write_bytes_until(connection, "{request}\n", 10s, it => is_whole(it.bytes().utf8_lossy()))
  reply.bytes().utf8_lossy().lines().map(line => without_explanation(line)).join("\n")
}

fn is_whole(reply: Str) -> Bool {
  reply.ends_with("\n")
    and reply.lines().last() is some(line)
    and (line.starts_with("OK") or line.starts_with("ERR"))
}

fn without_explanation(line: Str) -> Text {
  match line.words().list()[..] {
    ["ERR", reason, ..] => "ERR {reason}"
    else => copy line
  }
}
