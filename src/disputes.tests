import tasks
import server/scenarios
import ./client { accept, load_new, send, sign_in, with_factory }

with scenarios

fn load_dispute() {
  load_new(["TICKET T1 ann 2027-01-04 B1 collar 20", "TICKET T2 bo 2027-01-11 B1 collar 5"])
}

test "a dispute is listed for each period that it holds up, until it's settled" {
  with_factory(() => {
    load_dispute()
    listing = """
      operation B1 collar version 2 size 20 claimed 25
      ticket T1 ann 2027-01-04 20 of 20 held period 1
      ticket T2 bo 2027-01-11 5 of 5 held period 2
      OK end
      """
    for period in [1, 2] { expect send("sue", "DISPUTES {period}") == listing }

    expect send("sue", "DISPUTES 3") == "OK end"

    expect send("sue", "SETTLE B1 collar 2 T1=16") == "ERR over_bundle"
    accept("SETTLE B1 collar 2 T1=15")
    expect send("sue", "DISPUTES 1") == "OK end"
    expect send("sue", "OPERATION B1 collar").contains("15 of 20 due period 1 settled-by sue\n")
  })
}

test "awards are checked as they're read" {
  with_factory(() => {
    load_dispute()
    expect send("sue", "SETTLE B1 collar 2") == "ERR usage"
    expect send("sue", "SETTLE B1 collar two T1=15") == "ERR bad_version"
    for awards in ["T1", "T1=", "T1=-1", "T1=10001", "T1=0 T1=15"] {
      expect send("sue", "SETTLE B1 collar 2 {awards}") == "ERR bad_award"
    }
  })
}

test "a ticket that arrives during or after a settlement isn't overlooked" {
  with_factory(() => {
    load_dispute()
    load_new(["TICKET T3 bo 2027-01-05 B1 collar 1"])
    expect send("sue", "SETTLE B1 collar 2 T1=10") == "ERR stale"
    accept("SETTLE B1 collar 3 T1=14")

    load_new(["TICKET T4 bo 2027-01-05 B1 collar 1"])
    expect send("sue", "DISPUTES 1").count(" held ") == 4
  })
}

test "when two supervisors settle at once, the second is told to look again" {
  with_factory(() => {
    load_dispute()
    sign_in("sam", :supervisor)
    replies = simulate(
      only: [],
      () => tasks.all(
        () => send("sue", "SETTLE B1 collar 2 T1=0"),
        () => send("sam", "SETTLE B1 collar 2 T2=0"),
      ),
    )
    claimed = if replies == ("OK", "ERR stale") { 5 } else { 20 }
    expect replies == ("OK", "ERR stale") or replies == ("ERR stale", "OK")
    expect send("sue", "OPERATION B1 collar").contains("claimed {claimed}\n")
  })
}

test "resizing a bundle applies to each of its operations, and to no other bundle" {
  with_factory(() => {
    load_dispute()
    load_new([
      "BUNDLE B10 polo 20",
      "TICKET T3 bo 2027-01-04 B1 body 20",
      "TICKET T4 bo 2027-01-04 B10 body 20",
    ])
    accept("RESIZE B1 19")
    expect send("sue", "DISPUTES 1").count("operation ") == 2
    accept("RESIZE B1 25")
    expect send("sue", "DISPUTES 1") == "OK end"
    expect send("sue", "RESIZE B3 25") == "ERR no_bundle"
  })
}

test "settling while paging skips nothing" {
  with_factory(() => {
    load_new(List.filled_by(100, i => "BUNDLE C{100 + i} polo 1"))
    load_new(List.filled_by(100, i => "TICKET T{i} ann 2027-01-04 C{100 + i} body 2"))
    first = send("sue", "DISPUTES 1")
    expect first.count("operation ") == 50 and first.ends_with("OK more C149 body")

    accept("SETTLE C149 body 1 T49=1")
    second = send("sue", "DISPUTES 1 C149 body")
    expect second.starts_with("operation C150 body") and second.ends_with("OK end")
    expect second.count("operation ") == 50
  })
}
