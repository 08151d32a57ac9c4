import tasks
import server/scenarios { close, wait, write_bytes }
import ./calendar { Calendar }
import ./client { accept, load, load_new, send, sign_in, with_factory, with_server }
import ./fixtures { january }
import ./quotas

with scenarios

test "a load can be sent again, but can't change what's there" {
  with_server(() => {
    expect load("carl", ["WORKER ann", "", "BUNDLE B1 polo 20"]) == "OK added 2 repeated 0"
    expect load("sue", ["WORKER ann", "BUNDLE B1 polo 20", "WORKER bo"]) == "OK added 1 repeated 2"
    expect load("carl", ["BUNDLE B1 polo 21", "BUNDLE B1 jeans 20"])
      == "row 1 differs\nrow 2 differs\nERR refused"
  })
}

test "each bad row is listed, and none of the load is saved" {
  with_server(() => {
    rows: List<Text> = ["WORKER ann", "WORKER", "BUNDLE B1 polo 0", "BUNDLE B1 polo 10001", "BEGIN"]
    expect load("carl", rows)
      == "row 2 usage\nrow 3 bad_pieces\nrow 4 bad_pieces\nrow 5 not_a_row\nERR refused"
    expect load("carl", ["WORKER ann"]) == "OK added 1 repeated 0"
  })
}

test "only the first hundred bad rows are listed" {
  with_server(() => {
    reply = load("carl", List.filled(150, "WORKER"))
    expect reply.lines().size == 101 and reply.ends_with("row 100 usage\nERR refused")
  })
}

test "a load that isn't committed saves nothing" {
  with_server(() => {
    expect send("carl", "WORKER ann") == "ERR no_load"
    expect send("carl", "COMMIT") == "ERR no_load"

    expect send("carl", "BEGIN") == "OK"
    expect send("carl", "WORKER ann\nROLLBACK") == "OK"

    expect send("carl", "BEGIN\nWORKER ann") == "OK"
    close("carl")

    sign_in("carl", :clerk)
    expect load("carl", ["WORKER ann"]) == "OK added 1 repeated 0"
  })
}

test "a load may take minutes to arrive" {
  with_server(() => {
    expect send("carl", "BEGIN") == "OK"
    for i in 0..3 {
      expect write_bytes("carl", "WORKER w{i}\n", 1s).bytes().is_empty()
      wait(1m)
    }

    expect send("carl", "COMMIT") == "OK added 3 repeated 0"
  })
}

test "tickets are tallied by bundle and operation" {
  with_factory(() => {
    load_new([
      "TICKET T1 ann 2027-01-04 B1 collar 12",
      "TICKET T2 bo 2027-01-11 B1 collar 8",
      "TICKET T3 bo 2027-01-04 B1 body 20",
    ])
    expect send("carl", "OPERATION B1 collar") == """
      operation B1 collar version 2 size 20 claimed 20
      ticket T1 ann 2027-01-04 12 of 12 due period 1
      ticket T2 bo 2027-01-11 8 of 8 due period 2
      OK
      """
    expect send("carl", "OPERATION B2 collar")
      == "operation B2 collar version 0 size 20 claimed 0\nOK"
    expect send("carl", "OPERATION B3 collar") == "ERR no_bundle"
    expect send("sue", "CALENDAR 2027-01-05 1") == "ERR in_use"
  })
}

test "a ticket counts once, however often it's loaded" {
  with_factory(() => {
    ticket = "TICKET T1 ann 2027-01-04 B1 collar 12"
    expect load("carl", [ticket, ticket]) == "OK added 1 repeated 1"
    expect load("carl", [ticket]) == "OK added 0 repeated 1"
    for other in [
      "bo 2027-01-04 B1 collar 12",
      "ann 2027-01-05 B1 collar 12",
      "ann 2027-01-04 B2 collar 12",
      "ann 2027-01-04 B1 body 12",
      "ann 2027-01-04 B1 collar 11",
    ] {
      expect load("carl", ["TICKET T1 {other}"]) == "row 1 differs\nERR refused"
    }
  })
}

test "a ticket needs a known worker, bundle and rate, and a day that has come" {
  with_factory(() => {
    accept("RATE polo cuff 2027-01-06 0.10")
    for (ticket, reason) in [
      ("anne 2027-01-04 B1 collar", "no_worker"),
      ("ann 2027-01-04 B3 collar", "no_bundle"),
      ("ann 2027-01-04 B1 coll", "no_rate"),
      ("ann 2027-01-05 B1 cuff", "no_rate"),
      ("ann 2027-01-03 B1 collar", "too_early"),
      ("ann 2027-03-02 B1 collar", "future"),
    ] {
      expect load("carl", ["TICKET T1 {ticket} 5"]) == "row 1 {reason}\nERR refused"
    }

    load_new(["TICKET T1 ann 2027-01-06 B1 cuff 5", "TICKET T2 ann 2027-03-01 B1 cuff 5"])
  })
}

test "when clerks load claims on one bundle at once, the conflict is found" {
  with_factory(() => {
    for i in 0..3 { sign_in("clerk-{i}", :clerk) }

    replies = simulate(only: [], () => tasks.map_index(3, i => {
      load("clerk-{i}", [
        "TICKET T{i} ann 2027-01-04 B1 collar 7",
        "TICKET T9 bo 2027-01-04 B2 body 1",
      ])
    }))

    expect replies.sorted()
      == ["OK added 1 repeated 1", "OK added 1 repeated 1", "OK added 2 repeated 0"]
    expect send("sue", "OPERATION B1 collar").count("7 of 7 held") == 3
  })
}

// Ann works, and periods are weekly from the 4th.
fn factory() -> State {
  var state = State { calendar: Calendar { start: january(4), weeks: 1 } }
  state.workers.insert("ann", Worker {})
  state
}

test "a late day counts once toward its period's quota, whether it's new or amended" {
  var state = factory()
  today = january(31)
  for day in [4, 5, 6] {
    _ = add_attendance(edit state, ("ann", january(day)), 60, today)
  }

  state.open_period = 2
  state.late_days_per_period.put(2, quotas.max_late_days_per_period - 2)
  _ = amend_attendance(edit state, ("ann", january(4)), 90)
  _ = add_attendance(edit state, ("ann", january(7)), 60, today)
  expect amend_attendance(edit state, ("ann", january(5)), 90) fails :quota
  expect add_attendance(edit state, ("ann", january(8)), 60, today) fails :quota

  // None of these adds a late day.
  expect amend_attendance(edit state, ("ann", january(6)), 60) is :repeated
  for day in [11, 18] {
    _ = add_attendance(edit state, ("ann", january(day)), 60, today)
  }

  for day in [4, 7, 11, 18] { _ = amend_attendance(edit state, ("ann", january(day)), 120) }

  // The days that were refused can go on the next period's slips.
  state.open_period = 3
  expect amend_attendance(edit state, ("ann", january(5)), 90) is :added
  expect add_attendance(edit state, ("ann", january(8)), 60, today) is :added
}
