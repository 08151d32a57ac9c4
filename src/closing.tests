import tasks
import server/scenarios
import ./client { accept, close_period, load, load_new, send, sign_in, snapshot_of, with_factory }

with scenarios

// In period 1, Ann earns 100.00, and Bo is topped up to 75.00.
fn load_work_for_ann_and_bo() {
  load_new([
    "ATTEND ann 2027-01-04 8:00",
    "TICKET T1 ann 2027-01-04 B1 body 4",
    "ATTEND bo 2027-01-04 7:30",
  ])
}

test "a period closes with the slips that were reviewed" {
  with_factory(() => {
    load_work_for_ann_and_bo()
    load_new(["WORKER cy"])
    snapshot = snapshot_of(1)
    register = """
      worker ann hours 8:00 pay 100.00
      worker bo hours 7:30 pay 75.00
      OK slips 2 pay 175.00 disputes 0 snapshot {snapshot}
      """
    expect send("sue", "REVIEW 1") == register
    draft = send("sue", "SLIP 1 ann")

    // The second is a retry.
    for _ in 0..2 { accept("CLOSE 1 {snapshot}") }

    expect send("sue", "CLOSE 1 other") == "ERR closed"
    expect send("sue", "REVIEW 1") == register
    expect send("sue", "SLIP 1 ann") == draft.replace("draft", "closed")
    expect send("sue", "SLIP 1 cy") == "ERR no_slip"
    expect send("sue", "PERIOD").starts_with("period 2 ")
    expect send("sue", "PERIOD 1").contains("by sue snapshot {snapshot}\n")
  })
}

test "a review goes stale when any slip changes, even if its total doesn't" {
  with_factory(() => {
    load_work_for_ann_and_bo()
    snapshot = snapshot_of(1)
    match each(0..5) {
      0 => load_new(["TICKET T2 bo 2027-01-04 B1 collar 1"])
      1 => load_new(["AMEND ann 2027-01-04 8:01"])
      2 => accept("RATE polo body 2027-01-04 25.0001")
      3 => accept("SETTINGS 1 10.00 40:00 100")
      else => accept("SETTLE B1 body 1 T1=3")
    }

    expect send("sue", "CLOSE 1 {snapshot}") == "ERR stale"
    expect send("sue", "SLIP 1 ann").starts_with("slip ann period 1 draft")
    close_period(1)
  })
}

test "work for the next period leaves a review standing, unless it starts a dispute with it" {
  with_factory(() => {
    load_work_for_ann_and_bo()
    snapshot = snapshot_of(1)
    load_new([
      "ATTEND bo 2027-01-11 8:00",
      "TICKET T2 bo 2027-01-11 B2 body 21",
      "TICKET T3 bo 2027-01-11 B1 body 17",
    ])
    expect send("sue", "REVIEW 1").contains(" disputes 1 ")
    expect send("sue", "CLOSE 1 {snapshot_of(1)}") == "ERR disputed"
    accept("SETTLE B1 body 2 T3=16")
    accept("CLOSE 1 {snapshot}")
  })
}

test "periods close in order, and not before their last day" {
  with_factory(() => {
    expect send("sue", "CLOSE 2 {snapshot_of(2)}") == "ERR out_of_order"
    expect send("sue", "CLOSE 1 {snapshot_of(2)}") == "ERR stale"
    for period in 1..=8 { close_period(period) }

    expect send("sue", "CLOSE 9 {snapshot_of(9)}") == "ERR future"
    expect send("sue", "CALENDAR 2027-01-05 1") == "ERR in_use"
  })
}

test "nothing changes a closed slip" {
  with_factory(() => {
    load_work_for_ann_and_bo()
    close_period(1)
    slip = send("sue", "SLIP 1 ann")

    expect send("sue", "SETTINGS 1 20 40:00 50") == "ERR closed"
    expect send("sue", "SETTLE B1 body 1 T1=3") == "ERR paid"
    expect send("sue", "RESIZE B1 3") == "ERR paid"
    expect load("carl", ["AMEND ann 2027-01-04 7:59"]) == "row 1 paid\nERR refused"

    accept("RATE polo body 2027-01-04 1")
    load_new(["AMEND ann 2027-01-04 9:00", "TICKET T2 ann 2027-01-04 B1 body 20"])
    expect send("sue", "SLIP 1 ann") == slip
  })
}

test "a ticket that races with the close either stops it or goes on the next slip" {
  with_factory(() => {
    load_work_for_ann_and_bo()
    snapshot = snapshot_of(1)
    (reply, _) = simulate(
      only: [],
      () => tasks.all(
        () => {
          // A load takes two requests, so this takes two as well.
          _ = send("sue", "PERIOD")
          send("sue", "CLOSE 1 {snapshot}")
        },
        () => load_new(["TICKET T2 ann 2027-01-05 B2 body 1"]),
      ),
    )
    expect reply == "OK" or reply == "ERR stale"
    expect send("sue", "SLIP 1 ann").count(" T2 ") == if reply == "OK" { 0 } else { 1 }
    expect send("sue", "SLIP 2 ann").count(" T2 ") == if reply == "OK" { 1 } else { 0 }
  })
}

test "two supervisors who close at once pay the period once, and an AMEND isn't lost" {
  with_factory(() => {
    load_work_for_ann_and_bo()
    sign_in("sam", :supervisor)
    request = "CLOSE 1 {snapshot_of(1)}"
    replies = simulate(only: [], () => tasks.map(["sue", "sam", "carl"], name => {
      if name == "carl" { return load(name, ["AMEND ann 2027-01-04 12:00"]) }
      _ = send(name, "PERIOD")
      send(name, request)
    }))

    expect replies[0] == replies[1] and replies[2] == "OK added 1 repeated 0"
    was_closed = replies[0] == "OK"
    expect was_closed or replies[0] == "ERR stale"
    if not was_closed { close_period(1) }

    // Twelve hours earn 120.00, on one slip or on two.
    (first, second) = if was_closed { ("100.00", "20.00") } else { ("120.00", "0.00") }
    expect send("sue", "SLIP 1 ann").ends_with("total {first}\nOK")
    expect send("sue", "SLIP 2 ann").ends_with("total {second}\nOK")
    expect send("sue", "PERIOD").starts_with("period 2 ")
  })
}
