import server/scenarios
import ./client { close_period, load, load_new, send, with_factory }

test "a day can be amended either way until it's paid, and then only upward" {
  day = Attendance { minutes: 480, period: 1 }
  expect day.amended(60, 1).minutes_due() == 60
  expect day.amended(479, 2) fails :paid

  amended = day.amended(600, 2)
  expect amended.minutes_due() == 120
  expect amended.amended(480, 2).minutes_due() == 0
  expect amended.amended(479, 2) fails :paid
  expect amended.amended(630, 3).minutes_due() == 30

  next_week = Attendance { minutes: 480, period: 2 }
  expect next_week.amended(60, 1) == Attendance { minutes: 60, period: 2 }
}

test "only AMEND changes a day that has been loaded" with scenarios {
  with_factory(() => {
    expect load("carl", ["AMEND ann 2027-01-04 8:00"]) == "row 1 no_attendance\nERR refused"
    load_new(["ATTEND ann 2027-01-04 8:00"])
    expect load("carl", ["ATTEND ann 2027-01-04 08:00"]) == "OK added 0 repeated 1"
    expect load("carl", ["ATTEND ann 2027-01-04 4:00"]) == "row 1 differs\nERR refused"

    load_new(["AMEND ann 2027-01-04 4:00"])
    expect load("carl", ["AMEND ann 2027-01-04 4:00", "ATTEND ann 2027-01-04 4:00"])
      == "OK added 0 repeated 2"
    expect send("sue", "CALENDAR 2027-01-05 1") == "ERR in_use"
  })
}

test "attendance needs a known worker, and hours that fit in a day that has come" with scenarios {
  with_factory(() => {
    for (row, reason) in [
      ("anne 2027-01-04 8:00", "no_worker"),
      ("ann 2027-01-03 8:00", "too_early"),
      ("ann 2027-03-02 8:00", "future"),
      ("ann 2027-01-04 24:01", "bad_hours"),
    ] {
      expect load("carl", ["ATTEND {row}"]) == "row 1 {reason}\nERR refused"
    }

    load_new(["ATTEND ann 2027-01-04 24:00", "ATTEND ann 2027-01-05 0:00"])
  })
}

test "a load that amends its own attendance can be sent again" with scenarios {
  with_factory(() => {
    rows: List<Text> = [
      "ATTEND ann 2027-01-04 8:00",
      "AMEND ann 2027-01-04 10:00",
      "AMEND ann 2027-01-04 9:00",
    ]
    load_new(rows)
    expect load("carl", rows) == "OK added 0 repeated 3"

    close_period(1)
    expect load("carl", rows) == "OK added 0 repeated 3"
    expect send("sue", "REVIEW 2").starts_with("OK slips 0 ")

    // These aren't repeats, and the second half of a split shift still mustn't go unnoticed.
    expect load("carl", [rows[0], "AMEND ann 2027-01-04 9:30"]) == "row 1 differs\nERR refused"
    expect load("carl", [rows[0], "ATTEND ann 2027-01-04 9:00"])
      == "row 1 differs\nrow 2 twice\nERR refused"
    expect load("carl", rows + [rows[0]]) == "row 4 twice\nERR refused"
    expect load("carl", [rows[0]] + rows) == "row 2 twice\nERR refused"
  })
}

test "a split shift that's entered as two rows is refused, and not paid by half" with scenarios {
  with_factory(() => {
    half = "ATTEND ann 2027-01-04 4:00"
    expect load("carl", [half, half]) == "row 2 twice\nERR refused"
    expect send("sue", "REVIEW 1").starts_with("OK slips 0 ")
  })
}

test "each ATTEND after a day's first is refused, even if that one is" with scenarios {
  with_factory(() => {
    row = "ATTEND cy 2027-01-04 4:00"
    expect load("carl", [row, "WORKER cy", row, row])
      == "row 1 no_worker\nrow 3 twice\nrow 4 twice\nERR refused"
    expect load("carl", ["WORKER cy", row, "ATTEND cy 2027-01-04 4"])
      == "row 3 bad_hours\nERR refused"
  })
}
