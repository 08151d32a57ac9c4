import server/scenarios
import ./client { load, load_new, send, with_factory }

test "a day can be corrected either way until it's paid, and then only upward" {
  day = Attendance { minutes: 480, period: 1 }
  expect day.amended(60, 1).minutes_due() == 60
  expect day.amended(479, 2) fails :paid

  corrected = day.amended(600, 2)
  expect corrected.minutes_due() == 120
  expect corrected.amended(480, 2).minutes_due() == 0
  expect corrected.amended(479, 2) fails :paid
  expect corrected.amended(630, 3).minutes_due() == 30

  next_week = Attendance { minutes: 480, period: 2 }
  expect next_week.amended(60, 1) == Attendance { minutes: 60, period: 2 }
}

test "only AMEND changes a day that has been loaded" with scenarios {
  with_factory(() => {
    expect load("carl", ["AMEND ann 2027-01-04 8:00"]) == "row 1 no_attendance\nERR refused"
    load_new(["ATTEND ann 2027-01-04 8:00"])
    expect load("carl", ["ATTEND ann 2027-01-04 08:00"]) == "OK added 0 repeated 1"
    expect load("carl", ["ATTEND ann 2027-01-04 4:00"]) == "row 1 differs\nERR refused"

    load_new(["AMEND ann 2027-01-04 4:00"])
    expect load("carl", ["AMEND ann 2027-01-04 4:00", "ATTEND ann 2027-01-04 4:00"])
      == "OK added 0 repeated 2"
    expect send("sue", "CALENDAR 2027-01-05 1") == "ERR in_use"
  })
}

test "attendance needs a known worker, and hours that fit in a day that has come" with scenarios {
  with_factory(() => {
    for (row, reason) in [
      ("anne 2027-01-04 8:00", "no_worker"),
      ("ann 2027-01-03 8:00", "too_early"),
      ("ann 2027-03-02 8:00", "future"),
      ("ann 2027-01-04 24:01", "bad_hours"),
    ] {
      expect load("carl", ["ATTEND {row}"]) == "row 1 {reason}\nERR refused"
    }

    load_new(["ATTEND ann 2027-01-04 24:00", "ATTEND ann 2027-01-05 0:00"])
  })
}
