import server/scenarios
import ./client { accept, send, with_server }

with scenarios

test "the calendar numbers the periods" {
  with_server(() => {
    expect send("carl", "PERIOD") == "ERR no_calendar"
    expect send("sue", "CALENDAR 2027-01-04 7") == "ERR bad_weeks"
    accept("CALENDAR 2027-01-04 2")
    expect send("carl", "PERIOD") == "period 1 from 2027-01-04 to 2027-01-17\nOK"
    expect send("carl", "PERIOD 3") == "period 3 from 2027-02-01 to 2027-02-14\nOK"
    expect send("carl", "PERIOD 0") == "ERR bad_period"

    accept("CALENDAR 2199-12-31 6")
    expect send("carl", "PERIOD 20000").ends_with("OK")
  })
}

test "settings apply from their period until the next ones" {
  with_server(() => {
    accept("CALENDAR 2027-01-04 1")
    accept("SETTINGS 4 16.5 37:30 100")
    accept("SETTINGS 2 15 40:00 50")
    expect not send("carl", "PERIOD 1").contains("settings")
    for period in [2, 3] {
      expect send("carl", "PERIOD {period}").contains("settings 15.00 40:00 50")
    }

    expect send("carl", "PERIOD 9").contains("settings 16.50 37:30 100")
  })
}

test "settings are checked as they're read" {
  with_server(() => {
    for minimum in ["-1", "15.001", "1000000.01"] {
      expect send("sue", "SETTINGS 1 {minimum} 40:00 50") == "ERR bad_minimum"
    }

    for hours in ["40", "40:0", "40:60", "168:01", "-1:00", "999999999999999999:00"] {
      expect send("sue", "SETTINGS 1 15 {hours} 50") == "ERR bad_hours"
    }

    expect send("sue", "SETTINGS 1 15 40:00 301") == "ERR bad_premium"
  })
}

test "mistyped money is refused, and not read as some other amount" {
  with_server(() => {
    expect send("sue", "SETTINGS 1 1.500 40:00 50") == "ERR bad_minimum"
    expect send("sue", "DEDUCT ann 2027-01-04 thread 1e2") == "ERR bad_amount"
  })
}
