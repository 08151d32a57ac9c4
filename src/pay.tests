import ./fixtures { usual }

fn extras_for(piecework: Earnings, minutes: WeekMinutes) -> Extras {
  extras(usual, WeekTotals { piecework, minutes })
}

expect ticket_pay(20, 0.35) == 7
expect ticket_pay(3, 0.0016) == 0
expect ticket_pay(2, 0.0025) == 0.01
expect ticket_pay(10_000, 100_000) == 1_000_000_000

test "a slow week is topped up to the minimum" {
  expect extras_for(150, 40 * 60) == Extras { top_up: 250, overtime: 0 }
  expect extras_for(400, 40 * 60) == Extras { top_up: 0, overtime: 0 }
  expect extras_for(0, 2) == Extras { top_up: 0.34, overtime: 0 }
  expect extras_for(150, 0) == Extras { top_up: 0, overtime: 0 }
}

test "overtime is a premium on the average hourly pay, including any top-up" {
  // 600 over 50 hours is 12 an hour, so the last ten hours earn 6 more each.
  expect extras_for(600, 50 * 60) == Extras { top_up: 0, overtime: 60 }
  expect extras_for(100, 50 * 60) == Extras { top_up: 400, overtime: 50 }
  expect extras_for(600, 40 * 60 + 1) == Extras { top_up: 0, overtime: 0.13 }
}

test "the largest week that a period can hold doesn't overflow" {
  settings = Settings { minimum: 1_000_000, overtime_after: 0, premium: 300 }
  work = WeekTotals { piecework: 10_000_000_000_000, minutes: 7 * 24 * 60 }
  expect extras(settings, work) == Extras { top_up: 0, overtime: 30_000_000_000_000 }
}
