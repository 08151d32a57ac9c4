import ./fixtures { january, usual }
import ./tally { Ticket }

fn Week.add_bodies(
  edit self,
  id: Name,
  day: time.Day,
  pieces: values.Pieces,
  is_held: Bool = false,
) {
  ticket = Ticket { id, worker: "ann", date: january(day), pieces }
  @add_ticket("B1", "body", Share { ticket, period: 1, allowed: pieces, is_held }, 25)
}

fn Slip.add_own_week(edit self, week: Week) { @add_week(week, week.reckon(usual, WeekTotals {})) }

test "a held ticket is listed but not paid, so the top-up covers it" {
  var week = Week(january(4)), slip = Slip(usual)
  week.add_day(january(4), 8 * 60)
  week.add_bodies("T1", 4, 2)
  week.add_bodies("T2", 4, 18, is_held: true)
  slip.add_own_week(week)
  expect slip.text() == """
    attended 2027-01-04 8:00 0.00
    ticket 2027-01-04 T1 B1 body 2 25.0000 50.00
    held 2027-01-04 T2 B1 body 18 25.0000 0.00
    top-up 2027-01-04 30.00
    total 80.00

    """
}

test "a good week doesn't make up for a slow one, or share its overtime" {
  var good = Week(january(4)), slow = Week(january(11)), slip = Slip(usual)
  for day in [4, 5] { good.add_day(january(day), 24 * 60) }

  good.add_bodies("T1", 4, 48)
  slow.add_day(january(11), 90)
  slip.add_own_week(good)
  slip.add_own_week(slow)
  expect slip.text() == """
    attended 2027-01-04 24:00 0.00
    ticket 2027-01-04 T1 B1 body 48 25.0000 1200.00
    attended 2027-01-05 24:00 0.00
    overtime 2027-01-04 8:00 100.00
    attended 2027-01-11 1:30 0.00
    top-up 2027-01-11 15.00
    total 1315.00

    """
}

// T1 is for the 5th.
fn corrected_week(from: values.PieceCount, to: values.PieceCount, rate: Rate) -> Week {
  ticket = Ticket { id: "T1", worker: "ann", date: january(5), pieces: 100 }
  correction = Correction { period: 2, paid_earlier: from, rate }
  var week = Week(january(4))
  week.add_correction(
    "B1",
    "body",
    Share { ticket, period: 1, allowed: to, correction },
    correction,
  )
  week
}

test "a correction is listed among its week's tickets, and what they don't cover is overpaid" {
  var week = corrected_week(8, 0, 25), slip = Slip(usual)
  week.add_bodies("T2", 6, 1)
  week.add_bodies("T3", 4, 1)
  slip.add_late_week(week, week.reckon(usual, WeekTotals { piecework: 200, minutes: 8 * 60 }))
  expect slip.text() == """
    late-ticket 2027-01-04 T3 B1 body 1 25.0000 25.00
    late-correction 2027-01-05 T1 B1 body -8 25.0000 -200.00
    late-ticket 2027-01-06 T2 B1 body 1 25.0000 25.00
    late-top-up 2027-01-04 30.00
    late-overpaid 2027-01-04 120.00
    total 0.00

    """
}

test "a correction pays the difference between two rounded earnings" {
  expect corrected_week(1, 2, 0.004).added_work.piecework == 0.01
  expect corrected_week(2, 1, 0.005).added_work.piecework == 0
}

// Its surplus is 180.00.
fn week_with_purchase(price: Price) -> Week {
  var week = Week(january(4))
  week.add_deduction(january(4), "apron", price)
  for day in [4, 5] { week.add_day(january(day), 21 * 60) }

  week.add_bodies("T1", 5, 24)
  week
}

test "a deduction comes after its week's overtime, which it doesn't change" {
  var slip = Slip(usual)
  slip.add_own_week(week_with_purchase(180))
  expect slip.text() == """
    attended 2027-01-04 21:00 0.00
    attended 2027-01-05 21:00 0.00
    ticket 2027-01-05 T1 B1 body 24 25.0000 600.00
    overtime 2027-01-04 2:00 14.29
    deduction 2027-01-04 apron -180.00
    total 434.29

    """
}

test "the part of a deduction that's beyond its week's surplus is returned" {
  var slip = Slip(usual)
  slip.add_own_week(week_with_purchase(180.01))
  expect slip.text().ends_with(" apron -180.01\nrecovered 2027-01-04 0.01\ntotal 434.29\n")
}
