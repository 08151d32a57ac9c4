// The time that one worker attended on one day.
import ./calendar { Period }
import ./rejection { Rejection }
import ./values { DayMinutes }

// If a day is amended after its period has closed, the extra time goes on a later slip.
pub data Attendance {
  minutes: DayMinutes,
  period: Period,                // the one whose slip it goes on
  paid_earlier: DayMinutes = 0,  // the part that was on the slips before that
} where paid_earlier <= minutes

// The time that the slip for its period has to cover.
pub fn Attendance.minutes_due(self) -> DayMinutes { @minutes - @paid_earlier }

// `open` is the next period to close.
pub fn Attendance.amended(self, minutes: DayMinutes, open: Period) -> Attendance {
  // Time that has been paid for is neither taken back nor paid for again.
  spec already_paid = if @period < open { @minutes } else { @paid_earlier }
  claim succeeds == (minutes >= already_paid)
  claim if succeeds {
    result.minutes == minutes
      and already_paid + result.minutes_due() == minutes
      and result.period == max(@period, open)
  }

  paid_earlier = if @period < open { @minutes } else { @paid_earlier }
  if minutes < paid_earlier { fail Rejection.paid }
  Attendance { minutes, period: max(@period, open), paid_earlier }
}
