// What a week's work pays.
import ./values { Money, WeekMinutes }

pub type HourlyPay = Money where 0 <= it <= 1_000_000
pub type Percent = Int where 0 <= it <= 300

// Time beyond `overtime_after` in a week earns `premium` on top of what the work itself paid. So
// time and a half is a premium of 50.
pub data Settings { minimum: HourlyPay, overtime_after: WeekMinutes, premium: Percent }
