// The two rules that judge a row by the other rows of its load. Both are about attendance.
import ./protocol { Row }
import ./rejection { Rejection }
import ./state { DayKey, State }

// What those rules know of one load, whose rows they're given in order.
pub type Screen { saved_amends: Map<DayKey, Int>, attended: Set<DayKey> = Set() }

pub fn Screen.new(state: State, rows: [Row]) -> Screen {
  Screen { saved_amends: find_saved_amends(state, rows) }
}

// Nobody can tell half of a split shift from a row that was typed twice.
pub fn Screen.refuse_second_attend(edit self, row: Row) {
  if row is :attend(day, _) and not @attended.add(day) { fail Rejection.twice }
}

// Whether a later AMEND in the load gives the row's day the hours that it already has. That's so
// when a load that amends its own rows is sent again, and the row is then a repeat.
pub fn Screen.is_superseded(self, index: Int, row: Row) -> Bool {
  row is :attend(day, _) | :amend(day, _) and @saved_amends.get(day) is some(at) and index < at
}

// Finds each day's last AMEND, and returns the positions of those that the day already agrees with.
fn find_saved_amends(state: State, rows: [Row]) -> Map<DayKey, Int> {
  var positions = Map<DayKey, Int>()
  for index, row in rows {
    :amend(key, minutes) = row else continue
    if state.attendance.get(key)?.minutes == minutes {
      positions[key] = index
    } else {
      positions.swap_remove(key)
    }
  }

  positions
}

pub spec fn Screen.has_seen(self, rows: [Row]) -> Bool {
  every row in rows {
    if row is :attend(day, _) { @attended.has(day) }
  }
}
