// The requests that only read. Each sees one snapshot of what has been saved, and returns its
// reply.
import ./calendar { Period }
import ./protocol { Query }
import ./state { State }
import ./values { hours_text }

pub fn run(state: State, query: Query) -> Text {
  match query {
    :period(period) => describe_period(state, period else state.open_period)
  }
}

fn describe_period(state: State, period: Period) -> Text {
  dates = state.known_calendar()
  var reply = "period {period} from {dates.first_day(period)} to {dates.last_day(period)}\n"
  if state.settings_for(period) is some(it) {
    reply.add("settings {it.minimum} {hours_text(it.overtime_after)} {it.premium}\n")
  }

  reply + "OK\n"
}
