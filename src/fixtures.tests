// Helpers for the tests that call the code directly. client.tests has those that run the server.
import time
import server/saved_state
import ./pay { Settings }
import ./state { State }

pub const usual: Settings = Settings { minimum: 10, overtime_after: 40 * 60, premium: 50 }

// The 4th is a Monday.
pub fn january(day: time.Day) -> time.Date { time.Date { year: 2027, month: 1, day } }

// Returns the rule in `State.rules` that this edit breaks, or "".
pub fn broken_rule(before: State, make_edit: fn(edit State)) -> Text {
  var after = copy before, tx = saved_state.fake_tx("", Moment.epoch())
  make_edit(edit after)
  saved_state.run_rules(before, after, edit tx)
  if tx.broken_rule is some(rule) { copy rule.text() } else { "" }
}
