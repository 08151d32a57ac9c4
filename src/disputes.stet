// How supervisors find disputes, and resize bundles. SETTLE is in decisions.stet.
import ./calendar { Period }
import ./rejection { Rejection }
import ./staff { Supervisor }
import ./state { Bundle, State, TallyKey }
import ./tally { Tally }
import ./values { Name, Pieces }

const page_size = 50

pub data Page { disputes: List<(TallyKey, Tally)>, has_more: Bool }

// Lists the disputes that hold one of the period's tickets. The cursor is a key and not a position,
// so settling the disputes on one page doesn't make the next skip any.
pub fn page(state: State, period: Period, after: TallyKey?) -> Page {
  var disputes = state.tallies
    .all_with_key(it => it.disputed, period)
    .after(after)
    .limit(page_size + 1)
    .to_list()
  has_more = disputes.size > page_size
  disputes.truncate(page_size)
  Page { disputes, has_more }
}

// For a dispute that's the fault of a mistyped bundle, and not of its tickets.
pub fn resize(edit state: State, _by: Supervisor, name: Name, size: Pieces) {
  bundle = state.bundles.get(name) else fail Rejection.no_bundle
  if bundle.size == size { return }
  state.bundles.put(name, Bundle { ..bundle, size })
  for key in state.tallies.all().under(name).keys() {
    var tally = state.tally(key)
    tally.resize(size, state.open_period)
    state.tallies.put(key, tally)
  }
}
