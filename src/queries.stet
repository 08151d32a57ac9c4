// The requests that only read. Each sees one snapshot of what has been saved, and returns its
// reply.
import ./calendar { Period }
import ./disputes
import ./drafts
import ./protocol { Query }
import ./rejection { Rejection }
import ./state { State, TallyKey }
import ./tally { Tally }
import ./values { Name, hours_text }

pub fn run(state: State, query: Query) -> Text {
  match query {
    :period(period) => describe_period(state, period else state.open_period)
    :operation(key) => describe_tally(key, state.tally(key), state.open_period) + "OK\n"
    :disputes(period, after) =>
      describe_page(disputes.page(state, period, after), state.open_period)
    :slip(period, worker) => describe_slip(state, period, worker)
  }
}

fn describe_period(state: State, period: Period) -> Text {
  dates = state.known_calendar()
  var reply = "period {period} from {dates.first_day(period)} to {dates.last_day(period)}\n"
  if state.settings_for(period) is some(it) {
    reply.add("settings {it.minimum} {hours_text(it.overtime_after)} {it.premium}\n")
  }

  reply + "OK\n"
}

fn describe_page(page: disputes.Page, open: Period) -> Text {
  listing = page.disputes.map(((key, tally)) => describe_tally(key, tally, open)).join("")
  if page.has_more and page.disputes.last() is some(((bundle, operation), _)) {
    return listing + "OK more {bundle} {operation}\n"
  }

  listing + "OK end\n"
}

fn describe_tally(key: TallyKey, tally: Tally, open: Period) -> Text {
  var text = "operation {key.0} {key.1} version {tally.version}"
  text.add(" size {tally.size} claimed {tally.claimed()}\n")
  for share in tally.shares {
    ticket = share.ticket
    status = if share.is_held { "held" } else if share.is_paid(open) { "paid" } else { "due" }
    text.add("ticket {ticket.id} {ticket.worker} {ticket.date} {share.allowed} of {ticket.pieces}")
    text.add(" {status} period {share.period}")
    if share.settled_by is some(name) { text.add(" settled-by {name.percent_encode()}") }
    text.add("\n")
  }

  text
}

fn describe_slip(state: State, period: Period, worker: Name) -> Text {
  if not state.workers.has(worker) { fail Rejection.no_worker }
  "slip {worker} period {period} draft\n{drafts.draft(state, period, worker).text()}OK\n"
}
