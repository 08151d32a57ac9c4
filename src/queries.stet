// The requests that only read. Each sees one snapshot of what has been saved, and returns its
// reply.
import ./calendar { Period }
import ./closing
import ./debts
import ./disputes
import ./drafts
import ./protocol { Query }
import ./rejection { Rejection }
import ./state { State, TallyKey }
import ./tally { Tally }
import ./values { Name, hours_text }

pub fn run(state: State, query: Query) -> Text {
  match query {
    :period(period) => describe_period(state, period else state.open_period)
    :operation(key) => describe_tally(key, state.tally(key), state.open_period) + "OK\n"
    :disputes(period, after) =>
      describe_page(disputes.page(state, period, after), state.open_period)
    :slip(period, worker) => describe_slip(state, period, worker)
    :review(period) => describe_register(state, period)
    :owed(period) => describe_debts(state, period)
  }
}

fn describe_period(state: State, period: Period) -> Text {
  dates = state.known_calendar()
  var reply = "period {period} from {dates.first_day(period)} to {dates.last_day(period)}\n"
  if state.settings_for(period) is some(settings) { reply.add("settings {settings.text()}\n") }
  if state.closings.get(period) is some(it) {
    reply.add("closed {it.at} by {it.supervisor.percent_encode()} snapshot {it.snapshot}\n")
  }

  reply + "OK\n"
}

fn describe_page(page: disputes.Page, open: Period) -> Text {
  listing = page.disputes.map(((key, tally)) => describe_tally(key, tally, open)).join("")
  if page.has_more and page.disputes.last() is some(((bundle, operation), _)) {
    return listing + "OK more {bundle} {operation}\n"
  }

  listing + "OK end\n"
}

fn describe_tally(key: TallyKey, tally: Tally, open: Period) -> Text {
  var text = "operation {key.0} {key.1} version {tally.version}"
  text.add(" size {tally.size} claimed {tally.claimed()}\n")
  for share in tally.shares {
    ticket = share.ticket
    status = if share.is_held { "held" } else if share.is_paid(open) { "paid" } else { "due" }
    text.add("ticket {ticket.id} {ticket.worker} {ticket.date} {share.allowed} of {ticket.pieces}")
    text.add(" {status} period {share.period}")
    if share.settled_by is some(name) { text.add(" settled-by {name.percent_encode()}") }
    text.add("\n")
  }

  text
}

fn describe_slip(state: State, period: Period, worker: Name) -> Text {
  state.check_worker(worker)
  if period >= state.open_period {
    draft = drafts.for_worker(state, period, worker)
    return "slip {worker} period {period} draft\n{draft.slip.text()}OK\n"
  }

  slip = state.slips.get((period, worker)) else fail Rejection.no_slip
  "slip {worker} period {period} closed\n{slip.text()}OK\n"
}

fn describe_register(state: State, period: Period) -> Text {
  register = closing.review(state, period)
  var reply = ""
  for entry in register.entries {
    reply.add("worker {entry.worker} hours {hours_text(entry.minutes)} pay {entry.total}\n")
  }

  reply.add("OK slips {register.entries.size} pay {register.total()}")
  reply + " disputes {state.count_disputes(period)} snapshot {register.snapshot()}\n"
}

fn describe_debts(state: State, period: Period) -> Text {
  owed = debts.owed_after(state, period)
  listing = owed.map(((worker, amount)) => "worker {worker} owes {amount}\n").join("")
  listing + "OK owed {owed.sum(((_, amount)) => amount)}\n"
}
