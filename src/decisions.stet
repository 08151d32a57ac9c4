// SETTLE and CORRECT, by which a supervisor decides how many pieces an operation's tickets get.
// They differ only in that CORRECT may change tickets that have been paid.
import ./calendar { Period }
import ./quotas
import ./rejection { Rejection }
import ./staff { Supervisor }
import ./state { State, TallyKey }
import ./tally { Award, Tally, gives_awards }
import ./values { Name, Rate }

pub type Kind = settlement | correction

// `version` is the one that the supervisor saw. If a ticket has arrived since, or a colleague has
// decided first, they have to look again.
pub data Decision { kind: Kind, key: TallyKey, version: Int, awards: List<Award> }

pub fn decide(edit state: State, by: Supervisor, decision: Decision) {
  // It's accepted only for the version that's stored, and what's stored then is what was awarded.
  claim if succeeds and (old state).tallies.row(decision.key) is some(seen) {
    seen.version == decision.version
      and state.tallies.row(decision.key) is some(saved)
      and saved.version > decision.version
      and not saved.is_disputed()
      and gives_awards(seen.shares, saved.shares, decision.awards)
  }

  // **Paid tickets.** Only CORRECT changes one, and at the rate that it closed with.
  claim before Tally.decide(_, _, on_paid, _, _) {
    match on_paid {
      :refuse => decision.kind is :settlement
      :correct(rates) => decision.kind is :correction
        and every id, rate in rates { was_paid_at(old state, id, rate) }
    }
  }

  var tally = state.tally(decision.key)
  if tally.version != decision.version { fail Rejection.stale }

  match decision.kind {
    :settlement => tally.decide(decision.awards, :refuse, by.name, state.open_period)
    :correction => correct(edit state, edit tally, by, decision.awards)
  }

  state.tallies.put(decision.key, tally)
}

// Counting the corrections afresh means that each takes one place, and none once it's undone.
fn correct(edit state: State, edit tally: Tally, by: Supervisor, awards: [Award]) {
  open = state.open_period
  for worker in corrected_workers(tally, open) { quotas.free_place(edit state, open, worker) }

  tally.decide(awards, :correct(closed_rates(state, tally, awards)), by.name, open)
  for worker in corrected_workers(tally, open) { quotas.take_place(edit state, open, worker) }
}

// Lists a worker once for each of their corrections.
fn corrected_workers(tally: Tally, period: Period) -> List<Name> {
  tally.shares.filter(it => it.correction_in(period) is not none).map(it => it.ticket.worker)
}

// Finds the rate of each paid ticket in the awards. Only its slip has that, since RATE may have
// replaced it since.
fn closed_rates(state: State, tally: Tally, awards: [Award]) -> Map<Name, Rate> {
  claim every id, rate in result { was_paid_at(state, id, rate) }

  awarded = Set.of(awards.map(award => award.ticket))
  var rates = Map<Name, Rate>()
  for share in tally.shares {
    id = share.ticket.id
    if not share.is_paid(state.open_period) or not awarded.has(id) or rates.has(id) { continue }

    // A slip can be long, so all the rates that it has are taken in one reading.
    slip = state.slips.get((share.period, share.ticket.worker))
      else panic("a paid ticket's worker has a slip for its period")
    for line in slip.lines + slip.adjustments {
      if line.item is :ticket(job) and awarded.has(job.ticket) { rates[job.ticket] = job.rate }
    }

    if not rates.has(id) { panic("a period closes with each of its tickets on a slip") }
  }

  rates
}

// Whether a closed slip lists the ticket at this rate.
spec fn was_paid_at(state: State, id: Name, rate: Rate) -> Bool {
  any key: (Period, Name) {
    state.slips.row(key) is some(slip) and any line in slip.lines + slip.adjustments {
      line.item is :ticket(job) and job.ticket == id and job.rate == rate
    }
  }
}
