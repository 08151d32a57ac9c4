// How supervisors change the pieces of tickets that have been paid.
import ./calendar { Period }
import ./quotas
import ./rejection { Rejection }
import ./staff { Supervisor }
import ./state { State, TallyKey }
import ./tally { Award, Tally, gives_awards }
import ./values { Name, Rate }

// `version` is the one that the supervisor saw, as in a settlement.
pub fn correct(edit state: State, by: Supervisor, key: TallyKey, version: Int, awards: [Award]) {
  // It's accepted only for the version that's stored, and what's stored then is what was awarded.
  claim if succeeds and (old state).tallies.row(key) is some(seen) {
    seen.version == version
      and state.tallies.row(key) is some(saved)
      and saved.version > version
      and not saved.is_disputed()
      and gives_awards(seen.shares, saved.shares, awards)
  }

  // **Rate.** A ticket is corrected at the rate that it closed with.
  claim before Tally.correct(_, _, rates, _, _) {
    every id, rate in rates { was_paid_at(old state, id, rate) }
  }

  open = state.open_period
  var tally = state.tally(key)
  if tally.version != version { fail Rejection.stale }

  // Counting the corrections afresh means that each takes one place, and none once it's undone.
  for worker in corrected_workers(tally, open) { quotas.free_place(edit state, open, worker) }

  tally.correct(awards, closed_rates(state, tally, awards), by.name, open)
  for worker in corrected_workers(tally, open) { quotas.take_place(edit state, open, worker) }

  state.tallies.put(key, tally)
}

// Lists a worker once for each of their corrections.
fn corrected_workers(tally: Tally, period: Period) -> List<Name> {
  tally.shares.filter(it => it.correction_in(period) is not none).map(it => it.ticket.worker)
}

// Finds the rate of each paid ticket in the awards. Only its slip has that, since RATE may have
// replaced it since.
fn closed_rates(state: State, tally: Tally, awards: [Award]) -> Map<Name, Rate> {
  claim every id, rate in result { was_paid_at(state, id, rate) }

  awarded = Set.of(awards.map(award => award.ticket))
  var rates = Map<Name, Rate>()
  for share in tally.shares {
    id = share.ticket.id
    if not share.is_paid(state.open_period) or not awarded.has(id) or rates.has(id) { continue }

    // A slip can be long, so all the rates that it has are taken in one reading.
    slip = state.slips.get((share.period, share.ticket.worker))
      else panic("a paid ticket's worker has a slip for its period")
    for line in slip.lines + slip.adjustments {
      if line.item is :ticket(job) and awarded.has(job.ticket) { rates[job.ticket] = job.rate }
    }

    if not rates.has(id) { panic("a period closes with each of its tickets on a slip") }
  }

  rates
}

// Whether a closed slip lists the ticket at this rate.
spec fn was_paid_at(state: State, id: Name, rate: Rate) -> Bool {
  any key: (Period, Name) {
    state.slips.row(key) is some(slip) and any line in slip.lines + slip.adjustments {
      line.item is :ticket(job) and job.ticket == id and job.rate == rate
    }
  }
}
