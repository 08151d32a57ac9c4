// Carries out a supervisor's command. It edits a draft of the State, which is discarded if the
// command is refused.
import ./calendar { Period }
import ./closing
import ./debts
import ./decisions
import ./deductions
import ./disputes
import ./protocol { Command }
import ./setup
import ./staff { User }
import ./state { State }

// Returns the reply.
pub fn run(edit state: State, user: User, command: Command, now: Moment) -> Text {
  claim if not user.is_supervisor() { fails and identical(state, old state) }

  by = user.as_supervisor()
  match command {
    :set_calendar(calendar) => setup.set_calendar(edit state, by, calendar)
    :set_settings(from, settings) => setup.set_settings(edit state, by, from, settings)
    :set_rate(style, operation, from, rate) =>
      setup.set_rate(edit state, by, style, operation, from, rate)
    :decide(decision) => decisions.decide(edit state, by, decision)
    :resize(bundle, size) => disputes.resize(edit state, by, bundle, size)
    :forgive(period, worker, amount) => debts.forgive(edit state, by, period, worker, amount)
    :deduct(worker, date, item, amount) =>
      deductions.deduct(edit state, by, worker, date, item, amount, now)
  }

  "OK\n"
}

// This is kept out of `run`, which would otherwise be too long for the proofs of `State.rules` to
// follow. They then fail, saying only that it edits a table.
pub fn close(edit state: State, user: User, period: Period, snapshot: Str, now: Moment) -> Text {
  claim if not user.is_supervisor() { fails and identical(state, old state) }

  closing.close(edit state, user.as_supervisor(), period, snapshot, now)
  "OK\n"
}
