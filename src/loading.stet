// Applies a load, which is the rows of one transaction. A row that's already there is counted as a
// repeat and changes nothing, so a clerk who got no reply can send the whole load again.
import ./protocol { Row }
import ./rejection { Rejection }
import ./state { Bundle, State, Worker }
import ./values { Name }

pub const max_rows = 50_000
const max_workers = 50_000
const max_listed_problems = 100

pub data Counts { added: Size = 0, repeated: Size = 0 }

// Rows are numbered from 1.
pub data Problem { row: Size, reason: Rejection }
pub data Refused { problems: List<Problem> }

type Effect = added | repeated

// If this fails, discard the State, which has the rows that weren't refused.
pub fn apply(edit state: State, rows: [Row]) -> Counts fails Refused {
  var counts = Counts {}, problems = List<Problem>()
  for index, row in rows {
    effect = apply_row(edit state, row) catch reason {
      problems.push(Problem { row: index + 1, reason })
      if problems.size == max_listed_problems { break }
      continue
    }

    match effect {
      :added => counts.added += 1
      :repeated => counts.repeated += 1
    }
  }

  if not problems.is_empty() { fail Refused { problems } }
  counts
}

fn apply_row(edit state: State, row: Row) -> Effect fails Rejection {
  match row {
    :worker(name) => add_worker(edit state, name)
    :bundle(name, style, size) => add_bundle(edit state, name, Bundle { style, size })
    :malformed(reason) => fail reason
  }
}

fn add_worker(edit state: State, name: Name) -> Effect {
  if state.workers.has(name) { return :repeated }
  if state.workers.size() >= max_workers { fail Rejection.quota }
  state.workers.insert(name, Worker {})
  :added
}

fn add_bundle(edit state: State, name: Name, bundle: Bundle) -> Effect {
  if state.bundles.get(name) is some(known) {
    if known != bundle { fail Rejection.differs }
    return :repeated
  }

  state.bundles.insert(name, bundle)
  :added
}
