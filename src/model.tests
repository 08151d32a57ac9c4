// Runs random histories on the real server and on a plain model, which calls none of its code. The
// model has no adjustments: a slip pays all that a worker has ever earned, less what they've had.
import random
import time
import server/scenarios { power_loss, start }
import ./client { close_period, load, reconnect, send, snapshot_of, with_server }

// Days count from 2027-01-04, which leaves four fortnights before the test's own date.
const periods = 4
const workers: [Str] = ["ann", "bo"]
const bundles = 6

data Ticket { worker: Int, day: Int, bundle: Int, pieces: Int, allowed: Int, is_paid: Bool = false }
data Day { minutes: Int, paid: Int = 0 }

type Model {
  open: Int = 1,
  sizes: List<Int> = List.filled(bundles, 20),
  tickets: List<Ticket> = [],
  days: Map<(Int, Int), Day> = Map(),  // by worker and day
  paid: List<Int> = [0, 0],
  slips: Map<Text, Text> = Map(),  // each closed one, by the request for it
}

fn date(day: Int) -> time.Date {
  time.Date { year: 2027, month: 1, day: 4 }.plus_days(day) else panic("it's in 2027")
}

fn Model.is_disputed(self, bundle: Int) -> Bool {
  @tickets.filter(it => it.bundle == bundle).sum(it => it.allowed) > @sizes[bundle]
}

// In cents. These are the terms that `set_up` sends.
fn Model.week_pay(self, worker: Int, week: Int) -> Int {
  (minimum, limit, premium) = if week < 2 { (1_033, 20 * 60, 50) } else { (1_250, 15 * 60, 75) }
  var piecework = 0, minutes = 0
  for it in @tickets {
    rate = if it.day < 10 { 123_450 } else { 170_025 }
    is_payable = it.is_paid or not @is_disputed(it.bundle)
    if it.worker == worker and it.day / 7 == week and is_payable {
      piecework += (it.allowed * rate + 50) / 100
    }
  }

  for (who, day), it in @days {
    if who == worker and day / 7 == week { minutes += it.minutes }
  }

  straight = max(piecework, (minimum * minutes + 59) / 60)
  if minutes <= limit { return straight }
  straight + (straight * (minutes - limit) * premium + minutes * 100 - 1) / (minutes * 100)
}

fn Model.owed(self, worker: Int) -> Int {
  var earned = 0
  for week in 0..2 * @open { earned += @week_pay(worker, week) }

  earned - @paid[worker]
}

// ## Steps

fn set_up() {
  for command in [
    "CALENDAR 2027-01-04 2",
    "SETTINGS 1 10.33 20:00 50",
    "SETTINGS 2 12.50 15:00 75",
    "RATE polo body 2027-01-04 12.345",
    "RATE polo body 2027-01-14 17.0025",
  ] {
    expect send("sue", command) == "OK"
  }

  rows = workers.map(name => "WORKER {name}") + List.filled_by(bundles, i => "BUNDLE B{i} polo 20")
  expect load("carl", rows).starts_with("OK")
}

fn Model.add_ticket(edit self, worker: Int, day: Int, bundle: Int, pieces: Int) {
  row = "TICKET {@tickets.size} {workers[worker]} {date(day)} B{bundle} body {pieces}"
  expect load("carl", [row]) == "OK added 1 repeated 0"
  @tickets.push(Ticket { worker, day, bundle, pieces, allowed: pieces })
}

fn Model.attend(edit self, worker: Int, day: Int, minutes: Int) {
  known = @days.get((worker, day))
  word = if known is none { "ATTEND" } else { "AMEND" }
  row = "{word} {workers[worker]} {date(day)} {minutes / 60}:{(minutes % 60).zero_pad(2)}"
  paid = known?.paid else 0
  expect load("carl", [row]).starts_with(if minutes < paid { "row 1 paid" } else { "OK" })
  if minutes >= paid { @days[(worker, day)] = Day { minutes, paid } }
}

fn Model.paid_pieces(self, bundle: Int) -> Int {
  @tickets.filter(it => it.bundle == bundle and it.is_paid).sum(it => it.allowed)
}

fn Model.resize(edit self, bundle: Int, size: Int) {
  fits = @paid_pieces(bundle) <= size
  expect send("sue", "RESIZE B{bundle} {size}") == if fits { "OK" } else { "ERR paid" }
  if fits { @sizes[bundle] = size }
}

fn Model.settle(edit self, bundle: Int, edit rng: random.Rng) {
  var left = @sizes[bundle] - @paid_pieces(bundle), awards = ""
  for id, edit it in @tickets {
    if it.bundle != bundle or it.is_paid { continue }
    it.allowed = rng.below(min(it.pieces, left) + 1)
    left -= it.allowed
    awards.add(" {id}={it.allowed}")
  }

  if awards.is_empty() { return }
  version = send("sue", "OPERATION B{bundle} body").words().list().map(it => copy it)[4]
  expect send("sue", "SETTLE B{bundle} body {version}{awards}") == "OK"
}

fn Model.close(edit self, edit rng: random.Rng) {
  for bundle in 0..bundles {
    is_due = @tickets.any(it => it.bundle == bundle and not it.is_paid and it.day < 14 * @open)
    if is_due and @is_disputed(bundle) {
      expect send("sue", "CLOSE {@open} {snapshot_of(@open)}") == "ERR disputed"
      @settle(bundle, edit rng)
    }
  }

  close_period(@open)
  for worker, name in workers {
    request = "SLIP {@open} {name}"
    slip = send("sue", request)
    expect (if slip == "ERR no_slip" { 0 } else { checked_total(slip) }) == @owed(worker)
    @paid[worker] += @owed(worker)
    @slips[request] = slip
  }

  for edit it in @tickets { it.is_paid = it.day < 14 * @open }
  for (_, day), edit it in @days {
    if day < 14 * @open { it.paid = it.minutes }
  }

  @open += 1
}

// ## Reading slips

fn number(word: Str) -> Int { word.replace(".", "").to_int() else panic("that's a number") }

// Returns a slip's total in cents, having added up its lines as its worker would.
fn checked_total(slip: Str) -> Int {
  lines = slip.lines()
  amounts = lines[1..lines.size - 1].map(line => number(line.cut_last(' ').1 else ""))
  total = amounts[amounts.size - 1]
  expect amounts[..amounts.size - 1].sum() == total and total >= 0
  total
}

fn pieces_on(slip: Str, bundle: Str) -> Int {
  slip.lines().sum(line => match line.words().list()[..] {
    ["ticket" | "late-ticket", _, _, name, _, pieces, _, _] if name == bundle => number(pieces)
    else => 0
  })
}

test "the server pays what the model does" with scenarios {
  set_time_limit(120s)
  var rng = random.new(each(0..20)), model = Model {}
  with_server(() => {
    set_up()
    while model.open <= periods {
      for _ in 0..20 {
        // Work may be late, on time or for the next period. Few days are used, so that they repeat.
        day = 7 * rng.below(2 * min(model.open + 1, periods)) + 3 * rng.below(3)
        worker = rng.below(workers.size)
        bundle = rng.below(bundles)
        match rng.below(20) {
          0..=7 => model.add_ticket(worker, day, bundle, 1 + rng.below(12))
          8..=15 => model.attend(worker, day, rng.below(24 * 60 + 1))
          16 => model.settle(bundle, edit rng)
          17 | 18 => model.resize(bundle, 1 + rng.below(60))
          else => {
            power_loss()
            start([])
            reconnect()
          }
        }

        expect checked_total(send("sue", "SLIP {model.open} {workers[worker]}"))
          == model.owed(worker)
      }

      model.close(edit rng)
    }

    for request, slip in model.slips { expect send("sue", request) == slip }
    for bundle, size in model.sizes {
      expect model.slips.values().sum(slip => pieces_on(slip, "B{bundle}")) <= size
    }
  })
}
