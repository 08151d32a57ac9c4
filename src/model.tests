// Runs random histories on the real server and on a plain model, which calls none of its code. The
// model has no adjustments: a slip pays all that a worker has ever earned, less what they've had.
import random
import time
import server/scenarios { power_loss, start }
import ./client { close_period, load, reconnect, send, snapshot_of, with_server }

const periods = 4
const workers: [Str] = ["ann", "bo"]
const styles: [Str] = ["polo", "polo2"]
const operations: [Str] = ["body", "cuff"]
const bundles = 4

// Workers, styles, bundles and operations are positions in their lists, and days count from the
// start of the calendar. Amounts are in cents, and rates in hundredths of a cent.
data Terms { minimum: Int, limit: Int, premium: Int }
data Job { bundle: Int, operation: Int }
data Day { minutes: Int, paid: Int = 0 }

data Ticket {
  worker: Int,
  day: Int,
  job: Job,
  pieces: Int,
  allowed: Int,
  paid: Int? = none,  // what it earned, once it's on a closed slip
}

type Model {
  weeks: Int,  // in a period
  open: Int = 1,
  terms: Map<Int, Terms> = Map(),            // by the first period
  rates: Map<(Int, Int, Int), Int> = Map(),  // by style, operation and the first day
  sizes: List<Int> = List.filled(bundles, 20),
  tickets: List<Ticket> = [],
  days: Map<(Int, Int), Day> = Map(),  // by worker and day
  paid: List<Int> = [0, 0],
  slips: Map<Text, Text> = Map(),  // each closed one, by the request for it
}

// The calendar starts on a Wednesday, which leaves 24 weeks before the test's own date.
fn date(day: Int) -> time.Date {
  time.Date { year: 2026, month: 9, day: 2 }.plus_days(day) else panic("it's before 2028")
}

fn hours(minutes: Int) -> Text { "{minutes / 60}:{(minutes % 60).zero_pad(2)}" }

fn money(cents: Int) -> Text {
  "{if cents < 0 { "-" } else { "" }}{cents.abs() / 100}.{(cents.abs() % 100).zero_pad(2)}"
}

fn fine_money(rate: Int) -> Text { "{rate / 10_000}.{(rate % 10_000).zero_pad(4)}" }

fn Job.text(self) -> Text { "B{@bundle} {operations[@operation]}" }

fn Job.style(self) -> Int { @bundle % styles.size }

fn all_jobs() -> List<Job> {
  count = operations.size
  List.filled_by(bundles * count, i => Job { bundle: i / count, operation: i % count })
}

// ## The rules of pay

fn Model.period_of(self, day: Int) -> Int { day / (7 * @weeks) + 1 }

fn Model.terms_for(self, period: Int) -> Terms { @terms.get(period) else @terms_for(period - 1) }

fn Model.rate_on(self, job: Job, day: Int) -> Int {
  @rates.get((job.style(), job.operation, day)) else @rate_on(job, day - 1)
}

fn Model.is_disputed(self, job: Job) -> Bool {
  @tickets.filter(it => it.job == job).sum(it => it.allowed) > @sizes[job.bundle]
}

fn Model.paid_pieces(self, job: Job) -> Int {
  @tickets.filter(it => it.job == job and it.paid is not none).sum(it => it.allowed)
}

fn Model.ticket_pay(self, ticket: Ticket) -> Int {
  if ticket.paid is some(cents) { return cents }
  if @is_disputed(ticket.job) { return 0 }
  (ticket.allowed * @rate_on(ticket.job, ticket.day) + 50) / 100
}

fn Model.week_pay(self, worker: Int, week: Int) -> Int {
  Terms { minimum, limit, premium } = @terms_for(@period_of(7 * week))
  var piecework = 0, minutes = 0
  for it in @tickets {
    if it.worker == worker and it.day / 7 == week { piecework += @ticket_pay(it) }
  }

  for (who, day), it in @days {
    if who == worker and day / 7 == week { minutes += it.minutes }
  }

  straight = max(piecework, (minimum * minutes + 59) / 60)
  if minutes <= limit { return straight }
  straight + (straight * (minutes - limit) * premium + minutes * 100 - 1) / (minutes * 100)
}

fn Model.owed(self, worker: Int) -> Int {
  var earned = 0
  for week in 0..@weeks * @open { earned += @week_pay(worker, week) }

  earned - @paid[worker]
}

// ## Steps

fn Model.set_up(edit self, edit rng: random.Rng) {
  expect send("sue", "CALENDAR {date(0)} {@weeks}") == "OK"
  @set_terms(1, edit rng)
  for job in all_jobs() { @set_rate(job, 0, edit rng) }

  rows = workers.map(name => "WORKER {name}")
    + List.filled_by(bundles, i => "BUNDLE B{i} {styles[i % styles.size]} 20")
  expect load("carl", rows).starts_with("OK")
}

fn Model.set_terms(edit self, from: Int, edit rng: random.Rng) {
  terms = Terms { minimum: rng.below(2_000), limit: rng.below(30 * 60), premium: rng.below(301) }
  request = "SETTINGS {from} {money(terms.minimum)} {hours(terms.limit)} {terms.premium}"
  expect send("sue", request) == if from < @open { "ERR closed" } else { "OK" }
  if from >= @open { @terms[from] = terms }
}

fn Model.set_rate(edit self, job: Job, from: Int, edit rng: random.Rng) {
  rate = rng.below(300_000)
  work = "{styles[job.style()]} {operations[job.operation]}"
  expect send("sue", "RATE {work} {date(from)} {fine_money(rate)}") == "OK"
  @rates[(job.style(), job.operation, from)] = rate
}

fn Model.add_ticket(edit self, worker: Int, day: Int, job: Job, pieces: Int) {
  row = "TICKET {@tickets.size} {workers[worker]} {date(day)} {job.text()} {pieces}"
  expect load("carl", [row]) == "OK added 1 repeated 0"
  @tickets.push(Ticket { worker, day, job, pieces, allowed: pieces })
}

fn Model.attend(edit self, worker: Int, day: Int, minutes: Int) {
  known = @days.get((worker, day))
  word = if known is none { "ATTEND" } else { "AMEND" }
  row = "{word} {workers[worker]} {date(day)} {hours(minutes)}"
  paid = known?.paid else 0
  expect load("carl", [row]).starts_with(if minutes < paid { "row 1 paid" } else { "OK" })
  if minutes >= paid { @days[(worker, day)] = Day { minutes, paid } }
}

fn Model.resize(edit self, bundle: Int, size: Int) {
  fits = all_jobs().all(job => job.bundle != bundle or @paid_pieces(job) <= size)
  expect send("sue", "RESIZE B{bundle} {size}") == if fits { "OK" } else { "ERR paid" }
  if fits { @sizes[bundle] = size }
}

fn Model.settle(edit self, job: Job, edit rng: random.Rng) {
  var left = @sizes[job.bundle] - @paid_pieces(job), awards = ""
  for id, edit it in @tickets {
    if it.job != job or it.paid is not none { continue }
    it.allowed = rng.below(min(it.pieces, left) + 1)
    left -= it.allowed
    awards.add(" {id}={it.allowed}")
  }

  if awards.is_empty() { return }
  version = send("sue", "OPERATION {job.text()}").words().list().map(it => copy it)[4]
  expect send("sue", "SETTLE {job.text()} {version}{awards}") == "OK"
}

fn Model.close(edit self, edit rng: random.Rng) {
  end = 7 * @weeks * @open
  for job in all_jobs() {
    is_due = @tickets.any(it => it.job == job and it.paid is none and it.day < end)
    if is_due and @is_disputed(job) {
      expect send("sue", "CLOSE {@open} {snapshot_of(@open)}") == "ERR disputed"
      @settle(job, edit rng)
    }
  }

  close_period(@open)
  for worker, name in workers {
    request = "SLIP {@open} {name}"
    slip = send("sue", request)
    expect (if slip == "ERR no_slip" { 0 } else { checked_total(slip) }) == @owed(worker)
    @paid[worker] += @owed(worker)
    @slips[request] = slip
  }

  for id in 0..@tickets.size {
    if @tickets[id].day < end { @tickets[id].paid = @ticket_pay(@tickets[id]) }
  }

  for (_, day), edit it in @days {
    if day < end { it.paid = it.minutes }
  }

  @open += 1
}

// Work may be late, on time or for the next period. Few days are used, so that they repeat.
fn Model.pick_day(self, edit rng: random.Rng) -> Int {
  period = rng.below(min(@open + 1, periods))
  week = period * @weeks + rng.below(2) * (@weeks - 1)
  7 * week + 3 * rng.below(3)
}

fn pick_job(edit rng: random.Rng) -> Job {
  Job { bundle: rng.below(bundles), operation: rng.below(operations.size) }
}

// ## Reading slips

fn number(word: Str) -> Int { word.replace(".", "").to_int() else panic("that's a number") }

// Returns a slip's total in cents, having added up its lines as its worker would.
fn checked_total(slip: Str) -> Int {
  lines = slip.lines()
  amounts = lines[1..lines.size - 1].map(line => number(line.cut_last(' ').1 else ""))
  total = amounts[amounts.size - 1]
  expect amounts[..amounts.size - 1].sum() == total and total >= 0
  total
}

fn pieces_on(slip: Str, job: Job) -> Int {
  slip.lines().sum(line => match line.words().list()[..] {
    ["ticket" | "late-ticket", _, _, bundle, operation, pieces, _, _] => if "{bundle} {operation}"
        == job.text() {
      number(pieces)
    } else {
      0
    }
    else => 0
  })
}

test "the server pays what the model does" with scenarios {
  set_time_limit(120s)
  seed = each(0..24)
  var rng = random.new(seed), model = Model { weeks: 1 + seed % 6 }
  with_server(() => {
    model.set_up(edit rng)
    while model.open <= periods {
      for _ in 0..24 {
        day = model.pick_day(edit rng)
        worker = rng.below(workers.size)
        job = pick_job(edit rng)
        match rng.below(24) {
          0..=7 => model.add_ticket(worker, day, job, 1 + rng.below(12))
          8..=15 => model.attend(worker, day, rng.below(24 * 60 + 1))
          16 => model.settle(job, edit rng)
          17 | 18 => model.resize(job.bundle, 1 + rng.below(60))
          19 | 20 => model.set_rate(job, day, edit rng)
          21 | 22 => model.set_terms(1 + rng.below(periods), edit rng)
          else => {
            power_loss()
            start([])
            reconnect()
          }
        }

        expect checked_total(send("sue", "SLIP {model.open} {workers[worker]}"))
          == model.owed(worker)
      }

      model.close(edit rng)
    }

    for request, slip in model.slips { expect send("sue", request) == slip }
    for job in all_jobs() {
      expect model.slips.values().sum(slip => pieces_on(slip, job)) <= model.sizes[job.bundle]
    }
  })
}
