// Runs random histories on the real server and on a plain model, which calls none of its code. The
// model works out each week from all the work that was ever loaded, and a slip pays that, less what
// its worker has had and has bought, and then deals with their debt.
import random
import time
import server/scenarios
import ./client {
  accept, load, restart, send, send_correction, snapshot_of, version_of, with_server,
}

const periods = 4
const workers: [Str] = ["ann", "bo"]
const styles: [Str] = ["polo", "polo2"]
const operations: [Str] = ["body", "cuff"]
const bundles = 4
const items: [Str] = ["apron", "thread"]

// Workers, styles, bundles, operations and items are positions in their lists, and days count from
// the start of the calendar. Amounts are in cents, and rates in hundredths of a cent.
data Terms { minimum: Int, limit: Int, premium: Int }
data Job { bundle: Int, operation: Int }
data Day { minutes: Int, paid: Int = 0, is_due: Bool = true }
data Paid { pieces: Int, rate: Int }

data WeekPay {
  piecework: Int = 0,
  top_up: Int = 0,
  overtime: Int = 0,
  overtime_minutes: Int = 0,
  minimum: Int = 0,
}

// `recovered` is what then stands recovered or deducted from each week.
data Slip { lines: List<Text>, total: Int, owing: Int, recovered: Map<Int, Int> }

data Ticket {
  id: Int,
  worker: Int,
  day: Int,
  job: Job,
  pieces: Int,
  allowed: Int,
  paid: Paid? = none,  // so far, once it's on a closed slip
}

type Model {
  weeks: Int,  // in a period
  has_shop: Bool,
  open: Int = 1,
  terms: Map<Int, Terms> = Map(),            // by the first period
  rates: Map<(Int, Int, Int), Int> = Map(),  // by style, operation and the first day
  sizes: List<Int> = List.filled(bundles, 20),
  tickets: List<Ticket> = [],
  days: Map<WorkerDay, Day> = Map(),
  prices: Map<(Int, Int, Int), Int> = Map(),  // by worker, day and item
  had: Map<(Int, Int), WeekPay> = Map(),      // by worker and week
  recovered: Map<(Int, Int), Int> = Map(),    // by worker and week
  debts: List<Int> = [0, 0],                  // by worker, on the closed slips
  write_offs: List<Int> = [0, 0],             // by worker, for the open period
  closed: Map<Text, Text> = Map(),            // the replies about closed periods, by their requests
}

// The calendar starts on a Wednesday, which leaves 24 weeks before the test's own date.
fn date(day: Int) -> time.Date {
  time.Date { year: 2026, month: 9, day: 2 }.plus_days(day) else panic("it's before 2028")
}

fn hours(minutes: Int) -> Text { "{minutes / 60}:{(minutes % 60).zero_pad(2)}" }

fn money(cents: Int) -> Text {
  "{if cents < 0 { "-" } else { "" }}{cents.abs() / 100}.{(cents.abs() % 100).zero_pad(2)}"
}

fn fine_money(rate: Int) -> Text { "{rate / 10_000}.{(rate % 10_000).zero_pad(4)}" }

fn Job.text(self) -> Text { "B{@bundle} {operations[@operation]}" }

fn Job.style(self) -> Int { @bundle % styles.size }

fn all_jobs() -> List<Job> {
  count = operations.size
  List.filled_by(bundles * count, i => Job { bundle: i / count, operation: i % count })
}

// ## The rules of pay

fn Model.period_of(self, day: Int) -> Int { day / (7 * @weeks) + 1 }

fn Model.terms_for(self, period: Int) -> Terms { @terms.get(period) else @terms_for(period - 1) }

fn Model.rate_on(self, job: Job, day: Int) -> Int {
  @rates.get((job.style(), job.operation, day)) else @rate_on(job, day - 1)
}

fn Model.is_disputed(self, job: Job) -> Bool {
  @tickets.filter(it => it.job == job).sum(it => it.allowed) > @sizes[job.bundle]
}

fn Model.paid_pieces(self, job: Job) -> Int {
  @tickets.filter(it => it.job == job).sum(it => it.paid?.pieces else 0)
}

fn Model.corrected_pieces(self, job: Job) -> Int {
  @tickets.filter(it => it.job == job and it.paid is not none).sum(it => it.allowed)
}

fn earnings(pieces: Int, rate: Int) -> Int { (pieces * rate + 50) / 100 }

fn Model.rate_of(self, ticket: Ticket) -> Int {
  ticket.paid?.rate else @rate_on(ticket.job, ticket.day)
}

fn Model.ticket_pay(self, ticket: Ticket) -> Int {
  if ticket.paid is none and @is_disputed(ticket.job) { return 0 }
  earnings(ticket.allowed, @rate_of(ticket))
}

fn WeekPay.total(self) -> Int { @piecework + @top_up + @overtime }

fn WeekPay.surplus(self) -> Int { max(@piecework - @minimum, 0) }

fn Model.week_pay(self, worker: Int, week: Int) -> WeekPay {
  Terms { minimum, limit, premium } = @terms_for(@period_of(7 * week))
  var piecework = 0, minutes = 0
  for it in @tickets {
    if it.worker == worker and it.day / 7 == week { piecework += @ticket_pay(it) }
  }

  for (who, day), it in @days {
    if who == worker and day / 7 == week { minutes += it.minutes }
  }

  least = (minimum * minutes + 59) / 60
  straight = max(piecework, least)
  over = max(minutes - limit, 0)
  overtime = if over == 0 {
    0
  } else {
    (straight * over * premium + minutes * 100 - 1) / (minutes * 100)
  }

  WeekPay {
    piecework,
    top_up: straight - piecework,
    overtime,
    overtime_minutes: over,
    minimum: least,
  }
}

// ## The rules of a load

type WorkerDay = (Int, Int)

type Row =
  | ticket(Ticket)
  | attend(key: WorkerDay, minutes: Int)
  | amend(key: WorkerDay, minutes: Int)

type Effect = added | repeated | refused(Text)

fn Row.line(self) -> Text {
  match self {
    :ticket(it) => "TICKET {it.id} {workers[it.worker]} {date(it.day)} {it.job.text()} {it.pieces}"
    :attend((worker, day), minutes) => "ATTEND {workers[worker]} {date(day)} {hours(minutes)}"
    :amend((worker, day), minutes) => "AMEND {workers[worker]} {date(day)} {hours(minutes)}"
  }
}

fn Model.apply_load(edit self, rows: [Row]) -> List<Effect> {
  saved = @days
  var effects = List<Effect>()
  for index, row in rows {
    if is_second_attend(row, rows[..index]) {
      effects.push(:refused("twice"))
    } else if leads_to_saved_hours(row, rows[index + 1..], saved) {
      effects.push(:repeated)
    } else {
      effects.push(@apply_row(row))
    }
  }

  effects
}

fn is_second_attend(row: Row, earlier: [Row]) -> Bool {
  row is :attend(key, _) and earlier.any(it => it is :attend(other, _) and other == key)
}

// Whether the row comes before its day's last AMEND, and the day had those hours before the load.
fn leads_to_saved_hours(row: Row, later: [Row], saved: Map<WorkerDay, Day>) -> Bool {
  row is :attend(key, _) | :amend(key, _)
    and later.last_where(it => it is :amend(other, _) and other == key) is some(:amend(_, minutes))
    and saved.get(key)?.minutes == minutes
}

// What a row does by itself.
fn Model.apply_row(edit self, row: Row) -> Effect {
  match row {
    :ticket(ticket) => {
      if @tickets.get(ticket.id) is some(known) {
        return if known == ticket { :repeated } else { :refused("differs") }
      }

      @tickets.push(ticket)
    }
    :attend(key, minutes) => {
      if @days.get(key) is some(known) {
        return if known.minutes == minutes { :repeated } else { :refused("differs") }
      }

      @days[key] = Day { minutes }
    }
    :amend(key, minutes) => {
      known = @days.get(key) else return :refused("no_attendance")
      if known.minutes == minutes { return :repeated }
      if minutes < known.paid { return :refused("paid") }
      @days[key] = Day { minutes, paid: known.paid }
    }
  }

  :added
}

// ## What the server should say

fn Model.is_on_slip(self, period: Int, day: Int) -> Bool { max(@period_of(day), @open) == period }

fn Model.disputes(self, period: Int) -> List<Job> {
  all_jobs().filter(
    job => @is_disputed(job) and @tickets.any(it => {
      it.job == job and it.paid is none and @is_on_slip(period, it.day)
    })
  )
}

// These are for a period that hasn't closed.
fn Model.weeks_on_slip(self, period: Int) -> List<Int> {
  List.filled_by(periods * @weeks, week => week).filter(week => @is_on_slip(period, 7 * week))
}

fn Model.day_lines(self, worker: Int, day: Int) -> List<Text> {
  var lines = List<Text>()
  if @days.get((worker, day)) is some(it) and it.is_due {
    lines.push("attended {date(day)} {hours(it.minutes - it.paid)} 0.00")
  }

  tickets = @tickets.filter(it => it.worker == worker and it.day == day)
  for it in tickets.sorted_by(it => (it.job.bundle, it.job.operation)) {
    if it.paid is some(paid) {
      amount = money(@ticket_pay(it) - earnings(paid.pieces, paid.rate))
      price = "{it.allowed - paid.pieces} {fine_money(paid.rate)} {amount}"
      if it.allowed != paid.pieces {
        lines.push("correction {date(day)} {it.id} {it.job.text()} {price}")
      }

      continue
    }

    kind = if @is_disputed(it.job) { "held" } else { "ticket" }
    price = "{it.allowed} {fine_money(@rate_on(it.job, day))} {money(@ticket_pay(it))}"
    lines.push("{kind} {date(day)} {it.id} {it.job.text()} {price}")
  }

  lines
}

fn Model.week_lines(self, worker: Int, week: Int) -> List<Text> {
  var lines = List<Text>()
  for day in 7 * week..7 * week + 7 { lines.append(@day_lines(worker, day)) }

  earned = @week_pay(worker, week)
  had = @had.get((worker, week)) else WeekPay {}
  if earned.top_up != had.top_up {
    lines.push("top-up {date(7 * week)} {money(earned.top_up - had.top_up)}")
  }

  minutes = earned.overtime_minutes - had.overtime_minutes
  if earned.overtime != had.overtime or minutes != 0 {
    lines.push("overtime {date(7 * week)} {hours(minutes)} {money(earned.overtime - had.overtime)}")
  }

  lines
}

fn Model.purchases(self, worker: Int, week: Int) -> List<(Text, Int)> {
  var bought = List<(Text, Int)>()
  for day in 7 * week..7 * week + 7 {
    for item, name in items {
      price = @prices.get((worker, day, item)) else 0
      if price > 0 {
        bought.push(("deduction {date(day)} {name} {money(-price)}", price))
      }
    }
  }

  bought
}

// Lists the purchases, and then takes the four steps of recovery one after another.
fn Model.draft(self, period: Int, worker: Int) -> Slip {
  weeks = @weeks_on_slip(period)
  earned = weeks.map(week => @week_pay(worker, week))
  had = weeks.map(week => @had.get((worker, week)) else WeekPay {})
  var lines = weeks.map(week => @week_lines(worker, week))
  var sums = List.filled_by(weeks.size, i => earned[i].total() - had[i].total())
  var recovered = weeks.map(week => @recovered.get((worker, week)) else 0)
  var owing = if period == @open { @debts[worker] } else { 0 }
  var spare = List.filled_by(weeks.size, i => earned[i].surplus() - had[i].surplus())

  for i, week in weeks {
    if @period_of(7 * week) != period { continue }
    for (line, price) in @purchases(worker, week) {
      lines[i].push(line)
      recovered[i] += price
      sums[i] -= price
      spare[i] -= price
    }
  }

  // A write-off doesn't cover what this slip's own purchases leave owing.
  var for_purchases = 0
  for i, week in weeks {
    returned = recovered[i] - earned[i].surplus()
    if returned <= 0 { continue }
    lines[i].push("recovered {date(7 * week)} {money(returned)}")
    recovered[i] -= returned
    sums[i] += returned
    owing += returned
    if @period_of(7 * week) == period { for_purchases += returned }
  }

  for i, week in weeks {
    if sums[i] >= 0 { continue }
    lines[i].push("overpaid {date(7 * week)} {money(-sums[i])}")
    owing -= sums[i]
    sums[i] = 0
  }

  forgiven = if period == @open { min(@write_offs[worker], owing - for_purchases) } else { 0 }
  owing -= forgiven

  for i, week in weeks {
    taken = min(spare[i], owing)
    if taken <= 0 { continue }
    lines[i].push("recovered {date(7 * week)} {money(-taken)}")
    recovered[i] += taken
    sums[i] -= taken
    owing -= taken
  }

  var own = List<Text>(), late = List<Text>(), by_week = Map<Int, Int>()
  for i, week in weeks {
    by_week[week] = recovered[i]
    for line in lines[i] {
      if @period_of(7 * week) == period { own.push(line) } else { late.push("late-{line}") }
    }
  }

  var all = own + late
  if forgiven > 0 { all.push("forgiven {money(forgiven)} 0.00") }
  if owing > 0 and not all.is_empty() { all.push("owing {money(owing)} 0.00") }
  Slip { lines: all, total: sums.sum(), owing, recovered: by_week }
}

fn Slip.reply(self, period: Int, worker: Int, status: Str) -> Text {
  lines = @lines.map(line => "{line}\n").join("")
  "slip {workers[worker]} period {period} {status}\n{lines}total {money(@total)}\nOK"
}

// The reply to OWED for the open period.
fn Model.debtors(self) -> Text {
  var text = "", total = 0
  for worker, name in workers {
    owing = @draft(@open, worker).owing
    if owing > 0 { text.add("worker {name} owes {money(owing)}\n") }
    total += owing
  }

  text + "OK owed {money(total)}"
}

// The reply to REVIEW, up to its snapshot.
fn Model.register(self, period: Int) -> Text {
  var text = "", slips = 0, total = 0
  for worker, name in workers {
    slip = @draft(period, worker)
    if slip.lines.is_empty() { continue }
    var minutes = 0
    for (who, day), it in @days {
      if who == worker and @period_of(day) == period { minutes += it.minutes }
    }

    text.add("worker {name} hours {hours(minutes)} pay {money(slip.total)}\n")
    slips += 1
    total += slip.total
  }

  text + "OK slips {slips} pay {money(total)} disputes {@disputes(period).size}"
}

// ## Steps

fn Model.set_up(edit self, edit rng: random.Rng) {
  accept("CALENDAR {date(0)} {@weeks}")
  @set_terms(1, edit rng)
  for job in all_jobs() { @set_rate(job, 0, edit rng) }

  rows = workers.map(name => "WORKER {name}")
    + List.filled_by(bundles, i => "BUNDLE B{i} {styles[i % styles.size]} 20")
  expect load("carl", rows).starts_with("OK")
}

fn Model.set_terms(edit self, from: Int, edit rng: random.Rng) {
  terms = Terms { minimum: rng.below(2_000), limit: rng.below(30 * 60), premium: rng.below(301) }
  request = "SETTINGS {from} {money(terms.minimum)} {hours(terms.limit)} {terms.premium}"
  expect send("sue", request) == if from < @open { "ERR closed" } else { "OK" }
  if from >= @open { @terms[from] = terms }
}

fn Model.set_rate(edit self, job: Job, from: Int, edit rng: random.Rng) {
  rate = rng.below(300_000)
  work = "{styles[job.style()]} {operations[job.operation]}"
  accept("RATE {work} {date(from)} {fine_money(rate)}")
  @rates[(job.style(), job.operation, from)] = rate
}

// One or two ATTEND rows for a day, which may be loaded already. The second has the same hours or
// half as many.
fn Model.pick_shifts(self, edit rng: random.Rng) -> List<Row> {
  worker = rng.below(workers.size)
  day = @pick_day(edit rng)
  minutes = @days.get((worker, day))?.minutes else rng.below(12 * 60)
  first = Row.attend((worker, day), minutes)
  if rng.below(2) == 0 { return [first] }
  [first, :attend((worker, day), minutes / (1 + rng.below(2)))]
}

fn Model.pick_row(self, edit rng: random.Rng) -> Row {
  worker = rng.below(workers.size)
  day = @pick_day(edit rng)
  kind = rng.below(20)
  if kind < 3 and rng.choice(@tickets) is some(known) {
    return :ticket(if kind > 0 { known } else { Ticket { ..known, pieces: known.pieces + 1 } })
  }

  if kind < 12 {
    // The time that has been paid for repeats a day, or takes back an AMEND that's still unpaid.
    known = @days.get((worker, day))
    minutes = if kind < 5 { known?.paid else 0 } else { rng.below(24 * 60 + 1) }
    if known is none { return :attend((worker, day), minutes) }
    return :amend((worker, day), minutes)
  }

  pieces = 1 + rng.below(12)
  job = pick_job(edit rng)
  :ticket(Ticket { id: @tickets.size, worker, day, job, pieces, allowed: pieces })
}

// The rows are applied to a scratch copy only so that later ones can repeat or amend them.
fn Model.pick_load(self, edit rng: random.Rng) -> List<Row> {
  var scratch = copy self, rows = List<Row>()
  for _ in 0..=rng.below(5) {
    if rng.below(12) == 0 {
      shifts = scratch.pick_shifts(edit rng)
      _ = scratch.apply_row(shifts[0])
      rows.append(shifts)
    }

    row = scratch.pick_row(edit rng)
    _ = scratch.apply_row(row)
    rows.push(row)
  }

  rows
}

// Nothing of a load is kept if any of its rows is refused, or if it's rolled back.
fn Model.load_rows(edit self, edit rng: random.Rng) {
  rows = @pick_load(edit rng)
  lines = rows.map(row => row.line())

  var draft = copy self, problems = ""
  effects = draft.apply_load(rows)
  added = effects.count(effect => effect is :added)
  for index, effect in effects {
    if effect is :refused(reason) { problems.add("row {index + 1} {reason}\n") }
  }

  if rng.below(10) == 0 {
    expect send("carl", "BEGIN") == "OK"
    expect send("carl", "{lines.join("\n")}\nROLLBACK") == "OK"
  } else if problems.is_empty() {
    expect load("carl", lines) == "OK added {added} repeated {rows.size - added}"

    // A clerk who missed that reply would send it all again.
    expect load("carl", lines) == "OK added 0 repeated {rows.size}"
    self = draft
  } else {
    expect load("carl", lines) == "{problems}ERR refused"
  }
}

fn Model.resize(edit self, bundle: Int, size: Int) {
  fits = all_jobs().all(job => {
    job.bundle != bundle or (@paid_pieces(job) <= size and @corrected_pieces(job) <= size)
  })

  expect send("sue", "RESIZE B{bundle} {size}") == if fits { "OK" } else { "ERR paid" }
  if fits { @sizes[bundle] = size }
}

fn Model.settle(edit self, job: Job, edit rng: random.Rng) {
  var left = @sizes[job.bundle] - @corrected_pieces(job), awards = ""
  for edit it in @tickets {
    if it.job != job or it.paid is not none { continue }
    it.allowed = rng.below(min(it.pieces, left) + 1)
    left -= it.allowed
    awards.add(" {it.id}={it.allowed}")
  }

  if awards.is_empty() { return }
  accept("SETTLE {job.text()} {version_of(job.text())}{awards}")
}

// This names some of the job's tickets, paid or not, and may give them too many pieces.
fn Model.correct(edit self, job: Job, edit rng: random.Rng) {
  var draft = copy self, awards = ""
  for edit it in draft.tickets {
    if it.job != job or rng.below(4) == 0 { continue }
    it.allowed = if rng.below(5) == 0 and it.paid is some(paid) {
      paid.pieces
    } else {
      rng.below(it.pieces + 1)
    }

    awards.add(" {it.id}={it.allowed}")
  }

  if awards.is_empty() { return }
  fits = not draft.is_disputed(job)
  expect send_correction(job.text(), awards) == if fits { "OK" } else { "ERR over_bundle" }
  if fits { self = draft }
}

fn Model.forgive(edit self, worker: Int, edit rng: random.Rng) {
  cents = rng.below(3) * rng.below(3_000)
  accept("FORGIVE {@open} {workers[worker]} {money(cents)}")
  @write_offs[worker] = cents
}

// This may be for another period's day, and may replace or cancel an earlier price.
fn Model.deduct(edit self, edit rng: random.Rng) {
  worker = rng.below(workers.size)
  day = @pick_day(edit rng)
  item = rng.below(items.size)
  cents = [0, 100, 1_000, 10_000][rng.below(4)] * (1 + rng.below(100)) / 50
  request = "DEDUCT {workers[worker]} {date(day)} {items[item]} {money(cents)}"
  period = @period_of(day)
  reply = if period < @open {
    "ERR closed"
  } else if period > @open {
    "ERR out_of_order"
  } else {
    "OK"
  }

  for _ in 0..=rng.below(2) { expect send("sue", request) == reply }

  if period == @open { @prices[(worker, day, item)] = cents }
}

fn Model.settle_disputes(edit self, edit rng: random.Rng) {
  for job in @disputes(@open) {
    expect send("sue", "CLOSE {@open} {snapshot_of(@open)}") == "ERR disputed"
    @settle(job, edit rng)
  }
}

// All that a review of the open period vouches for.
fn Model.under_review(self) -> List<(Text, Terms)> {
  List
    .filled_by(workers.size, worker => worker)
    .filter(worker => not @draft(@open, worker).lines.is_empty())
    .map(worker => (@draft(@open, worker).reply(@open, worker, "draft"), @terms_for(@open)))
}

// Something happens between the review and the close, which may or may not change a slip.
fn Model.close(edit self, edit rng: random.Rng) {
  @settle_disputes(edit rng)
  first_snapshot = snapshot_of(@open)
  reviewed = @under_review()
  @step(edit rng)
  @settle_disputes(edit rng)

  snapshot = snapshot_of(@open)
  if @under_review() == reviewed {
    expect snapshot == first_snapshot
  } else {
    expect send("sue", "CLOSE {@open} {first_snapshot}") == "ERR stale"
  }

  accept("CLOSE {@open} {snapshot}")
  @pay(snapshot)
  for request, reply in @closed { expect send("sue", request) == reply }

  @check_closed_slips()
}

fn Model.pay(edit self, snapshot: Str) {
  @closed["CLOSE {@open} {snapshot}"] = "OK"
  @closed["REVIEW {@open}"] = "{@register(@open)} snapshot {snapshot}"
  @closed["OWED {@open}"] = @debtors()
  for worker, name in workers {
    slip = @draft(@open, worker)
    @closed["SLIP {@open} {name}"] = if slip.lines.is_empty() {
      "ERR no_slip"
    } else {
      slip.reply(@open, worker, "closed")
    }

    for week in @weeks_on_slip(@open) { @had[(worker, week)] = @week_pay(worker, week) }

    for week, cents in slip.recovered { @recovered[(worker, week)] = cents }

    @debts[worker] = slip.owing
    @write_offs[worker] = 0
  }

  for id in 0..@tickets.size {
    if @is_on_slip(@open, @tickets[id].day) {
      @tickets[id].paid = Paid { pieces: @tickets[id].allowed, rate: @rate_of(@tickets[id]) }
    }
  }

  end = 7 * @weeks * @open
  for (_, day), edit it in @days {
    if day < end {
      it = Day { minutes: it.minutes, paid: it.minutes, is_due: false }
    }
  }

  @open += 1
}

fn Model.step(edit self, edit rng: random.Rng) {
  if @has_shop and rng.below(3) == 0 { @deduct(edit rng) }
  job = pick_job(edit rng)
  match rng.below(26) {
    0..=11 => @load_rows(edit rng)
    12 => @settle(job, edit rng)
    13 | 14 => @resize(job.bundle, 1 + rng.below(60))
    15 | 16 => @set_rate(job, @pick_day(edit rng), edit rng)
    17 | 18 => @set_terms(1 + rng.below(periods), edit rng)
    19..=23 => @correct(rng.choice(@tickets)?.job else job, edit rng)
    24 => @forgive(rng.below(workers.size), edit rng)
    else => restart()
  }
}

fn Model.compare_drafts(self, period: Int) {
  for worker, name in workers {
    slip = send("carl", "SLIP {period} {name}")
    draft = @draft(period, worker)
    expect slip == draft.reply(period, worker, "draft")
    expect checked_total(slip) == draft.total
  }

  expect send("carl", "OWED {period}")
    == if period == @open { @debtors() } else { "ERR out_of_order" }

  expect send("carl", "REVIEW {period}").cut_text(" snapshot ").0 == @register(period)

  page = send("carl", "DISPUTES {period}")
  listed = page.lines().filter_map(line => line.strip_prefix("operation ")?.cut_text(" version").0)
  expect listed.join(",") == @disputes(period).map(job => job.text()).join(",")
}

// Work may be late, on time or for the next period. Few days are used, so that they repeat.
fn Model.pick_day(self, edit rng: random.Rng) -> Int {
  period = rng.below(min(@open + 1, periods))
  week = period * @weeks + rng.below(2) * (@weeks - 1)
  7 * week + 3 * rng.below(3)
}

fn pick_job(edit rng: random.Rng) -> Job {
  Job { bundle: rng.below(bundles), operation: rng.below(operations.size) }
}

// ## Reading slips

fn number(word: Str) -> Int { word.replace(".", "").to_int() else panic("that's a number") }

// Returns a slip's total in cents, having added up its lines as its worker would.
fn checked_total(slip: Str) -> Int {
  lines = slip.lines()
  amounts = lines[1..lines.size - 1].map(line => number(line.cut_last(' ').1 else ""))
  total = amounts[amounts.size - 1]
  expect amounts[..amounts.size - 1].sum() == total and total >= 0
  total
}

// The id and the pieces in each of the slip's lines of this kind, for this job.
fn pieces_on(slip: Str, kind: Str, job: Job) -> List<(Int, Int)> {
  slip.lines().filter_map(line => match line.words().list()[..] {
    [word, _, id, bundle, operation, pieces, _, _]
      if word.trim_prefix("late-") == kind and "{bundle} {operation}" == job.text() =>
        some((number(id), number(pieces)))
    else => none
  })
}

// Checks the rules that must always hold against the text of the closed slips. It's called just
// after a close, and doesn't rely on the model's own steps of recovery.
fn Model.check_closed_slips(self) {
  for worker, name in workers {
    var by_week = List.filled(@weeks * (@open - 1), 0), forgiven = 0
    for period in 1..@open {
      for line in send("carl", "SLIP {period} {name}").lines() {
        words = line.words().list()
        if words[..] is ["forgiven", figure, _] { forgiven += number(figure) }
        if words.size > 1 and time.Date.read(words[1]) is some(day) {
          by_week[time.days_between(date(0), day) / 7] += number(words[words.size - 1])
        }
      }
    }

    var worth = 0
    for week, paid in by_week {
      earned = @week_pay(worker, week)
      expect paid >= earned.minimum + earned.overtime
      worth += earned.total()
    }

    // Each purchase has been charged once, or is still owed, or was forgiven.
    for (who, _, _), price in @prices {
      if who == worker { worth -= price }
    }

    debtors = send("carl", "OWED {@open - 1}")
    owed = debtors.lines().filter_map(line => line.strip_prefix("worker {name} owes "))
    expect by_week.sum() == worth + owed.sum(figure => number(figure)) + forgiven
  }

  for job in all_jobs() {
    kinds: [Str] = ["ticket", "correction"]
    listed = kinds.flat_map(kind => @closed.values().flat_map(reply => pieces_on(reply, kind, job)))
    expect listed.sum(it => it.1) <= @sizes[job.bundle]
  }
}

fn run_history(seed: Int, weeks: Int, has_shop: Bool) {
  var rng = random.new(seed), model = Model { weeks, has_shop }
  with_server(() => {
    model.set_up(edit rng)
    while model.open <= periods {
      for _ in 0..31 {
        model.step(edit rng)
        model.compare_drafts(model.open + rng.below(2))
      }

      model.close(edit rng)
    }

    // Every ticket has been paid once.
    for job in all_jobs() {
      paid = model.closed.values().flat_map(reply => pieces_on(reply, "ticket", job))
      expect paid.map(it => it.0).sorted()
        == model.tickets.filter(it => it.job == job).map(it => it.id)
    }
  })
}

test "the server pays what the model does" with scenarios {
  set_time_limit(120s)
  seed = each(0..24)
  run_history(seed, 1 + seed % 6, has_shop: false)
}

test "the server pays what the model does when there are purchases" with scenarios {
  set_time_limit(120s)
  seed = each(24..48)
  run_history(seed, 1 + seed % 6, has_shop: true)
}

// `stet test --for` gives this one new histories each time.
test "the server pays what the model does in other histories" (seed: u32, has_shop: Bool)
    with scenarios {
  set_time_limit(120s)
  run_history(seed, 1 + seed % 6, has_shop)
}
