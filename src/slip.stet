// One worker's pay slip for one period. Other modules can't write its fields.
import time
import server/store
import ./pay { Settings, WeekTotals }
import ./recovery { Outcome, Reckoning }
import ./tally { Correction, Share }
import ./values {
  Amount, Balance, DayMinutes, Money, Name, PieceCount, Price, Rate, WeekMinutes, hours_text,
}

pub data Job { ticket: Name, bundle: Name, operation: Name, pieces: PieceCount, rate: Rate }

pub type Item =
  | ticket(Job)
  | held(Job)  // It's in dispute, and pays nothing yet.
  | attended(DayMinutes)
  | top_up
  | overtime(WeekMinutes)
  | correction(job: Job, paid_earlier: PieceCount)  // The job has a paid ticket's new pieces.
  | overpaid
  | recovered  // Slips have this one word for a Reckoning's `recovered` (-) and `returned` (+).
  | deduction(item: Name)

// The date of a line that isn't for a ticket, a day or a purchase is the first day of its week.
pub data Line { date: time.Date, item: Item, amount: Money }

pub fn Line.minutes_attended(self) -> DayMinutes {
  if @item is :attended(minutes) { minutes } else { 0 }
}

// Whether it's worked out from the week's other lines.
pub spec fn Line.is_extra(self) -> Bool { @item is :top_up | :overtime(_) | :overpaid | :recovered }

// Whether it lists this share as its tally has it.
pub spec fn Line.lists(self, bundle: Name, operation: Name, share: Share) -> Bool {
  @date == share.ticket.date and match @item {
    :ticket(job) => not share.is_held and job.is_for(bundle, operation, share)
    :held(job) => share.is_held and job.is_for(bundle, operation, share)
    :attended(_)
      | :top_up
      | :overtime(_)
      | :correction(_, _)
      | :overpaid
      | :recovered
      | :deduction(_) => false
  }
}

// Whether it lists the difference between this share's pieces and those that were paid for.
pub spec fn Line.corrects(
  self,
  bundle: Name,
  operation: Name,
  share: Share,
  it: Correction,
) -> Bool {
  @date == share.ticket.date
    and @item is :correction(job, paid_earlier)
    and job.is_for(bundle, operation, share)
    and paid_earlier == it.paid_earlier
    and job.rate == it.rate
    and @amount.units
      == (share.allowed * it.rate.units + 50) / 100 - (it.paid_earlier * it.rate.units + 50) / 100
}

pub spec fn Job.is_for(self, bundle: Name, operation: Name, share: Share) -> Bool {
  @ticket == share.ticket.id
    and @bundle == bundle
    and @operation == operation
    and @pieces == share.allowed
}

// ## A week

// What a slip adds to a week's totals. Corrections can take piecework away.
pub data AddedWork { piecework: Money = 0, minutes: WeekMinutes = 0 }

// The tickets, corrections and days of one week that a slip has to pay for, and its purchases.
pub type Week {
  pub readonly start: time.Date,
  pub readonly lines: List<Line> = [],
  pub readonly added_work: AddedWork = AddedWork {},
  pub readonly deductions: List<Line> = [],
  pub readonly deducted: Amount = 0,
}
  claim @deducted == -@deductions.sum(line => line.amount)
  claim every line in @deductions { line.item is :deduction(_) }
  claim charged_in(@lines) == 0
  claim minutes_in(@deductions) == 0
  claim @added_work.piecework == @lines.sum(line => line.amount)
  claim @added_work.minutes == @lines.sum(line => line.minutes_attended())

pub fn Week.new(start: time.Date) -> Week { Week { start } }

pub fn Week.add_ticket(edit self, bundle: Name, operation: Name, share: Share, rate: Rate) {
  // It pays for the pieces that the tally allows, and for none that are in dispute.
  spec pieces = if share.is_held { 0 } else { share.allowed }
  claim @added_work.piecework == old @added_work.piecework + pay.ticket_pay(pieces, rate)
  claim @added_work.minutes == old @added_work.minutes
  claim @start == old @start
  claim @lines.last() is some(line)
    and @lines == old @lines + [line]
    and line.lists(bundle, operation, share)

  job = Job { ticket: share.ticket.id, bundle, operation, pieces: share.allowed, rate }
  item: Item = if share.is_held { :held(job) } else { :ticket(job) }
  amount = pay.ticket_pay(share.payable(), rate)
  @lines.push(Line { date: share.ticket.date, item, amount })
  @added_work.piecework += amount
}

pub fn Week.add_correction(
  edit self,
  bundle: Name,
  operation: Name,
  share: Share,
  correction: Correction,
) {
  claim @added_work.minutes == old @added_work.minutes
  claim @start == old @start
  claim @lines.last() is some(line)
    and @lines == old @lines + [line]
    and line.corrects(bundle, operation, share, correction)

  // The change isn't priced by itself, or a ticket's roundings wouldn't add up to its earnings.
  Correction { paid_earlier, rate, .. } = correction
  amount = pay.ticket_pay(share.allowed, rate) - pay.ticket_pay(paid_earlier, rate)
  job = Job { ticket: share.ticket.id, bundle, operation, pieces: share.allowed, rate }
  @lines.push(Line { date: share.ticket.date, item: :correction(job, paid_earlier), amount })
  @added_work.piecework += amount
}

pub fn Week.add_day(edit self, date: time.Date, minutes: DayMinutes) {
  claim @added_work.minutes == old @added_work.minutes + minutes
  claim @added_work.piecework == old @added_work.piecework
  claim @start == old @start
  claim @lines == old @lines + [Line { date, item: :attended(minutes), amount: 0 }]

  @lines.push(Line { date, item: :attended(minutes), amount: 0 })
  @added_work.minutes += minutes
}

// Purchases are listed in the order that they're added.
pub fn Week.add_deduction(edit self, date: time.Date, item: Name, price: Price) {
  claim @deductions == old @deductions + [Line { date, item: :deduction(item), amount: -price }]

  // It changes nothing that earnings, the top-up or overtime are worked out from.
  claim @start == old @start and @lines == old @lines and @added_work == old @added_work

  @deductions.push(Line { date, item: :deduction(item), amount: -price })
  @deducted += price
}

pub spec fn Week.has(self, line: Line) -> Bool { @lines.has(line) or @deductions.has(line) }

// The week's totals, counting what earlier slips have paid for.
pub fn Week.added_to(self, paid: WeekTotals) -> WeekTotals {
  claim result.piecework == paid.piecework + @added_work.piecework
  claim result.minutes == paid.minutes + @added_work.minutes

  WeekTotals {
    ..paid,
    piecework: paid.piecework + @added_work.piecework,
    minutes: paid.minutes + @added_work.minutes,
  }
}

pub fn Week.reckon(self, settings: Settings, paid: WeekTotals) -> Reckoning {
  Reckoning { start: @start, settings, paid, worked: @added_to(paid), deducted: @deducted }
}

// Whether it adds just this week's work and purchases, and recovers no more than it may.
pub spec fn Week.matches(self, it: Reckoning) -> Bool {
  it.start == @start
    and it.worked.piecework == it.paid.piecework + @added_work.piecework
    and it.worked.minutes == it.paid.minutes + @added_work.minutes
    and it.deducted == @deducted
    and it.recovered.units <= it.cents_recoverable()
}

// Lists the week's work by day, and then what's added to its pay and taken from it.
fn Week.itemize(self, reckoning: Reckoning) -> List<Line> {
  proved require @matches(reckoning)
  claim result.sum(line => line.amount).units == reckoning.cents_on_slip()
  claim result.sum(line => line.minutes_attended()) == @added_work.minutes
  claim charged_in(result) == @deducted.units
  claim every line in result { line.is_extra() or @has(line) }

  @lines.sorted_by(line => line.date) + pay_lines(reckoning) + @deductions + debt_lines(reckoning)
}

// The difference that the slip makes to a week's top-up and overtime.
fn pay_lines(week: Reckoning) -> List<Line> {
  claim (week.worked.piecework - week.paid.piecework + result.sum(line => line.amount)).units
    == week.cents_pay_change()
  claim charged_in(result) == 0
  claim minutes_in(result) == 0 and every line in result { line.is_extra() }

  Reckoning { start, settings, paid, worked, .. } = week
  before = pay.extras(settings, paid)
  after = pay.extras(settings, worked)
  overtime = after.overtime - before.overtime
  minutes = pay.overtime_minutes(settings, worked) - pay.overtime_minutes(settings, paid)

  var lines = List<Line>()
  add_unless_zero(edit lines, start, :top_up, after.top_up - before.top_up)
  if overtime != 0 or minutes != 0 {
    lines.push(Line { date: start, item: :overtime(minutes), amount: overtime })
  }

  lines
}

// The difference that the week makes to its worker's debt.
fn debt_lines(week: Reckoning) -> List<Line> {
  claim result.sum(line => line.amount).units == week.cents_debt_change()
  claim charged_in(result) == 0
  claim minutes_in(result) == 0 and every line in result { line.is_extra() }

  var lines = List<Line>()
  add_unless_zero(edit lines, week.start, :recovered, week.returned())
  add_unless_zero(edit lines, week.start, :overpaid, week.overpaid())
  add_unless_zero(edit lines, week.start, :recovered, -week.recovered)
  lines
}

fn add_unless_zero(edit lines: List<Line>, date: time.Date, take item: Item, amount: Money) {
  if amount != 0 { lines.push(Line { date, item, amount }) }
}

// ## The slip

pub type Slip {
  pub readonly settings: Settings,
  pub readonly lines: List<Line> = [],        // for the period's own weeks
  pub readonly adjustments: List<Line> = [],  // for late work in weeks that had closed
  pub readonly total: Money = 0,
  pub readonly forgiven: Amount = 0,
  pub readonly owing: Balance = 0,  // the debt that carries forward
}
  // **Exact sum.**
  claim @total == @lines.sum(line => line.amount) + @adjustments.sum(line => line.amount)

  // **Minimum.** The period's own lines reach the minimum for its hours, whatever is held.
  claim 60 * @lines.sum(line => line.amount).units
    >= @settings.minimum.units * @lines.sum(line => line.minutes_attended())

  // Adjustments never take anything from that.
  claim @adjustments.sum(line => line.amount) >= 0

pub Slip is store.Row

pub fn Slip.new(settings: Settings) -> Slip { Slip { settings } }

// A debt alone doesn't make a slip.
pub fn Slip.is_empty(self) -> Bool {
  @lines.is_empty() and @adjustments.is_empty() and @forgiven == 0
}

pub fn Slip.add_week(edit self, week: Week, reckoning: Reckoning) {
  proved require week.matches(reckoning)
  proved require reckoning.settings == @settings and reckoning.paid == WeekTotals {}
  claim @total.units == old @total.units + reckoning.cents_on_slip()
  claim (@total + week.deducted + reckoning.recovered).units - reckoning.cents_returned()
    == old @total.units
      + pay.week_cents(@settings, week.added_work.piecework.units, week.added_work.minutes)

  // **Minimum.** Whatever was bought, the week's lines reach its minimum on top of its overtime.
  spec overtime =
    pay.overtime_cents(old @settings, week.added_work.piecework.units, week.added_work.minutes)
  claim 60 * (@total.units - old @total.units - overtime)
    >= @settings.minimum.units * week.added_work.minutes

  // It lists all of the week's time and purchases, and none but the week's.
  claim charged_in(@lines) == old charged_in(@lines) + week.deducted.units
  claim minutes_in(@lines) == old minutes_in(@lines) + week.added_work.minutes
  claim adds_only(week, old @lines, @lines)
  claim @adjustments == old @adjustments and @settings == old @settings

  lines = week.itemize(reckoning)
  @total += lines.sum(line => line.amount)
  @lines.append(lines)
}

// `reckoning` has the settings that the week closed with, and its work on all the earlier slips.
pub fn Slip.add_late_week(edit self, week: Week, reckoning: Reckoning) {
  proved require week.matches(reckoning)

  // **Late work.** The week ends up paid just what it would have been if nothing were late, but for
  // what it adds to the worker's debt or takes from it.
  claim @total.units == old @total.units + reckoning.cents_on_slip()

  claim charged_in(@adjustments) == old charged_in(@adjustments) + week.deducted.units
  claim minutes_in(@adjustments) == old minutes_in(@adjustments) + week.added_work.minutes
  claim adds_only(week, old @adjustments, @adjustments)
  claim @lines == old @lines and @settings == old @settings

  proof recovery.only_corrections_cost(reckoning)
  lines = week.itemize(reckoning)
  @total += lines.sum(line => line.amount)
  @adjustments.append(lines)
}

pub fn Slip.set_debt(edit self, outcome: Outcome) {
  @forgiven = outcome.forgiven
  @owing = outcome.owing
}

pub spec fn minutes_in(lines: [Line]) -> Int { lines.sum(line => line.minutes_attended()) }

// What the lines take off for purchases, in cents.
pub spec fn charged_in(lines: [Line]) -> Int {
  lines.sum(line => if line.item is :deduction(_) { -line.amount.units } else { 0 })
}

spec fn adds_only(week: Week, before: [Line], after: [Line]) -> Bool {
  every line in after { before.has(line) or week.has(line) or line.is_extra() }
}

// ## As text

// Each line ends with its amount.
pub fn Slip.text(self) -> Text {
  var text = ""
  for line in @lines { text.add("{line.description()} {line.amount}\n") }
  for line in @adjustments { text.add("late-{line.description()} {line.amount}\n") }

  if @forgiven != 0 { text.add("forgiven {@forgiven} 0.00\n") }
  if @owing != 0 and not @is_empty() { text.add("owing {@owing} 0.00\n") }
  text + "total {@total}\n"
}

fn Line.description(self) -> Text {
  match @item {
    :ticket(job) => "ticket {@date} {job.description()}"
    :held(job) => "held {@date} {job.description()}"
    :attended(minutes) => "attended {@date} {hours_text(minutes)}"
    :top_up => "top-up {@date}"
    :overtime(minutes) => "overtime {@date} {hours_text(minutes)}"
    :correction(job, paid_earlier) => "correction {@date} {job.description(paid_earlier)}"
    :overpaid => "overpaid {@date}"
    :recovered => "recovered {@date}"
    :deduction(item) => "deduction {@date} {item}"
  }
}

fn Job.description(self, paid_earlier: PieceCount = 0) -> Text {
  "{@ticket} {@bundle} {@operation} {@pieces - paid_earlier} {@rate}"
}
