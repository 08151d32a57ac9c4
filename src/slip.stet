// One worker's pay slip for one period. Other modules can't write its fields.
import time
import server/store
import ./pay { Settings, Work }
import ./tally { Share }
import ./values { DayMinutes, Money, Name, PieceCount, Rate, WeekMinutes, hours_text }

pub data Job { ticket: Name, bundle: Name, operation: Name, pieces: PieceCount, rate: Rate }

pub type Item =
  | ticket(Job)
  | held(Job)  // It's in dispute, and pays nothing yet.
  | attended(DayMinutes)
  | top_up
  | overtime(WeekMinutes)

// The date of a top-up or of overtime is the first day of its week.
pub data Line { date: time.Date, item: Item, amount: Money }

pub fn Line.minutes_attended(self) -> DayMinutes {
  if @item is :attended(minutes) { minutes } else { 0 }
}

// ## A week

// The tickets and days of one week that a slip has to pay for.
pub type Week { pub readonly start: time.Date, lines: List<Line> = [], work: Work = Work {} }
  claim @work.piecework == @lines.sum(line => line.amount)
  claim @work.minutes == @lines.sum(line => line.minutes_attended())

pub fn Week.new(start: time.Date) -> Week { Week { start } }

pub fn Week.add_ticket(edit self, bundle: Name, operation: Name, share: Share, rate: Rate) {
  // It pays for the pieces that the tally allows, and for none that are in dispute.
  spec pieces = if share.is_held { 0 } else { share.allowed }
  claim @work.piecework == old @work.piecework + pay.ticket_pay(pieces, rate)

  job = Job { ticket: share.ticket.id, bundle, operation, pieces: share.allowed, rate }
  item: Item = if share.is_held { :held(job) } else { :ticket(job) }
  amount = pay.ticket_pay(share.payable(), rate)
  @lines.push(Line { date: share.ticket.date, item, amount })
  @work.piecework += amount
}

pub fn Week.add_day(edit self, date: time.Date, minutes: DayMinutes) {
  claim @work.minutes == old @work.minutes + minutes

  @lines.push(Line { date, item: :attended(minutes), amount: 0 })
  @work.minutes += minutes
}

// Lists the week's work by day, and then its top-up and overtime.
fn Week.itemize(self, settings: Settings) -> List<Line> {
  claim result.sum(line => line.amount).units == week_cents(settings, @work)
  claim result.sum(line => line.minutes_attended()) == @work.minutes

  var lines = @lines.sorted_by(line => line.date)
  extras = pay.extras(settings, @work)
  overtime = pay.overtime_minutes(settings, @work)
  if extras.top_up != 0 {
    lines.push(Line { date: @start, item: :top_up, amount: extras.top_up })
  }

  if overtime != 0 {
    lines.push(Line { date: @start, item: :overtime(overtime), amount: extras.overtime })
  }

  lines
}

spec fn week_cents(settings: Settings, work: Work) -> Int {
  pay.straight_cents(settings, work) + pay.overtime_cents(settings, work)
}

// ## The slip

pub type Slip {
  pub readonly settings: Settings,
  pub readonly lines: List<Line> = [],
  pub readonly total: Money = 0,
}
  // **Exact sum.**
  claim @total == @lines.sum(line => line.amount)

  // **Minimum.** It pays at least the minimum for the time that it lists, whatever is held.
  claim 60 * @total.units >= @settings.minimum.units * @lines.sum(line => line.minutes_attended())

pub Slip is store.Row

pub fn Slip.new(settings: Settings) -> Slip { Slip { settings } }

pub fn Slip.is_empty(self) -> Bool { @lines.is_empty() }

pub fn Slip.add_week(edit self, week: Week) {
  claim @total.units == old @total.units + week_cents(@settings, week.work)

  lines = week.itemize(@settings)
  @total += lines.sum(line => line.amount)
  @lines.append(lines)
}

// ## As text

// Each line ends with its amount.
pub fn Slip.text(self) -> Text {
  var text = ""
  for line in @lines { text.add("{line.description()} {line.amount}\n") }

  text + "total {@total}\n"
}

fn Line.description(self) -> Text {
  match @item {
    :ticket(job) => "ticket {@date} {job.description()}"
    :held(job) => "held {@date} {job.description()}"
    :attended(minutes) => "attended {@date} {hours_text(minutes)}"
    :top_up => "top-up {@date}"
    :overtime(minutes) => "overtime {@date} {hours_text(minutes)}"
  }
}

fn Job.description(self) -> Text { "{@ticket} {@bundle} {@operation} {@pieces} {@rate}" }
