// Parses a line into a request. README.md lists the commands.
import time
import ./calendar { Calendar, Period, Weeks }
import ./decisions { Decision }
import ./pay { HourlyPay, Percent, Settings }
import ./recovery { WriteOff }
import ./rejection { Rejection }
import ./staff { Role }
import ./state { DayKey, TallyKey }
import ./tally { Award, Ticket }
import ./values { DayMinutes, FineMoney, Money, Name, PieceCount, Pieces, Price, Rate, WeekMinutes }

pub type Request = begin | query(Query) | command(Command) | close(period: Period, snapshot: Text)

pub type Query =
  | period(Period?)
  | operation(TallyKey)
  | disputes(period: Period, after: TallyKey?)
  | slip(period: Period, worker: Name)
  | review(Period)
  | owed(Period)

pub type Command =
  | set_calendar(Calendar)
  | set_settings(from: Period, settings: Settings)
  | set_rate(style: Name, operation: Name, from: time.Date, rate: Rate)
  | decide(Decision)
  | resize(bundle: Name, size: Pieces)
  | forgive(period: Period, worker: Name, amount: WriteOff)
  | deduct(worker: Name, date: time.Date, item: Name, amount: Price)

// What can come after BEGIN.
pub type LoadLine = row(Row) | commit | rollback

// A malformed row is kept, so that it's reported along with the others that are refused.
pub type Row =
  | worker(name: Name)
  | bundle(name: Name, style: Name, size: Pieces)
  | ticket(key: TallyKey, ticket: Ticket)
  | attend(key: DayKey, minutes: DayMinutes)
  | amend(key: DayKey, minutes: DayMinutes)
  | malformed(Rejection)

// Parses a connection's first line.
pub fn parse_login(line: [u8]) -> (Role, Text) {
  text = line.utf8() else fail Rejection.sign_in
  ["LOGIN", role, token] = text.words().list()[..] else fail Rejection.sign_in
  (Role.from_name(role) else fail Rejection.sign_in, copy token)
}

pub fn parse(line: [u8]) -> Request {
  text = line.utf8() else fail Rejection.unknown
  words = text.words().list()
  match words[..] {
    ["BEGIN"] => :begin
    ["PERIOD"] => :query(:period(none))
    ["PERIOD", period] => :query(:period(parse_period(period)))
    ["OPERATION", bundle, operation] => :query(:operation(parse_key(bundle, operation)))
    ["DISPUTES", period] => :query(:disputes(parse_period(period), none))
    ["DISPUTES", period, bundle, operation] =>
      :query(:disputes(parse_period(period), parse_key(bundle, operation)))
    ["SLIP", period, worker] => :query(:slip(parse_period(period), parse_name(worker)))
    ["REVIEW", period] => :query(:review(parse_period(period)))
    ["OWED", period] => :query(:owed(parse_period(period)))
    ["CALENDAR", start, weeks] => :command(:set_calendar(parse_calendar(start, weeks)))
    ["SETTINGS", from, minimum, overtime_after, premium] =>
      :command(:set_settings(parse_period(from), parse_settings(minimum, overtime_after, premium)))
    ["RATE", style, operation, from, rate] => :command(
      :set_rate(parse_name(style), parse_name(operation), parse_date(from), parse_rate(rate))
    )
    ["SETTLE", ..] => :command(:decide(parse_decision(:settlement, words[1..])))
    ["CORRECT", ..] => :command(:decide(parse_decision(:correction, words[1..])))
    ["RESIZE", bundle, size] => :command(:resize(parse_name(bundle), parse_pieces(size)))
    ["FORGIVE", period, worker, amount] =>
      :command(:forgive(parse_period(period), parse_name(worker), parse_write_off(amount)))
    ["DEDUCT", worker, date, item, amount] =>
      :command(:deduct(parse_name(worker), parse_date(date), parse_name(item), parse_price(amount)))
    ["CLOSE", period, snapshot] => :close(parse_period(period), snapshot)
    [word, ..] if is_command(word) => fail Rejection.usage
    [word, ..] if is_row(word) or word is "COMMIT" | "ROLLBACK" => fail Rejection.no_load
    else => fail Rejection.unknown
  }
}

pub fn parse_in_load(line: [u8]) -> LoadLine {
  text = line.utf8() else return :row(:malformed(:not_a_row))
  words = text.words().list()
  match words[..] {
    ["COMMIT"] => :commit
    ["ROLLBACK"] => :rollback
    else => :row(parse_row(words) catch reason { Row.malformed(reason) })
  }
}

fn parse_row(words: [Str]) -> Row {
  match words {
    ["WORKER", name] => :worker(parse_name(name))
    ["BUNDLE", name, style, size] =>
      :bundle(parse_name(name), parse_name(style), parse_pieces(size))
    ["TICKET", id, worker, date, bundle, operation, pieces] => {
      ticket = Ticket {
        id: parse_name(id),
        worker: parse_name(worker),
        date: parse_date(date),
        pieces: parse_pieces(pieces),
      }

      :ticket(parse_key(bundle, operation), ticket)
    }
    ["ATTEND", worker, date, hours] =>
      :attend((parse_name(worker), parse_date(date)), parse_day_hours(hours))
    ["AMEND", worker, date, hours] =>
      :amend((parse_name(worker), parse_date(date)), parse_day_hours(hours))
    [word, ..] if is_row(word) => fail Rejection.usage
    else => fail Rejection.not_a_row
  }
}

fn is_command(word: Str) -> Bool {
  word is "BEGIN" | "PERIOD" | "OPERATION" | "DISPUTES" | "SLIP" | "REVIEW" | "OWED" | "CALENDAR"
    | "SETTINGS" | "RATE" | "SETTLE" | "CORRECT" | "RESIZE" | "FORGIVE" | "DEDUCT" | "CLOSE"
}

fn is_row(word: Str) -> Bool { word is "WORKER" | "BUNDLE" | "TICKET" | "ATTEND" | "AMEND" }

fn parse_name(word: Str) -> Name { Name.of(word) else fail Rejection.bad_name }

fn parse_key(bundle: Str, operation: Str) -> TallyKey {
  (parse_name(bundle), parse_name(operation))
}

fn parse_date(word: Str) -> time.Date {
  date = time.Date.read(word) else fail Rejection.bad_date
  if date.year is not 2000..=2199 { fail Rejection.bad_date }
  date
}

fn parse_rate(word: Str) -> Rate {
  Rate.of(parse_money<FineMoney>(word, :bad_rate)) else fail Rejection.bad_rate
}

fn parse_write_off(word: Str) -> WriteOff {
  WriteOff.of(parse_money<Money>(word, :bad_amount)) else fail Rejection.bad_amount
}

fn parse_price(word: Str) -> Price {
  Price.of(parse_money<Money>(word, :bad_amount)) else fail Rejection.bad_amount
}

// `read` alone allows signs, exponents and extra zeros. It would take 1e2 for 100, and 1.000 for 1
// where a thousand may be meant.
fn parse_money<D: Decimal>(word: Str, otherwise: Rejection) -> D {
  if not word.bytes.all(c => c is '0'..='9' | '.') { fail otherwise }
  if word.cut('.').1 is some(places) and places.size > D.places { fail otherwise }
  D.read(word) else fail otherwise
}

fn parse_pieces(word: Str) -> Pieces {
  Pieces.of(parse_number(word, :bad_pieces)) else fail Rejection.bad_pieces
}

fn parse_period(word: Str) -> Period {
  Period.of(parse_number(word, :bad_period)) else fail Rejection.bad_period
}

fn parse_version(word: Str) -> Int { parse_number(word, :bad_version) }

fn parse_calendar(start: Str, weeks: Str) -> Calendar {
  Calendar {
    start: parse_date(start),
    weeks: Weeks.of(parse_number(weeks, :bad_weeks)) else fail Rejection.bad_weeks,
  }
}

fn parse_settings(minimum: Str, overtime_after: Str, premium: Str) -> Settings {
  amount = parse_money<Money>(minimum, :bad_minimum)
  Settings {
    minimum: HourlyPay.of(amount) else fail Rejection.bad_minimum,
    overtime_after: parse_hours(overtime_after),
    premium: Percent.of(parse_number(premium, :bad_premium)) else fail Rejection.bad_premium,
  }
}

fn parse_decision(kind: decisions.Kind, words: [Str]) -> Decision {
  [bundle, operation, version, _, ..] = words else fail Rejection.usage
  Decision {
    kind,
    key: parse_key(bundle, operation),
    version: parse_version(version),
    awards: parse_awards(words[3..]),
  }
}

fn parse_awards(words: [Str]) -> List<Award> {
  var awards = List<Award>()
  for word in words {
    [ticket, count] = word.split('=').list()[..] else fail Rejection.bad_award
    pieces = PieceCount.of(parse_number(count, :bad_award)) else fail Rejection.bad_award
    if awards.any(award => award.ticket == ticket) { fail Rejection.bad_award }
    awards.push(Award { ticket: parse_name(ticket), pieces })
  }

  awards
}

// The colon is required, so that "8" can't be meant as hours and read as minutes.
fn parse_hours(word: Str) -> WeekMinutes {
  [hours_part, minutes_part] = word.split(':').list()[..] else fail Rejection.bad_hours
  hours = parse_number(hours_part, :bad_hours)
  minutes = parse_number(minutes_part, :bad_hours)
  if hours_part.size > 3 or minutes_part.size != 2 or minutes >= 60 { fail Rejection.bad_hours }
  WeekMinutes.of(hours * 60 + minutes) else fail Rejection.bad_hours
}

fn parse_day_hours(word: Str) -> DayMinutes {
  DayMinutes.of(parse_hours(word)) else fail Rejection.bad_hours
}

fn parse_number(word: Str, otherwise: Rejection) -> Int {
  word.parse_digits(10) else fail otherwise
}
