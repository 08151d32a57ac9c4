// Parses a line into a request. README.md lists the commands.
import time
import ./rejection { Rejection }
import ./staff { Role }
import ./values { FineMoney, Name, Pieces, Rate }

const earliest_year = 2000

pub type Request = begin | command(Command)

pub type Command = | set_rate(style: Name, operation: Name, from: time.Date, rate: Rate)

// What can come after BEGIN.
pub type LoadLine = row(Row) | commit | rollback

// A malformed row is kept, so that it's reported along with the others that are refused.
pub type Row =
  | worker(name: Name)
  | bundle(name: Name, style: Name, size: Pieces)
  | malformed(Rejection)

// Parses a connection's first line.
pub fn parse_login(line: [u8]) -> (Role, Text) {
  text = line.utf8() else fail Rejection.sign_in
  ["LOGIN", role, token] = text.words().list()[..] else fail Rejection.sign_in
  (Role.from_name(role) else fail Rejection.sign_in, copy token)
}

pub fn parse(line: [u8]) -> Request {
  text = line.utf8() else fail Rejection.unknown
  match text.words().list()[..] {
    ["BEGIN"] => :begin
    ["RATE", style, operation, from, rate] => :command(
      :set_rate(parse_name(style), parse_name(operation), parse_date(from), parse_rate(rate))
    )
    [word, ..] if is_command(word) => fail Rejection.usage
    [word, ..] if is_row(word) or word is "COMMIT" | "ROLLBACK" => fail Rejection.no_load
    else => fail Rejection.unknown
  }
}

pub fn parse_in_load(line: [u8]) -> LoadLine {
  text = line.utf8() else return :row(:malformed(:not_a_row))
  words = text.words().list()
  match words[..] {
    ["COMMIT"] => :commit
    ["ROLLBACK"] => :rollback
    else => :row(parse_row(words) catch reason { Row.malformed(reason) })
  }
}

fn parse_row(words: [Str]) -> Row {
  match words {
    ["WORKER", name] => :worker(parse_name(name))
    ["BUNDLE", name, style, size] =>
      :bundle(parse_name(name), parse_name(style), parse_pieces(size))
    [word, ..] if is_row(word) => fail Rejection.usage
    else => fail Rejection.not_a_row
  }
}

fn is_command(word: Str) -> Bool { word is "BEGIN" | "RATE" }

fn is_row(word: Str) -> Bool { word is "WORKER" | "BUNDLE" }

fn parse_name(word: Str) -> Name { Name.of(word) else fail Rejection.bad_name }

fn parse_date(word: Str) -> time.Date {
  date = time.Date.read(word) else fail Rejection.bad_date
  if date.year < earliest_year { fail Rejection.bad_date }
  date
}

fn parse_rate(word: Str) -> Rate {
  rate = FineMoney.read(word) else fail Rejection.bad_rate
  Rate.of(rate) else fail Rejection.bad_rate
}

fn parse_pieces(word: Str) -> Pieces {
  pieces = word.parse_digits(10) else fail Rejection.bad_pieces
  Pieces.of(pieces) else fail Rejection.bad_pieces
}
