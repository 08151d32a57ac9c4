// Parses a line into a request. README.md lists the commands.
import time
import ./rejection { Rejection }
import ./staff { Role }
import ./values { FineMoney, Name, Rate }

const earliest_year = 2000

pub type Command = | set_rate(style: Name, operation: Name, from: time.Date, rate: Rate)

// Parses a connection's first line.
pub fn parse_login(line: [u8]) -> (Role, Text) {
  text = line.utf8() else fail Rejection.sign_in
  ["LOGIN", role, token] = text.words().list()[..] else fail Rejection.sign_in
  (Role.from_name(role) else fail Rejection.sign_in, copy token)
}

pub fn parse(line: [u8]) -> Command {
  text = line.utf8() else fail Rejection.unknown
  match text.words().list()[..] {
    ["RATE", style, operation, from, rate] =>
      :set_rate(parse_name(style), parse_name(operation), parse_date(from), parse_rate(rate))
    [word, ..] if is_command(word) => fail Rejection.usage
    else => fail Rejection.unknown
  }
}

fn is_command(word: Str) -> Bool { word is "RATE" }

fn parse_name(word: Str) -> Name { Name.of(word) else fail Rejection.bad_name }

fn parse_date(word: Str) -> time.Date {
  date = time.Date.read(word) else fail Rejection.bad_date
  if date.year < earliest_year { fail Rejection.bad_date }
  date
}

fn parse_rate(word: Str) -> Rate {
  rate = FineMoney.read(word) else fail Rejection.bad_rate
  Rate.of(rate) else fail Rejection.bad_rate
}
