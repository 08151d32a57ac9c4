// A period's payroll at a glance, with a line for each slip. Its snapshot is a hash of every line
// of every slip, so two registers have the same one only if they pay the same people for the same
// work.
import codec
import sha256 { Sha256 }
import ./calendar { Calendar, Period }
import ./slip { Slip }
import ./values { Money, Name }

pub data Entry { worker: Name, minutes: Size, total: Money }

pub type Register { pub readonly entries: List<Entry> = [], hash: Sha256 }

pub fn Register.new(dates: Calendar, period: Period) -> Register {
  var hash = Sha256.new()
  hash.add("{dates.first_day(period)} {dates.last_day(period)}\n")
  Register { hash }
}

pub fn Register.add(edit self, worker: Name, slip: Slip) {
  minutes = slip.lines.sum(line => line.minutes_attended())
  @entries.push(Entry { worker, minutes, total: slip.total })
  @hash.add("{worker} {slip.settings.text()}\n")
  @hash.add(slip.text())
}

pub fn Register.total(self) -> Money { @entries.sum(entry => entry.total) }

pub fn Register.snapshot(self) -> Text { codec.hex(@hash.digest()[..16]) }
