// The values that requests carry. Each range is part of its type, so it's checked once, where the
// value is read from a request or from the disk. The upper limits are far beyond any factory's
// needs, and are there so that a period's totals fit in an integer.

// The name of a worker, a style, an operation, a bundle or a ticket.
pub type Name = Text where is_name(it)

const max_pieces = 10_000

pub type Pieces = Int where 1 <= it <= max_pieces
pub type PieceCount = Int where 0 <= it <= max_pieces

pub type DayMinutes = Int where 0 <= it <= 24 * 60
pub type WeekMinutes = Int where 0 <= it <= 7 * 24 * 60

pub type Money = Decimal(2)

// Money that's deducted, kept back, returned, recovered or forgiven.
pub type Amount = Money where it >= 0

// What a worker owes at one moment.
pub type Balance = Money where it >= 0

// What a purchase from the factory's shop costs.
pub type Price = Money where 0 <= it <= 1_000_000

// What one piece earns. It has four places, since a short seam can be worth less than a cent.
pub type FineMoney = Decimal(4)
pub type Rate = FineMoney where 0 <= it <= 100_000

fn is_name(text: Str) -> Bool {
  1 <= text.size <= 32
    and text.bytes.all(c => c is 'a'..='z' | 'A'..='Z' | '0'..='9' | '-' | '_' | '.' | '/')
}

// Writes a time as hours and minutes, such as 7:05.
pub fn hours_text(minutes: Size) -> Text { "{minutes / 60}:{(minutes % 60).zero_pad(2)}" }
