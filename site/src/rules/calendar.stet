// The game's clock. A season runs from the first of May to the first day of fall.

// The rules advance in ticks, and this many make a second.
pub const second = 30
pub const day = 50
pub const season = 144 * day

// After fall, the ants have at most this long to bring in the drops that they have.
pub const last_call = 6 * second

pub table Month | title: Str  | first_day: Int {
  may           | "May"       | 0
  june          | "June"      | 31
  july          | "July"      | 61
  august        | "August"    | 92
  september     | "September" | 123
}

pub fn month(tick: Int) -> Month {
  Month.all.last_where(it => it.first_day <= tick / day) else Month.may
}

pub fn date(tick: Int) -> Text {
  "{month(tick).title} {tick / day - month(tick).first_day + 1}"
}

expect date(0) == "May 1" and date(31 * day - 1) == "May 31" and date(31 * day) == "June 1"
expect date(60 * day) == "June 30" and date(91 * day) == "July 31"
expect date(122 * day) == "August 31" and date(season) == "September 22"
