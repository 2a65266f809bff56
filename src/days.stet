// Dates are kept as day numbers, and only become years, months and days as they're read or shown.
import time

pub type Day = time.DayNumber
pub type DayCount = Int where it >= 0

pub const last_day: Day = 2_932_896  // 9999-12-31

// Reads a date that's written as 2027-01-06.
pub fn parse(text: Str) -> Day? { (try time.Date.parse(text)).day_number() }

// Whether such a date is anywhere in the text, even with other digits next to it.
pub fn has_date(text: Str) -> Bool {
  size = "YYYY-MM-DD".size
  for end in size..=text.size {
    if time.Date.parse(text.bytes[end - size..end]) is not none { return true }
  }

  false
}

pub fn format(day: Day) -> Text { time.Date.from_day_number(day).text() }

expect parse("9999-12-31") == last_day
expect parse("2027-02-29") is none
expect format(try parse("2028-02-29")) == "2028-02-29"
