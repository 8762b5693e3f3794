// Dates as covers and citations give them, which is seldom to the day.
import time { Date, YearMonth }
import ./numeral

// The days from `first` to `last`, including both.
pub data Period { first: Date, last: Date } where first <= last

pub spec fn Period.has(self, day: Date) -> Bool { @first <= day <= @last }

pub fn Period.overlaps(self, other: Period) -> Bool {
  claim result == any day: Date { @has(day) and other.has(day) }

  @first <= other.last and other.first <= @last
}

pub Period is Shown {
  fn text(self) -> Text { "{@first}/{@last}" }
}

pub Period is FromText {
  is_number = true  // for a year
  misfit = "must be a date such as 2026, 2026-03, 2026-03-15 or 2025-12/2026-02"

  fn read(text: Str) -> Period? {
    (start, end) = text.cut('/')
    first = (try read_single(start)).first
    last = (try read_single(end else start)).last
    if first <= last { Period { first, last } } else { none }
  }
}

// Reads one year, month or day.
fn read_single(text: Str) -> Period? {
  if Date.parse(text) is some(day) { return Period { first: day, last: day } }
  if YearMonth.parse(text) is some(month) {
    return Period { first: month.first_day(), last: month.last_day() }
  }

  digits = numeral.without_zero_fraction(text)
  if digits.size != 4 { return none }
  year = try digits.parse_digits(10)
  Period { first: try Date.of(year, 1, 1), last: try Date.of(year, 12, 31) }
}
