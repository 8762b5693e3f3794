// Moving embargoes, in the notation of libraries' KBART lists. The unit also says how often the
// wall moves: P1Y withholds the current calendar year, P12M this month and the 11 before it, and
// P365D today and the 364 days before it.
import time { Date }

const first_day: Date = Date { year: 0, month: 1, day: 1 }

pub table Unit | letter: Str {
  days         | "D"
  months       | "M"
  years        | "Y"
}

pub data Embargo { length: u32, unit: Unit }

pub spec fn Embargo.withholds(self, published: Date, today: Date) -> Bool {
  age = match @unit {
    :days => today.day_number() - published.day_number()
    :months => (today.year - published.year) * 12 + today.month - published.month
    :years => today.year - published.year
  }

  @length > 0 and age < @length
}

// Returns the first day on which what was published isn't withheld, or none if that's after 9999.
pub fn Embargo.lifts_on(self, published: Date) -> Date? {
  claim every today: Date {
    (result is some(lifted) and lifted <= today) == not @withholds(published, today)
  }

  if @length == 0 { return first_day }
  match @unit {
    :days => published.plus_days(@length)
    :months => published.with_day(1).plus_months(@length)
    :years => Date.of(published.year + @length, 1, 1)
  }
}

pub Embargo is Shown {
  fn text(self) -> Text { "P{@length}{@unit.letter}" }
}

pub Embargo is FromText {
  misfit = "must be an embargo such as P30D, P6M or P1Y"

  fn read(text: Str) -> Embargo? {
    unit = try Unit.all.first_where(unit => text.ends_with(unit.letter))
    digits = try text.trim_suffix(unit.letter).strip_prefix("P")
    Embargo { length: try u32.of(try digits.parse_digits(10)), unit }
  }
}
