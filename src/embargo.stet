// Moving embargoes, in the notation of libraries' KBART lists. A wall's unit also says how often it
// moves: 1Y spans the current calendar year, 12M this month and the 11 before it, and 365D today
// and the 364 days before it. A P wall withholds what it spans, and an R wall all that's older.
import time { Date }
import ./period { Period }

const first_day: Date = Date { year: 0, month: 1, day: 1 }

pub table Unit | letter: Str {
  days         | "D"
  months       | "M"
  years        | "Y"
}

pub data Wall { length: u32, unit: Unit }

const no_wall: Wall = Wall { length: 0, unit: :days }

// An issue opens when the P wall passes it, and closes when the R wall does.
pub data Embargo { closing: Wall?, opening: Wall }
  where not (closing is some(wall) and wall.length == 0)

pub spec fn Embargo.withholds(self, date: Period, today: Date) -> Bool {
  @opening.spans(date.last, today) or (@closing is some(wall) and not wall.spans(date.first, today))
}

pub spec fn Wall.spans(self, published: Date, today: Date) -> Bool {
  age = match @unit {
    :days => today.day_number() - published.day_number()
    :months => (today.year - published.year) * 12 + today.month - published.month
    :years => today.year - published.year
  }

  @length > 0 and age < @length
}

// Returns the first day on which it doesn't span what was published, or none if that's after 9999.
pub fn Wall.passes_on(self, published: Date) -> Date? {
  claim every today: Date {
    (result is some(passed) and passed <= today) == not @spans(published, today)
  }

  if @length == 0 { return first_day }
  match @unit {
    :days => published.plus_days(@length)
    :months => published.with_day(1).plus_months(@length)
    :years => Date.of(published.year + @length, 1, 1)
  }
}

fn Wall.written(self, kind: Str) -> Text { "{kind}{@length}{@unit.letter}" }

fn read_wall(text: Str, kind: Str) -> Wall? {
  unit = try Unit.all.first_where(unit => text.ends_with(unit.letter))
  digits = try text.trim_suffix(unit.letter).strip_prefix(kind)
  Wall { length: try u32.of(try digits.parse_digits(10)), unit }
}

pub Embargo is Shown {
  fn text(self) -> Text {
    closing = @closing else return @opening.written("P")
    "{closing.written("R")};{@opening.written("P")}"
  }
}

pub Embargo is FromText {
  misfit = "must be an embargo such as P30D, P6M, R2Y or R10Y;P1Y, with no R of length zero"

  fn read(text: Str) -> Embargo? {
    if read_wall(text, "P") is some(opening) { return Embargo { closing: none, opening } }

    (first, rest) = text.cut(';')
    closing = try read_wall(first, "R")
    opening = if rest is some(second) { try read_wall(second, "P") } else { no_wall }
    if closing.length == 0 { none } else { Embargo { closing, opening } }
  }
}
