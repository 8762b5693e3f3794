// Draws the model's values. They come from a few years and numbers, so that they often collide.
import random { Rng }
import time { Date }
import ./model { Cover, Stamp, Tag }

fn one_of<T: Copy>(edit rng: Rng, items: [T]) -> T { items[rng.below(items.size)] }

// Months are counted from January 2020.
fn first_day(month: Int) -> Date {
  Date.of(2020 + month / 12, 1 + month % 12, 1) else panic("every month has a first day")
}

fn shifted(day: Date, days: Int) -> Date {
  day.plus_days(days) else panic("that's far from the calendar's ends")
}

fn months(take text: Text, first: Int, count: Int) -> Stamp {
  Stamp { text, first: first_day(first), last: shifted(first_day(first + count), -1) }
}

// Returns a day, a month, a season, a year or a pair of years that touches this month.
fn stamp(edit rng: Rng, month: Int) -> Stamp {
  start = first_day(month)
  match rng.below(9) {
    0 | 1 => {
      day = one_of(edit rng, [start, shifted(start, 14), shifted(first_day(month + 1), -1)])
      Stamp { text: "{day}", first: day, last: day }
    }
    2..=4 => months("{start.year_month()}", month, 1)
    5 => months("{start.year_month()}/{first_day(month + 2).year_month()}", month, 3)
    6 | 7 => months("{start.year}", month - month % 12, 12)
    else => months("{start.year}/{start.year + 1}", month - month % 12, 24)
  }
}

// Usually returns this number, but may double it, or return a name or nothing.
fn tag(edit rng: Rng, number: Int) -> Tag? {
  match rng.below(10) {
    0 => none
    1 | 2 => Tag {
      text: "{number}{one_of(edit rng, ["-", "/"])}{number + 1}",
      parts: ["{number}", "{number + 1}"],
    }
    3 => Tag { text: one_of(edit rng, ["Suppl", "SUPPL"]), parts: ["suppl"] }
    4 => Tag { text: "Index {number}", parts: ["index {number}"] }
    else => Tag { text: "{number}", parts: ["{number}"] }
  }
}

// Returns a run that may be unsound. Its volumes sometimes start again at 1.
pub fn any_run(edit rng: Rng, size: Size) -> List<Cover> {
  var run = List<Cover>(), month = 3, volume = 1, number = 1
  for _ in 0..size {
    run.push(Cover {
      date: stamp(edit rng, month),
      volume: tag(edit rng, volume),
      issue: tag(edit rng, number),
    })

    month = max(0, month + one_of(edit rng, [-3, 0, 1, 3, 6, 8, 12]))
    (volume, number) = match rng.below(6) {
      0 => (1, 1)
      1 | 2 => (volume + 1, 1)
      else => (volume, number + 1)
    }
  }

  run
}
