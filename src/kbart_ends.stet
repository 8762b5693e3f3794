// Turns a KBART row's ends, as vendors write them, into a holding's `from` and `to`.
import time { Date }
import ./issues { Details, Issue }
import ./period { Period }

pub fn first_end(written: Details, run: [Issue]) -> Details {
  by_year_or_date_alone(without_placeholder(written, year: 1), run)
}

pub fn last_end(written: Details, run: [Issue]) -> Details {
  end = without_placeholder(written, year: 9999)
  issue_beginning_on(end, run) else by_year_or_date_alone(end, run)
}

// A date that's wholly in this year is a vendor's way to leave it blank.
fn without_placeholder(end: Details, year: Int) -> Details {
  is_placeholder = end.date is some(date) and date.first.year == year and date.last.year == year
  if is_placeholder { Details { ..end, date: none } } else { end }
}

// Vendors pad the last issue's date to its first day, which as an end would leave it out. So if an
// end is just a day, this returns the cover of the one issue that begins then. A whole cover means
// no other issue, since a journal has no dead end.
fn issue_beginning_on(end: Details, run: [Issue]) -> Details? {
  if end is Details { date: some(date), volume: none, issue: none }
      and date.first == date.last
      and run.filter(issue => issue.date.first == date.first) is [only] {
    return Details { date: only.date, volume: only.volume, issue: only.issue }
  }

  none
}

// Settles an end that has a date beside a volume or issue, and returns any other as it is.
fn by_year_or_date_alone(end: Details, run: [Issue]) -> Details {
  // An end only loses its volume and issue if its date is clear of the whole run.
  claim (result.volume == end.volume and result.issue == end.issue)
    or (result == Details { date: end.date }
      and end.date is some(written)
      and every issue in run { not written.overlaps(issue.date) })

  date = end.date else return end
  if end.volume is none and end.issue is none { return end }

  // Vendors pad a year to January 1, so only the year can be trusted.
  by_year = Details { ..end, date: whole_years(date) }

  // They also cover issues from before or after those that the catalog lists.
  is_listed = run.any(issue => by_year.could_mean(issue))
  if not is_listed and is_outside(date, run) { Details { date } } else { by_year }
}

fn whole_years(date: Period) -> Period {
  claim every day: Date {
    result.has(day) == (date.first.year <= day.year <= date.last.year)
  }

  Period {
    first: Date { year: date.first.year, month: 1, day: 1 },
    last: Date { year: date.last.year, month: 12, day: 31 },
  }
}

fn is_outside(date: Period, run: [Issue]) -> Bool {
  run.all(issue => date.last < issue.date.first) or run.all(issue => issue.date.last < date.first)
}
