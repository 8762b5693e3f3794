// Finds the journal and the holding that a KBART row stands for.
import json
import time { Date }
import ./catalog { Catalog, JournalId }
import ./catalog_file { HoldingEntry }
import ./holding { Holding }
import ./issues { Details, Issue }
import ./kbart_file { BadRow, Row }
import ./names { Issn }
import ./period { Period }
import ./span { Span }

pub fn find_journal(row: Row, known: Catalog) -> JournalId fails BadRow {
  claim if succeeds {
    every id: JournalId { could_mean(row, known, id) == (id == result) }
  }

  if row.identifiers.is_empty() { return find_by_title(row.title, known) }

  owners = row.identifiers.filter_map(cell => known.journal_with(try Issn.read(cell)))
  owner = owners.first() else fail BadRow {
    reason: "no journal lists the ISSN {row.identifiers.map(cell => json.quote(cell)).join(" or ")}",
  }

  if owners.any(other => other != owner) {
    fail BadRow { reason: "print_identifier and online_identifier are ISSNs of different journals" }
  }

  owner
}

pub spec fn could_mean(row: Row, known: Catalog, id: JournalId) -> Bool {
  if row.identifiers.is_empty() { return known.journals_named(row.title).has(id) }
  any cell in row.identifiers {
    Issn.read(cell) is some(issn) and known.journal_with(issn) == id
  }
}

fn find_by_title(title: Str, known: Catalog) -> JournalId fails BadRow {
  if title.is_empty() { fail BadRow { reason: "the row has no identifier or title" } }
  match known.journals_named(title) {
    [] => fail BadRow { reason: "no journal has the title {json.quote(title)}" }
    [only] => only
    else => fail BadRow {
      reason: "several journals have the title {json.quote(title)}, so the row needs an ISSN",
    }
  }
}

pub fn read_holding(row: Row, run: [Issue]) -> Holding fails BadRow {
  claim if succeeds { result.url == as_entry(row, run).url }
  claim if succeeds {
    every issue: Issue {
      every day: Date {
        result.serves(issue, day) == as_entry(row, run).grants(run, issue, day)
      }
    }
  }

  Holding {
    range: read_range(unpadded(row.first, run), last_end(row.last, run), run),
    embargo: row.embargo,
    url: row.url,
  }
}

fn read_range(from: Details, to: Details, run: [Issue]) -> Span fails BadRow {
  span.between(from, to, run) catch e {
    culprit = match e {
      :bad_from(_) => "the first volume or issue"
      :bad_to(_) => "the last volume or issue"
      :backward => "the range"
    }

    fail BadRow { reason: "{culprit} {e.reason()}" }
  }
}

// What a librarian would write in the catalog for this row. The name plays no part in `grants`.
pub spec fn as_entry(row: Row, run: [Issue]) -> HoldingEntry {
  HoldingEntry {
    journal: "its journal",
    from: unpadded(row.first, run),
    to: last_end(row.last, run),
    embargo: row.embargo,
    url: row.url,
  }
}

// Vendors pad a year to January 1, and cover issues that the catalog doesn't list.
fn unpadded(end: Details, run: [Issue]) -> Details {
  // An end only loses its volume and issue if its date is clear of the whole run.
  claim (result.volume == end.volume and result.issue == end.issue)
    or (result == Details { date: end.date }
      and end.date is some(written)
      and every issue in run { not written.overlaps(issue.date) })

  date = end.date else return end
  if end.volume is none and end.issue is none { return end }

  widened = Details { ..end, date: whole_years(date) }
  if run.any(issue => widened.could_mean(issue)) { return widened }
  if is_outside(date, run) { Details { date } } else { widened }
}

fn whole_years(date: Period) -> Period {
  claim every day: Date {
    result.has(day) == (date.first.year <= day.year <= date.last.year)
  }

  Period {
    first: Date { year: date.first.year, month: 1, day: 1 },
    last: Date { year: date.last.year, month: 12, day: 31 },
  }
}

fn is_outside(date: Period, run: [Issue]) -> Bool {
  run.all(issue => date.last < issue.date.first) or run.all(issue => issue.date.last < date.first)
}

// Vendors also pad the last issue's date to its first day, which as an end would leave it out. An
// issue's whole cover means no other issue, since a journal has no dead end.
fn last_end(end: Details, run: [Issue]) -> Details {
  if end is Details { date: some(date), volume: none, issue: none }
      and date.first == date.last
      and run.filter(issue => issue.date.first == date.first) is [only] {
    return Details { date: only.date, volume: only.volume, issue: only.issue }
  }

  unpadded(end, run)
}
