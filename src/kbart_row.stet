// Finds the journal and the holding that a KBART row stands for.
import json
import time { Date }
import ./catalog { Catalog, JournalId }
import ./catalog_file { HoldingEntry }
import ./holding { Holding }
import ./issues { Details, Issue }
import ./kbart_ends { first_end, last_end }
import ./kbart_file { BadRow, Row }
import ./names { Issn }
import ./span { Span }

pub fn find_journal(row: Row, known: Catalog) -> JournalId fails BadRow {
  claim if succeeds {
    every id: JournalId { could_mean(row, known, id) == (id == result) }
  }

  if row.identifiers.is_empty() { return find_by_title(row.title, known) }

  owners = row.identifiers.filter_map(cell => known.journal_with(try Issn.read(cell)))
  owner = owners.first() else fail BadRow {
    reason: "no journal lists the ISSN {row.identifiers.map(cell => json.quote(cell)).join(" or ")}",
  }

  if owners.any(other => other != owner) {
    fail BadRow { reason: "print_identifier and online_identifier are ISSNs of different journals" }
  }

  owner
}

pub spec fn could_mean(row: Row, known: Catalog, id: JournalId) -> Bool {
  if row.identifiers.is_empty() { return known.journals_named(row.title).has(id) }
  any cell in row.identifiers {
    Issn.read(cell) is some(issn) and known.journal_with(issn) == id
  }
}

fn find_by_title(title: Str, known: Catalog) -> JournalId fails BadRow {
  if title.is_empty() { fail BadRow { reason: "the row has no identifier or title" } }
  match known.journals_named(title) {
    [] => fail BadRow { reason: "no journal has the title {json.quote(title)}" }
    [only] => only
    else => fail BadRow {
      reason: "several journals have the title {json.quote(title)}, so the row needs an ISSN",
    }
  }
}

pub fn read_holding(row: Row, run: [Issue]) -> Holding fails BadRow {
  claim if succeeds { result.url == as_entry(row, run).url }
  claim if succeeds {
    every issue: Issue {
      every day: Date {
        result.serves(issue, day) == as_entry(row, run).grants(run, issue, day)
      }
    }
  }

  Holding {
    range: read_range(first_end(row.first, run), last_end(row.last, run), run),
    embargo: row.embargo,
    url: row.url,
  }
}

fn read_range(from: Details, to: Details, run: [Issue]) -> Span fails BadRow {
  span.between(from, to, run) catch e {
    culprit = match e {
      :bad_from(_) => "the first volume or issue"
      :bad_to(_) => "the last volume or issue"
      :backward => "the range"
    }

    fail BadRow { reason: "{culprit} {e.reason()}" }
  }
}

// What a librarian would write in the catalog for this row. The name plays no part in `grants`.
pub spec fn as_entry(row: Row, run: [Issue]) -> HoldingEntry {
  HoldingEntry {
    journal: "its journal",
    from: first_end(row.first, run),
    to: last_end(row.last, run),
    embargo: row.embargo,
    url: row.url,
  }
}
