// Loads a catalog together with its sources' KBART files. A bad row is skipped and reported, where
// the same mistake in the catalog would refuse it, since nobody at the library wrote the row.
import time { Date }
import ./catalog { Catalog, FileName, JournalId, Source }
import ./catalog_file { Mistake }
import ./holding { Holding }
import ./issues { Issue }
import ./kbart_file { BadRow, Header, Line, Sheet }
import ./kbart_row

// The two are frozen apart, so that the server can keep the catalog without the skipped rows.
pub data Loaded { known: Frozen<Catalog>, reports: Frozen<List<Report>> }

// This frees the reports, which may list a million rows.
pub fn Loaded.into_catalog(take self) -> Frozen<Catalog> { @known }

pub data Report { file: FileName, used: Int = 0, skipped: List<Skipped> = [] }
pub data Skipped { line: Int, reason: Text }

pub fn Report.counts(self) -> LogLine { "{@used} used, {@skipped.size} skipped" }

// `files` has each file that the catalog names, or is empty if there's no folder to read them from.
pub fn load(contents: [u8], files: Map<Text, List<u8>>) -> Loaded fails Mistake {
  // The files change nothing but their own sources' holdings.
  claim if succeeds {
    catalog_file.parse(contents) returns parsed
      and identical(result.known.value, Catalog { ..parsed, sources: result.known.sources })
      and are_complete(result.known.sources, parsed.sources, parsed, files)
  }

  var known = catalog_file.parse(contents)
  (sources, reports) = complete_sources(known, files)
  known.sources = sources
  Loaded { known: Frozen.of(known), reports: Frozen.of(reports) }
}

fn complete_sources(known: Catalog, files: Map<Text, List<u8>>) -> (List<Source>, List<Report>)
    fails Mistake {
  claim if succeeds { are_complete(result.0, known.sources, known, files) }

  var sources = List<Source>(), reports = List<Report>()
  for id, own in known.sources {
    invariant are_complete(sources, known.sources[..id], known, files)

    file = own.kbart else {
      sources.push(own)
      continue
    }

    place = "sources[{id}].kbart"
    bytes = files.get(file) else fail Mistake { place, reason: "needs the option --kbart" }
    sheet = kbart_file.split(bytes) catch e {
      fail Mistake { place, reason: "the file {file} {e.reason}" }
    }

    (source, report) = with_rows(known, own, file, sheet)
    sources.push(source)
    reports.push(report)
  }

  (sources, reports)
}

spec fn are_complete(
  sources: [Source],
  parsed: [Source],
  known: Catalog,
  files: Map<Text, List<u8>>,
) -> Bool {
  sources.size == parsed.size and every id, own in parsed {
    if own.kbart is some(file) {
      files.get(file) is some(bytes)
        and kbart_file.split(bytes) returns sheet
        and has_rows(sources[id], known, own, sheet.header, sheet.rows)
        and has_in_order(sources[id], known, own, sheet.header, sheet.rows)
    } else {
      identical(sources[id], own)
    }
  }
}

// The source serves just what its own holdings do, and those of the rows that aren't skipped.
spec fn has_rows(
  source: Source,
  known: Catalog,
  own: Source,
  header: Header,
  rows: [Line],
) -> Bool {
  source.name == own.name and every id: JournalId {
    every issue: Issue {
      every day: Date {
        source.serves(id, issue, day)
          == (own.serves(id, issue, day) or any line in rows {
            read_line(known, own, header, line) returns (journal, held)
              and journal == id
              and held.serves(issue, day)
          })
      }
    }
  }
}

// Each used row stays one holding, and a journal's keep the file's order, which links go by.
spec fn has_in_order(
  source: Source,
  known: Catalog,
  own: Source,
  header: Header,
  rows: [Line],
) -> Bool {
  every id: JournalId {
    source.holdings_of(id)
      == own.holdings_of(id) + rows.filter_map(line => {
        if read_line(known, own, header, line) returns (journal, held) and journal == id {
          held
        } else {
          none
        }
      })
  }
}

// Each row is counted once, and those that are reported are just those that are skipped.
spec fn Report.accounts_for(
  self,
  known: Catalog,
  own: Source,
  header: Header,
  rows: [Line],
) -> Bool {
  @used + @skipped.size == rows.size
    and every line in rows {
      read_line(known, own, header, line) returns _
        or any row in @skipped { row.line == line.number }
    }
    and every row in @skipped {
      any line in rows {
        row.line == line.number and read_line(known, own, header, line) fails _
      }
    }
}

// `own` has just the holdings that the catalog gives it.
fn with_rows(known: Catalog, own: Source, file: FileName, sheet: Sheet) -> (Source, Report) {
  claim has_rows(result.0, known, own, sheet.header, sheet.rows)
  claim has_in_order(result.0, known, own, sheet.header, sheet.rows)
  claim result.1.accounts_for(known, own, sheet.header, sheet.rows)

  var source = copy own, report = Report { file }
  for at, line in sheet.rows {
    invariant has_rows(source, known, own, sheet.header, sheet.rows[..at])
    invariant has_in_order(source, known, own, sheet.header, sheet.rows[..at])
    invariant report.accounts_for(known, own, sheet.header, sheet.rows[..at])

    (journal, held) = read_line(known, own, sheet.header, line) catch e {
      report.skipped.push(Skipped { line: line.number, reason: e.reason })
      continue
    }

    source.holdings.get_or_insert(journal, []).push(held)
    report.used += 1
  }

  (source, report)
}

fn read_line(known: Catalog, own: Source, header: Header, line: Line) -> (JournalId, Holding)
    fails BadRow {
  // A vendor never adds to what a librarian has corrected.
  claim if succeeds { not own.holdings.has(result.0) }

  claim if succeeds {
    header.read_row(line.bytes) returns row
      and kbart_row.find_journal(row, known) == result.0
      and kbart_row.read_holding(row, known.journals[result.0].issues) == result.1
  }

  row = header.read_row(line.bytes)
  journal = kbart_row.find_journal(row, known)
  if own.holdings.has(journal) {
    fail BadRow { reason: "the source's own holdings name this journal, and are used instead" }
  }

  (journal, kbart_row.read_holding(row, known.journals[journal].issues))
}
