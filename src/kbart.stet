// Loads a catalog together with its sources' KBART files. A bad row is skipped and reported, where
// the same mistake in the catalog would refuse it, since nobody at the library wrote the row.
import ./catalog { Catalog, FileName, JournalId, Source }
import ./catalog_file { Mistake }
import ./holding { Holding }
import ./kbart_file { BadRow, Header, Line, Sheet }
import ./kbart_row

pub data Loaded { known: Catalog, reports: List<Report> }

pub data Report { file: FileName, used: Int = 0, skipped: List<Skipped> = [] }
pub data Skipped { line: Int, reason: Text }

pub fn Report.counts(self) -> LogLine { "{@used} used, {@skipped.size} skipped" }

// `files` has each file that the catalog names, or is empty if there's no folder to read them from.
pub fn load(contents: [u8], files: Map<Text, List<u8>>) -> Loaded fails Mistake {
  var known = catalog_file.parse(contents), reports = List<Report>()
  for id in 0..known.sources.size {
    file = known.sources[id].kbart else continue
    place = "sources[{id}].kbart"
    bytes = files.get(file) else fail Mistake { place, reason: "needs the option --kbart" }
    sheet = kbart_file.split(bytes) catch e {
      fail Mistake { place, reason: "the file {file} {e.reason}" }
    }

    (source, report) = with_rows(known, known.sources[id], file, sheet)
    known.sources[id] = source
    reports.push(report)
  }

  Loaded { known, reports }
}

// `own` has just the holdings that the catalog gives it.
fn with_rows(known: Catalog, own: Source, file: FileName, sheet: Sheet) -> (Source, Report) {
  var source = copy own, report = Report { file }
  for line in sheet.rows {
    (journal, held) = read_line(known, own, sheet.header, line) catch e {
      report.skipped.push(Skipped { line: line.number, reason: e.reason })
      continue
    }

    source.holdings.get_or_insert(journal, []).push(held)
    report.used += 1
  }

  (source, report)
}

fn read_line(known: Catalog, own: Source, header: Header, line: Line) -> (JournalId, Holding)
    fails BadRow {
  row = header.read_row(line.bytes)
  journal = kbart_row.find_journal(row, known)
  if own.holdings.has(journal) {
    fail BadRow { reason: "the source's own holdings name this journal, and are used instead" }
  }

  (journal, kbart_row.read_holding(row, known.journals[journal].issues))
}
