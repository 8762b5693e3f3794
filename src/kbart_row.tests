import ./sample_catalogs { demo }
import ./samples { awkward_run, kbart_of, kbart_line, run_of }

fn row_of(take cells: Text) -> Row {
  file = kbart_of([cells])
  sheet = kbart_file.split(file) catch _ { panic("it has every column") }
  sheet.header.read_row(sheet.rows[0].bytes)
}

// Returns the id of the demo's journal, or why there's none.
fn journal_of(cells: Str) -> Text {
  known = catalog_file.parse(demo)
  id = find_journal(row_of(kbart_line(cells)), known) catch e { return e.reason }
  "{id}"
}

test "either identifier finds the journal, whatever the title and the other one are" {
  expect journal_of(each("|1234-5679|", "||2434561x", "Survey Quarterly|1234-5679|2434-561X"))
    == "0"
  expect journal_of(each("|n/a|11111119", "|1111-1119|0000-0000")) == "1"
  expect journal_of("|1234-5679|1111-1119")
    == "print_identifier and online_identifier are ISSNs of different journals"
}

test "the title counts only if both identifiers are blank" {
  expect journal_of("survey quarterly||") == "2"
  expect journal_of("Pond Life|0000-0000|") == `no journal lists the ISSN "0000-0000"`
  expect journal_of("Pond Life|n/a|Pond Life") == `no journal lists the ISSN "n/a" or "Pond Life"`
  expect journal_of("Field Notes||")
    == `several journals have the title "Field Notes", so the row needs an ISSN`
  expect journal_of("Nowhere||") == `no journal has the title "Nowhere"`
}

// Returns the positions of the issues in a row's range, or why it's skipped.
fn inside(first: Str, last: Str, run: [Issue]) -> Text {
  held = read_holding(row_of(kbart_line(first: first, last: last)), run) catch e { return e.reason }
  "{run.filter(issue => held.range.contains(issue)).map(issue => issue.position)}"
}

test "beside a volume or issue, a date stands for its whole year" {
  expect inside("2020-01-01||2", "2021-01-01|2|1", awkward_run()) == "[1, 2]"
  expect inside(each("2022-12-31|1|1", "2021-12/2022-01|1|1"), "||", awkward_run()) == "[4]"
}

test "an end that fits no issue is its date as written, if that's outside the run" {
  first = each("1990|40|1", "2020-02-29|9|")
  expect inside(first, each("2030|50|", "2022-04-01||9"), awkward_run()) == "[0, 1, 2, 3, 4]"
  expect inside("2022-04-01|9|", "||", awkward_run()) == "[]"
  expect inside("||", first, awkward_run()) == "[]"
  expect inside(first, "2030|50|", []) == "[]"
}

test "a row is skipped if its range would be refused, and the end at fault is named" {
  unlisted = each("|9|", "2020-03-01|9|", "2020-06|9|", "2022|9|")
  expect inside(unlisted, "||", awkward_run())
    == "the first volume or issue names an issue that the journal doesn't list"
  expect inside("|2|", each("|1|1", "2020/2022|1|1"), awkward_run())
    .starts_with("the last volume or issue could mean several places")
  expect inside("2022||", "2020||", awkward_run()) == "the range ends before it begins"
}

test "a last day means the one issue that begins on it" {
  expect inside("||", "2020-12-01||", awkward_run()) == "[0, 1]"
  expect inside("||", each("2020-12||", "2020-12-02||"), awkward_run()) == "[0]"
  expect inside("||", "2020-01-01||", run_of([("2020", "", ""), ("2021", "", "")])) == "[0]"
}

test "a last day doesn't take in a later issue that's dated within its own" {
  expect inside("||", "2020-01-01||", run_of([("2020", "1", "Annual"), ("2020-06", "1", "1")]))
    == "[0]"
}

test "a last day on which several issues begin is just that day" {
  run = run_of([("2020", "", "1"), ("2020", "", "2"), ("2020", "", "3"), ("2020", "", "4")])
  expect inside("||", "2020-01-01||", run) == "[]"
  expect inside("||", "2020-01-01||2", run) == "[0, 1]"
}
