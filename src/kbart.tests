import ./lookup { Answer, Citation }
import ./sample_catalogs { catalog_of, holding_of, journal_of, source_of }
import ./samples { cite, day, kbart_columns, kbart_line, kbart_of }

fn load_file(file: [u8], contents: Text = catalog_of([source_of(kbart: "v.txt")])) -> Loaded {
  var files = Map<Text, List<u8>>()
  files["v.txt"] = file
  load(contents, files)
}

fn load_rows(rows: [Text]) -> Loaded { load_file(kbart_of(rows)) }

fn Loaded.answer(self, date: Str, journal: Str = "Pond Life", issue: Str = "") -> Answer {
  asker = @known.institution_named("Northfield") else panic("the catalog lists it")
  lookup.answer(
    @known,
    asker,
    Citation { journal, details: cite(date, "", issue) },
    day("2027-01-08"),
  )
}

// Returns how many rows were used, and the lines of the others.
fn Loaded.tally(self) -> Text {
  "{@reports[0].used} {@reports[0].skipped.map(row => row.line)}"
}

const available: Answer = :available("Vendor", none)

test "a row with padded dates covers its first and last issues, and no more" {
  loaded = load_rows([kbart_line(first: "2024-01-01|2|2", last: "2025-03-01||")])
  expect loaded.answer(each("2024-06", "2025-03")) == available
  expect loaded.answer(each("2024-03", "2025-09")) == :not_held
  expect loaded.answer("2025") is :needs(_)
}

test "a row may cover more than the catalog lists" {
  loaded = load_rows([kbart_line(first: "1990-01-01|40|1", last: "2026-12-01|2|3")])
  expect loaded.answer("") == available
}

test "a last date of 9999 doesn't outweigh the row's last issue" {
  ended = load_rows([kbart_line(last: "9999-12-31|2|3-4")])
  expect ended.answer("2024") == available and ended.answer("2026") == :not_held
  expect load_rows([kbart_line(last: "9999-12-31||")]).answer("2026") == available
  expect load_rows([kbart_line(last: "9999-12-31|2|2")]).tally() == "0 [2]"
}

test "a first date of 0001 doesn't outweigh the row's first issue" {
  begun = load_rows([kbart_line(first: "0001-01-01|2|3-4")])
  expect begun.answer("2023") == :not_held and begun.answer("2025") == available
}

test "a real last date still stands in for an issue that isn't listed yet" {
  expect load_rows([kbart_line(last: "2026-12-01|2|3")]).answer("2026") == available
}

test "a row that would be refused as a holding is skipped" {
  loaded = load_rows([
    each(
      kbart_line(first: "2024-03-01|9|"),
      kbart_line(first: "|1|1"),
      kbart_line(first: "2026||", last: "2024||"),
    ),
  ])
  expect loaded.tally() == "0 [2]" and loaded.answer("") == :not_held
}

test "skipped rows don't keep the others from loading" {
  file = kbart_of([
    kbart_line("survey quarterly||"),
    kbart_line("Field Notes||"),
    kbart_line("Pond Life|0000-0000|"),
    kbart_line("|1234-5679|1111-1119"),
    kbart_line(depth: "abstracts"),
    kbart_line(embargo: "12 months"),
    kbart_line("|n/a|11111119", depth: "Fulltext"),
  ])
  reversed = file.lines().map(line => line.split('\t').list().reversed().join("\t") + "\r\n")
  loaded = load_file(each(file, "\u{feff}" + reversed.join("")))
  expect loaded.tally() == "2 [3, 4, 5, 6, 7]"
  expect loaded.answer("", each("Survey Quarterly", "1111-1119")) == available
  expect loaded.answer("") == :not_held
}

test "a source's own holdings take the place of its rows for that journal" {
  own = holding_of("Freshwater Ecology", `"missing":[{"date":"2024-06"}]`)
  loaded = load_file(kbart_of([kbart_line()]), catalog_of([source_of([own], kbart: "v.txt")]))
  expect loaded.answer("2024-06") == :not_held
  expect loaded.answer("2024-03") == available
  expect loaded.tally() == "0 [2]"
}

test "several rows for one journal count together" {
  loaded = load_rows([kbart_line(last: "2024||"), kbart_line(first: "2025||")])
  expect loaded.tally() == "2 []" and loaded.answer("") == available
}

test "an identifier doesn't find a title that's spelled like an ISSN" {
  contents = catalog_of([source_of(kbart: "v.txt")], [journal_of("0000-0000", [], ["2222-2227"])])
  expect load_file(kbart_of([kbart_line("|0000-0000|")]), contents).tally() == "0 [2]"
}

fn load_under(embargo: Str, is_in_row: Bool) -> Loaded {
  if is_in_row { return load_rows([kbart_line(embargo: embargo)]) }
  held = holding_of("Pond Life", `"embargo":"` + embargo + `"`)
  load(catalog_of([source_of([held])]), Map())
}

test "walls give the same answers in a row as in the catalog" {
  (embargo, date, answer) = each(
    ("R2Y;P6M", "2025", Answer.not_held),
    ("R2Y;P6M", "2026-03", available),
    ("R2Y;P6M", "2026-09", Answer.embargoed("Vendor", day("2027-03-01"))),
    ("R28M", "2024-12", Answer.not_held),
    ("R29M", "2024-12", available),
    ("R19M;P12M", "2026", Answer.embargoed("Vendor", day("2027-09-01"))),
    ("R18M;P12M", "2026", Answer.needs(:issue)),
    ("R18M;P12M", "2026-09", Answer.embargoed("Vendor", day("2027-09-01"))),
    ("R6M;P6M", "2026-09", Answer.not_held),
  )
  expect load_under(embargo, each(true, false)).answer(date) == answer
}

test "a wall that's a mistake skips a row, and refuses a catalog" {
  embargo = each("R0Y", "P6M;R2Y")
  expect load_under(embargo, is_in_row: true).tally() == "0 [2]"
  expect load_under(embargo, is_in_row: false) fails Mistake {
    place: "sources[0].holdings[0].embargo",
    ..,
  }
}

test "issues that are dated only by their year need a last issue" {
  covers = List.filled_by(4, at => `{"date":2020,"issue":` + "{at + 1}}")
  contents =
    catalog_of([source_of(kbart: "v.txt")], [journal_of("Pond Life", covers, ["1234-5679"])])
  by_day = load_file(kbart_of([kbart_line(last: "2020-01-01||")]), contents)
  expect by_day.answer("", issue: "1") == :not_held

  row = kbart_line(last: "2020-01-01||2")
  by_issue = load_file(kbart_of([row]), contents)
  expect by_issue.answer("", issue: "2") == available
  expect by_issue.answer("", issue: "3") == :not_held
  expect load_file(kbart_of([row.trim_suffix("||")]), contents).tally() == "0 [2]"
}

test "a file that lacks a column refuses the catalog" {
  expect load_file("publication_title\n") fails Mistake { place: "sources[0].kbart", .. }
}

test "a row with any bytes in a cell is used or reported, and spoils no other" (
  junk: List<u8>,
  column: u8,
) {
  var cells = kbart_line().split('|').map(cell => copy cell.bytes)
  cells[column % 11].extend(junk.filter(byte => byte is not '\r' | '\n'))
  file =
    concat([kbart_of([]), cells.join("\t"), "\n", kbart_line("|1111-1119|").replace("|", "\t")])
  loaded = load_file(file)
  expect loaded.answer("", "1111-1119") == available
  expect loaded.tally() == "2 []" or (loaded.tally() == "1 [3]" and loaded.answer("") == :not_held)
}

// Returns the link that comes with Pond Life's 2025, from a file whose rows are all used.
fn link_from(rows: [Text], columns: Str = "{kbart_columns}|title_url") -> Text? {
  loaded = load_file(kbart_of(rows, columns))
  expect loaded.tally() == "{rows.size} []"
  :available("Vendor", url) = loaded.answer("2025") else panic("it should be available")
  url?.text()
}

test "the first title_url column counts, wherever it is, even if its cell isn't a link" {
  columns = " Title_URL |{kbart_columns}|title_url"
  expect link_from(["http://a|{kbart_line()}{each("|http://b", "")}"], columns) == "http://a"
  expect link_from(["{each("", "n/a")}|{kbart_line()}|http://b"], columns) is none
}

test "the link is from the first row that has one and serves the citation by itself" {
  rows: List<Text> = [
    "{kbart_line()}|n/a",
    "{kbart_line("|1111-1119|")}|http://other",
    "{kbart_line(first: "2025-09||")}|http://part",
    "{kbart_line(embargo: "R2Y")}|http://closed",
    "{kbart_line(first: "2025||")}|http://z\r",
    "{kbart_line()}|http://a",
  ]
  expect link_from(rows) == "http://z"
}

test "a skipped row doesn't lend its link to the source's own holding" {
  loaded = load_file(
    kbart_of(["{kbart_line()}|http://a"], "{kbart_columns}|title_url"),
    catalog_of([source_of([holding_of("Pond Life")], kbart: "v.txt")]),
  )
  expect loaded.tally() == "0 [2]" and loaded.answer("2025") == available
}

test "a first date in the middle of an issue leaves that issue out" {
  loaded = load_rows([kbart_line(first: "2024-06-15||")])
  expect loaded.tally() == "1 []"
  expect loaded.answer("2024-06") == :not_held and loaded.answer("2024-09") == available
}
