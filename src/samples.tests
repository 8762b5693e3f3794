// Short ways to write the values that several modules' tests need. "" leaves a detail out.
import time { Date }
import ./issue_label { IssueLabel }
import ./issues { Details, Issue }
import ./label { Label }
import ./period { Period }

pub fn day(text: Str) -> Date { Date.parse(text) else panic("that isn't a day") }

pub fn cite(date: Str, volume: Str = "", issue: Str = "") -> Details {
  Details { date: Period.read(date), volume: Label.read(volume), issue: IssueLabel.read(issue) }
}

// Makes a journal's issues from their dates, volumes and numbers.
pub fn run_of(covers: [(Str, Str, Str)]) -> List<Issue> {
  List.filled_by(covers.size, position => {
    (date, volume, number) = covers[position]
    Issue {
      position,
      date: Period.read(date) else panic("that isn't a date"),
      volume: Label.read(volume),
      number: IssueLabel.read(number),
    }
  })
}

// It has a double issue that spans two years, an unnumbered one, and volumes that start again at 1.
pub fn awkward_run() -> List<Issue> {
  run_of([
    ("2020-03", "1", "1"),
    ("2020-12/2021-01", "1", "2-3"),
    ("2021-06-15", "2", "1"),
    ("2021", "2", ""),
    ("2022-03", "1", "1"),
  ])
}

// Makes a catalog of one journal, which Northfield has from the source S. `terms` are the other
// members of that holding.
pub fn catalog_of(title: Str, covers: [Text], terms: [Str]) -> Text {
  `{"journals":[{"titles":["`
    + title
    + `"],"issues":[`
    + covers.join(",")
    + `]}],"sources":[{"name":"S","holdings":[{`
    + terms.map(term => "{term},").join("")
    + `"journal":"`
    + title
    + `"}]}],"institutions":[{"name":"Northfield","sources":["S"]}]}`
}

// Makes a catalog whose journal, Annual, has this many yearly issues, all open to Northfield.
pub fn annual_catalog(size: Size) -> Text {
  catalog_of("Annual", List.filled_by(size, at => `{"date":` + "{1800 + at}}"), [])
}

pub const kbart_columns: Text = "publication_title|print_identifier|online_identifier|"
  + "date_first_issue_online|num_first_vol_online|num_first_issue_online|"
  + "date_last_issue_online|num_last_vol_online|num_last_issue_online|embargo_info|coverage_depth"

// Makes a row under those columns. `journal` and each end are three cells, with bars between them.
pub fn kbart_line(
  journal: Str = "|1234-5679|",
  first: Str = "||",
  last: Str = "||",
  embargo: Str = "",
  depth: Str = "",
) -> Text {
  "{journal}|{first}|{last}|{embargo}|{depth}"
}

// Makes a KBART file, with a tab for each bar.
pub fn kbart_of(rows: [Text], columns: Str = kbart_columns) -> Text {
  "{columns}\n{rows.join("\n")}\n".replace("|", "\t")
}

const demo: [u8] = embed "../demo/catalog.json"

// Makes a catalog of the demo's journals, which Northfield has from the source Vendor.
pub fn vendor_catalog(sources: Str = `{"name":"Vendor","kbart":"v.txt"}`) -> Text {
  demo.cut_bytes(`"sources"`).0.utf8_lossy()
    + `"sources":[`
    + sources
    + `],"institutions":[{"name":"Northfield","sources":["Vendor"]}]}`
}
