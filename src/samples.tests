// Short ways to write the values that several modules' tests need. "" leaves a detail out.
import time { Date }
import ./issue_label { IssueLabel }
import ./issues { Details, Issue }
import ./label { Label }
import ./period { Period }

pub fn day(text: Str) -> Date { Date.parse(text) else panic("that isn't a day") }

pub fn cite(date: Str, volume: Str = "", issue: Str = "") -> Details {
  Details { date: Period.read(date), volume: Label.read(volume), issue: IssueLabel.read(issue) }
}

// Makes a journal's issues from their dates, volumes and numbers.
pub fn run_of(covers: [(Str, Str, Str)]) -> List<Issue> {
  List.filled_by(covers.size, position => {
    (date, volume, number) = covers[position]
    Issue {
      position,
      date: Period.read(date) else panic("that isn't a date"),
      volume: Label.read(volume),
      issue: IssueLabel.read(number),
    }
  })
}

// It has a double issue that spans two years, an unnumbered one, and volumes that start again at 1.
pub fn awkward_run() -> List<Issue> {
  run_of([
    ("2020-03", "1", "1"),
    ("2020-12/2021-01", "1", "2-3"),
    ("2021-06-15", "2", "1"),
    ("2021", "2", ""),
    ("2022-03", "1", "1"),
  ])
}

pub const kbart_columns: Text = "publication_title|print_identifier|online_identifier|"
  + "date_first_issue_online|num_first_vol_online|num_first_issue_online|"
  + "date_last_issue_online|num_last_vol_online|num_last_issue_online|embargo_info|coverage_depth"

// Makes a row under those columns. `journal` and each end are three cells, with bars between them.
pub fn kbart_line(
  journal: Str = "|1234-5679|",
  first: Str = "||",
  last: Str = "||",
  embargo: Str = "",
  depth: Str = "",
) -> Text {
  "{journal}|{first}|{last}|{embargo}|{depth}"
}

// Makes a KBART file, with a tab for each bar.
pub fn kbart_of(rows: [Text], columns: Str = kbart_columns) -> Text {
  "{columns}\n{rows.join("\n")}\n".replace("|", "\t")
}
