// A journal's issues, and which of them a citation could mean.
import json { Json }
import time { Date }
import ./issue_label { IssueLabel }
import ./label { Label }
import ./period { Period }

// `position` counts the journal's issues in order of publication, under all of its titles. The
// other fields are its cover's, and are named as in the JSON of a catalog or a citation.
pub data Issue { position: Size, date: Period, volume: Label?, issue: IssueLabel? }

// Whatever a citation knows of its issue.
pub data Details { date: Period? = none, volume: Label? = none, issue: IssueLabel? = none }
pub Details is Json

pub fn Details.could_mean(self, issue: Issue) -> Bool {
  // Each detail that's given has to fit, and nothing else counts.
  claim result
    == ((if @date is some(cited) {
      any day: Date { cited.has(day) and issue.date.has(day) }
    })
      and (if @volume is some(cited) { issue.volume is some(printed) and printed.matches(cited) })
      and (if @issue is some(cited) { issue.issue is some(printed) and printed.answers_to(cited) }))

  // A citation that's copied from an issue's cover, in whole or in part, finds that issue.
  claim if (@date is none or @date == issue.date)
      and (@volume is none or @volume == issue.volume)
      and (@issue is none or @issue == issue.issue) {
    result
  }

  if @date is some(date) and not date.overlaps(issue.date) { return false }
  volume_agrees(@volume, issue.volume) and issue_agrees(@issue, issue.issue)
}

pub fn volume_agrees(cited: Label?, printed: Label?) -> Bool {
  wanted = cited else return true
  printed is some(label) and label.overlaps(wanted)
}

// An issue with no number doesn't agree with a cited one. Otherwise an unnumbered supplement would
// stand in for any issue that the catalog lacks.
pub fn issue_agrees(cited: IssueLabel?, printed: IssueLabel?) -> Bool {
  wanted = cited else return true
  printed is some(label) and label.is_found_by(wanted)
}

pub fn Details.candidates(self, run: [Issue]) -> List<Issue> {
  claim every issue in run {
    if @could_mean(issue) { result.has(issue) }
  }

  claim every issue in result { run.has(issue) and @could_mean(issue) }

  run.filter(issue => @could_mean(issue))
}
