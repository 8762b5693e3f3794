// A journal's issues, and which of them a citation could mean.
import json { Json }
import ./label { Label }
import ./period { Period }

// `position` counts the journal's issues in order of publication, under all of its titles.
pub data Issue { position: Size, date: Period, volume: Label?, number: Label? }

// Whatever a citation knows of its issue.
pub data Details { date: Period? = none, volume: Label? = none, issue: Label? = none }
pub Details is Json

pub fn Details.could_mean(self, issue: Issue) -> Bool {
  if @date is some(date) and not date.overlaps(issue.date) { return false }
  agrees(@volume, issue.volume) and agrees(@issue, issue.number)
}

// An issue with no number doesn't agree with a cited one. Otherwise an unnumbered supplement would
// stand in for any issue that the catalog lacks.
pub fn agrees(cited: Label?, printed: Label?) -> Bool {
  wanted = cited else return true
  printed is some(label) and label.overlaps(wanted)
}

pub fn Details.candidates(self, run: [Issue]) -> List<Issue> {
  run.filter(issue => @could_mean(issue))
}
