// Reads the operator's catalog. Anything doubtful refuses the whole file, since a guess could
// promise access that a library doesn't have.
import json { Json }
import ./catalog { Catalog, Journal, JournalId }
import ./detail { Detail }
import ./issues { Issue }
import ./label { Label }
import ./names { Issn }
import ./period { Period }

type Title = Text where not it.is_blank(), "can't be blank"

data CatalogEntry is Json { journals: List<JournalEntry> }

data JournalEntry { titles: List<Title>, issns: List<Issn> = [], issues: List<IssueEntry> = [] }
  where not titles.is_empty(), "needs a title"

data IssueEntry { date: Period, volume: Label?, issue: Label? }

// `place` is a path in the file, such as journals[2].
pub data Mistake { place: Text, reason: LogLine }

pub Mistake is Shown {
  fn text(self) -> LogLine { "{@place}: {@reason}" }
}

pub fn parse(contents: [u8]) -> Catalog fails Mistake {
  file = json.decode_strict<CatalogEntry>(contents) catch e {
    fail Mistake { place: e.path, reason: e.reason }
  }

  var built = Catalog {}
  for id, entry in file.journals { add_names(edit built, id, entry) }
  for id, entry in file.journals {
    check_names(built, entry, "journals[{id}]")
    built.journals.push(Journal { issues: read_issues(entry.issues, "journals[{id}].issues") })
  }

  built
}

fn add_names(edit built: Catalog, id: JournalId, entry: JournalEntry) {
  keys = entry.titles.map(title => names.journal_key(title)) + entry.issns.map(issn => issn.text())
  for key in keys {
    _ = built.journals_by_name.get_or_insert(key, []).push_unique(id)
  }
}

// Journals may share a title, as long as an ISSN can tell them apart.
fn check_names(built: Catalog, entry: JournalEntry, place: Str) {
  if entry.issns.any(issn => built.journals_named(issn.text()).size > 1) {
    fail Mistake { place, reason: "shares an ISSN with another journal" }
  }

  if entry.issns.is_empty() and entry.titles.any(title => built.journals_named(title).size > 1) {
    fail Mistake { place, reason: "shares a title with another journal, so it needs an ISSN" }
  }
}

fn read_issues(entries: [IssueEntry], place: Str) -> List<Issue> {
  var run = List<Issue>()
  for position, entry in entries {
    if run.last() is some(previous) and entry.date.last < previous.date.first {
      fail Mistake { place: "{place}[{position}]", reason: "is older than the issue before it" }
    }

    run.push(Issue { position, date: entry.date, volume: entry.volume, number: entry.issue })
  }

  if find_twins(run) is some((first, second)) {
    fail Mistake { place: "{place}[{second}]", reason: "can't be told apart from issues[{first}]" }
  }

  run
}

// Returns the positions of two issues that no citation could choose between.
fn find_twins(run: [Issue]) -> (Size, Size)? {
  by_date = run.sorted_by(issue => issue.date.first)
  for at, issue in by_date {
    for other in by_date[at + 1..] {
      if issue.date.last < other.date.first { break }
      if not Detail.all.any(kind => kind.tells_apart(issue, other)) {
        return (issue.position, other.position)
      }
    }
  }

  none
}
