// What a catalog's entries mean, which is what reading them is proved against.
part of catalog_file

// The entry, as it's written in the file, lets this issue be read on that day.
spec fn HoldingEntry.grants(self, run: [Issue], issue: Issue, day: Date) -> Bool {
  has_all(@from, @to, run, issue)
    and every lost in @missing { not has_any(lost, lost, run, issue) }
    and every gap in @gaps { not has_any(gap.from, gap.to, run, issue) }
    and issue.date.first <= day
    and not (@embargo is some(wall) and wall.withholds(issue.date.last, day))
}

spec fn has_all(from: Details, to: Details, run: [Issue], issue: Issue) -> Bool {
  every day: Date {
    if issue.date.has(day) { span.is_between(from, to, run, issue.position, day) }
  }
}

spec fn has_any(from: Details, to: Details, run: [Issue], issue: Issue) -> Bool {
  any day: Date {
    issue.date.has(day) and span.is_between(from, to, run, issue.position, day)
  }
}

// The source serves just what these entries grant, each for the journal that it names.
spec fn is_read_from(
  source: Source,
  entries: [HoldingEntry],
  by_name: Map<Text, List<JournalId>>,
  journals: [Journal],
) -> Bool {
  every id in 0..journals.size {
    every issue: Issue {
      every day: Date {
        source.serves(id, issue, day) == any held in entries {
          names_only(by_name, held.journal, id) and held.grants(journals[id].issues, issue, day)
        }
      }
    }
  }
}

spec fn names_only(by_name: Map<Text, List<JournalId>>, name: Str, id: Int) -> Bool {
  by_name.get(names.journal_key(name)) is some(ids) and ids is [only] and only == id
}
