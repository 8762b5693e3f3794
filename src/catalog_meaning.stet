// What a catalog's entries mean, which is what reading them is proved against.
part of catalog_file

spec fn CatalogEntry.describes(self, built: Catalog) -> Bool {
  indexes(built.journals_by_name, @journals)
    and indexes_issns(built.journals_by_issn, @journals)
    and are_runs_of(built.journals, @journals)
    and are_sources_of(built.sources, @sources, built.journals_by_name, built.journals)
    and any ids: Map<Text, SourceId> {
      locates(ids, @sources) and are_institutions_of(built.institutions, @institutions, ids)
    }
}

// Under each key are just the journals that have had such a title or ISSN, once each.
spec fn indexes(by_name: Map<Text, List<JournalId>>, entries: [JournalEntry]) -> Bool {
  every key: Text {
    (every id: JournalId {
      ids_under(by_name, key).has(id) == (id < entries.size and entries[id].goes_by(key))
    })
      and every j in 0..ids_under(by_name, key).size {
        every i in 0..j { ids_under(by_name, key)[i] != ids_under(by_name, key)[j] }
      }
  }
}

spec fn ids_under(by_name: Map<Text, List<JournalId>>, key: Text) -> [JournalId] {
  by_name.get(key) else []
}

spec fn JournalEntry.goes_by(self, key: Text) -> Bool {
  any title in @titles { names.journal_key(title) == key } or @has_issn(key)
}

spec fn JournalEntry.has_issn(self, key: Text) -> Bool {
  any issn in @issns { issn.text() == key }
}

// The keys are just the ISSNs that are listed, and each leads to a journal that has it.
spec fn indexes_issns(by_issn: Map<Text, JournalId>, entries: [JournalEntry]) -> Bool {
  every key, id in by_issn { id < entries.size and entries[id].has_issn(key) }
    and every entry in entries {
      every issn in entry.issns { by_issn.has(issn.text()) }
    }
}

spec fn are_runs_of(journals: [Journal], entries: [JournalEntry]) -> Bool {
  journals.size == entries.size
    and every id, entry in entries { is_run_of(journals[id].issues, entry.issues) }
}

spec fn is_run_of(run: [Issue], entries: [IssueEntry]) -> Bool {
  run.size == entries.size and every at, entry in entries {
    run[at].date == entry.date and run[at].volume == entry.volume and run[at].issue == entry.issue
  }
}

spec fn are_sources_of(
  sources: [Source],
  entries: [SourceEntry],
  by_name: Map<Text, List<JournalId>>,
  journals: [Journal],
) -> Bool {
  sources.size == entries.size and every id, entry in entries {
    sources[id].name == entry.name
      and sources[id].kbart == entry.kbart
      and is_read_from(sources[id], entry.own_holdings(), by_name, journals)
      and has_in_order(sources[id], entry.own_holdings(), by_name, journals)
  }
}

spec fn locates(ids: Map<Text, SourceId>, entries: [SourceEntry]) -> Bool {
  every key, id in ids {
    id < entries.size and names.text_key(entries[id].name) == key
  }
}

// The institutions are just those that are listed, each with its own sources in its own order.
spec fn are_institutions_of(
  institutions: Map<Text, Institution>,
  entries: [InstitutionEntry],
  ids: Map<Text, SourceId>,
) -> Bool {
  every entry in entries {
    institutions.get(names.text_key(entry.name)) is some(asker)
      and are_ids_of(asker.sources, entry.sources, ids)
  }
    and every key, _ in institutions {
      any entry in entries { names.text_key(entry.name) == key }
    }
}

spec fn are_ids_of(found: [SourceId], listed: [Name], ids: Map<Text, SourceId>) -> Bool {
  found.size == listed.size
    and every rank, name in listed { ids.get(names.text_key(name)) == found[rank] }
}

// The entry, as it's written in the file, lets this issue be read on that day.
pub spec fn HoldingEntry.grants(self, run: [Issue], issue: Issue, day: Date) -> Bool {
  has_all(@from, @to, run, issue)
    and every lost in @missing { not has_any(lost, lost, run, issue) }
    and every gap in @gaps { not has_any(gap.from, gap.to, run, issue) }
    and issue.date.first <= day
    and not (@embargo is some(walls) and walls.withholds(issue.date, day))
}

spec fn has_all(from: Details, to: Details, run: [Issue], issue: Issue) -> Bool {
  every day: Date {
    if issue.date.has(day) { span.is_between(from, to, run, issue.position, day) }
  }
}

spec fn has_any(from: Details, to: Details, run: [Issue], issue: Issue) -> Bool {
  any day: Date {
    issue.date.has(day) and span.is_between(from, to, run, issue.position, day)
  }
}

// The source serves just what these entries grant, each for the journal that it names.
spec fn is_read_from(
  source: Source,
  entries: [HoldingEntry],
  by_name: Map<Text, List<JournalId>>,
  journals: [Journal],
) -> Bool {
  every id in 0..journals.size {
    every issue: Issue {
      every day: Date {
        source.serves(id, issue, day) == any held in entries {
          names_only(by_name, held.journal, id) and held.grants(journals[id].issues, issue, day)
        }
      }
    }
  }
}

// Each entry is one holding, with its own link and access, and a journal's keep their order.
spec fn has_in_order(
  source: Source,
  entries: [HoldingEntry],
  by_name: Map<Text, List<JournalId>>,
  journals: [Journal],
) -> Bool {
  every id in 0..journals.size {
    are_holdings_of(
      source.holdings_of(id),
      entries.filter(held => names_only(by_name, held.journal, id)),
      journals[id].issues,
    )
  }
}

spec fn are_holdings_of(holdings: [Holding], entries: [HoldingEntry], run: [Issue]) -> Bool {
  holdings.size == entries.size and every at, entry in entries {
    holdings[at].url == entry.url and every issue: Issue {
      every day: Date {
        holdings[at].serves(issue, day) == entry.grants(run, issue, day)
      }
    }
  }
}

spec fn names_only(by_name: Map<Text, List<JournalId>>, name: Str, id: Int) -> Bool {
  by_name.get(names.journal_key(name)) is some(ids) and ids is [only] and only == id
}
