// Reads the operator's catalog. Anything doubtful refuses the whole file, since a guess could
// promise access that a library doesn't have.
part catalog_meaning

import json { Json }
import time { Date }
import ./catalog { Catalog, FileName, Institution, JournalId, Source, SourceId }
import ./embargo { Embargo }
import ./holding { Holding }
import ./issue_label { IssueLabel }
import ./issues { Details, Issue }
import ./journal { Journal }
import ./label { Label }
import ./link { Link }
import ./names { Issn }
import ./period { Period }
import ./span { Span }

type Name = Text where not it.is_blank(), "can't be blank"

// Every answer in a reply may have a source's name, and they all have to fit in one datagram.
type SourceName = Name where it.size <= 100, "can't be over 100 bytes"

data CatalogEntry is Json {
  journals: List<JournalEntry>,
  sources: List<SourceEntry> = [],
  institutions: List<InstitutionEntry> = [],
}

data JournalEntry { titles: List<Name>, issns: List<Issn> = [], issues: List<IssueEntry> = [] }
  where not titles.is_empty(), "needs a title"

data IssueEntry { date: Period, volume: Label?, issue: IssueLabel? }
data SourceEntry { name: SourceName, holdings: List<HoldingEntry>?, kbart: FileName? }

fn SourceEntry.own_holdings(self) -> [HoldingEntry] {
  if @holdings is some(listed) { listed } else { [] }
}

pub data HoldingEntry {
  journal: Name,
  from: Details = Details {},
  to: Details = Details {},
  missing: List<Details> = [],
  gaps: List<GapEntry> = [],
  embargo: Embargo?,
  url: Link? = none,
}

data GapEntry { from: Details, to: Details }
data InstitutionEntry { name: Name, sources: List<Name> }

// `place` is a path in the file, such as journals[2].
pub data Mistake { place: Text, reason: LogLine }

pub Mistake is Shown {
  fn text(self) -> LogLine { "{@place}: {@reason}" }
}

// Its sources have just their own holdings. kbart.load adds those in their files.
pub fn parse(contents: [u8]) -> Catalog fails Mistake {
  claim if succeeds {
    json.decode_strict<CatalogEntry>(contents) returns file and file.describes(result)
  }

  // Lookups go by the same keys that the entries were filed under.
  claim if succeeds {
    every name: Text {
      result.journals_named(name) == ids_under(result.journals_by_name, names.journal_key(name))
        and result.institution_named(name) == result.institutions.get(names.text_key(name))
    }
  }

  file = json.decode_strict<CatalogEntry>(contents) catch e { fail mistake_of(e) }

  var built = Catalog {
    journals_by_name: index_names(file.journals),
    journals_by_issn: index_issns(file.journals),
  }

  built.journals = read_journals(built, file.journals)
  (sources, source_ids) = read_sources(built, file.sources)
  built.sources = sources
  built.institutions = read_institutions(source_ids, file.institutions)
  built
}

fn mistake_of(error: json.Error) -> Mistake {
  Mistake {
    place: if error.path.is_empty() { "the file" } else { error.path },
    reason: error.reason,
  }
}

// Just enough of a catalog to tell which files have to be read before it's parsed.
data Outline is Json { sources: List<SourceOutline> = [] }
data SourceOutline { kbart: FileName? }

pub fn kbart_names(contents: [u8]) -> List<FileName> fails Mistake {
  outline = json.decode_strict<Outline>(contents, ignores_unknown_names: true) catch e {
    fail mistake_of(e)
  }

  Set.of(outline.sources.filter_map(source => source.kbart)).keys()
}

fn index_names(entries: [JournalEntry]) -> Map<Text, List<JournalId>> {
  claim indexes(result, entries)

  var by_name = Map<Text, List<JournalId>>()
  for id, entry in entries {
    invariant indexes(by_name, entries[..id])

    add_names(edit by_name, id, entry.keys())
  }

  by_name
}

fn JournalEntry.keys(self) -> List<Text> {
  claim every key: Text { result.has(key) == @goes_by(key) }

  @titles.map(title => names.journal_key(title)) + @issns.map(issn => issn.text())
}

fn add_names(edit by_name: Map<Text, List<JournalId>>, id: JournalId, keys: [Text]) {
  claim every key: Text {
    ids_under(by_name, key)
      == ids_under(old by_name, key)
        + if keys.has(key) and not ids_under(old by_name, key).has(id) { [id] } else { [] }
  }

  for at, name in keys {
    invariant every key: Text {
      ids_under(by_name, key)
        == ids_under(old by_name, key)
          + if keys[..at].has(key) and not ids_under(old by_name, key).has(id) { [id] } else { [] }
    }

    _ = by_name.get_or_insert(name, []).push_unique(id)
  }
}

fn index_issns(entries: [JournalEntry]) -> Map<Text, JournalId> {
  claim indexes_issns(result, entries)

  var by_issn = Map<Text, JournalId>()
  for id, entry in entries {
    for issn in entry.issns { by_issn[issn.text()] = id }
  }

  by_issn
}

fn read_journals(built: Catalog, entries: [JournalEntry]) -> List<Journal> {
  claim if succeeds { are_runs_of(result, entries) }

  var journals = List<Journal>()
  for id, entry in entries {
    check_names(built, entry, "journals[{id}]")
    journals.push(read_journal(entry.issues, "journals[{id}].issues"))
  }

  journals
}

// Journals may share a title, as long as an ISSN can tell them apart.
fn check_names(built: Catalog, entry: JournalEntry, place: Str) {
  if entry.issns.any(issn => built.journals_named(issn.text()).size > 1) {
    fail Mistake { place, reason: "shares an ISSN with another journal" }
  }

  if entry.issns.is_empty() and entry.titles.any(title => built.journals_named(title).size > 1) {
    fail Mistake { place, reason: "shares a title with another journal, so it needs an ISSN" }
  }
}

fn read_journal(entries: [IssueEntry], place: Str) -> Journal {
  claim if succeeds { is_run_of(result.issues, entries) }

  run = List.filled_by(entries.size, position => {
    entry = entries[position]
    Issue { position, date: entry.date, volume: entry.volume, issue: entry.issue }
  })

  Journal(run) catch flaw {
    fail Mistake { place: "{place}[{flaw.position}]", reason: flaw.reason }
  }
}

// Also returns each source's id, by the key of its name.
fn read_sources(built: Catalog, entries: [SourceEntry]) -> (List<Source>, Map<Text, SourceId>) {
  claim if succeeds {
    are_sources_of(result.0, entries, built.journals_by_name, built.journals)
  }

  claim if succeeds { locates(result.1, entries) }

  var sources = List<Source>(), ids = Map<Text, SourceId>()
  for id, entry in entries {
    invariant are_sources_of(sources, entries[..id], built.journals_by_name, built.journals)

    place = "sources[{id}]"
    key = names.text_key(entry.name)
    if ids.has(key) {
      fail Mistake { place, reason: "has the name of an earlier one" }
    }

    ids[key] = id
    sources.push(read_source(built, entry, place))
  }

  (sources, ids)
}

fn read_source(built: Catalog, entry: SourceEntry, source_place: Str) -> Source {
  claim if succeeds {
    result.name == entry.name
      and result.kbart == entry.kbart
      and is_read_from(result, entry.own_holdings(), built.journals_by_name, built.journals)
  }

  claim if succeeds {
    has_in_order(result, entry.own_holdings(), built.journals_by_name, built.journals)
  }

  if entry.holdings is none and entry.kbart is none {
    fail Mistake { place: "{source_place}.holdings", reason: "is needed" }
  }

  var source = Source { name: entry.name, kbart: entry.kbart }
  for at, held in entry.own_holdings() {
    invariant source.name == entry.name
      and source.kbart == entry.kbart
      and is_read_from(source, entry.own_holdings()[..at], built.journals_by_name, built.journals)

    invariant has_in_order(
      source,
      entry.own_holdings()[..at],
      built.journals_by_name,
      built.journals,
    )

    place = "{source_place}.holdings[{at}]"
    journal = match built.journals_named(held.journal) {
      [] => fail Mistake { place, reason: "names a journal that isn't listed" }
      [only] => only
      else => fail Mistake { place, reason: "names several journals, so it needs an ISSN" }
    }

    source.holdings.get_or_insert(journal, [])
      .push(read_holding(held, built.journals[journal].issues, place))
  }

  source
}

fn read_holding(entry: HoldingEntry, run: [Issue], place: Str) -> Holding {
  claim if succeeds { result.url == entry.url }
  claim if succeeds {
    every issue: Issue {
      every day: Date { result.serves(issue, day) == entry.grants(run, issue, day) }
    }
  }

  var gaps = List<Span>()
  for at, lost in entry.missing {
    invariant every issue: Issue {
      gaps.any(gap => gap.touches(issue))
        == any done in entry.missing[..at] { has_any(done, done, run, issue) }
    }

    gaps.push(read_gap(lost, lost, run, "{place}.missing[{at}]"))
  }

  for at, gap in entry.gaps {
    invariant every issue: Issue {
      gaps.any(known => known.touches(issue))
        == (any lost in entry.missing { has_any(lost, lost, run, issue) }
          or any done in entry.gaps[..at] { has_any(done.from, done.to, run, issue) })
    }

    gaps.push(read_gap(gap.from, gap.to, run, "{place}.gaps[{at}]"))
  }

  Holding {
    range: read_span(entry.from, entry.to, run, place),
    gaps,
    embargo: entry.embargo,
    url: entry.url,
  }
}

// A gap with no issue in it is probably mistyped, which would leave a missing issue available.
fn read_gap(from: Details, to: Details, run: [Issue], place: Str) -> Span {
  claim if succeeds {
    every issue: Issue { result.touches(issue) == has_any(from, to, run, issue) }
  }

  gap = read_span(from, to, run, place)
  if not run.any(issue => gap.touches(issue)) {
    fail Mistake { place, reason: "has no issue in it" }
  }

  gap
}

fn read_span(from: Details, to: Details, run: [Issue], place: Str) -> Span {
  claim if succeeds {
    every issue: Issue { result.touches(issue) == has_any(from, to, run, issue) }
  }

  claim if succeeds {
    every issue: Issue { result.contains(issue) == has_all(from, to, run, issue) }
  }

  span.between(from, to, run) catch e { fail Mistake { place, reason: "{e.reason()}" } }
}

fn read_institutions(
  source_ids: Map<Text, SourceId>,
  entries: [InstitutionEntry],
) -> Map<Text, Institution> {
  claim if succeeds { are_institutions_of(result, entries, source_ids) }

  var institutions = Map<Text, Institution>()
  for at, entry in entries {
    place = "institutions[{at}]"
    key = names.text_key(entry.name)
    if institutions.has(key) {
      fail Mistake { place, reason: "has the name of an earlier one" }
    }

    institutions[key] = read_institution(source_ids, entry, place)
  }

  institutions
}

fn read_institution(
  source_ids: Map<Text, SourceId>,
  entry: InstitutionEntry,
  place: Str,
) -> Institution {
  claim if succeeds { are_ids_of(result.sources, entry.sources, source_ids) }

  var sources = List<SourceId>()
  for at, name in entry.sources {
    id = source_ids.get(names.text_key(name)) else fail Mistake {
      place: "{place}.sources[{at}]",
      reason: "names a source that isn't listed",
    }

    sources.push(id)
  }

  Institution { sources }
}
