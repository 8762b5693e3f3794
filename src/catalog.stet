// All that the server knows, arranged for lookups. catalog_file builds it.
import ./holding { Holding, Offer }
import ./journal { Journal }
import ./names

// A journal's position in the catalog. It stays the same through every renaming.
pub type JournalId = Size
pub type SourceId = Size

pub data Source { name: Text, holdings: Map<JournalId, List<Holding>> = Map() }
pub data Institution { sources: List<SourceId> }  // The most preferred comes first.

pub data Catalog {
  journals: List<Journal> = [],
  journals_by_name: Map<Text, List<JournalId>> = Map(),  // by names.journal_key
  sources: List<Source> = [],
  institutions: Map<Text, Institution> = Map(),  // by names.text_key
}

// Returns the journals that have ever had this title or ISSN.
pub fn Catalog.journals_named(self, name: Str) -> List<JournalId> {
  @journals_by_name.get(names.journal_key(name)) else []
}

pub fn Catalog.institution_named(self, name: Str) -> read Institution? {
  @institutions.get(names.text_key(name))
}

pub fn Source.offer(self, journal: JournalId) -> Offer? {
  Offer { source: @name, holdings: try @holdings.get(journal) }
}

// Returns what the institution's sources hold of a journal, in its order of preference.
pub fn Catalog.offers(self, institution: Institution, journal: JournalId) -> List<Offer> {
  institution.sources.filter_map(id => @sources[id].offer(journal))
}
