// All that the server knows, arranged for lookups. catalog_file builds it.
import ./issues { Issue }
import ./names

// A journal's position in the catalog. It stays the same through every renaming.
pub type JournalId = Size

pub data Journal { issues: List<Issue> }

pub data Catalog {
  journals: List<Journal> = [],
  journals_by_name: Map<Text, List<JournalId>> = Map(),  // by names.journal_key
}

// Returns the journals that have ever had this title or ISSN.
pub fn Catalog.journals_named(self, name: Str) -> List<JournalId> {
  @journals_by_name.get(names.journal_key(name)) else []
}
