// All that the server knows, arranged for lookups. catalog_file builds it.
import system
import time { Date }
import ./holding { Holding, Offer }
import ./issues { Issue }
import ./journal { Journal }
import ./names { Issn }

// A journal's position in the catalog. It stays the same through every renaming.
pub type JournalId = Size
pub type SourceId = Size

pub type FileName = Text where system.FileName.of(it) is not none, "must be a file's plain name"

pub data Source {
  name: Text,
  kbart: FileName? = none,
  holdings: Map<JournalId, List<Holding>> = Map(),
}

pub data Institution { sources: List<SourceId> }  // The most preferred comes first.

pub data Catalog {
  journals: List<Journal> = [],
  journals_by_name: Map<Text, List<JournalId>> = Map(),  // by names.journal_key
  journals_by_issn: Map<Text, JournalId> = Map(),  // without any title that's spelled like one
  sources: List<Source> = [],
  institutions: Map<Text, Institution> = Map(),  // by names.text_key
}

// Returns the journals that have ever had this title or ISSN.
pub fn Catalog.journals_named(self, name: Str) -> List<JournalId> {
  @journals_by_name.get(names.journal_key(name)) else []
}

pub fn Catalog.journal_with(self, issn: Issn) -> JournalId? { @journals_by_issn.get(issn.text()) }

pub fn Catalog.institution_named(self, name: Str) -> read Institution? {
  @institutions.get(names.text_key(name))
}

// The source with this id has a holding of this journal that lets the issue be read on that day.
pub spec fn Catalog.serves(
  self,
  id: SourceId,
  journal: JournalId,
  issue: Issue,
  day: Date,
) -> Bool {
  @sources.get(id) is some(source) and source.serves(journal, issue, day)
}

pub spec fn Source.serves(self, journal: JournalId, issue: Issue, day: Date) -> Bool {
  @holdings.get(journal) is some(held) and any holding in held { holding.serves(issue, day) }
}

pub spec fn Source.holdings_of(self, journal: JournalId) -> [Holding] {
  @holdings.get(journal) else []
}

pub fn Source.offer(self, journal: JournalId) -> Offer? {
  Offer { source: @name, holdings: try @holdings.get(journal) }
}

// Returns what the institution's sources hold of a journal, in its order of preference.
pub fn Catalog.offers(self, institution: Institution, journal: JournalId) -> List<Offer> {
  claim @are_offers(result, institution.sources, journal)

  institution.sources.filter_map(id => @sources[id].offer(journal))
}

// Each of these sources that holds the journal makes an offer, in their order, and no other does.
pub spec fn Catalog.are_offers(self, offers: [Offer], ids: [SourceId], journal: JournalId) -> Bool {
  every rank in 0..ids.size { @is_among(ids[rank], journal, offers, offers.size) }
    and every at in 0..offers.size {
      any rank in 0..ids.size {
        @is_offer_of(ids[rank], journal, offers[at])
          and every better in 0..rank { @is_among(ids[better], journal, offers, at) }
      }
    }
}

pub spec fn Catalog.is_offer_of(self, id: SourceId, journal: JournalId, offer: Offer) -> Bool {
  @sources.get(id) is some(source)
    and offer.source == source.name
    and source.holdings.get(journal) is some(held)
    and offer.holdings == held
}

// If the source holds the journal, its offer is one of the first `count`.
pub spec fn Catalog.is_among(
  self,
  id: SourceId,
  journal: JournalId,
  offers: [Offer],
  count: Int,
) -> Bool {
  if @sources.get(id) is some(source) and source.holdings.has(journal) {
    any at in 0..offers.size { at < count and @is_offer_of(id, journal, offers[at]) }
  }
}
