// Answers citations from the catalog.
import time { Date }
import ./access
import ./catalog { Catalog, Institution }
import ./detail { Detail }
import ./holding { Offer }
import ./issues { Details, Issue }

pub data Citation { journal: Text, details: Details }

pub type Answer =
  | available(source: Text)
  | embargoed(source: Text, until: Date)
  | needs(Detail)
  | needs_issn  // Several journals have had the cited title.
  | not_held
  | unknown_journal
  | unknown_issue

pub fn answer(known: Catalog, asker: Institution, citation: Citation, today: Date) -> Answer {
  // A reader is never sent to a source that may turn them away.
  claim if result is :available(source) { may_promise(known, asker, citation, source, today) }
  claim if result is :embargoed(source, until) {
    may_promise(known, asker, citation, source, until)
  }

  // One source is enough, whatever the institution's others lack or withhold.
  claim if known.journals_named(citation.journal) is [only] and result is not :unknown_issue {
    every offer in known.offers(asker, only) {
      if covers(offer, citation.details, known.journals[only].issues, today) {
        result is :available(_)
      }
    }
  }

  // An issue is only called unknown if the citation could mean none that's listed.
  claim if known.journals_named(citation.journal) is [only] {
    (result is :unknown_issue)
      == every issue in known.journals[only].issues { not citation.details.could_mean(issue) }
  }

  journal = match known.journals_named(citation.journal) {
    [] => return :unknown_journal
    [only] => only
    else => return :needs_issn
  }

  candidates = citation.details.candidates(known.journals[journal].issues)
  if candidates.is_empty() { return :unknown_issue }

  offers = known.offers(asker, journal)
  match access.decide(offers, candidates, today) {
    :available(rank) => :available(offers[rank].source)
    :embargoed(rank, until) => :embargoed(offers[rank].source, until)
    :not_held => :not_held
    :undecided =>
      :needs(detail.most_useful(offers, candidates, today) else panic("a journal has no dead end"))
  }
}

spec fn covers(offer: Offer, details: Details, run: [Issue], day: Date) -> Bool {
  every issue in run {
    if details.could_mean(issue) { offer.serves(issue, day) }
  }
}

// The citation names one journal, and the institution has a source by this name that covers it.
spec fn may_promise(
  known: Catalog,
  asker: Institution,
  citation: Citation,
  name: Str,
  day: Date,
) -> Bool {
  known.journals_named(citation.journal) is [journal]
    and any offer in known.offers(asker, journal) {
      offer.source == name and covers(offer, citation.details, known.journals[journal].issues, day)
    }
}
