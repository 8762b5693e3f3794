// Answers citations from the catalog.
part proofs/lookup

import time { Date }
import ./access
import ./catalog { Catalog, Institution, JournalId, SourceId }
import ./detail { Detail }
import ./holding { Holding, Offer }
import ./issues { Details, Issue }
import ./journal { Journal }
import ./link { Link }
import ./names { Issn }

pub data Citation { journal: Text, issn: CitedIssn = :left_out, details: Details }
pub type CitedIssn = left_out | well_formed(Issn) | malformed

pub type Answer =
  | available(source: Text, url: Link?)
  | embargoed(source: Text, until: Date)
  | needs(Detail)
  | needs_issn  // Several journals have had the cited title.
  | not_held
  | unknown_journal
  | unknown_issue

pub fn answer(known: Catalog, asker: Institution, citation: Citation, today: Date) -> Answer {
  claim match journals_meant(known, citation) {
    [] => result is :unknown_journal
    [journal] =>
      Inquiry { known, asker, journal, details: citation.details }.is_answered(result, today)
    else => result is :needs_issn
  }

  // Nobody who has given an ISSN is asked for one.
  claim if result is :needs_issn { citation.issn is :left_out }

  // No reader is asked for what their issue lacks, or for what they've already copied from its
  // cover. So someone who gives each detail that's asked for is asked for at most three.
  claim if result is :needs(asked) and journals_meant(known, citation) is [journal] {
    every meant in known.journals[journal].issues {
      if citation.details.could_mean(meant) { can_add(asked, citation.details, meant) }
    }
  }

  match journals_meant(known, citation) {
    [] => :unknown_journal
    [journal] => answer_in(known, asker, journal, citation.details, today)
    else => :needs_issn
  }
}

fn journals_meant(known: Catalog, citation: Citation) -> List<JournalId> {
  // An ISSN never leads to a journal that hasn't had the cited name.
  claim every id in result { known.journals_named(citation.journal).has(id) }

  // A listed ISSN leaves just its own journal, and any other rules out only a shared title.
  claim if citation.issn is :well_formed(issn)
      and known.journals_by_issn.get(issn.text()) is some(owner) {
    result.size == (if known.journals_named(citation.journal).has(owner) { 1 } else { 0 })
      and every id in result { id == owner }
  } else if citation.issn is not :left_out and known.journals_named(citation.journal).size > 1 {
    result.is_empty()
  } else {
    result == known.journals_named(citation.journal)
  }

  named = known.journals_named(citation.journal)
  if citation.issn is :well_formed(issn) and known.journal_with(issn) is some(owner) {
    return if named.has(owner) { [owner] } else { [] }
  }

  if citation.issn is :left_out or named.size == 1 { named } else { [] }
}

// Counts the issues that an answer has to weigh, which is what its time and memory go by.
pub fn breadth(known: Catalog, citation: Citation) -> Int {
  [journal] = journals_meant(known, citation) else return 0
  known.journals[journal].issues.count(issue => citation.details.could_mean(issue))
}

fn answer_in(
  known: Catalog,
  asker: Institution,
  journal: JournalId,
  details: Details,
  today: Date,
) -> Answer {
  spec inquiry = Inquiry { known, asker, journal, details }
  claim inquiry.is_answered(result, today)

  candidates = details.candidates(known.journals[journal].issues)
  if candidates.is_empty() { return :unknown_issue }

  offers = known.offers(asker, journal)
  prove inquiry.has_gathered(offers, candidates)
  prove every day: Date {
    inquiry.has_none_open(day) == access.serves_none(offers, candidates, day)
      and inquiry.is_covered(day) == any offer in offers { offer.serves_all(candidates, day) }
      and every rank in 0..offers.size {
        if access.is_preferred(offers, rank, candidates, day) {
          inquiry.prefers(offers[rank].source, day)
        }
      }
  } by {
    offers_stand_for_sources(inquiry, offers, candidates, day)
  }

  match access.decide(offers, candidates, today) {
    :available(rank) => {
      url = offers[rank].link_for(candidates, today)
      proof link_is_the_sources(inquiry, offers, rank, candidates, url, today)
      :available(offers[rank].source, url)
    }
    :embargoed(rank, until) => :embargoed(offers[rank].source, until)
    :not_held => :not_held
    :undecided => {
      useful = detail.most_useful(offers, candidates, today)

      // This step shows that the panic can't happen.
      prove useful is not none by { some_detail_helps(known.journals[journal], candidates) }
      :needs(useful else panic("a journal has no dead end"))
    }
  }
}

// An institution's citation of one journal. The rules below are stated on the catalog itself, and
// not on the candidates and offers that a lookup gathers.
spec data Inquiry { known: Catalog, asker: Institution, journal: JournalId, details: Details }

spec fn Inquiry.is_answered(self, given: Answer, today: Date) -> Bool {
  is_listed = any issue in @run() { @details.could_mean(issue) }
  if not is_listed { return given is :unknown_issue }

  // One source is enough, whatever the institution's others lack or withhold.
  if @is_covered(today) {
    return given is :available(source, url) and @prefers(source, today) and @is_link(url, today)
  }

  // Nobody waits for what they might read today, or for a day longer than they have to.
  if @has_none_open(today) and any day: Date { today <= day and @is_covered(day) } {
    return given is :embargoed(source, until)
      and today < until
      and @prefers(source, until)
      and every day: Date {
        if today <= day and @is_covered(day) { until <= day }
      }
  }

  if every day: Date { day < today or @has_none_open(day) } { return given is :not_held }

  // Whichever issue is meant, its reader can give what's asked for, and that rules out another.
  given is :needs(asked) and every meant in @run() {
    if @details.could_mean(meant) {
      any other in @run() { @details.could_mean(other) and asked.rules_out(meant, other) }
    }
  }
}

spec fn can_add(asked: Detail, given: Details, meant: Issue) -> Bool {
  match asked {
    :volume => meant.volume is not none and given.volume != meant.volume
    :issue => meant.issue is not none and given.issue != meant.issue
    :date => given.date != meant.date
  }
}

spec fn Inquiry.run(self) -> [Issue] {
  if @known.journals.get(@journal) is some(found) { found.issues } else { [] }
}

// This one source serves every issue that the citation could mean.
spec fn Inquiry.covers(self, id: SourceId, day: Date) -> Bool {
  every issue in @run() {
    if @details.could_mean(issue) { @known.serves(id, @journal, issue, day) }
  }
}

spec fn Inquiry.is_covered(self, day: Date) -> Bool {
  any id in @asker.sources { @covers(id, day) }
}

// This is the name of the first of the institution's sources that covers the citation.
spec fn Inquiry.prefers(self, name: Str, day: Date) -> Bool {
  any rank, id in @asker.sources {
    @known.sources.get(id) is some(source)
      and source.name == name
      and @covers(id, day)
      and every better in 0..rank { not @covers(@asker.sources[better], day) }
  }
}

// This is the link that the same source gives, or none if it gives none.
spec fn Inquiry.is_link(self, url: Link?, day: Date) -> Bool {
  any rank, id in @asker.sources {
    @known.sources.get(id) is some(source)
      and source.holdings.get(@journal) is some(holdings)
      and @is_first_link(url, holdings, day)
      and @covers(id, day)
      and every better in 0..rank { not @covers(@asker.sources[better], day) }
  }
}

spec fn Inquiry.is_first_link(self, url: Link?, holdings: [Holding], day: Date) -> Bool {
  if url is none {
    return every held in holdings { not @can_follow(held, day) }
  }

  any at, held in holdings {
    held.url == url
      and @can_follow(held, day)
      and every earlier in 0..at { not @can_follow(holdings[earlier], day) }
  }
}

// It has a link, and by itself serves every issue that the citation could mean.
spec fn Inquiry.can_follow(self, held: Holding, day: Date) -> Bool {
  held.url is not none and every issue in @run() {
    if @details.could_mean(issue) { held.serves(issue, day) }
  }
}

spec fn Inquiry.has_none_open(self, day: Date) -> Bool {
  every id in @asker.sources {
    every issue in @run() {
      not (@details.could_mean(issue) and @known.serves(id, @journal, issue, day))
    }
  }
}
