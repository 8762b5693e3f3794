// Carries what's proved of a list of offers and candidates over to the catalog that they came from.
part of lookup

spec fn Inquiry.has_gathered(self, offers: [Offer], candidates: [Issue]) -> Bool {
  not candidates.is_empty()
    and @known.are_offers(offers, @asker.sources, @journal)
    and every issue in @run() {
      if @details.could_mean(issue) { candidates.has(issue) }
    }
    and every issue in candidates { @run().has(issue) and @details.could_mean(issue) }
}

proof fn offers_stand_for_sources(
  inquiry: Inquiry,
  offers: [Offer],
  candidates: [Issue],
  day: Date,
) {
  require inquiry.has_gathered(offers, candidates)
  claim inquiry.has_none_open(day) == access.serves_none(offers, candidates, day)
  claim inquiry.is_covered(day) == any offer in offers { offer.serves_all(candidates, day) }
  claim every rank in 0..offers.size {
    if access.is_preferred(offers, rank, candidates, day) {
      inquiry.prefers(offers[rank].source, day)
    }
  }

  offers_cover_as_sources_do(inquiry, offers, candidates, day)
}

proof fn offers_cover_as_sources_do(
  inquiry: Inquiry,
  offers: [Offer],
  candidates: [Issue],
  day: Date,
) {
  require inquiry.has_gathered(offers, candidates)
  claim every id in inquiry.asker.sources {
    (every offer in offers {
      if inquiry.known.is_offer_of(id, inquiry.journal, offer) {
        offer.serves_all(candidates, day) == inquiry.covers(id, day)
      }
    })
      and (if inquiry.covers(id, day) {
        inquiry.known.sources.get(id) is some(source) and source.holdings.has(inquiry.journal)
      })
  }
}

proof fn link_is_the_sources(
  inquiry: Inquiry,
  offers: [Offer],
  rank: Size,
  candidates: [Issue],
  url: Link?,
  day: Date,
) {
  require inquiry.has_gathered(offers, candidates)
  require access.is_preferred(offers, rank, candidates, day)
  require offers[rank].is_link_for(url, candidates, day)
  claim inquiry.is_link(url, day)

  prove every held in offers[rank].holdings {
    inquiry.can_follow(held, day) == held.links_to_all(candidates, day)
  }

  prove inquiry.is_first_link(url, offers[rank].holdings, day)

  offers_cover_as_sources_do(inquiry, offers, candidates, day)
}

// Otherwise each detail would stump the reader of some issue, and those issues would be a dead end.
proof fn some_detail_helps(found: Journal, candidates: [Issue]) {
  require every issue in candidates { found.issues.has(issue) }
  require any a in candidates {
    any b in candidates { a != b }
  }

  claim Detail.date.helps(candidates)
    or Detail.volume.helps(candidates)
    or Detail.issue.helps(candidates)
}
