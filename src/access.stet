// Chooses among an institution's sources, for the issues that one citation could mean.
import time { Date }
import ./holding { Offer, is_open }
import ./issues { Issue }

// A `rank` is a position among the offers, whose first is the most preferred.
pub type Verdict =
  | available(rank: Size)
  | embargoed(rank: Size, until: Date)
  | undecided  // It matters which of the issues is meant.
  | not_held

pub fn decide(offers: [Offer], candidates: [Issue], today: Date) -> Verdict {
  require not candidates.is_empty()

  // It's available just when a single source serves every issue, whatever the others withhold.
  claim (result is :available(_)) == any offer in offers { offer.serves_all(candidates, today) }
  claim if result is :available(rank) { is_preferred(offers, rank, candidates, today) }

  // Nobody waits for what they might read today, or for a day longer than they have to.
  claim if result is :embargoed(rank, until) {
    today < until
      and is_preferred(offers, rank, candidates, until)
      and serves_none(offers, candidates, today)
  }

  claim if result is :embargoed(_, until) {
    every day: Date {
      every offer in offers {
        if offer.serves_all(candidates, day) { until <= day }
      }
    }
  }

  // Nobody is turned away from an article that the library may hold.
  claim if result is :not_held {
    every day: Date { serves_none(offers, candidates, day) }
  }

  // Nobody is asked for more where a date or a plain no would do.
  claim if result is :undecided {
    any day: Date { not serves_none(offers, candidates, day) }
  }

  claim if result is :undecided and serves_none(offers, candidates, today) {
    every day: Date {
      every offer in offers { not offer.serves_all(candidates, day) }
    }
  }

  openings = offers.map(offer => offer.opening_of_all(candidates))
  if openings.find_where(opening => is_open(opening, today)) is some(rank) {
    return :available(rank)
  }

  first_access = opening_of_any(offers, candidates) else return :not_held
  if first_access <= today { return :undecided }

  (rank, until) = soonest(openings) else return :undecided
  :embargoed(rank, until)
}

// The offer at `rank` is the first that serves every issue on that day.
pub spec fn is_preferred(offers: [Offer], rank: Size, candidates: [Issue], day: Date) -> Bool {
  rank < offers.size
    and offers[rank].serves_all(candidates, day)
    and every better in 0..rank { not offers[better].serves_all(candidates, day) }
}

pub spec fn serves_none(offers: [Offer], candidates: [Issue], day: Date) -> Bool {
  every offer in offers {
    every issue in candidates { not offer.serves(issue, day) }
  }
}

// Returns the first day on which any source serves any of the issues.
fn opening_of_any(offers: [Offer], candidates: [Issue]) -> Date? {
  claim every day: Date {
    is_open(result, day) == not serves_none(offers, candidates, day)
  }

  var earliest: Date? = none
  for at, offer in offers {
    invariant every day: Date {
      is_open(earliest, day) == not serves_none(offers[..at], candidates, day)
    }

    earliest = holding.sooner(earliest, offer.opening_of_any(candidates))
  }

  earliest
}

// Returns the earliest opening, and the position of the first that's so early.
fn soonest(openings: [Date?]) -> (Size, Date)? {
  var best: (Size, Date)? = none
  for rank, opening in openings {
    invariant match best {
      none => every done in 0..rank { openings[done] is none }
      some((at, day)) => at < rank and openings[at] == day and every done in 0..rank {
        if openings[done] is some(other) {
          if done < at { day < other } else { day <= other }
        }
      }
    }

    if opening is some(day) and not is_open(best?.1, day) { best = (rank, day) }
  }

  best
}
