// Chooses among an institution's sources, for the issues that one citation could mean.
import time { Date }
import ./holding { Offer, has_come }
import ./issues { Issue }

// A `rank` is a position among the offers, whose first is the most preferred.
pub type Verdict =
  | available(rank: Size)
  | embargoed(rank: Size, until: Date)
  | undecided  // It matters which of the issues is meant.
  | not_held

pub fn decide(offers: [Offer], candidates: [Issue], today: Date) -> Verdict {
  require not candidates.is_empty()

  // It's available just when a single source serves every issue, whatever the others withhold.
  claim (result is :available(_)) == any offer in offers { offer.serves_all(candidates, today) }
  claim if result is :available(rank) { is_preferred(offers, rank, candidates, today) }

  // Nobody waits for what they might read today, or for a day longer than they have to.
  claim if result is :embargoed(rank, until) {
    today < until
      and is_preferred(offers, rank, candidates, until)
      and serves_none(offers, candidates, today)
  }

  claim if result is :embargoed(_, until) {
    every day: Date {
      every offer in offers {
        if today <= day and offer.serves_all(candidates, day) { until <= day }
      }
    }
  }

  // Nobody is turned away from an article that the library may serve today or later.
  claim if result is :not_held {
    every day: Date {
      if today <= day { serves_none(offers, candidates, day) }
    }
  }

  // Nobody is asked for more where a date or a plain no would do.
  claim if result is :undecided {
    any day: Date { today <= day and not serves_none(offers, candidates, day) }
  }

  claim if result is :undecided and serves_none(offers, candidates, today) {
    every day: Date {
      every offer in offers { day < today or not offer.serves_all(candidates, day) }
    }
  }

  (rank, from) = soonest(offers, candidates, today) else {
    return if will_serve_any(offers, candidates, today) { :undecided } else { :not_held }
  }

  if from == today { return :available(rank) }
  if serves_any(offers, candidates, today) { :undecided } else { :embargoed(rank, from) }
}

// The offer at `rank` is the first that serves every issue on that day.
pub spec fn is_preferred(offers: [Offer], rank: Size, candidates: [Issue], day: Date) -> Bool {
  rank < offers.size
    and offers[rank].serves_all(candidates, day)
    and every better in 0..rank { not offers[better].serves_all(candidates, day) }
}

pub spec fn serves_none(offers: [Offer], candidates: [Issue], day: Date) -> Bool {
  every offer in offers {
    every issue in candidates { not offer.serves(issue, day) }
  }
}

fn serves_any(offers: [Offer], candidates: [Issue], day: Date) -> Bool {
  claim result == not serves_none(offers, candidates, day)

  offers.any(offer => candidates.any(issue => offer.opening(issue, day) == day))
}

fn will_serve_any(offers: [Offer], candidates: [Issue], today: Date) -> Bool {
  claim result == any day: Date { today <= day and not serves_none(offers, candidates, day) }

  offers.any(offer => candidates.any(issue => offer.opening(issue, today) is not none))
}

// Returns the first day from today on when one offer serves every issue, with that day's preferred
// offer.
fn soonest(offers: [Offer], candidates: [Issue], today: Date) -> (Size, Date)? {
  claim if result is some((rank, from)) {
    today <= from and is_preferred(offers, rank, candidates, from)
  }

  claim every day: Date {
    every offer in offers {
      if today <= day and offer.serves_all(candidates, day) { has_come(result?.1, day) }
    }
  }

  var best: (Size, Date)? = none
  for rank, offer in offers {
    // Only a strictly sooner offer replaces the best, so a tie goes to the preferred one.
    invariant if best is some((at, from)) {
      today < from and is_preferred(offers, at, candidates, from)
    }

    invariant every day: Date {
      every done in 0..rank {
        if today <= day and offers[done].serves_all(candidates, day) { has_come(best?.1, day) }
      }
    }

    opening = offer.opening_of_all(candidates, today) else continue
    if opening == today { return (rank, today) }
    if not has_come(best?.1, opening) { best = (rank, opening) }
  }

  best
}
