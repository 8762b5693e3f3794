// What a source holds of a journal, and when each issue opens to readers.
import time { Date }
import ./embargo { Embargo }
import ./issues { Issue }
import ./link { Link }
import ./span { Span }

pub data Holding {
  range: Span = Span {},
  gaps: List<Span> = [],
  embargo: Embargo? = none,
  url: Link? = none,
}

// Where an issue's date is vague, each doubt counts against access.
pub spec fn Holding.serves(self, issue: Issue, day: Date) -> Bool {
  @range.contains(issue)
    and not @gaps.any(gap => gap.touches(issue))
    and issue.date.first <= day
    and not (@embargo is some(walls) and walls.withholds(issue.date, day))
}

// Every answer is proved to follow from `serves`, so a P wall of length zero changes none.
pub proof fn empty_embargo_changes_nothing(held: Holding, issue: Issue, day: Date) {
  require held.embargo is some(walls) and walls.opening.length == 0
  claim held.serves(issue, day)
    == (Holding { ..held, embargo: none }.serves(issue, day)
      and if held.embargo?.closing is some(wall) { wall.spans(issue.date.first, day) })
}

// Nor does a link, since it plays no part in `serves`.
pub proof fn link_changes_nothing(held: Holding, url: Link?, issue: Issue, day: Date) {
  claim held.serves(issue, day) == Holding { ..held, url }.serves(issue, day)
}

// An opening is the first day of access from a given day on, or none if that never comes.
pub fn has_come(opening: Date?, day: Date) -> Bool { opening is some(first) and first <= day }

fn sooner(a: Date?, b: Date?) -> Date? {
  if b is some(day) and not has_come(a, day) { b } else { a }
}

fn later(a: Date, b: Date) -> Date {
  if a < b { b } else { a }
}

fn Holding.opening(self, issue: Issue, from: Date) -> Date? {
  claim if result is some(first) { from <= first and @serves(issue, first) }
  claim every day: Date {
    if from <= day and @serves(issue, day) { has_come(result, day) }
  }

  if not @range.contains(issue) or @gaps.any(gap => gap.touches(issue)) { return none }
  published = later(from, issue.date.first)
  walls = @embargo else return published
  first = later(published, try walls.opening.passes_on(issue.date.last))
  if has_come(walls.closing?.passes_on(issue.date.first), first) { none } else { first }
}

// All that one source holds of one journal, such as a backfile and a current subscription.
pub data Offer { source: Str, holdings: [Holding] }

pub spec fn Offer.serves(self, issue: Issue, day: Date) -> Bool {
  any holding in @holdings { holding.serves(issue, day) }
}

pub spec fn Offer.serves_all(self, candidates: [Issue], day: Date) -> Bool {
  every issue in candidates { @serves(issue, day) }
}

pub fn Offer.opening(self, issue: Issue, from: Date) -> Date? {
  claim if result is some(first) { from <= first and @serves(issue, first) }
  claim every day: Date {
    if from <= day and @serves(issue, day) { has_come(result, day) }
  }

  var earliest: Date? = none
  for at, holding in @holdings {
    invariant every day: Date {
      every done in @holdings[..at] {
        if from <= day and done.serves(issue, day) { has_come(earliest, day) }
      }
    }

    earliest = sooner(earliest, holding.opening(issue, from))
  }

  earliest
}

fn Offer.has_closing_wall(self) -> Bool { @holdings.any(held => held.embargo?.closing is not none) }

pub fn Offer.opening_of_all(self, candidates: [Issue], from: Date) -> Date? {
  claim if result is some(first) { from <= first and @serves_all(candidates, first) }
  claim every day: Date {
    if from <= day and @serves_all(candidates, day) { has_come(result, day) }
  }

  // One issue may close while we wait for another, so go on until none puts the day off.
  var first = from
  loop {
    invariant from <= first and every day: Date {
      if from <= day and @serves_all(candidates, day) { first <= day }
    }

    tried = first
    for at, issue in candidates {
      invariant tried <= first and every day: Date {
        if from <= day and @serves_all(candidates, day) { first <= day }
      }

      invariant if first == tried or not @has_closing_wall() {
        @serves_all(candidates[..at], first)
      }

      first = try @opening(issue, first)
    }

    if first == tried or not @has_closing_wall() { return first }
  }
}

pub spec fn Holding.links_to_all(self, candidates: [Issue], day: Date) -> Bool {
  @url is not none and every issue in candidates { @serves(issue, day) }
}

pub spec fn Offer.is_link_for(self, url: Link?, candidates: [Issue], day: Date) -> Bool {
  if url is none {
    return every held in @holdings { not held.links_to_all(candidates, day) }
  }

  any at, held in @holdings {
    held.url == url
      and held.links_to_all(candidates, day)
      and every earlier in 0..at { not @holdings[earlier].links_to_all(candidates, day) }
  }
}

// Holdings that only cover the issues together give no link, since either might be the wrong one.
pub fn Offer.link_for(self, candidates: [Issue], day: Date) -> Link? {
  claim @is_link_for(result, candidates, day)

  @holdings.first_where(held => {
    held.url is not none and candidates.all(issue => held.opening(issue, day) == day)
  })?.url
}
