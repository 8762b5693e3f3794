// Chooses what to ask for, when it matters which of several issues a citation means.
import time { Date }
import ./access
import ./holding { Offer }
import ./issues { Details, Issue, agrees }
import ./label { Label }

// Of two details that help equally, we ask for the one that's listed first.
pub type Detail = volume | issue | date

// Returns what a citation of this issue would say, if it gave only this detail.
fn Detail.of(self, issue: Issue) -> Details {
  match self {
    :volume => Details { volume: issue.volume }
    :issue => Details { issue: issue.number }
    :date => Details { date: issue.date }
  }
}

// Returns whether a reader who means one issue, and gives this detail of it, can't mean the other.
// A reader whose issue lacks the detail has nothing to give, and so rules out nothing.
pub fn Detail.rules_out(self, meant: Issue, other: Issue) -> Bool {
  claim result == not @of(meant).could_mean(other)

  match self {
    :volume => not agrees(meant.volume, other.volume)
    :issue => not agrees(meant.number, other.number)
    :date => not meant.date.overlaps(other.date)
  }
}

// Whichever detail we asked for, the reader of one of these issues couldn't rule out the others.
// The usual case has just two, such as an unnumbered issue with another's date and volume.
pub fn is_dead_end(a: Issue, b: Issue, c: Issue) -> Bool {
  not (a.position == b.position == c.position)
    and not (Detail.date.rules_out(a, b) or Detail.date.rules_out(a, c))
    and not (Detail.volume.rules_out(b, a) or Detail.volume.rules_out(b, c))
    and not (Detail.issue.rules_out(c, a) or Detail.issue.rules_out(c, b))
}

pub spec fn has_no_dead_end(run: [Issue]) -> Bool {
  every a in run {
    every b in run {
      every c in run { not is_dead_end(a, b, c) }
    }
  }
}

fn are_apart(a: Details, b: Details) -> Bool {
  (a.date is some(first) and b.date is some(second) and not first.overlaps(second))
    or labels_differ(a.volume, b.volume)
    or labels_differ(a.issue, b.issue)
}

fn labels_differ(a: Label?, b: Label?) -> Bool {
  if a is some(first) and b is some(second) { not first.overlaps(second) } else { a != b }
}

fn Detail.tells_apart(self, a: Issue, b: Issue) -> Bool { are_apart(@of(a), @of(b)) }

fn Detail.narrows(self, candidates: [Issue]) -> Bool {
  claim result == any a in candidates {
    any b in candidates { @tells_apart(a, b) }
  }

  // Thousands of issues may have one value, so only distinct values are compared.
  values = Set.of(candidates.map(issue => @of(issue)))
  values.any(a => values.any(b => are_apart(a, b)))
}

// Counts the issues whose citations would still be undecided if they had this detail.
fn Detail.leaves_undecided(self, offers: [Offer], candidates: [Issue], today: Date) -> Int {
  var count = 0
  for _, group in candidates.group_by(issue => @of(issue)) {
    if access.decide(offers, group, today) is :undecided { count += group.size }
  }

  count
}

// Returns the detail that's likeliest to settle the answer, or none if the issues are all alike.
pub fn most_useful(offers: [Offer], candidates: [Issue], today: Date) -> Detail? {
  claim if result is some(detail) {
    any a in candidates {
      any b in candidates { detail.tells_apart(a, b) }
    }
  }

  useful = Detail.all.filter(detail => detail.narrows(candidates))
  useful.min_by(detail => detail.leaves_undecided(offers, candidates, today))
}
