// Chooses what to ask for, when it matters which of several issues a citation means.
import time { Date }
import ./access
import ./holding { Offer }
import ./issues { Details, Issue }
import ./label { Label }

// Of two details that help equally, we ask for the one that's listed first.
pub type Detail = volume | issue | date

// Returns what a citation of this issue would say, if it gave only this detail.
fn Detail.of(self, issue: Issue) -> Details {
  match self {
    :volume => Details { volume: issue.volume }
    :issue => Details { issue: issue.number }
    :date => Details { date: issue.date }
  }
}

fn are_apart(a: Details, b: Details) -> Bool {
  (a.date is some(first) and b.date is some(second) and not first.overlaps(second))
    or labels_differ(a.volume, b.volume)
    or labels_differ(a.issue, b.issue)
}

fn labels_differ(a: Label?, b: Label?) -> Bool {
  if a is some(first) and b is some(second) { not first.overlaps(second) } else { a != b }
}

pub fn Detail.tells_apart(self, a: Issue, b: Issue) -> Bool { are_apart(@of(a), @of(b)) }

fn Detail.narrows(self, candidates: [Issue]) -> Bool {
  claim result == any a in candidates {
    any b in candidates { @tells_apart(a, b) }
  }

  // Thousands of issues may have one value, so only distinct values are compared.
  values = Set.of(candidates.map(issue => @of(issue)))
  values.any(a => values.any(b => are_apart(a, b)))
}

// Counts the issues whose citations would still be undecided if they had this detail.
fn Detail.leaves_undecided(self, offers: [Offer], candidates: [Issue], today: Date) -> Int {
  var count = 0
  for _, group in candidates.group_by(issue => @of(issue)) {
    if access.decide(offers, group, today) is :undecided { count += group.size }
  }

  count
}

// Returns the detail that's likeliest to settle the answer, or none if the issues are all alike.
pub fn most_useful(offers: [Offer], candidates: [Issue], today: Date) -> Detail? {
  claim if result is some(detail) {
    any a in candidates {
      any b in candidates { detail.tells_apart(a, b) }
    }
  }

  useful = Detail.all.filter(detail => detail.narrows(candidates))
  useful.min_by(detail => detail.leaves_undecided(offers, candidates, today))
}
