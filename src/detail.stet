// Chooses what to ask for, when it matters which of several issues a citation means.
import time { Date }
import ./access
import ./holding { Offer }
import ./issues { Details, Issue, issue_agrees, volume_agrees }

// Of two details that help equally, we ask for the one that's listed first.
pub type Detail = volume | issue | date

// Returns what a citation of this issue would say, if it gave only this detail.
fn Detail.of(self, issue: Issue) -> Details {
  match self {
    :volume => Details { volume: issue.volume }
    :issue => Details { issue: issue.issue }
    :date => Details { date: issue.date }
  }
}

// Returns whether a reader who means one issue, and gives this detail of it, can't mean the other.
// A reader whose issue lacks the detail has nothing to give, and so rules out nothing.
pub fn Detail.rules_out(self, meant: Issue, other: Issue) -> Bool {
  claim result == not @of(meant).could_mean(other)

  match self {
    :volume => not volume_agrees(meant.volume, other.volume)
    :issue => not issue_agrees(meant.issue, other.issue)
    :date => not meant.date.overlaps(other.date)
  }
}

// Whichever detail we asked for, the reader of one of these issues couldn't rule out the others.
// The usual case has just two, such as an unnumbered issue with another's date and volume.
pub fn is_dead_end(a: Issue, b: Issue, c: Issue) -> Bool {
  not (a.position == b.position == c.position)
    and not (Detail.date.rules_out(a, b) or Detail.date.rules_out(a, c))
    and not (Detail.volume.rules_out(b, a) or Detail.volume.rules_out(b, c))
    and not (Detail.issue.rules_out(c, a) or Detail.issue.rules_out(c, b))
}

pub spec fn has_no_dead_end(run: [Issue]) -> Bool {
  every a in run {
    every b in run {
      every c in run { not is_dead_end(a, b, c) }
    }
  }
}

// Whichever of the issues is meant, its reader can give this detail, and that rules out another.
pub spec fn Detail.helps(self, candidates: [Issue]) -> Bool {
  every meant in candidates {
    any other in candidates { @rules_out(meant, other) }
  }
}

fn Detail.narrows(self, candidates: [Issue]) -> Bool {
  claim result == @helps(candidates)

  // Thousands of issues may have one value, so only distinct values are tried.
  values = Set.of(candidates.map(issue => @of(issue)))
  values.all(value => candidates.any(other => not value.could_mean(other)))
}

// Counts the issues whose citations would still be undecided if they had this detail.
fn Detail.leaves_undecided(self, offers: [Offer], candidates: [Issue], today: Date) -> Int {
  var count = 0
  for _, group in candidates.group_by(issue => @of(issue)) {
    if access.decide(offers, group, today) is :undecided { count += group.size }
  }

  count
}

// Of the details that help every reader, returns the likeliest to settle the answer.
pub fn most_useful(offers: [Offer], candidates: [Issue], today: Date) -> Detail? {
  claim if result is some(detail) { detail.helps(candidates) }
  claim if result is none {
    every detail in Detail.all { not detail.helps(candidates) }
  }

  useful = Detail.all.filter(detail => detail.narrows(candidates))
  useful.min_by(detail => detail.leaves_undecided(offers, candidates, today))
}
