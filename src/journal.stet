// A journal's whole run of issues, checked for what lookups rely on.
import ./detail { Detail }
import ./issues { Issue }

pub type Journal { pub readonly issues: List<Issue> }
  claim is_numbered(@issues)
  claim is_oldest_first(@issues)

pub spec fn is_numbered(run: [Issue]) -> Bool {
  every at, issue in run { issue.position == at }
}

// Vague dates may overlap, but no issue ends before one that's listed ahead of it begins.
pub spec fn is_oldest_first(run: [Issue]) -> Bool {
  every later in 0..run.size {
    every earlier in 0..later { run[earlier].date.first <= run[later].date.last }
  }
}

// Each number is an issue's position.
pub type Flaw = out_of_order(issue: Size, newer: Size) | twins(issue: Size, other: Size)

pub fn Journal.new(take run: List<Issue>) -> Journal fails Flaw {
  proved require is_numbered(run)
  claim if succeeds { result.issues == old run }

  if find_out_of_order(run) is some((issue, newer)) { fail :out_of_order(issue, newer) }
  if find_twins(run) is some((other, issue)) { fail :twins(issue, other) }
  Journal { issues: run }
}

// Returns the positions of an issue and of a newer one that's listed ahead of it. Comparing
// neighbors wouldn't do, since a vague date between those two can overlap them both.
fn find_out_of_order(run: [Issue]) -> (Size, Size)? {
  claim (result is none) == is_oldest_first(run)

  var newest: Size = 0
  for at, issue in run {
    invariant newest == 0 or newest < at
    invariant every done in 0..at { run[done].date.first <= run[newest].date.first }
    invariant is_oldest_first(run[..at])

    if issue.date.last < run[newest].date.first { return (at, newest) }
    if run[newest].date.first < issue.date.first { newest = at }
  }

  none
}

// Returns the positions of two issues that no citation could choose between.
fn find_twins(run: [Issue]) -> (Size, Size)? {
  by_date = run.sorted_by(issue => issue.date.first)
  for at, issue in by_date {
    for other in by_date[at + 1..] {
      if issue.date.last < other.date.first { break }
      if not Detail.all.any(kind => kind.tells_apart(issue, other)) {
        return (issue.position, other.position)
      }
    }
  }

  none
}
