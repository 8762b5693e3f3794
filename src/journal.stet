// A journal's whole run of issues, checked for what lookups rely on.
import ./detail { Detail, has_no_dead_end, is_dead_end }
import ./issues { Issue }

pub type Journal { pub readonly issues: List<Issue> }
  claim is_numbered(@issues)
  claim is_oldest_first(@issues)
  claim has_no_dead_end(@issues)

pub spec fn is_numbered(run: [Issue]) -> Bool {
  every at, issue in run { issue.position == at }
}

// Vague dates may overlap, but no issue ends before one that's listed ahead of it begins.
pub spec fn is_oldest_first(run: [Issue]) -> Bool {
  every later in 0..run.size {
    every earlier in 0..later { run[earlier].date.first <= run[later].date.last }
  }
}

// `position` is that of the issue to mend.
pub data Flaw { position: Size, reason: LogLine }

pub fn Journal.new(take run: List<Issue>) -> Journal fails Flaw {
  proved require is_numbered(run)
  claim succeeds == (is_oldest_first(old run) and has_no_dead_end(old run))
  claim if succeeds { result.issues == old run }

  if find_out_of_order(run) is some((position, newer)) {
    fail Flaw { position, reason: "is older than issues[{newer}]" }
  }

  if find_dead_end(run) is some((a, b, c)) { fail describe_dead_end(a, b, c) }
  Journal { issues: run }
}

// Returns the positions of an issue and of a newer one that's listed ahead of it. Comparing
// neighbors wouldn't do, since a vague date between those two can overlap them both.
fn find_out_of_order(run: [Issue]) -> (Size, Size)? {
  claim (result is none) == is_oldest_first(run)

  var newest: Size = 0
  for at, issue in run {
    invariant every done in 0..at { run[done].date.first <= run[newest].date.first }

    if issue.date.last < run[newest].date.first { return (at, newest) }
    if run[newest].date.first < issue.date.first { newest = at }
  }

  none
}

// Returns the positions of a dead end's issues. Two of them may be the same.
fn find_dead_end(run: [Issue]) -> (Size, Size, Size)? {
  claim (result is none) == has_no_dead_end(run)

  by_date = run.sorted_by(issue => issue.date.first)
  prove every issue in by_date { run.has(issue) }
  prove has_no_dead_end(by_date) == has_no_dead_end(run)
  sweep_for_dead_end(by_date)
}

fn sweep_for_dead_end(by_date: [Issue]) -> (Size, Size, Size)? {
  proved require every j in 0..by_date.size {
    every i in 0..j { by_date[i].date.first <= by_date[j].date.first }
  }

  claim (result is none) == has_no_dead_end(by_date)

  // These are the earlier issues whose dates haven't ended. A slice wouldn't do, since a long date,
  // such as a cumulative index's, would keep all that follow it in the slice.
  var unended = List<Issue>()
  for at, dated in by_date {
    invariant every a in by_date[..at] {
      every b in by_date {
        every c in by_date { not is_dead_end(a, b, c) }
      }
    }

    invariant every earlier in by_date[..at] {
      unended.has(earlier) or every later in by_date[at..] { earlier.date.last < later.date.first }
    }

    // The other two overlap this one's date.
    unended.retain(earlier => dated.date.first <= earlier.date.last)
    var end = at + 1
    while end < by_date.size and by_date[end].date.first <= dated.date.last { end += 1 }
    nearby = (copy unended) + by_date[at..end]
    prove every other in nearby { by_date.has(other) }
    prove every other in by_date {
      if dated.date.overlaps(other.date) { nearby.has(other) }
    }

    if dead_end_among(nearby, dated) is some(found) { return found }

    unended.push(dated)
  }

  none
}

fn dead_end_among(nearby: [Issue], dated: Issue) -> (Size, Size, Size)? {
  claim (result is none) == every b in nearby {
    every c in nearby { not is_dead_end(dated, b, c) }
  }

  // Nearly always, the issue has a number that none of the others shares.
  has_own_number = dated.issue is some(own)
    and nearby.all(
      other => (other.issue is some(theirs) and not theirs.overlaps(own)) or other == dated
    )
  if has_own_number { return none }

  same_number = nearby.filter(other => not Detail.issue.rules_out(other, dated))
  for b in nearby {
    if Detail.volume.rules_out(b, dated) { continue }
    for c in same_number {
      if is_dead_end(dated, b, c) { return (dated.position, b.position, c.position) }
    }
  }

  none
}

fn describe_dead_end(a: Size, b: Size, c: Size) -> Flaw {
  [first, middle, last] = [a, b, c].sorted() else panic("sorting keeps all three")
  Flaw {
    position: last,
    reason: if first < middle < last {
      "can't be told apart from both issues[{first}] and issues[{middle}] by any one detail"
    } else {
      "can't be told apart from issues[{first}]"
    },
  }
}
