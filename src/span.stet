// A stretch of a journal's run, such as a subscription's range or a gap in it.
import time { Date }
import ./issues { Details, Issue, volume_agrees }

// A span includes its bounds. A volume or an issue becomes a position, since its number may be used
// again after a renaming, and its name has no order.
pub type Bound = open | day(Date) | position(Size)

pub data Span { from: Bound = :open, to: Bound = :open }
  where not (from is :day(first) and to is :day(last) and last < first)

// The span takes in this day of the issue at this position.
pub spec fn Span.has(self, at: Size, day: Date) -> Bool {
  (if @from is :day(first) { first <= day })
    and (if @from is :position(first) { first <= at })
    and (if @to is :day(last) { day <= last })
    and (if @to is :position(last) { at <= last })
}

// Returns whether all of the issue is inside. One dated 2020-12/2021-01 isn't inside 2020.
pub fn Span.contains(self, issue: Issue) -> Bool {
  claim result == every day: Date {
    if issue.date.has(day) { @has(issue.position, day) }
  }

  @has_begun(issue.position, issue.date.first) and not @has_ended(issue.position, issue.date.last)
}

// Returns whether any of the issue is inside.
pub fn Span.touches(self, issue: Issue) -> Bool {
  claim if @contains(issue) { result }
  claim result == any day: Date { issue.date.has(day) and @has(issue.position, day) }

  @has_begun(issue.position, issue.date.last) and not @has_ended(issue.position, issue.date.first)
}

fn Span.has_begun(self, position: Size, day: Date) -> Bool {
  match @from {
    :open => true
    :day(first) => first <= day
    :position(first) => first <= position
  }
}

fn Span.has_ended(self, position: Size, day: Date) -> Bool {
  match @to {
    :open => false
    :day(last) => last < day
    :position(last) => last < position
  }
}

pub type SpanError = bad_from(EndError) | bad_to(EndError) | backward

pub table EndError | reason: Literal {
  no_such_issue    | "names an issue that the journal doesn't list"
  ambiguous        | "could mean several places in the journal's run, so it needs more detail"
}

pub fn SpanError.reason(self) -> Literal {
  match self {
    :bad_from(error) | :bad_to(error) => error.reason
    :backward => "ends before it begins"
  }
}

// What a catalog means by `from` and `to`, for one day of the issue at `at`.
pub spec fn is_between(from: Details, to: Details, run: [Issue], at: Size, day: Date) -> Bool {
  is_from(from, run, at, day) and is_up_to(to, run, at, day)
}

pub spec fn is_from(from: Details, run: [Issue], at: Size, day: Date) -> Bool {
  if from.volume is none and from.issue is none {
    return if from.date is some(date) { date.first <= day }
  }

  any named in 0..run.size { named <= at and from.could_mean(run[named]) }
}

pub spec fn is_up_to(to: Details, run: [Issue], at: Size, day: Date) -> Bool {
  if to.volume is none and to.issue is none {
    return if to.date is some(date) { day <= date.last }
  }

  any named in 0..run.size { at <= named and to.could_mean(run[named]) }
}

// Returns the span from the start of `from` to the end of `to`. An end with no details is open.
pub fn between(from: Details, to: Details, run: [Issue]) -> Span fails SpanError {
  claim if succeeds {
    every at: Size {
      every day: Date { result.has(at, day) == is_between(from, to, run, at, day) }
    }
  }

  start = (extent(from, run).from) catch e { fail :bad_from(e) }
  end = (extent(to, run).to) catch e { fail :bad_to(e) }
  is_backward = match (start, end) {
    (:open, _) | (_, :open) => false
    (:day(first), :day(last)) => last < first
    (:position(at), _) | (_, :position(at)) => not Span { from: start, to: end }.touches(run[at])
  }

  if is_backward { fail :backward }
  Span { from: start, to: end }
}

// A date by itself needn't have an issue, so that a subscription can end in the future.
fn extent(details: Details, run: [Issue]) -> Span fails EndError {
  claim if succeeds {
    every at: Size {
      every day: Date {
        Span { from: result.from }.has(at, day) == is_from(details, run, at, day)
          and Span { to: result.to }.has(at, day) == is_up_to(details, run, at, day)
      }
    }
  }

  if details.volume is none and details.issue is none {
    date = details.date else return Span {}
    return Span { from: :day(date.first), to: :day(date.last) }
  }

  first = run.find_where(issue => details.could_mean(issue)) else fail :no_such_issue
  last = run.find_last_where(issue => details.could_mean(issue)) else panic("one was found")
  named = run[first..last + 1]
  if not named.all(issue => details.could_mean(issue)) or repeats_a_number(details, named) {
    fail :ambiguous
  }

  Span { from: :position(first), to: :position(last) }
}

// This catches neighbors that are numbered alike, as where a journal started again. Only a bound
// that names several volumes may take in the same number from each.
fn repeats_a_number(bound: Details, named: [Issue]) -> Bool {
  volumes = named.group_by(issue => if bound.volume is none { none } else { issue.volume })
  volumes.any((volume, these) => {
    volumes.any((other, those) => {
      volume_agrees(volume, other) and share_a_number(bound, these, those)
    })
  })
}

// Parts such as 10/1 and 10/2 can't mean each other, so a whole volume may take in both. But a
// bound at issue 10 could be at either.
fn share_a_number(bound: Details, these: [Issue], those: [Issue]) -> Bool {
  these.any(a => {
    a.issue is some(number) and those.any(b => {
      a.position != b.position
        and b.issue is some(other)
        and if bound.issue is none { other.is_found_by(number) } else { other.overlaps(number) }
    })
  })
}
