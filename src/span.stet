// A stretch of a journal's run, such as a subscription's range or a gap in it.
import time { Date }
import ./issues { Details, Issue, agrees }

// A span includes its bounds. A volume or an issue becomes a position, since its number may be used
// again after a renaming, and its name has no order.
pub type Bound = open | day(Date) | position(Size)
pub data Span { from: Bound = :open, to: Bound = :open }

// Returns whether all of the issue is inside. One dated 2020-12/2021-01 isn't inside 2020.
pub fn Span.contains(self, issue: Issue) -> Bool {
  @has_begun(issue.position, issue.date.first) and not @has_ended(issue.position, issue.date.last)
}

// Returns whether any of the issue is inside.
pub fn Span.touches(self, issue: Issue) -> Bool {
  claim if @contains(issue) { result }

  @has_begun(issue.position, issue.date.last) and not @has_ended(issue.position, issue.date.first)
}

fn Span.has_begun(self, position: Size, day: Date) -> Bool {
  match @from {
    :open => true
    :day(first) => first <= day
    :position(first) => first <= position
  }
}

fn Span.has_ended(self, position: Size, day: Date) -> Bool {
  match @to {
    :open => false
    :day(last) => last < day
    :position(last) => last < position
  }
}

pub table SpanError | reason: Literal {
  no_such_issue     | "names an issue that the journal doesn't list"
  ambiguous         | "could mean several places in the journal's run, so it needs more detail"
  backward          | "ends before it begins"
}

// Returns the span from the start of `from` to the end of `to`. An end with no details is open.
pub fn between(from: Details, to: Details, run: [Issue]) -> Span fails SpanError {
  span = Span { from: extent(from, run).from, to: extent(to, run).to }
  is_backward = match (span.from, span.to) {
    (:open, _) | (_, :open) => false
    (:day(first), :day(last)) => last < first
    (:position(end), _) | (_, :position(end)) => not span.touches(run[end])
  }

  if is_backward { fail :backward }
  span
}

// A date by itself needn't have an issue, so that a subscription can end in the future.
fn extent(details: Details, run: [Issue]) -> Span fails SpanError {
  if details.volume is none and details.issue is none {
    date = details.date else return Span {}
    return Span { from: :day(date.first), to: :day(date.last) }
  }

  named = details.candidates(run)
  first = named.first()?.position else fail :no_such_issue
  last = named[named.size - 1].position
  if last - first + 1 != named.size or repeats_a_number(details, named) { fail :ambiguous }
  Span { from: :position(first), to: :position(last) }
}

// This catches neighbors that are numbered alike, as where a journal started again. Only a bound
// that names several volumes may take in the same number from each.
fn repeats_a_number(bound: Details, named: [Issue]) -> Bool {
  volumes = named.group_by(issue => if bound.volume is none { none } else { issue.volume })
  volumes.any((volume, these) => {
    volumes.any((other, those) => agrees(volume, other) and share_a_number(these, those))
  })
}

fn share_a_number(these: [Issue], those: [Issue]) -> Bool {
  these.any(a => {
    a.number is not none and those.any(b => a.position != b.position and agrees(a.number, b.number))
  })
}
