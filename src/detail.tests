import ./holding { Holding }
import ./samples { day, run_of }
import ./span { Span }

// The only source holds the issues from position `first` on.
fn asked_for(first: Size, covers: [(Str, Str, Str)]) -> Detail? {
  holdings = [Holding { range: Span { from: :position(first) } }]
  most_useful([Offer { source: "", holdings }], run_of(covers), day("2030-01-01"))
}

test "the volume is asked for if the subscription begins with one" {
  expect asked_for(2, [("2020-03", "1", "1"), ("2020-09", "1", "2"), ("2021-03", "2", "1")])
    == :volume
}

test "the issue is asked for if it begins partway through the cited volume" {
  expect asked_for(1, [("2020-03", "1", "1"), ("2020-09", "1", "2")]) == :issue
}

test "the date is asked for if the numbering started again" {
  expect asked_for(1, [("2020-03", "1", "1"), ("2025-03", "1", "1")]) == :date
}

test "a detail that settles it is preferred to ones that only narrow it" {
  expect asked_for(1, [("2020-03", "1", "1"), ("2020-09", "1", "2"), ("2021-03", "2", "1")])
    == :date
}

test "nothing is asked for if nothing would help" {
  expect asked_for(1, [("2020", "1", "1-2"), ("2020-09", "1", "2")]) is none
}

test "a detail that one of the issues lacks isn't asked for" {
  expect asked_for(1, [("2020-03", "1", "1"), ("2020-06", "1", "")]) == :date
  expect asked_for(1, [("2020-03", "1", "1"), ("2020-06", "", "2")]) == :issue
}

test "a detail isn't asked for if one issue's would still fit them all" {
  expect asked_for(1, [("2020-03", "1", "1-2"), ("2020-06", "1", "1"), ("2020-09", "1", "2")])
    == :date
  expect asked_for(1, [("2020-03", "1", "1"), ("2020-09", "2", "1"), ("2020", "1", "Index")])
    == :volume
}
