import ./samples { awkward_run, cite }

fn meant_by(details: Details) -> List<Size> {
  details.candidates(awkward_run()).map(issue => issue.position)
}

test "a citation with no details could mean any issue" {
  expect meant_by(Details {}) == [0, 1, 2, 3, 4]
}

test "a date could mean any issue whose own date overlaps it" {
  expect meant_by(cite("2020")) == [0, 1]
  expect meant_by(cite("2021")) == [1, 2, 3]
  expect meant_by(cite("2020-03-31")) == [0]
  expect meant_by(cite("2020-04-01")).is_empty()
}

test "either number of a double issue finds it" {
  expect meant_by(cite("", "1", each("2", "3", "2/3"))) == [1]
}

test "a volume number that was used twice could mean either, until a date says which" {
  expect meant_by(cite("", "1", "1")) == [0, 4]
  expect meant_by(cite("2022", "1", "1")) == [4]
}

test "an unnumbered issue doesn't stand in for one that isn't listed" {
  expect meant_by(cite("", "2")) == [2, 3]
  expect meant_by(cite("", "2", "9")).is_empty()
}
