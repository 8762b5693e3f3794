import ./samples { awkward_run, cite, run_of }

fn inside(from: Details, to: Details) -> List<Size> {
  span = between(from, to, awkward_run())
  awkward_run().filter(issue => span.contains(issue)).map(issue => issue.position)
}

test "a span includes both ends, and either may be open" {
  expect inside(cite(""), cite("")) == [0, 1, 2, 3, 4]
  expect inside(cite("", "1", "3"), cite("", "2", "1")) == [1, 2]
  expect inside(cite("2021"), cite("2099")) == [2, 3, 4]
  expect inside(cite("2021-06-15"), cite("2021-06-15")) == [2]
}

test "a span of volumes follows publication, even where the numbers start again" {
  expect inside(cite("", "2"), cite("")) == [2, 3, 4]
  expect inside(cite(""), cite("", "2")) == [0, 1, 2, 3]
}

test "an issue that straddles a date bound is touched, but isn't contained" {
  run = awkward_run()
  year = cite(each("2020", "2021"))
  span = between(year, year, run)
  expect span.touches(run[1]) and not span.contains(run[1])
  expect not span.touches(run[4])
}

test "a bound has to name one place in the run" {
  expect between(cite("", "3"), cite(""), awkward_run()) fails :bad_from(:no_such_issue)
  expect between(cite(""), cite("", "1"), awkward_run()) fails :bad_to(:ambiguous)
  expect inside(cite(""), cite("2020", "1")) == [0, 1]

  relaunched = run_of([("2020", "1", "1"), ("2021", "1", "1")])
  expect between(cite(""), cite("", "1"), relaunched) fails :bad_to(:ambiguous)
}

test "a bound can't mean two neighbors that share a number, however it's printed" {
  doubled = run_of([("2020", each("1", "1-2"), each("1", "1-2")), ("2021", "1", "1")])
  expect between(cite("", "1", each("", "1")), cite(""), doubled) fails :bad_from(:ambiguous)

  annual = run_of([("2020", "1", "1"), ("2021", "2", "1")])
  expect between(cite("", "", "1"), cite(""), annual) fails :bad_from(:ambiguous)
}

test "if both ends are at fault, the first is reported" {
  expect between(cite("", "3"), cite("", "1"), awkward_run()) fails :bad_from(:no_such_issue)
}

test "a span can't run backward" {
  from = each(cite("2021"), cite("", "2"))
  to = each(cite("2020-03"), cite("2020", "1", "1"))
  expect between(from, to, awkward_run()) fails :backward
}

test "a bound may be a range of volumes" {
  run = run_of([("2020", "1", "1"), ("2021", "2", "1"), ("2022", "3", "1")])
  expect between(cite("", "1-2"), cite("", "1-2"), run)
    == Span { from: :position(0), to: :position(1) }
}

test "either number of a falling pair is a bound, unless another issue has it too" {
  run = run_of([("2020", "1", "51"), ("2020/2021", "1", "52/1"), ("2021", "2", "52")])
  end = cite("", "", each("1", "52-1"))
  expect between(end, end, run) == Span { from: :position(1), to: :position(1) }
  expect between(cite("", "", "52"), cite(""), run) fails :bad_from(:ambiguous)

  wrapped = run_of([("2020-01", "1", "1"), ("2020-12", "1", "52/1")])
  expect between(cite("", "1", each("", "1")), cite(""), wrapped) fails :bad_from(:ambiguous)
}

test "a volume takes in the parts of a number, but that number could mean either" {
  run = run_of([("2020", "1", "10/1"), ("2020", "1", "10/2")])
  expect between(cite("", "1"), cite("", "1"), run) == Span { from: :position(0), to: :position(1) }
  expect between(cite(""), cite("", each("", "1"), "10"), run) fails :bad_to(:ambiguous)
}
