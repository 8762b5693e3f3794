import ./samples { awkward_run, day }

fn openings(holdings: [Holding], from: Str = "2000-01-01") -> List<Text> {
  offer = Offer { source: "Archive", holdings }
  awkward_run().map(issue => offer.opening(issue, day(from))?.text() else "never")
}

test "with no embargo, an issue opens when its date begins" {
  expect openings([Holding {}])
    == ["2020-03-01", "2020-12-01", "2021-06-15", "2021-01-01", "2022-03-01"]
}

test "an issue that's already open opens on the day that the search starts" {
  expect openings([Holding {}], from: "2021-02-01")
    == ["2021-02-01", "2021-02-01", "2021-06-15", "2021-02-01", "2022-03-01"]
}

test "an embargo counts from the end of an issue's date" {
  expect openings([Holding { embargo: Embargo.read("P1Y") }])
    == ["2021-01-01", "2022-01-01", "2022-01-01", "2022-01-01", "2023-01-01"]
}

test "an issue in a gap or outside the range never opens" {
  holding = Holding {
    range: Span { to: :position(3) },
    gaps: [Span { from: :day(day("2020-12-01")), to: :day(day("2020-12-31")) }],
  }

  expect openings([holding]) == ["2020-03-01", "never", "2021-06-15", "2021-01-01", "never"]
}

test "a backfile isn't hidden by an embargo on the same source's subscription" {
  var holdings = [
    Holding { embargo: Embargo.read("P5Y") },
    Holding { range: Span { to: :position(0) } },
  ]
  if each(false, true) { holdings.reverse() }
  expect openings(holdings)[..2] == ["2020-03-01", "2026-01-01"]

  offer = Offer { source: "Archive", holdings }
  expect offer.opening_of_all(awkward_run(), day("2000-01-01")) == day("2027-01-01")
}

test "an R wall counts from the start of an issue's date" {
  expect openings([Holding { embargo: Embargo.read("R2Y") }], from: "2022-01-01")
    == ["never", "never", "2022-01-01", "2022-01-01", "2022-03-01"]
}

test "an issue that closes may open again through the same source's backfile" {
  holdings = [Holding { embargo: Embargo.read("R2Y") }, Holding { embargo: Embargo.read("P3Y") }]
  offer = Offer { source: "Archive", holdings }
  expect offer.opening_of_all(awkward_run()[..4], day("2020-01-01")) == day("2021-06-15")

  run = each(awkward_run(), awkward_run().reversed())
  expect offer.opening_of_all(run, day("2020-01-01")) == day("2025-01-01")
}
