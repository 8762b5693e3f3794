import ./embargo { Embargo }
import ./holding { Holding }
import ./samples { day, run_of }
import ./span { Span }

const everything: Holding = Holding {}

fn embargoed(length: Str) -> Holding { Holding { embargo: Embargo.read(length) } }

fn only(position: Size, embargo: Str = "") -> Holding {
  Holding {
    ..embargoed(embargo),
    range: Span { from: :position(position), to: :position(position) },
  }
}

// Decides for a citation that could mean either of two issues. Each holding is a source's.
fn verdict(holdings: [Holding], today: Str = "2026-10-01") -> Verdict {
  var offers = List<Offer>()
  for at in 0..holdings.size {
    offers.push(Offer { source: "", holdings: holdings[at..at + 1] })
  }

  decide(offers, run_of([("2026-03", "1", "1"), ("2026-09", "1", "2")]), day(today))
}

test "the first source that covers every issue is chosen" {
  expect verdict([everything, everything]) == :available(0)
  expect verdict([only(0), everything, everything]) == :available(1)
}

test "an embargo on the preferred source doesn't hide another" {
  expect verdict([embargoed("P5Y"), everything]) == :available(1)
  expect verdict([embargoed("P5Y"), only(1)]) == :undecided
}

test "two sources that each cover a part don't make it available" {
  expect verdict([only(0), only(1)]) == :undecided
  expect verdict([only(0, "P1Y"), only(1, "P1Y")]) == :undecided
}

test "the soonest source is named, and preference breaks a tie" {
  sources = [embargoed("P2Y"), embargoed("P1Y"), embargoed("P1Y")]
  expect verdict(sources, "2026-12-31") == :embargoed(1, day("2027-01-01"))
  expect verdict(sources, "2027-01-01") == :available(1)
  expect verdict(sources, "2028-01-01") == :available(0)
}

test "a wall that stands between the issues leaves it undecided" {
  expect verdict([embargoed("P3M")]) == :undecided
}

test "what no source ever serves isn't held" {
  expect verdict([]) == :not_held
  expect verdict([only(2)]) == :not_held
}

test "what an R wall has passed isn't held, though it once was" {
  expect verdict([embargoed("R1Y")], "2026-12-31") == :available(0)
  expect verdict([embargoed("R1Y")], "2027-01-01") == :not_held
  expect verdict([embargoed("R1Y"), everything], "2027-01-01") == :available(1)
}

test "nobody is told to wait for a day by which one of the issues has closed" {
  expect verdict([embargoed("R19M;P12M")]) == :embargoed(0, day("2027-09-01"))
  expect verdict([embargoed("R18M;P12M")]) == :undecided
  expect verdict([embargoed("R18M;P12M"), embargoed("P2Y")]) == :embargoed(1, day("2028-01-01"))
  expect verdict([embargoed("R6M;P6M")]) == :not_held
}
