import ./samples { day }

fn lifted(embargo: Str, published: Str) -> Date? {
  (Embargo.read(embargo) else panic("that isn't an embargo")).opening.passes_on(day(published))
}

test "a wall moves by the day, the month or the year" {
  expect lifted("P365D", "2026-03-15") == day("2027-03-15")
  expect lifted("P12M", "2026-03-15") == day("2027-03-01")
  expect lifted("P1Y", "2026-03-15") == day("2027-01-01")
}

test "leap days and short months are counted" {
  expect lifted("P365D", "2023-03-15") == day("2024-03-14")
  expect lifted("P1M", "2026-01-31") == day("2026-02-01")
}

test "an embargo that outlasts the calendar never lifts" {
  expect lifted(each("P1D", "P1M", "P1Y", "P4294967295Y"), "9999-12-31") is none
}

test "other notations are refused" {
  expect Embargo.read(each("", "P", "PY", "1Y", "P-1Y", "P1W", "P1YY")) is none
}

test "an R wall may stand alone, or before a P wall" {
  decade = Wall { length: 10, unit: :years }
  expect Embargo.read("R10Y") == Embargo { closing: decade, opening: no_wall }
  expect Embargo.read("R10Y;P30D")
    == Embargo { closing: decade, opening: Wall { length: 30, unit: :days } }
}

test "an empty R wall is refused, and so is any other pair of walls" {
  text = each("R0Y", "R0D;P1D", "P6M;R2Y", "R2Y;R1Y", "P1Y;P2Y", "R2Y;", ";P6M", "R2Y;P6M;P1D")
  expect Embargo.read(text) is none
}

test "an embargo reads back from its text" (embargo: Embargo) {
  expect Embargo.read(embargo.text()) == embargo
}
