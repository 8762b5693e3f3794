fn finds(cited: Str, printed: Str) -> Bool? {
  (try IssueLabel.read(printed)).is_found_by(try IssueLabel.read(cited))
}

test "a falling pair is found by either number, a range that has either, or the same pair" {
  cited = each("52", "1", "1.0", "1-3", "50/53", "1/52", "52/1", "52-01", "52 – 1")
  expect finds(cited, each("52/1", "52-1")) == true
}

test "the numbers between a falling pair's don't find it, and nor does another pair" {
  expect finds(each("2", "2-51", "53", "52/2", "51/1", "Suppl"), "52/1") == false
}

test "a falling pair that's cited finds nothing else" {
  expect finds("10/1", each("10", "1", "1-10", "1/10", "10/2", "Suppl")) == false
}

test "a falling pair reads back from its text" (second: u32, drop: u32) {
  pair = IssueLabel.falling(FallingPair { first: Int(second) + drop + 1, second })
  expect IssueLabel.read(pair.text()) == pair
}

test "a number below 1000, a slash and a year from 1500 to 2999 are just that number" {
  number = each(0, 3, 999)
  expect IssueLabel.read("{number}{each("/", " / ")}{each("1500", "2020", "2999")}")
    == :plain(:numbers(Numbers { first: number, last: number }))
}

test "any other pair that rises is still a range" {
  (first, separator, last) = each(
    (999, "/", 1000),
    (3, "/", 1499),
    (3, "/", 3000),
    (1000, "/", 2020),
    (3, "-", 2020),
    (3, "–", 2020),
  )
  range = IssueLabel.plain(:numbers(Numbers { first, last }))
  expect IssueLabel.read("{first}{separator}{last}") == range
  expect IssueLabel.read(range.text()) == range
}
