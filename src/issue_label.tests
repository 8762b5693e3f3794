import random
import ./draw { one_of }
import ./label { Numbers }

fn finds(cited: Str, printed: Str) -> Bool? {
  (try IssueLabel.read(printed)).is_found_by(try IssueLabel.read(cited))
}

test "a falling pair is found by either number, a range that has either, or the same pair" {
  cited = each("52", "1", "1.0", "1-3", "50/53", "1/52", "52/1", "52-01", "52 – 1")
  expect finds(cited, each("52/1", "52-1")) == true
}

test "the numbers between a falling pair's don't find it, and nor does another pair" {
  expect finds(each("2", "2-51", "53", "52/2", "51/1", "Suppl"), "52/1") == false
}

test "a falling pair that's cited finds nothing else" {
  expect finds("10/1", each("10", "1", "1-10", "1/10", "10/2", "Suppl")) == false
}

test "a falling pair reads back from its text" (second: u32, drop: u32) {
  pair = IssueLabel.falling(FallingPair { first: Int(second) + drop + 1, second })
  expect IssueLabel.read(pair.text()) == pair
}

test "a number below 1000, a slash and a year from 1500 to 2999 are just that number" {
  number = each(0, 3, 999)
  expect IssueLabel.read("{number}{each("/", " / ")}{each("1500", "2020", "2999")}")
    == :plain(:numbers(Numbers { first: number, last: number }))
}

test "any other pair that rises is still a range" {
  (first, separator, last) = each(
    (999, "/", 1000),
    (3, "/", 1499),
    (3, "/", 3000),
    (1000, "/", 2020),
    (3, "-", 2020),
    (3, "–", 2020),
  )
  range = IssueLabel.plain(:numbers(Numbers { first, last }))
  expect IssueLabel.read("{first}{separator}{last}") == range
  expect IssueLabel.read(range.text()) == range
}

test "numbers that count up are their plain range, however they're joined" (seed: u64) {
  var rng = random.new(seed)
  first = one_of(edit rng, [0, 8, 997, 1498, 2019]) + rng.below(3)
  last = first + rng.between(1, 5)
  spaces = ["", "", " ", "\t ", "\u{a0}"]
  var text = "{first}"
  for number in first + 1..=last {
    joiner = one_of(edit rng, ["-", "–", "—", "\u{2011}", "/", "&", "+", "and", "And", "AND"])
    text.add("{one_of(edit rng, spaces)}{joiner}{one_of(edit rng, spaces)}{number}")
  }

  range = Label.numbers(Numbers { first, last })
  expect (Label.read(text), text) == (range, text)
  expect IssueLabel.read(text) == :plain(range)
  if last < 1000 {
    expect IssueLabel.read("{text}/{rng.between(1500, 2999)}") == :plain(range)
  }
}

test "a year is ignored after any pair of numbers below 1000" {
  (first, second) = (each(0, 3, 52, 999), each(0, 3, 4, 999))
  pair = "{first}{each("/", "-", " – ", "—", "\u{2011}")}{second}"
  expect IssueLabel.read(pair + each("/1500", " / 2999")) == IssueLabel.read("{first}-{second}")
}

test "nothing else is taken off an issue as its year" {
  name = each(
    "3-4/1499",
    "3-4/3000",
    "3-4-2020",
    "3/4 & 2020",
    "999-1000/2020",
    "1000/1/2020",
    "5 & 7/2020",
    "3-4/2020/2021",
    "2020/3-4",
    "suppl/2020",
    "/2020",
  )
  expect IssueLabel.read(name) == :plain(:named(name))
}
