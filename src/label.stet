// What a volume is called. issue_label builds on it.
import ./names
import ./numeral

// A plain number is a range of one, a double issue such as 3-4 is a longer one, and anything else,
// such as "Suppl 1", is a name.
pub type Label = numbers(Numbers) | named(Text)
pub data Numbers { first: Int, last: Int } where first <= last

// The two labels have a number in common, or are the same name.
pub spec fn Label.matches(self, other: Label) -> Bool {
  (self is :named(name) and other is :named(other_name) and name == other_name)
    or any number: Int { @has_number(number) and other.has_number(number) }
}

pub spec fn Label.has_number(self, number: Int) -> Bool {
  self is :numbers(range) and range.first <= number <= range.last
}

pub fn Label.overlaps(self, other: Label) -> Bool {
  claim result == @matches(other)

  if self is :numbers(mine) and other is :numbers(theirs) {
    spec shared_number = max(mine.first, theirs.first)
    prove if mine.first <= theirs.last and theirs.first <= mine.last {
      @has_number(shared_number) and other.has_number(shared_number)
    }

    mine.first <= theirs.last and theirs.first <= mine.last
  } else {
    self == other
  }
}

pub Label is Shown {
  fn text(self) -> Text {
    match self {
      :numbers(Numbers { first, last }) => if first == last { "{first}" } else { "{first}-{last}" }
      :named(name) => name
    }
  }
}

pub Label is FromText {
  is_number = true
  misfit = "must be a number, or text that isn't blank"

  fn read(text: Str) -> Label? {
    name = names.text_key(text)
    if name.is_empty() { none } else { read_numbers(name) else :named(name) }
  }
}

fn read_numbers(text: Str) -> Label? {
  (first, last) = try read_ends(text)
  if first <= last { :numbers(Numbers { first, last }) } else { none }
}

// Returns two numbers in the order that they're written, or a single number twice.
pub fn read_ends(text: Str) -> (Int, Int)? {
  hyphenated = numeral.without_zero_fraction(text).replace("/", "-").replace("–", "-")
  (start, end) = hyphenated.cut('-')
  (try start.trim().parse_digits(10), try (end else start).trim().parse_digits(10))
}
