// What a volume is called. issue_label builds on it.
import ./names
import ./numeral

// A plain number is a range of one, a double issue such as 3-4 is a longer one, and anything else,
// such as "Suppl 1", is a name.
pub type Label = numbers(Numbers) | named(Text)
pub data Numbers { first: Int, last: Int } where first <= last

// The two labels have a number in common, or are the same name.
pub spec fn Label.matches(self, other: Label) -> Bool {
  (self is :named(name) and other is :named(other_name) and name == other_name)
    or any number: Int { @has_number(number) and other.has_number(number) }
}

pub spec fn Label.has_number(self, number: Int) -> Bool {
  self is :numbers(range) and range.first <= number <= range.last
}

pub fn Label.overlaps(self, other: Label) -> Bool {
  claim result == @matches(other)

  if self is :numbers(mine) and other is :numbers(theirs) {
    spec shared_number = max(mine.first, theirs.first)
    prove if mine.first <= theirs.last and theirs.first <= mine.last {
      @has_number(shared_number) and other.has_number(shared_number)
    }

    mine.first <= theirs.last and theirs.first <= mine.last
  } else {
    self == other
  }
}

pub Label is Shown {
  fn text(self) -> Text {
    match self {
      :numbers(Numbers { first, last }) => if first == last { "{first}" } else { "{first}-{last}" }
      :named(name) => name
    }
  }
}

pub Label is FromText {
  is_number = true
  misfit = "must be a number, or text that isn't blank"

  fn read(text: Str) -> Label? {
    name = key(text)
    if name.is_empty() { none } else { read_numbers(name) else :named(name) }
  }
}

// Returns the same text for labels that differ only in case, spacing or what stands for a hyphen.
pub fn key(text: Str) -> Text {
  names.text_key(text).replace("—", "-").replace("\u{2011}", "-")
}

fn read_numbers(name: Str) -> Label? {
  (first, last) = try read_ends(numeral.without_zero_fraction(name))
  if first <= last { :numbers(Numbers { first, last }) } else { none }
}

// Returns the first and last numbers, if a key is one number, any pair, or a count such as 2/3/4.
pub fn read_ends(text: Str) -> (Int, Int)? {
  if text.parse_digits(10) is some(number) { return (number, number) }

  hyphenated = text.replace("/", "-").replace("–", "-")
  read_pair(hyphenated) else read_count(hyphenated)
}

fn read_pair(hyphenated: Str) -> (Int, Int)? {
  (start, end) = hyphenated.cut('-')
  (try read_number(start), try read_number(try end))
}

// Only numbers that count up by one may be joined in these other ways, since 5 & 7 leaves out 6.
fn read_count(hyphenated: Str) -> (Int, Int)? {
  joined = hyphenated.replace("and", "&")
  parts = joined.split_in(ascii_set("-&+"))
  first = try read_number(parts[0])
  for at, written in parts {
    if (try read_number(written)) - at != first { return none }
  }

  (first, try read_number(parts[parts.size - 1]))
}

fn read_number(text: Str) -> Int? { text.trim().parse_digits(10) }
