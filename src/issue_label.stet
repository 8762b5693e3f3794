// What an issue is called. It's read as a volume is, except for pairs such as 52/1 and 3/2020.
import ./label { Label, Numbers }
import ./names

pub type IssueLabel = plain(Label) | falling(FallingPair)

// This may be a double issue, such as 52/1, or a part of a number, such as 10/2.
pub data FallingPair { first: Int, second: Int } where first > second

// A citation that gives `cited` could mean the issue that has this label.
pub spec fn IssueLabel.answers_to(self, cited: IssueLabel) -> Bool {
  match (self, cited) {
    (:plain(printed), :plain(wanted)) => printed.matches(wanted)
    (:falling(pair), :plain(wanted)) =>
      wanted.has_number(pair.first) or wanted.has_number(pair.second)
    (_, :falling(_)) => self == cited
  }
}

pub fn IssueLabel.is_found_by(self, cited: IssueLabel) -> Bool {
  claim result == @answers_to(cited)

  if cited is :falling(_) { self == cited } else { @overlaps(cited) }
}

// Returns whether the two have a number in common, or are the same name.
pub fn IssueLabel.overlaps(self, other: IssueLabel) -> Bool {
  match (self, other) {
    (:plain(mine), :plain(theirs)) => mine.overlaps(theirs)
    (:falling(pair), _) => other.includes(pair.first) or other.includes(pair.second)
    (_, :falling(pair)) => @includes(pair.first) or @includes(pair.second)
  }
}

fn IssueLabel.includes(self, number: Int) -> Bool {
  match self {
    :plain(:numbers(range)) => range.first <= number <= range.last
    :plain(:named(_)) => false
    :falling(pair) => number == pair.first or number == pair.second
  }
}

pub IssueLabel is Shown {
  fn text(self) -> Text {
    match self {
      :plain(plain) => plain.text()
      :falling(pair) => "{pair.first}/{pair.second}"
    }
  }
}

pub IssueLabel is FromText {
  is_number = true
  misfit = "must be a number, or text that isn't blank"

  fn read(text: Str) -> IssueLabel? {
    plain = try Label.read(text)
    if plain is :named(name) and label.read_ends(name) is some((first, second)) and first > second {
      return :falling(FallingPair { first, second })
    }

    if plain is :numbers(Numbers { first, last }) and is_number_and_year(text, first, last) {
      return :plain(:numbers(Numbers { first, last: first }))
    }

    :plain(plain)
  }
}

fn is_number_and_year(text: Str, first: Int, last: Int) -> Bool {
  first < 1000 and 1500 <= last <= 2999 and names.text_key(text).has('/')
}
