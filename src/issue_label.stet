// What an issue is called. It's read as a volume is, except for 52/1 and the year in 3-4/2020.
import ./label { Label }
import ./label_text

pub type IssueLabel = plain(Label) | falling(FallingPair)

// This may be a double issue, such as 52/1, or a part of a number, such as 10/2.
pub data FallingPair { first: Int, second: Int } where first > second

// A citation that gives `cited` could mean the issue that has this label.
pub spec fn IssueLabel.answers_to(self, cited: IssueLabel) -> Bool {
  match (self, cited) {
    (:plain(printed), :plain(wanted)) => printed.matches(wanted)
    (:falling(pair), :plain(wanted)) =>
      wanted.has_number(pair.first) or wanted.has_number(pair.second)
    (_, :falling(_)) => self == cited
  }
}

pub fn IssueLabel.is_found_by(self, cited: IssueLabel) -> Bool {
  claim result == @answers_to(cited)

  if cited is :falling(_) { self == cited } else { @overlaps(cited) }
}

// Returns whether the two have a number in common, or are the same name.
pub fn IssueLabel.overlaps(self, other: IssueLabel) -> Bool {
  match (self, other) {
    (:plain(mine), :plain(theirs)) => mine.overlaps(theirs)
    (:falling(pair), _) => other.includes(pair.first) or other.includes(pair.second)
    (_, :falling(pair)) => @includes(pair.first) or @includes(pair.second)
  }
}

fn IssueLabel.includes(self, number: Int) -> Bool {
  match self {
    :plain(:numbers(range)) => range.first <= number <= range.last
    :plain(:named(_)) => false
    :falling(pair) => number == pair.first or number == pair.second
  }
}

pub IssueLabel is Shown {
  fn text(self) -> Text {
    match self {
      :plain(plain) => plain.text()
      :falling(pair) => "{pair.first}/{pair.second}"
    }
  }
}

pub IssueLabel is FromText {
  is_number = true
  misfit = "must be a number, or text that isn't blank"

  fn read(text: Str) -> IssueLabel? {
    written = try label_text.read(text, may_have_year: true)
    match written.numbers {
      some((first, second)) if first > second => :falling(FallingPair { first, second })
      else => :plain(Label.from(written))
    }
  }
}
