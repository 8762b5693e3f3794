// What a volume is called. issue_label builds on it.
import ./label_text { LabelText }

// A plain number is a range of one, a double issue such as 3-4 is a longer one, and anything else,
// such as "Suppl 1", is a name.
pub type Label = numbers(Numbers) | named(Text)
pub data Numbers { first: Int, last: Int } where first <= last

// The two labels have a number in common, or are the same name.
pub spec fn Label.matches(self, other: Label) -> Bool {
  (self is :named(name) and other is :named(other_name) and name == other_name)
    or any number: Int { @has_number(number) and other.has_number(number) }
}

pub spec fn Label.has_number(self, number: Int) -> Bool {
  self is :numbers(range) and range.first <= number <= range.last
}

pub fn Label.overlaps(self, other: Label) -> Bool {
  claim result == @matches(other)

  if self is :numbers(mine) and other is :numbers(theirs) {
    spec shared_number = max(mine.first, theirs.first)
    prove if mine.first <= theirs.last and theirs.first <= mine.last {
      @has_number(shared_number) and other.has_number(shared_number)
    }

    mine.first <= theirs.last and theirs.first <= mine.last
  } else {
    self == other
  }
}

pub Label is Shown {
  fn text(self) -> Text {
    match self {
      :numbers(Numbers { first, last }) => if first == last { "{first}" } else { "{first}-{last}" }
      :named(name) => name
    }
  }
}

pub Label is FromText {
  is_number = true
  misfit = "must be a number, or text that isn't blank"

  fn read(text: Str) -> Label? { Label.from(try label_text.read(text, may_have_year: false)) }
}

// Numbers that fall, as in 2019/20, are a name.
pub fn Label.from(take written: LabelText) -> Label {
  match written.numbers {
    some((first, last)) if first <= last => :numbers(Numbers { first, last })
    else => :named(written.name)
  }
}
