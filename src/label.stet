// What a volume or an issue is called.
import ./names

// A plain number is a range of one, a double issue such as 3-4 is a longer one, and anything else,
// such as "Suppl 1", is a name.
pub type Label = numbers(first: Int, last: Int) | named(Text)

pub fn Label.overlaps(self, other: Label) -> Bool {
  if self is :numbers(first, last) and other is :numbers(other_first, other_last) {
    first <= other_last and other_first <= last
  } else {
    self == other
  }
}

pub Label is Shown {
  fn text(self) -> Text {
    match self {
      :numbers(first, last) => if first == last { "{first}" } else { "{first}-{last}" }
      :named(name) => name
    }
  }
}

pub Label is FromText {
  is_number = true
  misfit = "must be a number, or text that isn't blank"

  fn read(text: Str) -> Label? {
    name = names.text_key(text)
    if name.is_empty() { none } else { read_numbers(name) else :named(name) }
  }
}

fn read_numbers(text: Str) -> Label? {
  hyphenated = text.replace("/", "-").replace("–", "-")
  (start, end) = hyphenated.cut('-')
  first = try start.trim().parse_digits(10)
  last = try (end else start).trim().parse_digits(10)
  if first <= last { :numbers(first, last) } else { none }
}
