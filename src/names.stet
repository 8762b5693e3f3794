// The names that a journal goes by: its titles and its ISSNs.
import unicode

// An ISSN whose check digit is right, in the form 1234-567X.
pub type Issn { printed: Text }

pub Issn is Shown {
  fn text(self) -> Text { @printed }
}

pub Issn is FromText {
  misfit = "must be an ISSN with the right check digit"

  fn read(text: Str) -> Issn? {
    var digits = unicode.trim(text).upper_ascii().into_bytes()
    if digits.get(4) == '-' { _ = digits.remove(4) }
    if digits.size != 8 { return none }

    var total = 0
    for at, digit in digits {
      value = if at == 7 and digit == 'X' { 10 } else { Int(try digit.to_digit(10)) }
      total += value * (8 - at)
    }

    if total % 11 != 0 { return none }
    digits.insert(4, '-')
    Issn { printed: try digits.into_text() }
  }
}

// Returns the same key for texts that differ only in case or spacing.
pub fn text_key(text: Str) -> Text { unicode.words(unicode.name_key(text)).join(" ") }

// Returns the key that a title or an ISSN is looked up by.
pub fn journal_key(name: Str) -> Text {
  if Issn.read(name) is some(issn) { issn.text() } else { text_key(name) }
}
