// The names that a journal goes by: its titles and its ISSNs.
import unicode

// An ISSN whose check digit is right, in the form 1234-567X.
pub type Issn { printed: Text }

pub Issn is Shown {
  fn text(self) -> Text { @printed }
}

pub Issn is FromText {
  misfit = "must be an ISSN with the right check digit"

  fn read(text: Str) -> Issn? {
    var digits = unicode.trim(text).upper_ascii().into_bytes()
    if digits.get(4) == '-' { _ = digits.remove(4) }
    if digits.size != 8 { return none }

    var total = 0
    for at, digit in digits {
      value = if at == 7 and digit == 'X' { 10 } else { Int(try digit.to_digit(10)) }
      total += value * (8 - at)
    }

    if total % 11 != 0 { return none }
    digits.insert(4, '-')
    Issn { printed: try digits.into_text() }
  }
}

// Returns the same key for texts that differ only in case or spacing.
pub fn text_key(text: Str) -> Text {
  unicode.words(with_plain_i(unicode.name_key(text))).join(" ")
}

const dot_above = "\u{307}"

// Turkish pairs I with ı and İ with i. name_key leaves ı alone, and makes İ an i with a dot above.
fn with_plain_i(take key: Text) -> Text {
  if not (key.contains("ı") or key.contains(dot_above)) { return key }

  var plain = "", is_on_i = false
  for char in unicode.nfd(key.replace("ı", "i")).chars {
    if is_on_i and "{char}" == dot_above { continue }

    // An accent below a letter is sorted ahead of its dot.
    is_on_i = char == 'i' or (is_on_i and unicode.nfd("{dot_above}{char}").ends_with(dot_above))
    plain.push_char(char)
  }

  unicode.nfc(plain)
}

// Returns the key that a title or an ISSN is looked up by.
pub fn journal_key(name: Str) -> Text {
  if Issn.read(name) is some(issn) { issn.text() } else { text_key(name) }
}
