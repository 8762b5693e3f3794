// JSON has just one kind of number, and some programs write a whole one as a float.

// Returns "8" for "8.0" or "8.00". A text with no such ending is returned as it is.
pub fn without_zero_fraction(text: Str) -> Str {
  (whole, rest) = text.cut('.')
  fraction = rest else return text
  if not fraction.is_empty() and fraction.bytes.all(digit => digit == '0') { whole } else { text }
}
