// Reads the text of a volume or an issue, for label and issue_label to make their labels from.
import ./names
import ./numeral

// `name` is the same for texts that differ only in case, spacing or what stands for a hyphen.
// `numbers` are the first and last as they're written, if it's a number, a pair or a count.
pub data LabelText { name: Text, numbers: (Int, Int)? }

const em_dash = "—"
const en_dash = "–"
const non_breaking_hyphen = "\u{2011}"

// Returns none if the text is blank. `may_have_year` allows the year in 3-4/2020.
pub fn read(text: Str, may_have_year: Bool) -> LabelText? {
  // Nearly all of a catalog's millions of labels are just digits.
  if text.parse_digits(10) is some(number) {
    return LabelText { name: text, numbers: (number, number) }
  }

  // An em dash or a non-breaking hyphen stands for a hyphen anywhere. But an en dash is a sign of
  // its own, for a range. Like a slash, it joins numbers and stays as it is in a name, so a catalog
  // may list two names that differ only in that.
  name = names.text_key(text).replace(em_dash, "-").replace(non_breaking_hyphen, "-")
  if name.is_empty() { return none }
  joined = numeral.without_zero_fraction(name).replace(en_dash, "-")

  before_year = if may_have_year { read_numbers_before_year(joined) } else { none }
  LabelText { name, numbers: before_year else read_numbers(joined) }
}

// Reads the 3 of 3/2020, or the 3 and 4 of 3-4/2020.
fn read_numbers_before_year(text: Str) -> (Int, Int)? {
  (numbers, suffix) = text.cut_last('/')
  year = try read_number(try suffix)
  (first, last) = try read_numbers(numbers)
  if max(first, last) < 1000 and 1500 <= year <= 2999 { (first, last) } else { none }
}

// Returns the first and last numbers of one number, any pair, or a count such as 2/3/4.
fn read_numbers(text: Str) -> (Int, Int)? {
  if read_number(text) is some(number) { return (number, number) }
  read_pair(text) else read_count(text)
}

fn read_pair(text: Str) -> (Int, Int)? {
  [first, second] = text.split_in(ascii_set("-/")) else return none
  (try read_number(first), try read_number(second))
}

// Only numbers that count up by one may be joined in these other ways, since 5 & 7 leaves out 6.
fn read_count(text: Str) -> (Int, Int)? {
  joined = text.replace("and", "&")
  parts = joined.split_in(ascii_set("-/&+"))
  first = try read_number(parts[0])
  for at, written in parts {
    if (try read_number(written)) - at != first { return none }
  }

  (first, try read_number(parts[parts.size - 1]))
}

fn read_number(text: Str) -> Int? { text.trim().parse_digits(10) }
