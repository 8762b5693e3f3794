test "an ISSN may lack its hyphen, or end with a small x" {
  expect journal_key(each("2434-561X", "2434561x", " 2434-561x ")) == "2434-561X"
}

test "a mistyped ISSN isn't one" {
  expect Issn.read(each("2434-5611", "4234-561X", "2434-561", "243-4561X", "X434-5612", "")) is none
}

test "a title's case and spacing don't count, but its accents do" {
  expect journal_key("  ÉTUDES   Rurales ") == journal_key("études rurales")
  expect journal_key("Etudes rurales") != journal_key("Études rurales")
}

test "a no-break space, as in a title that's copied from a web page, is spacing too" {
  expect journal_key("Pond" + each("\u{a0}", " \u{2009}", "\u{3000}", "\t") + "Life") == "pond life"
}

test "any kind of space around an ISSN is ignored, however the ISSN is spelled" {
  space = each(" ", "\t", "\u{b}", "\u{a0}", "\u{2009}", "\u{3000}")
  issn = each("2434-561X", "2434561X", "2434-561x")
  expect journal_key(each("{space}{issn}", "{issn}{space}")) == "2434-561X"
}
