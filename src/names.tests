test "an ISSN may lack its hyphen, or end with a small x" {
  expect journal_key(each("2434-561X", "2434561x", " 2434-561x ")) == "2434-561X"
}

test "a mistyped ISSN isn't one" {
  expect Issn.read(each("2434-5611", "4234-561X", "2434-561", "243-4561X", "X434-5612", "")) is none
}

test "a title's case and spacing don't count, but its accents do" {
  expect journal_key("  ÉTUDES   Rurales ") == journal_key("études rurales")
  expect journal_key("Etudes rurales") != journal_key("Études rurales")
}

test "a no-break space, as in a title that's copied from a web page, is spacing too" {
  expect journal_key("Pond" + each("\u{a0}", " \u{2009}", "\u{3000}", "\t") + "Life") == "pond life"
}

test "any kind of space around an ISSN is ignored, however the ISSN is spelled" {
  space = each(" ", "\t", "\u{b}", "\u{a0}", "\u{2009}", "\u{3000}")
  issn = each("2434-561X", "2434561X", "2434-561x")
  expect journal_key(each("{space}{issn}", "{issn}{space}")) == "2434-561X"
}

test "every letter matches its own capital and small forms" {
  for code in 0..0x20000 {
    letter = Char.of(u32(code)) else continue
    for other in [unicode.upper_char(letter), unicode.lower_char(letter)] {
      if other != letter { expect text_key("{other}") == text_key("{letter}") }
    }
  }
}

const dots_and_accents: List<Text> = ["", "\u{307}", "\u{301}", "\u{302}", "\u{323}", "\u{328}"]

test "I, İ, ı and i are one letter, however they're typed and whatever accents follow" {
  accents = each(dots_and_accents) + each(dots_and_accents)
  name = "t{each("I", "İ", "ı")}{accents}p"
  expect text_key(each(name, unicode.nfc(name), unicode.nfd(name))) == text_key("ti{accents}p")
}

test "any other accent on an i counts, and so does a dot on anything else" {
  (marked, bare) = each(("î", "i"), ("Į", "i"), ("í\u{307}", "í"), ("iż", "iz"), ("iė", "ie"))
  expect text_key(marked) != text_key(bare)
}

test "names that match by Unicode's default rules still match" (picks: List<u8>, other: Text) {
  pieces = dots_and_accents + ["I", "İ", "ı", "i", "ﬁ", "Į", "z", " ", other]
  name = picks.map(pick => pieces[pick % pieces.size]).join("")
  expect text_key(unicode.name_key(name)) == text_key(name)
}
