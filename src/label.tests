test "numbers and ranges are read however they're spelled" {
  expect Label.read(each("3", "03", " 3 ", "3.0", "3.00"))
    == :numbers(Numbers { first: 3, last: 3 })
  expect Label.read(each("3-4", "3/4", "3 – 4")) == :numbers(Numbers { first: 3, last: 4 })
  expect Label.read("3/2020") == :numbers(Numbers { first: 3, last: 2020 })
}

test "anything else is a name, unless it's blank" {
  expect Label.read("Suppl  1") == :named("suppl 1")
  expect Label.read("2019/20") == :named("2019/20")
  expect Label.read("99999999999999999999") == :named("99999999999999999999")
  expect Label.read(each("", " ")) is none
}

test "a number with any other fraction is a name, and keeps its zeros" {
  name = each("3.1", "3.10", "3.01", "3.0.0", "3.", ".0", "s.0")
  expect Label.read(name) == :named(name)
}

test "a range of numbers reads back from its text" (a: u32, b: u32) {
  label = Label.numbers(Numbers { first: min(a, b), last: max(a, b) })
  expect Label.read(label.text()) == label
}

test "an em dash or a non-breaking hyphen is a hyphen, even in a name" {
  text = each("3-4", "3 - 7", "2-3-4", "2019-20", "Suppl-A")
  expect Label.read(text.replace("-", each("—", "\u{2011}"))) == Label.read(text)
}

test "numbers that are neither a pair nor count up by one are a name" {
  name = each("5 & 7", "4 & 3", "3+3", "1-3-5", "1-2-4", "1/3/2/4", "3-2-1", "1-3 and 4")
  expect Label.read(name) == :named(name)
}

test "numbers that are joined in any other way are a name" {
  name = each("3, 4", "3 4", "3 et 4", "3--4", "3 &/ 4", "3 and", "+3", "3-4-", "and", "3 a nd 4")
  expect Label.read(name) == :named(name)
}

test "counting stops at the largest number" {
  last = Int.max_value()
  expect Label.read("{last - 1} & {last}") == :numbers(Numbers { first: last - 1, last })
  expect Label.read("{last} & 0") == :named("{last} & 0")
}
