test "numbers and ranges are read however they're spelled" {
  expect Label.read(each("3", "03", " 3 ", "3.0", "3.00"))
    == :numbers(Numbers { first: 3, last: 3 })
  expect Label.read(each("3-4", "3/4", "3 – 4")) == :numbers(Numbers { first: 3, last: 4 })
  expect Label.read("3/2020") == :numbers(Numbers { first: 3, last: 2020 })
}

test "anything else is a name, unless it's blank" {
  expect Label.read("Suppl  1") == :named("suppl 1")
  expect Label.read("2019/20") == :named("2019/20")
  expect Label.read("99999999999999999999") == :named("99999999999999999999")
  expect Label.read(each("", " ")) is none
}

test "a number with any other fraction is a name, and keeps its zeros" {
  name = each("3.1", "3.10", "3.01", "3.0.0", "3.", ".0", "s.0")
  expect Label.read(name) == :named(name)
}

test "a range of numbers reads back from its text" (a: u32, b: u32) {
  label = Label.numbers(Numbers { first: min(a, b), last: max(a, b) })
  expect Label.read(label.text()) == label
}
