test "numbers and ranges are read however they're spelled" {
  expect Label.read(each("3", "03", " 3 ")) == :numbers(Numbers { first: 3, last: 3 })
  expect Label.read(each("3-4", "3/4", "3 – 4")) == :numbers(Numbers { first: 3, last: 4 })
}

test "anything else is a name, unless it's blank" {
  expect Label.read("Suppl  1") == :named("suppl 1")
  expect Label.read("2019/20") == :named("2019/20")
  expect Label.read("99999999999999999999") == :named("99999999999999999999")
  expect Label.read(each("", " ")) is none
}
