fn days_of(text: Str) -> Text? { Period.read(text)?.text() }

test "a date stands for all the days in it" {
  expect days_of("2024") == "2024-01-01/2024-12-31"
  expect days_of("2024-02") == "2024-02-01/2024-02-29"
  expect days_of("2024-02-10") == "2024-02-10/2024-02-10"
  expect days_of("2024-12/2025-02") == "2024-12-01/2025-02-28"
}

test "a date that's malformed, impossible or backward is refused" {
  expect days_of(each("", "24", "+024", "2024-13", "2023-02-29", "2025/2024", "2024/", "Spring"))
    is none
}

test "a year may be written as a float, if it's whole" {
  expect days_of("2024.0") == "2024-01-01/2024-12-31"
  expect days_of(each("2024.5", "2024.03", "2024.10", "24.0", "2024-03.0")) is none
}

test "a period reads back from its text" (period: Period) {
  expect Period.read(period.text()) == period
}
