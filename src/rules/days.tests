pub fn day(text: Str) -> Day { Day.read(text) else panic("a test's date has to be valid") }

test "a day reads back from its date" {
  text = each("1900-01-01", "2028-02-29", "2999-12-31")
  expect "{day(text)}" == text
}

test "other text isn't a day" {
  expect Day.read(each("", "2027-02-29", "1899-12-31", "3000-01-01", "20000")) is none
}
