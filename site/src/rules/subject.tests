test "a call number has to begin with something" {
  expect CallNumber.of(each("", "  ", "-599")) is none
}
