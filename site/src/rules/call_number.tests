fn is_rising(calls: [Str]) -> Bool {
  every i in 1..calls.size { filing_key(calls[i - 1]) < filing_key(calls[i]) }
}

test "Dewey numbers are filed as decimals" {
  expect is_rising([
    "000", "004.6", "020", "92", "100", "641", "641 SMI", "641.5", "641.59", "641.6",
  ])
}

test "Library of Congress classes go by their letters, a whole number and a decimal cutter" {
  expect is_rising([
    "P", "PZ7", "Q", "Q180", "QA9", "QA76", "QA76.B37", "QA76 .B4", "QA76.5", "QB1",
  ])
}

test "numbers come before letters, and a prefix keeps its books together" {
  expect is_rising(["999", "FIC A", "FIC É", "FIC M", "REF QA9", "REF QA76"])
}

test "case, spaces, leading zeros and the end of a range don't change the place" {
  expect filing_key(" qa 76") == filing_key("QA76")
  expect filing_key("20") == filing_key("020")
  expect filing_key("500–599") == filing_key("500")
}

test "a range has two ends" {
  expect (first_of("500 - 599"), last_of("500 - 599")) == ("500", "599")
  expect (first_of("A–D"), last_of("A–D")) == ("A", "D")
  expect (last_of("QA76"), last_of("500-")) == ("QA76", "500")
  expect last_of("QA1-75") == "QA75"
}

test "a call number has to begin with something" {
  expect CallNumber.of(each("", "  ", "-599")) is none
}

test "any text is filed where its range begins" (text: Text) {
  expect filing_key(text) == filing_key(first_of(text))
}
