import ./fixtures { disguises }

fn is_rising(calls: [Str]) -> Bool {
  every i in 1..calls.size { filing_key(calls[i - 1]) < filing_key(calls[i]) }
}

test "Dewey numbers are filed as decimals" {
  expect is_rising([
    "000", "004.6", "020", "92", "100", "641", "641 SMI", "641.5", "641.59", "641.6",
  ])
}

test "Library of Congress classes go by their letters, a whole number and a decimal cutter" {
  expect is_rising([
    "P", "PZ7", "Q", "Q180", "QA9", "QA76", "QA76.B37", "QA76 .B4", "QA76.5", "QB1",
  ])
}

test "numbers come before letters, and a prefix keeps its books together" {
  expect is_rising(["999", "FIC A", "FIC É", "FIC M", "REF QA9", "REF QA76"])
}

test "case, spaces, leading zeros and the end of a range don't change the place" {
  expect filing_key(" qa 76") == filing_key("QA76")
  expect filing_key("20") == filing_key("020")
  expect filing_key("500–599") == filing_key("500")
}

test "a range has two ends" {
  expect (first_of("500 - 599"), last_of("500 - 599")) == ("500", "599")
  expect (first_of("A–D"), last_of("A–D")) == ("A", "D")
  expect (last_of("QA76"), last_of("500-")) == ("QA76", "500")
  expect last_of("QA1-75") == "QA75"
}

test "an end of letters replaces the letters that a space or a dot sets off" {
  expect ["920 A-Z", "J FIC Aa-Dz", "PR6050.A-Z", "PR6050 .A-Z"].map(call => last_of(call))
    == ["920 Z", "J FIC Dz", "PR6050.Z", "PR6050 .Z"]
  expect last_of("FIC\u{a0}E\u{301}-O\u{308}") == "FIC O\u{308}"
}

test "an end that begins with a dot goes at the start's last dot, or after the start" {
  expect ["641.5-.59", "641-.59", "QA76.73.C15-.P98"].map(call => last_of(call))
    == ["641.59", "641.59", "QA76.73.P98"]
}

test "an end that begins with a digit keeps the start's leading letters" {
  expect ["REF 000-999", "PR6050.A-6076", "920 A-929", "QA-75"].map(call => last_of(call))
    == ["REF 999", "PR6076", "929", "QA75"]
}

test "any other end is read as it's written" {
  (start, end) = each(
    ("QA76", "QB"),
    ("FIC A", "FIC D"),
    ("FIC", "REF"),
    ("920A", "Z"),
    ("920.", "Z"),
    ("PR6050.A1", "Z"),
    ("PR6050.A", "Z9"),
  )
  expect last_of("{start}-{end}") == end
}

test "any text is filed where its range begins" (text: Text) {
  expect filing_key(text) == filing_key(first_of(text))
}

test "a second cutter needs no space before it" {
  expect is_rising(["QA76.73.C15", "QA76.73.C15K47", "QA76.73.C153", "QA76.73.C153S77"])
}

test "zeros that a spreadsheet adds after the point don't change the place" {
  expect is_rising(["920.00", "920 A", "920.50", "920.5 A"])
}

test "Dewey's prime marks don't change the place, but a slash in a whole number isn't one" {
  expect is_rising(["641.51", "641.5'2", "641.5/945", "641/.6", "641.7"])
  expect is_rising(["ANNUAL 1990/91", "ANNUAL 1991"])
}

test "a dot after the letters doesn't change the place" {
  expect is_rising(["REF 100", "Ref. 500", "REF 600"])
}

test "a range may be written with an em dash" {
  expect (first_of("500—599"), last_of("500—599")) == ("500", "599")
}

// The test below chooses each call number by its parts, and only then writes it out. So it knows
// the right order without reading any text.

// The decimals with a prime mark at every place that may have one.
fn primed(decimals: Str, mark: Str) -> Text {
  if decimals.is_empty() { return "" }
  "{mark}.{decimals.char_list().map(c => "{c}").join(mark)}"
}

// Ways to write one call number. A cutter is a letter and a decimal, so B37 comes before B4.
fn spellings(letters: Str, whole: Int, decimals: Str, cutters: [Text]) -> List<Text> {
  fraction = if decimals.is_empty() { "" } else { ".{decimals}" }
  dot = if cutters.is_empty() { "" } else { "." }
  [
    "{letters}{whole}{fraction} {cutters.join(" ")}",
    "{letters}{whole}{fraction}{dot}{cutters.join("")}",
    "{letters} {whole.zero_pad(3)}{fraction} {dot}{cutters.join(" .")}",
    " {letters}  {whole}{fraction}{cutters.join("  ")} ".lower_ascii(),
    "{letters}{whole}.{decimals}00 {cutters.join(" ")}-ZZ",
    "{letters.replace(" ", ". ")}{if letters.is_empty() { "" } else { "." }} {whole}{fraction} {cutters.join(" ")}—ZZ",
    "{letters}{whole}{primed(decimals, "/")} {cutters.join(" ")}−ZZ",
    "{letters}{whole}{primed(decimals, ["'", "’", "′"][whole % 3])} {cutters.join(" ")}",
  ]
}

test "call numbers go by their letters, number, decimals and cutters, however they're written" {
  var previous: FilingKey? = none
  for letters in ["", "B", "BF", "J FIC", "JA", "Q", "QA", "REF", "REF Q", "REF QA", "Z"] {
    for whole in [0, 1, 2, 9, 10, 19, 76, 100, 101, 999, 1000, 6050] {
      for decimals in ["", "001", "01", "09", "1", "101", "15", "5", "59", "6", "999"] {
        for cutters in [
          "", "A", "A1", "A1 B2", "A1 B25", "A1 B3", "A1 Z9", "A15", "A15 A1", "A2", "AB", "B37",
          "B4",
        ] {
          parts = cutters.words().list().map(it => "{it}")
          keys = spellings(letters, whole, decimals, parts).map(call => filing_key(call))
          for key in keys { expect key == keys[0] }
          if previous is some(before) { expect before < keys[0] }
          previous = keys[0]
        }
      }
    }
  }
}

type Digit = Int where 0 <= it <= 9
type BelowNine = Digit where it < 9

test "the last digit of a long number counts before its cutter, with or without prime marks" (
  drawn: List<Digit>,
  last: BelowNine,
) {
  for zeros_first in [0, 6, 20, 400] {
    shared = "0".repeat(zeros_first) + drawn.map(digit => "{digit}").join("")
    (less, more) = ("{shared}{last}", "{shared}{last + 1}")
    expect is_rising(["QA1{less}.9 B", "QA1{more}.1 A", "QA1{less}0 A"])
    for a in [".{less}", primed(less, "/"), ".{shared}′{last}"] {
      for b in [".{more}", primed(more, "’"), ".{shared}'{last + 1}"] {
        expect is_rising(["641{a} B", "641{b} A"])
      }
    }
  }
}

test "call numbers that look the same are filed, labeled and refused alike" {
  for call in [
    "510", "641.5/945", "QA76.73.C15K47", "920 A-Z", "FIC A-D", "QA1 - 75", "641.5-.59", "500-",
    "930-99", "REF-500", "J-500-599", "-599", "",
  ] {
    for (written, seen) in disguises(call) {
      expect filing_key(written) == filing_key(seen)
      expect (first_of(written), last_of(written)) == (first_of(seen), last_of(seen))
      expect fault_in(written) == fault_in(seen)
    }
  }
}
