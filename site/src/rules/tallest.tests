import ./visible { visible }

test "a height in centimeters may be written as any catalog has it" {
  text =
    each("23 cm", "23cm", "23 CM", "23 Cm", "23 cm.", "23CM.", "23.0 cm", " 23 cm ", "23\u{a0}cm")
  expect read_height(text) == 9.1
}

test "centimeters are rounded up to a tenth of an inch, unless they come to one exactly" {
  (text, inches) = each(
    ("2.6 cm", "1.1"),
    ("25.4 cm", "10.0"),
    ("25.5 cm", "10.1"),
    ("27.9 cm", "11.0"),
    ("28 cm", "11.1"),
    ("33 cm", "13.0"),
    ("50.8 cm", "20.0"),
    ("152.4 cm", "60.0"),
  )
  expect read_height(text)?.text() == inches
}

test "every tenth of a centimeter is read as the lowest opening that it fits, or is out of range" {
  for millimeters in 0..=2000 {
    // A tenth of an inch is 2,540 micrometers.
    var tenths = 0
    while tenths * 2540 < millimeters * 1000 { tenths += 1 }
    expected = if 26 <= millimeters <= 1524 { some(tenths) } else { none }
    expect read_height("{millimeters / 10}.{millimeters % 10} cm")?.units == expected
    if millimeters % 10 == 0 {
      expect read_height("{millimeters / 10}cm.")?.units == expected
    }
  }
}

test "every height reads back as it's shown, so saving or pasting it again changes nothing" {
  for tenths in 10..=600 {
    height = Inches.units(tenths)
    for mark in [".", ","] {
      expect read_height(height.text(), mark) == height
      expect read_height(height.text().without_trailing_zeros(), mark) == height
    }
  }
}

test "anything else is refused" {
  text = each(
    "153 cm",
    "2 cm",
    "-23 cm",
    "22.86 cm",
    "230 mm",
    "23 x 33 cm",
    "cm",
    "cm.",
    "",
    "23.00 cm",
    "23. cm",
    "+23 cm",
    "2.3e1 cm",
    "23e0 cm",
    "23.e cm",
    "22,5 cm",
    "2 3 cm",
    "23  cm",
    "23\tcm",
    "23 cm..",
    "23 cm .",
    "23 cms",
    "23 c m",
    "23 cm cm",
    "cm 23",
    "23-25 cm",
    "2² cm",
    "9 in",
    "99999999999999999999 cm",
    "0.9",
    "60.1",
    "9.55",
    "9,5",
  )
  expect read_height(text) is none
}

test "inches may have a sign, spare zeros, an exponent, direction marks or any script's digits" {
  text = each(
    "+9.5",
    "9.500",
    "09.5",
    "95e-1",
    "95E\u{2212}1",
    "\u{a0}9.5\u{3000}",
    "\u{feff}9.5",
    "\u{200e}9.5\u{200f}",
    "\u{61c}٩٫٥",
    "９．５",
    "९.५",
  )
  expect read_height(text) == 9.5 and read_height(text, ",") == 9.5
}

test "a decimal comma is read where the language has one" {
  expect read_height("9,5", ",") == 9.5 and read_height("25,4 cm", ",") == 10
}

test "a height is refused for unseen characters that a call number may have" {
  text = each("\u{200b}9", "9\u{2060}", "9\u{ad}", "\u{202a}9\u{202c}", "23\u{2009}cm")
  expect read_height(text) is none and read_height(visible(text)) is not none
}
