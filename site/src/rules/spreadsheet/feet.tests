import ./pasting { first_headings, oversize_headings, read_subjects }

// The figure as it's read in each of the four columns that have feet, or none where it's refused.
fn feet_read(figure: Str, decimal_mark: Str) -> List<Feet?> {
  top = (first_headings + oversize_headings).join("\t")
  List.filled_by(4, column => {
    feet = List.filled_by(4, i => if i == column { "{figure}" } else { "0" })
    row = "K\tLaw\t{feet[0]}\t{feet[1]}\t9\t{feet[2]}\t{feet[3]}\t15"
    read = read_subjects("{top}\n{row}", decimal_mark: decimal_mark) catch e {
      expect e.line == 2 and e.problem.contains("“{figure}”")
      return none
    }

    (regular, tall) = (read[0].figures(:regular), read[0].figures(:oversize))
    some(regular.length + regular.growth + tall.length + tall.growth)
  })
}

test "however feet are written, they're read as they were meant, or refused by line and figure" {
  browser_mark = each(".", ",")
  for whole in [0, 1, 12, 64, 999, 1000, 1200, 64_250] {
    for decimals in ["", "5", "25", "05", "125", "200", "500", "000", "2500"] {
      meant = Feet.read("{whole}.{decimals}")
      for (thousands, point) in [("", "."), (",", "."), ("", ","), (".", ","), (" ", ",")] {
        // With a decimal point in the browser's language, only a first 0 gives a decimal comma
        // away.
        if browser_mark == "." and point == "," and whole > 0 { continue }
        digits = whole.with_commas().replace(",", thousands)
        figure = if decimals.is_empty() { digits } else { "{digits}{point}{decimals}" }
        must_be_taken =
          point == "." and (browser_mark == "." or (thousands == "" and decimals.size != 3))
        for sign in ["", "+"] {
          for feet in feet_read("{sign}{figure}", browser_mark) {
            expect feet == meant or (feet is none and not must_be_taken)
          }
        }
      }
    }
  }

  expect feet_read("-0,125", browser_mark).all(feet => feet is none)
}
