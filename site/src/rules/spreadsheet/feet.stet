// A length or a growth, as a paste has it.
import ../units { Feet }
import ./refusal { Refusal }

const digits = ascii_set("0123456789")

// Feet have a decimal point, and may have commas for thousands. Anything else is none, so that 1,5
// isn't taken for 15. This fails if the figure might be read a thousand times too large or too
// small. `decimal_mark` is that of the browser's language.
pub fn read_feet(cell: Str, decimal_mark: Str) -> Feet? {
  // Nobody writes 125 as 0,125.
  has_comma_after_zero = cell.has(',') and cell.bytes.first_where(c => c.is_digit()) == '0'

  // Where the language has a decimal comma, sheets come in both notations. So 1.200 and 1,200 could
  // each be either.
  if has_comma_after_zero or (decimal_mark == "," and has_three_digits_after_a_mark(cell)) {
    fail Refusal { problem: "“{cell}” could be misread. Write feet as in 1200 or 0.25" }
  }

  plain = cell.replace(",", "")
  feet = try Feet.read(plain)
  if cell == plain or cell == plain.with_commas() { feet } else { none }
}

fn has_three_digits_after_a_mark(cell: [u8]) -> Bool {
  for at, c in cell {
    if c is ',' | '.' and cell[at + 1..].skip(0, digits) == 3 { return true }
  }

  false
}
