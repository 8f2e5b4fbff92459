// The height of a subject's tallest book as it's entered, in inches or in centimeters.
import unicode
import ./units { Height, Inches }

type Centimeters = Decimal(1)
type CatalogHeight = Centimeters where 2.6 <= it <= 152.4

pub const heights_taken =
  "a height from 1 to 60 inches or 2.6 to 152.4 cm, to a tenth, such as 11.5 or 23 cm"

// The form and the paste both read by this, so they can't disagree. `decimal_mark` is the reader's
// own, which is taken as well as a point.
pub fn read_height(text: Str, decimal_mark: Str = ".") -> Height? {
  plain = respelled(text, decimal_mark)
  match plain.strip_suffix("cm.") else plain.strip_suffix("cm") {
    some(number) => in_inches(try read_centimeters(number.strip_suffix(" ") else number))
    none => Height.of(try Inches.read(plain))
  }
}

// Stet does much the same for a field that's tied to a number, but not for a paste, or with a unit.
// This is stricter than `visible`, and lets by only the unseen characters that are listed here, and
// spaces or a byte order mark at either end. So a zero-width space gets a height refused.
fn respelled(text: Str, decimal_mark: Str) -> Text {
  var plain = ""
  for c in text.replace(decimal_mark, ".").chars {
    match c {
      '\u{200e}' | '\u{200f}' | '\u{61c}' => continue  // These only mark the text's direction.
      '\u{a0}' | '\u{202f}' => plain.push(' ')         // No-break spaces
      '\u{66b}' | '\u{ff0e}' => plain.push('.')        // The Arabic and the full-width points
      '\u{2212}' => plain.push('-')
      else => if unicode.digit_value(c) is some(digit) {
        plain.add("{digit}")
      } else {
        plain.push_char(c)
      }
    }
  }

  unicode.trim(plain).lower_ascii()
}

// A Decimal would also read +23, 23., 23.00 and 2.3e1.
fn read_centimeters(number: Str) -> CatalogHeight? {
  (whole, tenths) = number.cut('.')
  if not whole.bytes.all(c => c.is_digit()) { return none }
  if tenths is some(digits) and digits.size != 1 { return none }
  CatalogHeight.of(try Centimeters.read(number))
}

// This rounds up, since 28 cm is 11 inches to the nearest tenth, and doesn't fit an 11-inch
// opening.
fn in_inches(book: CatalogHeight) -> Height {
  // It's the first tenth of an inch that isn't below the book, at 2.54 cm to the inch.
  claim (result.units - 1) * 254 < book.units * 100 <= result.units * 254

  // The book is never let into an opening that's too low for it, or kept from one that it fits.
  claim every opening: Height {
    (result <= opening) == (book.units * 100 <= opening.units * 254)
  }

  Inches.units((book.units * 100).ceil_div(254))
}
