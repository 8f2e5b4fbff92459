// Call numbers, and the order in which they stand on the shelves. Dewey numbers such as 641.5,
// Library of Congress classes such as QA76 and local ones such as FIC A all go by one rule.
import text_search
import unicode

// Where a subject begins, as in "500", or its whole range, as in "500-599".
pub type CallNumber = Text
  where not first_of(it).is_empty(), "Enter a call number, such as 500, 500-599 or QA76."

// What a call number is filed by, with the part that counts most first. `whole` is the count of its
// digits and then the digits, so that QA9 comes before QA76 however long the number is. The digits
// of `fraction` and `cutter` are decimals, which sort as text does.
pub type FilingKey { letters: Text, whole: (Int, Text), fraction: Text, cutter: Text }
pub FilingKey is Ordered

const digits = ascii_set("0123456789")

// The call number that a range begins with.
pub fn first_of(call: Str) -> Text { call.replace("–", "-").cut('-').0.trim() }

// The call number that a range ends with, in full. One that isn't a range ends where it begins.
pub fn last_of(call: Str) -> Text {
  hyphenated = call.replace("–", "-")
  last = (hyphenated.cut('-').1 else "").trim()
  first = first_of(call)
  if last.is_empty() { first } else { "{left_out(first, last)}{last}" }
}

// The part of a range's start that its end doesn't repeat.
fn left_out(first: Str, last: Str) -> Text {
  // QA1-75 ends at QA75.
  if last[0].is_digit() { return first.cut_in(digits).0 }

  // 641.5-.59 and 641-.59 end at 641.59.
  if last[0] == '.' { return first.cut_last('.').0 }

  // 920 A-Z ends at 920 Z, and PR6050.A-Z at PR6050.Z. But A-D ends at D.
  (stem, letters) = unicode.split_suffix_where(first, is_letter_or_accent)
  is_set_off = stem.char_list().last() is some(gap) and (gap == '.' or gap.is_space())
  replaces_letters = not letters.is_empty() and last.char_list().all(is_letter_or_accent)
  if is_set_off and replaces_letters { stem } else { "" }
}

// Pasted text may have É as an E and then an accent.
fn is_letter_or_accent(c: Char) -> Bool {
  unicode.is_letter(c) or unicode.mark_category(c) is not none
}

pub fn filing_key(call: Str) -> FilingKey {
  text = text_search.fold(first_of(call))
  number_start = text.find_in(digits) else text.size
  (whole, after_whole) = leading_digits(text[number_start..])
  (fraction, cutter) = leading_digits(after_whole.strip_prefix(".") else after_whole)
  significant = whole[whole.skip(0, ascii_set("0"))..]

  FilingKey {
    letters: text[..number_start].words().list().join(" "),
    whole: (significant.size, significant),
    fraction,
    cutter: cutter.replace(".", " ").words().list().join(" "),
  }
}

fn leading_digits(text: Str) -> (Str, Str) {
  end = text.skip(0, digits)
  (text[..end], text[end..])
}
