// Call numbers, and the order in which they stand on the shelves. Dewey numbers such as 641.5,
// Library of Congress classes such as QA76 and local ones such as FIC A all go by one rule.
import text_search
import unicode
import ./visible { visible }

part proofs/call_number

// What a call number is filed by, with the part that counts most first. `whole` is the count of its
// digits and then the digits, so that QA9 comes before QA76 however long the number is. The digits
// of `fraction` and `cutter` are decimals, which sort as text does.
pub type FilingKey { letters: Text, whole: (Int, Text), fraction: Text, cutter: Text }
pub FilingKey is Ordered

const digits = ascii_set("0123456789")
const zeros = ascii_set("0")

// All that's read from a call number is read from this. Word processors turn a hyphen into any of
// several dashes, or a minus sign.
fn hyphenated(call: Str) -> Text {
  var text = ""
  for c in visible(call).chars {
    text.push_char(if c is '\u{2010}'..='\u{2015}' | '−' { '-' } else { c })
  }

  text
}

// The call number that a range begins with.
pub fn first_of(call: Str) -> Text { hyphenated(call).cut('-').0.trim() }

// The call number that a range ends with, in full. One that isn't a range ends where it begins.
pub fn last_of(call: Str) -> Text {
  range = hyphenated(call)
  last = (range.cut('-').1 else "").trim()
  first = first_of(call)
  if last.is_empty() { first } else { "{left_out(first, last)}{last}" }
}

// Why this would be misfiled or mislabeled, as a sentence with no final stop. It's none if it's
// fine.
pub fn fault_in(call: Str) -> Text? {
  range = hyphenated(call)
  end = (try range.cut('-').1).trim()
  start = first_of(call)
  fault = if start.is_empty() or end.has('-') {
    "has a dash that isn't between the two ends of one range"
  } else if start.find_in(digits) is none and end.bytes.first() is some('0'..='9') {
    "could be one call number or a range. Write REF-500 as REF 500, or give both ends a number"
  } else if filing_key(last_of(call)) < filing_key(start) {
    "reads as a range that ends before it begins. Write 930-99 as 930-999, and SCI-FI as SCI FI"
  } else {
    return none
  }

  "“{visible(call).trim()}” {fault}"
}

// Characters that can't be seen never change where a call number is filed, what its label has at
// either end, or why it's refused.
pub proof fn goes_by_looks(a: Str, b: Str) {
  require visible(a) == visible(b)

  claim filing_key(a) == filing_key(b)
  claim first_of(a) == first_of(b) and last_of(a) == last_of(b)
  claim fault_in(a) == fault_in(b)
}

// The part of a range's start that its end doesn't repeat.
fn left_out(first: Str, last: Str) -> Text {
  // QA1-75 ends at QA75.
  if last[0].is_digit() { return first.cut_in(digits).0 }

  // 641.5-.59 and 641-.59 end at 641.59.
  if last[0] == '.' { return first.cut_last('.').0 }

  // 920 A-Z ends at 920 Z, and PR6050.A-Z at PR6050.Z. But A-D ends at D.
  (stem, letters) = unicode.split_suffix_where(first, is_letter_or_accent)
  is_set_off = stem.char_list().last() is some(gap) and gap is '.' | ' '
  replaces_letters = not letters.is_empty() and last.char_list().all(is_letter_or_accent)
  if is_set_off and replaces_letters { stem } else { "" }
}

// Pasted text may have É as an E and then an accent.
fn is_letter_or_accent(c: Char) -> Bool {
  unicode.is_letter(c) or unicode.mark_category(c) is not none
}

// A call number's parts as they're written. qa76.73.c15 has "qa", "76", "73" and ".c15".
pub spec data Parts { letters: List<u8>, whole: List<u8>, fraction: List<u8>, rest: List<u8> }

// The text is these parts, and neither of the numbers goes on into the rest.
pub spec fn Parts.spell(self, text: [u8]) -> Bool {
  point: [u8] = if @fraction.is_empty() { [] } else { ['.'] }
  text == @letters + @whole + point + @fraction + @rest
    and (every c in @letters { not '0' <= c <= '9' })
    and @whole.size > 0
    and are_digits(@whole)
    and are_digits(@fraction)
    and not is_digit_at(@rest, 0)
    and not (@fraction.is_empty() and @rest.first() == '.' and is_digit_at(@rest, 1))
}

// These are the parts of a call number as it's written, or of a range's start. Only if it has prime
// marks are they the parts of what's left without those.
pub spec fn Parts.are_of(self, call: Str) -> Bool {
  written = text_search.fold(first_of(call))
  if has_prime_marks(written) { @spell(without_primes(written)) } else { @spell(written) }
}

// Call numbers that are filed under the same letters go by the value of their numbers, however many
// digits those have. Only if the values are equal does the cutter count.
// - Taking out prime marks, how the letters and the cutter are tidied, and where a range's start
//   ends, are only tested.
pub proof fn numbers_go_by_value(first: Str, second: Str, a: Parts, b: Parts) {
  require a.are_of(first) and b.are_of(second)

  spec places = max(a.fraction.size, b.fraction.size)
  spec x = filing_key(first)
  spec y = filing_key(second)
  claim if x.letters == y.letters {
    (x < y)
      == if a.value(places) == b.value(places) {
        x.cutter < y.cutter
      } else {
        a.value(places) < b.value(places)
      }
  }

  keys_go_by_value(x, y, a, b)
}

// The number's whole part, and its decimals to this many places.
pub spec fn Parts.value(self, places: Int) -> (Int, Int) {
  (value_of_digits(@whole, 10), value_of_digits(padded(@fraction, places), 10))
}

pub fn filing_key(call: Str) -> FilingKey { key_of(tidied(call)) }

fn tidied(call: Str) -> Text { without_primes(text_search.fold(first_of(call))) }

// Dewey's prime marks show where a number may be shortened, as in 641.5/945 or 641'.5. They only
// come at the point or after it, so 1990/91 keeps its slash.
fn without_primes(text: Str) -> Text {
  claim has_prime_marks(text) or result == text

  (letters, from_number) = unicode.split_prefix_where(text, c => not c.is_digit())
  (number, rest) =
    unicode.split_prefix_where(from_number, c => c.is_digit() or c == '.' or is_prime_mark(c))
  (whole, some(decimals)) = number.cut('.') else return text
  prove every c in letters.bytes { not '0' <= c <= '9' }
  prove is_digit_at(from_number, 0)
  prove every c in number.bytes { is_number_byte(c) }
  prove text.bytes == letters.bytes + whole.bytes + ['.'] + decimals.bytes + rest.bytes
  prove text.bytes.find_where(c => '0' <= c <= '9') == letters.size
  prove is_digit_at(whole, 0)
  spec point = letters.size + whole.size
  prove has_prime_marks(text)
      or (mark_size(whole, whole.size - 1) == 0 and mark_size(whole, whole.size - 3) != 3) by {
    prove if mark_size(whole, whole.size - 1) > 0 { is_prime_mark_of(text, point - 1) }
    prove if mark_size(whole, whole.size - 3) == 3 { is_prime_mark_of(text, point - 3) }
  }

  prove every i in 0..decimals.size {
    if mark_size(decimals, i) > 0 { is_prime_mark_of(text, point + 1 + i) }
  }

  var plain = "{letters}{unicode.trim_where(whole, is_prime_mark)}."
  prove has_prime_marks(text) or plain.bytes == letters.bytes + whole.bytes + ['.']
  for c in decimals.chars {
    invariant has_prime_marks(text) or plain.bytes + _rest.bytes + rest.bytes == text.bytes

    if not is_prime_mark(c) { plain.push_char(c) }
  }

  plain + rest
}

fn is_prime_mark(c: Char) -> Bool { c is '/' | '\'' | '’' | '′' }

fn key_of(text: Str) -> FilingKey {
  claim every parts: Parts {
    if parts.spell(text) { result.has_number_of(parts) }
  }

  number_start = text.find_in(digits) else text.size
  (whole, after_whole) = leading_digits(text[number_start..])
  (fraction, cutter) = leading_digits(after_whole.strip_prefix(".") else after_whole)
  significant = whole[whole.skip(0, zeros)..]
  proof leading_zeros_add_nothing(whole, whole.skip(0, zeros))
  prove every parts: Parts {
    if parts.spell(text) {
      whole.bytes == parts.whole and fraction.bytes == parts.fraction
    }
  } by {
    places_in(text, parts)
  }

  FilingKey {
    letters: spaced(text[..number_start]),
    whole: (significant.size, significant),
    fraction: fraction.trim_end_chars(zeros),
    cutter: spaced(cutter),
  }
}

// Words or cutters with one space between them and no dots, so that Ref. is filed as REF is, and
// C15K47 as C15 K47 is, before C153.
fn spaced(words: Str) -> Text {
  var text = "", follows_digit = false
  for c in words.chars {
    if follows_digit and unicode.is_letter(c) { text.push(' ') }
    text.push_char(if c == '.' { ' ' } else { c })
    follows_digit = c.is_digit()
  }

  text.words().list().join(" ")
}

fn leading_digits(text: Str) -> (Str, Str) {
  claim text.bytes == result.0.bytes + result.1.bytes
    and are_digits(result.0)
    and not is_digit_at(result.1, 0)

  end = text.skip(0, digits)
  (text[..end], text[end..])
}
