// Lemmas that comparing a key's digits as text is comparing the numbers that they spell.
part of call_number

pub spec fn are_digits(text: [u8]) -> Bool {
  every c in text { '0' <= c <= '9' }
}

pub spec fn is_digit_at(text: [u8], at: Int) -> Bool {
  0 <= at < text.size and '0' <= text[at] <= '9'
}

// The text's first number has a prime mark, just before its point or somewhere after. So 641'.5 and
// 641.5/945 have one, but 1990/91 and 641.5 O'BRIEN don't.
pub spec fn has_prime_marks(text: [u8]) -> Bool {
  any at in 0..text.size { is_prime_mark_of(text, at) }
}

pub spec fn is_prime_mark_of(text: [u8], at: Int) -> Bool {
  start = text.find_where(c => '0' <= c <= '9') else text.size
  start <= at < text.size
    and mark_size(text, at) > 0
    and (every i in start..at { is_number_byte(text[i]) })
    and (text[start..at].has('.') or text.get(at + mark_size(text, at)) == '.')
}

// A digit, a point or a byte of a prime mark. In UTF-8, ’ is e2 80 99, and ′ is e2 80 b2.
pub spec fn is_number_byte(c: u8) -> Bool {
  c is '0'..='9' | '.' | '/' | '\'' | 0xe2 | 0x80 | 0x99 | 0xb2
}

// How many bytes the mark that begins here has, which is 0 if there's none.
pub spec fn mark_size(text: [u8], at: Int) -> Int {
  if not 0 <= at < text.size { return 0 }
  if text[at] is '/' | '\'' { return 1 }
  is_wide =
    at + 2 < text.size and text[at] == 0xe2 and text[at + 1] == 0x80 and text[at + 2] is 0x99 | 0xb2
  if is_wide { 3 } else { 0 }
}

pub spec fn padded(fraction: [u8], places: Int) -> [u8] {
  fraction + repeated_byte('0', max(0, places - fraction.size))
}

spec fn is_numeral(text: [u8]) -> Bool { are_digits(text) and (text.size == 0 or text[0] != '0') }

// The key has the number's digits, without the zeros at either end.
spec fn FilingKey.has_number_of(self, parts: Parts) -> Bool {
  @whole.0 == @whole.1.size
    and is_numeral(@whole.1)
    and value_of_digits(@whole.1, 10) == value_of_digits(parts.whole, 10)
    and is_trimmed(@fraction, parts.fraction)
}

spec fn is_trimmed(short: [u8], long: [u8]) -> Bool {
  short.size <= long.size
    and (short.size == 0 or short[short.size - 1] != '0')
    and every i, c in long {
      c == if i < short.size { short[i] } else { '0' }
    }
}

proof fn places_in(text: [u8], parts: Parts) {
  require parts.spell(text)

  spec start = parts.letters.size
  spec end = start + parts.whole.size
  claim (every i in 0..start { not is_digit_at(text, i) }) and is_digit_at(text, start)
  claim text[start..end] == parts.whole and not is_digit_at(text, end)
}

proof fn leading_zeros_add_nothing(text: [u8], count: Int) {
  require 0 <= count <= text.size and every i in 0..count { text[i] == '0' }
  claim value_of_digits(text[count..], 10) == value_of_digits(text, 10)

  if text.size > 0 {
    leading_zeros_add_nothing(text[..text.size - 1], min(count, text.size - 1))
  }
}

proof fn shorter_is_less(a: [u8], b: [u8]) {
  require is_numeral(a) and is_numeral(b) and a.size < b.size
  claim value_of_digits(a, 10) < value_of_digits(b, 10)

  if b.size > 1 { shorter_is_less(a[..max(0, a.size - 1)], b[..b.size - 1]) }
}

proof fn same_size_goes_by_value(a: [u8], b: [u8]) {
  require are_digits(a) and are_digits(b) and a.size == b.size
  claim a.less(b) == (value_of_digits(a, 10) < value_of_digits(b, 10))
  claim (a == b) == (value_of_digits(a, 10) == value_of_digits(b, 10))

  spec last = a.size - 1
  if last >= 0 {
    same_size_goes_by_value(a[..last], b[..last])
    if a[..last] == b[..last] { less_past(a, b, last) } else { less_before(a, b, last) }
  }
}

proof fn trimming_keeps_order(x: [u8], y: [u8], a: [u8], b: [u8]) {
  require are_digits(a) and are_digits(b) and a.size == b.size
  require is_trimmed(x, a) and is_trimmed(y, b)
  claim if a.less(b) { x.less(y) }
  claim if a == b { x == y }

  if a.size > 0 and a[0] == b[0] {
    trimming_keeps_order(x[min(1, x.size)..], y[min(1, y.size)..], a[1..], b[1..])
  }
}

proof fn keys_go_by_value(x: FilingKey, y: FilingKey, a: Parts, b: Parts) {
  require x.has_number_of(a)
    and y.has_number_of(b)
    and are_digits(a.fraction)
    and are_digits(b.fraction)

  spec places = max(a.fraction.size, b.fraction.size)
  spec first = a.value(places)
  spec second = b.value(places)
  claim (x.whole < y.whole) == (first.0 < second.0)
    and (x.whole == y.whole) == (first.0 == second.0)
  claim (x.fraction < y.fraction) == (first.1 < second.1)
    and (x.fraction == y.fraction) == (first.1 == second.1)

  if x.whole.0 < y.whole.0 { shorter_is_less(x.whole.1, y.whole.1) }
  if y.whole.0 < x.whole.0 { shorter_is_less(y.whole.1, x.whole.1) }
  if x.whole.0 == y.whole.0 { same_size_goes_by_value(x.whole.1, y.whole.1) }

  spec long_a = padded(a.fraction, places)
  spec long_b = padded(b.fraction, places)
  same_size_goes_by_value(long_a, long_b)
  trimming_keeps_order(x.fraction, y.fraction, long_a, long_b)
  trimming_keeps_order(y.fraction, x.fraction, long_b, long_a)
}

// A real call number has parts, so the claims about them aren't empty.
pub proof fn has_parts() {
  claim Parts {
    letters: "qa".bytes,
    whole: "76".bytes,
    fraction: "73".bytes,
    rest: ".c15".bytes,
  }.spell("qa76.73.c15")
}

// Nor is the exception for prime marks any wider than it sounds.
pub proof fn marks_are_rare(text: [u8]) {
  claim if not (text.has('/') or text.has('\'') or text.has(0xe2)) { not has_prime_marks(text) }
  claim not has_prime_marks("1990/91") and not has_prime_marks("641.5 o'brien")
}
