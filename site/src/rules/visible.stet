// Text as a reader sees it. What's copied from a web page often has more.
//
// Call numbers, names, headings and blank cells go by this. Figures don't: a height may have only
// the few unseen characters that tallest.stet lists, and pasted feet may have none.
import unicode

// Any kind of space becomes a plain one, and a character that has no width is left out.
pub fn visible(text: Str) -> Text {
  var seen = ""
  for c in text.chars {
    if c.is_space() { seen.push(' ') } else if has_width(c) { seen.push_char(c) }
  }

  seen
}

pub fn looks_blank(text: Str) -> Bool {
  for c in text.chars {
    if not c.is_space() and has_width(c) { return false }
  }

  true
}

fn has_width(c: Char) -> Bool {
  c is '!'..='~'
    or not (unicode.is_default_ignorable(c) or unicode.category(c) is :control | :format)
}

expect visible("\u{200b}920\u{a0}A\u{ad}-Z\t") == "920 A-Z "
expect visible("E\u{301}tage ３–أ") == "E\u{301}tage ３–أ"
