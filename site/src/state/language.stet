// How the browser's language writes numbers.
import browser

// A field that's tied to a number takes this mark. `locale` only has that of the page, in English.
pub var decimal_mark = mark_of(window.navigator.language)

fn mark_of(language: Str) -> Text {
  // Some systems give a tag that isn't valid, such as en-US@posix.
  format = NumberFormat(language) catch _ { return "." }
  if format.format(0.5).has(',') { "," } else { "." }
}
