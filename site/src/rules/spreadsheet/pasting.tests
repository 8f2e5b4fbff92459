// What the tests of the spreadsheets share.
import ../subject { Subject }
import ./paste { read_sheet }

pub const first_headings: List<Text> = [
  "Call numbers", "Subject", "Feet", "Feet a year", "Tallest in inches",
]

pub const oversize_headings: List<Text> = [
  "Oversize feet",
  "Oversize feet a year",
  "Oversize tallest in inches",
]

pub fn read_subjects(text: Str, decimal_mark: Str = ".") -> List<Subject> {
  read_sheet(text, decimal_mark: decimal_mark).subjects
}

// What people write in a name or a note. All but the first few have a mark that could open or close
// a quoted cell.
pub const harmless_words: List<Text> = ["Maps", `12" records`, `"Maps, old"`, `"Chef" books`]

pub const marked_words: List<Text> = [
  `"`,
  ` " `,
  `""`,
  `"""`,
  `"Big`,
  `up to 12"`,
  `"Big, old`,
  `a,"`,
]

pub fn call_and_figures(it: Subject) -> Text {
  (regular, tall) = (it.regular, it.figures(:oversize))
  "{it.call} {regular.length} {regular.growth} {regular.height} {tall.length} {tall.growth} {tall.height}"
}
