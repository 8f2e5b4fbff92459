// The columns that a sheet has for a subject's books of one kind. They follow its call numbers and
// its name.
import ../kind { Kind }

// The CSV has the first two headings. A paste also takes the third, which is the form's own word.
pub table Column | regular: Str        | oversize: Str?               | oversize_in_form: Str? {
  length         | "Feet"              | "Oversize feet"              | "Oversize length"
  growth         | "Feet a year"       | "Oversize feet a year"       | "Oversize growth"
  height         | "Tallest in inches" | "Oversize tallest in inches" | "Oversize height"
  location       | "Where"             | "Oversize where"             | none
  shelves        | "Shelves"           | none                         | none
  skipped        | "Too low"           | none                         | none
  room           | "Room in feet"      | none                         | none
  runs_out       | "Runs out"          | "Oversize runs out"          | none
}

// A paste reads these, and ignores the others, which are the forecast's.
pub const figure_columns: [Column] = [:length, :growth, :height]

// This is none if the CSV has no such column for this kind of books.
pub fn Column.heading(self, kind: Kind) -> Str? {
  match kind {
    :regular => @regular
    :oversize => @oversize
  }
}

// Whether a pasted heading is either of this column's oversize ones, in any case.
pub fn Column.is_oversize_heading(self, cell: Str) -> Bool {
  [@oversize, @oversize_in_form].any(it => it is some(name) and cell.equals_no_case_ascii(name))
}
