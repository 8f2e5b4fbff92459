// Splits one pasted line into its cells.
import csv
import ../visible { looks_blank }

// A spreadsheet copies 12" records as it is, and people type a space after a comma.
const leniency = csv.Leniency { quotes: :allow_stray, trim_around_quotes: true }

// This is none if a quotation mark is out of place. Each line is read by itself, and a cell never
// has a tab, since two ditto marks would otherwise quote all the rows or cells between them.
pub fn cells_in(line: Str, separator: csv.Separator) -> List<Text>? {
  rows = csv.rows(csv.repair(line, separator, leniency), separator) catch _ { return none }
  match rows {
    [] => some([])
    [row] if not row.any(cell => cell.has('\t')) => row.map(cell => contents_of(cell))
    else => none
  }
}

fn contents_of(cell: Str) -> Text {
  if looks_blank(cell) { "" } else { csv.unescape_formula(cell).trim() }
}
