// Subjects that come from a spreadsheet.
import csv
import ../subject {
  Fault, Figures, Growth, Length, Subject, checked_call, checked_name, gives_oversize,
}
import ../tallest { heights_taken, read_height }
import ../units { Feet }
import ../visible { looks_blank, visible }
import ./columns { Column, figure_columns }

// `headings` is the first row if it was taken for those, and is otherwise empty.
pub data Sheet { headings: List<Text> = [], subjects: List<Subject> = [] }

pub data Unreadable { line: Int, problem: Text }

const columns_read = 5
const digits = ascii_set("0123456789")

// A spreadsheet copies 12" records as it is, and people type a space after a comma.
const leniency = csv.Leniency { quotes: :allow_stray, trim_around_quotes: true }

const stray_mark =
  "a quotation mark is out of place. Write out ditto marks, and keep a row on one line"

// Reads rows that have the first five columns and any oversize ones, with tabs or commas between.
// `decimal_mark` is that of the browser's language. Heights are read just as the form reads them.
pub fn read_sheet(text: Str, decimal_mark: Str = ".") -> Sheet {
  separator: csv.Separator = if text.has('\t') { '\t' } else { ',' }
  var sheet = Sheet {}, columns = columns_read
  var oversize_columns = List<Int?>()
  for index, written in text.lines() {
    line = index + 1
    cells = cells_in(written, separator) else fail Unreadable { line, problem: stray_mark }
    if cells.all(cell => cell.is_empty()) { continue }
    if sheet.headings.is_empty() and sheet.subjects.is_empty() and headings_in(cells) is some(top) {
      sheet.headings = top
      columns = top.size
      oversize_columns = oversize_columns_of(top, line)
      continue
    }

    if separator == ',' { check_commas(cells, columns, line) }
    sheet.subjects.push(subject_of(cells, oversize_columns, decimal_mark, line) catch Fault(fault) {
      fail Unreadable { line, problem: fault.said_of("it") }
    })
  }

  sheet
}

// Each line is read by itself, and a cell never has a tab, since two ditto marks would otherwise
// quote all the rows or cells between them.
fn cells_in(line: Str, separator: csv.Separator) -> List<Text>? {
  // The call number is tidied first, so that nothing unseen hides a quotation mark round it.
  call = line.cut(separator).0
  tidied = "{visible(call)}{line[call.size..]}"
  rows = csv.rows(csv.repair(tidied, separator, leniency), separator) catch _ { return none }
  match rows {
    [] => some([])
    [row] if not row.any(cell => cell.has('\t')) => row.map(cell => contents_of(cell))
    else => none
  }
}

fn contents_of(cell: Str) -> Text {
  if looks_blank(cell) { "" } else { csv.unescape_formula(cell).trim() }
}

// The count of columns is the only sign that 1,200 was read as 1 and 200, or that two ditto marks
// were read as quotes round the cells between them.
fn check_commas(cells: [Text], columns: Int, line: Int) {
  if cells.size == columns { return }
  miscount = "it has {cells.size} columns and not {columns}"
  if cells.size < columns and cells.any(cell => cell.has(',')) {
    fail Unreadable { line, problem: "{miscount}, so a quotation mark may be out of place" }
  }

  if cells[min(columns_read, cells.size)..].any(cell => not cell.is_empty()) {
    fail Unreadable {
      line,
      problem: "{miscount}. Put quotes around any name or number that has a comma",
    }
  }
}

// A row of headings has no digit where its call number would be, and three different words for its
// figures. So a subject whose figures are "TBD" isn't taken for one.
fn headings_in(cells: [Text]) -> List<Text>? {
  top = cells.map(cell => "{visible(cell).trim()}")
  [call, _, length, growth, height, ..] = top else return none
  figures = Set.of(["{length}", "{growth}", "{height}"])
  are_headings = not call.bytes.any(c => c.is_digit())
    and figures.size == 3
    and figures.all(cell => cell.bytes.first() is some('a'..='z' | 'A'..='Z'))
  if are_headings { top } else { none }
}

// Where the oversize length, growth and height are. A heading that only looks like one of theirs is
// refused, since ignoring its column would lose books.
fn oversize_columns_of(top: [Text], line: Int) -> List<Int?> {
  for cell in top {
    if cell.lower_ascii().starts_with("oversize")
        and not Column.all.any(it => it.is_oversize_heading(cell)) {
      fail Unreadable { line, problem: "“{cell}” isn't one of the headings for oversize books" }
    }
  }

  figure_columns.map(column => column_headed(column, top, line))
}

fn column_headed(column: Column, top: [Text], line: Int) -> Int? {
  later = top[columns_read..]
  if later.filter(cell => column.is_oversize_heading(cell)) is [first, second, ..] {
    fail Unreadable { line, problem: "one figure comes twice, as “{first}” and as “{second}”" }
  }

  columns_read + try later.find_where(cell => column.is_oversize_heading(cell))
}

fn subject_of(cells: [Text], oversize_columns: [Int?], decimal_mark: Str, line: Int) -> Subject {
  [call, name, length, growth, height, ..] = cells
    else fail Unreadable { line, problem: "it needs five columns" }
  Subject {
    call: checked_call(call),
    name: checked_name(name),
    regular: figures_of(length, growth, height, decimal_mark, line),
    oversize: oversize_in(cells, oversize_columns, decimal_mark, line),
  }
}

// A cell counts as blank if its column has no heading, or if the row stops short of it.
fn oversize_in(cells: [Text], columns: [Int?], decimal_mark: Str, line: Int) -> Figures? {
  given =
    columns.filter_map(column => copy cells.get(try column)).filter(cell => not cell.is_empty())
  if not gives_oversize(given.size) { return none }
  figures_of(given[0], given[1], given[2], decimal_mark, line)
}

fn figures_of(length: Str, growth: Str, height: Str, decimal_mark: Str, line: Int) -> Figures {
  for feet in [length, growth] {
    if has_unclear_mark(feet, decimal_mark) {
      fail Unreadable { line, problem: "“{feet}” could be misread. Write feet as in 1200 or 0.25" }
    }
  }

  Figures {
    length: read_length(length)
      else fail bad_number(line, length, "a length in feet, such as 120.25"),
    growth: read_growth(growth)
      else fail bad_number(line, growth, "a growth in feet, such as 2.75"),
    height: read_height(height, decimal_mark) else fail bad_number(line, height, heights_taken),
  }
}

// Whether a mark might be for thousands or for decimals. Nobody writes 125 as 0,125. And where the
// language has a decimal comma, sheets come in both notations, so 1.200 and 1,200 could be either.
fn has_unclear_mark(feet: Str, decimal_mark: Str) -> Bool {
  if feet.has(',') and feet.bytes.first_where(c => c.is_digit()) == '0' { return true }
  digit_counts = feet.replace(",", ".").split('.').list()[1..].map(part => part.skip(0, digits))
  decimal_mark == "," and digit_counts.has(3)
}

fn bad_number(line: Int, cell: Str, wanted: Str) -> Unreadable {
  Unreadable { line, problem: "“{cell}” isn't {wanted}" }
}

fn read_length(cell: Str) -> Length? { Length.of(try read_feet(cell)) }
fn read_growth(cell: Str) -> Growth? { Growth.of(try read_feet(cell)) }

// Commas may only mark thousands, so that 1,5 isn't taken for 15.
fn read_feet(cell: Str) -> Feet? {
  plain = cell.replace(",", "")
  length = try Feet.read(plain)
  if plain == cell or plain.with_commas() == cell { length } else { none }
}
