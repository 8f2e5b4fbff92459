// Reads the subjects in rows that were copied out of a spreadsheet.
import csv
import ../subject {
  Fault, Figures, Growth, Length, Subject, checked_call, checked_name, gives_oversize,
}
import ../tallest { heights_taken, read_height }
import ../units { Feet }
import ../visible { visible }
import ./cells { cells_in }
import ./feet { read_feet }
import ./headings { Headings, fixed_columns, headings_in }
import ./refusal { Refusal }

// `headings` is the first row, if it was taken for those.
pub data Sheet { headings: Headings? = none, subjects: List<Subject> = [] }

pub data Unreadable { line: Int, problem: Text }

// How the paste is written, and what has been read of it so far.
type Reader { separator: csv.Separator, decimal_mark: Text, sheet: Sheet = Sheet {} }

const stray_mark =
  "a quotation mark is out of place. Write out ditto marks, and keep a row on one line"

// Reads rows that have the first five columns and any oversize ones, with tabs or commas between.
// `decimal_mark` is that of the browser's language.
pub fn read_sheet(text: Str, decimal_mark: Str = ".") -> Sheet {
  var reader = Reader { separator: if text.has('\t') { '\t' } else { ',' }, decimal_mark }
  for index, line in text.lines() {
    reader.read_line(line) catch e {
      problem = match e {
        Refusal(refusal) => refusal.problem
        Fault(fault) => fault.said_of("it")
      }

      fail Unreadable { line: index + 1, problem }
    }
  }

  take reader.sheet
}

fn Reader.read_line(edit self, line: Str) {
  cells = cells_in(@with_visible_call(line), @separator) else fail Refusal { problem: stray_mark }
  if cells.all(cell => cell.is_empty()) { return }

  is_first_row = @sheet.headings is none and @sheet.subjects.is_empty()
  if is_first_row and headings_in(cells) is some(found) {
    @sheet.headings = found
    return
  }

  if @separator == ',' { @check_commas(cells) }
  @sheet.subjects.push(@subject_in(cells))
}

// A call number is kept as it looks. That's seen to before the line is split, so that nothing
// unseen hides a quotation mark round it.
fn Reader.with_visible_call(self, line: Str) -> Text {
  call = line.cut(@separator).0
  "{visible(call)}{line[call.size..]}"
}

// The count of columns is the only sign that 1,200 was read as 1 and 200, or that two ditto marks
// were read as quotes round the cells between them.
fn Reader.check_commas(self, cells: [Text]) {
  expected = @sheet.headings?.cells.size else fixed_columns
  if cells.size == expected { return }
  miscount = "it has {cells.size} columns and not {expected}"
  if cells.size < expected and cells.any(cell => cell.has(',')) {
    fail Refusal { problem: "{miscount}, so a quotation mark may be out of place" }
  }

  if cells[min(fixed_columns, cells.size)..].any(cell => not cell.is_empty()) {
    fail Refusal { problem: "{miscount}. Put quotes around any name or number that has a comma" }
  }
}

fn Reader.subject_in(self, cells: [Text]) -> Subject {
  [call, name, length, growth, height, ..] = cells
    else fail Refusal { problem: "it needs five columns" }
  Subject {
    call: checked_call(call),
    name: checked_name(name),
    regular: @figures_in(length, growth, height),
    oversize: @oversize_in(cells),
  }
}

fn Reader.oversize_in(self, cells: [Text]) -> Figures? {
  top = try @sheet.headings
  length = top.oversize_cell(:length, cells)
  growth = top.oversize_cell(:growth, cells)
  height = top.oversize_cell(:height, cells)
  filled = [length, growth, height].count(cell => not cell.is_empty())
  if gives_oversize(filled) { @figures_in(length, growth, height) } else { none }
}

// Heights are read just as the form reads them.
fn Reader.figures_in(self, length: Str, growth: Str, height: Str) -> Figures {
  (feet, feet_a_year) = (read_feet(length, @decimal_mark), read_feet(growth, @decimal_mark))
  Figures {
    length: as_length(feet) else fail bad_number(length, "a length in feet, such as 120.25"),
    growth: as_growth(feet_a_year) else fail bad_number(growth, "a growth in feet, such as 2.75"),
    height: read_height(height, @decimal_mark) else fail bad_number(height, heights_taken),
  }
}

fn as_length(feet: Feet?) -> Length? { Length.of(try feet) }
fn as_growth(feet: Feet?) -> Growth? { Growth.of(try feet) }

fn bad_number(cell: Str, wanted: Str) -> Refusal { Refusal { problem: "“{cell}” isn't {wanted}" } }
