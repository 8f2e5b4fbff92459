// The forecast as a CSV file, which a paste reads back as the same subjects.
import csv
import ../forecast { Forecast, year_or_never }
import ../kind { Kind }
import ../outlook { Outlook }
import ../visible { visible }
import ./columns { Column }

// There's one row for each subject, even if it has two sections, so that the sheet reads back.
pub fn write_forecast(outlook: Outlook) -> Text {
  collection = outlook.plan().collection
  var top: List<Text> = ["Call numbers", "Subject"], written = List<(Kind, Column)>()
  for kind in Kind.all {
    if kind == :oversize and not collection.has_oversize() { continue }
    for column in Column.all {
      top.push(column.heading(kind) else continue)
      written.push((kind, column))
    }
  }

  var sheet = csv.Writer.for_people(',', [:words, :words])
  sheet.write_row(top)
  for index, subject in collection.subjects {
    var row: List<Text> = [visible(subject.call), on_one_line(subject.name)]
    for (kind, column) in written { row.push(cell_of(outlook.of(kind), index, column)) }
    sheet.write_row(row)
  }

  // Excel needs this mark to read the file as UTF-8.
  "\u{feff}{sheet.take_text()}"
}

fn cell_of(forecast: Forecast, index: Size, column: Column) -> Text {
  section = forecast.sections[index]
  if section.kind == :oversize and section.subject.oversize is none { return "" }
  match column {
    :length => "{section.figures.length}"
    :growth => "{section.figures.growth}"
    :height => "{section.figures.height}"
    :location => forecast.location(section)
    :shelves => "{section.usable.size}"
    :skipped => "{section.skipped}"
    :room => "{section.room}"
    :runs_out => year_or_never(section.runs_out)
  }
}

// A name in a saved plan may have a line break or a tab, which the page shows as a space. In a
// paste, it would end the row or the cell.
fn on_one_line(cell: Str) -> Text {
  cell.replace("\r", " ").replace("\n", " ").replace("\t", " ")
}
