// The forecast as a table, with a row for each subject.
import fields
import ./forecast { Forecast }
import ./units { Feet, Inches }

// `place` is the subject's place in call number order.
pub data Row {
  place: Size,
  call: Text,
  name: Text,
  length: Feet,
  growth: Feet,
  height: Inches,
  location: Text,
  shelves: Int,
  skipped: Int,
  room: Feet,
  runs_out: Int?,
}

pub Row is fields.Fields { writes_null = true }

pub fn rows_of(forecast: Forecast) -> List<Row> {
  forecast.sections.map(section => Row {
    place: section.index,
    call: section.subject.call,
    name: section.subject.name,
    length: section.figures.length,
    growth: section.figures.growth,
    height: section.figures.height,
    location: forecast.location(section),
    shelves: section.usable.size,
    skipped: section.skipped,
    room: section.room,
    runs_out: section.runs_out,
  })
}
