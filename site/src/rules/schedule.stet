// The forecast as a table, with a row for each section.
import fields
import ./outlook { Outlook }
import ./units { Feet, Inches }

// `place` is the row's place in call number order, with the oversize sections last. `subject` is
// its subject's place in the collection.
pub data Row {
  place: Int,
  subject: Size,
  call: Text,
  name: Text,
  length: Feet,
  growth: Feet,
  height: Inches,
  location: Text,
  shelves: Int,
  skipped: Int,
  room: Feet,
  runs_out: Int?,
}

pub Row is fields.Fields { writes_null = true }

pub fn rows_of(outlook: Outlook) -> List<Row> {
  count = outlook.plan().collection.subjects.size
  outlook.sections().map(section => Row {
    place: Int(section.kind) * count + section.index,
    subject: section.index,
    call: section.subject.call,
    name: section.name(),
    length: section.figures.length,
    growth: section.figures.growth,
    height: section.figures.height,
    location: outlook.of(section.kind).location(section),
    shelves: section.usable.size,
    skipped: section.skipped,
    room: section.room,
    runs_out: section.runs_out,
  })
}
