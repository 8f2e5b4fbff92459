// What goes on the sign at the end of each side of a bookcase.
import ./call_number { filing_key, first_of, last_of }
import ./floor { Face }
import ./forecast { Forecast, Section }

// One section on a label, with the nearest faces before and after this one that also have it.
pub data Entry { section: Section, comes_from: Face?, goes_on_to: Face? }

pub data Label { key face: Face, range: Text, entries: List<Entry> }

// In walking order. A face that has no subject has no label.
pub fn labels_of(forecast: Forecast) -> List<Label> {
  var labels = List<Label>()
  for stop, face in forecast.plan.floor.route {
    entries = forecast.sections.filter_map(section => entry_at(forecast, section, stop))
    range = range_of(entries.map(entry => "{entry.section.subject.call}")) else continue
    labels.push(Label { face, range, entries })
  }

  labels
}

fn entry_at(forecast: Forecast, section: Section, stop: Size) -> Entry? {
  if not section.usable.any(shelf => shelf.stop == stop) { return none }
  Entry {
    section,
    comes_from: section.usable.last_where(it => it.stop < stop).map(it => forecast.face_of(it)),
    goes_on_to: section.usable.first_where(it => it.stop > stop).map(it => forecast.face_of(it)),
  }
}

// One subject's range may reach past the next one's, as 900-999 does past 912.
fn range_of(calls: [Text]) -> Text? {
  first = first_of(try calls.first())
  ends = calls.map(call => last_of(call))
  last = try ends.max_by(end => filing_key(end))
  if first == last { first } else { "{first} – {last}" }
}

// Where a reader will find the rest of the subject.
pub fn Entry.directions(self) -> Text {
  match (@comes_from, @goes_on_to) {
    (some(before), some(after)) => "from {before.name()}, on to {after.name()}"
    (some(before), none) => "from {before.name()}"
    (none, some(after)) => "on to {after.name()}"
    (none, none) => ""
  }
}
