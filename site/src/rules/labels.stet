// What goes on the sign at the end of each side of a bookcase.
import ./call_number { filing_key, first_of, last_of }
import ./floor { Face }
import ./forecast { Forecast, Section }
import ./kind { Kind }
import ./outlook { Outlook }
import ./subject { Years }

// One section on a label, with the nearest faces before and after this one that also have it.
pub data Entry { section: Section, comes_from: Face?, goes_on_to: Face? }

pub data Label { key face: Face, kind: Kind, range: Text, entries: List<Entry> }

spec fn is_at(section: Section, stop: Int) -> Bool {
  any shelf in section.usable { shelf.stop == stop }
}

// The label is for this stop's face, and names just the sections that have a shelf there.
spec fn Label.is_for(self, forecast: Forecast, stop: Int) -> Bool {
  forecast.route().get(stop) == @face
    and @kind == forecast.kind
    and @entries.map(entry => entry.section)
      == forecast.sections.filter(section => is_at(section, stop))
}

// There's a label for each stop before `end` that has a section, in walking order.
spec fn are_labels_before(labels: [Label], forecast: Forecast, end: Int) -> Bool {
  stops = range_list(0, end).filter(stop => is_used(forecast, stop))
  labels.size == stops.size and every i, label in labels { label.is_for(forecast, stops[i]) }
}

spec fn is_used(forecast: Forecast, stop: Int) -> Bool {
  any section in forecast.sections { is_at(section, stop) }
}

// The oversize route's labels follow the main route's.
pub fn all_labels(outlook: Outlook) -> List<Label> {
  labels_of(outlook.of(:regular)) + labels_of(outlook.of(:oversize))
}

// In walking order. A face that has no subject has no label.
pub fn labels_of(forecast: Forecast) -> List<Label> {
  claim are_labels_before(result, forecast, forecast.route().size)

  var labels = List<Label>()
  for stop, face in forecast.route() {
    invariant are_labels_before(labels, forecast, stop)

    entries = entries_at(forecast, stop)
    range = range_of(entries.map(entry => "{entry.section.subject.call}")) else continue
    labels.push(Label { face, kind: forecast.kind, range, entries })
  }

  labels
}

// A side that holds any of a subject's books, in any year, names that subject on its label.
pub proof fn labels_name_the_books(forecast: Forecast, years: Years, at: Size) {
  claim if forecast.shelving_after(years).loads.get(at) is some(load) and load.length > 0 {
    any label in labels_of(forecast) {
      label.face == forecast.route()[forecast.shelves[at].stop] and any entry in label.entries {
        entry.section.subject == forecast.plan.collection.subjects[load.subject]
      }
    }
  }

  if forecast.shelving_after(years).loads.get(at) is some(load) and load.length > 0 {
    spec section = forecast.sections[load.subject]
    spec stop = forecast.shelves[at].stop

    // A shelf that has books is one of its section's own.
    prove section.usable.has(forecast.shelves[at])
    is_named(labels_of(forecast), forecast, section, stop)
  }
}

proof fn is_named(labels: [Label], forecast: Forecast, section: Section, stop: Size) {
  spec route = forecast.route()

  require are_labels_before(labels, forecast, route.size)
  require stop < route.size and forecast.sections.has(section) and is_at(section, stop)

  claim any label in labels {
    label.face == route[stop] and any entry in label.entries { entry.section == section }
  }

  spec stops = range_list(0, route.size).filter(it => is_used(forecast, it))
  prove range_list(0, route.size)[stop] == stop
  if stops.find(stop) is some(i) {
    prove labels[i].entries.map(entry => entry.section).has(section)
  }
}

fn entries_at(forecast: Forecast, stop: Size) -> List<Entry> {
  claim result.map(entry => entry.section)
    == forecast.sections.filter(section => is_at(section, stop))
  claim result.is_empty() == not is_used(forecast, stop)

  forecast.sections.filter_map(section => entry_at(forecast, section, stop))
}

fn entry_at(forecast: Forecast, section: Section, stop: Size) -> Entry? {
  claim if is_at(section, stop) {
    result is some(entry) and entry.section == section
  } else {
    result is none
  }

  if not section.usable.any(shelf => shelf.stop == stop) { return none }
  Entry {
    section,
    comes_from: section.usable.last_where(it => it.stop < stop).map(it => forecast.face_of(it)),
    goes_on_to: section.usable.first_where(it => it.stop > stop).map(it => forecast.face_of(it)),
  }
}

// One subject's range may reach past the next one's, as 900-999 does past 912.
fn range_of(calls: [Text]) -> Text? {
  claim (result is none) == calls.is_empty()

  // A saved plan may have a call number with nothing to see, which is filed first.
  first = calls.map(call => first_of(call)).first_where(start => not start.is_empty()) else ""
  ends = calls.map(call => last_of(call))
  last = try ends.max_by(end => filing_key(end))
  if first == last { first } else { "{first} – {last}" }
}

// Where a reader will find the rest of the subject.
pub fn Entry.directions(self) -> Text {
  match (@comes_from, @goes_on_to) {
    (some(before), some(after)) => "from {before.name()}, on to {after.name()}"
    (some(before), none) => "from {before.name()}"
    (none, some(after)) => "on to {after.name()}"
    (none, none) => ""
  }
}

// The face where the subject's oversize books begin, if this is a regular label's entry and they
// have a shelf.
pub fn Entry.oversize_at(self, outlook: Outlook) -> Face? {
  spec shelves = outlook.of(:oversize).sections[@section.index].usable

  require @section.index < outlook.of(:oversize).sections.size

  claim (result is none) == (@section.kind == :oversize or shelves.is_empty())
  claim if result is some(face) {
    any first in shelves {
      outlook.plan().floor.oversize_route.get(first.stop) == face
        and every shelf in shelves { first.stop <= shelf.stop }
    }
  }

  if @section.kind == :oversize { return none }
  oversize = outlook.of(:oversize)
  proof forecast.usable_are_in_order(oversize, @section.index)
  oversize.face_of(try oversize.sections[@section.index].usable.first())
}
