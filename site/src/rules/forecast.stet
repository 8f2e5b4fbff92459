// What follows from a plan along one of its routes: each subject's section of the shelves, and when
// it runs out of room.
import ./call_number { filing_key }
import ./division {
  Division, boxes_no_book_needlessly, can_hold, division_of, gives_first_shelves,
  shelves_everything,
}
import ./floor { Face }
import ./kind { Kind }
import ./plan { Plan }
import ./pour { Load, Shelving, fits, load_is_in_section, offered, shelved, start_of }
import ./shelves { Shelf, along_route, comes_before, is_on, room_on }
import ./spacing { shelf_counts }
import ./subject { Figures, Subject, Years }
import ./units { Feet }

// The shelves that are set aside for one subject's books of one kind, whose `figures` these are.
// `index` is the subject's place in the collection. `usable` lists the shelves that are tall
// enough, and `skipped` counts the others. `runs_out` is the first year in which the books don't
// all fit.
pub data Section {
  index: Size,
  kind: Kind,
  subject: Subject,
  figures: Figures,
  usable: List<Shelf>,
  skipped: Int,
  room: Feet,
  runs_out: Int?,
}

pub fn Section.name(self) -> Text { @subject.section_name(@kind) }

// No other section on either route has the same.
pub fn Section.id(self) -> (Kind, Size) { (@kind, @index) }

// A subject that's being weeded may be out of room today, and fit again later.
pub fn Section.is_out_of_room(self, years: Years) -> Bool { @figures.length_after(years) > @room }

pub fn year_or_never(runs_out: Int?) -> Text { runs_out.map(year => "{year}") else "Never" }

// The section's figures are those of the plan's subject at `index`, on this run of shelves.
spec fn Section.describes(self, plan: Plan, kind: Kind, index: Int, run: [Shelf]) -> Bool {
  @index == index
    and @kind == kind
    and plan.collection.subjects.get(index) == @subject
    and @figures == @subject.figures(kind)
    and @usable == run.filter(shelf => @figures.height <= shelf.opening)
    and @usable.size + @skipped == run.size
    and @room.units == room_on(run, @figures.height, plan.limit)
    and is_first_overflow(@runs_out, plan.year, @figures, @room)
    and if @figures.length == 0 and @figures.growth == 0 { @runs_out is none }
}

// `first` is the first year, from `today` on, in which the books are longer than their room.
spec fn is_first_overflow(first: Int?, today: Int, books: Figures, room: Feet) -> Bool {
  (if first is some(year) { year >= today }) and every years: Years {
    if books.length_after(years) > room {
      first is some(year) and year <= today + years
    } else {
      not (first is some(year) and year == today + years)
    }
  }
}

// Every subject has its figures and its section here, at its place in the collection, even if it
// has no books of this kind.
pub type Forecast {
  pub readonly plan: Plan,
  pub readonly kind: Kind,
  pub readonly figures: List<Figures>,
  pub readonly shelves: List<Shelf>,
  pub readonly sections: List<Section>,
  counts: List<Size>,
}
  claim @counts.size == @plan.collection.subjects.size and @figures.size == @counts.size
  claim @figures == @plan.collection.subjects.map(subject => subject.figures(@kind))
  claim every shelf in @shelves { is_on(shelf, @plan.floor, @kind) }
  claim every shelf: Shelf {
    if is_on(shelf, @plan.floor, @kind) { @shelves.has(shelf) }
  }
  claim every later in 0..@shelves.size {
    every earlier in 0..later { comes_before(@shelves[earlier], @shelves[later]) }
  }
  claim @sections.size == @counts.size
  claim every i, section in @sections {
    section.describes(@plan, @kind, i, offered(@shelves, @counts, i))
  }
  claim if can_hold(@figures, 0, @shelves, @plan.limit) {
    every section in @sections { section.figures.length <= section.room }
  }
  claim every years in 0..=100 {
    if @plan.spacing == :by_growth and can_hold(@figures, years, @shelves, @plan.limit) {
      every section in @sections { section.figures.length_after(years) <= section.room }
    }
  }
  claim if @plan.spacing == :evenly {
    gives_first_shelves(@counts, @figures, @shelves, @plan.limit)
  }
  claim boxes_no_book_needlessly(@counts, @figures, @shelves, @plan.limit)

pub fn Forecast.new(plan: Plan, kind: Kind) -> Forecast {
  claim identical(result.plan, plan) and result.kind == kind
  claim never panics
  claim terminates

  figures = plan.collection.figures(kind)
  shelves = along_route(plan.floor, kind)
  counts = shelf_counts(figures, shelves, plan.limit, plan.spacing)
  Forecast {
    plan,
    kind,
    figures,
    shelves,
    sections: sections_of(plan, kind, shelves, counts),
    counts,
  }
}

fn sections_of(plan: Plan, kind: Kind, shelves: [Shelf], counts: [Size]) -> List<Section> {
  require counts.size == plan.collection.subjects.size
  proved require counts.sum() <= shelves.size <= 1 << 48
  claim never panics
  claim result.size == counts.size
  claim every i, section in result {
    section.describes(plan, kind, i, offered(shelves, counts, i))
  }

  var sections = List<Section>(), start = 0
  for index, subject in plan.collection.subjects {
    invariant start == start_of(counts, index)
    invariant every i, section in sections {
      section.describes(plan, kind, i, offered(shelves, counts, i))
    }

    figures = subject.figures(kind)
    usable = shelves[start..start + counts[index]].filter(shelf => figures.height <= shelf.opening)
    room = usable.sum(shelf => shelf.capacity(plan.limit))
    runs_out = years_until_overflow(figures, room).map(years => plan.year + years)
    sections.push(Section {
      index,
      kind,
      subject,
      figures,
      usable,
      skipped: counts[index] - usable.size,
      room,
      runs_out,
    })

    start += counts[index]
  }

  sections
}

// Returns none if the books always fit.
fn years_until_overflow(books: Figures, room: Feet) -> Int? {
  require room >= 0

  // Nobody is told that there's room in a year when there isn't, and the alarm is never false.
  claim every years: Years {
    if books.length_after(years) > room { result is some(first) and first <= years }
  }

  claim every years: Years {
    if result == years { books.length_after(years) > room }
  }

  claim if result is some(first) { first >= 0 }
  claim if books.length == 0 and books.growth == 0 { result is none }

  if books.length > room { return 0 }
  if books.growth <= 0 { return none }
  (room - books.length).units / books.growth.units + 1
}

// What's on every shelf some years on, if each subject stays in its section. The claims are those
// of `pour`, in the plan's own terms.
pub fn Forecast.shelving_after(self, years: Years) -> Shelving {
  spec subjects = @plan.collection.subjects
  claim never panics
  claim terminates
  claim result.loads.size <= @shelves.size and result.overflow.size == subjects.size
  claim every i, load in result.loads {
    load.subject < subjects.size
      and fits(load.length, @figures[load.subject].height, @shelves[i], @plan.limit)
  }

  claim every later in 0..result.loads.size {
    every earlier in 0..later {
      filing_key(subjects[result.loads[earlier].subject].call)
        <= filing_key(subjects[result.loads[later].subject].call)
    }
  }

  claim every i, books in @figures {
    result.overflow[i] >= 0
      and shelved(result.loads, i) + result.overflow[i].units == books.length_after(years).units
  }

  // So this route's totals add up too.
  claim result.loads.sum(load => load.length.units) + result.overflow.sum(it => it.units)
    == @figures.sum(books => books.length_after(years).units)

  // The room that's shown for a section is what the shelves really take before it overflows.
  claim every i, section in @sections {
    result.overflow[i].units == max(0, @figures[i].length_after(years).units - section.room.units)
  }

  // A section lists just the shelves that are filled with its subject.
  claim every i, section in @sections {
    every at, shelf in @shelves {
      section.usable.has(shelf)
        == (result.loads.get(at) is some(load)
          and load.subject == i
          and @figures[i].height <= shelf.opening)
    }
  } by {
    load_is_in_section(result.loads, @shelves, @counts, at, i)
  }

  pour.pour(@figures, years, @shelves, @plan.limit, @counts)
}

// No book is left in a box today, if there's any way at all to shelve them by the rules.
pub proof fn shelves_everything_if_it_can(forecast: Forecast, other_way: [Load]) {
  spec plan = forecast.plan
  claim if shelves_everything(other_way, forecast.figures, forecast.shelves, plan.limit) {
    every length in forecast.shelving_after(0).overflow { length == 0 }
  } by {
    division_of(other_way, forecast.figures, forecast.shelves, plan.limit)
  }
}

// No division of the shelves puts off the first overflow for longer than spacing by growth does, up
// to a century.
pub proof fn by_growth_lasts_longest(forecast: Forecast, other: Division, years: Years) {
  spec plan = forecast.plan

  require plan.spacing == :by_growth and years <= 100

  claim if other.holds(forecast.figures, years, forecast.shelves, plan.limit) {
    every length in forecast.shelving_after(years).overflow { length == 0 }
  }
}

// A section's year is the first in which the filled shelves leave some of its subject over.
pub proof fn runs_out_at_first_overflow(forecast: Forecast, index: Size, years: Years) {
  require index < forecast.sections.size

  spec section = forecast.sections[index]
  spec year = forecast.plan.year + years
  spec overflow = forecast.shelving_after(years).overflow[index]
  claim section.index == index and section.subject == forecast.plan.collection.subjects[index]
  claim match section.runs_out {
    none => overflow == 0
    some(first) => first >= forecast.plan.year
      and (if year < first { overflow == 0 })
      and (if year == first { overflow > 0 })
  }

  // A section is shown as out of room just while some of its books are in a box.
  claim section.is_out_of_room(years) == (overflow > 0)
}

// The first year in which any section on this route runs out.
pub fn Forecast.first_year(self) -> Int? {
  claim every section in @sections {
    if section.runs_out is some(year) { result is some(first) and first <= year }
  }

  claim result is none or any section in @sections { section.runs_out == result }

  @sections.filter_map(section => section.runs_out).min()
}

// That year is the first in which any book of this kind has no shelf.
pub proof fn first_year_is_first_overflow(forecast: Forecast, years: Years) {
  spec year = forecast.plan.year + years
  spec overflows = any length in forecast.shelving_after(years).overflow { length > 0 }
  claim match forecast.first_year() {
    none => not overflows
    some(first) => first >= forecast.plan.year and if year <= first { overflows == (year == first) }
  }
}

pub fn Forecast.listed_sections(self) -> List<Section> {
  @sections.filter(section => section.subject.is_listed_as(@kind))
}

pub fn Forecast.route(self) -> [Face] { @plan.floor.route_for(@kind) }

pub fn Forecast.face_of(self, shelf: Shelf) -> Face { @route()[shelf.stop] }

// A section's shelves are on its route, in walking order.
pub proof fn usable_are_in_order(forecast: Forecast, index: Size) {
  require index < forecast.sections.size

  spec usable = forecast.sections[index].usable
  claim every shelf in usable { usable[0].stop <= shelf.stop < forecast.route().size }

  prove every later in 0..usable.size {
    every earlier in 0..later { comes_before(usable[earlier], usable[later]) }
  }
}

// The faces where a section begins and ends, as in "3A to 4B".
pub fn Forecast.location(self, section: Section) -> Text {
  first = @face_of(section.usable.first() else return "No shelves")
  last = @face_of(section.usable[section.usable.size - 1])
  if first == last { first.name() } else { "{first.name()} to {last.name()}" }
}
