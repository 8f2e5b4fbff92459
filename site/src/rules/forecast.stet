// What follows from a plan: each subject's section of the shelves, and when it runs out of room.
import ./call_number { filing_key }
import ./collection { Subject, Years }
import ./floor { Face }
import ./plan { Plan }
import ./pour { Shelving, fits, shelved }
import ./shelves { Shelf, along_route, comes_before, is_on }
import ./spacing { shelf_counts }
import ./units { Feet }

// The shelves that are set aside for one subject. `index` is the subject's place in the collection.
// `usable` lists the shelves that are tall enough, and `skipped` counts the others. `runs_out` is
// the first year in which the books don't all fit.
pub data Section {
  key index: Size,
  subject: Subject,
  usable: List<Shelf>,
  skipped: Int,
  room: Feet,
  runs_out: Int?,
}

pub fn Section.has_run_out(self, year: Int) -> Bool { @runs_out is some(last) and last <= year }

pub fn year_or_never(runs_out: Int?) -> Text { runs_out.map(year => "{year}") else "Never" }

pub type Forecast {
  pub readonly plan: Plan,
  pub readonly shelves: List<Shelf>,
  pub readonly sections: List<Section>,
  counts: List<Size>,
}
  claim @counts.size == @plan.collection.subjects.size
  claim every shelf in @shelves { is_on(shelf, @plan.floor) }
  claim every shelf: Shelf {
    if is_on(shelf, @plan.floor) { @shelves.has(shelf) }
  }
  claim every later in 0..@shelves.size {
    every earlier in 0..later { comes_before(@shelves[earlier], @shelves[later]) }
  }

pub fn Forecast.new(plan: Plan) -> Forecast {
  claim identical(result.plan, plan)

  shelves = along_route(plan.floor)
  counts = shelf_counts(plan.collection.subjects, shelves, plan.limit, plan.spacing)
  Forecast { plan, shelves, sections: sections_of(plan, shelves, counts), counts }
}

fn sections_of(plan: Plan, shelves: [Shelf], counts: [Size]) -> List<Section> {
  var sections = List<Section>(), start = 0
  for index, subject in plan.collection.subjects {
    usable = shelves[start..start + counts[index]].filter(shelf => subject.height <= shelf.opening)
    room = usable.sum(shelf => shelf.capacity(plan.limit))
    runs_out = years_until_overflow(subject, room).map(years => plan.year + years)
    sections.push(Section {
      index,
      subject,
      usable,
      skipped: counts[index] - usable.size,
      room,
      runs_out,
    })

    start += counts[index]
  }

  sections
}

// Returns none if the subject always fits.
fn years_until_overflow(subject: Subject, room: Feet) -> Int? {
  require room >= 0

  // Nobody is told that there's room in a year when there isn't, and the alarm is never false.
  claim every years: Years {
    if subject.length_after(years) > room { result is some(first) and first <= years }
  }

  claim every years: Years {
    if result == years { subject.length_after(years) > room }
  }

  if subject.length > room { return 0 }
  if subject.growth <= 0 { return none }
  (room - subject.length).units / subject.growth.units + 1
}

// What's on every shelf some years on, if each subject stays in its section. The claims are those
// of `pour`, in the plan's own terms.
pub fn Forecast.shelving_after(self, years: Years) -> Shelving {
  spec subjects = @plan.collection.subjects
  claim result.loads.size <= @shelves.size and result.overflow.size == subjects.size
  claim every i, load in result.loads {
    load.subject < subjects.size
      and fits(load.length, subjects[load.subject].height, @shelves[i], @plan.limit)
  }

  claim every later in 0..result.loads.size {
    every earlier in 0..later {
      filing_key(subjects[result.loads[earlier].subject].call)
        <= filing_key(subjects[result.loads[later].subject].call)
    }
  }

  claim every i, subject in subjects {
    result.overflow[i] >= 0
      and shelved(result.loads, i) + result.overflow[i].units == subject.length_after(years).units
  }

  // So the three totals on the screen add up too.
  claim result.loads.sum(load => load.length.units) + result.overflow.sum(it => it.units)
    == subjects.sum(subject => subject.length_after(years).units)

  pour.pour(@plan.collection.subjects, years, @shelves, @plan.limit, @counts)
}

// The first year in which any section runs out.
pub fn Forecast.first_year(self) -> Int? { @sections.filter_map(section => section.runs_out).min() }

pub fn Forecast.face_of(self, shelf: Shelf) -> Face { @plan.floor.route[shelf.stop] }

// The faces where a section begins and ends, as in "3A to 4B".
pub fn Forecast.location(self, section: Section) -> Text {
  first = @face_of(section.usable.first() else return "No shelves")
  last = @face_of(section.usable[section.usable.size - 1])
  if first == last { first.name() } else { "{first.name()} to {last.name()}" }
}
