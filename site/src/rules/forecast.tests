import ./bookcase { BayWidth, Bookcase }
import ./collection { Collection }
import ./fixtures { figures, finely_divided_plan, small_plan, subject_at, wall_case_plan }
import ./floor { Floor, Room }
import ./shelves { FillLimit }
import ./spacing { Spacing }
import ./subject { Growth, Length }
import ./units { Height, Inches }

test "each section has its shelves, its room and its year" {
  forecast = Forecast(small_plan(), :regular)
  expect forecast.sections.map(it => (it.usable.size, it.skipped))
    == [(4, 0), (4, 0), (2, 1), (1, 0)]
  expect forecast.sections.map(it => it.room) == [9.6, 9.6, 4.8, 2.4]
  expect forecast.sections.map(it => it.runs_out else 0) == [2035, 2035, 2033, 0]
  expect forecast.sections.map(it => forecast.location(it)) == ["1A", "1B", "2A", "2A"]
  expect forecast.first_year() == 2033
}

test "a section that's exactly full hasn't run out until the year after" {
  forecast = Forecast(small_plan(), :regular)
  expect forecast.shelving_after(2).overflow == [0, 0, 0, 0]
  expect forecast.shelving_after(3).overflow == [0, 0, 0.4, 0]
  expect forecast.shelving_after(5).overflow == [0.4, 0.9, 1.2, 0]
}

test "a subject that's too long today has run out, even if it's shrinking" {
  expect years_until_overflow(figures(5, growth: -1), 4) == 0
}

test "with no route, everything overflows at once" {
  var plan = small_plan()
  plan.floor.set_route([], :regular)
  forecast = Forecast(plan, :regular)
  expect forecast.shelving_after(0) == Shelving { loads: [], overflow: [5, 3, 4, 2] }
  expect forecast.first_year() == 2030 and forecast.location(forecast.sections[0]) == "No shelves"
}

// The shelves and the year of Philosophy, and then of Comics, which has no books yet.
fn with_comics(spacing: Spacing, philosophy: Length, growth: Growth = 1) -> List<(Int, Text)> {
  plan = wall_case_plan([
    subject_at("100", philosophy, growth: 1),
    subject_at("741.5", 0, growth: growth),
  ])
  Forecast(Plan { ..plan, spacing }, :regular).sections
    .map(it => (it.usable.size, year_or_never(it.runs_out)))
}

test "even spacing gives one shelf to a growing subject that has no books yet" {
  expect with_comics(:evenly, 30) == [(27, "2066"), (1, "2030")]
  expect with_comics(:by_growth, 30) == [(20, "2049"), (8, "2048")]
  expect with_comics(:evenly, 30, growth: 0) == [(28, "2069"), (0, "Never")]
}

test "that shelf comes before anyone's room to grow, but after today's books" {
  expect with_comics(:evenly, 68.85) == [(27, "2028"), (1, "2030")]
  expect with_comics(:evenly, 68.86) == [(28, "2030"), (0, "2028")]
  expect with_comics(:evenly, 70) == [(28, "2029"), (0, "2028")]
}

// The numbers are small, so that generated subjects sometimes fit and sometimes don't.
type DrawnCase { bays: u8, bay_width: BayWidth, openings: [u8; 3], is_double_sided: Bool }
type DrawnSubject { call: u8, length: u8, growth: i8, height: u8 }

type DrawnPlan {
  cases: List<DrawnCase>,
  subjects: List<DrawnSubject>,
  limit: FillLimit,
  spacing: Spacing,
}

fn height_from(byte: u8) -> Height { Inches.units(100 + 20 * Int(byte % 3)) }

fn plan_from(drawn: DrawnPlan) -> Plan {
  var floor = Floor(Room { width: 20, depth: 200 })
  for i, it in drawn.cases[..min(drawn.cases.size, 100)] {
    floor.put(i, Bookcase {
      y: 2 * i,
      bays: 1 + it.bays % 4,
      bay_width: it.bay_width,
      openings: it.openings.map(height_from),
      is_double_sided: it.is_double_sided,
    })
  }

  floor.set_route(floor.faces(), :regular)
  subjects = drawn.subjects.map(
    it => subject_at(
      "{it.call}",
      Feet.units(7 * Int(it.length)),
      growth: Feet.units(it.growth),
      height: height_from(it.height),
    )
  )
  Plan {
    name: "Drawn",
    year: 2000,
    limit: drawn.limit,
    spacing: drawn.spacing,
    collection: Collection(subjects),
    floor,
  }
}

test "every shelf is counted, and a section's year is the first in which it overflows" (
  drawn: DrawnPlan,
) {
  forecast = Forecast(plan_from(drawn), :regular)
  cases = forecast.plan.floor.bookcases.values()
  expect forecast.shelves.size == cases.sum(it => it.bays * 3 * it.sides().size)

  poured = List.filled_by(30, years => forecast.shelving_after(years))
  for section in forecast.sections {
    first = poured.find_where(shelving => shelving.overflow[section.index] > 0) else 30
    expect min(section.runs_out else 2030, 2030) == 2000 + first
  }
}

test "a section that goes on to another face is found by both ends" {
  forecast = Forecast(Plan { ..small_plan(), spacing: :evenly }, :regular)
  expect forecast.location(forecast.sections[0]) == "1A to 1B"
}

test "Dewey's thousand sections are forecast in seconds" {
  set_time_limit(60s)
  expect Forecast(finely_divided_plan(1000), :regular).shelving_after(0).overflow.sum() == 0
}
