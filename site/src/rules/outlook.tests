import ./collection { Collection }
import ./fixtures {
  art_and_science, atlases, figures, finely_divided_plan, front, with_oversize,
  scrambled_two_routes, split_sample,
}
import ./forecast { year_or_never }
import ./subject { Figures, Subject }

// Each section's name, shelves and year.
fn listed(plan: Plan) -> List<Text> {
  Outlook(plan).sections().map(it => "{it.name()} {it.usable.size} {year_or_never(it.runs_out)}")
}

fn totals(plan: Plan, years: Years) -> (Feet, Feet, Feet) {
  shelving = Outlook(plan).shelving_after(years)
  (shelved_in(shelving), overflow_in(shelving), plan.collection.length_after(years))
}

test "oversize books are sections of their own, after the regular ones" {
  plan = art_and_science()
  expect listed(plan)
    == ["Science 16 2038", "Art 12 2038", "Oversize Science 2 2036", "Oversize Art 4 2032"]
  expect Outlook(plan).first_year() == 2032
  expect totals(plan, 0) == (59, 0, 59) and totals(plan, 10) == (85.3, 6.2, 91.5)
}

test "oversize books that are too tall for their route overflow, and move no regular book" {
  plan = art_and_science(art: figures(6, growth: 1, height: 17))
  expect listed(plan)
    == ["Science 16 2038", "Art 12 2038", "Oversize Science 6 2077", "Oversize Art 0 2027"]
  expect totals(plan, 0) == (53, 6, 59)
}

test "books never cross over, even to an empty shelf that's tall enough" {
  var plan = art_and_science()
  plan.floor.visit(front(2), :regular)
  expect listed(plan)
    == ["Science 19 2046", "Art 15 2046", "Oversize Science 0 2027", "Oversize Art 0 2027"]
  expect totals(plan, 0) == (50, 9, 59)
  plan.floor.set_route([front(1), front(2)], :oversize)
  expect totals(plan, 0) == (9, 50, 59)
}

test "a subject that has only oversize books is listed only as oversize" {
  var plan = art_and_science()
  plan.collection.put(atlases)
  expect listed(plan) == [
    "Science 16 2038", "Art 12 2038",
    "Oversize Science 2 2036", "Oversize Art 3 2029", "Oversize Atlases 1 Never",
  ]
}

test "a subject keeps its regular section if that has a length or a growth, or is its only one" {
  kept = each(
    Subject { ..atlases, regular: figures(0.01) },
    Subject { ..atlases, regular: figures(0, growth: 0.01) },
    Subject { ..atlases, oversize: none },
  )
  plan = Plan { ..art_and_science(), collection: Collection([kept]) }
  expect Outlook(plan).sections()[0].name() == "Atlases"
}

test "even spacing gives new oversize books their first shelf" {
  plan = Plan { ..art_and_science(science: figures(0, growth: 0.25, height: 13)), spacing: :evenly }
  expect listed(plan)
    == ["Science 17 2041", "Art 11 2036", "Oversize Science 1 2038", "Oversize Art 5 2034"]
}

test "the sample lasts longer once its tall books are shelved apart" {
  plan = split_sample()
  expect totals(plan, 0) == (795, 0, 795) and Outlook(plan).first_year() == 2039
  expect listed(plan)[14..] == ["Oversize Science 2 2059", "Oversize Art 10 2061"]
}

test "a thousand subjects that all have oversize books are forecast in seconds" {
  set_time_limit(60s)
  outlook = Outlook(with_oversize(finely_divided_plan(1000)))
  shelving = outlook.shelving_after(0)
  expect outlook.sections().size == 2000 and shelving.regular.overflow.sum() == 0

  // Each section begins on a fresh shelf, and the oversize route has only 896.
  expect shelving.oversize.loads.size == 896 and shelving.oversize.overflow[..800].sum() == 0
}

// The tests below compare each route with a plan that has only that route and its books.

fn alone(plan: Plan, kind: Kind) -> Plan {
  var floor = copy plan.floor
  floor.set_route(plan.floor.route_for(kind), :regular)
  subjects = plan.collection.subjects.filter_map(it => match kind {
    :regular if it.oversize is not none and it.regular.length == 0 and it.regular.growth == 0 =>
      none
    :regular => Subject { ..it, oversize: none }
    :oversize => it.oversize.map(tall => Subject { call: it.call, name: it.name, regular: tall })
  })

  Plan { ..plan, floor, collection: Collection(subjects) }
}

// Each shelf that's set aside, with whose it is and how much is on it.
fn placed(forecast: Forecast, years: Years) -> List<Text> {
  loads = forecast.shelving_after(years).loads
  List.filled_by(loads.size, i => {
    shelf = forecast.shelves[i]
    name = forecast.sections[loads[i].subject].subject.name
    "{forecast.face_of(shelf).name()} {shelf.bay} {shelf.level}: {name} {loads[i].length}"
  })
}

test "each route is shelved just as it would be if it were the plan's only one" (
  seed: u32,
  years: u8,
) {
  plan = scrambled_two_routes(seed)
  for kind in Kind.all {
    (found, expected) = (Outlook(plan).of(kind), Forecast(alone(plan, kind), :regular))
    expect placed(found, years % 40) == placed(expected, years % 40)
    expect found.listed_sections().map(it => (it.usable, it.skipped, it.room, it.runs_out))
      == expected.sections.map(it => (it.usable, it.skipped, it.room, it.runs_out))
  }
}

test "changing a subject's figures of one kind moves no book of the other, even among equal call numbers" (
  seed: u32,
  which: u8,
  entered: Figures,
  is_cleared: Bool,
) {
  var plan = scrambled_two_routes(seed)
  plan.collection = Collection(plan.collection.subjects.map(it => Subject {
    ..it,
    call: if it.call < "400" { "1" } else { "2" },
  }))

  original = plan.collection.subjects[which % 6]
  for (untouched, changed) in [
    (Kind.regular, Subject { ..original, oversize: if is_cleared { none } else { entered } }),
    (Kind.oversize, Subject { ..original, regular: entered }),
  ] {
    var after = copy plan
    after.collection.put(changed, replacing: original)
    expect placed(Outlook(after).of(untouched), 5) == placed(Outlook(plan).of(untouched), 5)
  }
}
