// No claim says what a view draws. So these tests read the rules back from the screen, using only
// what was entered, and none of the forecast's code.
import test_tabs { BrowserTab, css, role }
import ../rules/fixtures { scrambled_plan, scrambled_two_routes }
import ../rules/floor { Face }
import ../rules/plan { Plan }
import ../rules/subject { Figures }
import ../rules/units { Feet, Height }
import ../steps { headline, open_plan, run_out_years, section_names, totals }

with test_tabs

// Today, the first plan lacks tall shelves, the next two fit, and the fourth lacks shelves of any
// kind. The last two have two routes, which are both short in one and both fit in the other.
fn plans() -> List<Plan> {
  [
    scrambled_plan(1), scrambled_plan(3), scrambled_plan(4), scrambled_plan(7),
    scrambled_two_routes(3), scrambled_two_routes(4),
  ]
}

// What was entered for one section.
data Entered { name: Text, call: Text, is_oversize: Bool, figures: Figures }

// In the order that they should be listed.
fn entered_in(plan: Plan) -> List<Entered> {
  var regular = List<Entered>(), oversize = List<Entered>()
  for it in plan.collection.subjects {
    if it.oversize is some(tall) {
      oversize.push(Entered {
        name: "Oversize {it.name}",
        call: it.call,
        is_oversize: true,
        figures: tall,
      })

      if it.regular.length == 0 and it.regular.growth == 0 { continue }
    }

    regular.push(Entered { name: it.name, call: it.call, is_oversize: false, figures: it.regular })
  }

  regular + oversize
}

// A shelf that's drawn as one section's, with its bookcase's measurements.
data Seen { face: Face, width: Int, opening: Height, section: Entered, length: Feet }

fn feet(shown: Str) -> Feet {
  Feet.read(shown.cut_text(" ft").0) else panic("that isn't a length")
}

fn read_shelves(tab: BrowserTab, plan: Plan) -> List<Seen> {
  var seen = List<Seen>()
  for face in plan.floor.route + plan.floor.oversize_route {
    standing = plan.floor.bookcase_of(face)
    shelves = "#face-{face.number}-{face.side.name} .shelf"
    count = standing.bays * standing.openings.size
    expect tab.count(css(shelves)) == count
    for i in 0..count {
      tip = tab.attribute(css("{shelves}:nth-of-type({i + 1})"), "data-tip")
        else panic("it has no tip")
      (name, some(amounts)) = tip.cut_text(": ") else continue
      seen.push(Seen {
        face,
        width: standing.bay_width,
        opening: standing.openings[i % standing.openings.size],
        section: entered_in(plan).first_where(it => it.name == name)
          else panic("there's no such section"),
        length: feet(amounts),
      })
    }
  }

  seen
}

fn read_boxes(tab: BrowserTab, plan: Plan) -> List<Feet> {
  lines = tab.texts(css(".overflow li"))
  entered_in(plan).map(it => lines.sum(line => feet(line.strip_prefix("{it.name} ") else "0 ft")))
}

test "the shelves on the screen keep the three rules" {
  set_time_limit(240s)
  plan = plans()[each(0..6)]
  tab = open_plan(plan)
  expect tab.texts(css("figcaption b"))
    == (plan.floor.route + plan.floor.oversize_route).map(face => face.name())
  for years in [0, 7, 30] {
    tab.type("Year", "{years}")
    (seen, boxed) = (read_shelves(tab, plan), read_boxes(tab, plan))
    expect seen.all(it => it.section.is_oversize == plan.floor.oversize_route.has(it.face))
    calls = seen.map(it => (it.section.is_oversize, it.section.call))
    expect calls == calls.sorted()
    expect seen.all(
      it => it.section.figures.height <= it.opening
        and it.length.units * 12 <= it.width * plan.limit
    )
    for i, section in entered_in(plan) {
      expect seen.filter(it => it.section == section).sum(it => it.length) + boxed[i]
        == max(0, section.figures.length + section.figures.growth * years)
    }

    shelved = seen.sum(it => it.length)
    expect totals(tab).map(it => feet(it)) == [shelved, boxed.sum(), shelved + boxed.sum()]
  }
}

test "each year on the screen is the first in which the slider shows books in boxes" {
  set_time_limit(240s)
  plan = plans()[each(0..6)]
  tab = open_plan(plan)
  expect section_names(tab) == entered_in(plan).map(it => it.name)
  boxes = List.filled_by(31, years => {
    tab.type("Year", "{years}")
    read_boxes(tab, plan)
  })

  for i, shown in run_out_years(tab) {
    first = boxes.find_where(boxed => boxed[i] > 0) else 31
    expect min(shown.to_int() else 2061, 2061) == 2030 + first
  }

  soonest = boxes.find_where(boxed => boxed.sum() > 0) else panic("nothing overflowed")
  expect headline(tab).ends_with(" in {2030 + soonest}")
}

test "each printed label names just the subjects that are drawn on its side" {
  set_time_limit(240s)
  plan = plans()[each(0..6)]
  tab = open_plan(plan)
  seen = read_shelves(tab, plan)
  tab.click(role(:tab, "End labels"))
  for face in plan.floor.faces() {
    drawn =
      entered_in(plan).filter(section => seen.any(it => it.face == face and it.section == section))
    label = "[aria-label='Label for {face.name()}']"
    heading = if tab.count(css("{label} .oversize")) == 1 { "Oversize " } else { "" }
    lines = tab.texts(css("{label} .subject")).map(line => heading + line)
    expect lines.size == drawn.size and every i, line in lines { line.starts_with(drawn[i].name) }
    for i, line in lines {
      first = seen.first_where(it => it.section.name == "Oversize {drawn[i].name}")?.face
      expect (line.cut_text(" oversize at ").1 else "") == (first?.name() else "")
    }
  }
}
