// No claim says what a view draws. So these tests read the rules back from the screen, using only
// what was entered, and none of the forecast's code.
import test_tabs { BrowserTab, css, role }
import ../rules/collection { Subject }
import ../rules/fixtures { scrambled_plan }
import ../rules/floor { Face }
import ../rules/plan { Plan }
import ../rules/units { Feet, Height }
import ../steps { open_plan, run_out_years, totals }

with test_tabs

// Today, the first plan lacks tall shelves, the next two fit, and the last lacks shelves of any
// kind.
const seeds: [u32] = [1, 3, 4, 7]

// A shelf that's drawn as one subject's, with its bookcase's measurements.
data Seen { face: Face, width: Int, opening: Height, subject: Subject, length: Feet }

fn feet(shown: Str) -> Feet {
  Feet.read(shown.cut_text(" ft").0) else panic("that isn't a length")
}

fn read_shelves(tab: BrowserTab, plan: Plan) -> List<Seen> {
  var seen = List<Seen>()
  for face in plan.floor.route {
    standing = plan.floor.bookcase_of(face)
    shelves = "#face-{face.number}-{face.side.name} .shelf"
    count = standing.bays * standing.openings.size
    expect tab.count(css(shelves)) == count
    for i in 0..count {
      tip = tab.attribute(css("{shelves}:nth-of-type({i + 1})"), "data-tip")
        else panic("it has no tip")
      (name, some(figures)) = tip.cut_text(": ") else continue
      seen.push(Seen {
        face,
        width: standing.bay_width,
        opening: standing.openings[i % standing.openings.size],
        subject: plan.collection.subjects.first_where(it => it.name == name)
          else panic("there's no such subject"),
        length: feet(figures),
      })
    }
  }

  seen
}

fn read_boxes(tab: BrowserTab, plan: Plan) -> List<Feet> {
  lines = tab.texts(css(".overflow li"))
  plan.collection.subjects.map(
    it => lines.sum(line => feet(line.strip_prefix("{it.name} ") else "0 ft"))
  )
}

test "the shelves on the screen keep the three rules" {
  set_time_limit(240s)
  plan = scrambled_plan(seeds[each(0..seeds.size)])
  tab = open_plan(plan)
  expect tab.texts(css("figcaption b")) == plan.floor.route.map(face => face.name())
  for years in [0, 7, 30] {
    tab.type("Year", "{years}")
    (seen, boxed) = (read_shelves(tab, plan), read_boxes(tab, plan))
    calls = seen.map(it => "{it.subject.call}")
    expect calls == calls.sorted()
    expect seen.all(
      it => it.subject.height <= it.opening and it.length.units * 12 <= it.width * plan.limit
    )
    for i, subject in plan.collection.subjects {
      expect seen.filter(it => it.subject == subject).sum(it => it.length) + boxed[i]
        == max(0, subject.length + subject.growth * years)
    }

    shelved = seen.sum(it => it.length)
    expect totals(tab).map(it => feet(it)) == [shelved, boxed.sum(), shelved + boxed.sum()]
  }
}

test "each year on the screen is the first in which the slider shows books in boxes" {
  set_time_limit(240s)
  plan = scrambled_plan(seeds[each(0..seeds.size)])
  tab = open_plan(plan)
  boxes = List.filled_by(31, years => {
    tab.type("Year", "{years}")
    read_boxes(tab, plan)
  })

  for i, shown in run_out_years(tab) {
    first = boxes.find_where(boxed => boxed[i] > 0) else 31
    expect min(shown.to_int() else 2061, 2061) == 2030 + first
  }

  soonest = boxes.find_where(boxed => boxed.sum() > 0) else panic("nothing overflowed")
  expect tab.texts(css("h2"))[0].ends_with(" in {2030 + soonest}")
}

test "each printed label names just the subjects that are drawn on its side" {
  set_time_limit(240s)
  plan = scrambled_plan(seeds[each(0..seeds.size)])
  tab = open_plan(plan)
  seen = read_shelves(tab, plan)
  tab.click(role(:tab, "End labels"))
  for face in plan.floor.faces() {
    drawn = plan.collection.subjects.filter(
      subject => seen.any(it => it.face == face and it.subject == subject)
    )
    lines = tab.texts(css("[aria-label='Label for {face.name()}'] .subject"))
    expect lines.size == drawn.size and every i, line in lines { line.starts_with(drawn[i].name) }
  }
}
