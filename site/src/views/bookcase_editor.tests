import test_tabs { BrowserTab, css, role }
import ../rules/fixtures { small_plan }
import ../rules/plan { Plan }
import ../rules/sample
import ../steps { floor, headline, kept, open_plan, store_plan }

with test_tabs

fn type_for_seventh(field: Str, text: Str) -> BrowserTab {
  tab = open_plan(sample.plan(2027), has_touch: true)
  tab.tap(css("#bookcase-7"))
  tab.tap(field)
  tab.type(field, text)
  tab
}

test "an opening is kept when a finger goes on to another bookcase or to the floor" {
  set_time_limit(120s)
  tab = type_for_seventh("Opening 2", "9")
  (x, y) = each((12.0, 10.0), (47.0, 10.0))
  tab.finger_down(floor(), x, y)
  tab.finger_up()
  var expected = sample.plan(2027)
  var seventh = copy expected.floor.bookcases[7]
  seventh.set_opening(1, 9)
  expected.floor.put(7, seventh)
  expect kept(tab) == expected and headline(tab) == "Art will run out of room first, in 2031"
  tab.tap("Undo")
  expect kept(tab) == sample.plan(2027)
    and headline(tab) == "Art will run out of room first, in 2037"
}

test "bays go to the bookcase that they were typed for, and not to the one that's tapped next" {
  set_time_limit(120s)
  tab = type_for_seventh("Bays", "3")
  tab.tap(css("#bookcase-3"))
  expect tab.texts(css(".editor h3")) == ["Bookcase 3"] and tab.value("Bays") == "5"
  tab.tap(css("#bookcase-7"))
  expect tab.value("Bays") == "3"
}

test "wherever the next press lands, a finger leaves the same plan as a mouse, with the entry in it" {
  set_time_limit(240s)
  (field, text) = each(("Bays", "1"), ("Bay width, in", "30"), ("Opening 2", "9"))
  tab = open_plan(small_plan(), has_touch: true)
  for next in [
    css("#bookcase-1"), css("#bookcase-2"), floor(), "Close", "Copy", "Opening 1", "Draw route",
    "Year", role(:tab, "Subjects"),
  ] {
    var plans = List<Plan?>()
    for is_by_finger in [false, true] {
      store_plan(tab, small_plan())
      tab.focus(css("#bookcase-2"))
      tab.type(field, text)
      if is_by_finger { tab.tap(next) } else { tab.click(next) }
      plans.push(kept(tab))
      tab.click(role(:tab, "Floor plan"))
      tab.click("Arrange")
    }

    expect plans[1] == plans[0]
      and plans[1]?.floor.bookcases.get(2) != small_plan().floor.bookcases.get(2)
  }
}
