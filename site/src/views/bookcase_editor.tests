import test_tabs { BrowserTab, css, role }
import ../rules/fixtures { scrambled_plan, small_plan }
import ../rules/plan { Plan }
import ../rules/sample
import ../steps {
  floor, headline, kept, open_plan, open_small_plan, outline, run_out_years, store_plan,
}

with test_tabs

test "raising a shelf lets the tall books use it" {
  tab = open_small_plan()
  tab.focus(css("#bookcase-2"))
  tab.type("Opening 2", "14")
  tab.press("enter")
  expect run_out_years(tab) == ["2035", "2035", "2039", "Never"]
  tab.click("Add a shelf")
  expect tab.count(css("#face-2-front .shelf")) == 6 and tab.value("Opening 3") == "14.0"
  for _ in 0..2 { tab.click("Remove the bottom shelf") }
  expect tab.is_disabled("Remove the bottom shelf")
}

test "a bookcase's opening isn't taken in centimeters" {
  set_time_limit(120s)
  tab = open_plan(sample.plan(2027))
  tab.click(css("#bookcase-1"))
  tab.type("Opening 1", "33 cm")
  tab.press("enter")
  expect kept(tab) == sample.plan(2027)
  tab.type("Opening 1", "13")
  tab.press("enter")
  expect kept(tab) != sample.plan(2027)
}

test "a bookcase can't be lengthened into its neighbor" {
  tab = open_small_plan()
  tab.focus(css("#bookcase-1"))
  tab.type("Bays", "5")
  tab.press("enter")
  expect tab.value("Bays") == "2" and tab.is_visible("Bookcase 2 is in the way.")
}

test "a bookcase that loses its back loses those shelves" {
  tab = open_small_plan()
  tab.focus(css("#bookcase-1"))
  tab.click("Two sides")
  expect tab.texts(css("figcaption b")) == ["1A", "2A"] and outline(tab, 1) == "4 6 6 1"
}

test "an entry that's left by pressing another bookcase goes to the first" {
  tab = open_small_plan()
  tab.click(css("#bookcase-1"))
  tab.type("Bays", "3")
  tab.click(css("#bookcase-2"))
  expect outline(tab, 1) == "4 6 9 2" and outline(tab, 2) == "16 6 6 1"
}

fn type_for_seventh(field: Str, text: Str) -> BrowserTab {
  tab = open_plan(sample.plan(2027), has_touch: true)
  tab.tap(css("#bookcase-7"))
  tab.tap(field)
  tab.type(field, text)
  tab
}

test "an opening is kept when a finger goes on to another bookcase or to the floor" {
  set_time_limit(120s)
  tab = type_for_seventh("Opening 2", "9")
  (x, y) = each((12.0, 10.0), (47.0, 10.0))
  tab.finger_down(floor(), x, y)
  tab.finger_up()
  var expected = sample.plan(2027)
  var seventh = copy expected.floor.bookcases[7]
  seventh.set_opening(1, 9)
  expected.floor.put(7, seventh)
  expect kept(tab) == expected and headline(tab) == "Art will run out of room first, in 2031"
  tab.tap("Undo")
  expect kept(tab) == sample.plan(2027)
    and headline(tab) == "Art will run out of room first, in 2037"
}

test "bays go to the bookcase that they were typed for, and not to the one that's tapped next" {
  set_time_limit(120s)
  tab = type_for_seventh("Bays", "3")
  tab.tap(css("#bookcase-3"))
  expect tab.texts(css(".editor h3")) == ["Bookcase 3"] and tab.value("Bays") == "5"
  tab.tap(css("#bookcase-7"))
  expect tab.value("Bays") == "3"
}

test "wherever the next press lands, a finger leaves the same plan as a mouse, with the entry in it" {
  set_time_limit(240s)
  (field, text) = each(("Bays", "1"), ("Bay width, in", "30"), ("Opening 2", "9"))
  tab = open_plan(small_plan(), has_touch: true)
  for next in [
    css("#bookcase-1"), css("#bookcase-2"), floor(), "Close", "Copy", "Opening 1", "Draw route",
    "Year", role(:tab, "Subjects"),
  ] {
    var plans = List<Plan?>()
    for is_by_finger in [false, true] {
      store_plan(tab, small_plan())
      tab.focus(css("#bookcase-2"))
      tab.type(field, text)
      if is_by_finger { tab.tap(next) } else { tab.click(next) }
      plans.push(kept(tab))
      tab.click(role(:tab, "Floor plan"))
      tab.click("Arrange")
    }

    expect plans[1] == plans[0]
      and plans[1]?.floor.bookcases.get(2) != small_plan().floor.bookcases.get(2)
  }
}

test "the keys alone can change the shelves of a bookcase that isn't the last" {
  tab = open_small_plan()
  tab.press_in(css("#bookcase-1"), each("enter", "space"))
  expect tab.count(css(".editor :focus")) == 1 and tab.texts(css(".editor h3")) == ["Bookcase 1"]
}

test "from any bookcase, Enter and then Tab reach every control of its own editor" {
  set_time_limit(120s)
  tab = open_plan(scrambled_plan(1))
  for number in 1..=5 {
    tab.press_in(css("#bookcase-{number}"), "enter")
    tab.press("tab")
    controls = tab.count(css(".editor :is(input, button):enabled"))
    var reached = 0
    while reached <= controls and tab.count(css(".editor :focus")) == 1 {
      expect tab.texts(css(".editor h3")) == ["Bookcase {number}"]
      reached += 1
      tab.press("tab")
    }

    expect reached == controls
  }
}
