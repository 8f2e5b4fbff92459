import test_tabs { BrowserTab, css, role }
import ../rules/fixtures { scrambled_plan }
import ../steps { floor, open_plan, open_small_plan, run_out_years, totals }

with test_tabs

// A bookcase's corner and size, as the plan draws it.
fn outline(tab: BrowserTab, number: Int) -> Text {
  ["x", "y", "width", "height"]
    .filter_map(name => tab.attribute(css("#bookcase-{number} .carcass"), name))
    .join(" ")
}

fn carry_second_to(tab: BrowserTab, x: F64, y: F64) {
  tab.point_at(floor(), 17.0, 6.5)
  tab.pointer_down()
  tab.point_at(floor(), 18.0, 9.0)
  tab.point_at(floor(), x, y)
}

test "a drag moves a bookcase by whole feet, as one step" {
  tab = open_small_plan()
  carry_second_to(tab, 19.8, 12.6)
  expect outline(tab, 2) == "19 12 6 1"
  tab.pointer_up()
  tab.point_at(floor(), 21.0, 12.5)
  expect outline(tab, 2) == "19 12 6 1"
  tab.click("Undo")
  expect outline(tab, 2) == "16 6 6 1" and tab.is_disabled("Undo")
}

test "a bookcase that's dropped on another goes back" {
  tab = open_small_plan()
  carry_second_to(tab, 8.0, 7.5)
  expect tab.count(css(".is-refused")) == 1
  tab.pointer_up()
  expect outline(tab, 2) == "16 6 6 1" and tab.is_visible("Bookcase 1 is in the way.")
}

test "Escape ends a drag, and moves nothing" {
  tab = open_small_plan()
  carry_second_to(tab, 20.0, 12.5)
  tab.press("escape")
  tab.pointer_up()
  expect outline(tab, 2) == "16 6 6 1" and tab.is_disabled("Undo")
}

test "a touch that's interrupted moves nothing" {
  tab = open_small_plan()
  tab.finger_down(floor(), 17.0, 6.5)
  tab.finger_move(floor(), 17.0, 10.5)
  expect outline(tab, 2) == "16 10 6 1"
  tab.cancel_touch()
  expect outline(tab, 2) == "16 6 6 1"
}

test "a drag follows the pointer while the plan is zoomed" {
  tab = open_small_plan()
  tab.click("Zoom in")
  carry_second_to(tab, 14.0, 11.5)
  tab.pointer_up()
  expect outline(tab, 2) == "13 11 6 1"
}

test "the keys move, turn and remove a bookcase" {
  tab = open_small_plan()
  tab.press_in(css("#bookcase-2"), "right")
  tab.press("down")
  expect outline(tab, 2) == "17 7 6 1"
  tab.press("t")
  expect outline(tab, 2) == "19 5 1 6"
  tab.press("delete")
  expect tab.count(css(".bookcase")) == 1 and totals(tab) == ["10 ft", "4 ft", "14 ft"]
}

test "the keys alone can change the shelves of a bookcase that isn't the last" {
  tab = open_small_plan()
  tab.press_in(css("#bookcase-1"), each("enter", "space"))
  expect tab.count(css(".editor :focus")) == 1 and tab.texts(css(".editor h3")) == ["Bookcase 1"]
}

test "from any bookcase, Enter and then Tab reach every control of its own editor" {
  set_time_limit(120s)
  tab = open_plan(scrambled_plan(1))
  for number in 1..=5 {
    tab.press_in(css("#bookcase-{number}"), "enter")
    tab.press("tab")
    controls = tab.count(css(".editor :is(input, button):enabled"))
    var reached = 0
    while reached <= controls and tab.count(css(".editor :focus")) == 1 {
      expect tab.texts(css(".editor h3")) == ["Bookcase {number}"]
      reached += 1
      tab.press("tab")
    }

    expect reached == controls
  }
}

test "raising a shelf lets the tall books use it" {
  tab = open_small_plan()
  tab.focus(css("#bookcase-2"))
  tab.type("Opening 2", "14")
  tab.press("enter")
  expect run_out_years(tab) == ["2035", "2035", "2039", "Never"]
  tab.click("Add a shelf")
  expect tab.count(css("#face-2-front .shelf")) == 6 and tab.value("Opening 3") == "14.0"
  for _ in 0..2 { tab.click("Remove the bottom shelf") }
  expect tab.is_disabled("Remove the bottom shelf")
}

test "a bookcase can't be lengthened into its neighbor" {
  tab = open_small_plan()
  tab.focus(css("#bookcase-1"))
  tab.type("Bays", "5")
  tab.press("enter")
  expect tab.value("Bays") == "2" and tab.is_visible("Bookcase 2 is in the way.")
}

test "an entry that's left by pressing another bookcase goes to the first" {
  tab = open_small_plan()
  tab.click(css("#bookcase-1"))
  tab.type("Bays", "3")
  tab.click(css("#bookcase-2"))
  expect outline(tab, 1) == "4 6 9 2" and outline(tab, 2) == "16 6 6 1"
}

test "a new bookcase stands clear of the others, and is selected" {
  tab = open_small_plan()
  tab.click("Add bookcase")
  tab.click(css("[role=menuitem]", showing: "Oversize range"))
  expect outline(tab, 3) == "13 10 9 2" and tab.is_visible(role(:heading, "Bookcase 3"))
  tab.click("Copy")
  expect outline(tab, 4) == "3 15 9 2"
}

test "a face is drawn from the reader's left, whichever way it's flipped and turned" {
  tab = open_small_plan()
  tab.focus(css("#bookcase-2"))
  for (button, placing) in [
    ("Flip", "translate(22 6) rotate(180)"),
    ("Turn", "translate(19 10) rotate(270)"),
    ("Flip", "translate(18 4) rotate(90)"),
  ] {
    tab.click(button)
    expect tab.attribute(css("#bookcase-2 .face"), "transform") == placing
  }
}

test "a bookcase that loses its back loses those shelves" {
  tab = open_small_plan()
  tab.focus(css("#bookcase-1"))
  tab.click("Two sides")
  expect tab.texts(css("figcaption b")) == ["1A", "2A"] and outline(tab, 1) == "4 6 6 1"
}
