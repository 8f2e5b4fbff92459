import test_tabs { BrowserTab, css, role }
import ../steps { floor, open_small_plan, outline, totals }

with test_tabs

fn carry_second_to(tab: BrowserTab, x: F64, y: F64) {
  tab.point_at(floor(), 17.0, 6.5)
  tab.pointer_down()
  tab.point_at(floor(), 18.0, 9.0)
  tab.point_at(floor(), x, y)
}

test "a drag moves a bookcase by whole feet, as one step" {
  tab = open_small_plan()
  carry_second_to(tab, 19.8, 12.6)
  expect outline(tab, 2) == "19 12 6 1"
  tab.pointer_up()
  tab.point_at(floor(), 21.0, 12.5)
  expect outline(tab, 2) == "19 12 6 1"
  tab.click("Undo")
  expect outline(tab, 2) == "16 6 6 1" and tab.is_disabled("Undo")
}

test "a bookcase that's dropped on another goes back" {
  tab = open_small_plan()
  carry_second_to(tab, 8.0, 7.5)
  expect tab.count(css(".is-refused")) == 1
  tab.pointer_up()
  expect outline(tab, 2) == "16 6 6 1" and tab.is_visible("Bookcase 1 is in the way.")
}

test "Escape ends a drag, and moves nothing" {
  tab = open_small_plan()
  carry_second_to(tab, 20.0, 12.5)
  tab.press("escape")
  tab.pointer_up()
  expect outline(tab, 2) == "16 6 6 1" and tab.is_disabled("Undo")
}

test "a touch that's interrupted moves nothing" {
  tab = open_small_plan()
  tab.finger_down(floor(), 17.0, 6.5)
  tab.finger_move(floor(), 17.0, 10.5)
  expect outline(tab, 2) == "16 10 6 1"
  tab.cancel_touch()
  expect outline(tab, 2) == "16 6 6 1"
}

test "a drag follows the pointer while the plan is zoomed" {
  tab = open_small_plan()
  tab.click("Zoom in")
  carry_second_to(tab, 14.0, 11.5)
  tab.pointer_up()
  expect outline(tab, 2) == "13 11 6 1"
}

test "the keys move, turn and remove a bookcase" {
  tab = open_small_plan()
  tab.press_in(css("#bookcase-2"), "right")
  tab.press("down")
  expect outline(tab, 2) == "17 7 6 1"
  tab.press("t")
  expect outline(tab, 2) == "19 5 1 6"
  tab.press("delete")
  expect tab.count(css(".bookcase")) == 1 and totals(tab) == ["10 ft", "4 ft", "14 ft"]
}

test "a new bookcase stands clear of the others, and is selected" {
  tab = open_small_plan()
  tab.click("Add bookcase")
  tab.click(css("[role=menuitem]", showing: "Oversize range"))
  expect outline(tab, 3) == "13 10 9 2" and tab.is_visible(role(:heading, "Bookcase 3"))
  tab.click("Copy")
  expect outline(tab, 4) == "3 15 9 2"
}

test "a face is drawn from the reader's left, whichever way it's flipped and turned" {
  tab = open_small_plan()
  tab.focus(css("#bookcase-2"))
  for (button, placing) in [
    ("Flip", "translate(22 6) rotate(180)"),
    ("Turn", "translate(19 10) rotate(270)"),
    ("Flip", "translate(18 4) rotate(90)"),
  ] {
    tab.click(button)
    expect tab.attribute(css("#bookcase-2 .face"), "transform") == placing
  }
}
