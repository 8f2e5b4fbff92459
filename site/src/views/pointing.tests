import test_tabs { BrowserTab, css }
import ../rules/sample
import ../steps { floor, kept, open_on_touch_screen }

with test_tabs

fn is_untouched_sample(tab: BrowserTab) -> Bool {
  kept(tab) == sample.plan(2027)
    and tab.is_disabled("Undo")
    and tab.texts(css("h2")) == ["Art will run out of room first, in 2037"]
}

// Bookcases 4 to 8 are two feet deep, and begin 17, 23, 29, 35 and 41 feet from the west wall.
test "a pinch draws no route and moves no bookcase, and one finger still does afterwards" {
  set_time_limit(240s)
  (tool, first, second) = each(
    ("Draw oversize route", (21.0, 15.0), (33.0, 39.0)),
    ("Draw route", (21.0, 27.0), (39.0, 33.0)),
    ("Arrange", (36.0, 32.0), (42.0, 46.0)),
  )
  tab = open_on_touch_screen(sample.plan(2027))
  tab.tap(tool)
  tab.finger_down(floor(), first.0, 8.0)
  tab.finger_down(floor(), second.0, 8.0, finger: 2)
  tab.finger_move(floor(), first.1, 8.0)
  tab.finger_move(floor(), second.1, 8.0, finger: 2)
  tab.finger_up()
  tab.finger_up(finger: 2)
  expect is_untouched_sample(tab)

  tab.finger_down(floor(), 42.5, 8.0)
  tab.finger_move(floor(), 39.5, 8.0)
  tab.finger_up()
  expect kept(tab) != sample.plan(2027) and tab.is_enabled("Undo")
}
