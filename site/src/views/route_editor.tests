import test_tabs { BrowserTab, css, wait }
import ../steps { floor, open_small_plan, totals }

with test_tabs

fn open_route() -> BrowserTab {
  tab = open_small_plan()
  tab.click("Draw route")
  tab
}

fn stops(tab: BrowserTab) -> List<Text> { tab.texts(css(".stop")) }

// Leaves the pointer down.
fn draw(tab: BrowserTab, points: [(F64, F64)]) {
  for i, (x, y) in points {
    tab.point_at(floor(), x, y)
    if i == 0 { tab.pointer_down() }
  }
}

test "the books follow a route as it's drawn, and the stroke is one step" {
  tab = open_route()
  tab.click("Start over")
  expect totals(tab) == ["0 ft", "14 ft", "14 ft"]
    and tab.is_visible("The books have no route to follow")
  draw(tab, [(7.0, 2.0), (7.0, 11.0)])
  expect stops(tab) == ["1B", "1A"] and totals(tab) == ["10 ft", "4 ft", "14 ft"]
  tab.point_at(floor(), 19.0, 7.5)
  tab.pointer_up()
  expect tab.texts(css("figcaption")) == ["1B Science", "1A Cooking", "2A Art, History"]
  tab.click("Undo")
  expect stops(tab).is_empty()
}

test "a stroke from a stop changes what comes after it" {
  tab = open_route()
  draw(tab, [(7.0, 8.5), (19.0, 7.5)])
  tab.pointer_up()
  expect stops(tab) == ["1A", "2A", "1B"]
}

test "a stroke that's interrupted by Escape or by Undo leaves the route as it was" {
  tab = open_route()
  for key in ["escape", "ctrl+z"] {
    draw(tab, [(7.0, 8.5), (19.0, 7.5)])
    tab.press(key)
    tab.pointer_up()
    expect stops(tab) == ["1A", "1B", "2A"] and tab.is_disabled("Undo")
  }
}

test "a click takes a face off the route, and another puts it at the end" {
  tab = open_route()
  draw(tab, [(5.0, 7.5)])
  tab.pointer_up()
  expect stops(tab) == ["1B", "2A"]
  draw(tab, [(5.0, 7.5)])
  tab.pointer_up()
  expect stops(tab) == ["1B", "2A", "1A"]
}

test "the route can be made without a pointer" {
  tab = open_route()
  tab.click("Leave out 1A")
  tab.click("Go next to 1A")
  tab.press_in(css(".stops li:first-child button:not(.drop)"), "space")
  tab.press("right")
  tab.press("space")
  expect tab.texts(css("figcaption b")) == ["2A", "1B", "1A"]
}

test "a face that's left out is pointed out, and can be worked in" {
  tab = open_route()
  tab.click("Leave out 2A")
  expect tab.is_visible("The route misses 2A, so no books go there.")
  tab.click("Add to the route")
  expect stops(tab) == ["1A", "1B", "2A"] and tab.count(css(".notice")) == 0
}

test "a face that's pushed against a wall is pointed out" {
  tab = open_small_plan()
  for _ in 0..4 { tab.press_in(css("#bookcase-1"), "up") }
  expect tab.count(css(".notice")) == 0
  tab.press("up")
  expect tab.texts(css(".notice")) == ["Readers can't get to 1B. Leave a gap of two feet or more."]
}

test "while the plan is zoomed in, the bare floor pans it and a face begins a stroke" {
  tab = open_route()
  tab.click("Zoom in")
  wait(1s)
  before = tab.bounding_box(floor()).x
  draw(tab, [(14.0, 12.0), (16.0, 12.0)])
  tab.pointer_up()
  wait(1s)
  expect tab.bounding_box(floor()).x > before + 20.0
  draw(tab, [(17.0, 7.5), (9.0, 8.5)])
  tab.pointer_up()
  expect stops(tab) == ["1B", "2A", "1A"]
}
