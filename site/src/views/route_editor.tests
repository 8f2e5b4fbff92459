import test_tabs { BrowserTab, css, open_tab, wait }
import ../rules/fixtures { art_and_science }
import ../steps { floor, open_plan, open_small_plan, run_out_years, totals, verdict }

with test_tabs

fn open_route() -> BrowserTab {
  tab = open_small_plan()
  tab.click("Draw route")
  tab
}

fn stops(tab: BrowserTab) -> List<Text> { tab.texts(css(".stop")) }

// Leaves the pointer down.
fn draw(tab: BrowserTab, points: [(F64, F64)]) {
  for i, (x, y) in points {
    tab.point_at(floor(), x, y)
    if i == 0 { tab.pointer_down() }
  }
}

test "the books follow a route as it's drawn, and the stroke is one step" {
  tab = open_route()
  tab.click("Start over")
  expect totals(tab) == ["0 ft", "14 ft", "14 ft"]
    and tab.is_visible("The books have no route to follow")
  draw(tab, [(7.0, 2.0), (7.0, 11.0)])
  expect stops(tab) == ["1B", "1A"] and totals(tab) == ["10 ft", "4 ft", "14 ft"]
  tab.point_at(floor(), 19.0, 7.5)
  tab.pointer_up()
  expect tab.texts(css("figcaption")) == ["1B Science", "1A Cooking", "2A Art, History"]
  tab.click("Undo")
  expect stops(tab).is_empty()
}

test "a stroke from a stop changes what comes after it" {
  tab = open_route()
  draw(tab, [(7.0, 8.5), (19.0, 7.5)])
  tab.pointer_up()
  expect stops(tab) == ["1A", "2A", "1B"]
}

test "a stroke that's interrupted by Escape or by Undo leaves the route as it was" {
  tab = open_route()
  for key in ["escape", "ctrl+z"] {
    draw(tab, [(7.0, 8.5), (19.0, 7.5)])
    tab.press(key)
    tab.pointer_up()
    expect stops(tab) == ["1A", "1B", "2A"] and tab.is_disabled("Undo")
  }
}

test "a click takes a face off the route, and another puts it at the end" {
  tab = open_route()
  draw(tab, [(5.0, 7.5)])
  tab.pointer_up()
  expect stops(tab) == ["1B", "2A"]
  draw(tab, [(5.0, 7.5)])
  tab.pointer_up()
  expect stops(tab) == ["1B", "2A", "1A"]
}

test "the route can be made without a pointer" {
  tab = open_route()
  tab.click("Leave out 1A")
  tab.click("Go next to 1A")
  tab.press_in(css(".stops li:first-child button:not(.drop)"), "space")
  tab.press("right")
  tab.press("space")
  expect tab.texts(css("figcaption b")) == ["2A", "1B", "1A"]
}

test "a face that's left out is pointed out, and can be worked in" {
  tab = open_route()
  tab.click("Leave out 2A")
  expect tab.is_visible("The route misses 2A, so no books go there.")
  tab.click("Add to the route")
  expect stops(tab) == ["1A", "1B", "2A"] and tab.count(css(".notice")) == 0
}

test "the notice names the first two faces that are missed, by number, and counts the rest" {
  set_time_limit(120s)
  tab = open_tab("/")
  tab.click("Draw route")
  tab.click("Leave out 12A")
  for (button, missed) in [
    ("Leave out 2B", "2B and 12A"),
    ("Leave out 1A", "1A, 2B and 1 more"),
    ("Start over", "1A, 2A and 17 more"),
  ] {
    tab.click(button)
    expect tab.texts(css(".notice span")) == ["The route misses {missed}, so no books go there."]
  }
}

test "a face that's pushed against a wall is pointed out" {
  tab = open_small_plan()
  for _ in 0..4 { tab.press_in(css("#bookcase-1"), "up") }
  expect tab.count(css(".notice")) == 0
  tab.press("up")
  expect tab.texts(css(".notice")) == ["Readers can't get to 1B. Leave a gap of two feet or more."]
}

test "while the plan is zoomed in, the bare floor pans it and a face begins a stroke" {
  tab = open_route()
  tab.click("Zoom in")
  wait(1s)
  before = tab.bounding_box(floor()).x
  draw(tab, [(14.0, 12.0), (16.0, 12.0)])
  tab.pointer_up()
  wait(1s)
  expect tab.bounding_box(floor()).x > before + 20.0
  draw(tab, [(17.0, 7.5), (9.0, 8.5)])
  tab.pointer_up()
  expect stops(tab) == ["1B", "2A", "1A"]
}

// The main route's stops, and then the oversize route's, as the shelves are drawn.
fn routes(tab: BrowserTab) -> List<Text> {
  [0, 1].map(i => tab.texts(css(".faces:nth-child({i + 1} of .faces) figcaption b")).join(" "))
}

test "the page says which route is being drawn, and lists just that one" {
  tab = open_plan(art_and_science())
  for (tool, name, stop) in [
    ("Draw route", "main", "1A"),
    ("Draw oversize route", "oversize", "2A"),
  ] {
    tab.click(tool)
    expect tab.texts(css("[aria-label=Tool] [aria-pressed=true]")) == [tool]
    expect tab.is_visible("Walking the {name} route") and stops(tab) == [stop]
    expect tab.has_text(css(".floor-panel footer p"), "the {name} route")
  }
}

test "a stroke takes its sides from the other route, and one Undo restores both" {
  set_time_limit(120s)
  tab = open_small_plan()
  tab.click("Draw oversize route")
  draw(tab, [(7.0, 2.0), (7.0, 11.0)])
  expect routes(tab) == ["2A", "1B 1A"]
  tab.press("escape")
  tab.pointer_up()
  expect routes(tab) == ["1A 1B 2A", ""] and tab.is_disabled("Undo")

  draw(tab, [(7.0, 2.0), (7.0, 11.0)])
  tab.pointer_up()
  tab.click("Draw route")
  draw(tab, [(19.0, 7.5), (7.0, 8.5)])
  tab.pointer_up()
  expect routes(tab) == ["2A 1A", "1B"]
  tab.click("Undo")
  expect routes(tab) == ["2A", "1B 1A"]
  tab.click("Undo")
  expect routes(tab) == ["1A 1B 2A", ""]
}

test "a click brings a side over from the other route, and a second leaves it on neither" {
  tab = open_small_plan()
  tab.click("Draw oversize route")
  draw(tab, [(19.0, 6.5)])
  tab.pointer_up()
  expect routes(tab) == ["1A 1B", "2A"] and tab.count(css(".notice")) == 0
  draw(tab, [(19.0, 6.5)])
  tab.pointer_up()
  expect tab.is_visible("Both routes miss 2A, so no books go there.")
  tab.click("Add to the main route")
  expect routes(tab) == ["1A 1B 2A", ""]
}

test "the oversize route can be made without a pointer, and other tabs see it" {
  set_time_limit(120s)
  tab = open_route()
  other = open_tab("/")
  tab.click("Leave out 1B")
  tab.click("Draw oversize route")
  tab.click("Take 2A from the main route")
  tab.click("Go next to 1B")
  expect routes(tab) == ["1A", "2A 1B"]
  tab.press_in(css(".stops li:first-child button:not(.drop)"), "space")
  tab.press("right")
  tab.press("space")
  expect routes(tab) == ["1A", "1B 2A"] and routes(other) == ["1A", "1B 2A"]
  tab.click("Leave out 1B")
  expect routes(tab) == ["1A", "2A"]
}

test "starting over clears only the route that's being drawn" {
  (tool, main, oversize) = each(("Draw route", "", "2A"), ("Draw oversize route", "1A", ""))
  tab = open_plan(art_and_science())
  tab.click(tool)
  tab.click("Start over")
  expect routes(tab) == [main, oversize] and tab.is_disabled("Start over")
}

test "oversize books that lose their side to the main route, or with its bookcase, go into boxes" {
  set_time_limit(120s)
  tab = open_plan(art_and_science())
  unrouted: List<Text> = [
    "9 ft of books have no shelf in 2027",
    "Draw an oversize route for the oversize books.",
  ]
  tab.click("Draw route")
  tab.click("Take 2A from the oversize route")
  expect routes(tab) == ["1A 2A", ""] and verdict(tab) == unrouted
  expect run_out_years(tab) == ["2046", "2046", "2027", "2027"]
  tab.click("Undo")
  expect routes(tab) == ["1A", "2A"] and run_out_years(tab) == ["2038", "2038", "2036", "2032"]

  tab.click("Arrange")
  tab.press_in(css("#bookcase-2"), "delete")
  expect verdict(tab) == unrouted
  expect run_out_years(tab) == ["2038", "2038", "2027", "2027"]
  tab.click("Undo")
  tab.reload()
  expect routes(tab) == ["1A", "2A"] and run_out_years(tab) == ["2038", "2038", "2036", "2032"]
}
