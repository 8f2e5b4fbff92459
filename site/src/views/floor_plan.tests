import test_tabs { BrowserTab, css }
import ../rules/fixtures { art_and_science, figures, subject_at, wall_case_plan }
import ../rules/subject { Subject }
import ../steps { open_plan, open_small_plan, section_names }

with test_tabs

fn art_attribute(tab: BrowserTab, part: Str, name: Str) -> Text {
  tab.attribute(css("#bookcase-2 .face > g:nth-of-type(2) {part}"), name) else "none"
}

test "the plan draws the route, and a sign where each subject begins" {
  tab = open_small_plan()
  expect tab.attribute(css(".leg:nth-of-type(2) polyline"), "points") == "9,9 11,9 11,5 5,5"
  expect tab.texts(css(".sign")) == ["500", "641", "700", "900"]
  expect tab.attribute(css(".sign", text: "641"), "transform") == "translate(9 5)"
  expect tab.attribute(css(".sign", text: "900"), "transform") == "translate(20 8)"
}

test "a sign that would cover an earlier one is left out, but its subject is listed and labeled" {
  tab = open_plan(wall_case_plan([
    Subject { ..subject_at("100", 2), name: "Philosophy" },
    Subject { ..subject_at("200", 15), name: "Religion" },
    Subject { ..subject_at("300", 2), name: "Law" },
  ]))
  expect tab.texts(css(".sign")) == ["100", "300"]
  expect section_names(tab) == ["Philosophy", "Religion", "Law"]
  tab.click("End labels")
  expect tab.texts(css(".end-label li")) == ["Philosophy", "Religion", "Law"]
}

test "a bay's books lengthen as it fills, and turn red in the year that they run out" {
  tab = open_small_plan()

  // Art has the first half of the second bay, which starts out five sixths full.
  expect art_attribute(tab, ".books", "x") == "3"
    and art_attribute(tab, ".books", "width") == "1.25"
  tab.type("Year", "2")
  expect art_attribute(tab, ".books", "width") == "1.5"
    and art_attribute(tab, "", "fill") == "#7d5ba6"
  tab.type("Year", "3")
  expect art_attribute(tab, "", "fill") == "#c62f22"
}

test "the plan can be colored by the years that are left" {
  tab = open_small_plan()
  tab.type("Fill limit", "100")
  tab.click("Years left")
  expect tab.texts(css(".sign")) == ["2038", "2037", "2036", "Never"]
  expect art_attribute(tab, "", "fill") == "#e9b23c"
  tab.type("Year", "1")
  expect art_attribute(tab, "", "fill") == "#e8752a"
}

test "the oversize route has its own line and square signs, and the key names both routes" {
  expect not open_small_plan().is_visible("Oversize route")
  tab = open_plan(art_and_science(science: figures(7)))
  expect tab.is_visible("Main route") and tab.is_visible("Oversize route")
  expect tab.attribute(css(".route:not(.is-oversize) polyline"), "points") == "1,2 11,2"
  expect tab.attribute(css(".route.is-oversize polyline"), "points") == "21,8 25,8"
  expect tab.texts(css(".sign")) == ["500", "700", "500", "700"]
  expect tab.texts(css(".sign:has([rx='0'])")) == ["500", "700"]
  expect tab.attribute(css(".sign:has([rx='0'])", text: "700"), "transform") == "translate(24 8)"
  tab.click("Draw route")
  expect tab.texts(css(".sign")) == ["1A", "2A"] and tab.texts(css(".sign:has([rx='0'])")) == ["2A"]
}

test "an oversize side that readers can't get to is pointed out" {
  var plan = art_and_science()
  var standing = copy plan.floor.bookcase_of(plan.floor.oversize_route[0])
  standing.y = 23
  plan.floor.put(2, standing)
  expect open_plan(plan).texts(css(".notice"))
    == ["Readers can't get to 2A. Leave a gap of two feet or more."]
}

test "the three tools fit on a phone" {
  tab = open_small_plan()
  tab.resize(each(320, 360, 450), 740)
  panel = tab.bounding_box(css(".floor-panel"))
  for tool in ["Arrange", "Draw route", "Draw oversize route"] {
    box = tab.bounding_box(tool)
    expect box.x + box.width <= panel.x + panel.width and box.height < 50.0
  }
}
