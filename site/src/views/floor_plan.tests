import test_tabs { BrowserTab, css }
import ../steps { open_small_plan }

with test_tabs

fn art_attribute(tab: BrowserTab, part: Str, name: Str) -> Text {
  tab.attribute(css("#bookcase-2 .face > g:nth-of-type(2) {part}"), name) else "none"
}

test "the plan draws the route, and a sign where each subject begins" {
  tab = open_small_plan()
  expect tab.attribute(css(".leg:nth-of-type(2) polyline"), "points") == "9,9 11,9 11,5 5,5"
  expect tab.texts(css(".sign")) == ["500", "641", "700", "900"]
  expect tab.attribute(css(".sign", text: "641"), "transform") == "translate(9 5)"
  expect tab.attribute(css(".sign", text: "900"), "transform") == "translate(20 8)"
}

test "a bay's books lengthen as it fills, and turn red in the year that they run out" {
  tab = open_small_plan()

  // Art has the first half of the second bay, which starts out five sixths full.
  expect art_attribute(tab, ".books", "x") == "3"
    and art_attribute(tab, ".books", "width") == "1.25"
  tab.type("Year", "2")
  expect art_attribute(tab, ".books", "width") == "1.5"
    and art_attribute(tab, "", "fill") == "#7d5ba6"
  tab.type("Year", "3")
  expect art_attribute(tab, "", "fill") == "#c62f22"
}

test "the plan can be colored by the years that are left" {
  tab = open_small_plan()
  tab.type("Fill limit", "100")
  tab.click("Years left")
  expect tab.texts(css(".sign")) == ["2038", "2037", "2036", "Never"]
  expect art_attribute(tab, "", "fill") == "#e9b23c"
  tab.type("Year", "1")
  expect art_attribute(tab, "", "fill") == "#e8752a"
}
