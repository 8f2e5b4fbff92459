import test_tabs { css, open_tab }
import ../steps { choose, floor, open_small_plan, run_out_years }

with test_tabs

test "the room can shrink as far as its bookcases, and the years count from the measuring" {
  tab = open_small_plan()
  choose(tab, "Name, year and room size")
  tab.type("Measured in", "2020")
  tab.type("Width, ft", "21")
  tab.click("Save")
  expect tab.is_visible("The room can't be that small. Bookcase 2 is in the way.")
  expect run_out_years(tab)[0] == "2035"
  tab.type("Width, ft", "22")
  tab.click("Save")
  expect tab.attribute(floor(), "viewBox") == "-1 -1 24 22" and tab.is_visible("22 × 20 ft")
  expect run_out_years(tab) == ["2025", "2025", "2023", "Never"]
}

test "the room's form doesn't put back a year that another tab has changed" {
  set_time_limit(120s)
  tab = open_small_plan()
  choose(tab, "Name, year and room size")
  other = open_tab("/")
  choose(other, "Name, year and room size")
  other.type("Measured in", "2020")
  other.click("Save")
  tab.type("Width, ft", "40")
  tab.click("Save")
  expect run_out_years(other) == ["2025", "2025", "2023", "Never"]
  expect tab.has_text(css("dialog [role=alert]"), "Another tab")
}
