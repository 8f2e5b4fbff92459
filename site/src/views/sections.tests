import test_tabs { BrowserTab, css }
import ../rules/fixtures { third_floor }
import ../steps { open_plan }

with test_tabs

fn row(name: Str) -> Text { css(".section", showing: name) }

// Which of the first `count` subjects have their own colors. The floor plan and the shelves have to
// agree.
fn in_color(tab: BrowserTab, count: Size) -> List<Int> {
  subjects = List.filled_by(count, i => i)
  on_floor = subjects.filter(i => tab.count(css("#floor .face g[fill='{colors.cloth(i)}']")) > 0)
  on_shelves = subjects.filter(i => tab.count(css(".shelf .books[fill='{colors.cloth(i)}']")) > 0)
  expect on_floor == on_shelves
  on_floor
}

test "tabbing to a subject fades the others, and a click leaves nothing faded" {
  tab = open_plan(third_floor())
  tab.press_in("Add subject", "tab")
  tab.press("tab")
  expect tab.is_focused(row("Law")) and in_color(tab, 2) == [1]
  tab.press("tab")
  expect in_color(tab, 2) == [0, 1]

  tab.click(row("Law"))
  tab.click("Cancel")
  tab.hover(css("h2"))
  expect tab.is_focused(row("Law")) and in_color(tab, 2) == [0, 1]
}
