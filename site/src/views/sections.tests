import test_tabs { BrowserTab, css, role, wait }
import ../rules/fixtures { art_and_science, small_plan, subject_at, third_floor, wall_case_plan }
import ../steps {
  fill_subject, open_plan, open_small_plan, run_out_years, section_names, store_plan, totals,
}

with test_tabs

fn row(name: Str) -> Text { css(".section", showing: name) }

// Which of the first `count` subjects have their own colors. The floor plan and the shelves have to
// agree.
fn in_color(tab: BrowserTab, count: Size) -> List<Int> {
  subjects = List.filled_by(count, i => i)
  on_floor = subjects.filter(i => tab.count(css("#floor .face g[fill='{colors.cloth(i)}']")) > 0)
  on_shelves = subjects.filter(i => tab.count(css(".shelf .books[fill='{colors.cloth(i)}']")) > 0)
  expect on_floor == on_shelves
  on_floor
}

test "tabbing to a subject fades the others, and a click leaves nothing faded" {
  tab = open_plan(third_floor())
  tab.press_in("Add subject", "tab")
  tab.press("tab")
  expect tab.is_focused(row("Law")) and in_color(tab, 2) == [1]
  tab.press("tab")
  expect in_color(tab, 2) == [0, 1]

  tab.click(row("Law"))
  tab.click("Cancel")
  tab.hover(css("h2"))
  expect tab.is_focused(row("Law")) and in_color(tab, 2) == [0, 1]
}

test "the keys pick out each subject in either direction, wherever the pointer is resting" {
  set_time_limit(120s)
  tab = open_small_plan()
  resting: Int? = each(none, some(0), some(2))
  if resting is some(i) { tab.hover(row(small_plan().collection.subjects[i].name)) }
  before = in_color(tab, 4)
  expect before == if resting is some(i) { [i] } else { [0, 1, 2, 3] }

  tab.focus("Add subject")
  for (key, order) in [("tab", [0, 1, 2, 3]), ("shift+tab", [3, 2, 1, 0])] {
    for i in order {
      tab.press(key)
      expect in_color(tab, 4) == [i]
    }

    tab.press(key)
    expect in_color(tab, 4) == before
  }
}

test "a row that the keys scroll under a resting pointer isn't picked out instead" {
  set_time_limit(120s)
  tab = open_plan(wall_case_plan(List.filled_by(12, i => subject_at("{100 + i}", 1))))
  tab.resize(1280, 400)
  tab.hover(row("Class 101"))
  top = tab.bounding_box(row("Class 101")).y
  tab.focus("Add subject")
  for i in 0..12 {
    tab.press("tab")
    wait(200ms)
    expect in_color(tab, 12) == [i]
  }

  expect tab.bounding_box(row("Class 101")).y < top
}

test "the focused subject is picked out again when the pointer or its form lets go" {
  tab = open_plan(third_floor())
  tab.press_in("Add subject", "tab")
  tab.hover(row("Law"))
  expect in_color(tab, 2) == [1]
  tab.hover(css("h2"))
  expect in_color(tab, 2) == [0]

  tab.press("enter")
  expect in_color(tab, 2) == [0, 1]
  fill_subject(tab, length: "25")
  tab.press("enter")
  expect tab.is_focused(row("Philosophy")) and in_color(tab, 2) == [0]
  tab.press("ctrl+z")
  expect tab.is_disabled("Undo") and in_color(tab, 2) == [0]
}

test "nothing stays faded once the focused row has gone" {
  tab = open_plan(third_floor())
  tab.press_in("Add subject", "tab")
  expect in_color(tab, 2) == [0]
  if each(true, false) {
    for plan in [wall_case_plan([]), third_floor()] { store_plan(tab, plan) }
  } else {
    for screen in ["Subjects", "Floor plan"] { tab.click(role(:tab, screen)) }
  }

  expect in_color(tab, 2) == [0, 1]
}

test "the focus that a mouse or a finger leaves on a subject never fades the others" {
  set_time_limit(120s)
  tab = open_plan(third_floor())
  is_finger = each(false, true)
  for answer in ["Cancel", "Save"] {
    for target in [row("Law"), answer] {
      if is_finger { tab.tap(target) } else { tab.click(target) }
    }

    if not is_finger { tab.hover(css("h2")) }
    expect tab.is_focused(row("Law")) and in_color(tab, 2) == [0, 1]
    tab.hide()
    tab.show()
    expect in_color(tab, 2) == [0, 1]
  }
}

test "oversize sections follow the regular ones, and count in the totals" {
  tab = open_plan(art_and_science())
  expect section_names(tab) == ["Science", "Art", "Oversize Science", "Oversize Art"]
  expect run_out_years(tab) == ["2038", "2038", "2036", "2032"]
  expect totals(tab) == ["59 ft", "0 ft", "59 ft"]
  tab.type("Year", "10")
  expect totals(tab) == ["85.3 ft", "6.2 ft", "91.5 ft"]
  expect tab.texts(css(".section.is-out .name")) == ["Oversize Science", "Oversize Art"]
}

// The colors of Science, Art, Oversize Science and Oversize Art. The floor plan and the shelves
// have to agree.
fn four_colors(tab: BrowserTab) -> List<Text> {
  places = [(1, "first"), (1, "last"), (2, "first"), (2, "last")]
  List.filled_by(4, i => {
    (number, end) = places[i]
    color = tab.attribute(css("#face-{number}-front .shelf:{end}-of-type .books"), "fill") else ""
    expect tab.attribute(css("#bookcase-{number} .face > g:{end}-of-type"), "fill") == color
    color
  })
}

test "a subject's two sections share its color and are picked out together, but turn red apart" {
  set_time_limit(120s)
  (science, art, faded, red) = ("#3a7ca5", "#d9a036", "#a9a091", "#c62f22")
  tab = open_plan(art_and_science())
  expect four_colors(tab) == [science, art, science, art]

  tab.focus("Add subject")
  for _ in 0..2 {
    tab.press("tab")
    expect four_colors(tab) == [science, faded, science, faded]
    tab.press("tab")
    expect four_colors(tab) == [faded, art, faded, art]
  }

  tab.type("Year", "5")
  tab.focus("Year")
  expect four_colors(tab) == [science, art, science, red]
  tab.hover(row("Oversize Art"))
  expect four_colors(tab) == [faded, art, faded, red]
}
