import test_tabs { css, open_tab, role, wait }
import ./rules/fixtures { art_and_science, large_plan, small_plan, with_oversize }
import ./rules/plan { Plan }
import ./steps {
  fill_oversize, fill_subject, headline, open_plan, open_saved, open_section, open_small_plan,
  run_out_years, section_names, store_plan, totals, verdict,
}

with test_tabs

test "a first visit shows the sample, measured this year" {
  tab = open_tab("/")
  expect tab.texts(css("h2")) == ["Art will run out of room first, in 2037"]
  expect tab.texts(css(".year")) == ["2027"] and totals(tab) == ["795 ft", "0 ft", "795 ft"]
}

// This is the example in README.md, step by step.
test "the sample's Art lasts longer once its tall books have a route of their own" {
  set_time_limit(120s)
  tab = open_tab("/")
  expect headline(tab) == "Art will run out of room first, in 2037"
  open_section(tab, "Art")
  fill_subject(tab, length: "100", growth: "3", height: "11")
  fill_oversize(tab, "12", "0.4", "14.5")
  tab.click("Save")
  expect headline(tab) == "12 ft of books have no shelf in 2027"

  tab.click("Draw oversize route")
  expect tab.is_visible("Take from the main route")
  tab.click("Take 8B from the main route")
  expect headline(tab) == "Atlases will run out of room first, in 2039"
  expect tab.texts(css(".section", showing: "Art"))
    == ["700–779 Art 2043", "700–779 Oversize Art 2074"]
  expect totals(tab) == ["795 ft", "0 ft", "795 ft"]

  tab.click(role(:tab, "End labels"))
  expect tab.texts(css(".end-label")).last()
    == "8B Central Library, nonfiction Oversize 700 – 779 Art runs out 2074"
}

test "each section shows its year, and a bar that's as long as it lasts" {
  tab = open_small_plan()
  expect section_names(tab) == ["Science", "Cooking", "Art", "History"]
  expect run_out_years(tab) == ["2035", "2035", "2033", "Never"]
  expect (tab.attribute(css("li:nth-child(3) .bar"), "style") else "").contains("width: 10%")
}

test "the totals and the sections that have run out follow the year" {
  tab = open_small_plan()
  tab.type("Year", "2")
  expect totals(tab) == ["18.8 ft", "0 ft", "18.8 ft"] and tab.count(css(".section.is-out")) == 0
  tab.type("Year", "3")
  expect tab.texts(css(".year")) == ["2033"] and totals(tab) == ["20.8 ft", "0.4 ft", "21.2 ft"]
  expect tab.texts(css(".section.is-out .name")) == ["Art"]
  expect (tab.attribute(css("li:first-child .spent"), "style") else "").contains("width: 10%")
}

test "the years play to the end, start over, and stop when the slider is moved" {
  tab = open_small_plan()
  tab.click("Play the years")
  wait(20s)
  expect tab.texts(css(".year")) == ["2060"]
  tab.click("Play the years")
  wait(1s)
  expect tab.texts(css(".year")) == ["2033"] and tab.is_visible("Pause")
  tab.type("Year", "10")
  wait(2s)
  expect tab.texts(css(".year")) == ["2040"]
}

test "a new limit is saved, and can be undone and redone" {
  tab = open_small_plan()
  tab.type("Fill limit", "100")
  expect run_out_years(tab) == ["2038", "2037", "2036", "Never"]
  tab.click("Undo")
  expect tab.value("Fill limit") == "80" and tab.is_disabled("Undo")
  tab.press("ctrl+shift+z")
  tab.reload()
  expect run_out_years(tab) == ["2038", "2037", "2036", "Never"]
}

test "even spacing gives the long subject the room that the fast one needed" {
  tab = open_small_plan()
  tab.click("Evenly")
  expect run_out_years(tab) == ["2038", "2033", "2033", "Never"]
}

test "a few subjects on a large floor are told that even spacing lasts longer" {
  tab = open_tab("/")
  tab.click("Subjects")
  tab.click("Paste rows")
  tab.type(css("textarea"), "340-349, Law, 300, 2, 10\n500-599, Science, 200, 3, 10")
  tab.click("Replace the subjects that are there")
  tab.click("Shelve them")
  tab.click(role(:tab, "Floor plan"))
  expect verdict(tab) == [
    "Science will run out of room first, in 2128",
    "That's 9 years sooner than if the spare room were shared evenly, since sharing by growth stops at a century of room.",
  ]
  tab.click("Evenly")
  expect verdict(tab) == [
    "Science will run out of room first, in 2137",
    "Sharing the spare room by growth would make that 9 years sooner, since it stops at a century of room.",
  ]
}

test "two tabs keep each other's changes, and neither can undo the other's" {
  first = open_small_plan()
  second = open_tab("/")
  first.click("Evenly")
  second.type("Fill limit", "90")
  expect first.value("Fill limit") == "90" and first.is_disabled("Undo")
  expect second.attribute("Evenly", "aria-pressed") == "true"
}

// The small plan, with no `oversize` or `oversize_route` in its text.
const saved_without_oversize =
  `{"name":"Branch","year":2030,"limit":80,"spacing":"by_growth","collection":[`
    + `{"call":"500-599","name":"Science","length":5.00,"growth":1.00,"height":10.0},`
    + `{"call":"641","name":"Cooking","length":3.00,"growth":1.50,"height":11.0},`
    + `{"call":"700-799","name":"Art","length":4.00,"growth":0.40,"height":14.0},`
    + `{"call":"900-999","name":"History","length":2.00,"growth":-0.50,"height":9.0}],`
    + `"floor":{"room":{"width":30,"depth":20},"bookcases":[`
    + `[1,{"x":4,"y":6,"facing":"south","is_double_sided":true,"bays":2,"bay_width":36,"openings":[11.0,11.0]}],`
    + `[2,{"x":16,"y":6,"facing":"south","is_double_sided":false,"bays":2,"bay_width":36,"openings":[15.0,11.0]}]],`
    + `"route":[{"number":1,"side":"front"},{"number":1,"side":"back"},{"number":2,"side":"front"}]}}`

test "a saved plan needs no oversize fields to give its answers, labels and CSV" {
  tab = open_saved(saved_without_oversize)
  expect verdict(tab) == [
    "Art will run out of room first, in 2033",
    "The year is the same whether the spare room is shared by growth or evenly.",
  ]
  expect totals(tab) == ["14 ft", "0 ft", "14 ft"]
  tab.click("End labels")
  expect tab.texts(css(".end-label")) == [
    "1A Branch 500 – 599 Science runs out 2035",
    "1B Branch 641 Cooking runs out 2035",
    "2A Branch 700 – 999 Art runs out 2033 History",
  ]
  tab.click("Subjects")
  tab.click("Download CSV")
  expect tab.downloads()[0].text().split_text("\r\n").list() == [
    "\u{feff}Call numbers,Subject,Feet,Feet a year,Tallest in inches,Where,Shelves,Too low,Room in feet,Runs out",
    `"'500-599","Science","5.00","1.00","10.0","1A","4","0","9.60","2035"`,
    `641,Cooking,3.00,1.50,11.0,1B,4,0,9.60,2035`,
    `"'700-799","Art","4.00","0.40","14.0","2A","2","1","4.80","2033"`,
    `"'900-999","History","2.00","-0.50","9.0","2A","1","0","2.40","Never"`,
    "",
  ]
}

test "a saved plan that can't be read is reported" {
  tab = open_saved("[1, 2")
  expect tab.has_text(role(:alert), "couldn't be read")
}

test "a whole floor of a central library can be planned" {
  set_time_limit(240s)
  tab = open_plan(large_plan())
  for years in 1..=5 { tab.type("Year", "{years}") }
  for key in ["down", "up"] { tab.press_in(css("#bookcase-40"), key) }
  expect totals(tab) == ["15,980 ft", "0 ft", "15,980 ft"]
}

test "a whole floor can be planned when every subject has oversize books" {
  set_time_limit(240s)
  tab = open_plan(with_oversize(large_plan()))
  tab.type("Year", "5")
  tab.press_in(css("#bookcase-46"), "down")
  expect totals(tab) == ["16,779 ft", "0 ft", "16,779 ft"] and tab.count(css(".section")) == 200
}

test "no screen is wider than a phone" {
  tab = open_tab("/")
  tab.resize(360, 740)
  for name in ["Floor plan", "Subjects", "End labels"] {
    tab.click(role(:tab, name))
    expect not tab.overflows_horizontally(css("html"))
  }
}

test "nothing that's done at random breaks the page" {
  set_time_limit(240s)
  open_small_plan().run_random_steps(150)
}

test "nothing that's done at random breaks a plan that has two routes" {
  set_time_limit(240s)
  tab = open_plan(art_and_science())
  tab.click("Draw oversize route")
  tab.run_random_steps(150)
}

test "a tab that slept through another's change doesn't undo over it" {
  tab = open_small_plan()
  tab.click("Evenly")
  store_plan(tab, Plan { ..small_plan(), limit: 55 }, is_heard: false)
  tab.click("Undo")
  expect tab.value("Fill limit") == "55"
}

test "the plan can still be changed when the browser's storage is full" {
  tab = open_small_plan()
  tab.set_storage_full(true)
  tab.click("Evenly")
  tab.type("Fill limit", "100")
  expect tab.attribute("Evenly", "aria-pressed") == "true" and tab.value("Fill limit") == "100"
  expect tab.has_text(role(:alert), "save it to a file")
}
