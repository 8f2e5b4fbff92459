import test_tabs { BrowserTab, css }
import ../rules/collection { Collection }
import ../rules/fixtures { art_and_science, figures, small_plan, subject_at, wall_case_plan }
import ../rules/plan { Plan }
import ../steps { open_plan, open_small_plan }

with test_tabs

// An attribute of part of a shelf in 2A, where Art has the first and the third.
fn drawn(tab: BrowserTab, shelf: Int, part: Str, name: Str) -> Text {
  tab.attribute(css("#face-2-front .shelf:nth-of-type({shelf}) {part}"), name) else "none"
}

test "the faces are drawn in walking order, with what they hold" {
  expect open_small_plan().texts(css("figcaption"))
    == ["1A Science", "1B Cooking", "2A Art, History"]
}

test "books and shelves are drawn to scale" {
  tab = open_small_plan()
  expect drawn(tab, 1, ".books", "width") == "24" and drawn(tab, 1, ".books", "height") == "14"
  expect drawn(tab, 1, ".opening", "width") == "28.8"
    and drawn(tab, 1, ".opening", "height") == "15"
  expect drawn(tab, 4, "", "transform") == "translate(40 17)"
  expect drawn(tab, 1, "", "data-tip") == "Art: 2 ft of 2.4 ft, 15-inch opening"
}

test "a shelf that's too low is hatched, and says why" {
  tab = open_small_plan()
  expect tab.count(css(".shelf .skipped")) == 1 and tab.count(css(".shelf .books")) == 11
  expect drawn(tab, 2, "", "data-tip") == "11-inch opening, too low for Art at 14 in"
}

test "books stop at the limit, and the rest are listed as overflow" {
  tab = open_small_plan()
  expect tab.count(css(".overflow")) == 0
  tab.type("Year", "5")
  expect drawn(tab, 1, ".books", "width") == "28.8"
  expect drawn(tab, 4, "", "data-tip") == "History: 0 ft of 2.4 ft, 11-inch opening"
  expect tab.texts(css(".overflow li")) == ["Science 0.4 ft", "Cooking 0.9 ft", "Art 1.2 ft"]
}

test "pointing at a section picks out its shelves" {
  tab = open_small_plan()
  tab.hover(css(".section", showing: "History"))
  expect drawn(tab, 1, ".books", "fill") == "#a9a091"
    and drawn(tab, 4, ".books", "fill") == "#3f9177"
  tab.hover(css("h2"))
  expect drawn(tab, 1, ".books", "fill") == "#7d5ba6"
}

test "shelves that nobody needs are shown as spare" {
  tab = open_plan(Plan { ..small_plan(), collection: Collection([subject_at("1", 10)]) })
  expect tab.texts(css("figcaption")) == ["1A Class 1", "1B Class 1", "2A Spare"]
  expect tab.count(css(".shelf .books")) == 5 and tab.count(css(".shelf .skipped")) == 0
  expect drawn(tab, 1, "", "data-tip") == "Spare, 15-inch opening"
}

test "a subject that's weeded back into its room is no longer shown as out of it" {
  // The case holds 71.4 feet.
  tab = open_plan(wall_case_plan([subject_at("030", 80, growth: -5)]))
  for (years, boxes, color) in [("1", 1, "#c62f22"), ("2", 0, "#3a7ca5")] {
    tab.type("Year", years)
    expect tab.count(css(".overflow li")) == boxes and tab.count(css(".section.is-out")) == boxes
    expect tab.attribute(css(".shelf:first-of-type .books"), "fill") == color
  }

  tab.click("Years left")
  expect tab.attribute(css(".shelf:first-of-type .books"), "fill") == "#44809e"
}

test "the oversize shelves have their own heading, and their books have their own height" {
  tab = open_plan(art_and_science())
  expect tab.texts(css(".elevations :is(h3, figcaption)")) == [
    "The shelves, as readers pass them",
    "1A Science, Art",
    "The oversize shelves",
    "2A Science, Art",
  ]
  expect drawn(tab, 1, ".books", "height") == "13" and drawn(tab, 3, ".books", "height") == "15"
  expect drawn(tab, 3, "", "data-tip") == "Oversize Art: 1.5 ft of 2.55 ft, 16-inch opening"
  tab.type("Year", "10")
  expect tab.texts(css(".overflow li")) == ["Oversize Science 0.4 ft", "Oversize Art 5.8 ft"]
}

test "an oversize shelf that's too low is skipped, and says for which books" {
  var plan = art_and_science(art: figures(2, height: 17))
  var standing = copy plan.floor.bookcase_of(plan.floor.oversize_route[0])
  standing.openings = [16, 16, 17]
  plan.floor.put(2, standing)
  plan.collection = Collection(plan.collection.subjects[1..])
  expect drawn(open_plan(plan), 1, "", "data-tip")
    == "16-inch opening, too low for Oversize Art at 17 in"
}

test "the oversize heading is there only if the plan has oversize books or a route for them" {
  expect not open_small_plan().is_visible("The oversize shelves")
  var plan = art_and_science()
  plan.floor.remove(2)
  tab = open_plan(plan)
  expect tab.is_visible("The oversize shelves")
  expect tab.is_visible("Bookcases appear here once the oversize route passes them.")
}
