import csv
import test_tabs { BrowserTab, css, open_tab, role }
import ../rules/fixtures { art_and_science, atlases, small_plan }
import ../rules/plan { Plan }
import ../steps {
  fill_subject, heights, kept, names, open_section, open_small_plan, open_table, run_out_years,
  store_plan, table_rows, totals,
}

with test_tabs

fn begin_poetry(tab: BrowserTab) {
  tab.click("Add subject")
  fill_subject(tab, call: "92", name: " Poetry ", length: "1.25", growth: "0")
}

test "the table has each subject's figures" {
  tab = open_table(small_plan())
  expect tab.texts(css(".screen-title"))
    == ["14 ft of books in 2030 4 subjects, +2.4 ft a year, on shelves filled to 80% at most"]
  expect table_rows(tab) == [
    "Science 500-599 2035 5 ft +1 ft 10 in 1A 4 0 9.6 ft",
    "Cooking 641 2035 3 ft +1.5 ft 11 in 1B 4 0 9.6 ft",
    "Art 700-799 2033 4 ft +0.4 ft 14 in 2A 2 1 4.8 ft",
    "History 900-999 Never 2 ft -0.5 ft 9 in 2A 1 0 2.4 ft",
  ]
  expect tab.texts(css(".is-first")) == ["2033"]
}

test "the table has a row for each oversize section, after the regular ones" {
  var plan = art_and_science()
  plan.collection.put(atlases)
  tab = open_table(plan)
  expect tab.texts(css(".screen-title"))
    == ["61 ft of books in 2027 3 subjects, +3.25 ft a year, on shelves filled to 85% at most"]
  expect table_rows(tab) == [
    "Science 500 2038 30 ft +1 ft 10 in 1A 16 0 40.8 ft",
    "Art 700 2038 20 ft +1 ft 10 in 1A 12 0 30.6 ft",
    "Oversize Science 500 2036 3 ft +0.25 ft 13 in 2A 2 0 5.1 ft",
    "Oversize Art 700 2029 6 ft +1 ft 15 in 2A 3 0 7.65 ft",
    "Oversize Atlases 912 Never 2 ft 0 ft 16 in 2A 1 0 2.55 ft",
  ]
  expect tab.texts(css(".is-first")) == ["2029"]
  expect tab.attribute(css("[aria-label='Change Oversize Art'] .swatch"), "style")
    == tab.attribute(css("[aria-label='Change Art'] .swatch"), "style")
  tab.click("Change Oversize Art")
  expect tab.value("Name") == "Art" and tab.value(css("#subject-length")) == "20.00"
}

test "a row that has been sorted elsewhere still opens its own subject" {
  tab = open_table(small_plan())
  tab.click(role(:button, "Runs out"))
  expect names(tab) == ["Art", "Science", "Cooking", "History"]
  tab.click("Change Art")
  expect tab.value(css("#subject-call")) == "700-799"
}

test "a new subject is filed by its call number, and moves when that's changed" {
  tab = open_table(small_plan())
  begin_poetry(tab)
  tab.click("Save")
  expect names(tab) == ["Poetry", "Science", "Cooking", "Art", "History"]
  tab.click("Change Poetry")
  fill_subject(tab, call: "811")
  tab.press("enter")
  expect names(tab) == ["Science", "Cooking", "Art", "Poetry", "History"]
}

test "a form with a missing or impossible entry isn't saved, and is forgotten when it's canceled" {
  set_time_limit(120s)
  tab = open_table(small_plan())
  begin_poetry(tab)
  (field, text) = each(
    ("name", " "),
    ("length", ""),
    ("length", "-1"),
    ("growth", "lots"),
    ("height", "0"),
    ("height", ""),
    ("height", " "),
  )
  tab.type(css("#subject-{field}"), text)
  tab.click("Save")
  expect tab.count(css("input:invalid")) == 1
  tab.click("Cancel")
  expect names(tab).size == 4 and tab.is_disabled("Undo")
  tab.click("Add subject")
  expect tab.value(css("#subject-call")) == ""
}

test "a range that ends before it begins isn't saved until it's mended" {
  tab = open_table(small_plan())
  begin_poetry(tab)
  fill_subject(tab, call: "930-99")
  tab.click("Save")
  expect tab.texts(css("dialog [role=alert]")) == [
    "“930-99” reads as a range that ends before it begins. Write 930-99 as 930-999, and SCI-FI as SCI FI.",
  ]
  fill_subject(tab, call: "930-999")
  tab.click("Save")
  expect names(tab) == ["Science", "Cooking", "Art", "History", "Poetry"]
}

test "a subject can be removed from beside the floor plan, and brought back" {
  tab = open_small_plan()
  open_section(tab, "Science")
  tab.click("Remove")
  expect totals(tab) == ["9 ft", "0 ft", "9 ft"] and run_out_years(tab) == ["2041", "2033", "Never"]
  tab.click("Undo")
  expect totals(tab) == ["14 ft", "0 ft", "14 ft"]
}

test "a form changes its own subject, even if another tab has moved it in the list" {
  set_time_limit(120s)
  tab = open_table(small_plan())
  tab.click("Change Art")
  other = open_tab("/")
  begin_poetry(other)
  other.click("Save")
  tab.type("Name", "Painting")
  tab.click("Save")
  expect names(tab) == ["Poetry", "Science", "Cooking", "Painting", "History"]
}

test "a form doesn't count its subject twice, or undo a new length, after another tab's change" {
  set_time_limit(120s)
  tab = open_small_plan()
  open_section(tab, "Art")
  other = open_tab("/")
  open_section(other, "Art")
  other.type("Name", each("Art", "Painting"))
  fill_subject(other, length: "4.5")
  other.click("Save")
  fill_subject(tab, growth: "1")
  tab.click("Save")
  expect totals(other) == ["14.5 ft", "0 ft", "14.5 ft"]
  expect tab.has_text(css("dialog [role=alert]"), "Another tab")
  expect tab.value(css("#subject-growth")) == "1"
}

test "pasted rows are added or replace the rest, but only once they can all be read" {
  tab = open_table(small_plan())
  tab.click("Paste rows")
  tab.type(css("textarea"), "811, Poetry, 2, x, 9")
  expect tab.is_visible("Line 1: “x” isn't a growth in feet, such as 2.75.")
    and tab.is_disabled("Shelve them")
  tab.type(css("textarea"), "811, Poetry, 2, 1, 9")
  expect tab.is_visible("1 subject, 2 ft in all.")
  tab.click("Shelve them")
  expect names(tab) == ["Science", "Cooking", "Art", "Poetry", "History"]

  tab.click("Paste rows")
  tab.type(css("textarea"), "K, Law, 2, 1, 9")
  tab.click("Replace the subjects that are there")
  tab.click("Shelve them")
  expect names(tab) == ["Law"]
}

test "the table can be downloaded" {
  tab = open_table(small_plan())
  tab.click("Download CSV")
  art = csv.rows(tab.downloads()[0].text(), ',')[3]
  expect art.join(" ") == "'700-799 Art 4.00 0.40 14.0 2A 2 1 4.80 2033"
}

test "a downloaded CSV can be pasted into an empty plan, unless an oversize figure is missing" {
  set_time_limit(120s)
  tab = open_table(art_and_science())
  tab.click("Download CSV")
  sheet = tab.downloads()[0].text()
  expect csv.rows(sheet, ',').size == 3

  store_plan(tab, Plan.empty(2027))
  tab.click("Paste rows")
  tab.type(css("textarea"), sheet.replace("15.0", ""))
  expect tab.is_visible("Line 3: it needs all three oversize figures, or none.")
  expect tab.is_disabled("Shelve them")
  tab.type(css("textarea"), sheet)
  expect tab.is_visible("2 subjects, 59 ft in all.")
  tab.click("Shelve them")
  expect kept(tab) == Plan { ..Plan.empty(2027), collection: art_and_science().collection }
}

const catalog_rows = """
  Call,Subject,Feet,Growth,Tallest,Oversize feet,Oversize feet a year,Oversize tallest in inches
  340,Law,20,1,25.4 cm,,,
  780,Music,8,0.5,22 cm,1.5,0.1,38cm.
  811,Poetry,6,0.2,9,,,
  """

fn paste_into_empty_plan(rows: Str, browser: Str) -> BrowserTab {
  tab = open_table(Plan.empty(2027), browser: browser)
  tab.click("Paste rows")
  tab.type(css("textarea"), rows)
  tab
}

test "a paste may mix centimeters and inches, and its CSV is in inches and gives the same subjects" {
  set_time_limit(120s)
  tab = paste_into_empty_plan(catalog_rows, "first")
  expect tab.has_text(css("dialog"), "in centimeters, such as 23 cm")
  tab.click("Shelve them")
  expect names(tab) == ["Law", "Music", "Poetry", "Oversize Music"]
  expect heights(tab) == ["10 in", "8.7 in", "9 in", "15 in"]
  tab.click("Download CSV")
  sheet = tab.downloads()[0].text()
  expect csv.rows(sheet, ',')[1..].map(row => "{row[4]}|{row[12]}") == ["10.0|", "8.7|15.0", "9.0|"]

  other = paste_into_empty_plan(sheet, "second")
  other.click("Shelve them")
  expect kept(other) == kept(tab)
}

test "a paste that has a height in another unit names its line, and adds nothing" {
  tab = paste_into_empty_plan(catalog_rows.replace("38cm.", "380 mm"), "first")
  expect tab.texts(css("dialog [role=status]")) == [
    "Line 3: “380 mm” isn't a height from 1 to 60 inches or 2.6 to 152.4 cm, to a tenth, such as 11.5 or 23 cm.",
  ]
  expect tab.is_disabled("Shelve them")
  expect kept(tab) == Plan.empty(2027)
}

test "no column is cut off on a laptop or on an upright sheet" {
  tab = open_tab("/")
  tab.click("Subjects")
  expect tab.bounding_boxes(css("th")).all(box => box.x + box.width <= 1260.0)
  tab.resize(700, 950)
  tab.set_printing(true)
  expect tab.bounding_boxes(css("th, td")).all(box => box.x + box.width <= 700.5)
}
