import csv
import test_tabs { css, open_tab, role }
import ../rules/collection { Collection }
import ../rules/fixtures { art_and_science, atlases, figures, small_plan, subject_at }
import ../rules/plan { Plan }
import ../rules/subject { Subject }
import ../steps { headline, names, open_plan, open_table, table_rows }

with test_tabs

test "the table has each subject's figures" {
  tab = open_table(small_plan())
  expect tab.texts(css(".screen-title"))
    == ["14 ft of books in 2030 4 subjects, +2.4 ft a year, on shelves filled to 80% at most"]
  expect table_rows(tab) == [
    "Science 500-599 2035 5 ft +1 ft 10 in 1A 4 0 9.6 ft",
    "Cooking 641 2035 3 ft +1.5 ft 11 in 1B 4 0 9.6 ft",
    "Art 700-799 2033 4 ft +0.4 ft 14 in 2A 2 1 4.8 ft",
    "History 900-999 Never 2 ft -0.5 ft 9 in 2A 1 0 2.4 ft",
  ]
  expect tab.texts(css(".is-first")) == ["2033"]
}

test "the table has a row for each oversize section, after the regular ones" {
  var plan = art_and_science()
  plan.collection.put(atlases)
  tab = open_table(plan)
  expect tab.texts(css(".screen-title"))
    == ["61 ft of books in 2027 3 subjects, +3.25 ft a year, on shelves filled to 85% at most"]
  expect table_rows(tab) == [
    "Science 500 2038 30 ft +1 ft 10 in 1A 16 0 40.8 ft",
    "Art 700 2038 20 ft +1 ft 10 in 1A 12 0 30.6 ft",
    "Oversize Science 500 2036 3 ft +0.25 ft 13 in 2A 2 0 5.1 ft",
    "Oversize Art 700 2029 6 ft +1 ft 15 in 2A 3 0 7.65 ft",
    "Oversize Atlases 912 Never 2 ft 0 ft 16 in 2A 1 0 2.55 ft",
  ]
  expect tab.texts(css(".is-first")) == ["2029"]
  expect tab.attribute(css("[aria-label='Change Oversize Art'] .swatch"), "style")
    == tab.attribute(css("[aria-label='Change Art'] .swatch"), "style")
  tab.click("Change Oversize Art")
  expect tab.value("Name") == "Art" and tab.value(css("#subject-length")) == "20.00"
}

test "a subject's two sections are both named and marked when they run out first together" {
  oversize = figures(10, growth: 0.45, height: 15)
  art = Subject { ..subject_at("700", 60, growth: 1), name: "Art", oversize }
  tab = open_plan(Plan { ..art_and_science(), collection: Collection([art]) })
  expect headline(tab) == "Art and Oversize Art will run out of room first, in 2039"
  tab.click(role(:tab, "Subjects"))
  expect names(tab) == ["Art", "Oversize Art"] and tab.texts(css(".is-first")) == ["2039", "2039"]
}

test "a row that has been sorted elsewhere still opens its own subject" {
  tab = open_table(small_plan())
  tab.click(role(:button, "Runs out"))
  expect names(tab) == ["Art", "Science", "Cooking", "History"]
  tab.click("Change Art")
  expect tab.value(css("#subject-call")) == "700-799"
}

test "the table can be downloaded" {
  tab = open_table(small_plan())
  tab.click("Download CSV")
  art = csv.rows(tab.downloads()[0].text(), ',')[3]
  expect art.join(" ") == "'700-799 Art 4.00 0.40 14.0 2A 2 1 4.80 2033"
}

test "no column is cut off on a laptop or on an upright sheet" {
  tab = open_tab("/")
  tab.click("Subjects")
  expect tab.bounding_boxes(css("th")).all(box => box.x + box.width <= 1260.0)
  tab.resize(700, 950)
  tab.set_printing(true)
  expect tab.bounding_boxes(css("th, td")).all(box => box.x + box.width <= 700.5)
}
