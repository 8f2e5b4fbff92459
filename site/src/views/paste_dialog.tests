import csv
import test_tabs { BrowserTab, css, role }
import ../rules/fixtures { art_and_science, small_plan }
import ../rules/plan { Plan }
import ../rules/sample
import ../steps { heights, kept, names, open_table, report_on, store_plan, table_rows }

with test_tabs

// Opens the dialog over a plan that has no subjects.
fn open_dialog(language: Str = "en", browser: Str = "tab") -> BrowserTab {
  tab = open_table(Plan.empty(2027), language: language, browser: browser)
  tab.click("Paste rows")
  tab
}

const science = "500\tScience\t10\t1\t10"

test "a first row that's taken for headings is named" {
  set_time_limit(120s)
  tab = open_dialog()
  expect report_on(tab, "FIC\tFiction\tunknown\tTBD\tn/a\n{science}")
    == "1 subject, 10 ft in all. The row that begins “FIC” was taken for headings."
  expect report_on(tab, science) == "1 subject, 10 ft in all."
  expect not tab.has_text(css("dialog"), "heading")
}

test "a row of headings by itself can't be shelved, even in place of the subjects that are there" {
  tab = open_table(small_plan())
  tab.click("Paste rows")
  expect report_on(tab, "Call numbers\tSubject\tFeet\tFeet a year\tTallest in inches")
    == "0 subjects, 0 ft in all. The row that begins “Call numbers” was taken for headings."
  expect tab.is_disabled("Shelve them")
  tab.click("Replace the subjects that are there")
  expect tab.is_disabled("Shelve them")
}

test "a height may have a direction mark, but a figure with another unseen character is refused" {
  tab = open_dialog()
  expect report_on(tab, "500\tScience\t10\t1\t\u{200e}9") == "1 subject, 10 ft in all."
  for row in ["500\tScience\t10\t1\t\u{200b}9", "500\tScience\t10\u{a0}\t1\t9"] {
    expect report_on(tab, row).starts_with("Line 1: ") and tab.is_disabled("Shelve them")
  }
}

test "whatever the first row has, it's counted, or refused, or named as the headings" {
  set_time_limit(240s)
  tab = open_dialog()
  for call in ["Call numbers", "K", "340", ""] {
    for figures in [
      "Feet\tGrowth\tTallest", "some\tfew\ttall", "TBD\tTBD\tTBD", "?\t-\tn/a", "5\t1\t9",
    ] {
      said = report_on(tab, "\n{call}\tLaw\t{figures}\n{science}")
      naming = if call.is_empty() { "a blank cell" } else { "“{call}”" }
      expect said == "2 subjects, 15 ft in all."
        or said.starts_with("Line 2: ")
        or (said.contains(naming) and said.contains("headings"))
    }
  }
}

const art = """
  Call numbers,Subject,Feet,Feet a year,Tallest in inches,Oversize length,Oversize growth,Oversize height
  700,Art,50,2,11,10,0.5,15
  """

test "oversize books are read under the form's own words, and refused under others" {
  set_time_limit(120s)
  separator = each("\t", ",")
  tab = open_dialog()
  expect report_on(tab, art.replace(",", separator)).starts_with("1 subject, 60 ft in all.")
  tab.click("Shelve them")
  expect table_rows(tab)[1].starts_with("Oversize Art 700 2027 10 ft +0.5 ft 15 in")

  tab.click("Paste rows")
  for (last, named) in [
    ("Oversize tallest in cm", "“Oversize tallest in cm”"),
    ("Oversize height,Oversize feet", "“Oversize feet”"),
  ] {
    said = report_on(tab, art.replace("Oversize height", last).replace(",", separator))
    expect said.starts_with("Line 1: ") and said.contains(named) and tab.is_disabled("Shelve them")
  }
}

test "feet that could be read a thousand times wrong are refused, by the browser's language" {
  set_time_limit(240s)
  language = each("en", "fr", "de")
  tab = open_dialog(language: language)
  expect report_on(tab, "500\tScience\t64\t0,125\t11").starts_with("Line 1: “0,125” ")
  expect report_on(tab, "500\tScience\t0,500\t1\t11").starts_with("Line 1: “0,500” ")
  expect report_on(tab, "500\tScience\t64.25\t1\t11") == "1 subject, 64.25 ft in all."
  for (length, in_english) in [("1,200", "1,200 ft"), ("1.200", "1.2 ft")] {
    said = report_on(tab, "500\tScience\t{length}\t1\t11")
    if language == "en" {
      expect said == "1 subject, {in_english} in all."
    } else {
      expect said.starts_with("Line 1: “{length}” ") and tab.is_disabled("Shelve them")
    }
  }

  tab.click("Cancel")
  store_plan(tab, sample.plan(2027))
  tab.click("Download CSV")
  tab.click("Paste rows")
  expect report_on(tab, tab.downloads()[0].text()).starts_with("14 subjects, 795 ft in all.")
}

test "pasted rows are added or replace the rest, but only once they can all be read" {
  tab = open_table(small_plan())
  tab.click("Paste rows")
  tab.type(css("textarea"), "811, Poetry, 2, x, 9")
  expect tab.is_visible("Line 1: “x” isn't a growth in feet, such as 2.75.")
    and tab.is_disabled("Shelve them")
  tab.type(css("textarea"), "811, Poetry, 2, 1, 9")
  expect tab.is_visible("1 subject, 2 ft in all.")
  tab.click("Shelve them")
  expect names(tab) == ["Science", "Cooking", "Art", "Poetry", "History"]

  tab.click("Paste rows")
  tab.type(css("textarea"), "K, Law, 2, 1, 9")
  tab.click("Replace the subjects that are there")
  tab.click("Shelve them")
  expect names(tab) == ["Law"]
}

test "a downloaded CSV can be pasted into an empty plan, unless an oversize figure is missing" {
  set_time_limit(120s)
  tab = open_table(art_and_science())
  tab.click("Download CSV")
  sheet = tab.downloads()[0].text()
  expect csv.rows(sheet, ',').size == 3

  store_plan(tab, Plan.empty(2027))
  tab.click("Paste rows")
  tab.type(css("textarea"), sheet.replace("15.0", ""))
  expect tab.is_visible("Line 3: it needs all three oversize figures, or none.")
  expect tab.is_disabled("Shelve them")
  tab.type(css("textarea"), sheet)
  expect tab.is_visible("2 subjects, 59 ft in all.")
  tab.click("Shelve them")
  expect kept(tab) == Plan { ..Plan.empty(2027), collection: art_and_science().collection }
}

const catalog_rows = """
  Call,Subject,Feet,Growth,Tallest,Oversize feet,Oversize feet a year,Oversize tallest in inches
  340,Law,20,1,25.4 cm,,,
  780,Music,8,0.5,22 cm,1.5,0.1,38cm.
  811,Poetry,6,0.2,9,,,
  """

test "a paste may mix centimeters and inches, and its CSV is in inches and gives the same subjects" {
  set_time_limit(120s)
  tab = open_dialog()
  tab.type(css("textarea"), catalog_rows)
  expect tab.has_text(css("dialog"), "in centimeters, such as 23 cm")
  tab.click("Shelve them")
  expect names(tab) == ["Law", "Music", "Poetry", "Oversize Music"]
  expect heights(tab) == ["10 in", "8.7 in", "9 in", "15 in"]
  tab.click("Download CSV")
  sheet = tab.downloads()[0].text()
  expect csv.rows(sheet, ',')[1..].map(row => "{row[4]}|{row[12]}") == ["10.0|", "8.7|15.0", "9.0|"]

  other = open_dialog(browser: "another")
  other.type(css("textarea"), sheet)
  other.click("Shelve them")
  expect kept(other) == kept(tab)
}

test "a paste that has a height in another unit names its line, and adds nothing" {
  tab = open_dialog()
  tab.type(css("textarea"), catalog_rows.replace("38cm.", "380 mm"))
  expect tab.texts(css("dialog [role=status]")) == [
    "Line 3: “380 mm” isn't a height from 1 to 60 inches or 2.6 to 152.4 cm, to a tenth, such as 11.5 or 23 cm.",
  ]
  expect tab.is_disabled("Shelve them")
  expect kept(tab) == Plan.empty(2027)
}
