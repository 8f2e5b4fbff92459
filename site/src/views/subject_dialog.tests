import test_tabs { BrowserTab, css, open_tab, role }
import ../rules/fixtures { art_and_science, figures, small_plan, subject_at, wall_case_plan }
import ../rules/plan { Plan }
import ../rules/sample
import ../rules/subject { Subject }
import ../steps {
  fill_oversize, fill_subject, headline, heights, kept, names, open_plan, open_section,
  open_small_plan, open_table, report_on, run_out_years, section_names, table_rows, totals, verdict,
}

with test_tabs

fn begin_poetry(tab: BrowserTab) {
  tab.click("Add subject")
  fill_subject(tab, call: "92", name: " Poetry ", length: "1.25", growth: "0")
}

test "a new subject is filed by its call number, and moves when that's changed" {
  tab = open_table(small_plan())
  begin_poetry(tab)
  tab.click("Save")
  expect names(tab) == ["Poetry", "Science", "Cooking", "Art", "History"]
  tab.click("Change Poetry")
  fill_subject(tab, call: "811")
  tab.press("enter")
  expect names(tab) == ["Science", "Cooking", "Art", "Poetry", "History"]
}

test "a form with a missing or impossible entry isn't saved, and is forgotten when it's canceled" {
  set_time_limit(120s)
  tab = open_table(small_plan())
  begin_poetry(tab)
  (field, text) = each(
    ("name", " "),
    ("length", ""),
    ("length", "-1"),
    ("growth", "lots"),
    ("height", "0"),
    ("height", ""),
    ("height", " "),
  )
  tab.type(css("#subject-{field}"), text)
  tab.click("Save")
  expect tab.count(css("input:invalid")) == 1
  tab.click("Cancel")
  expect names(tab).size == 4 and tab.is_disabled("Undo")
  tab.click("Add subject")
  expect tab.value(css("#subject-call")) == ""
}

test "a range that ends before it begins isn't saved until it's mended" {
  tab = open_table(small_plan())
  begin_poetry(tab)
  fill_subject(tab, call: "930-99")
  tab.click("Save")
  expect tab.texts(css("dialog [role=alert]")) == [
    "“930-99” reads as a range that ends before it begins. Write 930-99 as 930-999, and SCI-FI as SCI FI.",
  ]
  fill_subject(tab, call: "930-999")
  tab.click("Save")
  expect names(tab) == ["Science", "Cooking", "Art", "History", "Poetry"]
}

test "a subject can be removed from beside the floor plan, and brought back" {
  tab = open_small_plan()
  open_section(tab, "Science")
  tab.click("Remove")
  expect totals(tab) == ["9 ft", "0 ft", "9 ft"] and run_out_years(tab) == ["2041", "2033", "Never"]
  tab.click("Undo")
  expect totals(tab) == ["14 ft", "0 ft", "14 ft"]
}

test "a form changes its own subject, even if another tab has moved it in the list" {
  set_time_limit(120s)
  tab = open_table(small_plan())
  tab.click("Change Art")
  other = open_tab("/")
  begin_poetry(other)
  other.click("Save")
  tab.type("Name", "Painting")
  tab.click("Save")
  expect names(tab) == ["Poetry", "Science", "Cooking", "Painting", "History"]
}

test "a form doesn't count its subject twice, or undo a new length, after another tab's change" {
  set_time_limit(120s)
  tab = open_small_plan()
  open_section(tab, "Art")
  other = open_tab("/")
  open_section(other, "Art")
  other.type("Name", each("Art", "Painting"))
  fill_subject(other, length: "4.5")
  other.click("Save")
  fill_subject(tab, growth: "1")
  tab.click("Save")
  expect totals(other) == ["14.5 ft", "0 ft", "14.5 ft"]
  expect tab.has_text(css("dialog [role=alert]"), "Another tab")
  expect tab.value(css("#subject-growth")) == "1"
}

test "a form doesn't remove a subject that another tab has changed" {
  set_time_limit(120s)
  tab = open_plan(wall_case_plan([Subject { ..subject_at("340", 20), name: "Law" }]))
  open_section(tab, "Law")
  other = open_tab("/")
  open_section(other, "Law")
  fill_subject(other, length: "25")
  other.click("Save")
  tab.click("Remove")
  expect tab.texts(css("dialog [role=alert]"))
    == ["Another tab has changed this since the form was opened. Cancel, and open it again."]
  tab.click("Cancel")
  expect totals(tab) == ["25 ft", "0 ft", "25 ft"]
}

fn enter_oversize(tab: BrowserTab, length: Str, growth: Str, height: Str) {
  fill_oversize(tab, length, growth, height)
  tab.click("Save")
}

test "either of a subject's rows opens its one form, which keeps the figures that aren't changed" {
  set_time_limit(120s)
  tab = open_plan(art_and_science())
  open_section(tab, each("Art", "Oversize Art"))
  fields = ["subject-length", "oversize-length", "oversize-growth", "oversize-height"]
  expect fields.map(id => tab.value(css("#{id}"))) == ["20.00", "6.00", "1.00", "15.0"]
  tab.type(css("#oversize-height"), "17")
  tab.click("Save")
  expect kept(tab) == art_and_science(art: figures(6, growth: 1, height: 17))
  expect verdict(tab) == [
    "6 ft of books have no shelf in 2027",
    "Oversize Art will need 17-inch openings, and the oversize route has none.",
  ]
}

test "a subject that has only oversize books isn't saved until it has all three figures" {
  set_time_limit(240s)
  tab = open_plan(art_and_science())
  tab.click("Add subject")
  fill_subject(tab, call: "912", name: "Atlases", length: "0", growth: "0")
  for (length, growth, height) in [
    ("2", "0", ""), ("2", "", "16"), ("", "0", "16"), ("2", "", ""), ("", "0", ""), (" ", "", "16"),
  ] {
    enter_oversize(tab, length, growth, height)
    expect tab.texts(css("dialog [role=alert]"))
      == ["Enter all three oversize figures, or leave all three blank."]
  }

  enter_oversize(tab, "2", "0", "16")
  expect section_names(tab)
    == ["Science", "Art", "Oversize Science", "Oversize Art", "Oversize Atlases"]
  expect run_out_years(tab) == ["2038", "2038", "2036", "2029", "Never"]
}

test "oversize figures that are past the limits aren't saved, or taken for blanks" {
  set_time_limit(120s)
  tab = open_plan(art_and_science())
  open_section(tab, "Art")
  for (length, growth, height) in [
    ("-1", "1", "15"), ("6", "100001", "15"), ("6", "1", "61"), ("lots", "", ""), ("x", "y", "z"),
  ] {
    enter_oversize(tab, length, growth, height)
    expect tab.count(css("input:invalid")) > 0
    expect kept(tab) == art_and_science()
  }
}

test "blanking the oversize figures removes their section, which Undo brings back" {
  set_time_limit(120s)
  tab = open_plan(art_and_science())
  open_section(tab, "Oversize Art")
  enter_oversize(tab, "", "", "")
  expect section_names(tab) == ["Science", "Art", "Oversize Science"]
  expect totals(tab) == ["53 ft", "0 ft", "53 ft"]
  tab.click("Undo")
  tab.reload()
  expect run_out_years(tab) == ["2038", "2038", "2036", "2032"]
}

test "another tab's oversize figures are shown, and a form that was open can't undo them" {
  set_time_limit(120s)
  tab = open_plan(art_and_science())
  open_section(tab, "Art")
  other = open_tab("/")
  open_section(other, "Oversize Art")
  enter_oversize(other, "7", "1", "15")
  fill_subject(tab, length: "25")
  tab.click("Save")
  expect tab.has_text(css("dialog [role=alert]"), "Another tab")
  tab.click("Cancel")
  expect totals(tab) == ["60 ft", "0 ft", "60 ft"]
}

fn enter_height(tab: BrowserTab, name: Str, height: Str) {
  tab.click("Change {name}")
  fill_subject(tab, height: height)
  tab.click("Save")
}

fn cell(tab: BrowserTab, name: Str, column: Int) -> Text {
  tab.texts(css("tr:has([aria-label='Change {name}']) > :nth-child({column})")).join("|")
}

fn runs_out(tab: BrowserTab, name: Str) -> Text { cell(tab, name, 3) }
fn tallest(tab: BrowserTab, name: Str) -> Text { cell(tab, name, 6) }

test "a height in centimeters is shown in inches, and one Undo takes it back" {
  set_time_limit(240s)
  tab = open_table(sample.plan(2027))
  for text in ["23 cm", "23cm", "23 CM", "23 cm."] {
    enter_height(tab, "Literature", text)
    expect tallest(tab, "Literature") == "9.1 in" and runs_out(tab, "Literature") == "2047"
    tab.click("Change Literature")
    expect tab.value(css("#subject-height")) == "9.1"
    tab.click("Cancel")
    tab.click("Undo")
    expect tallest(tab, "Literature") == "9 in"
  }
}

test "the advice gives a height in centimeters as inches, and does so after a reload" {
  set_time_limit(120s)
  tab = open_table(sample.plan(2027))
  enter_height(tab, "Science", "33 cm")
  expect tallest(tab, "Science") == "13 in"
  tab.click(role(:tab, "Floor plan"))
  said = verdict(tab)
  expect said[0] == "64 ft of books have no shelf in 2027"
  expect said[1].starts_with("Science will need 13-inch openings")
  tab.reload()
  expect verdict(tab) == said
}

test "a book that's just as tall as its opening in centimeters fits, and one that's taller doesn't" {
  set_time_limit(120s)
  tab = open_table(sample.plan(2027))
  enter_height(tab, "Atlases", "50.8 cm")
  expect tallest(tab, "Atlases") == "20 in" and runs_out(tab, "Atlases") == "2039"
  expect cell(tab, "Atlases", 8) == "9"
  (text, shown) = each(("50.9 cm", "20.1 in"), ("152.4 cm", "60 in"))
  enter_height(tab, "Atlases", text)
  expect tallest(tab, "Atlases") == shown
  tab.click(role(:tab, "Floor plan"))
  expect headline(tab) == "17 ft of books have no shelf in 2027"
}

test "an oversize height may be in centimeters, and saving the form again changes nothing" {
  set_time_limit(120s)
  tab = open_table(sample.plan(2027))
  tab.click("Change Art")
  enter_oversize(tab, "12", "0.4", "36 cm")
  expect tallest(tab, "Oversize Art") == "14.2 in" and tallest(tab, "Art") == "14.5 in"
  saved = kept(tab)
  tab.click("Change Art")
  expect tab.value(css("#oversize-height")) == "14.2"
  tab.click("Save")
  expect tab.count(css("dialog")) == 0 and kept(tab) == saved
}

test "neither height takes another unit or an impossible figure, until it's mended" {
  set_time_limit(240s)
  tab = open_table(sample.plan(2027))
  tab.click("Change Art")
  field = each("#subject-height", "#oversize-height")
  fill_oversize(tab, "12", "0.4", "15")
  for text in ["153 cm", "2 cm", "-23 cm", "22.86 cm", "230 mm", "23 x 33 cm", "cm"] {
    tab.type(css(field), text)
    tab.click("Save")
    expect tab.count(css("{field}:invalid")) == 1 and tab.value(css(field)) == text
    expect kept(tab) == sample.plan(2027)
  }

  tab.type(css("#oversize-growth"), "0.5")
  expect tab.count(css("{field}:invalid")) == 1
  tab.type(css(field), "38 cm")
  tab.click("Save")
  expect tallest(tab, if field == "#subject-height" { "Art" } else { "Oversize Art" }) == "15 in"
}

test "the heights' hints mention centimeters, and a phone offers letters for the unit" {
  tab = open_plan(art_and_science())
  open_section(tab, "Art")
  for field in ["#subject-height", "#oversize-height"] {
    expect tab.has_text(css("{field} + small"), "centimeters")
    expect tab.attribute(css(field), "inputmode") is none
      and tab.attribute(css(field), "type") is none
  }
}

test "the form and a paste read a height alike, with the decimal mark of the browser's language" {
  set_time_limit(240s)
  language = each("en", "fr")
  tab = open_table(Plan.empty(2027), language: language)
  with_comma: Text? = if language == "fr" { "9.5 in" } else { none }
  cases: List<(Text, Text?)> = [
    ("28 cm", "11.1 in"),
    ("\u{a0}23\u{a0}Cm. ", "9.1 in"),
    ("9.500", "9.5 in"),
    ("９．５", "9.5 in"),
    ("9,5", with_comma),
    ("24,1 cm", with_comma),
    ("23.00 cm", none),
  ]
  top = "Call\tName\tFeet\tGrowth\tTallest\tOversize feet\tOversize feet a year\tOversize tallest in inches"
  for (text, shown) in cases {
    tab.click("Add subject")
    fill_subject(tab, call: "1", name: "1", length: "1", growth: "1", height: text)
    enter_oversize(tab, "1", "1", text)
    if shown is none { tab.click("Cancel") }
    expected: List<Text> = if shown is some(height) { [height, height] } else { [] }
    expect heights(tab) == expected
    if shown is not none { tab.click("Undo") }

    tab.click("Paste rows")
    tab.type(css("textarea"), "{top}\n1\t1\t1\t1\t{text}\t1\t1\t{text}")
    expect tab.is_disabled("Shelve them") == (shown is none)
    tab.click(if shown is none { "Cancel" } else { "Shelve them" })
    expect heights(tab) == expected
    if shown is not none { tab.click("Undo") }
  }
}

test "the form takes feet with the language's decimal comma, and a paste doesn't" {
  set_time_limit(120s)
  tab = open_table(wall_case_plan([]), language: "de")
  tab.click("Add subject")
  fill_subject(tab, call: "500", name: "Science", length: "64,25", growth: "0,5")
  enter_oversize(tab, "1,5", "0,25", "14,5")
  expect table_rows(tab) == [
    "Science 500 2042 64.25 ft +0.5 ft 10 in 1A 28 0 71.4 ft",
    "Oversize Science 500 2027 1.5 ft +0.25 ft 14.5 in No shelves 0 0 0 ft",
  ]

  tab.click("Paste rows")
  expect report_on(tab, "500\tScience\t64,25\t1\t11")
    == "Line 1: “64,25” isn't a length in feet, such as 120.25."
}

test "a call number that only seems to be missing is refused as a missing one is" {
  set_time_limit(120s)
  tab = open_table(sample.plan(2027))
  tab.click("Change Art")
  for call in [" ", "\u{200b}", "\u{a0}\u{2060}", "-599", "\u{200b}-599"] {
    fill_subject(tab, call: call)
    tab.click("Save")
    expect tab.count(css("#subject-call:invalid")) == 1
  }

  fill_subject(tab, call: "\u{200b}700–779\u{a0}")
  tab.click("Save")
  expect tab.count(css("dialog")) == 0 and kept(tab) == sample.plan(2027)
}

test "a name with nothing to see is refused, since its row in the CSV wouldn't paste back" {
  set_time_limit(120s)
  tab = open_table(sample.plan(2027))
  tab.click("Change Art")
  fill_subject(tab, name: "\u{200b}")
  tab.click("Save")
  expect tab.count(css("#subject-name:invalid")) == 1
}
