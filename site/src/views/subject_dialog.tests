import json
import test_tabs { BrowserTab, css, open_tab }
import ../rules/fixtures { art_and_science, figures }
import ../steps { open_plan, run_out_years, totals }

with test_tabs

fn open_row(tab: BrowserTab, name: Str) { tab.click(css(".section .name", text: name)) }

fn enter_oversize(tab: BrowserTab, length: Str, growth: Str, height: Str) {
  tab.type(css("#oversize-length"), length)
  tab.type(css("#oversize-growth"), growth)
  tab.type(css("#oversize-height"), height)
  tab.click("Save")
}

fn listed(tab: BrowserTab) -> List<Text> { tab.texts(css(".section .name")) }

test "either of a subject's rows opens its one form, which keeps the figures that aren't changed" {
  set_time_limit(120s)
  tab = open_plan(art_and_science())
  open_row(tab, each("Art", "Oversize Art"))
  fields = ["subject-length", "oversize-length", "oversize-growth", "oversize-height"]
  expect fields.map(id => tab.value(css("#{id}"))) == ["20.00", "6.00", "1.00", "15.0"]
  tab.type(css("#oversize-height"), "17")
  tab.click("Save")
  expect tab.stored(:local, "plan")
    == json.encode(art_and_science(art: figures(6, growth: 1, height: 17)))
  expect tab.texts(css(".screen-title > *")) == [
    "6 ft of books have no shelf in 2027",
    "Oversize Art will need 17-inch openings, and the oversize route has none.",
  ]
}

test "a subject that has only oversize books isn't saved until it has all three figures" {
  set_time_limit(240s)
  tab = open_plan(art_and_science())
  tab.click("Add subject")
  for (field, text) in [("call", "912"), ("name", "Atlases"), ("length", "0"), ("growth", "0")] {
    tab.type(css("#subject-{field}"), text)
  }

  for (length, growth, height) in [
    ("2", "0", ""), ("2", "", "16"), ("", "0", "16"), ("2", "", ""), ("", "0", ""), (" ", "", "16"),
  ] {
    enter_oversize(tab, length, growth, height)
    expect tab.texts(css("dialog [role=alert]"))
      == ["Enter all three oversize figures, or leave all three blank."]
  }

  enter_oversize(tab, "2", "0", "16")
  expect listed(tab) == ["Science", "Art", "Oversize Science", "Oversize Art", "Oversize Atlases"]
  expect run_out_years(tab) == ["2038", "2038", "2036", "2029", "Never"]
}

test "oversize figures that are past the limits aren't saved, or taken for blanks" {
  set_time_limit(120s)
  tab = open_plan(art_and_science())
  open_row(tab, "Art")
  for (length, growth, height) in [
    ("-1", "1", "15"), ("6", "100001", "15"), ("6", "1", "61"), ("lots", "", ""), ("x", "y", "z"),
  ] {
    enter_oversize(tab, length, growth, height)
    expect tab.count(css("input:invalid")) > 0
    expect tab.stored(:local, "plan") == json.encode(art_and_science())
  }
}

test "blanking the oversize figures removes their section, which Undo brings back" {
  set_time_limit(120s)
  tab = open_plan(art_and_science())
  open_row(tab, "Oversize Art")
  enter_oversize(tab, "", "", "")
  expect listed(tab) == ["Science", "Art", "Oversize Science"]
  expect totals(tab) == ["53 ft", "0 ft", "53 ft"]
  tab.click("Undo")
  tab.reload()
  expect run_out_years(tab) == ["2038", "2038", "2036", "2032"]
}

test "another tab's oversize figures are shown, and a form that was open can't undo them" {
  set_time_limit(120s)
  tab = open_plan(art_and_science())
  open_row(tab, "Art")
  other = open_tab("/")
  open_row(other, "Oversize Art")
  enter_oversize(other, "7", "1", "15")
  tab.type(css("#subject-length"), "25")
  tab.click("Save")
  expect tab.has_text(css("dialog [role=alert]"), "Another tab")
  tab.click("Cancel")
  expect totals(tab) == ["60 ft", "0 ft", "60 ft"]
}
