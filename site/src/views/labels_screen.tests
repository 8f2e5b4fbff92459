import json
import test_tabs { BrowserTab, css }
import ../rules/fixtures { art_and_science, figures, subject_at, wall_case_plan }
import ../rules/plan { Plan }
import ../rules/sample
import ../rules/subject { CallNumber, Subject }
import ../steps { fill_subject, names, open_plan, open_small_plan, run_out_years, store_text }

with test_tabs

test "each label has its call numbers, its subjects and their years" {
  tab = open_small_plan()
  tab.click("Evenly")
  tab.click("End labels")
  expect tab.texts(css(".end-label b")) == ["1A", "1B", "2A"]
  expect tab.texts(css(".end-label h3")) == ["500 – 599", "500 – 641", "700 – 999"]
  expect tab.texts(css(".end-label li")) == [
    "Science on to 1B runs out 2038",
    "Science from 1A runs out 2038",
    "Cooking runs out 2033",
    "Art runs out 2033",
    "History",
  ]
  tab.click("Show the years")
  expect tab.texts(css(".end-label li"))[0] == "Science on to 1B"
}

test "a shortened range is in full on its label, and as it was typed in the table" {
  tab = open_plan(wall_case_plan([subject_at("B A-Z", 5), subject_at("FIC A-D", 5)]))
  tab.click("End labels")
  expect tab.texts(css(".end-label h3")) == ["B A – FIC D"]
  tab.click("Subjects")
  expect tab.is_visible("B A-Z") and tab.is_visible("FIC A-D")
}

test "a saved plan's backward range is pointed out before its label is printed" {
  (call, warnings) = each(("930-99", 1), ("930-999", 0))
  tab = open_plan(wall_case_plan([subject_at("900-919", 5), subject_at(call, 5)]))
  tab.click("End labels")
  expect tab.texts(css(".alert")).count(text => text.contains(call)) == warnings
}

test "a printout has the labels or the table, and none of the controls" {
  tab = open_small_plan()
  for (screen, printed, count) in [("End labels", ".end-label", 3), ("Subjects", "td b", 4)] {
    tab.click(screen)
    expect tab.is_visible(css(".top-bar")) and tab.is_visible(css("button.primary"))
    tab.set_printing(true)
    expect not tab.is_visible(css(".top-bar")) and not tab.is_visible(css("button.primary"))
    expect tab.texts(css(printed)).size == count
    tab.set_printing(false)
  }
}

test "a subject that has no books yet is on the label when the spacing is even" {
  tab = open_plan(wall_case_plan([
    subject_at("100", 30, growth: 1),
    subject_at("741.5", 0, growth: 1),
  ]))
  tab.click("Evenly")
  expect run_out_years(tab) == ["2066", "2030"]
  tab.click("End labels")
  expect tab.texts(css(".end-label h3")) == ["100 – 741.5"]
}

test "an oversize label says so in large type, and has its own sections' years" {
  tab = open_plan(art_and_science())
  tab.click("End labels")
  tab.set_printing(true)
  expect tab.texts(css(".end-label")) == [
    "1A Third floor 500 – 700 Science oversize at 2A runs out 2038 Art oversize at 2A runs out 2038",
    "2A Third floor Oversize 500 – 700 Science runs out 2036 Art runs out 2032",
  ]
  expect tab.bounding_box(css(".end-label .oversize")).height > 30.0
}

test "a label doesn't send readers to oversize books that are in boxes" {
  tab = open_plan(art_and_science(art: figures(6, growth: 1, height: 17)))
  tab.click("End labels")
  tab.click("Show the years")
  expect tab.texts(css(".end-label")) == [
    "1A Third floor 500 – 700 Science oversize at 2A Art",
    "2A Third floor Oversize 500 Science",
  ]
}

// Adds a subject of one foot to the open plan, in one of the three ways that it could get there.
fn add_math(tab: BrowserTab, plan: Plan, call: CallNumber, way: Str) {
  tab.click("Subjects")
  match way {
    "form" => {
      tab.click("Add subject")
      fill_subject(tab, name: "Math", length: "1", growth: "0", height: "9")
      tab.paste(css("#subject-call"), call)
      tab.click("Save")
    }
    "paste" => {
      tab.click("Paste rows")
      tab.paste(css("textarea"), "{call}\tMath\t1\t0\t9")
      tab.click("Shelve them")
    }
    else => {
      // It's saved last, so that it has to be filed as the plan is read.
      math = json.encode(Subject { call, name: "Math", regular: figures(1, height: 9) })
      comma = if plan.collection.subjects.is_empty() { "" } else { "," }
      store_text(tab, json.encode(plan).replace(`],"floor"`, "{comma}{math}],\"floor\""))
      tab.reload()
      tab.click("Subjects")
    }
  }
}

test "a zero-width space doesn't move a subject, however it got into the plan" {
  set_time_limit(240s)
  tab = open_plan(sample.plan(2027))
  add_math(tab, sample.plan(2027), "\u{200b}510", each("form", "paste", "saved"))
  expect names(tab)[5..8].join(" ") == "Science Math Medicine"
  tab.click("End labels")
  expect tab.texts(css(".end-label h3")).last() == "913 – 999"
}

test "a no-break space doesn't change a label, however it got into the plan" {
  set_time_limit(240s)
  way = each("form", "paste", "saved")
  (call, label) = each(("920 A-Z", "920 A – 920 Z"), ("FIC A-D", "FIC A – FIC D"))
  tab = open_plan(wall_case_plan([]))
  add_math(tab, wall_case_plan([]), "{call}\u{a0}", way)
  tab.click("End labels")
  expect tab.texts(css(".end-label h3")) == [label] and tab.count(css(".alert")) == 0
}

test "a saved subject whose call number has nothing to see is named, and isn't on a label's range" {
  unseen = Subject { ..subject_at("\u{a0}\u{200b}", 5), name: "Total" }
  tab = open_plan(wall_case_plan([subject_at("900-919", 5), unseen]))
  tab.click("End labels")
  expect tab.texts(css(".end-label h3")) == ["900 – 919"]
  expect tab.texts(css(".alert"))
    == ["Change this subject before you print. “Total” has no call number."]
}
