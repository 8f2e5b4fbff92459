// Steps that the page tests share.
import json
import test_tabs { BrowserTab, css, open_blank_tab, role }
import ./rules/fixtures { small_plan }
import ./rules/plan { Plan }

// Opens the page in a browser that has this text for its plan. Tabs that name the same `browser`
// share their storage.
pub fn open_saved(
  text: Str,
  language: Str = "en-US",
  has_touch: Bool = false,
  browser: Str = "tab",
) -> BrowserTab {
  tab = open_blank_tab(browser: browser)
  tab.set_language(language)
  if has_touch { tab.add_touch_screen() }
  store_text(tab, text)
  tab.visit("/")
  tab
}

pub fn open_plan(
  opened: Plan,
  language: Str = "en-US",
  has_touch: Bool = false,
  browser: Str = "tab",
) -> BrowserTab {
  open_saved(json.encode(opened), language: language, has_touch: has_touch, browser: browser)
}

pub fn open_small_plan() -> BrowserTab { open_plan(small_plan()) }

// Opens the plan at its table of subjects.
pub fn open_table(opened: Plan, language: Str = "en-US", browser: Str = "tab") -> BrowserTab {
  tab = open_plan(opened, language: language, browser: browser)
  tab.click(role(:tab, "Subjects"))
  tab
}

// Saves a plan as another tab would. A tab that's asleep doesn't hear of it.
pub fn store_plan(tab: BrowserTab, stored: Plan, is_heard: Bool = true) {
  tab.store(:local, "plan", json.encode(stored), is_heard: is_heard)
}

pub fn store_text(tab: BrowserTab, text: Str?) { tab.store(:local, "plan", text) }

// The plan that's saved in the browser. Its text has to be just what that plan is written as, since
// reading it would hide subjects that were saved out of order.
pub fn kept(tab: BrowserTab) -> Plan? {
  text = try tab.stored(:local, "plan")
  found = json.try_decode<Plan>(text) else panic("the saved plan can't be read")
  expect json.encode(found) == text
  found
}

// Chooses from the Plan menu.
pub fn choose(tab: BrowserTab, choice: Str) {
  tab.click("Plan")
  tab.click(choice)
}

// Opens a subject's form from the list beside the floor plan.
pub fn open_section(tab: BrowserTab, name: Str) { tab.click(css(".section .name", text: name)) }

// Types into the open form's fields that are named, and leaves the others as they are.
pub fn fill_subject(
  tab: BrowserTab,
  call: Str? = none,
  name: Str? = none,
  length: Str? = none,
  growth: Str? = none,
  height: Str? = none,
) {
  for (field, given) in [
    ("call", call),
    ("name", name),
    ("length", length),
    ("growth", growth),
    ("height", height),
  ] {
    if given is some(text) { tab.type(css("#subject-{field}"), text) }
  }
}

pub fn fill_oversize(tab: BrowserTab, length: Str, growth: Str, height: Str) {
  tab.type(css("#oversize-length"), length)
  tab.type(css("#oversize-growth"), growth)
  tab.type(css("#oversize-height"), height)
}

// Pastes these rows into the open dialog, and gives what it says of them.
pub fn report_on(tab: BrowserTab, rows: Str) -> Text {
  tab.type(css("textarea"), "")
  tab.paste(css("textarea"), rows)
  tab.texts(css("dialog [role=status]")).join(" ")
}

pub fn headline(tab: BrowserTab) -> Text { tab.texts(css("h2"))[0] }

// The headline, and the advice under it.
pub fn verdict(tab: BrowserTab) -> List<Text> { tab.texts(css(".screen-title > *")) }

// The shelved length, the overflow and the whole collection.
pub fn totals(tab: BrowserTab) -> List<Text> { tab.texts(css(".totals dd")) }

// The sections' names and years, as the list beside the floor plan has them.
pub fn section_names(tab: BrowserTab) -> List<Text> { tab.texts(css(".section .name")) }
pub fn run_out_years(tab: BrowserTab) -> List<Text> { tab.texts(css(".section .runs-out")) }

// The whole rows, the names and the tallest books, as the table of subjects has them.
pub fn table_rows(tab: BrowserTab) -> List<Text> { tab.texts(css("tr:has(.subject)")) }
pub fn names(tab: BrowserTab) -> List<Text> { tab.texts(css("button.subject")) }
pub fn heights(tab: BrowserTab) -> List<Text> { tab.texts(css("tr:has(.subject) > :nth-child(6)")) }

// A bookcase's corner and size, as the plan draws it.
pub fn outline(tab: BrowserTab, number: Int) -> Text {
  ["x", "y", "width", "height"]
    .filter_map(name => tab.attribute(css("#bookcase-{number} .carcass"), name))
    .join(" ")
}

pub fn floor() -> Text { css("#floor") }
