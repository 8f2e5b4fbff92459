// Steps that the page tests share.
import json
import test_tabs { BrowserTab, css, open_blank_tab }
import ./rules/fixtures { small_plan }
import ./rules/plan { Plan }

pub fn open_plan(opened: Plan) -> BrowserTab {
  tab = open_blank_tab()
  tab.store(:local, "plan", json.encode(opened))
  tab.visit("/")
  tab
}

pub fn open_on_touch_screen(opened: Plan) -> BrowserTab {
  tab = open_blank_tab()
  tab.add_touch_screen()
  tab.store(:local, "plan", json.encode(opened))
  tab.visit("/")
  tab
}

// The plan that's saved in the browser.
pub fn kept(tab: BrowserTab) -> Plan? { json.try_decode<Plan>(try tab.stored(:local, "plan")) }

pub fn open_small_plan() -> BrowserTab { open_plan(small_plan()) }

// The shelved length, the overflow and the whole collection.
pub fn totals(tab: BrowserTab) -> List<Text> { tab.texts(css(".totals dd")) }

pub fn run_out_years(tab: BrowserTab) -> List<Text> { tab.texts(css(".section .runs-out")) }

// The tallest books, as the table of subjects has them.
pub fn heights(tab: BrowserTab) -> List<Text> { tab.texts(css("tr:has(.subject) > :nth-child(6)")) }

pub fn floor() -> Text { css("#floor") }
