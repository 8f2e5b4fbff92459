import json
import test_tabs { BrowserTab, css, open_tab, role, wait }
import ../rules/collection { Collection }
import ../rules/fixtures { small_plan, subject_at, third_floor, wall_case_plan }
import ../steps {
  choose, fill_subject, kept, open_plan, open_saved, open_section, open_small_plan, run_out_years,
  store_plan, store_text, totals,
}

with test_tabs

fn open_as_file(tab: BrowserTab, contents: [u8]) {
  tab.add_file("plan.json", "application/json", contents)
  tab.click("Plan")
  tab.type(css("input[type=file]"), "plan.json")
}

fn open_name(tab: BrowserTab) -> Text { tab.texts(css(".masthead p"))[0] }

// What the page is asking, if anything.
fn question(tab: BrowserTab) -> Text? { tab.texts(css("dialog h2")).first() }

test "the page leads from an empty plan to a forecast" {
  tab = open_small_plan()
  choose(tab, "Start an empty plan")
  tab.click("Go on without saving")
  expect tab.is_visible("An empty room") and totals(tab) == ["0 ft", "0 ft", "0 ft"]
  for screen in ["Subjects", "End labels", "Floor plan"] { tab.click(role(:tab, screen)) }

  tab.click("Add bookcase")
  tab.click(css("[role=menuitem]", showing: "Wall case"))
  expect tab.is_visible("Nothing to shelve yet")
  tab.click("Add subject")
  fill_subject(tab, call: "K", name: "Law", length: "50", growth: "2")
  tab.click("Save")
  tab.click("Add to the route")

  // The case's 28 shelves hold 71.4 feet, which is passed in the eleventh year.
  expect tab.is_visible("Law will run out of room first, in 2038")
}

test "a plan that's saved to a file opens as it was" {
  tab = open_small_plan()
  choose(tab, "Save to a file")
  choose(tab, "Open the sample")
  tab.click("Go on without saving")
  expect run_out_years(tab).size == 14
  open_as_file(tab, tab.downloads()[0].body)
  expect run_out_years(tab) == ["2035", "2035", "2033", "Never"]
  tab.click("Undo")
  expect run_out_years(tab).size == 14
}

test "a file that isn't a plan changes nothing" {
  tab = open_small_plan()
  open_as_file(tab, `{"name": "Shopping"}`)
  expect tab.is_visible("That file isn't a shelving plan, so nothing was changed.")
    and tab.is_disabled("Undo")
}

test "a plan stays if the question is canceled, and Undo brings it back if it goes" {
  tab = open_plan(third_floor())
  choose(tab, "Open the sample")
  expect question(tab) == "Replace “Third floor”?"
  tab.press("escape")
  expect question(tab) is none
  tab.reload()
  expect open_name(tab) == "Third floor" and run_out_years(tab) == ["2038", "2038"]

  choose(tab, "Start an empty plan")
  tab.click("Go on without saving")
  expect tab.downloads().is_empty() and tab.is_visible("An empty room")
  tab.click("Undo")
  expect open_name(tab) == "Third floor" and run_out_years(tab) == ["2038", "2038"]
}

test "the file has a change that another tab made while the question showed" {
  tab = open_plan(third_floor())
  choose(tab, "Open the sample")
  other = open_tab("/")
  open_section(other, "Law")
  fill_subject(other, length: "25")
  other.click("Save")
  tab.click("Save to a file and go on")
  tab.reload()
  expect open_name(tab) == "Central Library, nonfiction"
  expect tab.downloads().map(file => file.name) == ["Third floor.json"]

  open_as_file(tab, tab.downloads()[0].body)
  expect question(tab) is none and open_name(tab) == "Third floor"
  expect kept(tab) == third_floor(law: 25)
}

test "the sample is only asked about once it's changed, and never for a file that isn't a plan" {
  tab = open_tab("/")
  choose(tab, "Start an empty plan")
  expect question(tab) is none and open_name(tab) == "New plan"
  choose(tab, "Open the sample")
  expect question(tab) is none and run_out_years(tab).size == 14

  tab.type("Fill limit", "90")
  choose(tab, "Start an empty plan")
  expect question(tab) == "Replace “Central Library, nonfiction”?"
  tab.click("Cancel")
  open_as_file(tab, `{"name": "Shopping"}`)
  expect tab.is_visible("That file isn't a shelving plan, so nothing was changed.")
  expect question(tab) is none and tab.value("Fill limit") == "90"
}

// Each way to replace the open plan, and the plan that it opens.
fn replacements() -> List<(Text, Plan)> {
  [
    ("Start an empty plan", Plan.empty(2027)),
    ("Open the sample", sample.plan(2027)),
    ("Open a file", small_plan()),
  ]
}

fn begin_replacing(tab: BrowserTab, way: Str, opened: Plan) {
  if way == "Open a file" { open_as_file(tab, json.encode(opened)) } else { choose(tab, way) }
}

// The least work of each kind: one change to any part of the sample, one subject or one bookcase.
fn barely_worked_on() -> List<Plan> {
  start = sample.plan(2027)
  var (fewer_bookcases, shorter_route, wider_room) = (start, start, start)
  fewer_bookcases.floor.remove(12)
  shorter_route.floor.skip(start.floor.route[0])
  var room = copy start.floor.room
  room.width += 1
  wider_room.floor.resize(room)
  [
    Plan { ..start, name: "Mine" },
    Plan { ..start, year: 2026 },
    Plan { ..start, limit: 86 },
    Plan { ..start, spacing: :evenly },
    Plan { ..start, collection: Collection(start.collection.subjects[1..]) },
    fewer_bookcases,
    shorter_route,
    wider_room,
    Plan { ..Plan.empty(2027), collection: Collection([subject_at("1", 0)]) },
    wall_case_plan([]),
  ]
}

test "however little work a plan has, and whatever would replace it, it goes only as I say" {
  set_time_limit(240s)
  mine = barely_worked_on()[each(0..10)]
  tab = open_plan(mine)
  for saved_before, (way, opened) in replacements() {
    for answer in ["Cancel", "Go on without saving", "Save to a file and go on"] {
      begin_replacing(tab, way, opened)
      expect question(tab) == "Replace “{mine.name}”?" and kept(tab) == mine
      tab.click(answer)
      if answer != "Cancel" {
        expect kept(tab) == opened
        tab.click("Undo")
      }

      expect question(tab) is none and kept(tab) == mine
    }

    expect tab.downloads().size == saved_before + 1
    expect json.try_decode<Plan>(tab.downloads()[saved_before].text()) == mine
  }
}

test "nothing is asked when nothing would be lost" {
  set_time_limit(120s)
  (way, opened) = replacements()[each(0..3)]
  tab = open_tab("/")
  bare = Plan { ..Plan.empty(2020), name: "Annex", limit: 70 }
  for before in [sample.plan(2027), Plan.empty(2027), bare, opened] {
    store_plan(tab, before)
    begin_replacing(tab, way, opened)
    expect question(tab) is none and kept(tab) == opened and tab.downloads().is_empty()
  }
}

test "opening the plan that's open says so, and only puts back the year and the tool" {
  tab = open_tab("/")
  tab.type("Year", "10")
  tab.click("Draw route")
  expect tab.texts(css(".year")) == ["2037"]
  choose(tab, "Open the sample")
  expect question(tab) is none and tab.is_visible("That plan is open already.")
  expect tab.texts(css(".year")) == ["2027"] and tab.is_disabled("Undo")
  expect tab.texts(css("[aria-label=Tool] [aria-pressed=true]")) == ["Arrange"]
}

test "a tab that slept through another's work asks about it, and saves it" {
  (way, opened) = replacements()[each(0..3)]
  tab = open_tab("/")
  store_plan(tab, third_floor(), is_heard: false)
  begin_replacing(tab, way, opened)
  expect question(tab) == "Replace “Third floor”?"
  store_plan(tab, third_floor(law: 25), is_heard: false)
  tab.click("Save to a file and go on")
  expect tab.downloads()[0].text() == json.encode(third_floor(law: 25)) and kept(tab) == opened
  tab.click("Undo")
  expect kept(tab) == third_floor(law: 25)

  store_plan(tab, third_floor(law: 26), is_heard: false)
  choose(tab, "Save to a file")
  expect tab.downloads()[1].text() == json.encode(third_floor(law: 26))
}

test "the question follows a plan that another tab renames" {
  tab = open_plan(third_floor())
  choose(tab, "Open the sample")
  store_plan(tab, Plan { ..third_floor(), name: "Annex" })
  expect question(tab) == "Replace “Annex”?"
}

test "work that the browser couldn't keep is asked about, and saved" {
  tab = open_tab("/")
  tab.set_storage_full(true)
  tab.click("Evenly")
  choose(tab, "Start an empty plan")
  tab.click("Save to a file and go on")
  expect tab.downloads()[0].text() == json.encode(Plan { ..sample.plan(2027), spacing: :evenly })
}

test "canceling leaves the year, the selected bookcase and Redo as they were" {
  tab = open_plan(third_floor())
  tab.click("Evenly")
  tab.click("Undo")
  tab.type("Year", "5")
  tab.click(css("#bookcase-1"))
  before = tab.screen()
  choose(tab, "Open the sample")
  if each(true, false) { tab.press("escape") } else { tab.click("Cancel") }
  expect tab.screen() == before and tab.is_focused("Plan")
}

test "a plan that can't be read is saved from the warning, and later from the menu" {
  tab = open_saved("[1, 2")
  tab.click("Save the unreadable text")
  tab.click("Evenly")
  tab.reload()
  choose(tab, "Save the unreadable plan")
  expect tab.downloads().map(file => file.text()) == ["[1, 2", "[1, 2"]

  elsewhere = open_tab("/", browser: "another")
  elsewhere.click("Plan")
  expect elsewhere.is_visible("Save to a file")
    and not elsewhere.is_visible("Save the unreadable plan")
}

// A browser begins only ten downloads in 1.2 seconds, and the rest wait.
fn downloaded(tab: BrowserTab) -> List<Text> {
  wait(2s)
  tab.downloads().map(file => file.text())
}

// Takes each of the menu's choices for a plan that can't be read, and gives what they saved.
fn saved_from_menu(tab: BrowserTab) -> List<Text> {
  before = downloaded(tab).size
  tab.click("Plan")
  offers = tab.texts(css(".choices button", showing: "unreadable"))
  tab.press("escape")
  for offer in offers { choose(tab, offer) }
  downloaded(tab)[before..]
}

test "whatever can't be read stays within reach, exactly as it was, whatever is done next" {
  set_time_limit(120s)
  whole = json.encode(third_floor())
  text: Text = each(
    "",
    "\u{feff} \{\"name\": \"Étage 3 📚\",\r\n\t\\u0041\u{0} \n",
    whole.first_bytes(whole.size - 1),
    whole.replace("2027", "1066"),
  )
  tab = open_saved(text)
  tab.click("Save the unreadable text")
  expect tab.downloads()[0].body == text.bytes and saved_from_menu(tab) == [text]

  tab.set_storage_full(true)
  tab.click("Evenly")
  expect saved_from_menu(tab) == [text]
  tab.set_storage_full(false)
  tab.reload()
  choose(tab, "Start an empty plan")
  expect saved_from_menu(tab) == [text]
  tab.click("Undo")
  expect saved_from_menu(open_tab("/")) == [text]
}

test "each plan that couldn't be read is offered once, oldest first, and the warning has the present one" {
  set_time_limit(120s)
  tab = open_plan(third_floor())
  expect saved_from_menu(tab).is_empty()
  texts = List.filled_by(11, i => "[{i}")
  for i, text in texts {
    store_text(tab, text)
    tab.click("Save the unreadable text")
    tab.click(if i % 2 == 0 { "Evenly" } else { "By growth" })
  }

  expect downloaded(tab) == texts and saved_from_menu(tab) == texts

  store_text(tab, texts[0])
  tab.click("Save the unreadable text")
  expect downloaded(tab).last() == texts[0]
  expect saved_from_menu(tab) == texts[1..] + [texts[0]]

  for key in tab.stored_keys(:local) { tab.store(:local, key, none, is_heard: false) }
  expect saved_from_menu(tab).is_empty()
}

test "a plan that stays open when its saved text turns unreadable isn't called the sample" {
  tab = open_plan(third_floor())
  store_text(tab, "garbage")
  expect open_name(tab) == "Third floor"
  expect tab.has_text(role(:alert), "can't be read") and not tab.has_text(role(:alert), "sample")
  tab.click("Save the unreadable text")
  expect downloaded(tab) == ["garbage"]

  tab.reload()
  expect open_name(tab) == "Central Library, nonfiction"
  expect tab.has_text(role(:alert), "couldn't be read, so this is the sample.")
}

test "the warning speaks of the sample just when that's on the screen, however it came about" {
  set_time_limit(240s)
  tab = open_tab("/")
  for before in [
    none, some("[1, 2"), some(json.encode(sample.plan(2027))), some(json.encode(third_floor())),
  ] {
    for next in ["nothing", "a change that can't be kept", "a reload"] {
      store_text(tab, before)
      tab.reload()
      store_text(tab, "garbage")
      if next == "a reload" { tab.reload() }
      if next == "a change that can't be kept" {
        tab.set_storage_full(true)
        tab.click("Evenly")
        tab.set_storage_full(false)
      }

      is_sample = open_name(tab) == "Central Library, nonfiction"
        and tab.attribute("Evenly", "aria-pressed") == "false"
      expect tab.has_text(role(:alert), "sample") == is_sample
    }
  }
}

test "clearing the browser's data clears the plan" {
  tab = open_plan(third_floor())
  store_text(tab, none)
  expect open_name(tab) == "Central Library, nonfiction" and tab.is_disabled("Undo")
}
