import test_tabs { BrowserTab, css, wait }
import ../rules/fixtures { small_plan }
import ../rules/sample
import ../steps { floor, kept, open_plan, outline, run_out_years }

with test_tabs

fn is_untouched_sample(tab: BrowserTab) -> Bool {
  kept(tab) == sample.plan(2027)
    and tab.is_disabled("Undo")
    and tab.texts(css("h2")) == ["Art will run out of room first, in 2037"]
}

// Bookcases 4 to 8 are two feet deep, and begin 17, 23, 29, 35 and 41 feet from the west wall.
test "a pinch draws no route and moves no bookcase, and one finger still does afterwards" {
  set_time_limit(240s)
  (tool, first, second) = each(
    ("Draw oversize route", (21.0, 15.0), (33.0, 39.0)),
    ("Draw route", (21.0, 27.0), (39.0, 33.0)),
    ("Arrange", (36.0, 32.0), (42.0, 46.0)),
  )
  tab = open_plan(sample.plan(2027), has_touch: true)
  tab.tap(tool)
  tab.finger_down(floor(), first.0, 8.0)
  tab.finger_down(floor(), second.0, 8.0, finger: 2)
  tab.finger_move(floor(), first.1, 8.0)
  tab.finger_move(floor(), second.1, 8.0, finger: 2)
  tab.finger_up()
  tab.finger_up(finger: 2)
  expect is_untouched_sample(tab)

  tab.finger_down(floor(), 42.5, 8.0)
  tab.finger_move(floor(), 39.5, 8.0)
  tab.finger_up()
  expect kept(tab) != sample.plan(2027) and tab.is_enabled("Undo")
}

// Something that one finger does to the small plan.
data Motion { tool: Text, target: Text, from: (F64, F64), to: (F64, F64) }

fn motions() -> List<Motion> {
  [
    Motion { tool: "Arrange", target: floor(), from: (17.0, 6.5), to: (17.0, 10.5) },
    Motion { tool: "Draw route", target: floor(), from: (7.0, 8.5), to: (19.0, 7.5) },
    Motion { tool: "Draw route", target: floor(), from: (5.0, 7.5), to: (5.0, 7.5) },
    Motion { tool: "Draw oversize route", target: floor(), from: (7.0, 2.0), to: (7.0, 11.0) },
    Motion { tool: "Draw route", target: css(".stops"), from: (12.0, 12.0), to: (150.0, 12.0) },
    Motion { tool: "Arrange", target: "Fill limit", from: (60.0, 8.0), to: (20.0, 8.0) },
  ]
}

// The ways in which another finger can share a touch with the one that makes the gesture.
type Company = alone | was_there | comes_at_once | comes_late | comes_and_goes

fn perform(tab: BrowserTab, motion: Motion, company: Company, other: (Text, F64, F64)) {
  (place, x, y) = other
  if company == :was_there { tab.finger_down(place, x, y, finger: 2) }
  tab.finger_down(motion.target, motion.from.0, motion.from.1)
  if company is :comes_at_once | :comes_and_goes { tab.finger_down(place, x, y, finger: 2) }
  if company == :comes_and_goes { tab.finger_up(finger: 2) }
  wait(1s)
  tab.finger_move(motion.target, motion.to.0, motion.to.1)
  if company == :comes_late { tab.finger_down(place, x, y, finger: 2) }
  tab.finger_up()
  if company is not :alone | :comes_and_goes { tab.finger_up(finger: 2) }
  wait(1s)
}

test "whatever one finger can change, a touch that has had two leaves as it was" {
  set_time_limit(240s)
  motion = motions()[each(0..6)]
  tab = open_plan(small_plan(), has_touch: true)
  tab.resize(1280, 1200)
  tab.tap(motion.tool)
  for other in [(floor(), 9.0, 6.5), (floor(), 25.0, 15.0), (css(".year"), 5.0, 5.0)] {
    for company in Company.all[1..] {
      perform(tab, motion, company, other)
      expect kept(tab) == small_plan() and tab.is_disabled("Undo")
      expect run_out_years(tab) == ["2035", "2035", "2033", "Never"]
        and tab.value("Fill limit") == "80"
    }
  }

  // The keys work at once, and so does one finger.
  tab.press_in("Fill limit", "right")
  expect kept(tab)?.limit == 81
  tab.press("ctrl+z")
  perform(tab, motion, :alone, (floor(), 0.0, 0.0))
  expect kept(tab) != small_plan() and kept(tab)?.limit != 81
}

test "a second finger selects no bookcase, and a measurement that it leaves is still taken" {
  set_time_limit(120s)
  tab = open_plan(small_plan(), has_touch: true)
  tab.resize(1280, 1200)
  tab.tap(css("#bookcase-2"))
  tab.type("Bays", "1")
  tab.finger_down("Bays", 5.0, 5.0)
  tab.finger_down(floor(), 9.0, 6.5, finger: 2)
  tab.finger_up(finger: 2)
  tab.finger_up()
  expect tab.texts(css(".editor h3")) == ["Bookcase 2"]
  expect outline(tab, 1) == "4 6 6 2" and outline(tab, 2) == "16 6 3 1"
}
