import ./collection { Collection, Subject }
import ./fixtures { small_plan, subject, wall_case_plan }
import ./sample
import ./spacing { Spacing }
import ./units { Feet }

fn said_of(plan: Plan) -> Text {
  verdict = verdict_on(Forecast(plan))
  "{verdict.headline}. {verdict.detail}"
}

fn holding(subjects: [Subject]) -> Plan {
  Plan { ..small_plan(), collection: Collection(subjects) }
}

test "the verdict names who runs out first, and what the spacing is worth" {
  // By growth, the second subject has 11 shelves, or 26.4 feet. Evenly, it has 6, or 14.4 feet.
  plan = holding([subject("1", 2), subject("2", 2, growth: 2)])
  expect said_of(plan)
    == "Class 2 will run out of room first, in 2043. That's 6 years later than if the spare room were shared evenly."
  expect said_of(Plan { ..plan, spacing: :evenly })
    == "Class 2 will run out of room first, in 2037. Sharing the spare room by growth would put that off by 6 years."
}

test "sharing by growth is said to run out sooner, where its century falls short" {
  plan = wall_case_plan([subject("340", 20, growth: 0.25)])
  expect said_of(plan)
    == "Class 340 will run out of room first, in 2131. That's 102 years sooner than if the spare room were shared evenly, since sharing by growth stops at a century of room."
  expect said_of(Plan { ..plan, spacing: :evenly })
    == "Class 340 will run out of room first, in 2233. Sharing the spare room by growth would make that 102 years sooner, since it stops at a century of room."
  expect said_of(wall_case_plan([subject("340", 20, growth: 0.5)]))
    == "Class 340 will run out of room first, in 2130. That's so whether the spare room is shared by growth or evenly."
}

test "the other spacing isn't said to make no difference, when it changes who runs out" {
  plan = wall_case_plan([subject("1", 27, growth: 1), subject("2", 25, growth: 1)])
  expect said_of(plan).starts_with("Class 1 will run out of room first, in 2036.")
  expect said_of(Plan { ..plan, spacing: :evenly })
    == "Class 2 will run out of room first, in 2036. The year is the same whether the spare room is shared by growth or evenly."
}

test "the sample is said to last longer by growth" {
  expect said_of(sample.plan(2027))
    == "Art will run out of room first, in 2037. That's 3 years later than if the spare room were shared evenly."
}

test "sections that run out together are named or counted" {
  alike = ["1", "2", "3"].map(call => subject(call, 2, growth: 2))
  expect said_of(holding(alike[..2]))
    .starts_with("Class 1 and Class 2 will run out of room first, in 2037. That's so whether")
  expect said_of(holding(alike)).starts_with("3 sections will run out of room first, in 2034.")
  expect said_of(holding([subject("1", 2)])).starts_with("Nothing runs out of room.")
}

test "a shortage today comes with its cause" {
  expect said_of(holding([subject("1", 30)]))
    == "1.2 ft of books have no shelf in 2030. Add a bookcase to the route, or raise the fill limit."
  expect said_of(holding([subject("1", 5, height: 16)]))
    .ends_with("will need 16-inch openings, and the route has none.")
  expect said_of(holding([subject("1", 5, height: 15)]))
    .ends_with("too few come at its place on the route.")
}

test "low shelves aren't blamed when there are too few shelves of any height" {
  expect said_of(holding([subject("1", 30, height: 15)])).ends_with("or raise the fill limit.")
}

// The test below reads the verdict as a librarian would, and then switches the spacing.

fn headline_year(verdict: Verdict) -> Int? {
  (try verdict.headline.cut_text("will run out of room first, in ").1).to_int()
}

// The year that the advice leads its reader to expect from the other spacing.
fn promised_year(verdict: Verdict, spacing: Spacing) -> Int? {
  year = try headline_year(verdict)
  words = verdict.detail.replace(",", "").words().list()
  gap = words.filter_map(word => word.to_int()).first()
  match (spacing, words) {
    (_, ["That's", "so", ..] | ["The", "year", "is", "the", "same", ..]) => year
    (:by_growth, ["That's", _, _, "later", ..]) => year - try gap
    (:by_growth, ["That's", _, _, "sooner", ..]) => year + try gap
    (:evenly, ["Sharing", ..]) if words.has("off") => year + try gap
    (:evenly, ["Sharing", ..]) if words.has("sooner") => year - try gap
    else => none
  }
}

// Growth is often slow, so that many of these plans last for more than a century.
type DrawnSubject { length: u8, growth: i8, is_slow: Bool, is_tall: Bool }
type DrawnSubjects = List<DrawnSubject> where 1 <= it.size <= 4

test "what's said of the other spacing is what switching to it shows" (drawn: DrawnSubjects) {
  plan = holding(
    drawn.map(
      it => subject(
        "{it.length}",
        Feet.units(2 * Int(it.length)),
        growth: Feet.units(if it.is_slow { it.growth % 8 } else { it.growth }),
        height: if it.is_tall { 14 } else { 10 },
      )
    )
  )
  for (spacing, other) in [(Spacing.by_growth, Spacing.evenly), (:evenly, :by_growth)] {
    said = verdict_on(Forecast(Plan { ..plan, spacing }))
    seen = verdict_on(Forecast(Plan { ..plan, spacing: other }))
    expect promised_year(said, spacing) == headline_year(seen)

    if said.detail.starts_with("That's so") { expect said.headline == seen.headline }

    // The century is blamed only if both ways last that long.
    if said.detail.contains("century") {
      expect [said, seen].all(it => headline_year(it) is some(year) and year > plan.year + 100)
    }
  }
}
