import ./collection { Collection }
import ./fixtures {
  art_and_science, atlases, figures, front, small_plan, split_sample, subject_at, wall_case_plan,
}
import ./sample
import ./spacing { Spacing }
import ./subject { Subject }
import ./units { Feet }

fn said_of(plan: Plan) -> Text {
  verdict = verdict_on(Outlook(plan))
  "{verdict.headline}. {verdict.detail}"
}

fn holding(subjects: [Subject]) -> Plan {
  Plan { ..small_plan(), collection: Collection(subjects) }
}

test "the verdict names who runs out first, and what the spacing is worth" {
  // By growth, the second subject has 11 shelves, or 26.4 feet. Evenly, it has 6, or 14.4 feet.
  plan = holding([subject_at("1", 2), subject_at("2", 2, growth: 2)])
  expect said_of(plan)
    == "Class 2 will run out of room first, in 2043. That's 6 years later than if the spare room were shared evenly."
  expect said_of(Plan { ..plan, spacing: :evenly })
    == "Class 2 will run out of room first, in 2037. Sharing the spare room by growth would put that off by 6 years."
}

test "sharing by growth is said to run out sooner, where its century falls short" {
  plan = wall_case_plan([subject_at("340", 20, growth: 0.25)])
  expect said_of(plan)
    == "Class 340 will run out of room first, in 2131. That's 102 years sooner than if the spare room were shared evenly, since sharing by growth stops at a century of room."
  expect said_of(Plan { ..plan, spacing: :evenly })
    == "Class 340 will run out of room first, in 2233. Sharing the spare room by growth would make that 102 years sooner, since it stops at a century of room."
  expect said_of(wall_case_plan([subject_at("340", 20, growth: 0.5)]))
    == "Class 340 will run out of room first, in 2130. That's so whether the spare room is shared by growth or evenly."
}

test "the other spacing isn't said to make no difference, when it changes who runs out" {
  plan = wall_case_plan([subject_at("1", 27, growth: 1), subject_at("2", 25, growth: 1)])
  expect said_of(plan).starts_with("Class 1 will run out of room first, in 2036.")
  expect said_of(Plan { ..plan, spacing: :evenly })
    == "Class 2 will run out of room first, in 2036. The year is the same whether the spare room is shared by growth or evenly."
}

test "the sample is said to last longer by growth" {
  expect said_of(sample.plan(2027))
    == "Art will run out of room first, in 2037. That's 3 years later than if the spare room were shared evenly."
}

test "sections that run out together are named or counted" {
  alike = ["1", "2", "3"].map(call => subject_at(call, 2, growth: 2))
  expect said_of(holding(alike[..2]))
    .starts_with("Class 1 and Class 2 will run out of room first, in 2037. That's so whether")
  expect said_of(holding(alike)).starts_with("3 sections will run out of room first, in 2034.")
  expect said_of(holding([subject_at("1", 2)])).starts_with("Nothing runs out of room.")
}

test "a shortage today comes with its cause" {
  expect said_of(holding([subject_at("1", 30)]))
    == "1.2 ft of books have no shelf in 2030. Add a bookcase to the route, or raise the fill limit."
  expect said_of(holding([subject_at("1", 5, height: 16)]))
    .ends_with("will need 16-inch openings, and the route has none.")
  expect said_of(holding([subject_at("1", 5, height: 15)]))
    .ends_with("too few come at its place on the route.")
}

test "low shelves aren't blamed when there are too few shelves of any height" {
  expect said_of(holding([subject_at("1", 30, height: 15)])).ends_with("or raise the fill limit.")
}

test "the verdict takes in both routes" {
  expect said_of(art_and_science())
    == "Oversize Art will run out of room first, in 2032. That's so whether the spare room is shared by growth or evenly."
  expect said_of(split_sample()).starts_with("Atlases will run out of room first, in 2039.")

  // Evenly, regular Art runs out in 2036, and these oversize books never do.
  expect said_of(art_and_science(science: figures(3), art: figures(6)))
    == "Science and Art will run out of room first, in 2038. That's 2 years later than if the spare room were shared evenly."

  // By growth, Oversize Science has 5 shelves, or 12.75 feet. Evenly, it has 3, or 7.65 feet.
  expect said_of(art_and_science(science: figures(2, growth: 2), art: figures(2)))
    == "Oversize Science will run out of room first, in 2033. That's 3 years later than if the spare room were shared evenly."
}

test "a subject's two sections aren't taken for each other when the spacing changes who runs out" {
  // By growth, regular Science runs out in 2038. Evenly, it's Oversize Science, on three shelves.
  var plan = art_and_science()
  plan.collection = Collection([
    Subject { ..subject_at("500", 66, growth: 0.5), oversize: figures(2.2, growth: 0.5) },
    Subject { ..atlases, oversize: figures(2.2) },
  ])
  expect said_of(plan)
    == "Class 500 will run out of room first, in 2038. The year is the same whether the spare room is shared by growth or evenly."
}

test "advice about books in boxes says which route is short" {
  expect said_of(art_and_science(art: figures(6, growth: 1, height: 17)))
    == "6 ft of books have no shelf in 2027. Oversize Art will need 17-inch openings, and the oversize route has none."
  expect said_of(art_and_science(art: figures(11)))
    == "0.8 ft of books have no shelf in 2027. Add a bookcase to the oversize route, or raise the fill limit."

  var plan = art_and_science()
  plan.collection.put(subject_at("900", 21))
  expect said_of(plan)
    == "0.6 ft of books have no shelf in 2027. Add a bookcase to the main route, or raise the fill limit."
  plan.collection.put(Subject { ..atlases, oversize: figures(2, height: 20) })
  expect said_of(plan)
    == "2.6 ft of books have no shelf in 2027. Add a bookcase to the main route, or raise the fill limit. Oversize Atlases will need 20-inch openings, and the oversize route has none."
}

test "whether a route is long enough goes by its own books" {
  var plan = holding([Subject { ..subject_at("1", 10), oversize: figures(5, height: 15) }])
  plan.floor.visit(front(2), :oversize)
  expect said_of(plan)
    == "0.2 ft of books have no shelf in 2030. Oversize Class 1 will need 15-inch openings, and too few come at its place on the oversize route."
}

test "books that have no route are told to draw one" {
  draw_main = "Draw a main route for the regular books."
  draw_oversize = "Draw an oversize route for the oversize books."
  var plan = art_and_science()
  plan.floor.visit(front(2), :regular)
  expect said_of(plan) == "9 ft of books have no shelf in 2027. {draw_oversize}"
  plan.floor.set_route([front(2)], :oversize)
  plan.floor.set_route([], :regular)
  expect said_of(plan) == "50 ft of books have no shelf in 2027. {draw_main}"
  plan.floor.set_route([], :oversize)
  expect said_of(plan) == "The books have no route to follow. {draw_main} {draw_oversize}"
  plan.collection = Collection([atlases])
  expect said_of(plan) == "The books have no route to follow. {draw_oversize}"
  plan.collection = Collection([subject_at("1", 5)])
  expect said_of(plan)
    == "The books have no route to follow. Draw the order in which readers walk the bookcases."
}

test "oversize books that are still to be bought need a route too" {
  new = Subject { ..atlases, oversize: figures(0, growth: 1) }
  expect said_of(wall_case_plan([subject_at("1", 5), new]))
    == "Oversize Atlases will run out of room first, in 2028. Draw an oversize route for the oversize books."
  expect said_of(wall_case_plan([subject_at("1", 72), new]))
    .ends_with("or raise the fill limit. Draw an oversize route for the oversize books.")
}

test "a plan that has only oversize books needs no main route" {
  var plan = Plan { ..art_and_science(), collection: Collection([atlases]) }
  plan.floor.set_route([], :regular)
  expect said_of(plan).starts_with("Nothing runs out of room.")
}

// The tests below read the verdict as a librarian would, and then switch the spacing.

fn headline_year(verdict: Verdict) -> Int? {
  (try verdict.headline.cut_text("will run out of room first, in ").1).to_int()
}

// The year that the advice leads its reader to expect from the other spacing.
fn promised_year(verdict: Verdict, spacing: Spacing) -> Int? {
  year = try headline_year(verdict)
  words = verdict.detail.replace(",", "").words().list()
  gap = words.filter_map(word => word.to_int()).first()
  match (spacing, words) {
    (_, ["That's", "so", ..] | ["The", "year", "is", "the", "same", ..]) => year
    (:by_growth, ["That's", _, _, "later", ..]) => year - try gap
    (:by_growth, ["That's", _, _, "sooner", ..]) => year + try gap
    (:evenly, ["Sharing", ..]) if words.has("off") => year + try gap
    (:evenly, ["Sharing", ..]) if words.has("sooner") => year - try gap
    else => none
  }
}

// Growth is often slow, so that many of these plans last for more than a century.
type DrawnSubject { length: u8, growth: i8, is_slow: Bool, is_tall: Bool }
type DrawnSubjects = List<DrawnSubject> where 1 <= it.size <= 4

fn subject_from(drawn: DrawnSubject) -> Subject {
  subject_at(
    "{drawn.length}",
    Feet.units(2 * Int(drawn.length)),
    growth: Feet.units(if drawn.is_slow { drawn.growth % 8 } else { drawn.growth }),
    height: if drawn.is_tall { 14 } else { 10 },
  )
}

test "what's said of the other spacing is what switching to it shows" (drawn: DrawnSubjects) {
  expect_true_advice(holding(drawn.map(subject_from)))
}

test "with two routes, what's said of the other spacing is what switching to it shows" (
  regular: DrawnSubjects,
  oversize: DrawnSubjects,
) {
  var subjects = regular.map(it => subject_from(DrawnSubject { ..it, is_tall: false }))
  for i in 0..min(regular.size, oversize.size) {
    subjects[i].oversize = subject_from(oversize[i]).regular
  }

  expect_true_advice(Plan { ..art_and_science(), collection: Collection(subjects) })
}

fn expect_true_advice(plan: Plan) {
  for (spacing, other) in [(Spacing.by_growth, Spacing.evenly), (:evenly, :by_growth)] {
    said = verdict_on(Outlook(Plan { ..plan, spacing }))
    seen = verdict_on(Outlook(Plan { ..plan, spacing: other }))
    expect promised_year(said, spacing) == headline_year(seen)

    if said.detail.starts_with("That's so") { expect said.headline == seen.headline }

    // The century is blamed only if both ways last that long.
    if said.detail.contains("century") {
      expect [said, seen].all(it => headline_year(it) is some(year) and year > plan.year + 100)
    }
  }
}
