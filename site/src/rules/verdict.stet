// The forecast in a sentence or two.
import ./forecast { Forecast, Section }
import ./kind { Kind }
import ./outlook { Outlook, overflow_in }
import ./plan { Plan }
import ./units { show_feet, show_opening }

pub data Verdict { headline: Text, detail: Text }

pub fn verdict_on(outlook: Outlook) -> Verdict {
  plan = outlook.plan()
  if plan.floor.bookcases.is_empty() {
    return Verdict { headline: "An empty room", detail: "Add a bookcase to begin." }
  }

  if plan.collection.subjects.is_empty() {
    return Verdict {
      headline: "Nothing to shelve yet",
      detail: "Add a subject, with its length and its yearly growth.",
    }
  }

  if plan.floor.route.is_empty() and plan.floor.oversize_route.is_empty() {
    kinds = Kind.all.filter(kind => not outlook.of(kind).listed_sections().is_empty())
    return Verdict {
      headline: "The books have no route to follow",
      detail: kinds.map(kind => advice_to_draw(plan, kind)).join(" "),
    }
  }

  year = outlook.first_year() else return Verdict {
    headline: "Nothing runs out of room",
    detail: "Every subject fits, and none is growing.",
  }

  if year == plan.year { return shortage(outlook) }

  first = running_out(outlook, year)
  who = match first {
    [only] => "{only.name()}"
    [one, other] => "{one.name()} and {other.name()}"
    else => "{first.size} sections"
  }

  // Books that are still to be bought need a route too, and no spacing can help them without one.
  unrouted = first.map(it => it.kind).first_where(kind => plan.floor.route_for(kind).is_empty())
  Verdict {
    headline: "{who} will run out of room first, in {year}",
    detail: unrouted.map(kind => advice_to_draw(plan, kind)) else spacing_advice(outlook, year),
  }
}

fn running_out(outlook: Outlook, year: Int) -> List<Section> {
  outlook.sections().filter(section => section.runs_out == year)
}

fn advice_to_draw(plan: Plan, kind: Kind) -> Text {
  match kind {
    :regular if not plan.has_oversize() => "Draw the order in which readers walk the bookcases."
    :regular => "Draw a main route for the regular books."
    :oversize => "Draw an oversize route for the oversize books."
  }
}

fn shortage(outlook: Outlook) -> Verdict {
  overflow = overflow_in(outlook.shelving_after(0))
  Verdict {
    headline: "{show_feet(overflow)} of books have no shelf in {outlook.plan().year}",
    detail: Kind.all.filter_map(kind => shortage_advice(outlook.of(kind))).join(" "),
  }
}

// What one route lacks, if anything.
fn shortage_advice(forecast: Forecast) -> Text? {
  plan = forecast.plan
  if forecast.route().is_empty() and forecast.first_year() is not none {
    return advice_to_draw(plan, forecast.kind)
  }

  first = try forecast.sections.first_where(section => section.runs_out == plan.year)
  too_low = forecast.shelves.count(shelf => shelf.opening < first.figures.height)
  capacity = forecast.shelves.sum(shelf => shelf.capacity(plan.limit))
  is_long_enough = capacity >= forecast.figures.sum(it => it.length)
  needs = "{first.name()} will need {show_opening(first.figures.height)}s"
  route = plan.route_name(forecast.kind)
  if too_low == forecast.shelves.size {
    "{needs}, and the {route} has none."
  } else if too_low > 0 and is_long_enough {
    "{needs}, and too few come at its place on the {route}."
  } else {
    "Add a bookcase to the {route}, or raise the fill limit."
  }
}

// Compares the plan, whose first section runs out in `year`, with the other way of spacing it.
fn spacing_advice(outlook: Outlook, year: Int) -> Text {
  plan = outlook.plan()
  is_by_growth = plan.spacing == :by_growth
  other = Outlook(Plan { ..plan, spacing: if is_by_growth { :evenly } else { :by_growth } })
  other_year = other.first_year() else panic("a growing subject runs out however it's spaced")
  gained_by_growth = if is_by_growth { year - other_year } else { other_year - year }
  if gained_by_growth == 0 {
    are_same_subjects =
      running_out(outlook, year).map(it => it.id()) == running_out(other, year).map(it => it.id())
    same = if are_same_subjects { "That's so" } else { "The year is the same" }
    return "{same} whether the spare room is shared by growth or evenly."
  }

  years = gained_by_growth.abs().with_noun("year", "years")
  match plan.spacing {
    :by_growth if gained_by_growth > 0 =>
      "That's {years} later than if the spare room were shared evenly."
    :by_growth => "That's {years} sooner than if the spare room were shared evenly, since sharing by growth stops at a century of room."
    :evenly if gained_by_growth > 0 =>
      "Sharing the spare room by growth would put that off by {years}."
    :evenly => "Sharing the spare room by growth would make that {years} sooner, since it stops at a century of room."
  }
}
