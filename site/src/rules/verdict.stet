// The forecast in a sentence or two.
import ./forecast { Forecast, Section }
import ./plan { Plan }
import ./units { show_feet, show_opening }

pub data Verdict { headline: Text, detail: Text }

pub fn verdict_on(forecast: Forecast) -> Verdict {
  plan = forecast.plan
  if plan.floor.bookcases.is_empty() {
    return Verdict { headline: "An empty room", detail: "Add a bookcase to begin." }
  }

  if plan.collection.subjects.is_empty() {
    return Verdict {
      headline: "Nothing to shelve yet",
      detail: "Add a subject, with its length and its yearly growth.",
    }
  }

  if plan.floor.route.is_empty() {
    return Verdict {
      headline: "The books have no route to follow",
      detail: "Draw the order in which readers walk the bookcases.",
    }
  }

  year = forecast.first_year() else return Verdict {
    headline: "Nothing runs out of room",
    detail: "Every subject fits, and none is growing.",
  }

  first = running_out(forecast, year)
  if year == plan.year { return shortage(forecast, first[0]) }

  who = match first {
    [only] => "{only.subject.name}"
    [one, other] => "{one.subject.name} and {other.subject.name}"
    else => "{first.size} sections"
  }

  Verdict {
    headline: "{who} will run out of room first, in {year}",
    detail: spacing_advice(forecast, year),
  }
}

fn running_out(forecast: Forecast, year: Int) -> List<Section> {
  forecast.sections.filter(section => section.runs_out == year)
}

fn shortage(forecast: Forecast, first: Section) -> Verdict {
  overflow = forecast.shelving_after(0).overflow.sum()
  subject = first.subject
  too_low = forecast.shelves.count(shelf => shelf.opening < subject.height)
  capacity = forecast.shelves.sum(shelf => shelf.capacity(forecast.plan.limit))
  is_long_enough = capacity >= forecast.plan.collection.length_after(0)
  needs = "{subject.name} will need {show_opening(subject.height)}s"
  detail = if too_low == forecast.shelves.size {
    "{needs}, and the route has none."
  } else if too_low > 0 and is_long_enough {
    "{needs}, and too few come at its place on the route."
  } else {
    "Add a bookcase to the route, or raise the fill limit."
  }

  Verdict {
    headline: "{show_feet(overflow)} of books have no shelf in {forecast.plan.year}",
    detail,
  }
}

// Compares the plan, whose first section runs out in `year`, with the other way of spacing it.
fn spacing_advice(forecast: Forecast, year: Int) -> Text {
  plan = forecast.plan
  is_by_growth = plan.spacing == :by_growth
  other = Forecast(Plan { ..plan, spacing: if is_by_growth { :evenly } else { :by_growth } })
  other_year = other.first_year() else panic("a growing subject runs out however it's spaced")
  gained_by_growth = if is_by_growth { year - other_year } else { other_year - year }
  if gained_by_growth == 0 {
    are_same_subjects = running_out(forecast, year).map(it => it.index)
      == running_out(other, year).map(it => it.index)
    same = if are_same_subjects { "That's so" } else { "The year is the same" }
    return "{same} whether the spare room is shared by growth or evenly."
  }

  years = gained_by_growth.abs().with_noun("year", "years")
  match plan.spacing {
    :by_growth if gained_by_growth > 0 =>
      "That's {years} later than if the spare room were shared evenly."
    :by_growth => "That's {years} sooner than if the spare room were shared evenly, since sharing by growth stops at a century of room."
    :evenly if gained_by_growth > 0 =>
      "Sharing the spare room by growth would put that off by {years}."
    :evenly => "Sharing the spare room by growth would make that {years} sooner, since it stops at a century of room."
  }
}
