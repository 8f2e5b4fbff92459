// The forecasts for the two routes, taken together.
import ./collection { Collection }
import ./forecast { Forecast, Section }
import ./kind { Both, Kind, both }
import ./plan { Plan }
import ./pour { Shelving }
import ./subject { Years }
import ./units { Feet }

pub type Outlook { forecasts: Both<Forecast> }
  claim @forecasts.regular.kind == :regular and @forecasts.oversize.kind == :oversize
  claim identical(@forecasts.regular.plan, @forecasts.oversize.plan)

pub fn Outlook.new(plan: Plan) -> Outlook {
  claim identical(result.plan(), plan)

  Outlook { forecasts: both(kind => Forecast(plan, kind)) }
}

pub fn Outlook.plan(self) -> read Plan { @forecasts.regular.plan }

pub fn Outlook.of(self, kind: Kind) -> read Forecast {
  claim result.kind == kind and identical(result.plan, @plan())

  @forecasts.of(kind)
}

// The sections that are listed, with the regular ones first.
pub fn Outlook.sections(self) -> List<Section> {
  // No section is left out that has books in any year, or that runs out.
  claim every kind: Kind {
    every section in @of(kind).sections {
      result.has(section)
        or (section.runs_out is none
          and every years: Years { section.figures.length_after(years) == 0 })
    }
  }

  @of(:regular).listed_sections() + @of(:oversize).listed_sections()
}

// The first year in which any section on either route runs out.
pub fn Outlook.first_year(self) -> Int? {
  match (@of(:regular).first_year(), @of(:oversize).first_year()) {
    (some(regular), some(oversize)) => min(regular, oversize)
    (regular, oversize) => regular else oversize
  }
}

// That year, which is the headline's, is the first in which any book of either kind has no shelf.
pub proof fn first_year_is_first_overflow(outlook: Outlook, years: Years) {
  spec year = outlook.plan().year + years
  spec overflows = any kind: Kind {
    any length in outlook.of(kind).shelving_after(years).overflow { length > 0 }
  }

  claim match outlook.first_year() {
    none => not overflows
    some(first) => first >= outlook.plan().year
      and if year <= first { overflows == (year == first) }
  }

  forecast.first_year_is_first_overflow(outlook.of(:regular), years)
  forecast.first_year_is_first_overflow(outlook.of(:oversize), years)
}

pub fn Outlook.shelving_after(self, years: Years) -> Both<Shelving> {
  claim every kind: Kind { identical(result.of(kind), @of(kind).shelving_after(years)) }
  claim shelved_in(result).units + overflow_in(result).units
    == @plan().collection.length_after(years).units

  Both {
    regular: @of(:regular).shelving_after(years),
    oversize: @of(:oversize).shelving_after(years),
  }
}

pub fn shelved_in(shelving: Both<Shelving>) -> Feet {
  claim result.units
    == shelving.regular.loads.sum(load => load.length.units)
      + shelving.oversize.loads.sum(load => load.length.units)

  shelving.regular.loads.sum(load => load.length) + shelving.oversize.loads.sum(load => load.length)
}

pub fn overflow_in(shelving: Both<Shelving>) -> Feet {
  claim result.units
    == shelving.regular.overflow.sum(it => it.units)
      + shelving.oversize.overflow.sum(it => it.units)

  shelving.regular.overflow.sum() + shelving.oversize.overflow.sum()
}

// Regular books stay on the main route, and oversize books on theirs. So no shelf has both kinds,
// and nor does any side of a bookcase.
pub proof fn kinds_stay_apart(outlook: Outlook) {
  spec regular = outlook.of(:regular)
  spec oversize = outlook.of(:oversize)
  claim every shelf in regular.shelves { outlook.plan().floor.route.has(regular.face_of(shelf)) }
  claim every shelf in oversize.shelves {
    outlook.plan().floor.oversize_route.has(oversize.face_of(shelf))
  }

  claim every one in regular.shelves {
    every other in oversize.shelves { regular.face_of(one) != oversize.face_of(other) }
  }
}

// Whatever is done to the figures of the other kind, every book of this kind stays where it was.
pub proof fn other_kind_moves_no_book(plan: Plan, changed: Collection, kind: Kind, years: Years) {
  spec subjects = plan.collection.subjects

  require changed.subjects.size == subjects.size
  require every i, it in changed.subjects { it.figures(kind) == subjects[i].figures(kind) }

  claim if Outlook(plan) returns before
      and Outlook(Plan { ..plan, collection: changed }) returns after {
    after.of(kind).shelves == before.of(kind).shelves
      and after.of(kind).shelving_after(years) == before.of(kind).shelving_after(years)
  }
}
