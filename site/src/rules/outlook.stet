// The forecasts for the two routes, taken together.
import ./collection { Years }
import ./forecast { Forecast, Section }
import ./kind { Both, Kind, both }
import ./plan { Plan }
import ./pour { Shelving }
import ./units { Feet }

pub type Outlook { forecasts: Both<Forecast> }
  claim @forecasts.regular.kind == :regular and @forecasts.oversize.kind == :oversize
  claim identical(@forecasts.regular.plan, @forecasts.oversize.plan)

pub fn Outlook.new(plan: Plan) -> Outlook {
  claim identical(result.plan(), plan)

  Outlook { forecasts: both(kind => Forecast(plan, kind: kind)) }
}

pub fn Outlook.plan(self) -> read Plan { @forecasts.regular.plan }

pub fn Outlook.of(self, kind: Kind) -> read Forecast {
  claim result.kind == kind and identical(result.plan, @plan())

  @forecasts.of(kind)
}

// The sections that are listed, with the regular ones first.
pub fn Outlook.sections(self) -> List<Section> {
  @of(:regular).listed_sections() + @of(:oversize).listed_sections()
}

// The first year in which any section on either route runs out.
pub fn Outlook.first_year(self) -> Int? {
  match (@of(:regular).first_year(), @of(:oversize).first_year()) {
    (some(regular), some(oversize)) => min(regular, oversize)
    (regular, oversize) => regular else oversize
  }
}

pub fn Outlook.shelving_after(self, years: Years) -> Both<Shelving> {
  claim shelved_in(result).units + overflow_in(result).units
    == @plan().collection.length_after(years).units

  both(kind => @of(kind).shelving_after(years))
}

pub fn shelved_in(shelving: Both<Shelving>) -> Feet {
  shelving.regular.loads.sum(load => load.length) + shelving.oversize.loads.sum(load => load.length)
}

pub fn overflow_in(shelving: Both<Shelving>) -> Feet {
  shelving.regular.overflow.sum() + shelving.oversize.overflow.sum()
}
