// Everything that the librarian enters. This is what's saved, and all the rest follows from it.
import json { Json }
import ./collection { Collection }
import ./floor { Floor, Room }
import ./kind { Kind }
import ./shelves { FillLimit }
import ./spacing { Spacing }

pub type PlanName = Text where not it.is_blank(), "Enter a name."
pub type Year = Int where 1900 <= it <= 2999, "Enter a year, such as 2027."

// `year` is when the subjects were measured.
pub data Plan is Json {
  name: PlanName,
  year: Year,
  limit: FillLimit = 85,
  spacing: Spacing = :by_growth,
  collection: Collection,
  floor: Floor,
}

pub fn Plan.empty(year: Year) -> Plan {
  Plan {
    name: "New plan",
    year,
    collection: Collection(),
    floor: Floor(Room { width: 54, depth: 24 }),
  }
}

pub fn Plan.has_oversize(self) -> Bool {
  @collection.has_oversize() or not @floor.oversize_route.is_empty()
}

// A plan that has nothing oversize has just "the route".
pub fn Plan.route_name(self, kind: Kind) -> Str {
  if kind == :regular and not @has_oversize() { "route" } else { kind.route_name }
}
