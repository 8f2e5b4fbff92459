// The plan that a first visit shows.
import ./bookcase { Bays, Bookcase, Coordinate, Openings }
import ./collection { Collection }
import ./floor { Floor, Room }
import ./plan { Plan, Year }
import ./subject { CallNumber, Figures, Name, Subject }

const subjects = [
  regular_only("000–099", "Computing", Figures { length: 38, growth: 4.5, height: 10 }),
  regular_only("100–199", "Philosophy", Figures { length: 48, growth: 1.2, height: 9.5 }),
  regular_only("200–299", "Religion", Figures { length: 52, growth: -0.5, height: 9.5 }),
  regular_only("300–399", "Social sciences", Figures { length: 118, growth: 5.5, height: 10 }),
  regular_only("400–499", "Languages", Figures { length: 26, growth: 1.4, height: 10 }),
  regular_only("500–599", "Science", Figures { length: 64, growth: 2.6, height: 11 }),
  regular_only("600–639", "Medicine", Figures { length: 58, growth: 2.4, height: 10.5 }),
  regular_only("640–699", "Cooking", Figures { length: 46, growth: 3.8, height: 11 }),
  regular_only("700–779", "Art", Figures { length: 112, growth: 3.4, height: 14.5 }),
  regular_only("780–799", "Music and sport", Figures { length: 34, growth: 1.2, height: 11 }),
  regular_only("800–899", "Literature", Figures { length: 96, growth: 2, height: 9 }),
  regular_only("900–911", "World history", Figures { length: 24, growth: 0.8, height: 10 }),
  regular_only("912", "Atlases", Figures { length: 17, growth: 0.5, height: 19 }),
  regular_only("913–999", "Travel and history", Figures { length: 62, growth: 2.2, height: 10 }),
]

fn regular_only(call: CallNumber, name: Name, regular: Figures) -> Subject {
  Subject { call, name, regular }
}

const standard: Openings = [11, 11, 11, 11, 11, 12]
const tall: Openings = [12, 15, 15, 15, 15]

// In walking order: the west wall, the ranges from west to east, and then the other walls.
const bookcases = [
  Bookcase { x: 0, y: 3, facing: :east, bays: 5, openings: standard },
  range_at(5, 5, standard),
  range_at(11, 5, standard),
  range_at(17, 5, standard),
  range_at(23, 5, standard),
  range_at(29, 3, standard),
  range_at(35, 4, tall),
  range_at(41, 3, tall),
  Bookcase { x: 53, y: 3, facing: :west, bays: 6, openings: [11; 7] },
  Bookcase { x: 31, y: 23, facing: :north, bays: 7, openings: [11; 7] },
  Bookcase { x: 21, y: 23, facing: :north, bays: 3, openings: [20, 20, 20] },
  Bookcase { x: 2, y: 23, facing: :north, bays: 6, openings: [11; 7] },
]

fn range_at(x: Coordinate, bays: Bays, openings: Openings) -> Bookcase {
  Bookcase { x, y: 3, facing: :west, is_double_sided: true, bays, openings }
}

pub fn plan(year: Year) -> Plan {
  var floor = Floor(Room { width: 54, depth: 24 })
  for i, standing in bookcases {
    floor.put(i + 1, standing) catch _ { panic("the sample's bookcases don't fit") }
  }

  floor.set_route(floor.faces(), :regular)
  Plan { name: "Central Library, nonfiction", year, collection: Collection(subjects), floor }
}
