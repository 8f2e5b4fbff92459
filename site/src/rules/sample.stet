// The plan that a first visit shows.
import ./bookcase { Bays, Bookcase, Coordinate, Openings }
import ./collection { Collection, Subject }
import ./floor { Floor, Room }
import ./plan { Plan, Year }

const subjects = [
  Subject { call: "000–099", name: "Computing", length: 38, growth: 4.5, height: 10 },
  Subject { call: "100–199", name: "Philosophy", length: 48, growth: 1.2, height: 9.5 },
  Subject { call: "200–299", name: "Religion", length: 52, growth: -0.5, height: 9.5 },
  Subject { call: "300–399", name: "Social sciences", length: 118, growth: 5.5, height: 10 },
  Subject { call: "400–499", name: "Languages", length: 26, growth: 1.4, height: 10 },
  Subject { call: "500–599", name: "Science", length: 64, growth: 2.6, height: 11 },
  Subject { call: "600–639", name: "Medicine", length: 58, growth: 2.4, height: 10.5 },
  Subject { call: "640–699", name: "Cooking", length: 46, growth: 3.8, height: 11 },
  Subject { call: "700–779", name: "Art", length: 112, growth: 3.4, height: 14.5 },
  Subject { call: "780–799", name: "Music and sport", length: 34, growth: 1.2, height: 11 },
  Subject { call: "800–899", name: "Literature", length: 96, growth: 2, height: 9 },
  Subject { call: "900–911", name: "World history", length: 24, growth: 0.8, height: 10 },
  Subject { call: "912", name: "Atlases", length: 17, growth: 0.5, height: 19 },
  Subject { call: "913–999", name: "Travel and history", length: 62, growth: 2.2, height: 10 },
]

const standard: Openings = [11, 11, 11, 11, 11, 12]
const tall: Openings = [12, 15, 15, 15, 15]

// In walking order: the west wall, the ranges from west to east, and then the other walls.
const bookcases = [
  Bookcase { x: 0, y: 3, facing: :east, bays: 5, openings: standard },
  range_at(5, 5, standard),
  range_at(11, 5, standard),
  range_at(17, 5, standard),
  range_at(23, 5, standard),
  range_at(29, 3, standard),
  range_at(35, 4, tall),
  range_at(41, 3, tall),
  Bookcase { x: 53, y: 3, facing: :west, bays: 6, openings: [11; 7] },
  Bookcase { x: 31, y: 23, facing: :north, bays: 7, openings: [11; 7] },
  Bookcase { x: 21, y: 23, facing: :north, bays: 3, openings: [20, 20, 20] },
  Bookcase { x: 2, y: 23, facing: :north, bays: 6, openings: [11; 7] },
]

fn range_at(x: Coordinate, bays: Bays, openings: Openings) -> Bookcase {
  Bookcase { x, y: 3, facing: :west, is_double_sided: true, bays, openings }
}

pub fn plan(year: Year) -> Plan {
  var floor = Floor(Room { width: 54, depth: 24 })
  for i, standing in bookcases {
    floor.put(i + 1, standing) catch _ { panic("the sample's bookcases don't fit") }
  }

  floor.set_route(floor.faces(), :regular)
  Plan { name: "Central Library, nonfiction", year, collection: Collection(subjects), floor }
}
