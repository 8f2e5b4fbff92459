// The plan that a first visit shows.
import ./bookcase { Bookcase, Openings }
import ./collection { Collection, Subject }
import ./floor { Floor, Room }
import ./plan { Plan, Year }

const subjects = [
  Subject { call: "000-099", name: "Computing", length: 38, growth: 4.5, height: 10 },
  Subject { call: "100-199", name: "Philosophy", length: 48, growth: 1.2, height: 9.5 },
  Subject { call: "200-299", name: "Religion", length: 52, growth: -0.5, height: 9.5 },
  Subject { call: "300-399", name: "Social sciences", length: 118, growth: 5.5, height: 10 },
  Subject { call: "400-499", name: "Languages", length: 26, growth: 1.4, height: 10 },
  Subject { call: "500-599", name: "Science", length: 64, growth: 2.6, height: 11 },
  Subject { call: "600-639", name: "Medicine", length: 58, growth: 2.4, height: 10.5 },
  Subject { call: "640-699", name: "Cooking", length: 46, growth: 3.8, height: 11 },
  Subject { call: "700-779", name: "Art", length: 112, growth: 3.4, height: 14.5 },
  Subject { call: "780-799", name: "Music and sport", length: 34, growth: 1.2, height: 11 },
  Subject { call: "800-899", name: "Literature", length: 96, growth: 2, height: 9 },
  Subject { call: "900-911", name: "World history", length: 24, growth: 0.8, height: 10 },
  Subject { call: "912", name: "Atlases", length: 17, growth: 0.5, height: 19 },
  Subject { call: "913-999", name: "Travel and history", length: 62, growth: 2.2, height: 10 },
]

const standard: Openings = [11, 11, 11, 11, 11, 12]
const tall: Openings = [12, 15, 15, 15, 15]

// In walking order: the ranges from west to east, and then round the walls.
const bookcases = [
  range_at(4, standard),
  range_at(10, standard),
  range_at(16, standard),
  range_at(22, standard),
  range_at(28, standard),
  range_at(34, tall),
  Bookcase { x: 40, y: 7, facing: :west, is_double_sided: true, bays: 2, openings: tall },
  Bookcase { x: 3, y: 0, bays: 7, openings: standard },
  Bookcase { x: 26, y: 0, bays: 8, openings: standard },
  Bookcase { x: 51, y: 5, facing: :west, bays: 3, openings: [20, 20, 20] },
  Bookcase { x: 28, y: 26, facing: :north, bays: 7, openings: standard },
]

fn range_at(x: Int, openings: Openings) -> Bookcase {
  Bookcase { x, y: 7, facing: :west, is_double_sided: true, bays: 5, openings }
}

pub fn plan(year: Year) -> Plan {
  var floor = Floor(Room { width: 52, depth: 27 })
  for i, standing in bookcases {
    floor.put(i + 1, standing) catch _ { panic("the sample's bookcases don't fit") }
  }

  floor.set_route(floor.faces())
  Plan { name: "Central Library, nonfiction", year, collection: Collection(subjects), floor }
}
