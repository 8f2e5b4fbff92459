// Short ways to write what the tests need.
import random
import ./bookcase { Bays, Bookcase, Openings }
import ./collection { Collection }
import ./floor { Face, Floor, Room }
import ./plan { Plan }
import ./sample
import ./shelves { Shelf }
import ./subject { CallNumber, Figures, Growth, Length, Subject }
import ./units { Feet, Height, Inches }

pub fn front(number: Int) -> Face { Face { number, side: :front } }
pub fn back(number: Int) -> Face { Face { number, side: :back } }

// One side of three-foot bays, in the room's corner.
pub fn plain_case(bays: Bays, openings: Openings) -> Bookcase { Bookcase { bays, openings } }

pub fn subject_at(
  call: CallNumber,
  length: Length,
  growth: Growth = 0,
  height: Height = 10,
) -> Subject {
  Subject { call, name: "Class {call}", regular: Figures { length, growth, height } }
}

pub fn figures(length: Length, growth: Growth = 0, height: Height = 10) -> Figures {
  Figures { length, growth, height }
}

// A row of three-foot shelves that have these openings.
pub fn shelves_of(openings: [Height]) -> List<Shelf> {
  List.filled_by(openings.size, bay => Shelf {
    stop: 0,
    bay,
    level: 0,
    width: 36,
    opening: openings[bay],
  })
}

// A plan that's small enough to work out by hand. At its limit of 80%, a shelf holds 2.4 feet.
//
//   Shelves  0-3  1A, two bays of 11 and 11 inches     Science  5 ft + 1 a year     shelves 0-3
//   Shelves  4-7  1B, the same                         Cooking  3 ft + 1.5 a year   shelves 4-7
//   Shelves 8-11  2A, two bays of 15 and 11 inches     Art      4 ft + 0.4 a year   shelves 8 and 10
//                                                      History  2 ft - 0.5 a year   shelf 11
pub fn small_plan() -> Plan {
  var floor = Floor(Room { width: 30, depth: 20 })
  floor.put(1, Bookcase { ..plain_case(2, [11, 11]), x: 4, y: 6, is_double_sided: true })
  floor.put(2, Bookcase { ..plain_case(2, [15, 11]), x: 16, y: 6 })
  floor.set_route([front(1), back(1), front(2)], :regular)
  collection = Collection([
    Subject { call: "700-799", name: "Art", regular: figures(4, growth: 0.4, height: 14) },
    Subject { call: "500-599", name: "Science", regular: figures(5, growth: 1, height: 10) },
    Subject { call: "900-999", name: "History", regular: figures(2, growth: -0.5, height: 9) },
    Subject { call: "641", name: "Cooking", regular: figures(3, growth: 1.5, height: 11) },
  ])

  Plan { name: "Branch", year: 2030, limit: 80, collection, floor }
}

// One wall case, whose 28 shelves hold 2.55 feet each.
pub fn wall_case_plan(subjects: [Subject]) -> Plan {
  var plan = Plan { ..Plan.empty(2027), collection: Collection(subjects) }
  plan.floor.put(1, plain_case(4, [11; 7]))
  plan.floor.set_route([front(1)], :regular)
  plan
}

// Both subjects run out in 2038.
pub fn third_floor(law: Length = 20) -> Plan {
  subjects = [
    Subject { call: "100", name: "Philosophy", regular: figures(30, growth: 1, height: 10) },
    Subject { call: "340", name: "Law", regular: figures(law, growth: 1, height: 10) },
  ]
  Plan { ..wall_case_plan(subjects), name: "Third floor" }
}

// Both subjects have oversize books, whose route is 2A, with six 16-inch shelves of 2.55 feet.
pub fn art_and_science(
  science: Figures = figures(3, growth: 0.25, height: 13),
  art: Figures = figures(6, growth: 1, height: 15),
) -> Plan {
  var plan = wall_case_plan([
    Subject {
      call: "500",
      name: "Science",
      regular: figures(30, growth: 1, height: 10),
      oversize: science,
    },
    Subject {
      call: "700",
      name: "Art",
      regular: figures(20, growth: 1, height: 10),
      oversize: art,
    },
  ])
  plan.floor.put(2, Bookcase { ..plain_case(2, [16; 3]), x: 20, y: 6 })
  plan.floor.visit(front(2), :oversize)
  Plan { ..plan, name: "Third floor" }
}

pub const atlases = Subject {
  ..subject_at("912", 0),
  name: "Atlases",
  oversize: figures(2, height: 16),
}

// The sample, with the tall books of Science and Art on 8B.
pub fn split_sample() -> Plan {
  var plan = sample.plan(2027)
  (science, art) = (copy plan.collection.subjects[5], copy plan.collection.subjects[8])
  plan.floor.visit(back(8), :oversize)
  plan.collection.put(
    Subject {
      ..science,
      regular: figures(62, growth: 2.5, height: 11),
      oversize: figures(2, growth: 0.1, height: 13),
    },
    replacing: science,
  )
  plan.collection.put(
    Subject {
      ..art,
      regular: figures(100, growth: 3, height: 11),
      oversize: figures(12, growth: 0.4, height: 14.5),
    },
    replacing: art,
  )
  plan
}

// Five unlike bookcases, walked in any order and with one side left out, and six subjects that
// nearly fill them.
pub fn scrambled_plan(seed: u32) -> Plan {
  var draw = random.new(seed)
  var floor = Floor(Room { width: 20, depth: 30 })
  for i in 0..5 {
    floor.put(i + 1, Bookcase {
      x: 3,
      y: 3 + 5 * i,
      is_double_sided: draw.below(2) == 0,
      bays: 1 + draw.below(3),
      bay_width: 24 + draw.below(25),
      openings: List.filled_by(2 + draw.below(3), _ => Inches.units(100 + 20 * draw.below(3))),
    })
  }

  var faces = floor.faces()
  draw.shuffle(edit faces)
  floor.set_route(faces[1..], :regular)
  subjects = [500, 100, 600, 300, 200, 400].map(
    call => subject_at(
      "{call}",
      Feet.units(draw.below(2500)),
      growth: Feet.units(draw.below(150) - 30),
      height: Inches.units(80 + 20 * draw.below(4)),
    )
  )

  Plan {
    name: "Scrambled",
    year: 2030,
    limit: 60 + draw.below(41),
    spacing: if draw.below(2) == 0 { :by_growth } else { :evenly },
    collection: Collection(subjects),
    floor,
  }
}

// The same, with two sides on the oversize route. Most subjects have oversize books, and some have
// no others.
pub fn scrambled_two_routes(seed: u32) -> Plan {
  var plan = scrambled_plan(seed), draw = random.new(seed)
  var faces = plan.floor.faces()
  draw.shuffle(edit faces)
  plan.floor.set_route(faces[1..3], :oversize)
  plan.collection = Collection(plan.collection.subjects.map(it => {
    oversize = figures(
      Feet.units(200 * draw.below(4)),
      growth: Feet.units(20 * draw.below(5) - 20),
      height: Inches.units(100 + 20 * draw.below(3)),
    )

    match draw.below(4) {
      0 => it
      1 => Subject { ..it, regular: Figures { ..it.regular, length: 0, growth: 0 }, oversize }
      else => Subject { ..it, oversize }
    }
  }))

  plan
}

// A whole floor of a central library: 80 ranges with 8,960 shelves, and 100 subjects.
pub fn large_plan() -> Plan {
  var floor = Floor(Room { width: 126, depth: 116 })
  for i in 0..80 {
    opening: Height = if i % 10 == 5 { 15 } else { 11 }
    (x, y) = (4 + i % 20 * 6, 4 + i / 20 * 28)
    floor.put(i + 1, Bookcase {
      x,
      y,
      facing: :west,
      is_double_sided: true,
      bays: 8,
      openings: [opening; 7],
    })
  }

  floor.set_route(floor.faces(), :regular)
  subjects = List.filled_by(
    100,
    i => subject_at(
      (i * 10).zero_pad(3),
      140,
      growth: Feet.units(100 * (i % 9)),
      height: if i % 25 == 7 { 14 } else { 10 },
    ),
  )
  Plan { name: "Central", year: 2027, collection: Collection(subjects), floor }
}

// The same floor, with about as many books divided among this many subjects of unlike sizes.
pub fn finely_divided_plan(count: Int) -> Plan {
  var draw = random.new(1)
  subjects = List.filled_by(
    count,
    i => subject_at(
      "{i}",
      Feet.units(draw.below(2_800_000 / count)),
      growth: Feet.units(draw.below(80_000 / count)),
    ),
  )
  Plan { ..large_plan(), collection: Collection(subjects) }
}

// The plan with its 15-inch ranges on the oversize route, and a twentieth more of every subject as
// oversize books.
pub fn with_oversize(take plan: Plan) -> Plan {
  var split = plan
  tall = plan.floor.route.filter(face => plan.floor.bookcase_of(face).openings[0] == 15)
  split.floor.set_route(tall, :oversize)
  split.collection = Collection(plan.collection.subjects.map(it => Subject {
    ..it,
    regular: Figures { ..it.regular, height: 10 },
    oversize: figures(
      Feet.units(it.regular.length.units / 20),
      growth: Feet.units(it.regular.growth.units / 20),
      height: 14,
    ),
  }))

  split
}

// Characters that look like a plain space, and then those that look like nothing.
const odd_spaces: List<Text> = [
  "\u{a0}", "\u{85}", "\u{1680}", "\u{2002}", "\u{2007}", "\u{2009}", "\u{200a}", "\u{2028}",
  "\u{202f}", "\u{205f}", "\u{3000}",
]

const widthless: List<Text> = [
  "\u{200b}", "\u{200c}", "\u{200d}", "\u{200e}", "\u{200f}", "\u{202a}", "\u{202c}", "\u{2060}",
  "\u{2066}", "\u{feff}", "\u{ad}", "\u{34f}", "\u{61c}", "\u{180e}", "\u{fe0f}", "\u{fff9}",
  "\u{e0001}", "\u{1}", "\u{7f}",
]

// The text with one of those characters at each place in turn, and what that looks like.
pub fn disguises(text: Str) -> List<(Text, Text)> {
  var found = List<(Text, Text)>()
  for at in 0..=text.size {
    (before, after) = (text[..at], text[at..])
    for space in odd_spaces { found.push(("{before}{space}{after}", "{before} {after}")) }
    for nothing in widthless { found.push(("{before}{nothing}{after}", "{text}")) }
  }

  found
}
