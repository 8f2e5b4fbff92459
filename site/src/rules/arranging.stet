// Finds places for bookcases. The floor itself has the last word on whether one may stand there.
import ./bookcase { Area, Bookcase, clockwise, opposite }
import ./floor { Floor, Refusal, Room }

pub table Model  | label: Str       | hint: Str {
  range          | "Range"          | "Two sides, 11-inch shelves"
  wall_case      | "Wall case"      | "One side, 11-inch shelves"
  oversize_range | "Oversize range" | "Two sides, 15-inch shelves"
  folio_case     | "Folio case"     | "One side, 20-inch shelves"
}

pub table bookcase_for(model: Model) -> Bookcase {
  :range          => Bookcase { bays: 4, openings: [11; 6], is_double_sided: true }
  :wall_case      => Bookcase { bays: 4, openings: [11; 7] }
  :oversize_range => Bookcase { bays: 3, openings: [15; 5], is_double_sided: true }
  :folio_case     => Bookcase { bays: 2, openings: [20; 3] }
}

const aisle_feet = 3

// Stands a bookcase in the first place that has a full aisle all round it, or else the widest aisle
// that can be had. Returns its number.
pub fn add(edit floor: Floor, wanted: Bookcase) -> Int {
  var number = 1
  while floor.bookcases.has(number) { number += 1 }

  for aisle in reverse 0..=aisle_feet {
    for facing in [wanted.facing, clockwise(wanted.facing)] {
      floor.put(number, first_place(floor, Bookcase { ..wanted, facing }, aisle) else continue)
      return number
    }
  }

  fail Refusal.no_space
}

fn first_place(floor: Floor, wanted: Bookcase, aisle: Int) -> Bookcase? {
  size = Bookcase { ..wanted, x: 0, y: 0 }.area()
  taken = floor.bookcases.values().map(standing => standing.area())
  for y in aisle..=floor.room.depth - size.bottom - aisle {
    for x in aisle..=floor.room.width - size.right - aisle {
      needed = Area {
        left: x - aisle,
        top: y - aisle,
        right: x + size.right + aisle,
        bottom: y + size.bottom + aisle,
      }

      if not taken.any(area => area.overlaps(needed)) { return Bookcase { ..wanted, x, y } }
    }
  }

  none
}

// The bookcase moved by some feet, or as far as the walls allow.
pub fn moved(take standing: Bookcase, dx: Int, dy: Int, room: Room) -> Bookcase {
  area = standing.area()
  Bookcase {
    ..standing,
    x: max(0, area.left + min(dx, room.width - area.right)),
    y: max(0, area.top + min(dy, room.depth - area.bottom)),
  }
}

// The bookcase turned a quarter of the way round its middle, and moved clear of the walls.
pub fn turned(take standing: Bookcase, room: Room) -> Bookcase {
  area = standing.area()
  shift = ((area.right - area.left) - (area.bottom - area.top)) / 2
  moved(Bookcase { ..standing, facing: clockwise(standing.facing) }, shift, -shift, room)
}

pub fn flipped(take standing: Bookcase) -> Bookcase {
  Bookcase { ..standing, facing: opposite(standing.facing) }
}
