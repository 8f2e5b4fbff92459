// A route's shelves, in the order that a reader meets them.
import ./bookcase { BayWidth }
import ./floor { Floor }
import ./kind { Kind }
import ./units { Feet, Height }

// The percentage of a shelf's width that books may take.
pub type FillLimit = Int where 10 <= it <= 100

// `stop` counts faces along the route, `bay` counts from the reader's left, and `level` from the
// top. `width` is in inches.
pub data Shelf { stop: Size, bay: Size, level: Size, width: BayWidth, opening: Height }

// The most books that the shelf may hold.
pub fn Shelf.capacity(self, limit: FillLimit) -> Feet {
  // Both sides are in hundredths of an inch.
  claim 0 < result.units * 12 <= @width * limit < (result.units + 1) * 12

  Feet.units(@width * limit / 12)
}

// The same for books of a given height, which is nothing if they're too tall for it.
pub fn Shelf.room_for(self, height: Height, limit: FillLimit) -> Feet {
  claim if height > @opening { result == 0 } else { result.units == @width * limit / 12 }

  if height <= @opening { @capacity(limit) } else { 0 }
}

// The room that some shelves have for such books, in hundredths of a foot.
pub spec fn room_on(shelves: [Shelf], height: Height, limit: FillLimit) -> Int {
  shelves.sum(shelf => shelf.room_for(height, limit).units)
}

pub spec fn comes_before(a: Shelf, b: Shelf) -> Bool {
  (a.stop, a.bay, a.level) < (b.stop, b.bay, b.level)
}

// The shelf is one of those that the route passes, and has its bookcase's real measurements.
pub spec fn is_on(shelf: Shelf, floor: Floor, kind: Kind) -> Bool {
  shelf.stop < floor.route_for(kind).size
    and floor.bookcases.get(floor.route_for(kind)[shelf.stop].number) is some(standing)
    and shelf.bay < standing.bays
    and shelf.width == standing.bay_width
    and standing.openings.get(shelf.level) == shelf.opening
}

// The list has just the route's shelves that come before this place, in order.
spec fn lists_up_to(
  shelves: [Shelf],
  floor: Floor,
  kind: Kind,
  stop: Int,
  bay: Int,
  level: Int,
) -> Bool {
  (every it in shelves {
    is_on(it, floor, kind) and (it.stop, it.bay, it.level) < (stop, bay, level)
  })
    and (every it: Shelf {
      if is_on(it, floor, kind) and (it.stop, it.bay, it.level) < (stop, bay, level) {
        shelves.has(it)
      }
    })
    and every later in 0..shelves.size {
      every earlier in 0..later { comes_before(shelves[earlier], shelves[later]) }
    }
}

// Readers go down each bay, and then on to the bay at its right.
pub fn along_route(floor: Floor, kind: Kind) -> List<Shelf> {
  claim every shelf in result { is_on(shelf, floor, kind) }
  claim every later in 0..result.size {
    every earlier in 0..later { comes_before(result[earlier], result[later]) }
  }

  // None is missed.
  claim every shelf: Shelf {
    if is_on(shelf, floor, kind) { result.has(shelf) }
  }

  var shelves = List<Shelf>()
  for stop, face in floor.route_for(kind) {
    // The earlier stops are done.
    invariant lists_up_to(shelves, floor, kind, stop, 0, 0)

    standing = floor.bookcase_of(face)
    for bay in 0..standing.bays {
      // The bays to the left of this one are done.
      invariant lists_up_to(shelves, floor, kind, stop, bay, 0)

      for level, opening in standing.openings {
        invariant lists_up_to(shelves, floor, kind, stop, bay, level)

        shelves.push(Shelf { stop, bay, level, width: standing.bay_width, opening })
      }
    }
  }

  shelves
}
