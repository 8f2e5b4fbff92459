// Ways to make a route: from a line that's drawn on the floor, or by the shortest detours.
import ./floor { Face, Floor }
import ./frontage { Frontage, Spot, frontage_of }

// A line that passes within this many feet in front of a face counts as stopping there. That leaves
// the middle of a three-foot aisle free, for passing by.
const reach = 1.25
const samples_per_foot = 4.0

fn edge_of(floor: Floor, face: Face) -> Frontage { frontage_of(floor.bookcase_of(face), face.side) }

// The face that a spot is on, or else the nearest one that it's just in front of.
pub fn face_at(floor: Floor, spot: Spot) -> Face? {
  var nearest: Face? = none, least = reach
  for face in floor.faces() {
    edge = edge_of(floor, face)
    (x, y) = (spot.x - F64(edge.corner.x), spot.y - F64(edge.corner.y))
    along = x * F64(edge.heading().dx) + y * F64(edge.heading().dy)
    out = x * F64(edge.facing.dx) + y * F64(edge.facing.dy)
    if 0.0 <= along <= F64(edge.length) and -1.0 <= out < least { (nearest, least) = (face, out) }
  }

  nearest
}

// The faces that a straight line meets, in order. A quick hand crosses several between two events.
pub fn faces_crossed(floor: Floor, from: Spot, to: Spot) -> List<Face> {
  (dx, dy) = (to.x - from.x, to.y - from.y)
  samples = (max(dx.abs(), dy.abs()) * samples_per_foot).to_int_clamped(1, 10_000)
  var crossed = List<Face>()
  for i in 0..=samples {
    share = F64(i) / F64(samples)
    face = face_at(floor, Spot { x: from.x + dx * share, y: from.y + dy * share }) else continue
    if not crossed.has(face) { crossed.push(face) }
  }

  crossed
}

// The route with the `drawn` faces one after another. They go where the first of them was, or at
// the end if that wasn't on the route.
pub fn redrawn(route: [Face], drawn: [Face]) -> List<Face> {
  place = route.find_where(face => drawn.first() == face) else route.size
  before = route[..place].filter(face => not drawn.has(face))
  after = route[place..].filter(face => not drawn.has(face))
  before + drawn + after
}

// The faces that are on neither route.
pub fn left_out(floor: Floor) -> List<Face> {
  floor.faces().filter(face => floor.kind_at(face) is none)
}

// Puts the faces that have been left out on the main route, where they lengthen the walk least. A
// bookcase's two sides go in together, since walking one alone strands the reader at its far end.
pub fn work_in(edit floor: Floor) {
  for face in left_out(floor) {
    sides = left_out(floor).filter(other => other.number == face.number)
    if not sides.is_empty() { floor.set_route(shortest_route_with(floor, sides), :regular) }
  }
}

fn shortest_route_with(floor: Floor, sides: [Face]) -> List<Face> {
  var best = List<Face>(), least = Int.max_value()
  for place in reverse 0..=floor.route.size {
    (before, after) = (floor.route.get(place - 1), floor.route.get(place))
    for order in [sides.list(), sides.reversed()] {
      detour = gap(floor, before, order.first())
        + gap(floor, order.last(), after)
        - gap(floor, before, after)
      if detour < least {
        (best, least) = (floor.route[..place] + order + floor.route[place..], detour)
      }
    }
  }

  best
}

// How far it is from the end of one face to the start of another, if there are both.
fn gap(floor: Floor, from: Face?, to: Face?) -> Int {
  leaving = edge_of(floor, from else return 0).lane()
  arriving = edge_of(floor, to else return 0).lane()
  leaving[leaving.size - 1].distance_to(arriving[0])
}
