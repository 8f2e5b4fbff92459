// The room, the bookcases in it, and the two routes by which readers walk past them.
import json { Json }
import ./bookcase { Area, Bookcase, Side, max_room_feet }
import ./kind { Kind, other_than }

pub type RoomFeet = Int where 10 <= it <= max_room_feet, "Enter from 10 to 200 feet."

pub data Room is Json { width: RoomFeet, depth: RoomFeet }

spec fn Room.has_square(self, x: Int, y: Int) -> Bool { 0 <= x < @width and 0 <= y < @depth }

pub fn Room.holds(self, area: Area) -> Bool {
  claim every x: Int {
    every y: Int {
      if result and area.has_square(x, y) { @has_square(x, y) }
    }
  }

  // An area is only refused if its first or its last square foot is past a wall.
  claim result
    or not (@has_square(area.left, area.top) and @has_square(area.right - 1, area.bottom - 1))

  area.left >= 0 and area.top >= 0 and area.right <= @width and area.bottom <= @depth
}

// One side of the bookcase that has this number.
pub data Face is Json { number: Int, side: Side }

pub fn Face.name(self) -> Text { "{@number}{@side.letter}" }

pub type Refusal = outside_room | in_the_way(number: Int) | no_space

pub fn Refusal.explanation(self) -> Text {
  match self {
    :outside_room => "That would go through a wall."
    :in_the_way(number) => "Bookcase {number} is in the way."
    :no_space => "There's no space on the floor for that bookcase."
  }
}

// `route` is the main route, which the regular books follow.
pub type Floor {
  pub readonly room: Room,
  pub readonly bookcases: Map<Int, Bookcase>,
  pub readonly route: List<Face>,
  pub readonly oversize_route: List<Face> = [],
}
  claim every _, standing in @bookcases { @room.holds(standing.area()) }
  // allow(slow-guard): A room has space for only so many bookcases.
  claim every a, first in @bookcases {
    every b, second in @bookcases { a == b or not first.area().overlaps(second.area()) }
  }
  // The route passes only faces that exist, and none twice, so no shelf is counted twice.
  claim every face in @route { is_among(face, @bookcases) }
  // allow(slow-guard): The route has at most two faces for each bookcase.
  claim every later in 0..@route.size {
    every earlier in 0..later { @route[earlier] != @route[later] }
  }
  // So does the oversize route, and no face is on both.
  // allow(slow-guard): The routes have at most two faces for each bookcase.
  claim every face in @oversize_route { is_among(face, @bookcases) and not @route.has(face) }
  // allow(slow-guard): The route has at most two faces for each bookcase.
  claim every later in 0..@oversize_route.size {
    every earlier in 0..later { @oversize_route[earlier] != @oversize_route[later] }
  }

pub Floor is Json

fn is_among(face: Face, bookcases: Map<Int, Bookcase>) -> Bool {
  bookcases.get(face.number) is some(standing) and standing.has_side(face.side)
}

pub fn Floor.new(room: Room) -> Floor { Floor { room, bookcases: Map(), route: [] } }

pub fn Floor.route_for(self, kind: Kind) -> [Face] {
  match kind {
    :regular => @route
    :oversize => @oversize_route
  }
}

// The kind of books whose route passes this face, if either does.
pub fn Floor.kind_at(self, face: Face) -> Kind? {
  claim every kind: Kind { (result == kind) == @route_for(kind).has(face) }

  Kind.all.first_where(kind => @route_for(kind).has(face))
}

// Every face, whether or not a route passes it.
pub fn Floor.faces(self) -> List<Face> {
  var faces = List<Face>()
  for number, standing in @bookcases {
    for side in standing.sides() { faces.push(Face { number, side }) }
  }

  faces.sorted_by(face => face.number)
}

pub fn Floor.bookcase_of(self, face: Face) -> read Bookcase {
  @bookcases.get(face.number) else panic("the face isn't on this floor")
}

// Why the bookcase with this number couldn't stand as `proposed` does, or none if it could.
pub fn Floor.refusal(self, number: Int, proposed: Bookcase) -> Refusal? {
  claim (result is none)
    == (@room.holds(proposed.area()) and every other, standing in @bookcases {
      other == number or not standing.area().overlaps(proposed.area())
    })

  area = proposed.area()
  if not @room.holds(area) { return :outside_room }
  for other, standing in @bookcases {
    if other != number and standing.area().overlaps(area) { return :in_the_way(other) }
  }

  none
}

// Adds, moves or changes a bookcase. If it loses its back, so do the routes.
pub fn Floor.put(edit self, number: Int, proposed: Bookcase) {
  claim succeeds == (old @refusal(number, proposed) is none)
  claim if fails { identical(self, old self) } else { @bookcases.get(number) == proposed }

  if @refusal(number, proposed) is some(reason) { fail reason }
  if not proposed.is_double_sided { @skip(Face { number, side: :back }) }
  @bookcases[number] = proposed
}

pub fn Floor.remove(edit self, number: Int) {
  @skip(Face { number, side: :front })
  @skip(Face { number, side: :back })
  @bookcases.swap_remove(number)
}

pub fn Floor.resize(edit self, room: Room) {
  for number, standing in @bookcases {
    if not room.holds(standing.area()) { fail Refusal.in_the_way(number) }
  }

  @room = room
}

// Makes this face a route's last stop, unless it's a stop already. It leaves the other route.
pub fn Floor.visit(edit self, face: Face, kind: Kind) {
  spec other = other_than(kind)
  claim identical(@bookcases, old @bookcases) and @room == old @room
  claim if is_among(face, @bookcases) and not (old self).route_for(kind).has(face) {
    @route_for(kind) == (old self).route_for(kind) + [face]
      and @route_for(other) == (old self).route_for(other).filter(it => it != face)
  } else {
    identical(self, old self)
  }

  if not is_among(face, @bookcases) or @route_for(kind).has(face) { return }
  @skip(face)
  match kind {
    :regular => @route.push(face)
    :oversize => @oversize_route.push(face)
  }
}

// Takes this face off whichever route it's on.
pub fn Floor.skip(edit self, face: Face) {
  claim not @route.has(face) and not @oversize_route.has(face)
  claim @route == (old @route).filter(it => it != face)
  claim @oversize_route == (old @oversize_route).filter(it => it != face)
  claim identical(@bookcases, old @bookcases) and @room == old @room

  @route.retain(it => it != face)
  @oversize_route.retain(it => it != face)
}

// The other route loses these faces, and no others.
pub fn Floor.set_route(edit self, faces: [Face], kind: Kind) {
  spec other = other_than(kind)
  claim every face: Face {
    @route_for(other).has(face) == ((old self).route_for(other).has(face) and not faces.has(face))
  }

  match kind {
    :regular => @route.clear()
    :oversize => @oversize_route.clear()
  }

  for face in faces { @visit(face, kind) }
}
