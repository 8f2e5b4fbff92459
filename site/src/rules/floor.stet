// The room, the bookcases in it, and the order in which readers walk past them.
import json { Json }
import ./bookcase { Area, Bookcase, Side, max_room_feet }

pub type RoomFeet = Int where 10 <= it <= max_room_feet, "Enter from 10 to 200 feet."

pub data Room is Json { width: RoomFeet, depth: RoomFeet }

spec fn Room.has_square(self, x: Int, y: Int) -> Bool { 0 <= x < @width and 0 <= y < @depth }

pub fn Room.holds(self, area: Area) -> Bool {
  claim every x: Int {
    every y: Int {
      if result and area.has_square(x, y) { @has_square(x, y) }
    }
  }

  // An area is only refused if its first or its last square foot is past a wall.
  claim result
    or not (@has_square(area.left, area.top) and @has_square(area.right - 1, area.bottom - 1))

  area.left >= 0 and area.top >= 0 and area.right <= @width and area.bottom <= @depth
}

// One side of the bookcase that has this number.
pub data Face is Json { number: Int, side: Side }

pub fn Face.name(self) -> Text { "{@number}{@side.letter}" }

pub type Refusal = outside_room | in_the_way(number: Int) | no_space

pub fn Refusal.explanation(self) -> Text {
  match self {
    :outside_room => "That would go through a wall."
    :in_the_way(number) => "Bookcase {number} is in the way."
    :no_space => "There's no space on the floor for that bookcase."
  }
}

pub type Floor {
  pub readonly room: Room,
  pub readonly bookcases: Map<Int, Bookcase>,
  pub readonly route: List<Face>,
}
  claim every _, standing in @bookcases { @room.holds(standing.area()) }
  // allow(slow-guard): A room has space for only so many bookcases.
  claim every a, first in @bookcases {
    every b, second in @bookcases { a == b or not first.area().overlaps(second.area()) }
  }
  // The route passes only faces that exist, and none twice, so no shelf is counted twice.
  claim every face in @route { is_among(face, @bookcases) }
  // allow(slow-guard): The route has at most two faces for each bookcase.
  claim every later in 0..@route.size {
    every earlier in 0..later { @route[earlier] != @route[later] }
  }

pub Floor is Json

fn is_among(face: Face, bookcases: Map<Int, Bookcase>) -> Bool {
  bookcases.get(face.number) is some(standing) and standing.has_side(face.side)
}

pub fn Floor.new(room: Room) -> Floor { Floor { room, bookcases: Map(), route: [] } }

// Every face, whether or not the route passes it.
pub fn Floor.faces(self) -> List<Face> {
  var faces = List<Face>()
  for number, standing in @bookcases {
    for side in standing.sides() { faces.push(Face { number, side }) }
  }

  faces.sorted_by(face => face.number)
}

pub fn Floor.bookcase_of(self, face: Face) -> read Bookcase {
  @bookcases.get(face.number) else panic("the face isn't on this floor")
}

// Why the bookcase with this number couldn't stand as `proposed` does, or none if it could.
pub fn Floor.refusal(self, number: Int, proposed: Bookcase) -> Refusal? {
  claim (result is none)
    == (@room.holds(proposed.area()) and every other, standing in @bookcases {
      other == number or not standing.area().overlaps(proposed.area())
    })

  area = proposed.area()
  if not @room.holds(area) { return :outside_room }
  for other, standing in @bookcases {
    if other != number and standing.area().overlaps(area) { return :in_the_way(other) }
  }

  none
}

// Adds, moves or changes a bookcase. If it loses its back, so does the route.
pub fn Floor.put(edit self, number: Int, proposed: Bookcase) {
  claim succeeds == (old @refusal(number, proposed) is none)
  claim if fails { identical(self, old self) } else { @bookcases.get(number) == proposed }

  if @refusal(number, proposed) is some(reason) { fail reason }
  if not proposed.is_double_sided { @skip(Face { number, side: :back }) }
  @bookcases[number] = proposed
}

pub fn Floor.remove(edit self, number: Int) {
  @skip(Face { number, side: :front })
  @skip(Face { number, side: :back })
  @bookcases.swap_remove(number)
}

pub fn Floor.resize(edit self, room: Room) {
  for number, standing in @bookcases {
    if not room.holds(standing.area()) { fail Refusal.in_the_way(number) }
  }

  @room = room
}

// Makes this face the route's last stop, unless it's a stop already.
pub fn Floor.visit(edit self, face: Face) {
  if is_among(face, @bookcases) and not @route.has(face) { @route.push(face) }
}

// Takes this face off the route.
pub fn Floor.skip(edit self, face: Face) {
  claim not @route.has(face)
  claim identical(@bookcases, old @bookcases) and @room == old @room

  if @route.find(face) is some(stop) { @route.remove(stop) }
}

pub fn Floor.set_route(edit self, faces: [Face]) {
  @route.clear()
  for face in faces { @visit(face) }
}
