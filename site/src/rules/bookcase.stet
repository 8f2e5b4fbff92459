// One bookcase: its shelves, and the patch of floor that it stands on. Places on the floor are in
// whole feet, east and south of the room's north-west corner.
import json { Json }
import ./units { Height }

pub const max_room_feet = 200
pub const max_bays = 20
pub const max_shelves = 10

pub type Coordinate = Int where -1_000 <= it <= 1_000
pub type Bays = Int where 1 <= it <= max_bays, "Enter from 1 to 20 bays."
pub type BayWidth = Int where 12 <= it <= 60, "Enter a width from 12 to 60 inches."
pub type Openings = List<Height> where 1 <= it.size <= max_shelves

pub table Direction | dx: Int | dy: Int {
  north             | 0       | -1
  east              | 1       | 0
  south             | 0       | 1
  west              | -1      | 0
}

pub Direction is Json

pub table clockwise(direction: Direction) -> Direction {
  :north => :east
  :east  => :south
  :south => :west
  :west  => :north
}

pub fn opposite(direction: Direction) -> Direction { clockwise(clockwise(direction)) }

pub table Side | letter: Str {
  front        | "A"
  back         | "B"
}

pub Side is Json

pub data Area { left: Int, top: Int, right: Int, bottom: Int }

pub spec fn Area.has_square(self, x: Int, y: Int) -> Bool {
  @left <= x < @right and @top <= y < @bottom
}

// Areas that only touch don't overlap.
pub fn Area.overlaps(self, other: Area) -> Bool {
  // No square foot is in two areas that are said to be apart.
  claim result or every x: Int {
    every y: Int { not (@has_square(x, y) and other.has_square(x, y)) }
  }

  // And those that are said to overlap do share one, unless either has none.
  spec west = max(@left, other.left)
  spec north = max(@top, other.top)
  claim if result and @has_square(@left, @top) and other.has_square(other.left, other.top) {
    @has_square(west, north) and other.has_square(west, north)
  }

  @left < other.right and other.left < @right and @top < other.bottom and other.top < @bottom
}

// A bay is one upright stack of shelves, `bay_width` inches wide. Every bay has the same
// `openings`, which are listed from the top down. `x` and `y` are the north-west corner.
pub data Bookcase is Json {
  x: Coordinate = 0,
  y: Coordinate = 0,
  facing: Direction = :south,
  is_double_sided: Bool = false,
  bays: Bays,
  bay_width: BayWidth = 36,
  openings: Openings,
}

pub fn Bookcase.has_side(self, side: Side) -> Bool { side == :front or @is_double_sided }

pub fn Bookcase.sides(self) -> List<Side> { Side.all.filter(side => @has_side(side)) }

pub fn Bookcase.facing_of(self, side: Side) -> Direction {
  if side == :front { @facing } else { opposite(@facing) }
}

// The feet of floor that the bookcase takes along its length, rounded up.
pub fn Bookcase.length(self) -> Int { (@bays * @bay_width + 11) / 12 }

// Each side is a foot deep.
pub fn Bookcase.depth(self) -> Int {
  if @is_double_sided { 2 } else { 1 }
}

pub fn Bookcase.area(self) -> Area {
  // The area takes in every bay and both sides, with less than a foot to spare.
  spec wide = result.right - result.left
  spec deep = result.bottom - result.top
  spec long = if @facing.dx == 0 { wide } else { deep }
  spec short = if @facing.dx == 0 { deep } else { wide }
  claim result.left == @x and result.top == @y and short == if @is_double_sided { 2 } else { 1 }
  claim 12 * (long - 1) < @bays * @bay_width <= 12 * long

  (across, down) = if @facing is :north | :south {
    (@length(), @depth())
  } else {
    (@depth(), @length())
  }

  Area { left: @x, top: @y, right: @x + across, bottom: @y + down }
}

pub fn Bookcase.set_opening(edit self, level: Size, opening: Height) {
  if level < @openings.size { @openings[level] = opening }
}

// The new shelf goes at the bottom, and is like the one above it.
pub fn Bookcase.add_shelf(edit self) {
  if @openings.size < max_shelves { @openings.push(@openings[@openings.size - 1]) }
}

pub fn Bookcase.remove_shelf(edit self) {
  if @openings.size > 1 { @openings.pop() }
}
