// Where a bookcase's faces are on the floor, from the point of view of someone who's reading them.
import ./bookcase { Bookcase, Direction, Side, clockwise, opposite }

pub data Point { x: Int, y: Int }

pub fn Point.moved(self, direction: Direction, feet: Int) -> Point {
  Point { x: @x + direction.dx * feet, y: @y + direction.dy * feet }
}

// The distance by way of the aisles, which run square to the walls.
pub fn Point.distance_to(self, other: Point) -> Int { (@x - other.x).abs() + (@y - other.y).abs() }

// A place that needn't be on a whole foot, such as the pointer's.
pub data Spot { x: F64, y: F64 }

// The front edge of a face. `corner` is the end at the reader's left.
pub data Frontage { corner: Point, facing: Direction, length: Int }

pub fn frontage_of(standing: Bookcase, side: Side) -> Frontage {
  area = standing.area()
  facing = standing.facing_of(side)
  (x, y) = match facing {
    :north => (area.right, area.top)
    :east => (area.right, area.bottom)
    :south => (area.left, area.bottom)
    :west => (area.left, area.top)
  }

  Frontage { corner: Point { x, y }, facing, length: standing.length() }
}

// The way that a reader goes along the face, which is to their right.
pub fn Frontage.heading(self) -> Direction { opposite(clockwise(@facing)) }

// Where a reader stands to browse, from left to right: a foot out, and a foot in from each end.
pub fn Frontage.lane(self) -> List<Point> {
  List.filled_by(max(1, @length - 1), i => @corner.moved(@facing, 1).moved(@heading(), i + 1))
}
