// The line that a reader walks to follow a route, going round whatever is in the way.
import ./bookcase { Direction }
import ./floor { Face, Floor }
import ./frontage { Point, frontage_of }
import ./kind { Kind }

// The way to one stop, and then along it, a foot at a time. If the face is obstructed, or there's
// no way to it from the stop before, `is_blocked` is true and the line has a gap.
pub data Leg { face: Face, points: List<Point>, is_blocked: Bool }

// The costs keep the line straight, and off the lanes where either route is drawn already.
const turn_cost = 2

table Ground | cost: Int {
  open       | 1
  lane       | 3
  solid      | 0
}

// What's at each whole foot of the room, row by row. The walls and the edges of the bookcases are
// solid, so a gap has to be two feet wide for anyone to pass.
type Grid { columns: Int, rows: Int, ground: List<Ground> }

type Step { to: Point, heading: Direction, cost: Int, estimate: Int }

pub fn legs_of(floor: Floor, kind: Kind) -> List<Leg> {
  var grid = grid_of(floor)
  for face in floor.route + floor.oversize_route {
    for point in frontage_of(floor.bookcase_of(face), face.side).lane() {
      if grid.at(point) == :open { grid.ground[grid.index_of(point)] = :lane }
    }
  }

  var legs = List<Leg>()
  var last: (Point, Direction)? = none
  for face in floor.route_for(kind) {
    edge = frontage_of(floor.bookcase_of(face), face.side)
    lane = edge.lane()
    is_clear = lane.all(point => grid.at(point) != :solid)
    var approach: List<Point>? = none
    if is_clear {
      (from, heading) = last else (lane[0], edge.heading())
      approach = grid.way(from, heading, lane[0])
      last = (lane[lane.size - 1], edge.heading())
    }

    legs.push(Leg { face, points: (approach else []) + lane, is_blocked: approach is none })
  }

  legs
}

fn grid_of(floor: Floor) -> Grid {
  (columns, rows) = (floor.room.width + 1, floor.room.depth + 1)
  var grid = Grid { columns, rows, ground: List.filled(columns * rows, Ground.open) }
  for _, standing in floor.bookcases {
    area = standing.area()
    for y in area.top..=area.bottom {
      for x in area.left..=area.right { grid.ground[y * columns + x] = :solid }
    }
  }

  grid
}

fn Grid.index_of(self, point: Point) -> Int { point.y * @columns + point.x }

fn Grid.at(self, point: Point) -> Ground {
  is_inside = 0 < point.x < @columns - 1 and 0 < point.y < @rows - 1
  if is_inside { @ground[@index_of(point)] } else { :solid }
}

// The points from `from` up to but not including `goal`, by an A* search.
fn Grid.way(self, from: Point, heading: Direction, goal: Point) -> List<Point>? {
  var arrivals = Map<Int, Direction>()
  var frontier = Heap<Step>()
  frontier.push(Step { to: from, heading, cost: 0, estimate: 0 }, is_likelier)
  loop {
    step = try frontier.pop(is_likelier)
    if arrivals.has(@index_of(step.to)) { continue }
    arrivals[@index_of(step.to)] = step.heading
    if step.to == goal { return @retrace(arrivals, from, goal) }

    for direction in Direction.all {
      to = step.to.moved(direction, 1)
      if @at(to) == :solid or arrivals.has(@index_of(to)) { continue }
      cost = step.cost + @at(to).cost + if direction == step.heading { 0 } else { turn_cost }
      frontier.push(
        Step { to, heading: direction, cost, estimate: cost + to.distance_to(goal) },
        is_likelier,
      )
    }
  }
}

fn is_likelier(a: Step, b: Step) -> Bool { a.estimate < b.estimate }

fn Grid.retrace(self, arrivals: Map<Int, Direction>, from: Point, goal: Point) -> List<Point> {
  var points = List<Point>(), point = goal
  while point != from {
    heading = arrivals.get(@index_of(point)) else panic("the search came this way")
    point = point.moved(heading, -1)
    points.push(point)
  }

  points.reversed()
}

// The points where a line begins, turns and ends.
pub fn corners(points: [Point]) -> List<Point> {
  var kept = List<Point>()
  for i, point in points {
    is_straight = 0 < i < points.size - 1
      and points[i - 1].x + points[i + 1].x == 2 * point.x
      and points[i - 1].y + points[i + 1].y == 2 * point.y
    if not is_straight { kept.push(point) }
  }

  kept
}
