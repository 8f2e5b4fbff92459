import ./bookcase { Bookcase }
import ./fixtures { front, plain_case, small_plan }
import ./floor { Room }

fn drawn(leg: Leg) -> Text { corners(leg.points).map(it => "{it.x},{it.y}").join(" ") }

test "a reader goes from left to right along a face, and round the end to its back" {
  legs = legs_of(small_plan().floor, :regular)
  expect legs[..2].map(drawn) == ["5,9 9,9", "9,9 11,9 11,5 5,5"]
  expect drawn(legs[2]).starts_with("5,5 ") and drawn(legs[2]).ends_with(" 21,8")
  expect not legs.any(leg => leg.is_blocked)
}

test "each route has its own line" {
  var floor = small_plan().floor
  floor.set_route([front(2), front(1)], :oversize)
  expect legs_of(floor, :regular).map(drawn) == ["9,5 5,5"]
  expect legs_of(floor, :oversize).map(leg => leg.face) == [front(2), front(1)]
  expect drawn(legs_of(floor, :oversize)[0]) == "17,8 21,8"
}

test "a face that's turned to the wall is blocked, and the walk goes on without it" {
  var floor = small_plan().floor
  floor.put(1, Bookcase { ..floor.bookcase_of(front(1)), y: 0 })
  expect legs_of(floor, :regular).map(leg => leg.is_blocked) == [false, true, false]
}

test "a gap of two feet lets readers by, and a gap of one doesn't" {
  gap = each(1, 2)
  var floor = Floor(Room { width: 12 + gap, depth: 10 })
  floor.put(1, Bookcase { ..plain_case(4, [12]), y: 4, is_double_sided: true })
  floor.set_route(floor.faces(), :regular)
  expect legs_of(floor, :regular)[1].is_blocked == (gap == 1)
}

test "the line never goes through a bookcase or a wall" (places: List<(u8, u8, Direction)>) {
  var floor = Floor(Room { width: 24, depth: 24 })
  for number, (x, y, facing) in places {
    standing = Bookcase {
      ..plain_case(2, [12]),
      x: x % 24,
      y: y % 24,
      facing,
      is_double_sided: true,
    }

    if floor.refusal(number, standing) is none { floor.put(number, standing) }
  }

  floor.set_route(floor.faces(), :regular)
  areas = floor.bookcases.values().map(it => it.area())
  for leg in legs_of(floor, :regular).filter(it => not it.is_blocked) {
    for i, point in leg.points {
      expect 0 < point.x < 24 and 0 < point.y < 24
      expect not areas.any(it => it.left <= point.x <= it.right and it.top <= point.y <= it.bottom)
      expect i == 0 or point.distance_to(leg.points[i - 1]) == 1
    }
  }
}
