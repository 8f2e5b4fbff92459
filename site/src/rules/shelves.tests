import ./bookcase { Bookcase }
import ./fixtures { back, front, plain_case }
import ./floor { Room }

test "shelves go by the route, then from left to right, and then from the top down" {
  var floor = Floor(Room { width: 20, depth: 10 })
  floor.put(1, Bookcase { ..plain_case(2, [10, 14]), is_double_sided: true })
  floor.put(2, Bookcase { ..plain_case(1, [18]), x: 10, bay_width: 30 })
  floor.set_route([front(2), back(1)], :regular)
  expect along_route(floor, :regular)
      .map(it => "{it.stop} {it.bay} {it.level}: {it.width} by {it.opening}")
    == [
      "0 0 0: 30 by 18.0",
      "1 0 0: 36 by 10.0",
      "1 0 1: 36 by 14.0",
      "1 1 0: 36 by 10.0",
      "1 1 1: 36 by 14.0",
    ]
}

test "a shelf's room is rounded down, and books may be just as tall as its opening" {
  shelf = Shelf { stop: 0, bay: 0, level: 0, width: 35, opening: 12 }
  expect shelf.room_for(12, 85) == 2.47
  expect shelf.room_for(12.1, 85) == 0
}
