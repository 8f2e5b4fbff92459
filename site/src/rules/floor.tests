import ./fixtures { back, front, plain_case }

fn two_cases() -> Floor {
  var floor = Floor(Room { width: 20, depth: 10 })
  floor.put(1, Bookcase { ..plain_case(2, [12]), is_double_sided: true })
  floor.put(2, Bookcase { ..plain_case(2, [12]), x: 10 })
  floor.set_route([back(1), front(2), front(1)], :regular)
  floor
}

test "a bookcase may touch a wall or a neighbor, but can't go through either" {
  var floor = two_cases()
  floor.put(2, Bookcase { ..plain_case(2, [12]), x: 6 })
  floor.put(2, Bookcase { ..plain_case(2, [12]), x: 14, y: 9 })
  expect floor.put(2, Bookcase { ..plain_case(2, [12]), x: 5, y: 1 }) fails :in_the_way(1)
  expect floor.put(2, Bookcase { ..plain_case(2, [12]), x: 15 }) fails :outside_room
}

test "a bookcase takes whole feet of floor, and turns with the way that it faces" {
  standing = Bookcase { x: 2, y: 1, facing: :east, bays: 3, bay_width: 30, openings: [12] }
  expect standing.area() == Area { left: 2, top: 1, right: 3, bottom: 9 }
}

test "the walls can't close in on a bookcase" {
  var floor = two_cases()
  floor.resize(Room { width: 16, depth: 10 })
  expect floor.resize(Room { width: 15, depth: 10 }) fails :in_the_way(2)
}

test "the route leaves out repeated faces, and ones that aren't there" {
  var floor = two_cases()
  floor.set_route([front(2), back(2), front(2), front(3), back(1)], :regular)
  expect floor.route == [front(2), back(1)]
  expect floor.faces() == [front(1), back(1), front(2)]
}

test "the route loses a face that's taken away, and keeps the others in order" {
  var floor = two_cases()
  floor.put(1, plain_case(2, [12]))
  expect floor.route == [front(2), front(1)]
  floor.remove(2)
  expect floor.route == [front(1)]
}

test "putting a face on one route takes it off the other" {
  var floor = two_cases()
  floor.visit(front(2), :oversize)
  expect floor.route == [back(1), front(1)] and floor.oversize_route == [front(2)]
  floor.set_route([front(1), front(3), front(2), front(1)], :oversize)
  expect floor.route == [back(1)] and floor.oversize_route == [front(1), front(2)]
  floor.visit(front(1), :regular)
  expect floor.route == [back(1), front(1)] and floor.oversize_route == [front(2)]
  floor.set_route([], :regular)
  expect floor.route.is_empty() and floor.oversize_route == [front(2)]
}

test "the oversize route loses a face that's taken away, and keeps the others in order" {
  var floor = two_cases()
  floor.set_route(copy floor.route, :oversize)
  floor.put(1, plain_case(2, [12]))
  expect floor.oversize_route == [front(2), front(1)]
  floor.remove(2)
  expect floor.oversize_route == [front(1)]
}

test "a saved oversize route isn't read if it shares, repeats or invents a face" {
  var floor = two_cases()
  floor.visit(front(2), :oversize)
  saved = json.encode(floor)
  expect json.try_decode<Floor>(saved) == floor
  faults: [[Face]] = [[front(1)], [front(2), front(2)], [back(2)]]
  faces = faults[each(0..3)]
  expect json.try_decode<Floor>(saved.replace(json.encode([front(2)]), json.encode(faces))) is none
}

test "a saved floor that breaks a rule isn't read" {
  saved = json.encode(two_cases())
  expect json.try_decode<Floor>(saved) == two_cases()
  (good, bad) =
    each((`"x":10`, `"x":3`), (`"x":10`, `"x":19`), (`"back"`, `"front"`), ("true", "false"))
  expect json.try_decode<Floor>(saved.replace(good, bad)) is none
}
