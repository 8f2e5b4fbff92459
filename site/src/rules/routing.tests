import ./fixtures { back, front, small_plan }
import ./sample

test "a spot belongs to the face that it's on, or just in front of" {
  floor = small_plan().floor
  found =
    [4.5, 5.0, 6.9, 7.1, 9.0, 9.5].map(y => face_at(floor, Spot { x: 6.0, y })?.name() else "")
  expect found == ["", "1B", "1B", "1A", "1A", ""]
  expect face_at(floor, Spot { x: 10.5, y: 7.5 }) is none
}

test "one long stroke meets every face on its way" {
  crossed =
    faces_crossed(sample.plan(2027).floor, Spot { x: 15.0, y: 9.0 }, Spot { x: 0.5, y: 9.0 })
  expect crossed.map(face => face.name()) == ["3B", "3A", "2B", "2A", "1A"]
}

test "what's drawn goes in where it began, and the rest keep their order" {
  route = [1, 2, 3, 4].map(front)
  expect redrawn(route, [3, 9, 1].map(front)) == [2, 3, 9, 1, 4].map(front)
  expect redrawn(route, [9, 2].map(front)) == [1, 3, 4, 9, 2].map(front)
  expect redrawn(route, []) == route
}

test "a range that was left out is worked back in between its neighbors" {
  whole = sample.plan(2027).floor
  var floor = copy whole
  number = each(1..=12)
  floor.skip(front(number))
  floor.skip(back(number))
  work_in(edit floor)
  expect floor.route == whole.route
}

test "only a face that's on neither route is left out, and it's worked into the main one" {
  var floor = small_plan().floor
  floor.visit(back(1), :oversize)
  floor.skip(front(1))
  expect left_out(floor) == [front(1)]
  work_in(edit floor)
  expect floor.route == [front(1), front(2)] and floor.oversize_route == [back(1)]
}
