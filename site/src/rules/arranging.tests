import ./fixtures { plain_case }

const room = Room { width: 20, depth: 10 }

test "new bookcases leave aisles while they can, and are refused once nothing fits" {
  var floor = Floor(room)
  wanted = Bookcase { ..plain_case(4, [12]), is_double_sided: true }
  expect List.filled_by(4, _ => add(edit floor, wanted)) == [1, 2, 3, 4]
  expect floor.bookcases.values().map(it => "{it.x},{it.y}") == ["3,3", "1,6", "0,0", "0,8"]
  expect add(edit floor, wanted) fails :no_space
}

test "a new bookcase is turned if it only fits that way" {
  var floor = Floor(Room { width: 10, depth: 20 })
  number = add(edit floor, plain_case(4, [12]))
  expect floor.bookcases.get(number)?.facing == :west
}

test "a move stops at the walls" {
  expect moved(plain_case(2, [12]), 99, -5, room).area()
    == Area { left: 14, top: 0, right: 20, bottom: 1 }
}

test "a bookcase turns about its middle, and four turns bring it back" {
  start = Bookcase { ..plain_case(2, [12]), x: 6, y: 4 }
  var standing = turned(start, room)
  expect standing.area() == Area { left: 8, top: 2, right: 9, bottom: 8 }
  for _ in 0..3 { standing = turned(standing, room) }
  expect standing == start
}
