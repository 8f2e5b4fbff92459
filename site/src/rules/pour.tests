import ./fixtures { figures, shelves_of }

fn described(shelving: Shelving) -> List<Text> {
  shelving.loads.map(it => "{it.subject}: {it.length}")
}

test "each subject is spread evenly over its own shelves, and the rest are spare" {
  shelving = pour([figures(4), figures(1)], 0, shelves_of([12, 12, 12, 12, 12]), 100, [3, 1])
  expect described(shelving) == ["0: 1.33", "0: 1.33", "0: 1.34", "1: 1.00"]
  expect shelving.overflow == [0, 0]
}

test "tall books skip a low shelf, and what's past the limit overflows" {
  shelving = pour([figures(4, growth: 1, height: 14)], 2, shelves_of([14, 13.9, 20]), 80, [3])
  expect described(shelving) == ["0: 2.40", "0: 0.00", "0: 2.40"]
  expect shelving.overflow == [1.2]
}

test "a wider shelf takes a larger share" {
  var shelves = shelves_of([12, 12])
  shelves[0].width = 12
  expect described(pour([figures(2)], 0, shelves, 100, [2])) == ["0: 0.50", "0: 1.50"]
}

test "subjects that are offered shelves that don't exist overflow" {
  shelving = pour([figures(4), figures(1)], 0, shelves_of([12]), 100, [9, 9])
  expect described(shelving) == ["0: 3.00"]
  expect shelving.overflow == [1, 1]
}
