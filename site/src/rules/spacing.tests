import random
import ./fixtures { figures, shelves_of }
import ./units { Feet, Height, Inches }

fn counts(subjects: [Figures], openings: [Height], spacing: Spacing = :by_growth) -> List<Size> {
  shelf_counts(subjects, shelves_of(openings), 100, spacing)
}

test "the subject that grows three times as fast gets three times the spare shelves" {
  subjects = [figures(6, growth: 1), figures(6, growth: 3), figures(6, growth: -1)]
  expect counts(subjects, [12; 18]) == [5, 11, 2]
  expect counts(subjects, [12; 18], spacing: :evenly) == [6, 6, 6]
}

test "when tall books are hemmed in, the other subjects still share the rest" {
  subjects = [figures(3, growth: 3, height: 14), figures(3, growth: 1), figures(3, growth: 2)]
  expect counts(subjects, [14, 14, 12, 12, 12, 12, 12, 12, 12, 12]) == [2, 3, 5]
}

test "nobody is given more than a century of room" {
  expect counts([figures(3, growth: 0.06)], [12; 10]) == [3]
}

test "when there are too few shelves, it's the end of the collection that overflows" {
  expect counts([figures(4), figures(4), figures(4)], [12; 3]) == [2, 1, 0]
}

test "a few tall books don't push a long subject off the route" {
  expect counts([figures(5, height: 14), figures(9)], [14, 12, 12, 12, 14]) == [1, 3]
}

test "two tall subjects both give way to a long one, though either would skip ahead if only the other stopped" {
  subjects = [figures(3, height: 14), figures(3, height: 14), figures(12)]
  expect counts(subjects, [12, 12, 12, 12, 14, 14]) == [0, 0, 4]
}

test "books that fit nowhere take no shelves" {
  expect counts([figures(5, growth: 1, height: 30), figures(3)], [12, 12]) == [0, 1]
  expect counts([figures(5, growth: 1)], []) == [0]
  expect counts([], [12]).is_empty()
}

test "a collection that's cut to fill hundreds of shelves exactly is all shelved" (
  seed: u32,
  limit: FillLimit,
  spacing: Spacing,
) {
  var draw = random.new(seed)
  var subjects = List<Figures>(), shelves = List<Shelf>()
  for _ in 0..40 {
    run = List.filled_by(1 + draw.below(20), bay => Shelf {
      stop: 0,
      bay,
      level: 0,
      width: 12 + draw.below(49),
      opening: Inches.units(100 + 20 * draw.below(3)),
    })

    height = run[run.size - 1].opening
    length = run.sum(it => it.room_for(height, limit))
    subjects.push(figures(length, growth: Feet.units(draw.below(300) - 100), height: height))
    shelves.extend(run)
  }

  found = shelf_counts(subjects, shelves, limit, spacing)
  expect pour.pour(subjects, 0, shelves, limit, found).overflow.sum() == 0
}

// The tests below compare the search with trying every way to divide a few shelves among three
// subjects.

type Few = Int where 0 <= it <= 3
type SmallSubject { length: Few, growth: Few, is_tall: Bool }
type SmallShelf { extra_feet: Few, is_tall: Bool }
type SmallRow = List<SmallShelf> where it.size <= 14

fn small_subjects(drawn: [SmallSubject]) -> List<Figures> {
  drawn.map(
    it => figures(
      Feet.units(it.length * 170),
      growth: Feet.units(it.growth * 30),
      height: if it.is_tall { 14 } else { 10 },
    )
  )
}

fn small_shelves(drawn: SmallRow) -> List<Shelf> {
  drawn.map(it => Shelf {
    stop: 0,
    bay: 0,
    level: 0,
    width: 12 + 12 * it.extra_feet,
    opening: if it.is_tall { 14 } else { 10 },
  })
}

fn every_division(total: Size) -> List<List<Size>> {
  var divisions = List<List<Size>>()
  for first in 0..=total {
    for second in 0..=total - first { divisions.push([first, second, total - first - second]) }
  }

  divisions
}

fn overflows(subjects: [Figures], shelves: [Shelf], division: [Size], years: Int) -> List<Feet> {
  List.filled_by(subjects.size, i => {
    start = division[..i].sum()
    room = shelves[start..start + division[i]].sum(it => it.room_for(subjects[i].height, 100))
    max(0, subjects[i].length_after(years) - room)
  })
}

fn years_lasted(subjects: [Figures], shelves: [Shelf], division: [Size]) -> Int {
  for years in 0..100 {
    if overflows(subjects, shelves, division, years).any(length => length > 0) { return years }
  }

  100
}

test "no other division puts off the first overflow for longer, up to a century" (
  drawn: [SmallSubject; 3],
  row: SmallRow,
) {
  (subjects, shelves) = (small_subjects(drawn), small_shelves(row))
  best = every_division(shelves.size).map(it => years_lasted(subjects, shelves, it)).max()
  expect best == years_lasted(subjects, shelves, shelf_counts(subjects, shelves, 100, :by_growth))
}

test "no subject's overflow today could be less, unless another's were more" (
  drawn: [SmallSubject; 3],
  row: SmallRow,
  spacing: Spacing,
) {
  (subjects, shelves) = (small_subjects(drawn), small_shelves(row))
  found = overflows(subjects, shelves, shelf_counts(subjects, shelves, 100, spacing), 0)
  for division in every_division(shelves.size) {
    other = overflows(subjects, shelves, division, 0)
    expect other == found or any i in 0..3 { other[i] > found[i] }
  }
}

// A subject is only cut short by the end of the route, or by a shelf that's too low for it.
fn stops_for_cause(subjects: [Figures], shelves: [Shelf], division: [Size]) -> Bool {
  left_over = overflows(subjects, shelves, division, 0)
  every i, it in subjects {
    left_over[i] == 0 or (shelves.get(division[..=i].sum())?.opening else 0) < it.height
  }
}

test "no way of stopping tall books at low shelves leaves fewer feet in boxes today" (
  drawn: [SmallSubject; 3],
  spacing: Spacing,
) {
  subjects = small_subjects(drawn)
  for tall_ones in 0..64 {
    shelves = shelves_of(List.filled_by(6, i => if tall_ones & (1 << i) == 0 { 10 } else { 14 }))
    found = overflows(subjects, shelves, shelf_counts(subjects, shelves, 100, spacing), 0)
    for division in every_division(shelves.size) {
      if stops_for_cause(subjects, shelves, division) {
        expect found.sum() <= overflows(subjects, shelves, division, 0).sum()
      }
    }
  }
}

fn usable_counts(subjects: [Figures], shelves: [Shelf], division: [Size]) -> List<Int> {
  List.filled_by(subjects.size, i => {
    start = division[..i].sum()
    shelves[start..start + division[i]].count(it => subjects[i].height <= it.opening)
  })
}

test "evenly, each new subject in turn gets one shelf, just if that boxes no more of anyone's books" (
  drawn: [SmallSubject; 3],
  row: SmallRow,
  emptied: [Bool; 3],
) {
  subjects = small_subjects(List.filled_by(3, i => SmallSubject {
    ..drawn[i],
    length: if emptied[i] { 0 } else { drawn[i].length },
  }))

  // What would be in boxes if no subject were growing, and so none were owed a first shelf.
  standing_still = subjects.map(it => Figures { ..it, growth: 0 })
  for size in 0..=row.size {
    shelves = small_shelves(row[..size])
    boxed = overflows(subjects, shelves, shelf_counts(standing_still, shelves, 100, :evenly), 0)
    found = shelf_counts(subjects, shelves, 100, :evenly)
    expect overflows(subjects, shelves, found, 0) == boxed

    var choices = every_division(size).filter(division => {
      other = overflows(subjects, shelves, division, 0)
      every i in 0..3 { other[i] <= boxed[i] }
    })

    for i, it in subjects {
      if it.length > 0 { continue }
      with_shelf = choices.filter(division => usable_counts(subjects, shelves, division)[i] > 0)
      is_owed = it.growth > 0 and not with_shelf.is_empty()
      expect usable_counts(subjects, shelves, found)[i] == if is_owed { 1 } else { 0 }
      if is_owed { choices = with_shelf }
    }
  }
}

// The proofs say that the search ends, but not how soon. Each of these takes it a different way.
test "a thousand subjects are spaced in seconds, whether or not they're tall and whether or not they fit" {
  set_time_limit(60s)
  (spacing, tall_percent, most_feet) = each(
    (Spacing.evenly, 0, 30),
    (:evenly, 10, 15),
    (:by_growth, 10, 15),
    (:by_growth, 25, 30),
    (:by_growth, 0, 90),
  )
  var draw = random.new(1)
  subjects = List.filled_by(
    1000,
    _ => figures(
      Feet.units(draw.below(100 * most_feet)),
      growth: Feet.units(draw.below(100) - 10),
      height: if draw.below(100) < tall_percent { 14 } else { 10 },
    ),
  )
  shelves = shelves_of(List.filled_by(9000, i => if i % 7 == 6 { 15 } else { 11 }))
  found = shelf_counts(subjects, shelves, 85, spacing)
  expect (pour.pour(subjects, 0, shelves, 85, found).overflow.sum() == 0)
    == (most_feet == 15 or (most_feet == 30 and tall_percent == 0))
}

test "a thousand subjects, half of them new, are spaced in seconds, and the earliest get the shelves" {
  set_time_limit(60s)
  spare = each(0, 123, 500)
  subjects = List.filled_by(1000, i => figures(if i % 2 == 0 { 0 } else { 51 }, growth: 1))
  expect counts(subjects, List.filled(8500 + spare, 11), spacing: :evenly)
    == List.filled_by(1000, i => if i % 2 == 1 { 17 } else if i / 2 < spare { 1 } else { 0 })
}
