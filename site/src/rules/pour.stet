// Pours the subjects onto the shelves. The page's three rules are claimed here, and they hold
// however many shelves each subject is offered, so they don't depend on the search in spacing.stet.
// `figures` has each subject's books of the route's kind, in call number order.
import ./shelves { FillLimit, Shelf, room_on }
import ./subject { Figures, Years }
import ./units { Feet, Height }

// What's on one shelf. `subject` is a place in the collection. A shelf that's too low for
// its subject is skipped, and has a length of 0.
pub data Load { subject: Size, length: Feet }

// `loads` follows the shelves, and stops where the spare ones begin. `overflow` has each subject's
// length that found no shelf.
pub data Shelving { loads: List<Load>, overflow: List<Feet> }

// Subjects stay in order along the route.
pub spec fn is_in_order(loads: [Load]) -> Bool {
  every later in 0..loads.size {
    every earlier in 0..later { loads[earlier].subject <= loads[later].subject }
  }
}

pub spec fn shelved(loads: [Load], subject: Int) -> Int {
  loads.sum(load => if load.subject == subject { load.length.units } else { 0 })
}

// The books are no taller than the opening, and stop at the limit. The two lengths are compared in
// hundredths of an inch.
pub spec fn fits(length: Feet, height: Height, shelf: Shelf, limit: Int) -> Bool {
  (length == 0 or height <= shelf.opening) and 0 <= length.units * 12 <= shelf.width * limit
}

// Where a subject's section begins, if each one has the next `counts[i]` shelves.
pub spec fn start_of(counts: [Size], index: Int) -> Int {
  require 0 <= index <= counts.size

  counts[..index].sum()
}

// The shelves of that section, as far as there are any.
pub spec fn offered(shelves: [Shelf], counts: [Size], index: Int) -> [Shelf] {
  require 0 <= index < counts.size

  shelves[
    min(start_of(counts, index), shelves.size)..min(start_of(counts, index + 1), shelves.size)
  ]
}

pub spec fn keeps_to(loads: [Load], counts: [Size]) -> Bool {
  every at, load in loads {
    load.subject < counts.size
      and start_of(counts, load.subject) <= at < start_of(counts, load.subject + 1)
  }
}

// A shelf has a subject's load just if it's in that subject's section.
pub proof fn load_is_in_section(
  loads: [Load],
  shelves: [Shelf],
  counts: [Size],
  at: Int,
  index: Int,
) {
  require loads.size == min(counts.sum(), shelves.size) and keeps_to(loads, counts)
  require 0 <= at < shelves.size and 0 <= index < counts.size
  require every other, shelf in shelves { other == at or shelf != shelves[at] }
  claim offered(shelves, counts, index).has(shelves[at])
    == (at < loads.size and loads[at].subject == index)

  // No shelf is listed twice, so its place decides which section has it.
  prove offered(shelves, counts, index).has(shelves[at])
    == (start_of(counts, index) <= at < start_of(counts, index + 1))
}

// How much of a subject these shelves have no room for, in hundredths of a foot.
pub spec fn shortfall(books: Figures, years: Years, shelves: [Shelf], limit: FillLimit) -> Int {
  max(0, books.length_after(years).units - room_on(shelves, books.height, limit))
}

// Gives each subject the next `counts[i]` shelves, for the length that it has after `years`.
pub fn pour(
  figures: [Figures],
  years: Years,
  shelves: [Shelf],
  limit: FillLimit,
  counts: [Size],
) -> Shelving {
  require counts.size == figures.size
  claim result.loads.size <= shelves.size and result.overflow.size == figures.size
  claim is_in_order(result.loads)
  claim every i, books in figures {
    result.overflow[i] >= 0
      and shelved(result.loads, i) + result.overflow[i].units == books.length_after(years).units
  }

  claim result.loads.sum(load => load.length.units) + result.overflow.sum(it => it.units)
    == figures.sum(books => books.length_after(years).units)

  claim every i, load in result.loads {
    load.subject < figures.size
      and fits(load.length, figures[load.subject].height, shelves[i], limit)
  }

  // A subject overflows by just what its own shelves have no room for.
  claim every i, books in figures {
    result.overflow[i].units == shortfall(books, years, offered(shelves, counts, i), limit)
  }

  // Each section's shelves have its subject, and no other.
  claim result.loads.size == min(counts.sum(), shelves.size) and keeps_to(result.loads, counts)

  var loads = List<Load>(), overflow = List<Feet>()
  for index, books in figures {
    invariant is_in_order(loads) and every load in loads { load.subject < index }

    // Each subject that's been poured is all accounted for.
    invariant every i in 0..index {
      shelved(loads, i) + overflow[i].units == figures[i].length_after(years).units
    }

    invariant loads.size == min(start_of(counts, index), shelves.size) and keeps_to(loads, counts)
    invariant every i in 0..index {
      overflow[i].units == shortfall(figures[i], years, offered(shelves, counts, i), limit)
    }

    start = loads.size
    end = min(start + counts[index], shelves.size)
    (lengths, left_over) =
      spread(books.length_after(years), books.height, shelves[start..end], limit)
    add_loads(edit loads, index, lengths)
    overflow.push(left_over)
  }

  Shelving { loads, overflow }
}

fn add_loads(edit loads: List<Load>, subject: Size, lengths: [Feet]) {
  claim loads == old loads + lengths.map(length => Load { subject, length })
  claim every other: Int {
    shelved(loads, other)
      == shelved(old loads, other) + if other == subject { lengths.sum(it => it.units) } else { 0 }
  }

  for length in lengths { loads.push(Load { subject, length }) }
}

// Fills the shelves about equally, so that each has its share of the room to grow. Returns each
// one's length, and what's left over.
fn spread(length: Feet, height: Height, shelves: [Shelf], limit: FillLimit) -> (List<Feet>, Feet) {
  require length >= 0
  claim result.0.size == shelves.size
  claim every i, placed in result.0 { fits(placed, height, shelves[i], limit) }
  claim result.0.sum(placed => placed.units) + result.1.units == length.units

  // No book is left over while one of its own shelves could take it.
  claim result.1.units
    == max(0, length.units - shelves.sum(shelf => shelf.room_for(height, limit).units))

  var lengths = List<Feet>()
  var left = length.units
  var room_left = shelves.sum(shelf => shelf.room_for(height, limit).units)
  spec excess = max(0, left - room_left)
  for i, shelf in shelves {
    invariant room_left == shelves[i..].sum(later => later.room_for(height, limit).units)
    invariant left >= 0 and max(0, left - room_left) == excess

    room = shelf.room_for(height, limit).units
    share = share_of(left, room, room_left)
    lengths.push(Feet.units(share))
    left -= share
    room_left -= room
  }

  (lengths, Feet.units(left))
}

// How much of `length` goes on a shelf that has `room` out of `all_room`.
fn share_of(length: Int, room: Int, all_room: Int) -> Int {
  require length >= 0 and 0 <= room <= all_room
  claim 0 <= result <= min(length, room)
  claim if length >= all_room { result == room } else { length - result <= all_room - room }

  if length >= all_room { room } else { length * room / all_room }
}
