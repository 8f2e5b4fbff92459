// Every way in which the shelves could be divided. Only claims use this, to say that the page finds
// one that works whenever there is one.
import ./pour { Load, fits, is_in_order, offered, shelved }
import ./shelves { FillLimit, Shelf, room_on }
import ./subject { Figures, Years }
import ./units { Height }

// A way to divide the shelves, in which subject `i` has those from `cuts[i]` up to `cuts[i + 1]`.
pub spec data Division { cuts: List<Int> }

// Each subject's part has room for all of its books, both today and after `years`.
pub spec fn Division.holds(
  self,
  figures: [Figures],
  years: Years,
  shelves: [Shelf],
  limit: FillLimit,
) -> Bool {
  @cuts.size == figures.size + 1 and @cuts[0] >= 0 and every i, books in figures {
    0 <= @cuts[i] <= @cuts[i + 1] <= shelves.size
      and max(books.length, books.length_after(years)).units
        <= room_on(shelves[@cuts[i]..@cuts[i + 1]], books.height, limit)
  }
}

pub spec fn can_hold(figures: [Figures], years: Years, shelves: [Shelf], limit: FillLimit) -> Bool {
  any division: Division { division.holds(figures, years, shelves, limit) }
}

// The room that one subject has, if each has the next `counts[i]` shelves.
pub spec fn room_of(
  index: Int,
  counts: [Size],
  figures: [Figures],
  shelves: [Shelf],
  limit: FillLimit,
) -> Int {
  require 0 <= index < counts.size == figures.size

  room_on(offered(shelves, counts, index), figures[index].height, limit)
}

// The room that one subject's part has.
pub spec fn Division.room_of(
  self,
  index: Int,
  figures: [Figures],
  shelves: [Shelf],
  limit: FillLimit,
) -> Int {
  require 0 <= index < figures.size and @divides(figures, shelves)

  room_on(shelves[@cuts[index]..@cuts[index + 1]], figures[index].height, limit)
}

pub spec fn Division.divides(self, figures: [Figures], shelves: [Shelf]) -> Bool {
  @cuts.size == figures.size + 1
    and @cuts[0] >= 0
    and every i in 0..figures.size { 0 <= @cuts[i] <= @cuts[i + 1] <= shelves.size }
}

// The division leaves no more of any subject's present books in boxes than `counts` does.
pub spec fn Division.boxes_no_more(
  self,
  counts: [Size],
  figures: [Figures],
  shelves: [Shelf],
  limit: FillLimit,
) -> Bool {
  counts.size == figures.size and @divides(figures, shelves) and every i, books in figures {
    min(books.length.units, room_of(i, counts, figures, shelves, limit))
      <= @room_of(i, figures, shelves, limit)
  }
}

// No division leaves less of one subject in boxes today, unless it leaves more of another. So no
// book is in a box for the sake of a first shelf, or of room to grow.
pub spec fn boxes_no_book_needlessly(
  counts: [Size],
  figures: [Figures],
  shelves: [Shelf],
  limit: FillLimit,
) -> Bool {
  counts.size == figures.size and every other: Division {
    every i, books in figures {
      if other.boxes_no_more(counts, figures, shelves, limit) {
        min(books.length.units, other.room_of(i, figures, shelves, limit))
          <= room_of(i, counts, figures, shelves, limit)
      }
    }
  }
}

// The library is just starting this subject.
pub spec fn is_new(books: Figures) -> Bool { books.length == 0 and books.growth > 0 }

// A new subject only goes without a shelf if giving it one would put more of someone's books in
// boxes, or leave an earlier new subject without its own.
pub spec fn gives_first_shelves(
  counts: [Size],
  figures: [Figures],
  shelves: [Shelf],
  limit: FillLimit,
) -> Bool {
  counts.size == figures.size and every other: Division {
    every i, books in figures {
      if is_new(books)
          and room_of(i, counts, figures, shelves, limit) == 0
          and other.boxes_no_more(counts, figures, shelves, limit)
          and other.room_of(i, figures, shelves, limit) > 0 {
        any earlier in 0..i {
          is_new(figures[earlier])
            and room_of(earlier, counts, figures, shelves, limit) > 0
            and other.room_of(earlier, figures, shelves, limit) == 0
        }
      }
    }
  }
}

// These loads have all of today's books, and keep the page's three rules.
pub spec fn shelves_everything(
  loads: [Load],
  figures: [Figures],
  shelves: [Shelf],
  limit: FillLimit,
) -> Bool {
  loads.size <= shelves.size
    and is_in_order(loads)
    and (every i, books in figures { shelved(loads, i) == books.length.units })
    and every i, load in loads {
      load.subject < figures.size
        and fits(load.length, figures[load.subject].height, shelves[i], limit)
    }
}

// However the books might be shelved by those rules, a division holds them too.
pub proof fn division_of(loads: [Load], figures: [Figures], shelves: [Shelf], limit: FillLimit) {
  require shelves_everything(loads, figures, shelves, limit)
  claim can_hold(figures, 0, shelves, limit)

  spec cuts = range_list(0, figures.size + 1).map(i => first_load(loads, i))
  prove every i, books in figures {
    0 <= cuts[i] <= cuts[i + 1] <= loads.size
      and shelved(loads, i) <= room_on(shelves[cuts[i]..cuts[i + 1]], books.height, limit)
  } by {
    shelved_within(loads, i, books.height, shelves, limit, cuts[i], cuts[i + 1])
  }

  prove Division { cuts }.holds(figures, 0, shelves, limit)
}

spec fn first_load(loads: [Load], subject: Int) -> Int {
  loads.find_where(load => load.subject >= subject) else loads.size
}

proof fn shelved_within(
  loads: [Load],
  subject: Int,
  height: Height,
  shelves: [Shelf],
  limit: FillLimit,
  start: Int,
  end: Int,
) {
  require 0 <= start <= end <= loads.size <= shelves.size
  require every i, load in loads {
    if load.subject == subject {
      start <= i < end and fits(load.length, height, shelves[i], limit)
    }
  }

  claim shelved(loads, subject) <= room_on(shelves[start..end], height, limit)

  spec last = loads.size - 1
  if last >= 0 {
    shelved_within(loads[..last], subject, height, shelves, limit, min(start, last), min(end, last))
  }
}
