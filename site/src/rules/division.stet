// Every way in which the shelves could be divided. Only claims use this, to say that the page finds
// one that works whenever there is one.
import ./collection { Subject, Years }
import ./pour { Load, fits, is_in_order, shelved }
import ./shelves { FillLimit, Shelf, room_on }
import ./units { Height }

// A way to divide the shelves, in which subject `i` has those from `cuts[i]` up to `cuts[i + 1]`.
pub spec data Division { cuts: List<Int> }

// Each subject's part has room for all of its books, both today and after `years`.
pub spec fn Division.holds(
  self,
  subjects: [Subject],
  years: Years,
  shelves: [Shelf],
  limit: FillLimit,
) -> Bool {
  @cuts.size == subjects.size + 1 and @cuts[0] >= 0 and every i, subject in subjects {
    0 <= @cuts[i] <= @cuts[i + 1] <= shelves.size
      and max(subject.length, subject.length_after(years)).units
        <= room_on(shelves[@cuts[i]..@cuts[i + 1]], subject.height, limit)
  }
}

pub spec fn can_hold(
  subjects: [Subject],
  years: Years,
  shelves: [Shelf],
  limit: FillLimit,
) -> Bool {
  any division: Division { division.holds(subjects, years, shelves, limit) }
}

// These loads have all of today's books, and keep the page's three rules.
pub spec fn shelves_everything(
  loads: [Load],
  subjects: [Subject],
  shelves: [Shelf],
  limit: FillLimit,
) -> Bool {
  loads.size <= shelves.size
    and is_in_order(loads)
    and (every i, subject in subjects { shelved(loads, i) == subject.length.units })
    and every i, load in loads {
      load.subject < subjects.size
        and fits(load.length, subjects[load.subject].height, shelves[i], limit)
    }
}

// However the books might be shelved by those rules, a division holds them too.
pub proof fn division_of(loads: [Load], subjects: [Subject], shelves: [Shelf], limit: FillLimit) {
  require shelves_everything(loads, subjects, shelves, limit)
  claim can_hold(subjects, 0, shelves, limit)

  spec cuts = range_list(0, subjects.size + 1).map(i => first_load(loads, i))
  prove every i, subject in subjects {
    0 <= cuts[i] <= cuts[i + 1] <= loads.size
      and shelved(loads, i) <= room_on(shelves[cuts[i]..cuts[i + 1]], subject.height, limit)
  } by {
    shelved_within(loads, i, subject.height, shelves, limit, cuts[i], cuts[i + 1])
  }

  prove Division { cuts }.holds(subjects, 0, shelves, limit)
}

spec fn first_load(loads: [Load], subject: Int) -> Int {
  loads.find_where(load => load.subject >= subject) else loads.size
}

proof fn shelved_within(
  loads: [Load],
  subject: Int,
  height: Height,
  shelves: [Shelf],
  limit: FillLimit,
  start: Int,
  end: Int,
) {
  require 0 <= start <= end <= loads.size <= shelves.size
  require every i, load in loads {
    if load.subject == subject {
      start <= i < end and fits(load.length, height, shelves[i], limit)
    }
  }

  claim shelved(loads, subject) <= room_on(shelves[start..end], height, limit)

  spec last = loads.size - 1
  if last >= 0 {
    shelved_within(loads[..last], subject, height, shelves, limit, min(start, last), min(end, last))
  }
}
