// The terms and lemmas for the proof of the search.
part of spacing

spec fn Request.is_for(self, books: Figures, shelves: [Shelf], limit: FillLimit) -> Bool {
  @length == books.length.units
    and @room_before.size == shelves.size + 1
    and every i, room in @room_before { room == room_on(shelves[..i], books.height, limit) }
}

spec fn are_for(
  requests: [Request],
  figures: [Figures],
  shelves: [Shelf],
  limit: FillLimit,
) -> Bool {
  requests.size == figures.size
    and every i, request in requests { request.is_for(figures[i], shelves, limit) }
}

// The shelves from `start` up to `end` have this much room for the subject.
spec fn Request.has_room(self, start: Int, end: Int, room: Int) -> Bool {
  0 <= start <= end < @room_before.size and room <= @room_before[end] - @room_before[start]
}

spec fn lengths(requests: [Request]) -> [Int] { requests.map(request => Int(request.length)) }

spec fn promises(requests: [Request]) -> [Int] { requests.map(request => request.promised) }

// The division gives each subject the room that's wanted for it.
spec fn gives(division: Division, requests: [Request], wanted: [Int]) -> Bool {
  division.cuts.size == requests.size + 1
    and division.cuts[0] >= 0
    and wanted.size == requests.size
    and every i, request in requests {
      request.has_room(division.cuts[i], division.cuts[i + 1], wanted[i])
    }
}

spec fn is_possible(requests: [Request], wanted: [Int]) -> Bool {
  any division: Division { gives(division, requests, wanted) }
}

spec fn share_shelves(requests: [Request]) -> Bool {
  every request in requests { request.room_before.size == requests[0].room_before.size }
}

spec fn can_keep_promises(requests: [Request]) -> Bool {
  share_shelves(requests) and is_possible(requests, promises(requests))
}

spec fn can_raise(requests: [Request], index: Int, room: Int) -> Bool {
  0 <= index < requests.size and is_possible(requests, promises(requests).with_item_at(index, room))
}

// No division that gives what's wanted has the section at `index` begin before `start`.
spec fn is_earliest(start: Int, index: Int, requests: [Request], wanted: [Int]) -> Bool {
  require 0 <= index <= requests.size

  every division: Division {
    if gives(division, requests, wanted) { start <= division.cuts[index] }
  }
}

spec fn keeps_promises(counts: [Size], requests: [Request]) -> Bool {
  counts.size == requests.size and every i, request in requests {
    request.has_room(start_of(counts, i), start_of(counts, i + 1), request.promised)
  }
}

// The next two lemmas go from the shelves themselves to the requests' running totals, and back.
proof fn possible_if_held(
  requests: [Request],
  figures: [Figures],
  years: Years,
  shelves: [Shelf],
  limit: FillLimit,
  wanted: [Int],
) {
  require are_for(requests, figures, shelves, limit) and wanted.size == figures.size
  require every i, books in figures {
    wanted[i] <= max(books.length, books.length_after(years)).units
  }

  claim if can_hold(figures, years, shelves, limit) { is_possible(requests, wanted) }
}

proof fn promises_are_kept(
  requests: [Request],
  figures: [Figures],
  shelves: [Shelf],
  limit: FillLimit,
  counts: [Size],
) {
  require are_for(requests, figures, shelves, limit) and keeps_promises(counts, requests)
  claim counts.sum() <= shelves.size by {
    prove if counts.size > 0 {
      start_of(counts, counts.size) < requests[counts.size - 1].room_before.size
    }
  }

  claim every i, books in figures {
    requests[i].promised <= room_on(offered(shelves, counts, i), books.height, limit)
  }
}

// Nothing but the promises has changed.
spec fn are_alike(requests: [Request], others: [Request]) -> Bool {
  requests.size == others.size and every i, request in requests {
    identical(request.room_before, others[i].room_before)
      and request.length == others[i].length
      and request.weight == others[i].weight
  }
}

// There's a choice for each place, and none shelves more than five feet a shelf.
spec fn are_bounded(choices: [Choice], places: Int) -> Bool {
  choices.size == places
    and every start, choice in choices { 0 <= choice.shelved <= 500 * (places - start) }
}

// Wherever its section begins, the subject has that length, and the shelves have room for it.
spec fn Request.can_take(self, lengths: [Int]) -> Bool {
  lengths.size == @room_before.size
    and every start, length in lengths { 0 <= length <= min(@length, @room_from(start)) }
}

spec fn spare(weight: Int, step: Int) -> Int {
  opaque

  claim if weight == 0 or step == 0 { result == 0 }
  claim if weight >= 0 and 0 <= step <= last_step { 0 <= result <= 100 * weight }

  (weight * step).ceil_div(steps_per_weight)
}

proof fn spare_rises(weight: Int, step: Int, later: Int) {
  about spare(weight, step), spare(weight, later)
  claim if weight >= 0 and 0 <= step <= later { 0 <= spare(weight, step) <= spare(weight, later) }
}

spec fn is_for_today(requests: [Request], rooms: [Int]) -> Bool {
  rooms.size == requests.size and every i, request in requests { 0 <= rooms[i] <= request.length }
}

// None of the first `count` subjects could have more of its books shelved, while the promises hold.
spec fn have_all_they_can(requests: [Request], count: Int) -> Bool {
  every other: Division {
    every i, request in requests {
      if i < count
          and request.promised < request.length
          and gives(other, requests, promises(requests)) {
        not request.has_room(other.cuts[i], other.cuts[i + 1], request.promised + 1)
      }
    }
  }
}

proof fn boxes_are_needed(
  requests: [Request],
  figures: [Figures],
  shelves: [Shelf],
  limit: FillLimit,
  counts: [Size],
) {
  require are_for(requests, figures, shelves, limit) and counts.size == figures.size
  require is_for_today(requests, promises(requests)) and have_all_they_can(requests, requests.size)
  require every i, request in requests {
    request.promised <= room_of(i, counts, figures, shelves, limit)
  }

  claim boxes_no_book_needlessly(counts, figures, shelves, limit)

  // A division that boxes no more would keep all of today's promises.
  prove every other: Division {
    if other.boxes_no_more(counts, figures, shelves, limit) {
      gives(other, requests, promises(requests))
        and agree_on_room(requests, other, figures, shelves, limit)
    }
  }
}

// Of the first `count` subjects, each new one has been promised a shelf, unless it's crowded out.
// All the others have just their room for today.
spec fn have_first_shelves(
  requests: [Request],
  today: [Int],
  figures: [Figures],
  count: Int,
) -> Bool {
  is_for_today(requests, today) and figures.size == requests.size and every i, request in requests {
    if i < count and is_new(figures[i]) {
      request.promised == 1 or (request.promised == 0 and is_crowded_out(requests, today, i))
    } else {
      request.promised == today[i]
    }
  }
}

// Any division that has today's room for all, and a shelf for this subject, breaks a promise to an
// earlier one.
spec fn is_crowded_out(requests: [Request], today: [Int], index: Int) -> Bool {
  require 0 <= index < requests.size

  every division: Division {
    if gives(division, requests, today)
        and requests[index].has_room(division.cuts[index], division.cuts[index + 1], 1) {
      any i in 0..index {
        not requests[i].has_room(division.cuts[i], division.cuts[i + 1], requests[i].promised)
      }
    }
  }
}

proof fn first_shelves_are_given(
  requests: [Request],
  today: [Int],
  figures: [Figures],
  shelves: [Shelf],
  limit: FillLimit,
  counts: [Size],
) {
  require are_for(requests, figures, shelves, limit) and counts.size == figures.size
  require have_first_shelves(requests, today, figures, figures.size)
  require every i, request in requests {
    request.promised <= room_of(i, counts, figures, shelves, limit)
  }

  claim gives_first_shelves(counts, figures, shelves, limit)

  // A division that boxes no more would keep all of today's promises.
  prove every other: Division {
    if other.boxes_no_more(counts, figures, shelves, limit) {
      gives(other, requests, today) and agree_on_room(requests, other, figures, shelves, limit)
    }
  }
}

// The requests' running totals give each part the room that its shelves have.
spec fn agree_on_room(
  requests: [Request],
  other: Division,
  figures: [Figures],
  shelves: [Shelf],
  limit: FillLimit,
) -> Bool {
  are_for(requests, figures, shelves, limit)
    and other.divides(figures, shelves)
    and every i, request in requests {
      request.room_before[other.cuts[i + 1]] - request.room_before[other.cuts[i]]
        == other.room_of(i, figures, shelves, limit)
    }
}

// Each subject has been promised its room for today, and no more than its share at this step. A
// first shelf counts as room for today.
spec fn are_within(requests: [Request], today: [Int], step: Int) -> Bool {
  today.size == requests.size and every i, request in requests {
    0 <= today[i] <= max(1, request.length)
      and today[i] <= request.promised <= today[i] + spare(request.weight, step)
  }
}

// The room that each subject would have at this step.
spec fn shares(requests: [Request], today: [Int], step: Int) -> [Int] {
  require today.size == requests.size

  range_list(0, requests.size).map(i => today[i] + spare(requests[i].weight, step))
}

spec fn can_reach(requests: [Request], today: [Int], step: Int) -> Bool {
  opaque

  today.size == requests.size and is_possible(requests, shares(requests, today, step))
}

spec fn have_reached(requests: [Request], today: [Int], step: Int) -> Bool {
  today.size == requests.size
    and every i, request in requests { request.promised >= today[i] + spare(request.weight, step) }
}

spec fn all_rise(requests: [Request], is_rising: [Bool]) -> Bool {
  is_rising.size == requests.size
    and every i, request in requests { is_rising[i] == (request.weight > 0) }
}

proof fn can_reach_less(
  requests: [Request],
  others: [Request],
  today: [Int],
  step: Int,
  less: Int,
) {
  about can_reach(requests, today, step), can_reach(others, today, less)
  claim if are_alike(requests, others) and 0 <= less <= step and can_reach(requests, today, step) {
    can_reach(others, today, less)
  }
}

// By growth, and once today's books all have room, a thousand steps are a year.
proof fn years_are_steps(
  requests: [Request],
  figures: [Figures],
  shelves: [Shelf],
  limit: FillLimit,
) {
  require are_for(requests, figures, shelves, limit)

  spec applies = every i, request in requests {
    request.promised == request.length and request.weight == max(0, figures[i].growth.units)
  }

  claim every years in 0..=100 {
    if can_hold(figures, years, shelves, limit) { can_hold(figures, 0, shelves, limit) }
  }

  claim every years in 0..=100 {
    if applies and can_hold(figures, years, shelves, limit) {
      can_reach(requests, promises(requests), years * steps_per_weight)
        and every i, request in requests {
          figures[i].length_after(years).units
            <= request.promised + spare(request.weight, years * steps_per_weight)
        }
    }
  } by {
    prove every i, request in requests {
      request.promised + spare(request.weight, years * steps_per_weight)
        == max(figures[i].length, figures[i].length_after(years)).units
    }

    possible_if_held(
      requests,
      figures,
      years,
      shelves,
      limit,
      shares(requests, promises(requests), years * steps_per_weight),
    )
  }
}
