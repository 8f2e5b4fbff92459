// Decides how many shelves each subject gets. First it finds room for today's books, then a shelf
// for each new subject if the spacing is even, and then it shares out what's left. Lengths here are
// in hundredths of a foot, and `figures` has each subject's books of the route's kind.
import json { Json }
import ./division {
  Division, boxes_no_book_needlessly, can_hold, gives_first_shelves, is_new, room_of,
}
import ./pour { offered, shortfall, start_of }
import ./shelves { FillLimit, Shelf, room_on }
import ./subject { Figures, Years }

part proofs/spacing

// Spare room is shared in proportion to each subject's growth, or else to its length, which leaves
// all the shelves about equally full.
pub table Spacing | label: Str {
  by_growth       | "By growth"
  evenly          | "Evenly"
}

pub Spacing is Json

// The search gives every subject the same multiple of its weight, in steps of a thousandth. It
// stops at a century's growth, so that a small collection isn't scattered over a large floor.
const steps_per_weight = 1_000
const last_step = 100 * steps_per_weight

type Step = Int where 0 <= it <= last_step

// No subject's length or growth is over a million feet.
type Amount = Int where 0 <= it <= 100_000_000

// One subject in the search. `room_before[i]` is the room for its books on the first `i` shelves,
// and `promised` is the room that has been found for it so far.
type Request { room_before: List<Int>, length: Amount, weight: Amount, promised: Int = 0 }
  claim @room_before.size > 0
  claim every later in 0..@room_before.size {
    every earlier in 0..=later { 0 <= @room_before[earlier] <= @room_before[later] }
  }
  // No shelf holds more than five feet, so no total here can overflow.
  claim every later in 0..@room_before.size {
    every earlier in 0..=later {
      @room_before[later] - @room_before[earlier] <= 500 * (later - earlier)
    }
  }

// The number of shelves in each subject's section, including any that it skips.
pub fn shelf_counts(
  figures: [Figures],
  shelves: [Shelf],
  limit: FillLimit,
  spacing: Spacing,
) -> List<Size> {
  claim never panics
  claim terminates
  claim result.size == figures.size
  claim result.sum() <= shelves.size

  // Everything is shelved today, if there's any way to do it.
  claim if can_hold(figures, 0, shelves, limit) {
    every i, books in figures { shortfall(books, 0, offered(shelves, result, i), limit) == 0 }
  }

  // By growth, nothing overflows in a year that any other division would reach, up to a century.
  claim every years in 0..=100 {
    if spacing == :by_growth and can_hold(figures, years, shelves, limit) {
      every i, books in figures {
        shortfall(books, years, offered(shelves, result, i), limit) == 0
      }
    }
  }

  claim if spacing == :evenly { gives_first_shelves(result, figures, shelves, limit) }
  claim boxes_no_book_needlessly(result, figures, shelves, limit)

  var requests = figures.map(books => request_for(books, shelves, limit, spacing))
  proof possible_if_held(requests, figures, 0, shelves, limit, lengths(requests))
  promise_room_for_today(edit requests)
  spec for_today = requests
  if spacing == :evenly { promise_first_shelves(edit requests, figures) }
  spec before_growth = requests
  proof years_are_steps(requests, figures, shelves, limit)
  promise_room_to_grow(edit requests)
  counts = counts_for(requests)
  proof promises_are_kept(requests, figures, shelves, limit, counts)
  proof boxes_are_needed(for_today, figures, shelves, limit, counts)
  proof if spacing == :evenly {
    first_shelves_are_given(before_growth, promises(for_today), figures, shelves, limit, counts)
  }

  counts
}

// Gives each subject the fewest shelves that have the room it was promised. Subject `i` has those
// from `result[i]` up to `result[i + 1]`.
fn cuts_for(requests: [Request]) -> List<Int> {
  proved require can_keep_promises(requests)
  claim never panics
  claim gives(Division { cuts: result }, requests, promises(requests)) and result[0] == 0

  var cuts: List<Int> = [0]
  for i, request in requests {
    invariant gives(Division { cuts }, requests[..i], promises(requests[..i])) and cuts[0] == 0
    invariant is_earliest(cuts[i], i, requests, promises(requests))

    cuts.push(request.end_for(cuts[i], request.promised))
  }

  cuts
}

fn counts_for(requests: [Request]) -> List<Size> {
  proved require can_keep_promises(requests)
  claim never panics
  claim keeps_promises(result, requests)

  cuts = cuts_for(requests)
  var counts = List<Size>()
  for i in 0..requests.size {
    invariant cuts[i] == counts.sum() and keeps_promises(counts, requests[..i])

    counts.push(cuts[i + 1] - cuts[i])
  }

  counts
}

fn request_for(books: Figures, shelves: [Shelf], limit: FillLimit, spacing: Spacing) -> Request {
  claim result.is_for(books, shelves, limit)
  claim if spacing == :by_growth { result.weight == max(0, books.growth.units) }

  var room_before: List<Int> = [0], total = 0
  for shelf in shelves {
    total += shelf.room_for(books.height, limit).units
    room_before.push(total)
  }

  weight = match spacing {
    :by_growth => max(0, books.growth.units)
    :evenly => books.length.units
  }

  Request { room_before, length: books.length.units, weight }
}

fn Request.room_between(self, start: Int, end: Int) -> Int {
  @room_before[end] - @room_before[start]
}

fn Request.room_from(self, start: Int) -> Int { @room_between(start, @room_before.size - 1) }

fn Request.skips(self, shelf: Int) -> Bool { @room_before[shelf + 1] == @room_before[shelf] }

// Where the shortest section from `start` that has this much room ends.
fn Request.end_for(self, start: Int, room: Int) -> Int {
  require room <= @room_from(start)
  claim @has_room(start, result, room)
  claim every end in start..result { not @has_room(start, end, room) }

  start + @room_before[start..].partition_point(total => total - @room_before[start] < room)
}

// Whether every subject can have the room that's wanted for it. Ending each section as early as
// possible leaves the most for the others, so no other arrangement needs to be tried.
fn can_have(requests: [Request], wanted: [Int]) -> Bool {
  require wanted.size == requests.size
  claim result == is_possible(requests, wanted)

  var start = 0
  spec var cuts: List<Int> = [0]
  for i, request in requests {
    invariant gives(Division { cuts }, requests[..i], wanted[..i]) and cuts[i] == start
    invariant is_earliest(start, i, requests, wanted)
    invariant if share_shelves(requests) {
      every it in requests { 0 <= start < it.room_before.size }
    }

    room = wanted[i]
    if room > request.room_from(start) { return false }
    start = request.end_for(start, room)
    spec cuts += [start]
  }

  prove gives(Division { cuts }, requests, wanted)

  true
}

// Whether one subject can have this much room, while the others keep what they were promised.
fn can_promise(requests: [Request], index: Size, room: Int) -> Bool {
  claim result == can_raise(requests, index, room)

  var wanted = requests.map(request => request.promised)
  wanted[index] = room
  can_have(requests, wanted)
}

fn promise(edit requests: List<Request>, index: Size, room: Int) {
  require index < requests.size
  proved require can_keep_promises(requests)
  proved require room == requests[index].promised or can_raise(requests, index, room)
  claim are_alike(requests, old requests) and can_keep_promises(requests)
  claim every i, request in requests {
    request.promised == if i == index { room } else { (old requests)[i].promised }
  }

  requests[index].promised = room
}

fn promise_room_for_today(edit requests: List<Request>) {
  proved require share_shelves(requests)
  claim never panics
  spec asked = old requests
  claim are_alike(requests, asked) and can_keep_promises(requests)
  claim is_for_today(requests, promises(requests)) and have_all_they_can(requests, requests.size)
  claim if is_possible(asked, lengths(asked)) {
    every request in requests { request.promised == request.length }
  }

  var wanted = requests.map(request => Int(request.length))
  if not can_have(requests, wanted) { wanted = lengths_worth_shelving(requests) }
  for i in 0..requests.size { requests[i].promised = wanted[i] }

  // A subject may have given way for more shelves than the later ones took in the end.
  for i in 0..requests.size {
    invariant have_all_they_can(requests, i)

    promise(edit requests, i, most_for_today(requests, i))
  }
}

// As much of one subject's length as can be promised, while the others keep what they have.
fn most_for_today(requests: [Request], index: Size) -> Int {
  require index < requests.size
  spec asker = requests[index]
  proved require share_shelves(requests) and 0 <= asker.promised <= asker.length
  claim never panics
  claim asker.promised <= result <= asker.length
  claim result == asker.promised or can_raise(requests, index, result)
  claim result == asker.length or not can_raise(requests, index, result + 1)

  request = requests[index]
  largest(request.promised, request.length, room => can_promise(requests, index, room))
}

// What a subject takes if its section begins at some shelf, and the most that can then be shelved
// of it and all the later subjects.
type Choice { length: Amount, shelved: Int }

// Shelves from `start` up to `end` that are all too low for a subject.
type LowRun { start: Size, end: Size }

// Tall books that skip far ahead can push all the later subjects off the end of the route. So a
// subject stops at a run of low shelves if that leaves less of the whole collection unshelved. That
// depends on where the later ones stop, so the choices are worked out from the last subject back.
fn lengths_worth_shelving(requests: [Request]) -> List<Int> {
  proved require requests.size > 0 and share_shelves(requests)
  claim never panics
  claim is_for_today(requests, result) and is_possible(requests, result)

  places = requests[0].room_before.size
  var later = List.filled(places, Choice { length: 0, shelved: 0 })
  var last_first = List<List<Int>>()
  for i, request in reverse requests {
    invariant are_bounded(later, places)
    invariant last_first.size == requests.size - i
    invariant every j, row in last_first { requests[requests.size - 1 - j].can_take(row) }

    runs = request.low_runs()
    later = List.filled_by(places, start => request.best_choice(start, runs, later))
    last_first.push(later.map(choice => Int(choice.length)))
  }

  var lengths = List<Int>(), start = 0
  spec var cuts: List<Int> = [0]
  for i, request in requests {
    invariant gives(Division { cuts }, requests[..i], lengths) and cuts[i] == start

    length = last_first[requests.size - 1 - i][start]
    lengths.push(length)
    start = request.end_for(start, length)
    spec cuts += [start]
  }

  lengths
}

// `later` has the next subject's best choice at each shelf. In a tie, this one takes the most.
fn Request.best_choice(self, start: Int, runs: [LowRun], later: [Choice]) -> Choice {
  proved require 0 <= start < @room_before.size and are_bounded(later, @room_before.size)
  claim never panics
  claim result.length <= min(@length, @room_from(start))
  claim 0 <= result.shelved <= 500 * (@room_before.size - start)

  most = min(@length, @room_from(start))
  end = @end_for(start, most)
  var best = Choice { length: most, shelved: most + later[end].shelved }
  for run in reverse runs[..runs.partition_point(run => run.start < end)] {
    stop = max(start, run.start)
    if run.end <= start or stop >= end { break }
    length = @room_between(start, stop)
    shelved = length + later[stop].shelved
    if shelved > best.shelved { best = Choice { length, shelved } }
  }

  best
}

fn Request.low_runs(self) -> List<LowRun> {
  claim never panics

  var runs = List<LowRun>()
  for shelf in 0..@room_before.size - 1 {
    if not @skips(shelf) { continue }
    if edit runs.last() is some(run) and run.end == shelf {
      run.end = shelf + 1
    } else {
      runs.push(LowRun { start: shelf, end: shelf + 1 })
    }
  }

  runs
}

// A share by length is nothing to a subject that has no books yet. So each one that's growing is
// promised the least room there is, which takes one shelf that's tall enough.
fn promise_first_shelves(edit requests: List<Request>, figures: [Figures]) {
  spec today = promises(old requests)
  proved require can_keep_promises(requests) and is_for_today(requests, promises(requests))
  proved require figures.size == requests.size
  proved require every i, request in requests { request.length == figures[i].length.units }
  claim never panics
  claim are_alike(requests, old requests) and can_keep_promises(requests)
  claim have_first_shelves(requests, today, figures, figures.size)

  for i, books in figures {
    invariant are_alike(requests, old requests) and can_keep_promises(requests)
    invariant have_first_shelves(requests, today, figures, i)

    if books.length == 0 and books.growth > 0 and can_promise(requests, i, 1) {
      promise(edit requests, i, 1)
    }
  }
}

// Raises the subjects' room together, as far as it will go. Those that are hemmed in then drop out,
// as tall books are when the tall shelves are used up, and the rest go on.
fn promise_room_to_grow(edit requests: List<Request>) {
  proved require can_keep_promises(requests) and are_within(requests, promises(requests), 0)
  claim never panics
  claim are_alike(requests, old requests) and can_keep_promises(requests)
  claim every i, request in requests { request.promised >= (old requests)[i].promised }

  // They all get at least as far as they could go together.
  claim every goal in 0..=last_step {
    if can_reach(old requests, promises(old requests), goal) {
      have_reached(requests, promises(old requests), goal)
    }
  }

  today = requests.map(request => request.promised)
  var is_rising = requests.map(request => request.weight > 0)
  var step = 0
  while is_rising.has(true) and step < last_step {
    invariant are_alike(requests, old requests) and can_keep_promises(requests)
    invariant are_within(requests, today, step)
    invariant every goal in 0..=last_step {
      if can_reach(old requests, today, goal) {
        have_reached(requests, today, min(goal, step))
          and (goal < step or all_rise(requests, is_rising))
      }
    }

    reached = largest(step, last_step - 1, tried => can_rise(requests, is_rising, today, tried))

    // They can all have the step that was reached, but only some can have the next.
    step = reached + 1
    offer(edit requests, edit is_rising, today, reached)
    offer(edit requests, edit is_rising, today, step)
  }
}

// Whether the subjects that are still rising can all have this step.
fn can_rise(requests: [Request], is_rising: [Bool], today: [Int], step: Step) -> Bool {
  claim if result and all_rise(requests, is_rising) and are_within(requests, today, last_step) {
    can_reach(requests, today, step)
  }

  can_have(requests, List.filled_by(requests.size, i => {
    if is_rising[i] { today[i] + requests[i].spare_at(step) } else { requests[i].promised }
  }))
}

// Raises each subject that's still rising to this step, or else it drops out.
fn offer(edit requests: List<Request>, edit is_rising: List<Bool>, today: [Int], step: Step) {
  proved require can_keep_promises(requests) and are_within(requests, today, step)
  proved require is_rising.size == requests.size
  claim never panics
  claim is_rising.size == requests.size
  claim are_alike(requests, old requests) and can_keep_promises(requests)
  claim are_within(requests, today, step)
  claim every i, request in requests { request.promised >= (old requests)[i].promised }

  // Nobody drops out at a step that they can all have.
  spec is_open_to_all =
    can_reach(old requests, today, step) and all_rise(old requests, old is_rising)
  claim if is_open_to_all {
    have_reached(requests, today, step) and all_rise(requests, is_rising)
  }

  var cuts = cuts_for(requests)
  for i in 0..requests.size {
    invariant are_alike(requests, old requests) and can_keep_promises(requests)
    invariant gives(Division { cuts }, requests, promises(requests))
    invariant are_within(requests, today, step)
    invariant if is_open_to_all {
      have_reached(requests[..i], today[..i], step) and all_rise(requests, is_rising)
    }

    if not is_rising[i] { continue }
    room = today[i] + requests[i].spare_at(step)
    prove if can_reach(requests, today, step) { can_raise(requests, i, room) }

    // Most steps fit on the shelves that a subject has already, and so need no search.
    if room <= requests[i].room_between(cuts[i], cuts[i + 1]) {
      prove gives(Division { cuts }, requests, promises(requests).with_item_at(i, room))
      promise(edit requests, i, room)
    } else if can_promise(requests, i, room) {
      promise(edit requests, i, room)
      cuts = cuts_for(requests)
    } else {
      is_rising[i] = false
    }
  }
}

fn Request.spare_at(self, step: Step) -> Int {
  claim result == spare(@weight, step)

  (@weight * step).ceil_div(steps_per_weight)
}

// The largest number up to `most` that works, where `least` is known to, and no number works if a
// smaller one doesn't.
fn largest(least: Amount, most: Amount, works: fn(Int) -> Bool) -> Int {
  claim least <= result <= max(least, most)
  claim result == least or works(result)
  claim result >= most or not works(result + 1)

  var low: Int = least, high: Int = most
  while low < high {
    middle = (low + high + 1) / 2
    if works(middle) { low = middle } else { high = middle - 1 }
  }

  low
}
