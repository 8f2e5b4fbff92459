// Decides how many shelves each subject gets. First it finds room for today's books, and then it
// shares out what's left. Lengths here are in hundredths of a foot.
import json { Json }
import ./collection { Subject }
import ./shelves { FillLimit, Shelf }

// Spare room is shared in proportion to each subject's growth, or else to its length, which leaves
// all the shelves about equally full.
pub table Spacing | label: Str {
  by_growth       | "By growth"
  evenly          | "Evenly"
}

pub Spacing is Json

// The search gives every subject the same multiple of its weight, in steps of a thousandth. It
// stops at a century's growth, so that a small collection isn't scattered over a large floor.
const steps_per_weight = 1_000
const last_step = 100 * steps_per_weight

// One subject in the search. `room_before[i]` is the room for its books on the first `i` shelves,
// and `promised` is the room that has been found for it so far.
type Request { room_before: List<Int>, length: Int, weight: Int, promised: Int = 0 }

// The number of shelves in each subject's section, including any that it skips.
pub fn shelf_counts(
  subjects: [Subject],
  shelves: [Shelf],
  limit: FillLimit,
  spacing: Spacing,
) -> List<Size> {
  claim result.size == subjects.size

  var requests = subjects.map(subject => request_for(subject, shelves, limit, spacing))
  promise_room_for_today(edit requests)
  promise_room_to_grow(edit requests)

  var counts = List<Size>(), start = 0
  for i in 0..subjects.size {
    end = requests[i].end_for(start, requests[i].promised)
    counts.push(end - start)
    start = end
  }

  counts
}

fn request_for(subject: Subject, shelves: [Shelf], limit: FillLimit, spacing: Spacing) -> Request {
  var room_before: List<Int> = [0], total = 0
  for shelf in shelves {
    total += shelf.room_for(subject.height, limit).units
    room_before.push(total)
  }

  weight = match spacing {
    :by_growth => max(0, subject.growth.units)
    :evenly => subject.length.units
  }

  Request { room_before, length: subject.length.units, weight }
}

fn Request.room_from(self, start: Int) -> Int {
  @room_before[@room_before.size - 1] - @room_before[start]
}

fn Request.skips(self, shelf: Int) -> Bool { @room_before[shelf + 1] == @room_before[shelf] }

// Where the shortest section from `start` that has this much room ends.
fn Request.end_for(self, start: Int, room: Int) -> Int {
  require room <= @room_from(start)

  start + @room_before[start..].partition_point(total => total - @room_before[start] < room)
}

// Whether every subject can have the room that's wanted for it. Ending each section as early as
// possible leaves the most for the others, so no other arrangement needs to be tried.
fn can_have(requests: [Request], wanted: fn(Size) -> Int) -> Bool {
  var start = 0
  for i, request in requests {
    room = wanted(i)
    if room > request.room_from(start) { return false }
    start = request.end_for(start, room)
  }

  true
}

// Whether one subject can have this much room, while the others keep what they were promised.
fn can_promise(requests: [Request], index: Size, room: Int) -> Bool {
  can_have(requests, i => if i == index { room } else { requests[i].promised })
}

fn promise_room_for_today(edit requests: List<Request>) {
  var start = 0
  for i in 0..requests.size {
    requests[i].promised = length_worth_shelving(requests[i], requests[i + 1..], start)
    start = requests[i].end_for(start, requests[i].promised)
  }

  // A subject may have given way for more shelves than the later ones took in the end.
  for i in 0..requests.size {
    requests[i].promised =
      largest(requests[i].promised, requests[i].length, room => can_promise(requests, i, room))
  }
}

// Tall books that skip far ahead can push all the later subjects off the end of the route. So at
// each run of low shelves, a subject stops if that leaves less of the whole collection unshelved.
fn length_worth_shelving(request: Request, later: [Request], start: Int) -> Int {
  var best = min(request.length, request.room_from(start))
  end = request.end_for(start, best)
  var most_shelved = best + shelved_tightly(later, end)
  for stop in reverse start..end {
    begins_low_run = request.skips(stop) and (stop == start or not request.skips(stop - 1))
    if not begins_low_run { continue }
    length = request.room_before[stop] - request.room_before[start]
    shelved = length + shelved_tightly(later, stop)
    if shelved > most_shelved { (best, most_shelved) = (length, shelved) }
  }

  best
}

// The length that's shelved from `from` on, if each subject takes just what it can use today.
fn shelved_tightly(requests: [Request], from: Int) -> Int {
  var start = from, total = 0
  for request in requests {
    length = min(request.length, request.room_from(start))
    start = request.end_for(start, length)
    total += length
  }

  total
}

// Raises the subjects' room together, as far as it will go. Those that are hemmed in then drop out,
// as tall books are when the tall shelves are used up, and the rest go on.
fn promise_room_to_grow(edit requests: List<Request>) {
  today = requests.map(request => request.promised)
  var is_rising = requests.map(request => request.weight > 0)
  var step = 0
  while is_rising.has(true) and step < last_step {
    reached = largest(step, last_step - 1, tried => can_have(requests, i => {
      if is_rising[i] { today[i] + requests[i].spare_at(tried) } else { requests[i].promised }
    }))

    // They can all have the step that was reached, but only some can have the next.
    step = reached + 1
    for offered in reached..=step {
      for i in 0..requests.size {
        room = today[i] + requests[i].spare_at(offered)
        is_rising[i] = is_rising[i] and can_promise(requests, i, room)
        if is_rising[i] { requests[i].promised = room }
      }
    }
  }
}

fn Request.spare_at(self, step: Int) -> Int { (@weight * step).ceil_div(steps_per_weight) }

// The largest number up to `most` that works, where `least` is known to, and no number works if a
// smaller one doesn't.
fn largest(least: Int, most: Int, works: fn(Int) -> Bool) -> Int {
  var low = least, high = most
  while low < high {
    middle = (low + high + 1) / 2
    if works(middle) { low = middle } else { high = middle - 1 }
  }

  low
}
