// One year's shelving, divided among the route's stops for the drawings.
import ./bookcase { Bookcase }
import ./floor { Face }
import ./forecast { Forecast }
import ./kind { Kind }
import ./pour { Load, Shelving }
import ./shelves { Shelf }
import ./subject { Years }
import ./units { Feet }

pub type Use = spare | skipped(subject: Size) | books(Load)

pub data Slot { shelf: Shelf, capacity: Feet, use: Use }

pub data Stop { key face: Face, kind: Kind, bookcase: Bookcase, slots: List<Slot> }

// What one subject has in one bay. `from` and `to` count the face's shelves, and `room` is that of
// the shelves between them that are tall enough.
pub data Stretch { subject: Size, bay: Size, from: Size, to: Int, length: Feet = 0, room: Feet = 0 }

// The slot is the route's shelf at `at`, with what was poured onto that shelf.
spec fn Slot.shows(self, forecast: Forecast, loads: [Load], at: Int) -> Bool {
  forecast.shelves.get(at) == @shelf
    and @capacity == @shelf.capacity(forecast.plan.limit)
    and match @use {
      :spare => at >= loads.size
      :skipped(index) => loads.get(at) is some(load)
        and load.subject == index
        and forecast.figures.get(index) is some(books)
        and books.height > @shelf.opening
      :books(load) => loads.get(at) == load
        and forecast.figures.get(load.subject) is some(books)
        and books.height <= @shelf.opening
    }
}

// This stop has its own face, and all of its shelves among the route's first `count`, in order.
spec fn Stop.shows(self, forecast: Forecast, loads: [Load], place: Int, count: Int) -> Bool {
  require 0 <= count <= forecast.shelves.size

  forecast.route().get(place) == @face
    and @kind == forecast.kind
    and forecast.plan.floor.bookcases.get(@face.number) == @bookcase
    and @slots.map(slot => slot.shelf)
      == forecast.shelves[..count].filter(shelf => shelf.stop == place)
    and every slot in @slots {
      any at in 0..count { slot.shows(forecast, loads, at) }
    }
}

pub fn stops_of(forecast: Forecast, shelving: Shelving) -> List<Stop> {
  claim result.size == forecast.route().size
  claim every place, stop in result {
    stop.shows(forecast, shelving.loads, place, forecast.shelves.size)
  }

  plan = forecast.plan
  var stops = forecast.route().map(face => Stop {
    face,
    kind: forecast.kind,
    bookcase: plan.floor.bookcase_of(face),
    slots: [],
  })

  for i, shelf in forecast.shelves {
    invariant every place, stop in stops { stop.shows(forecast, shelving.loads, place, i) }

    use: Use = match shelving.loads.get(i) {
      none => :spare
      some(load) if forecast.figures[load.subject].height > shelf.opening => :skipped(load.subject)
      some(load) => :books(load)
    }

    stops[shelf.stop].slots.push(Slot { shelf, capacity: shelf.capacity(plan.limit), use })
  }

  stops
}

// Whatever books are on a shelf, in any year, are drawn on that shelf.
pub proof fn all_books_are_drawn(forecast: Forecast, years: Years, at: Size) {
  spec shelving = forecast.shelving_after(years)
  claim if stops_of(forecast, shelving) returns stops
      and shelving.loads.get(at) is some(load)
      and load.length > 0 {
    any slot in stops[forecast.shelves[at].stop].slots {
      slot.shelf == forecast.shelves[at] and slot.use == :books(load)
    }
  }

  if stops_of(forecast, shelving) returns stops and at < forecast.shelves.size {
    has_slot(stops[forecast.shelves[at].stop], forecast, shelving.loads, at)
  }
}

proof fn has_slot(stop: Stop, forecast: Forecast, loads: [Load], at: Size) {
  require at < forecast.shelves.size
  require stop.shows(forecast, loads, forecast.shelves[at].stop, forecast.shelves.size)
  claim any slot in stop.slots { slot.shows(forecast, loads, at) }

  prove every other, shelf in forecast.shelves { other == at or shelf != forecast.shelves[at] }
}

spec fn Slot.has(self, subject: Int) -> Bool { @use is :books(load) and load.subject == subject }

// A subject's length and its room in one bay, in hundredths of a foot.
spec fn length_in(slots: [Slot], bay: Int, subject: Int) -> Int {
  slots.sum(
    slot => if slot.shelf.bay == bay and slot.use is :books(load) and load.subject == subject {
      load.length.units
    } else {
      0
    }
  )
}

spec fn room_in(slots: [Slot], bay: Int, subject: Int) -> Int {
  slots.sum(slot => if slot.shelf.bay == bay and slot.has(subject) {
    slot.capacity.units
  } else {
    0
  })
}

spec fn is_in(slots: [Slot], bay: Int, subject: Int) -> Bool {
  any slot in slots { slot.shelf.bay == bay and slot.has(subject) }
}

pub fn Stop.stretches(self) -> List<Stretch> {
  claim every it in result {
    is_in(@slots, it.bay, it.subject)
      and it.length.units == length_in(@slots, it.bay, it.subject)
      and it.room.units == room_in(@slots, it.bay, it.subject)
  }

  claim every slot in @slots {
    if slot.use is :books(load) {
      any it in result { it.bay == slot.shelf.bay and it.subject == load.subject }
    }
  }

  var found = Map<(Size, Size), Stretch>()
  for i, slot in @slots {
    invariant every key, it in found {
      key == (it.bay, it.subject) and is_in(@slots, it.bay, it.subject)
    }

    invariant every key: (Size, Size) {
      (found.get(key)?.length.units else 0) == length_in(@slots[..i], key.0, key.1)
        and (found.get(key)?.room.units else 0) == room_in(@slots[..i], key.0, key.1)
    }

    invariant every done in @slots[..i] {
      if done.use is :books(load) { found.has((done.shelf.bay, load.subject)) }
    }

    :books(load) = slot.use else continue
    bay = slot.shelf.bay
    edit stretch = found.get_or_insert((bay, load.subject), Stretch {
      subject: load.subject,
      bay,
      from: i,
      to: i,
    })

    stretch.to = i + 1
    stretch.length += load.length
    stretch.room += slot.capacity
  }

  found.values()
}

// The subjects that have a shelf here, in order.
pub fn Stop.subjects(self) -> List<Size> {
  claim every subject in result {
    any slot in @slots { slot.has(subject) }
  }

  claim every slot in @slots {
    if slot.use is :books(load) { result.has(load.subject) }
  }

  stretches = @stretches()
  var subjects = List<Size>()
  for i, stretch in stretches {
    invariant every done in stretches[..i] { subjects.has(done.subject) }

    if subjects.last() != stretch.subject { subjects.push(stretch.subject) }
  }

  subjects
}
