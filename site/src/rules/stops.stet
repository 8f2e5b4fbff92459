// One year's shelving, divided among the route's stops for the drawings and the labels.
import ./bookcase { Bookcase }
import ./floor { Face }
import ./forecast { Forecast }
import ./pour { Load, Shelving }
import ./shelves { Shelf }
import ./units { Feet }

pub type Use = spare | skipped(subject: Size) | books(Load)

pub data Slot { shelf: Shelf, capacity: Feet, use: Use }

pub data Stop { key face: Face, bookcase: Bookcase, slots: List<Slot> }

// What one subject has in one bay. `from` and `to` count the face's shelves, and `room` is that of
// the shelves between them that are tall enough.
pub data Stretch { subject: Size, bay: Size, from: Size, to: Int, length: Feet = 0, room: Feet = 0 }

pub fn stops_of(forecast: Forecast, shelving: Shelving) -> List<Stop> {
  plan = forecast.plan
  var stops =
    plan.floor.route.map(face => Stop { face, bookcase: plan.floor.bookcase_of(face), slots: [] })
  for i, shelf in forecast.shelves {
    use: Use = match shelving.loads.get(i) {
      none => :spare
      some(load) if plan.collection.subjects[load.subject].height > shelf.opening =>
        :skipped(load.subject)
      some(load) => :books(load)
    }

    stops[shelf.stop].slots.push(Slot { shelf, capacity: shelf.capacity(plan.limit), use })
  }

  stops
}

pub fn Stop.stretches(self) -> List<Stretch> {
  var found = Map<(Size, Size), Stretch>()
  for i, slot in @slots {
    :books(load) = slot.use else continue
    bay = slot.shelf.bay
    edit stretch = found.get_or_insert((bay, load.subject), Stretch {
      subject: load.subject,
      bay,
      from: i,
      to: i,
    })

    stretch.to = i + 1
    stretch.length += load.length
    stretch.room += slot.capacity
  }

  found.values()
}

// The subjects that have a shelf here, in order.
pub fn Stop.subjects(self) -> List<Size> {
  var subjects = List<Size>()
  for stretch in @stretches() {
    if subjects.last() != stretch.subject { subjects.push(stretch.subject) }
  }

  subjects
}
