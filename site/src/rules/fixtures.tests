// Short ways to write what the tests need.
import ./bookcase { Bays, Bookcase, Openings }
import ./call_number { CallNumber }
import ./collection { Growth, Length, Subject }
import ./floor { Face }
import ./shelves { Shelf }
import ./units { Height }

pub fn front(number: Int) -> Face { Face { number, side: :front } }
pub fn back(number: Int) -> Face { Face { number, side: :back } }

// One side of three-foot bays, in the room's corner.
pub fn plain_case(bays: Bays, openings: Openings) -> Bookcase { Bookcase { bays, openings } }

pub fn subject(
  call: CallNumber,
  length: Length,
  growth: Growth = 0,
  height: Height = 10,
) -> Subject {
  Subject { call, name: "Class {call}", length, growth, height }
}

// A row of three-foot shelves that have these openings.
pub fn shelves_of(openings: [Height]) -> List<Shelf> {
  List.filled_by(openings.size, bay => Shelf {
    stop: 0,
    bay,
    level: 0,
    width: 36,
    opening: openings[bay],
  })
}
