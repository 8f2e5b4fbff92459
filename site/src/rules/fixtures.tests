// Short ways to write what the tests need.
import ./bookcase { Bays, Bookcase, Openings }
import ./floor { Face }

pub fn front(number: Int) -> Face { Face { number, side: :front } }
pub fn back(number: Int) -> Face { Face { number, side: :back } }

// One side of three-foot bays, in the room's corner.
pub fn plain_case(bays: Bays, openings: Openings) -> Bookcase { Bookcase { bays, openings } }
