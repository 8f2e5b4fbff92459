// The bookcase that's selected, and what can be done with it.
import widgets/toasts
import ../rules/arranging
import ../rules/bookcase { Bookcase }
import ../rules/frontage { Spot }
import ./planner

// A bookcase that a pointer took hold of at `from`, and has since moved by whole feet.
data Drag { pointer: Int, from: Spot, dx: Int = 0, dy: Int = 0 }

var selected_number: Int? = none
var drag: Drag? = none

pub live selected = find_selected()

// Where the selected bookcase is being held, if it has left its place.
pub live held = find_held()

fn find_selected() -> (Int, Bookcase)? {
  number = try @selected_number
  (number, try planner.current.floor.bookcases.get(number))
}

fn find_held() -> Bookcase? {
  moving = try @drag
  (_, standing) = try @selected
  if moving.dx == 0 and moving.dy == 0 { return none }
  arranging.moved(standing, moving.dx, moving.dy, planner.current.floor.room)
}

pub fn select(number: Int?) {
  if number != @selected_number { cancel_drag() }
  @selected_number = number
}

pub fn add(wanted: Bookcase) {
  var number: Int? = none
  planner.change(plan => number = arranging.add(edit plan.floor, wanted)) catch reason {
    return toasts.show(reason.explanation())
  }

  select(number)
}

pub fn alter(make_change: fn(edit Bookcase)) {
  (number, _) = @selected else return
  cancel_drag()
  planner.change(plan => {
    var standing = copy (plan.floor.bookcases.get(number) else return)
    make_change(edit standing)
    plan.floor.put(number, standing)
  }) catch reason {
    toasts.show(reason.explanation())
  }
}

pub fn move(dx: Int, dy: Int) {
  room = planner.current.floor.room
  alter(standing => standing = arranging.moved(standing, dx, dy, room))
}

pub fn turn() {
  room = planner.current.floor.room
  alter(standing => standing = arranging.turned(standing, room))
}

pub fn flip() { alter(standing => standing = arranging.flipped(standing)) }

pub fn remove() {
  (number, _) = @selected else return
  select(none)
  planner.change(plan => plan.floor.remove(number))
}

pub fn begin_drag(number: Int, pointer: Int, from: Spot) {
  select(number)
  @drag = Drag { pointer, from }
}

pub fn continue_drag(pointer: Int, to: Spot) {
  if edit @drag is some(moving) and moving.pointer == pointer {
    moving.dx = whole_feet(to.x - moving.from.x)
    moving.dy = whole_feet(to.y - moving.from.y)
  }
}

pub fn end_drag(pointer: Int) {
  moving = @drag else return
  if moving.pointer != pointer { return }
  if @held is none { cancel_drag() } else { move(moving.dx, moving.dy) }
}

pub fn cancel_drag() { @drag = none }

fn whole_feet(distance: F64) -> Int { distance.round().to_int_clamped(-1_000, 1_000) }
