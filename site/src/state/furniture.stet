// The bookcase that's selected, and what can be done with it.
import widgets/toasts
import ../rules/arranging
import ../rules/bookcase { Bookcase }
import ../rules/frontage { Spot }
import ./gesture { Drag }
import ./planner

var selected_number: Int? = none

pub live selected = find_selected()

// Where the selected bookcase is being held, if it has left its place.
pub live held = find_held()

fn find_selected() -> (Int, Bookcase)? {
  number = try @selected_number
  (number, try planner.current.floor.bookcases.get(number))
}

fn find_held() -> Bookcase? {
  some(:drag(moving)) = gesture.current else return none
  (_, standing) = try @selected
  if moving.dx == 0 and moving.dy == 0 { return none }
  arranging.moved(standing, moving.dx, moving.dy, planner.current.floor.room)
}

pub fn select(number: Int?) {
  if number != @selected_number { gesture.let_go() }
  @selected_number = number
}

pub fn add(wanted: Bookcase) {
  var number: Int? = none
  planner.change(plan => number = arranging.add(edit plan.floor, wanted)) catch reason {
    return toasts.show(reason.explanation())
  }

  select(number)
}

pub fn alter(make_change: fn(edit Bookcase)) {
  (number, _) = @selected else return
  gesture.let_go()
  planner.change(plan => {
    var standing = copy (plan.floor.bookcases.get(number) else return)
    make_change(edit standing)
    plan.floor.put(number, standing)
  }) catch reason {
    toasts.show(reason.explanation())
  }
}

pub fn move(dx: Int, dy: Int) {
  room = planner.current.floor.room
  alter(standing => standing = arranging.moved(standing, dx, dy, room))
}

pub fn turn() {
  room = planner.current.floor.room
  alter(standing => standing = arranging.turned(standing, room))
}

pub fn flip() { alter(standing => standing = arranging.flipped(standing)) }

pub fn remove() {
  (number, _) = @selected else return
  select(none)
  planner.change(plan => plan.floor.remove(number))
}

pub fn begin_drag(number: Int, pointer: Int, from: Spot) {
  if gesture.hold(pointer, :drag(Drag { from })) { @selected_number = number }
}

pub fn continue_drag(pointer: Int, to: Spot) {
  some(:drag(Drag { from, .. })) = gesture.of(pointer) else return
  (dx, dy) = (whole_feet(to.x - from.x), whole_feet(to.y - from.y))
  gesture.hold(pointer, :drag(Drag { from, dx, dy }))
}

pub fn end_drag(pointer: Int) {
  some(:drag(moving)) = gesture.of(pointer) else return
  if @held is none { gesture.let_go() } else { move(moving.dx, moving.dy) }
}

fn whole_feet(distance: F64) -> Int { distance.round().to_int_clamped(-1_000, 1_000) }
