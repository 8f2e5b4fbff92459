// Drawing the route.
import ../rules/floor { Face }
import ../rules/frontage { Spot }
import ../rules/routing { faces_crossed, redrawn }
import ./furniture
import ./planner

// A press that stays within this many feet is a click.
const click_feet = 0.5

data Stroke { pointer: Int, trail: List<Spot>, faces: List<Face> = [] }

pub var is_in_hand = false
var stroke: Stroke? = none

pub live trail = @stroke?.trail else []

pub fn take_up(is_taken: Bool) {
  cancel_stroke()
  furniture.select(none)
  @is_in_hand = is_taken
}

pub fn begin_stroke(pointer: Int, at: Spot) {
  cancel_stroke()
  @stroke = Stroke { pointer, trail: [at] }
  continue_stroke(pointer, at)
}

pub fn continue_stroke(pointer: Int, to: Spot) {
  var drawn = @stroke else return
  if drawn.pointer != pointer { return }

  from = drawn.trail[drawn.trail.size - 1]
  met = faces_crossed(planner.current.floor, from, to).filter(face => not drawn.faces.has(face))
  drawn.trail.push(to)
  drawn.faces.extend(met)
  if not met.is_empty() {
    planner.preview(plan => plan.floor.set_route(redrawn(plan.floor.route, drawn.faces)))
  }

  @stroke = drawn
}

pub fn end_stroke(pointer: Int) {
  drawn = @stroke else return
  if drawn.pointer != pointer { return }

  @stroke = none
  planner.change(plan => {
    if drawn.is_click() and drawn.faces.first() is some(face) and plan.floor.route.has(face) {
      plan.floor.skip(face)
    } else {
      plan.floor.set_route(redrawn(plan.floor.route, drawn.faces))
    }
  })
}

pub fn cancel_stroke() {
  @stroke = none
  planner.end_preview()
}

fn Stroke.is_click(self) -> Bool {
  start = @trail[0]
  @trail.all(spot => max((spot.x - start.x).abs(), (spot.y - start.y).abs()) < click_feet)
}
