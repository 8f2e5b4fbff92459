// Drawing the routes.
import ../rules/floor { Face, Floor }
import ../rules/frontage { Spot }
import ../rules/kind { Kind }
import ../rules/routing { faces_crossed, redrawn }
import ./furniture
import ./planner

// A press that stays within this many feet is a click.
const click_feet = 0.5

data Stroke { pointer: Int, kind: Kind, trail: List<Spot>, faces: List<Face> = [] }

// Whose route the pen draws, while it's in hand.
pub var drawing: Kind? = none
var stroke: Stroke? = none

pub live trail = @stroke?.trail else []

pub fn take_up(kind: Kind?) {
  cancel_stroke()
  furniture.select(none)
  @drawing = kind
}

pub fn begin_stroke(pointer: Int, at: Spot) {
  cancel_stroke()
  @stroke = Stroke { pointer, kind: @drawing else return, trail: [at] }
  continue_stroke(pointer, at)
}

pub fn continue_stroke(pointer: Int, to: Spot) {
  var drawn = @stroke else return
  if drawn.pointer != pointer { return }

  from = drawn.trail[drawn.trail.size - 1]
  met = faces_crossed(planner.current.floor, from, to).filter(face => not drawn.faces.has(face))
  drawn.trail.push(to)
  drawn.faces.extend(met)
  if not met.is_empty() { planner.preview(plan => drawn.apply(edit plan.floor)) }

  @stroke = drawn
}

pub fn end_stroke(pointer: Int) {
  drawn = @stroke else return
  if drawn.pointer != pointer { return }

  @stroke = none
  planner.change(plan => {
    if drawn.is_click()
        and drawn.faces.first() is some(face)
        and plan.floor.kind_at(face) == drawn.kind {
      plan.floor.skip(face)
    } else {
      drawn.apply(edit plan.floor)
    }
  })
}

pub fn cancel_stroke() {
  @stroke = none
  planner.end_preview()
}

fn Stroke.apply(self, edit floor: Floor) {
  floor.set_route(redrawn(floor.route_for(@kind), @faces), @kind)
}

fn Stroke.is_click(self) -> Bool {
  start = @trail[0]
  @trail.all(spot => max((spot.x - start.x).abs(), (spot.y - start.y).abs()) < click_feet)
}
