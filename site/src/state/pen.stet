// Drawing the routes.
import ../rules/floor { Floor }
import ../rules/frontage { Spot }
import ../rules/kind { Kind }
import ../rules/routing { faces_crossed, redrawn }
import ./furniture
import ./gesture { Stroke }
import ./planner

// A press that stays within this many feet is a click.
const click_feet = 0.5

// Whose route the pen draws, while it's in hand.
pub var drawing: Kind? = none

pub live trail: List<Spot> = if gesture.current is some(:stroke(drawn)) { drawn.trail } else { [] }

pub fn take_up(kind: Kind?) {
  gesture.cancel()
  furniture.select(none)
  @drawing = kind
}

pub fn begin_stroke(pointer: Int, at: Spot) {
  gesture.cancel()
  gesture.hold(pointer, :stroke(Stroke { kind: @drawing else return, trail: [at] }))
  continue_stroke(pointer, at)
}

pub fn continue_stroke(pointer: Int, to: Spot) {
  some(:stroke(so_far)) = gesture.of(pointer) else return
  var drawn = so_far
  from = drawn.trail[drawn.trail.size - 1]
  met = faces_crossed(planner.current.floor, from, to).filter(face => not drawn.faces.has(face))
  drawn.trail.push(to)
  drawn.faces.extend(met)
  if not met.is_empty() { gesture.preview(plan => apply(drawn, edit plan.floor)) }

  gesture.hold(pointer, :stroke(drawn))
}

pub fn end_stroke(pointer: Int) {
  some(:stroke(drawn)) = gesture.of(pointer) else return
  gesture.let_go()
  gesture.change(plan => {
    if is_click(drawn)
        and drawn.faces.first() is some(face)
        and plan.floor.kind_at(face) == drawn.kind {
      plan.floor.skip(face)
    } else {
      apply(drawn, edit plan.floor)
    }
  })
}

fn apply(drawn: Stroke, edit floor: Floor) {
  floor.set_route(redrawn(floor.route_for(drawn.kind), drawn.faces), drawn.kind)
}

fn is_click(drawn: Stroke) -> Bool {
  start = drawn.trail[0]
  drawn.trail.all(spot => max((spot.x - start.x).abs(), (spot.y - start.y).abs()) < click_feet)
}
