// What a pointer is in the middle of doing to the plan. Every gesture goes through here, so each is
// canceled in the same way, and none has to know of pinches: a touch that has had a second finger
// down may zoom, but no gesture begins in it, or changes the plan.
import browser
import ../rules/floor { Face }
import ../rules/frontage { Spot }
import ../rules/kind { Kind }
import ../rules/plan { Plan }
import ./planner

// The selected bookcase was taken hold of at `from`, and has since been moved by whole feet.
pub data Drag { from: Spot, dx: Int = 0, dy: Int = 0 }

// A line that the pen is drawing for one route, and the faces that it has met.
pub data Stroke { kind: Kind, trail: List<Spot>, faces: List<Face> = [] }

// The gestures that the page follows by itself. A slider or a sortable list follows its own, and
// needs only `preview` and `change`.
pub type Gesture = drag(Drag) | stroke(Stroke)

pub var current: Gesture? = none
var pointer_in_use = 0

// This is true from a second finger's press until all have lifted.
var is_pinching = false

// Begins this pointer's gesture, or brings it up to date. Returns false if it may not have one.
pub fn hold(pointer: Int, take held: Gesture) -> ignorable Bool {
  if @is_pinching { return false }
  @pointer_in_use = pointer
  @current = held
  true
}

// What this pointer is doing, if anything.
pub fn of(pointer: Int) -> Gesture? {
  if pointer == @pointer_in_use { @current } else { none }
}

pub fn let_go() { @current = none }

// Lets go, and puts back whatever was being shown.
pub fn cancel() {
  let_go()
  planner.end_preview()
}

// Shows what a gesture would do if it ended now.
pub fn preview(make_change: fn(edit Plan)) {
  if not @is_pinching { planner.preview(make_change) }
}

// Makes the change that a gesture ends with.
pub fn change(make_change: fn(edit Plan)) {
  if not @is_pinching { planner.change(make_change) }
}

// These hear a finger anywhere on the page, before any handler does.
task watch_fingers {
  document.on_pointerdown(
    event => note_press(event.pointer_type == "touch" and not event.is_primary),
    capture: true,
  )
  document.on_touchend(event => if event.touches.is_empty() { end_pinch() }, capture: true)
  document.on_touchcancel(event => if event.touches.is_empty() { end_pinch() }, capture: true)
  await sleep(forever)
}

fn note_press(is_another_finger: Bool) {
  end_pinch.stop()
  @is_pinching = is_another_finger
  if is_another_finger { cancel() }
}

// A slider reports its change just after the finger has lifted.
action end_pinch() {
  restart if running

  _ = await Window.next_frame()
  @is_pinching = false
}
