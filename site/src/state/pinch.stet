// A touch that has had a second finger down may zoom, but it changes nothing in the plan.
import browser
import ./furniture
import ./pen
import ./planner

// This is true from the second finger's press until all have lifted. Whatever a finger can drag
// has to check it.
pub var is_under_way = false

// These hear a finger anywhere on the page, before any handler does.
task watch_fingers {
  document.on_pointerdown(
    event => note_press(event.pointer_type == "touch" and not event.is_primary),
    capture: true,
  )
  document.on_touchend(event => if event.touches.is_empty() { finish() }, capture: true)
  document.on_touchcancel(event => if event.touches.is_empty() { finish() }, capture: true)
  await sleep(forever)
}

fn note_press(is_another_finger: Bool) {
  finish.stop()
  @is_under_way = is_another_finger
  if is_another_finger {
    furniture.cancel_drag()
    pen.cancel_stroke()
    planner.end_preview()
  }
}

// A slider reports its change just after the finger has lifted.
action finish() {
  restart if running

  _ = await Window.next_frame()
  @is_under_way = false
}
