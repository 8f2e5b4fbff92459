// The room from above. One unit of the drawing is a foot.
import extra/zoomable { Zoom, Zoomable }
import ../rules/floor { Floor, Room }
import ../rules/kind { Kind }
import ../rules/routing { face_at }
import ../state/furniture
import ../state/gesture
import ../state/pen
import ../state/planner
import ./bookcase_top { BookcaseTop }
import ./movable_bookcase { MovableBookcase }
import ./pointing { margin, spot_of }
import ./route_line { FaceNames, RouteLine, Signposts }

// A deep room is drawn narrower, so that it takes no more than this much of the window's height.
const tallest_percent = 64

pub view FloorPlan() {
  var zoom = Zoom.new()
  live floor = planner.current.floor
  live room = @floor.room
  live width = @room.width + 2 * margin
  live depth = @room.depth + 2 * margin

  <Zoomable label="Floor plan" class="frame" zoom={edit @zoom}>
    <svg
      id="floor"
      viewBox="{-margin} {-margin} {@width} {@depth}"
      style.max-width="{tallest_percent * @width / @depth}vh"
      on.pointerdown={furniture.select(none)}
      role="group"
      aria-label="The room"
    >
      <Ground room={@room}/>
      for kind in Kind.all { <RouteLine floor={@floor} kind={kind}/> }
      if pen.drawing is not none {
        <Drawing floor={@floor} is_zoomed={@zoom.scale > 1.0}/>
      } else {
        <Arranging floor={@floor}/>
      }
    </svg>
  </Zoomable>
}

view Ground(room: Room) {
  <defs>
    <pattern id="tiles" width="1" height="1" patternUnits="userSpaceOnUse">
      <path class="grout" d="M1 0V1H0"/>
    </pattern>
    <pattern id="book-tops" width="0.9" height="1" patternUnits="userSpaceOnUse">
      <path class="book-gaps" d="M.2 0V1M.36 0V1M.64 0V1M.86 0V1"/>
    </pattern>
  </defs>
  <rect
    class="walls"
    x="-0.15"
    y="-0.15"
    width={F64(room.width) + 0.3}
    height={F64(room.depth) + 0.3}
  />
  <rect width={room.width} height={room.depth} fill="url(#tiles)"/>
}

view Arranging(floor: Floor) {
  for number, standing in floor.bookcases key number {
    <MovableBookcase number={number} standing={standing}/>
  }
  <Signposts floor={floor}/>
}

view Drawing(floor: Floor, is_zoomed: Bool) {
  for number, standing in floor.bookcases key number {
    <BookcaseTop number={number} standing={standing}/>
  }
  <FaceNames floor={floor}/>
  <polyline
    class="ink"
    class.is-oversize={pen.drawing == :oversize}
    points={pen.trail.map(spot => "{spot.x},{spot.y}").join(" ")}
  />
  <rect
    class="tracing-paper"
    width={floor.room.width}
    height={floor.room.depth}
    on.pointerdown={
      // While the plan is zoomed in, a press on the bare floor pans it.
      if is_zoomed and face_at(floor, spot_of(event)) is none { return }
      event.stop_propagation()
      if event.button == 0 { pen.begin_stroke(event.id, spot_of(event)) }
    }
    on.pointermove={pen.continue_stroke(event.id, spot_of(event))}
    on.pointerup={pen.end_stroke(event.id)}
    on.pointercancel={gesture.cancel()}
    on.touchmove.prevent={}
    on.dblclick={event.stop_propagation()}
  />
}
