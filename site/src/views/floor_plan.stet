// The room from above. One unit of the drawing is a foot.
import extra/zoomable { Zoomable }
import ../state/furniture
import ../state/planner
import ./movable_bookcase { MovableBookcase }
import ./pointing { margin }
import ./route_line { RouteLine, Signposts }

// A deep room is drawn narrower, so that it takes no more than this much of the window's height.
const tallest_percent = 64

pub view FloorPlan() {
  live floor = planner.current.floor
  live room = @floor.room
  live width = @room.width + 2 * margin
  live depth = @room.depth + 2 * margin

  <Zoomable label="Floor plan" class="frame">
    <svg
      id="floor"
      viewBox="{-margin} {-margin} {@width} {@depth}"
      style.max-width="{tallest_percent * @width / @depth}vh"
      on.pointerdown={furniture.select(none)}
      role="group"
      aria-label="The room"
    >
      <defs>
        <pattern id="tiles" width="1" height="1" patternUnits="userSpaceOnUse">
          <path class="grout" d="M1 0V1H0"/>
        </pattern>
        <pattern id="book-tops" width="0.9" height="1" patternUnits="userSpaceOnUse">
          <path class="book-gaps" d="M.2 0V1M.36 0V1M.64 0V1M.86 0V1"/>
        </pattern>
      </defs>
      <rect
        class="walls"
        x="-0.15"
        y="-0.15"
        width={F64(@room.width) + 0.3}
        height={F64(@room.depth) + 0.3}
      />
      <rect width={@room.width} height={@room.depth} fill="url(#tiles)"/>
      <RouteLine floor={@floor}/>
      for number, standing in @floor.bookcases key number {
        <MovableBookcase number={number} standing={standing}/>
      }
      <Signposts floor={@floor}/>
    </svg>
  </Zoomable>
}
