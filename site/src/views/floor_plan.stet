// The room from above. One unit of the drawing is a foot.
import extra/zoomable { Zoomable }
import ../state/planner
import ./bookcase_top { BookcaseTop }
import ./route_line { RouteLine, Signposts }

pub view FloorPlan() {
  live floor = planner.current.floor
  live room = @floor.room

  <Zoomable label="Floor plan" class="frame">
    <svg
      id="floor"
      viewBox="-1 -1 {@room.width + 2} {@room.depth + 2}"
      role="group"
      aria-label="The room"
    >
      <defs>
        <pattern id="tiles" width="1" height="1" patternUnits="userSpaceOnUse">
          <path class="grout" d="M1 0V1H0"/>
        </pattern>
        <pattern id="book-tops" width="0.9" height="1" patternUnits="userSpaceOnUse">
          <path class="book-gaps" d="M.2 0V1M.36 0V1M.64 0V1M.86 0V1"/>
        </pattern>
      </defs>
      <rect
        class="walls"
        x="-0.15"
        y="-0.15"
        width={F64(@room.width) + 0.3}
        height={F64(@room.depth) + 0.3}
      />
      <rect width={@room.width} height={@room.depth} fill="url(#tiles)"/>
      <RouteLine floor={@floor}/>
      for number, standing in @floor.bookcases key number {
        <BookcaseTop number={number} standing={standing}/>
      }
      <Signposts floor={@floor}/>
    </svg>
  </Zoomable>
}
