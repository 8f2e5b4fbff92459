// A bookcase from above, with each bay's books drawn as long as the bay is full.
import ../rules/bookcase { Bookcase, Direction }
import ../rules/floor { Face }
import ../rules/frontage { frontage_of }
import ../rules/stops { Stop }
import ../state/timeline
import ./colors

// A face is drawn as if it looked south, and then turned by this many degrees.
pub table degrees(facing: Direction) -> Int {
  :south => 0
  :west  => 90
  :north => 180
  :east  => 270
}

pub view BookcaseTop(number: Int, standing: Bookcase, is_refused: Bool = false, ...g) {
  live area = standing.area()
  live width = F64(@area.right - @area.left)
  live height = F64(@area.bottom - @area.top)

  <g
    class="bookcase"
    class.is-refused={is_refused}
    id="bookcase-{number}"
    aria-label="Bookcase {number}"
    ...
  >
    <rect
      class="halo"
      x={F64(@area.left) - 0.35}
      y={F64(@area.top) - 0.35}
      width={@width + 0.7}
      height={@height + 0.7}
      rx="0.4"
    />
    <rect class="carcass" x={@area.left} y={@area.top} width={@width} height={@height} rx="0.12"/>
    for side in standing.sides() {
      <FaceTop face={Face { number, side }} standing={standing}/>
    }
    <g
      class="plate"
      transform="translate({F64(@area.left + @area.right) / 2.0} {F64(@area.top + @area.bottom) / 2.0})"
    >
      <circle r="0.6"/>
      <text y="0.23">"{number}"</text>
    </g>
  </g>
}

view FaceTop(face: Face, standing: Bookcase) {
  live edge = frontage_of(standing, face.side)
  live bay_length = F64(@edge.length) / F64(standing.bays)
  live visit = timeline.route_stops.regular.first_where(stop => stop.face == face)
    else timeline.route_stops.oversize.first_where(stop => stop.face == face)

  <g
    class="face"
    class.off-route={@visit is none}
    transform="translate({@edge.corner.x} {@edge.corner.y}) rotate({degrees(@edge.facing)})"
  >
    <rect class="boards" y="-0.9" width={@edge.length} height="0.8"/>
    if @visit is some(stop) { <BookTops stop={stop}/> }
    for bay in 0..=standing.bays {
      <rect class="upright" x={F64(bay) * @bay_length - 0.06} y="-0.95" width="0.12" height="0.9"/>
    }
  </g>
}

// Each shelf has an equal slice of the face's length.
view BookTops(stop: Stop) {
  live slice = F64(stop.bookcase.length()) / F64(stop.slots.size)

  for stretch in stop.stretches() key stretch.from {
    x = F64(stretch.from) * @slice
    width = F64(stretch.to - stretch.from) * @slice
    filled = width * F64(stretch.length.units) / F64(stretch.room.units)
    <g fill={colors.of_books.of(stop.kind).get(stretch.subject)}>
      <rect class="room" x={x} y="-0.9" width={width} height="0.8"/>
      <rect class="books" x={x} y="-0.9" width={filled} height="0.8"/>
      <rect class="texture" x={x} y="-0.9" width={filled} height="0.8" fill="url(#book-tops)"/>
    </g>
  }
}
