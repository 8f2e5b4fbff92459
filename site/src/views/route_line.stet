// The walking routes on the floor plan, and the signs along them where each subject begins. The
// main route is dotted, with round signs, and the oversize route is solid, with square ones.
import ../rules/call_number { first_of }
import ../rules/floor { Floor }
import ../rules/frontage { Point, frontage_of }
import ../rules/forecast { Section, year_or_never }
import ../rules/kind { Kind }
import ../rules/walk { corners }
import ../state/planner
import ./bookcase_top { degrees }
import ./colors

pub view RouteLine(floor: Floor, kind: Kind) {
  <g class="route" class.is-oversize={kind == :oversize}>
    for leg in planner.legs.of(kind) key leg.face {
      standing = floor.bookcases.get(leg.face.number) else continue
      edge = frontage_of(standing, leg.face.side)
      <g class="leg" class.is-blocked={leg.is_blocked}>
        <polyline points={corners(leg.points).map(it => "{it.x},{it.y}").join(" ")}/>
        <path
          d="M-.3 -.32L.35 0L-.3 .32Z"
          transform="translate({edge.corner.x} {edge.corner.y}) rotate({degrees(edge.facing)}) translate({F64(edge.length) / 2.0} 1)"
        />
      </g>
    }
    if planner.legs.of(kind).first() is some(first) {
      <circle cx={first.points[0].x} cy={first.points[0].y} r="0.32"/>
    }
  </g>
}

pub view Signposts(floor: Floor) {
  for (section, point) in signposts(floor, planner.outlook.sections()) key section.id() {
    words = match colors.coloring {
      :subjects => first_of(section.subject.call)
      :years_left => year_or_never(section.runs_out)
    }
    <Sign
      point={point}
      kind={section.kind}
      words={words}
      color={colors.of_books.of(section.kind).get(section.index)}
    />
  }
}

pub view FaceNames(floor: Floor) {
  for face in floor.faces() key face {
    standing = floor.bookcases.get(face.number) else continue
    kind = floor.kind_at(face)
    color: Literal = match kind {
      some(:regular) => "#3f9177"
      some(:oversize) => "#a8559c"
      none => "#a9a091"
    }
    <Sign
      point={frontage_of(standing, face.side).lane()[0]}
      kind={kind}
      words={face.name()}
      color={color}
    />
  }
}

// Where each section begins, leaving out any whose sign would cover an earlier one.
fn signposts(floor: Floor, sections: [Section]) -> List<(Section, Point)> {
  var posts = List<(Section, Point)>()
  for section in sections {
    shelf = section.usable.first() else continue
    face = floor.route_for(section.kind)[shelf.stop]
    lane = frontage_of(floor.bookcase_of(face), face.side).lane()
    point = lane[min(shelf.bay * shelf.width / 12, lane.size - 1)]
    is_clear = posts.all(((_, other)) => other.y != point.y or (other.x - point.x).abs() >= 2)
    if is_clear { posts.push((section, point)) }
  }

  posts
}

view Sign(point: Point, kind: Kind?, words: Str, color: Literal?) {
  live width = 0.6 + 0.4 * F64(words.char_count())
  live corner = if kind == :oversize { 0.0 } else { 0.52 }

  <g class="sign" transform="translate({point.x} {point.y})">
    <rect x={-@width / 2.0} y="-0.52" width={@width} height="1.04" rx={@corner} stroke={color}/>
    <text y="0.23">{words}</text>
  </g>
}
