// Every face on the routes from the front, shelf by shelf. One unit of a drawing is an inch.
import icons { Icon }
import ../rules/kind { Kind }
import ../rules/outlook { overflow_in }
import ../rules/pour { Load }
import ../rules/stops { Slot, Stop }
import ../rules/subject { Subject }
import ../rules/units { Feet, Inches, show_feet, show_inches, show_opening }
import ../state/planner
import ../state/timeline
import ./colors

const board = 1.0
const upright = 2
const plinth = 3.0
const pixels_per_inch = 1.35

// A tile that's laid over a block of color, to part it into books of different sizes. The tallest
// reach the top of the block.
const spine_gaps =
  "M2 0V60M3.5 0V60M6 0V60M7.5 0V60M10.5 0V60M12 0V60M14 0V60M16.5 0V60M18 0V60M21 0V60M22.8 0V60"

const spine_tops =
  "M0 0V1H2V2.2H3.5V0H6V.6H7.5V1.6H10.5V2.6H12V.4H14V0H16.5V1.9H18V1.1H21V2.4H23V0Z"

const spine_bands = "M4 2.2H5.5M4 3.2H5.5M8 4.5H10M14.5 2.5H16M18.5 3H20.5M18.5 6H20.5"

live subjects = planner.current.collection.subjects

pub view Elevations() {
  <section class="panel elevations" aria-label="Shelves">
    <header>
      <h3>"The shelves, as readers pass them"</h3>
      <ul class="key">
        <li><span class="swatch too-low"></span>"Too low, so skipped"</li>
        <li><span class="swatch past-limit"></span>"Past the fill limit"</li>
      </ul>
    </header>
    <Patterns/>
    <Overflow/>
    <Faces kind={:regular}/>
    if planner.current.has_oversize() {
      <h3>"The oversize shelves"</h3>
      <Faces kind={:oversize}/>
    }
  </section>
}

view Faces(kind: Kind) {
  if timeline.route_stops.of(kind).is_empty() {
    <p class="muted">
      "Bookcases appear here once the {planner.current.route_name(kind)} passes them."
    </p>
  }
  <div class="faces">
    for stop in timeline.route_stops.of(kind) { <Elevation stop={stop}/> }
  </div>
}

view Patterns() {
  <svg class="patterns" aria-hidden="true">
    <defs>
      <pattern id="spines" width="23" height="60" patternUnits="userSpaceOnUse">
        <path class="spine-gaps" d={spine_gaps}/>
        <path class="spine-bands" d={spine_bands}/>
        <path class="spine-tops" d={spine_tops}/>
      </pattern>
      <pattern id="hatching" width="4" height="4" patternUnits="userSpaceOnUse">
        <path class="hatching" d="M0 4L4 0"/>
      </pattern>
    </defs>
  </svg>
}

view Overflow() {
  if overflow_in(timeline.shelving) == 0 { return }

  <div class="overflow">
    <strong><Icon name={icons.package_open}/>"In boxes in {timeline.year}"</strong>
    <ul>
      for kind in Kind.all {
        for i, length in timeline.shelving.of(kind).overflow key i {
          if length > 0 {
            <li>"{@subjects[i].section_name(kind)} " <b>{show_feet(length)}</b></li>
          }
        }
      }
    </ul>
  </div>
}

view Elevation(stop: Stop) {
  live standing = stop.bookcase
  live width = @standing.bays * (@standing.bay_width + upright) + upright
  live height = depth_of(@standing.openings) + plinth
  live names = stop.subjects().map(i => @subjects[i].name)

  <figure
    id="face-{stop.face.number}-{stop.face.side.name}"
    style.width="{F64(@width) * pixels_per_inch}px"
  >
    <div class="drawing" style.aspect-ratio="{@width} / {@height}">
      <svg
        viewBox="0 0 {@width} {@height}"
        role="img"
        aria-label="The shelves of {stop.face.name()}"
      >
        <rect class="frame" width={@width} height={@height} rx="1"/>
        for i, slot in stop.slots key i {
          x = upright + slot.shelf.bay * (slot.shelf.width + upright)
          y = depth_of(@standing.openings[..slot.shelf.level])
          <ShelfFront slot={slot} kind={stop.kind} transform="translate({x} {y})"/>
        }
      </svg>
    </div>
    <figcaption>
      <b>{stop.face.name()}</b> " " {if @names.is_empty() { "Spare" } else { @names.join(", ") }}
    </figcaption>
  </figure>
}

view ShelfFront(slot: Slot, kind: Kind, ...g) {
  live opening = drawn_height(slot.shelf.opening)

  <g class="shelf" data-tip={describe(slot, kind, @subjects)} ...>
    <rect class="past-limit" width={slot.shelf.width} height={@opening}/>
    <rect class="opening" width={drawn_length(slot.capacity)} height={@opening}/>
    if slot.use is :skipped(_) {
      <rect class="skipped" width={slot.shelf.width} height={@opening} fill="url(#hatching)"/>
    }
    if slot.use is :books(load) {
      <Books
        load={load}
        kind={kind}
        opening={@opening}
        shift={slot.shelf.bay * 5 + slot.shelf.level * 9}
      />
    }
  </g>
}

// `shift` slides the pattern along, so that the shelves don't all look alike.
view Books(load: Load, kind: Kind, opening: F64, shift: Int) {
  live width = drawn_length(load.length)
  live height = drawn_height(@subjects[load.subject].figures(kind).height)

  <g transform="translate({-shift} {opening - @height})">
    <rect
      class="books"
      x={shift}
      width={@width}
      height={@height}
      fill={colors.of_books.of(kind)[load.subject]}
    />
    <rect class="texture" x={shift} width={@width} height={@height} fill="url(#spines)"/>
  </g>
}

fn describe(slot: Slot, kind: Kind, all: [Subject]) -> Text {
  opening = show_opening(slot.shelf.opening)
  match slot.use {
    :spare => "Spare, {opening}"
    :skipped(i) => "{opening}, too low for {all[i].section_name(kind)} at {show_inches(all[i].figures(kind).height)}"
    :books(load) => "{all[load.subject].section_name(kind)}: {show_feet(load.length)} of {show_feet(slot.capacity)}, {opening}"
  }
}

// How far below a bookcase's top these openings end, with their boards.
fn depth_of(openings: [Inches]) -> F64 {
  board + openings.sum(opening => drawn_height(opening) + board)
}

fn drawn_height(height: Inches) -> F64 { F64(height.units) / 10.0 }

fn drawn_length(length: Feet) -> F64 { F64(length.units * 12) / 100.0 }
