// The floor plan, with its tools above it and its key below.
import icons { Icon }
import widgets/menus
import ../rules/arranging { Model, bookcase_for }
import ../rules/floor { Face }
import ../rules/routing { left_out, work_in }
import ../state/furniture
import ../state/pen
import ../state/planner
import ./colors { Coloring, Urgency }
import ./floor_plan { FloorPlan }

pub view FloorPanel() {
  <section class="panel floor-panel" aria-label="Floor">
    <div class="toolbar no-print">
      <Tools/>
      <AddBookcase/>
      <div class="segmented" role="group" aria-label="Color by">
        for choice in Coloring.all {
          <button aria-pressed={colors.coloring == choice} on.click={colors.color_by(choice)}>
            {choice.label}
          </button>
        }
      </div>
    </div>
    <FloorPlan/>
    <footer>
      <p>
        if pen.drawing is some(kind) {
          "Drag through the sides of the {kind.route_name} in order, or click one to add it or leave it out."
        } else if furniture.selected is not none {
          "The arrow keys move it, T turns it, F flips it and Enter goes to its shelves."
        } else {
          "Drag a bookcase to move it, or click one to change its shelves."
        }
      </p>
      <ColorKey/>
    </footer>
    <Notices/>
  </section>
}

view Tools() {
  <div class="segmented tools" role="group" aria-label="Tool">
    <button aria-pressed={pen.drawing is none} on.click={pen.take_up(none)}>
      <Icon name={icons.move}/>"Arrange"
    </button>
    <button aria-pressed={pen.drawing == :regular} on.click={pen.take_up(:regular)}>
      <Icon name={icons.footprints}/>"Draw route"
    </button>
    <button aria-pressed={pen.drawing == :oversize} on.click={pen.take_up(:oversize)}>
      <Icon name={icons.book_image}/>"Draw oversize route"
    </button>
  </div>
}

fn add(model: Model) {
  pen.take_up(none)
  furniture.add(bookcase_for(model))
}

view AddBookcase() {
  <menus.Menu>
    view label() { <Icon name={icons.plus}/> "Add bookcase" }
    for model in Model.all {
      <menus.MenuItem on.click={add(model)}>
        <span class="model">{model.label} <small class="muted">{model.hint}</small></span>
      </menus.MenuItem>
    }
  </menus.Menu>
}

view ColorKey() {
  <ul class="key">
    <li>"{planner.current.floor.room.width} × {planner.current.floor.room.depth} ft"</li>
    if planner.current.has_oversize() {
      <li><span class="line"></span>"Main route"</li>
      <li><span class="line is-oversize"></span>"Oversize route"</li>
    }
    for level in Urgency.all {
      if colors.coloring == :years_left or level == :out {
        <li><span class="swatch" style.background-color={level.color}></span>{level.label}</li>
      }
    }
  </ul>
}

view Notices() {
  live missed = left_out(planner.current.floor)
  live legs = planner.legs.regular + planner.legs.oversize
  live blocked = @legs.filter(leg => leg.is_blocked).map(leg => leg.face)
  live has_two_routes = planner.current.has_oversize() or pen.drawing == :oversize

  if not @missed.is_empty() {
    <div class="notice">
      <span>
        "{if @has_two_routes { "Both routes miss" } else { "The route misses" }} {listed(@missed)}, so no books go there."
      </span>
      <button class="small primary" on.click={planner.change(plan => work_in(edit plan.floor))}>
        if @has_two_routes { "Add to the main route" } else { "Add to the route" }
      </button>
    </div>
  }
  if not @blocked.is_empty() {
    <div class="notice">
      "Readers can't get to {listed(@blocked)}. Leave a gap of two feet or more."
    </div>
  }
}

fn listed(faces: [Face]) -> Text {
  names = faces.map(face => face.name())
  match names.size {
    0..=2 => names.join(" and ")
    else => "{names[..2].join(", ")} and {names.size - 2} more"
  }
}
