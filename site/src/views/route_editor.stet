// One route as a list, which can be put in order by dragging or by the keys.
import icons { Icon }
import extra/sortable { Sortable }
import ../rules/floor { Face }
import ../rules/kind { Kind, other_than }
import ../rules/routing { left_out }
import ../state/gesture
import ../state/planner

pub view RouteEditor(kind: Kind) {
  live floor = planner.current.floor
  live route = @floor.route_for(kind).list()
  live missing = left_out(@floor)
  live other = other_than(kind)

  <section class="panel editor" aria-label="Route">
    <header class="panel-header">
      <h3>"Walking the {kind.route_name}"</h3>
      <button
        class="small ghost"
        disabled={@route.is_empty()}
        on.click={planner.change(plan => plan.floor.set_route([], kind))}
      >
        "Start over"
      </button>
    </header>
    if @route.is_empty() {
      <p class="muted">"Draw through the bookcases in the order that readers pass them."</p>
    }
    <Sortable
      class="stops"
      items={@route}
      id={face => face}
      name={face => face.name()}
      label="Stops"
      flow={:across}
      on.move={reorder(value, kind)}
    >
      view row(face) {
        <b class="stop">{face.name()}</b>
        <button
          class="plain drop"
          aria-label="Leave out {face.name()}"
          on.click={planner.change(plan => plan.floor.skip(face))}
        >
          <Icon name={icons.x}/>
        </button>
      }
    </Sortable>
    if not @missing.is_empty() {
      <div class="missing">
        <span class="muted">"Go next to"</span>
        for face in @missing key face {
          <button
            class="small"
            aria-label="Go next to {face.name()}"
            on.click={planner.change(plan => plan.floor.visit(face, kind))}
          >
            {face.name()}
          </button>
        }
      </div>
    }
    if not @floor.route_for(@other).is_empty() {
      <div class="missing">
        <span class="muted">"Take from the {@other.route_name}"</span>
        for face in @floor.route_for(@other) key face {
          <button
            class="small"
            aria-label="Take {face.name()} from the {@other.route_name}"
            on.click={planner.change(plan => plan.floor.visit(face, kind))}
          >
            {face.name()}
          </button>
        }
      </div>
    }
  </section>
}

fn reorder(move: sortable.Move<Face>, kind: Kind) {
  gesture.change(plan => {
    var route = plan.floor.route_for(kind).list()
    move.apply(edit route, face => face)
    plan.floor.set_route(route, kind)
  })
}
