// The route as a list, which can be put in order by dragging or by the keys.
import icons { Icon }
import extra/sortable { Sortable }
import ../rules/floor { Face }
import ../rules/routing { left_out }
import ../state/planner

pub view RouteEditor() {
  live floor = planner.current.floor
  live missing = left_out(@floor)

  <section class="panel editor" aria-label="Route">
    <header class="panel-header">
      <h3>"Walking order"</h3>
      <button
        class="small ghost"
        disabled={@floor.route.is_empty()}
        on.click={planner.change(plan => plan.floor.set_route([]))}
      >
        "Start over"
      </button>
    </header>
    if @floor.route.is_empty() {
      <p class="muted">"Draw through the bookcases in the order that readers pass them."</p>
    }
    <Sortable
      class="stops"
      items={@floor.route}
      id={face => face}
      name={face => face.name()}
      label="Stops"
      flow={:across}
      on.move={reorder(value)}
    >
      view row(face) {
        <b class="stop">{face.name()}</b>
        <button
          class="plain drop"
          aria-label="Leave out {face.name()}"
          on.click={planner.change(plan => plan.floor.skip(face))}
        >
          <Icon name={icons.x}/>
        </button>
      }
    </Sortable>
    if not @missing.is_empty() {
      <div class="missing">
        <span class="muted">"Go next to"</span>
        for face in @missing key face {
          <button
            class="small"
            aria-label="Go next to {face.name()}"
            on.click={planner.change(plan => plan.floor.visit(face, :regular))}
          >
            {face.name()}
          </button>
        }
      </div>
    }
  </section>
}

fn reorder(move: sortable.Move<Face>) {
  planner.change(plan => {
    var route = copy plan.floor.route
    move.apply(edit route, face => face)
    plan.floor.set_route(route)
  })
}
