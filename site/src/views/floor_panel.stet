// The floor plan, with its tools above it and its key below.
import icons { Icon }
import widgets/menus
import ../rules/arranging { Model, bookcase_for }
import ../state/furniture
import ./colors { Coloring, Urgency }
import ./floor_plan { FloorPlan }

pub view FloorPanel() {
  <section class="panel floor-panel" aria-label="Floor">
    <div class="toolbar">
      <AddBookcase/>
      <div class="segmented" role="group" aria-label="Color by">
        for choice in Coloring.all {
          <button aria-pressed={colors.coloring == choice} on.click={colors.color_by(choice)}>
            {choice.label}
          </button>
        }
      </div>
    </div>
    <FloorPlan/>
    <footer>
      <p>"Drag a bookcase to move it, or click one to change its shelves."</p>
      <ColorKey/>
    </footer>
  </section>
}

view AddBookcase() {
  <menus.Menu>
    view label() { <Icon name={icons.plus}/> "Add bookcase" }
    for model in Model.all {
      <menus.MenuItem on.click={furniture.add(bookcase_for(model))}>
        <span class="model">{model.label} <small class="muted">{model.hint}</small></span>
      </menus.MenuItem>
    }
  </menus.Menu>
}

view ColorKey() {
  <ul class="key">
    for level in Urgency.all {
      if colors.coloring == :years_left or level == :out {
        <li><span class="swatch" style.background-color={level.color}></span>{level.label}</li>
      }
    }
  </ul>
}
