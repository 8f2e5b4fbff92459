// The floor plan, with its tools above it and its key below.
import ./colors { Coloring, Urgency }
import ./floor_plan { FloorPlan }

pub view FloorPanel() {
  <section class="panel floor-panel" aria-label="Floor">
    <div class="toolbar">
      <div class="segmented" role="group" aria-label="Color by">
        for choice in Coloring.all {
          <button aria-pressed={colors.coloring == choice} on.click={colors.color_by(choice)}>
            {choice.label}
          </button>
        }
      </div>
    </div>
    <FloorPlan/>
    <footer><ColorKey/></footer>
  </section>
}

view ColorKey() {
  <ul class="key">
    for level in Urgency.all {
      if colors.coloring == :years_left or level == :out {
        <li><span class="swatch" style.background-color={level.color}></span>{level.label}</li>
      }
    }
  </ul>
}
