// The main screen: the verdict, the floor plan, and the shelves as readers see them.
import ../rules/verdict { verdict_on }
import ../state/furniture
import ../state/pen
import ../state/planner
import ./bookcase_editor { BookcaseEditor }
import ./elevations { Elevations }
import ./floor_panel { FloorPanel }
import ./route_editor { RouteEditor }
import ./sections { Sections }
import ./year_bar { YearBar }

pub view FloorScreen() {
  // The words wait for a gesture to end, since a longer headline would move the floor under it.
  live said = verdict_on(planner.saved_outlook)

  <hgroup class="screen-title"><h2>{@said.headline}</h2><p>{@said.detail}</p></hgroup>
  <div class="workspace">
    <div class="drawings">
      <YearBar/>
      <FloorPanel/>
      <div class="last"><Elevations/></div>
    </div>
    <aside>
      if furniture.selected is some((number, standing)) {
        <BookcaseEditor key={number} number={number} standing={standing}/>
      }
      if pen.drawing is some(kind) { <RouteEditor key={kind} kind={kind}/> }
      <Sections/>
    </aside>
  </div>
}
