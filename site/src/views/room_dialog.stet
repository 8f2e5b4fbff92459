// The form for the plan's name, its year and the size of its room.
import widgets/dialog
import ../rules/collection { Outdated }
import ../rules/floor { Refusal, Room, RoomFeet }
import ../rules/plan { Plan, PlanName, Year }
import ../state/planner
import ./forms { not_blank, outdated }

fn fields_of(plan: Plan) -> (PlanName, Year, Room) { (plan.name, plan.year, plan.floor.room) }

pub view RoomDialog(on.close) {
  var original = fields_of(planner.current)
  var name: PlanName? = planner.current.name
  var year: Year? = planner.current.year
  var width: RoomFeet? = planner.current.floor.room.width
  var depth: RoomFeet? = planner.current.floor.room.depth
  var problem = ""

  fn save() {
    room = Room { width: @width else return, depth: @depth else return }
    (new_name, new_year) = (@name else return, @year else return)
    planner.change(plan => {
      if fields_of(plan) != @original { fail Outdated {} }
      plan.floor.resize(room)
      plan.name = new_name
      plan.year = new_year
    }) catch e {
      @problem = match e {
        Outdated(_) => outdated
        Refusal(reason) => "The room can't be that small. {reason.explanation()}"
      }

      return
    }

    on.close()
  }

  <dialog.Dialog aria-label="Name, year and room size" on.close={on.close()}>
    <form on.submit={save()}>
      <h2>"Name, year and room size"</h2>
      <label>"Name on the labels" <input required pattern={not_blank} value={edit @name}/></label>
      <div class="fields">
        <label>"Measured in" <input required type="number" value={edit @year}/></label>
        <label>"Width, ft" <input required type="number" value={edit @width}/></label>
        <label>"Depth, ft" <input required type="number" value={edit @depth}/></label>
      </div>
      if not @problem.is_empty() {
        <p class="alert danger" role="alert">{@problem}</p>
      }
      <footer>
        <button type="button" on.click={on.close()}>"Cancel"</button>
        <button class="primary">"Save"</button>
      </footer>
    </form>
  </dialog.Dialog>
}
