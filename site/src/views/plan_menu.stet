// What can be done with the plan as a whole.
import browser
import icons { Icon }
import json
import uploads
import widgets/menus
import widgets/toasts
import ../rules/plan { Plan }
import ../rules/sample
import ../state/pen
import ../state/planner
import ../state/timeline
import ./room_dialog { RoomDialog }

pub view PlanMenu() {
  var is_measuring = false

  <menus.Popover class="ghost" popup_label="The plan">
    view label() { "Plan" <Icon name={icons.chevron_down}/> }
    <div class="choices">
      <button
        class="ghost"
        on.click={
          menus.close_popover()
          @is_measuring = true
        }
      >
        <Icon name={icons.ruler}/>"Name, year and room size"
      </button>
      <button class="ghost" on.click={save_file()}>
        <Icon name={icons.download}/>"Save to a file"
      </button>
      <uploads.FileButton
        class="ghost"
        accept=".json"
        multiple={false}
        on.files={for file in value { open_file(file) }}
      >
        <Icon name={icons.folder_open}/>"Open a file"
      </uploads.FileButton>
      <button class="ghost" on.click={open(Plan.empty(planner.this_year))}>
        <Icon name={icons.square_dashed}/>"Start an empty plan"
      </button>
      <button class="ghost" on.click={open(sample.plan(planner.this_year))}>
        <Icon name={icons.library_big}/>"Open the sample"
      </button>
    </div>
  </menus.Popover>
  if @is_measuring { <RoomDialog on.close={@is_measuring = false}/> }
}

fn save_file() {
  menus.close_popover()
  Files.download(File([json.encode(planner.current)], "{planner.current.name}.json"))
}

action open_file(file: File) {
  queue if running

  text = await Files.read_text(file)
  match json.try_decode<Plan>(text else "") {
    some(opened) => open(opened)
    none => toasts.show("That file isn't a shelving plan, so nothing was changed.", kind: :error)
  }
}

fn open(opened: Plan) {
  menus.close_popover()
  pen.take_up(false)
  timeline.go_to(0)
  if opened == planner.current { return toasts.show("That plan is open already.") }

  planner.change(plan => plan = opened)
  toasts.show("“{opened.name}” is open. Undo brings back the plan before it.")
}
