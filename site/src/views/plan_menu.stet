// What can be done with the plan as a whole.
import browser
import icons { Icon }
import json
import uploads
import widgets/dialog
import widgets/menus
import widgets/toasts
import ../rules/plan { Plan }
import ../rules/sample
import ../state/pen
import ../state/planner
import ../state/timeline
import ./room_dialog { RoomDialog }

// The plan that will be opened, if the librarian agrees to let the present one go.
var waiting: Plan? = none

pub view PlanMenu() {
  var is_measuring = false

  <menus.Popover class="ghost" popup_label="The plan">
    view label() { "Plan" <Icon name={icons.chevron_down}/> }
    <div class="choices">
      <button
        class="ghost"
        on.click={
          menus.close_popover()
          @is_measuring = true
        }
      >
        <Icon name={icons.ruler}/>"Name, year and room size"
      </button>
      <button class="ghost" on.click={save_file()}>
        <Icon name={icons.download}/>"Save to a file"
      </button>
      <UnreadableChoices/>
      <uploads.FileButton
        class="ghost"
        accept=".json"
        multiple={false}
        on.files={for file in value { open_file(file) }}
      >
        <Icon name={icons.folder_open}/>"Open a file"
      </uploads.FileButton>
      <button class="ghost" on.click={ask_to_open(Plan.empty(planner.this_year))}>
        <Icon name={icons.square_dashed}/>"Start an empty plan"
      </button>
      <button class="ghost" on.click={ask_to_open(sample.plan(planner.this_year))}>
        <Icon name={icons.library_big}/>"Open the sample"
      </button>
    </div>
  </menus.Popover>
  if @is_measuring { <RoomDialog on.close={@is_measuring = false}/> }
  if @waiting is some(opened) {
    <ReplaceDialog opened={opened} on.close={@waiting = none}/>
  }
}

// This is drawn afresh each time that the menu opens.
view UnreadableChoices() {
  var texts = planner.unreadable_texts()

  for i, text in @texts key i {
    <button class="ghost" on.click={save_unreadable(text)}>
      <Icon name={icons.file_warning}/>
      if @texts.size == 1 { "Save the unreadable plan" } else { "Save unreadable plan {i + 1}" }
    </button>
  }
}

view ReplaceDialog(opened: Plan, on.close) {
  live title = "Replace “{planner.current.name}”?"

  fn go_on() {
    open(opened)
    on.close()
  }

  <dialog.AlertDialog class="question" aria-label={@title} on.close={on.close()}>
    <h2>{@title}</h2>
    <p>
      "You're opening “{opened.name}”, and this browser keeps only one plan. Undo can bring yours back, but not after a reload."
    </p>
    <footer>
      <button autofocus on.click={on.close()}>"Cancel"</button>
      <button on.click={go_on()}>"Go on without saving"</button>
      <button
        class="primary"
        on.click={
          save_file()
          go_on()
        }
      >
        "Save to a file and go on"
      </button>
    </footer>
  </dialog.AlertDialog>
}

fn save_file() {
  menus.close_popover()
  plan = planner.latest()
  Files.download(File([json.encode(plan)], "{plan.name}.json"))
}

pub fn save_unreadable(text: Str) {
  menus.close_popover()
  Files.download(File([text], "Unreadable plan.json"))
}

action open_file(file: File) {
  queue if running

  text = await Files.read_text(file)
  match json.try_decode<Plan>(text else "") {
    some(opened) => ask_to_open(opened)
    none => toasts.show("That file isn't a shelving plan, so nothing was changed.", kind: :error)
  }
}

fn ask_to_open(opened: Plan) {
  menus.close_popover()
  plan = planner.latest()
  if plan != opened and is_worked_on(plan) { @waiting = opened } else { open(opened) }
}

fn is_worked_on(plan: Plan) -> Bool {
  is_bare = plan.collection.subjects.is_empty() and plan.floor.bookcases.is_empty()
  not is_bare and plan != sample.plan(planner.this_year)
}

fn open(opened: Plan) {
  pen.take_up(none)
  timeline.go_to(0)
  if opened == planner.latest() { return toasts.show("That plan is open already.") }

  planner.change(plan => plan = opened)
  toasts.show("“{opened.name}” is open. Undo brings back the plan before it.")
}
