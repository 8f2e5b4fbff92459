import icons { Icon }
import site
import widgets/shortcuts { Command }
import widgets/tabs
import widgets/toasts
import widgets/tooltips
import ./state/furniture
import ./state/gesture
import ./state/planner
import ./views/floor_screen { FloorScreen }
import ./views/labels_screen { LabelsScreen }
import ./views/plan_menu { PlanMenu, save_unreadable }
import ./views/subject_dialog { SubjectDialog }
import ./views/subjects_screen { SubjectsScreen }

const config = site.Config { base: "./" }

table Screen | label: Str {
  floor      | "Floor plan"
  subjects   | "Subjects"
  labels     | "End labels"
}

var screen = Screen.floor

type Shortcut = undo | redo | escape

const commands = [
  Command { id: Shortcut.undo, label: "Undo", keys: "mod+z" },
  Command { id: Shortcut.redo, label: "Redo", keys: "mod+shift+z" },
  Command { id: Shortcut.redo, label: "Redo", keys: "mod+y" },
  Command { id: Shortcut.escape, label: "Let go", keys: "escape" },
]

fn run(shortcut: Shortcut) {
  gesture.cancel()
  match shortcut {
    :undo => planner.step_back()
    :redo => planner.step_forward()
    :escape => furniture.select(none)
  }
}

view Page() {
  var listener = shortcuts.Listener()

  <div
    class="app"
    on.keydown={if @listener.press(event, commands) is some(shortcut) { run(shortcut) }}
  >
    <TopBar/>
    <main>
      if planner.is_unreadable {
        <p class="alert warning" role="alert">
          if planner.is_sample {
            "The plan that was saved in this browser couldn't be read, so this is the sample."
          } else {
            "The text that's saved in this browser can't be read. Your plan is still open, so save it to a file before you leave."
          }
          <button
            class="link no-print"
            on.click={if planner.unreadable_texts().last() is some(text) { save_unreadable(text) }}
          >
            "Save the unreadable text"
          </button>
        </p>
      }
      if planner.is_unsaved {
        <p class="alert warning no-print" role="alert">
          "This browser couldn't keep the plan, so save it to a file before you leave."
        </p>
      }
      <tabs.Panel id="screens">
        match @screen {
          :floor => <FloorScreen/>
          :subjects => <SubjectsScreen/>
          :labels => <LabelsScreen/>
        }
      </tabs.Panel>
    </main>
    <SubjectDialog/>
    <toasts.ToastList/>
    <tooltips.Tooltips/>
  </div>
}

view TopBar() {
  <header class="top-bar no-print">
    <div class="masthead">
      <Icon name={icons.library_big}/>
      <hgroup><h1>"Shelving With Room to Grow"</h1><p>{planner.current.name}</p></hgroup>
    </div>
    <tabs.Tabs
      id="screens"
      aria-label="Screens"
      items={Screen.all}
      selected={@screen}
      on.select={@screen = value}
    >
      view label(item) { {item.label} }
    </tabs.Tabs>
    <div class="plan-buttons">
      <button
        class="ghost icon"
        aria-label="Undo"
        data-tip="Undo"
        disabled={not planner.can_undo}
        on.click={run(:undo)}
      >
        <Icon name={icons.undo_2}/>
      </button>
      <button
        class="ghost icon"
        aria-label="Redo"
        data-tip="Redo"
        disabled={not planner.can_redo}
        on.click={run(:redo)}
      >
        <Icon name={icons.redo_2}/>
      </button>
      <PlanMenu/>
    </div>
  </header>
}
