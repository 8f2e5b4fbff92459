// The selected bookcase's measurements.
import browser
import icons { Icon }
import ../rules/bookcase { Bookcase, max_shelves }
import ../state/furniture

// A field's entry is taken as it loses the focus. A finger only moves that as it lifts, when its
// press may have taken the field away. So this moves it first, before any handler hears the press.
fn leave_fields_at_press(editor: HTMLElement) {
  document.on_pointerdown(event => {
    if event.pointer_type == "mouse" { return }
    pressed = event.target?.as<HTMLInputElement>()
    if pressed is some(next) and editor.contains(next) { return }
    if document.active_element?.as<HTMLInputElement>() is some(field) and editor.contains(field) {
      field.blur()
    }
  }, capture: true)
}

pub view BookcaseEditor(number: Int, standing: Bookcase) {
  <section
    class="panel editor"
    aria-label="Selected bookcase"
    on.mount={leave_fields_at_press(element)}
  >
    <header class="panel-header">
      <h3 id="bookcase-editor" tabindex="-1">"Bookcase {number}"</h3>
      <button class="ghost icon small" aria-label="Close" on.click={furniture.select(none)}>
        <Icon name={icons.x}/>
      </button>
    </header>
    <div class="buttons">
      <button class="small" on.click={furniture.turn()}>
        <Icon name={icons.rotate_cw}/>"Turn"
      </button>
      <button class="small" on.click={furniture.flip()}>
        <Icon name={icons.arrow_left_right}/>"Flip"
      </button>
      <button class="small" on.click={furniture.add(standing)}>
        <Icon name={icons.copy_plus}/>"Copy"
      </button>
      <button class="small ghost danger" on.click={furniture.remove()}>"Remove"</button>
    </div>
    <div class="fields">
      <label>
        "Bays"
        <input
          type="number"
          min="1"
          max="20"
          value={standing.bays}
          on.change={furniture.alter(it => it.bays = value)}
        />
      </label>
      <label>
        "Bay width, in"
        <input
          type="number"
          min="12"
          max="60"
          value={standing.bay_width}
          on.change={furniture.alter(it => it.bay_width = value)}
        />
      </label>
      <label class="sides">
        <input
          type="checkbox"
          checked={standing.is_double_sided}
          on.change={furniture.alter(it => it.is_double_sided = checked)}
        />
        "Two sides"
      </label>
    </div>
    <OpeningFields standing={standing}/>
  </section>
}

view OpeningFields(standing: Bookcase) {
  <div role="group" aria-labelledby="openings">
    <div class="shelf-count">
      <p id="openings">"Shelf openings in inches, from the top"</p>
      <button
        class="small icon"
        aria-label="Add a shelf"
        data-tip="Add a shelf"
        disabled={standing.openings.size == max_shelves}
        on.click={furniture.alter(it => it.add_shelf())}
      >
        <Icon name={icons.plus}/>
      </button>
      <button
        class="small icon"
        aria-label="Remove the bottom shelf"
        data-tip="Remove the bottom shelf"
        disabled={standing.openings.size == 1}
        on.click={furniture.alter(it => it.remove_shelf())}
      >
        <Icon name={icons.minus}/>
      </button>
    </div>
    <div class="openings">
      for level, opening in standing.openings key level {
        <input
          inputmode="decimal"
          aria-label="Opening {level + 1}"
          value={opening}
          on.change={furniture.alter(it => it.set_opening(level, value))}
        />
      }
    </div>
  </div>
}
