// The form for adding a subject, or changing one.
import browser
import widgets/dialog
import widgets/toasts
import ../rules/subject {
  CallField, Figures, Growth, Length, NameField, Subject, checked_call, checked_name,
  gives_oversize,
}
import ../rules/tallest { heights_taken, read_height }
import ../rules/units { Height }
import ../rules/visible { visible }
import ../state/language
import ../state/planner
import ./forms { not_blank, outdated }

// A subject that's being changed is known by what it was, since its place in the list can move.
data Editing { original: Subject? }

var editing: Editing? = none

pub fn add_subject() { @editing = Editing { original: none } }
pub fn edit_subject(subject: Subject) { @editing = Editing { original: subject } }

pub view SubjectDialog() {
  if @editing is some(open) { <SubjectForm original={open.original}/> }
}

view SubjectForm(original: Subject?) {
  var call = CallField.of(original?.call else "")
  var name = NameField.of(original?.name else "")
  var length: Length? = original?.regular.length
  var growth: Growth? = original?.regular.growth
  var height = (original?.regular.height else 10).text()
  var oversize_length: Length? = original?.oversize?.length
  var oversize_growth: Growth? = original?.oversize?.growth
  var oversize_height = original?.oversize?.height.text() else ""
  var problem = ""
  live title = if original is none { "New subject" } else { "Change subject" }

  fn entered() -> Subject? {
    filled = [
      @oversize_length is not none,
      @oversize_growth is not none,
      not @oversize_height.is_blank(),
    ]
    Subject {
      call: checked_call(visible(try @call).trim()),
      name: checked_name(try @name),
      regular: Figures { length: try @length, growth: try @growth, height: try height_in(@height) },
      oversize: if gives_oversize(filled.count(it => it)) { try entered_oversize() } else { none },
    }
  }

  fn entered_oversize() -> Figures? {
    Figures {
      length: try @oversize_length,
      growth: try @oversize_growth,
      height: try height_in(@oversize_height),
    }
  }

  fn save() {
    found = entered() catch fault {
      @problem = fault.advice()
      return
    }

    subject = found else return
    planner.change(plan => plan.collection.put(subject, replacing: original)) catch _ {
      @problem = outdated
      return
    }

    @editing = none
  }

  fn remove(subject: Subject) {
    planner.change(plan => plan.collection.remove(subject)) catch _ {
      @problem = outdated
      return
    }

    toasts.show("{subject.name} was removed. Undo brings it back.")
    @editing = none
  }

  <dialog.Dialog aria-label={@title} on.close={@editing = none}>
    <form on.submit={save()}>
      <h2>{@title}</h2>
      <div class="fields">
        <label>
          "Call numbers"
          <input id="subject-call" required pattern={not_blank} autofocus value={edit @call}/>
          <small>"Such as 500-599 or QA76"</small>
        </label>
        <label>
          "Name" <input id="subject-name" required pattern={not_blank} value={edit @name}/>
        </label>
      </div>
      <div class="fields">
        <label>
          "Length"
          <input
            id="subject-length"
            required
            pattern={not_blank}
            inputmode="decimal"
            value={edit @length}
          />
          <small>"Feet in {planner.current.year}"</small>
        </label>
        <label>
          "Growth"
          <input id="subject-growth" required pattern={not_blank} value={edit @growth}/>
          <small>"Feet a year, less discards"</small>
        </label>
        <label>
          "Tallest book"
          <HeightField id="subject-height" required text={edit @height}/>
          <small>"Inches, or centimeters as in 23\u{a0}cm"</small>
        </label>
      </div>
      <fieldset>
        <legend>"Oversize books"</legend>
        <p class="muted">"These are in addition to the books above. Enter all three, or none."</p>
        <div class="fields">
          <label>
            "Oversize length"
            <input id="oversize-length" inputmode="decimal" value={edit @oversize_length}/>
            <small>"Feet in {planner.current.year}"</small>
          </label>
          <label>
            "Oversize growth"
            <input id="oversize-growth" value={edit @oversize_growth}/>
            <small>"Feet a year, less discards"</small>
          </label>
          <label>
            "Oversize height"
            <HeightField id="oversize-height" text={edit @oversize_height}/>
            <small>"Tallest, in inches, or centimeters as in 36\u{a0}cm"</small>
          </label>
        </div>
      </fieldset>
      if not @problem.is_empty() { <p class="alert danger" role="alert">{@problem}</p> }
      <footer>
        if original is some(subject) {
          <button type="button" class="ghost danger apart" on.click={remove(subject)}>
            "Remove"
          </button>
        }
        <button type="button" on.click={@editing = none}>"Cancel"</button>
        <button class="primary">"Save"</button>
      </footer>
    </form>
  </dialog.Dialog>
}

fn height_in(text: Str) -> Height? { read_height(text, language.decimal_mark) }

// It has no inputmode, since a phone's keypad for numbers has no letters for the unit.
view HeightField(edit text: Text, ...input) {
  <input ... value={edit @text} on.mount={element.on_input(_ => check_height(element))}/>
}

// The browser then stops the form and says why, as it does for the other figures.
fn check_height(field: HTMLInputElement) {
  is_refused = (field.required or not field.value.is_blank()) and height_in(field.value) is none
  field.set_custom_validity(if is_refused { "Enter {heights_taken}." } else { "" })
}
