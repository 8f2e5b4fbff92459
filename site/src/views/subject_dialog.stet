// The form for adding a subject, or changing one.
import browser
import widgets/dialog
import widgets/toasts
import ../rules/call_number { fault_in }
import ../rules/subject { CallNumber, Figures, Growth, Length, Name, Subject }
import ../rules/tallest { heights_taken, read_height }
import ../rules/units { Height }
import ../rules/visible { visible }
import ../state/language
import ../state/planner

// A browser takes spaces for an answer to a required field, unless it has this pattern.
pub const not_blank = `.*\S.*`

pub const outdated =
  "Another tab has changed this since the form was opened. Cancel, and open it again."

// A subject that's being changed is known by what it was, since its place in the list can move.
data Editing { original: Subject? }

// These go by what can be seen, as a paste does. A saved plan is held to less.
type VisibleName = Text where not visible(it).is_blank(), "Enter a name."

type VisibleCall = Text
  where call_in(it) is not none, "Enter a call number, such as 500, 500-599 or QA76."

fn call_in(text: Str) -> CallNumber? { CallNumber.of(visible(text).trim()) }

var editing: Editing? = none

pub fn add_subject() { @editing = Editing { original: none } }
pub fn edit_subject(subject: Subject) { @editing = Editing { original: subject } }

pub view SubjectDialog() {
  if @editing is some(open) { <SubjectForm original={open.original}/> }
}

view SubjectForm(original: Subject?) {
  var call = VisibleCall.of(original?.call else "")
  var name = VisibleName.of(original?.name else "")
  var length: Length? = original?.regular.length
  var growth: Growth? = original?.regular.growth
  var height = (original?.regular.height else 10).text()
  var oversize_length: Length? = original?.oversize?.length
  var oversize_growth: Growth? = original?.oversize?.growth
  var oversize_height = original?.oversize?.height.text() else ""
  var problem = ""
  live title = if original is none { "New subject" } else { "Change subject" }

  fn entered() -> Subject? {
    Subject {
      call: try call_in(try @call),
      name: try Name.of((try @name).trim()),
      regular: Figures { length: try @length, growth: try @growth, height: try height_in(@height) },
      oversize: entered_oversize(),
    }
  }

  fn entered_oversize() -> Figures? {
    Figures {
      length: try @oversize_length,
      growth: try @oversize_growth,
      height: try height_in(@oversize_height),
    }
  }

  fn save() {
    subject = entered() else return
    if fault_in(subject.call) is some(fault) {
      @problem = "{fault}."
      return
    }

    is_blank = @oversize_length is none and @oversize_growth is none and @oversize_height.is_blank()
    if subject.oversize is none and not is_blank {
      @problem = "Enter all three oversize figures, or leave all three blank."
      return
    }

    planner.change(plan => plan.collection.put(subject, replacing: original)) catch _ {
      @problem = outdated
      return
    }

    @editing = none
  }

  fn remove(subject: Subject) {
    planner.change(plan => plan.collection.remove(subject)) catch _ {
      @problem = outdated
      return
    }

    toasts.show("{subject.name} was removed. Undo brings it back.")
    @editing = none
  }

  <dialog.Dialog aria-label={@title} on.close={@editing = none}>
    <form on.submit={save()}>
      <h2>{@title}</h2>
      <div class="fields">
        <label>
          "Call numbers"
          <input id="subject-call" required pattern={not_blank} autofocus value={edit @call}/>
          <small>"Such as 500-599 or QA76"</small>
        </label>
        <label>
          "Name" <input id="subject-name" required pattern={not_blank} value={edit @name}/>
        </label>
      </div>
      <div class="fields">
        <label>
          "Length"
          <input
            id="subject-length"
            required
            pattern={not_blank}
            inputmode="decimal"
            value={edit @length}
          />
          <small>"Feet in {planner.current.year}"</small>
        </label>
        <label>
          "Growth"
          <input id="subject-growth" required pattern={not_blank} value={edit @growth}/>
          <small>"Feet a year, less discards"</small>
        </label>
        <label>
          "Tallest book"
          <HeightField id="subject-height" required text={edit @height}/>
          <small>"Inches, or centimeters as in 23\u{a0}cm"</small>
        </label>
      </div>
      <fieldset>
        <legend>"Oversize books"</legend>
        <p class="muted">"These are in addition to the books above. Enter all three, or none."</p>
        <div class="fields">
          <label>
            "Oversize length"
            <input id="oversize-length" inputmode="decimal" value={edit @oversize_length}/>
            <small>"Feet in {planner.current.year}"</small>
          </label>
          <label>
            "Oversize growth"
            <input id="oversize-growth" value={edit @oversize_growth}/>
            <small>"Feet a year, less discards"</small>
          </label>
          <label>
            "Oversize height"
            <HeightField id="oversize-height" text={edit @oversize_height}/>
            <small>"Tallest, in inches, or centimeters as in 36\u{a0}cm"</small>
          </label>
        </div>
      </fieldset>
      if not @problem.is_empty() { <p class="alert danger" role="alert">{@problem}</p> }
      <footer>
        if original is some(subject) {
          <button type="button" class="ghost danger apart" on.click={remove(subject)}>
            "Remove"
          </button>
        }
        <button type="button" on.click={@editing = none}>"Cancel"</button>
        <button class="primary">"Save"</button>
      </footer>
    </form>
  </dialog.Dialog>
}

fn height_in(text: Str) -> Height? { read_height(text, language.decimal_mark) }

// It has no inputmode, since a phone's keypad for numbers has no letters for the unit.
view HeightField(edit text: Text, ...input) {
  <input ... value={edit @text} on.mount={element.on_input(_ => check_height(element))}/>
}

// The browser then stops the form and says why, as it does for the other figures.
fn check_height(field: HTMLInputElement) {
  is_refused = (field.required or not field.value.is_blank()) and height_in(field.value) is none
  field.set_custom_validity(if is_refused { "Enter {heights_taken}." } else { "" })
}
