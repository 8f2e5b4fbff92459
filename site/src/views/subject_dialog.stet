// The form for adding a subject, or changing one.
import widgets/dialog
import widgets/toasts
import ../rules/subject {
  CallField, NameField, Subject, checked_call, checked_name, gives_oversize,
}
import ../rules/visible { visible }
import ../state/planner
import ./figure_fields { FigureFields, Typed, typed_as }
import ./forms { not_blank, outdated }

// A subject that's being changed is known by what it was, since its place in the list can move.
data Editing { original: Subject? }

var editing: Editing? = none

pub fn add_subject() { @editing = Editing { original: none } }
pub fn edit_subject(subject: Subject) { @editing = Editing { original: subject } }

pub view SubjectDialog() {
  if @editing is some(open) { <SubjectForm original={open.original}/> }
}

view SubjectForm(original: Subject?) {
  var call = CallField.of(original?.call else "")
  var name = NameField.of(original?.name else "")
  var regular = original.map(it => typed_as(it.regular)) else Typed { height: "10.0" }
  var oversize = original?.oversize.map(typed_as) else Typed {}
  var problem = ""
  live title = if original is none { "New subject" } else { "Change subject" }

  // This is none while a field is missing or can't be read, which the browser points out.
  fn entered() -> Subject? {
    Subject {
      call: checked_call(visible(try @call).trim()),
      name: checked_name(try @name),
      regular: try @regular.figures(),
      oversize: if gives_oversize(@oversize.filled()) { try @oversize.figures() } else { none },
    }
  }

  fn save() {
    found = entered() catch fault {
      @problem = fault.advice()
      return
    }

    subject = found else return
    planner.change(plan => plan.collection.put(subject, replacing: original)) catch _ {
      @problem = outdated
      return
    }

    @editing = none
  }

  fn remove(subject: Subject) {
    planner.change(plan => plan.collection.remove(subject)) catch _ {
      @problem = outdated
      return
    }

    toasts.show("{subject.name} was removed. Undo brings it back.")
    @editing = none
  }

  <dialog.Dialog aria-label={@title} on.close={@editing = none}>
    <form on.submit={save()}>
      <h2>{@title}</h2>
      <div class="fields">
        <label>
          "Call numbers"
          <input id="subject-call" required pattern={not_blank} autofocus value={edit @call}/>
          <small>"Such as 500-599 or QA76"</small>
        </label>
        <label>
          "Name" <input id="subject-name" required pattern={not_blank} value={edit @name}/>
        </label>
      </div>
      <FigureFields kind={:regular} typed={edit @regular}/>
      <fieldset>
        <legend>"Oversize books"</legend>
        <p class="muted">"These are in addition to the books above. Enter all three, or none."</p>
        <FigureFields kind={:oversize} typed={edit @oversize}/>
      </fieldset>
      if not @problem.is_empty() { <p class="alert danger" role="alert">{@problem}</p> }
      <footer>
        if original is some(subject) {
          <button type="button" class="ghost danger apart" on.click={remove(subject)}>
            "Remove"
          </button>
        }
        <button type="button" on.click={@editing = none}>"Cancel"</button>
        <button class="primary">"Save"</button>
      </footer>
    </form>
  </dialog.Dialog>
}
