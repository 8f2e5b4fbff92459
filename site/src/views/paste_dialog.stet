// Takes many subjects at once, from rows that were copied out of a spreadsheet.
import widgets/dialog
import ../rules/collection { Collection, Subject }
import ../rules/spreadsheet { read_subjects }
import ../rules/units { show_feet }
import ../state/language
import ../state/planner

// `subjects` is empty unless every row could be read.
data Reading { subjects: List<Subject> = [], report: Text, is_faulty: Bool = false }

fn reading_of(text: Str) -> Reading {
  subjects = read_subjects(text, decimal_mark: language.decimal_mark) catch e {
    return Reading { report: "Line {e.line}: {e.problem}.", is_faulty: true }
  }

  length = subjects.sum(it => it.length + it.figures(:oversize).length)
  Reading {
    report: "{subjects.size.with_noun("subject", "subjects")}, {show_feet(length)} in all.",
    subjects,
  }
}

pub view PasteDialog(on.close) {
  var text = ""
  var replaces = false
  live reading = reading_of(@text)

  fn take_subjects() {
    planner.change(plan => {
      if @replaces { plan.collection = Collection() }
      plan.collection.add(@reading.subjects)
    })

    on.close()
  }

  <dialog.Dialog aria-label="Paste from a spreadsheet" on.close={on.close()}>
    <form on.submit={take_subjects()}>
      <h2>"Paste from a spreadsheet"</h2>
      <label>
        "Rows"
        <textarea
          autofocus
          rows="6"
          placeholder="500-599, Science, 64, 2.6, 11"
          style.max-height="40vh"
          value={edit @text}
        ></textarea>
        <small>"Five columns: call numbers, name, feet, feet a year, and the tallest book."</small>
        <small>
          "For oversize books, add columns headed “Oversize feet”, “Oversize feet a year” and “Oversize tallest in inches”."
        </small>
        <small>"Give any height in inches, such as 11.5, or in centimeters, such as 23 cm."</small>
      </label>
      <p role="status" class.danger={@reading.is_faulty}>{@reading.report}</p>
      <label>
        <input type="checkbox" checked={edit @replaces}/>"Replace the subjects that are there"
      </label>
      <footer>
        <button type="button" on.click={on.close()}>"Cancel"</button>
        <button class="primary" disabled={@reading.subjects.is_empty()}>"Shelve them"</button>
      </footer>
    </form>
  </dialog.Dialog>
}
