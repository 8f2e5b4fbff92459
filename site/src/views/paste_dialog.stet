// Takes many subjects at once, from rows that were copied out of a spreadsheet.
import widgets/dialog
import ../rules/collection { Collection }
import ../rules/spreadsheet/paste { Sheet, read_sheet }
import ../rules/units { show_feet }
import ../state/language
import ../state/planner

// `sheet` is empty unless every row could be read.
data Reading { sheet: Sheet = Sheet {}, report: Text, is_faulty: Bool = false }

fn reading_of(text: Str) -> Reading {
  sheet = read_sheet(text, decimal_mark: language.decimal_mark) catch e {
    return Reading { report: "Line {e.line}: {e.problem}.", is_faulty: true }
  }

  length = sheet.subjects.sum(it => it.total_length())
  Reading {
    report: "{sheet.subjects.size.with_noun("subject", "subjects")}, {show_feet(length)} in all.",
    sheet,
  }
}

// A subject that has words for its figures can't be told from headings, so the reader has to judge.
fn headings_note(first_cell: Str) -> Text {
  beginning = if first_cell.is_empty() { "with a blank cell" } else { "“{first_cell}”" }
  "The row that begins {beginning} was taken for headings."
}

pub view PasteDialog(on.close) {
  var text = ""
  var replaces = false
  live reading = reading_of(@text)

  fn take_subjects() {
    planner.change(plan => {
      if @replaces { plan.collection = Collection() }
      plan.collection.add(@reading.sheet.subjects)
    })

    on.close()
  }

  <dialog.Dialog aria-label="Paste from a spreadsheet" on.close={on.close()}>
    <form on.submit={take_subjects()}>
      <h2>"Paste from a spreadsheet"</h2>
      <label>
        "Rows"
        <textarea
          autofocus
          rows="6"
          placeholder="500-599, Science, 64, 2.6, 11"
          style.max-height="40vh"
          value={edit @text}
        ></textarea>
        <small>"Five columns: call numbers, name, feet, feet a year, and the tallest book."</small>
        <small>
          "For oversize books, add columns headed “Oversize feet”, “Oversize feet a year” and “Oversize tallest in inches”."
        </small>
        <small>"Give any height in inches, such as 11.5, or in centimeters, such as 23 cm."</small>
      </label>
      <p role="status" class.danger={@reading.is_faulty}>
        <span>{@reading.report}</span>
        if @reading.sheet.headings?.cells.first() is some(cell) {
          " " <span>{headings_note(cell)}</span>
        }
      </p>
      <label>
        <input type="checkbox" checked={edit @replaces}/>"Replace the subjects that are there"
      </label>
      <footer>
        <button type="button" on.click={on.close()}>"Cancel"</button>
        <button class="primary" disabled={@reading.sheet.subjects.is_empty()}>"Shelve them"</button>
      </footer>
    </form>
  </dialog.Dialog>
}
