// The collection as a table: what was entered for each subject, and what follows from it.
import browser
import icons { Icon }
import extra/data_table { column }
import ../rules/forecast { year_or_never }
import ../rules/schedule { Row, rows_of }
import ../rules/spreadsheet/download { write_forecast }
import ../rules/units { Feet, show_feet, show_inches }
import ../state/planner
import ./colors { cloth }
import ./paste_dialog { PasteDialog }
import ./subject_dialog { add_subject, edit_subject }

pub view SubjectsScreen() {
  var is_pasting = false
  live subjects = planner.current.collection.subjects
  live length = planner.current.collection.length_after(0)

  <header class="screen-header">
    <hgroup class="screen-title">
      <h2>"{show_feet(@length)} of books in {planner.current.year}"</h2>
      <p>
        "{@subjects.size.with_noun("subject", "subjects")}, {signed(planner.current.collection.growth())} a year, on shelves filled to {planner.current.limit}% at most"
      </p>
    </hgroup>
    <div class="row no-print">
      <button on.click={@is_pasting = true}>
        <Icon name={icons.clipboard_paste}/>"Paste rows"
      </button>
      <button on.click={download()}><Icon name={icons.download}/>"Download CSV"</button>
      <button on.click={Window.print()}><Icon name={icons.printer}/>"Print"</button>
      <button class="primary" on.click={add_subject()}>
        <Icon name={icons.plus}/>"Add subject"
      </button>
    </div>
  </header>
  <div class="panel schedule"><Schedule/></div>
  if @is_pasting { <PasteDialog on.close={@is_pasting = false}/> }
}

fn download() {
  Files.download(File([write_forecast(planner.outlook)], "{planner.current.name}.csv"))
}

view Schedule() {
  live columns = [
    column("name", "Subject", width: 200, cell_class: "wrap"),
    column("place", "Call numbers", width: 125),
    column("runs_out", "Runs out", width: 100),
    column("length", "Length", width: 100),
    column("growth", "A year", width: 90),
    column("height", "Tallest", width: 85),
    column("location", "Where", sortable: false, width: 150),
    column("shelves", "Shelves", width: 90),
    column("skipped", "Too low", width: 90),
    column("room", "Room", width: 105),
  ]
  live rows = data_table.table(
    rows_of(planner.outlook),
    row => "{row.place}",
    @columns,
    default_sort: "place",
    is_paged: false,
  )

  <data_table.Table table={@rows} label="Subjects" empty="There are no subjects yet.">
    view cell(row, field) { <Cell row={row} field={field}/> }
  </data_table.Table>
}

view Cell(row: Row, field: Str) {
  match field {
    "name" => <button
      class="plain subject"
      aria-label="Change {row.name}"
      on.click={edit_subject(planner.current.collection.subjects[row.subject])}
    >
      <span class="swatch" style.background-color={cloth(row.subject)}></span>
      {row.name}
      <Icon name={icons.pencil} class="no-print"/>
    </button>
    "place" => "{row.call}"
    "length" => "{show_feet(row.length)}"
    "growth" => "{signed(row.growth)}"
    "height" => "{show_inches(row.height)}"
    "location" => "{row.location}"
    "shelves" => "{row.shelves}"
    "skipped" => "{row.skipped}"
    "room" => "{show_feet(row.room)}"
    else => <b class.is-first={row.runs_out is some(year) and planner.outlook.first_year() == year}>
      {year_or_never(row.runs_out)}
    </b>
  }
}

fn signed(growth: Feet) -> Text {
  if growth > 0 { "+{show_feet(growth)}" } else { show_feet(growth) }
}
