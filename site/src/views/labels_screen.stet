// The end labels, laid out to be printed and cut apart.
import icons { Icon }
import ../rules/labels { Label, all_labels }
import ../state/planner
import ./colors { cloth }

var shows_years = true

pub view LabelsScreen() {
  live cards = all_labels(planner.outlook)

  // A saved plan may have a call number that the form would refuse.
  live faults = planner.current.collection.subjects.filter_map(subject => subject.call_fault())

  <header class="screen-header no-print">
    <hgroup class="screen-title">
      <h2>{@cards.size.with_noun("end label", "end labels")}</h2>
      <p>"One for each side of a bookcase that has a subject, in walking order"</p>
    </hgroup>
    <div class="row">
      <label>
        <input type="checkbox" role="switch" checked={edit @shows_years}/>"Show the years"
      </label>
      <button class="primary" disabled={@cards.is_empty()} on.click={Window.print()}>
        <Icon name={icons.printer}/>"Print labels"
      </button>
    </div>
  </header>
  for i, fault in @faults key i {
    <p class="alert warning no-print">"Change this subject before you print. {fault}."</p>
  }
  if @cards.is_empty() {
    <p class="empty panel">
      "Labels appear here once there are subjects, and a route for them to follow."
    </p>
  }
  <div class="sheet">
    for label in @cards { <EndLabel label={label}/> }
  </div>
}

view EndLabel(label: Label) {
  <article class="end-label light" aria-label="Label for {label.face.name()}">
    <header><b>{label.face.name()}</b><span>{planner.current.name}</span></header>
    if label.kind == :oversize { <p class="oversize">"Oversize"</p> }
    <h3>{label.range}</h3>
    <ul>
      for entry in label.entries key entry.section.index {
        <li>
          <span class="swatch" style.background-color={cloth(entry.section.index)}></span>
          <span class="subject">
            {entry.section.subject.name} " " <small>{entry.directions()}</small>
            if entry.oversize_at(planner.outlook) is some(face) {
              " " <small class="apart-at">"oversize at {face.name()}"</small>
            }
          </span>
          if @shows_years and entry.section.runs_out is some(year) {
            <small>"runs out {year}"</small>
          }
        </li>
      }
    </ul>
  </article>
}
