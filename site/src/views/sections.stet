// Each section's years of room, as a chart, and the two settings that they depend on.
import icons { Icon }
import ../rules/forecast { Section, year_or_never }
import ../rules/spacing { Spacing }
import ../state/gesture
import ../state/planner
import ../state/timeline
import ./colors
import ./subject_dialog { add_subject, edit_subject }

pub view Sections() {
  live sections = planner.outlook.sections()

  <section class="panel sections" aria-label="Sections">
    <header class="panel-header">
      <h3>"When each section runs out"</h3>
      <button
        class="ghost icon small"
        aria-label="Add subject"
        data-tip="Add subject"
        on.click={add_subject()}
      >
        <Icon name={icons.plus}/>
      </button>
    </header>
    if @sections.is_empty() { <p class="muted">"There are no subjects yet."</p> }
    <ol>
      for section in @sections key section.id() {
        <li><SectionRow section={section}/></li>
      }
    </ol>
    <Settings/>
  </section>
}

view SectionRow(section: Section) {
  var is_reached_by_keys = false
  live years_of_room = section.runs_out.map(year => year - planner.current.year) else timeline.last

  // A row that has the focus may be given another subject, or be removed with no blur.
  task pick_out_by_keys {
    run while @is_reached_by_keys
    restart on section.subject

    colors.focus_on(section.subject)
    on_exit(() => colors.focus_on(none))
    await sleep(forever)
  }

  <button
    class="plain section"
    class.is-out={section.is_out_of_room(timeline.years_on)}
    on.click={edit_subject(section.subject)}
    on.pointerenter={colors.point_at(section.subject)}
    on.pointermove={colors.note_pointer_move()}
    on.pointerleave={colors.point_at(none)}
    on.focus={@is_reached_by_keys = is_focus_from_keys()}
    on.blur={@is_reached_by_keys = false}
  >
    <span class="call">{section.subject.call}</span>
    <span class="name">{section.name()}</span>
    <span class="track">
      <span
        class="bar"
        style.width="{percent_of_timeline(@years_of_room)}%"
        style.background-color={colors.of_books.of(section.kind)[section.index]}
      ></span>
      <span class="spent" style.width="{percent_of_timeline(timeline.years_on)}%"></span>
    </span>
    <span class="runs-out">{year_or_never(section.runs_out)}</span>
  </button>
}

// A click gives a row the focus too, and so does closing its form, but then no ring is drawn.
fn is_focus_from_keys() -> Bool { not Window.find(":focus-visible", "").is_empty() }

fn percent_of_timeline(years: Int) -> Int { min(years, timeline.last) * 100 / timeline.last }

view Settings() {
  <div class="settings">
    <label for="limit">"Fill limit"</label>
    <div class="limit">
      <input
        id="limit"
        type="range"
        min="10"
        max="100"
        value={planner.current.limit}
        on.input={gesture.preview(plan => plan.limit = value)}
        on.change={gesture.change(plan => plan.limit = value)}
      />
      <output for="limit">"{planner.current.limit}%"</output>
    </div>
    <span id="spacing">"Spare room"</span>
    <div class="segmented" role="group" aria-labelledby="spacing">
      for choice in Spacing.all {
        <button
          aria-pressed={planner.current.spacing == choice}
          on.click={planner.change(plan => plan.spacing = choice)}
        >
          {choice.label}
        </button>
      }
    </div>
  </div>
}
