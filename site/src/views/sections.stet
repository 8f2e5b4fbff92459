// Each section's years of room, as a chart, and the two settings that they depend on.
import icons { Icon }
import ../rules/forecast { Section, year_or_never }
import ../rules/spacing { Spacing }
import ../state/planner
import ../state/timeline
import ./colors
import ./subject_dialog { add_subject, edit_subject }

pub view Sections() {
  <section class="panel sections" aria-label="Sections">
    <header class="panel-header">
      <h3>"When each section runs out"</h3>
      <button
        class="ghost icon small"
        aria-label="Add subject"
        data-tip="Add subject"
        on.click={add_subject()}
      >
        <Icon name={icons.plus}/>
      </button>
    </header>
    if planner.outlook.sections.is_empty() { <p class="muted">"There are no subjects yet."</p> }
    <ol>
      for section in planner.outlook.sections { <li><SectionRow section={section}/></li> }
    </ol>
    <Settings/>
  </section>
}

view SectionRow(section: Section) {
  live years_of_room = section.runs_out.map(year => year - planner.current.year) else timeline.last

  <button
    class="plain section"
    class.is-out={section.is_out_of_room(timeline.years_on)}
    on.click={edit_subject(section.subject)}
    on.pointerenter={colors.pick_out(section.subject)}
    on.pointerleave={colors.pick_out(none)}
  >
    <span class="call">{section.subject.call}</span>
    <span class="name">{section.subject.name}</span>
    <span class="track">
      <span
        class="bar"
        style.width="{percent_of_timeline(@years_of_room)}%"
        style.background-color={colors.of_books[section.index]}
      ></span>
      <span class="spent" style.width="{percent_of_timeline(timeline.years_on)}%"></span>
    </span>
    <span class="runs-out">{year_or_never(section.runs_out)}</span>
  </button>
}

fn percent_of_timeline(years: Int) -> Int { min(years, timeline.last) * 100 / timeline.last }

view Settings() {
  <div class="settings">
    <label for="limit">"Fill limit"</label>
    <div class="limit">
      <input
        id="limit"
        type="range"
        min="10"
        max="100"
        value={planner.current.limit}
        on.input={planner.preview(plan => plan.limit = value)}
        on.change={planner.change(plan => plan.limit = value)}
      />
      <output for="limit">"{planner.current.limit}%"</output>
    </div>
    <span id="spacing">"Spare room"</span>
    <div class="segmented" role="group" aria-labelledby="spacing">
      for choice in Spacing.all {
        <button
          aria-pressed={planner.current.spacing == choice}
          on.click={planner.change(plan => plan.spacing = choice)}
        >
          {choice.label}
        </button>
      }
    </div>
  </div>
}
