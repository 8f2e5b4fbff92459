// The year that's showing, and the collection's totals in that year.
import icons { Icon }
import ../rules/outlook { overflow_in, shelved_in }
import ../rules/units { show_feet }
import ../state/planner
import ../state/timeline

pub view YearBar() {
  live shelved = shelved_in(timeline.shelving)
  live overflow = overflow_in(timeline.shelving)

  <div class="year-bar panel">
    <button
      class="primary icon"
      aria-label={if timeline.is_playing { "Pause" } else { "Play the years" }}
      on.click={timeline.toggle_playing()}
    >
      <Icon name={if timeline.is_playing { icons.pause } else { icons.play }}/>
    </button>
    <strong class="year">"{timeline.year}"</strong>
    <input
      type="range"
      aria-label="Year"
      aria-valuetext="{timeline.year}"
      min="0"
      max={timeline.last}
      value={timeline.years_on}
      on.input={timeline.go_to(value)}
    />
    <dl class="totals">
      <div><dt>"Shelved"</dt><dd>{show_feet(@shelved)}</dd></div>
      <div class.is-short={@overflow > 0}><dt>"Overflow"</dt><dd>{show_feet(@overflow)}</dd></div>
      <div>
        <dt>"Collection"</dt>
        <dd>{show_feet(planner.current.collection.length_after(timeline.years_on))}</dd>
      </div>
    </dl>
  </div>
}
